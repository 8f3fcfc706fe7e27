// Gives the built server a playbook that's larger than one request's memory. A deal over two of its
// clauses has to work on every route, so none may copy the wording of the rest. That takes more
// clauses than the server now accepts, so they're saved as a build with no limit would have.
import web
import ./built_server { log_in, start, stop }
import ./checks { check_number }
import ./requests {
  longest_id, longest_ids, most_positions, negotiate, save_clause, try_to_save_clause,
}
import ./seed_data { seed }

fn main() {
  seed(700, [], id_size: 40, wording: "𝒜".repeat(2_000))  // 280 MB
  server = start()
  api = log_in("root")

  // Every clause is still there and can be revised, but none can be added.
  for at in 0..700 { _ = api.get("/clauses/{longest_id(at)}") }
  save_clause(api, longest_id(699), longest_ids(most_positions), "Revised")
  if try_to_save_clause(api, longest_id(700)) { panic("a clause was added past the limit") }

  deal = negotiate(api, longest_ids(2), [0, 9, 4, 4, 0])
  _ = api.request("/deals/{deal}/drafts/5", web.Request { method: "DELETE" })
  for action in ["abandon", "resume", "sign"] { _ = api.post("/deals/{deal}/{action}", :empty) }

  clause = longest_id(0)
  _ = api.get("/clauses/{clause}")
  _ = api.get("/deals/{deal}/bars")
  check_number(api, "/deals", ["deals", "0", "drafts"], 4)
  check_number(api, "/deals/{deal}", ["drafts"], 4)
  check_number(api, "/deals/{deal}/drafts", ["drafts", "3", "round"], 2)
  check_number(api, "/deals/{deal}/history", ["swaps", "0", "round"], 2)
  check_number(api, "/deals/{deal}/clauses/{clause}/precedents", ["totals", "deals"], 0)
  check_number(api, "/clauses/{clause}/outcomes", ["totals", "agreed"], 1)
  check_number(api, "/trades", ["trades", "1", "signed"], 1)

  // A briefing reads each of its clauses, so this one has as many as a draft can.
  wide = negotiate(api, longest_ids(200), [0, 9])
  check_number(api, "/deals/{wide}/briefing", ["clauses", "1", "totals", "agreed"], 1)
  stop(server)
}
