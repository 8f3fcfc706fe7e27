// Gives the built server a playbook that's larger than one request's memory. A deal over two of its
// clauses has to work on every route, so none may copy the wording of the rest.
import web
import ./built { check_number, longest_id, post_draft }

fn main() {
  server = built.start()
  api = built.log_in("root")
  built.save_playbook(api, 700, "𝒜".repeat(2_000))  // 280 MB

  deal = built.open_deal(api)
  for at, rank in [0, 9, 4, 4, 0] {
    post_draft(api, deal, at + 1, if at % 2 == 0 { "ours" } else { "theirs" }, 2, rank)
  }

  _ = api.request("/deals/{deal}/drafts/5", web.Request { method: "DELETE" })
  for action in ["abandon", "resume", "sign"] { _ = api.post("/deals/{deal}/{action}", :empty) }

  clause = longest_id(0)
  _ = api.get("/clauses/{clause}")
  _ = api.get("/deals/{deal}/bars")
  check_number(api, "/deals", ["deals", "0", "drafts"], 4)
  check_number(api, "/deals/{deal}", ["drafts"], 4)
  check_number(api, "/deals/{deal}/drafts", ["drafts", "3", "round"], 2)
  check_number(api, "/deals/{deal}/history", ["swaps", "0", "round"], 2)
  check_number(api, "/deals/{deal}/clauses/{clause}/precedents", ["totals", "deals"], 0)
  check_number(api, "/clauses/{clause}/outcomes", ["totals", "agreed"], 1)
  check_number(api, "/trades", ["trades", "1", "signed"], 1)
  built.stop(server)
}
