// Sends the built server the largest deal that it allows, kills it, and asks for every report.
import exec
import web
import ./built_server { log_in, start, stop }
import ./checks { check_number }
import ./requests { longest_id, longest_ids, most_positions, negotiate, save_clause }

// The server's limits.
const most_clauses = 200
const most_drafts = 200

// Both sides move on every clause in every draft, and nearly always concede. They settle at the
// end.
fn sign_largest_deal(api: web.Client) -> Text {
  ranks = List.filled_by(most_drafts, at => {
    step = at / 2 % 20
    if at % 2 == 0 or at == most_drafts - 1 { step } else { most_positions - 1 - step }
  })

  deal = negotiate(api, longest_ids(most_clauses), ranks)
  _ = api.post("/deals/{deal}/sign", :empty)
  deal
}

fn main() {
  var server = start()
  api = log_in("root")
  for id in longest_ids(most_clauses) {
    save_clause(api, id, longest_ids(most_positions), "é".repeat(2_000))
  }

  (deal, _) = (sign_largest_deal(api), sign_largest_deal(api))

  _ = exec.stop(server, :kill, 0s)
  server = start()
  clause = longest_id(0)
  _ = api.request("/clauses", web.Request { max_body: 64 << 20 })
  check_number(api, "/deals", ["deals", "1", "drafts"], 200)
  check_number(api, "/deals/{deal}/drafts", ["drafts", "199", "round"], 100)
  check_number(api, "/deals/{deal}/history", ["clauses", "199", "moves", "199", "draft"], 200)
  check_number(api, "/deals/{deal}/clauses/{clause}/precedents", ["totals", "agreed"], 1)
  check_number(api, "/clauses/{clause}/outcomes", ["rounds_to_sign", "most"], 100)
  check_number(api, "/trades?limit=1000", ["trades", "999", "signed"], 2)

  // Without its last draft, the deal has every clause in dispute.
  _ = api.post("/deals/{deal}/resume", :empty)
  _ = api.request("/deals/{deal}/drafts/200", web.Request { method: "DELETE" })
  check_number(api, "/deals/{deal}/briefing", ["clauses", "199", "totals", "agreed"], 1)
  stop(server)
}
