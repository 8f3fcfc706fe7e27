// Gives the built server as many clauses as it will take, swaps every pair of them, and asks for
// the trades.
import web
import ./built_server { log_in, start, stop }
import ./checks { check_number }
import ./requests { longest_id, longest_ids, negotiate, try_to_save_clause }

// Returns how many clauses were saved. It stops far past what the report could hold.
fn fill_playbook(api: web.Client) -> Size {
  for clause in 0..1_500 {
    if not try_to_save_clause(api, longest_id(clause)) { return clause }
  }

  1_500
}

fn main() {
  server = start()
  api = log_in("root")
  clauses = longest_ids(fill_playbook(api))

  // A draft has room for two groups. In each deal, both sides concede every clause.
  groups = clauses.chunks(100).map(group => copy group)
  for at, first in groups {
    for second in groups[at + 1..] { _ = negotiate(api, copy first + second, [0, 9, 1, 8]) }
  }

  // Two clauses meet in four deals if they're in the same group, and otherwise in one.
  check_number(api, "/trades?limit=1000", ["trades", "999", "deals"], 4)
  check_number(api, "/trades?limit=1000&clause={longest_id(499)}", ["trades", "997", "deals"], 1)
  stop(server)
}
