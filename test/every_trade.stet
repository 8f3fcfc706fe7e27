// Gives the built server as many clauses as it will take, swaps every pair of them, and asks for
// the trades.
import web
import ./built { check_number, longest_id }

// Returns how many clauses were saved. It stops far past what the report could hold.
fn fill_playbook(api: web.Client) -> Size {
  for clause in 0..1_500 {
    if not built.try_to_save_clause(api, clause) { return clause }
  }

  1_500
}

fn concede_all(api: web.Client, clauses: [Int]) {
  deal = built.open_deal(api)
  for at, rank in [0, 9, 1, 8] {
    built.post_draft_on(
      api,
      deal,
      at + 1,
      if at % 2 == 0 { "ours" } else { "theirs" },
      clauses,
      rank,
    )
  }
}

fn main() {
  server = built.start()
  api = built.log_in("root")
  clauses = List.filled_by(fill_playbook(api), at => at)

  // A draft has room for two groups.
  groups = clauses.chunks(100).map(group => copy group)
  for at, first in groups {
    for second in groups[at + 1..] { concede_all(api, copy first + second) }
  }

  // Two clauses meet in four deals if they're in the same group, and otherwise in one.
  check_number(api, "/trades?limit=1000", ["trades", "999", "deals"], 4)
  check_number(api, "/trades?limit=1000&clause={longest_id(499)}", ["trades", "997", "deals"], 1)
  built.stop(server)
}
