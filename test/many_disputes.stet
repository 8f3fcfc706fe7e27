// Asks for a briefing with 200 clauses in dispute. 100 deals have the most drafts allowed, and
// concede every clause in most of them. With the rest, the clauses have 2 million precedents.
import ./built_server { log_in, start, stop }
import ./checks { check_number }
import ./seed_data { Batch, seed }

// Each side gives ground 19 times, and then goes back to its opening.
fn haggling() -> List<Int> {
  List.filled_by(200, at => if at % 2 == 0 { at / 2 % 20 } else { 49 - at / 2 % 20 })
}

fn main() {
  seed(200, [
    Batch { name: "mine", deals: 1, ranks: [0, 49] },
    Batch { name: "long", deals: 100, ranks: haggling() },
    Batch { name: "short", deals: 10_000, ranks: [0, 49] },
  ])

  server = start()
  api = log_in("root")
  path: Url = "/deals/mine-0/briefing"
  check_number(api, path, ["clauses", "199", "no_turn"], 10_000)
  check_number(api, path, ["offers", "19", "extra"], 100 * 95)
  stop(server)
}
