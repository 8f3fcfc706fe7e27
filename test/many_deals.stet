// Times a briefing with 30 clauses in dispute, over 20,000 deals of 10 drafts.
import ./built_server { log_in, start, stop }
import ./checks { check_number, check_time }
import ./seed_data { Batch, seed }

const path: Url = "/deals/mine-0/briefing"

fn main() {
  seed(30, [
    Batch { name: "mine", deals: 1, ranks: [0, 9] },
    Batch { name: "gave", deals: 15_000, ranks: [0, 9, 1, 8, 2, 7, 3, 6, 4, 4], is_signed: true },
    Batch { name: "held", deals: 5_000, ranks: [0, 9, 0, 9, 1, 8, 2, 7, 3, 6] },
  ])

  server = start()
  api = log_in("root")
  check_time("the briefing", 5s, () => { _ = api.get(path) })
  check_number(api, path, ["clauses", "29", "options", "1", "totals", "agreed"], 15_000)
  check_number(api, path, ["offers", "19", "extra"], 15_000 * 4 + 5_000 * 3)
  stop(server)
}
