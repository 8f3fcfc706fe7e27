// Times a briefing with 30 clauses in dispute, over 20,000 deals of 10 drafts.
import web
import ./built { check_number }
import ./stocked { Batch }

const path: Url = "/deals/mine-0/briefing"

// It has several tries, since the other scripts run at the same time.
fn check_time(api: web.Client) {
  for _ in 0..8 {
    start = Clock.monotonic()
    _ = api.get(path)
    taken = Clock.monotonic() - start
    Log.line("the briefing took {taken}")
    if taken < 5s { return }
  }

  panic("the briefing never took under 5 s")
}

fn main() {
  stocked.save(30, [
    Batch { name: "mine", deals: 1, ranks: [0, 9] },
    Batch { name: "gave", deals: 15_000, ranks: [0, 9, 1, 8, 2, 7, 3, 6, 4, 4], is_signed: true },
    Batch { name: "held", deals: 5_000, ranks: [0, 9, 0, 9, 1, 8, 2, 7, 3, 6] },
  ])

  server = built.start()
  api = built.log_in("root")
  check_time(api)
  check_number(api, path, ["clauses", "29", "options", "1", "totals", "agreed"], 15_000)
  check_number(api, path, ["offers", "19", "extra"], 15_000 * 4 + 5_000 * 3)
  built.stop(server)
}
