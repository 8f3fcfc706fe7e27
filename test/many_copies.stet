// Times opening a deal among 20,000 open ones. They're all duplicates of each other, and are saved
// as a build with no check would have.
import ./bodies { deal_body }
import ./built_server { log_in, start, stop }
import ./checks { check_duplicate, check_time }
import ./requests { open_deal, put }
import ./seed_data { Batch, seed }

fn main() {
  seed(30, [Batch { name: "copy", deals: 20_000, ranks: [0, 9] }])
  server = start()
  api = log_in("root")
  copied = deal_body("MADE UP")
  check_time("opening", 100ms, () => { _ = open_deal(api) })
  check_time("refusing", 100ms, () => check_duplicate(api, "POST", "/deals", copied, "copy-0"))
  check_duplicate(api, "PUT", "/deals/{open_deal(api)}", copied, "copy-0")

  // A stored duplicate can still be corrected.
  put(api, "/deals/copy-7", copied)
  stop(server)
}
