// Gives the built server a playbook that's larger than one request's memory, and negotiates a deal
// over two of its clauses.
import ./built

fn main() {
  server = built.start()
  api = built.log_in("root")
  built.save_playbook(api, 700, "𝒜".repeat(2_000))  // 280 MB

  deal = built.open_deal(api)
  built.post_draft(api, deal, 1, "ours", 2, 0)
  built.stop(server)
}
