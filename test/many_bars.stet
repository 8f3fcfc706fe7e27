// Sets bars on a full store: on deals of every size, and while the store rewrites its journal.
import web
import ./built_server { stop }
import ./full_memory { BarTrial, start_with_memory }
import ./requests { send }

// With the longest ids, the last of these is the largest deal that's allowed.
fn check_each_size() {
  server = start_with_memory("sizes", "96M")
  trial = BarTrial(id_size: 40)
  deals = [1, 10, 30, 60, 200].map(drafts => trial.open_deal(drafts))
  trial.fill_store()
  for deal in deals {
    trial.bar_lee(deal)
    trial.check_barred(deal)

    path: Url = "/deals/{deal}/bars/{trial.lee_id}"
    _ = trial.pat.get("/deals/{deal}/bars")
    _ = trial.pat.request(path, web.Request { method: "DELETE" })
    _ = trial.pat.request(path, web.Request { method: "PUT", headers: [("idempotency-key", deal)] })
    trial.check_barred(deal)
  }

  stop(server)
}

// Whichever write comes next has to help with a rewrite, which reads back the large deal. This
// makes enough changes to bring one on.
fn check_through_rewrite() {
  server = start_with_memory("rewrite", "96M")
  trial = BarTrial(id_size: 1)
  deal = trial.open_deal(100)
  trial.fill_store()
  for _ in 0..10_000 {
    trial.bar_lee(deal)

    // Unlike a bar, this may be refused while the store is full.
    _ = send(trial.pat, "DELETE", "/deals/{deal}/bars/{trial.lee_id}")
  }

  stop(server)
}

fn main() {
  check_each_size()
  check_through_rewrite()
}
