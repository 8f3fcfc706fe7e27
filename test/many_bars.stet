// Sets bars on a full store: on deals of every size, and while the store rewrites its journal.
import web
import ./built
import ./filled { Firm, status_of }

// With the longest ids, the last of these is the largest deal that's allowed.
fn check_each_size() {
  server = filled.start("sizes", "96M")
  firm = Firm(id_size: 40)
  deals = [1, 10, 30, 60, 200].map(drafts => firm.open_deal(drafts))
  firm.fill_store()
  for deal in deals {
    firm.bar_lee(deal)
    firm.check_barred(deal)

    path: Url = "/deals/{deal}/bars/{firm.lee_id}"
    _ = firm.pat.get("/deals/{deal}/bars")
    _ = firm.pat.request(path, web.Request { method: "DELETE" })
    _ = firm.pat.request(path, web.Request { method: "PUT", headers: [("idempotency-key", deal)] })
    firm.check_barred(deal)
  }

  built.stop(server)
}

// Whichever write comes next has to help with a rewrite, which reads back the large deal. This
// makes enough changes to bring one on.
fn check_through_rewrite() {
  server = filled.start("rewrite", "96M")
  firm = Firm(id_size: 1)
  deal = firm.open_deal(100)
  firm.fill_store()
  for _ in 0..10_000 {
    firm.bar_lee(deal)

    // Unlike a bar, this may be refused while the store is full.
    _ = status_of(firm.pat, "/deals/{deal}/bars/{firm.lee_id}", web.Request { method: "DELETE" })
  }

  built.stop(server)
}

fn main() {
  check_each_size()
  check_through_rewrite()
}
