// Times opening a deal among 20,000 open ones. They're all duplicates of each other, and are saved
// as a build with no check would have.
import json
import web
import ./built
import ./stocked { Batch }

// It has several tries, since the other scripts run at the same time.
fn check_time<E>(what: Str, send: fn() fails E) {
  for _ in 0..8 {
    start = Clock.monotonic()
    send()
    taken = Clock.monotonic() - start
    Log.line("{what} took {taken}")
    if taken < 100ms { return }
  }

  panic("{what} never took under 0.1 s")
}

fn check_refused(api: web.Client, method: Str, path: Url) {
  request = web.Request { method, body: :json(built.details("MADE UP")) }
  :response(response) = api.send(path, request) else panic("the server didn't answer")
  message = json.parse(response.body).at("message").text()
  if response.status != 409 or message != "This deal is already open, as copy-0." {
    panic("a duplicate got {response.status}: {message}")
  }
}

fn main() {
  stocked.save(30, [Batch { name: "copy", deals: 20_000, ranks: [0, 9] }])
  server = built.start()
  api = built.log_in("root")
  check_time("opening", () => { _ = built.open_deal(api) })
  check_time("refusing", () => check_refused(api, "POST", "/deals"))
  check_refused(api, "PUT", "/deals/{built.open_deal(api)}")

  // A stored duplicate can still be corrected.
  _ = api.request("/deals/copy-7", web.Request {
    method: "PUT",
    body: :json(built.details("MADE UP")),
  })

  built.stop(server)
}
