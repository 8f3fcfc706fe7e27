// What scripts check of the built server's replies. Each panics if its check fails.
import json
import web
import ./bodies { duplicate_body }
import ./requests { send }

// `fields` leads to a number in the reply, by names and indexes.
pub fn check_number(api: web.Client, path: Url, fields: [Str], expected: Int) {
  reply = json.parse(api.request(path, web.Request { max_body: 64 << 20 }).body)
  var node = reply.root()
  for field in fields {
    node = if field.to_int() is some(index) { node.item(index) } else { node.at(field) }
  }

  if node.int() != expected { panic("{fields} is {node.int()}, and not {expected}") }
}

// It has several tries, since the other scripts run at the same time.
pub fn check_time<E>(what: Literal, limit: Duration, work: fn() fails E) {
  for _ in 0..8 {
    start = Clock.monotonic()
    work()
    taken = Clock.monotonic() - start
    Log.line("{what} took {taken}")
    if taken < limit { return }
  }

  panic("{what} never took under {limit}")
}

// The request has to be refused as a duplicate of the deal whose id is `original`.
pub fn check_duplicate(api: web.Client, method: Str, path: Url, body: Str, original: Str) {
  response = send(api, method, path, body)
  reply = response.body.utf8_lossy()
  if response.status != 409 or reply != duplicate_body(original) {
    panic("a duplicate got {response.status}: {reply}")
  }
}
