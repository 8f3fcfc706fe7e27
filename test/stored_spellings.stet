// Starts the built server on two open deals whose counterparties differ only in their apostrophes.
// They're saved as a build that told those apart would have.
import json
import web
import ./built { check_number }
import ./stocked { Batch }

fn details(counterparty: Str) -> Text {
  json.object()
    .put("name", "Made up")
    .put("kind", "saas")
    .put("counterparty", counterparty)
    .put("value", 7)
    .finish()
}

fn main() {
  batches = [
    Batch { name: "a", deals: 1, ranks: [0], counterparty: "O'Neil" },
    Batch { name: "b", deals: 1, ranks: [0], counterparty: "O’Neil" },
  ]
  stocked.save(1, batches)
  server = built.start()
  api = built.log_in("root")
  for Batch { name, counterparty, .. } in batches {
    shown =
      json.parse(api.request("/deals/{name}-0", web.Request {}).body).at("counterparty").text()
    if shown != counterparty { panic("{counterparty} is shown as {shown}") }
    check_number(api, "/clauses/000/outcomes?counterparty={counterparty}", ["totals", "deals"], 2)
  }

  _ = api.post("/deals/b-0/drafts", :json(`{"number":2,"side":"theirs","positions":{"000":"001"}}`))
  _ = api.request("/deals/b-0", web.Request { method: "PUT", body: :json(details("O’Neil")) })

  opening = web.Request { method: "POST", body: :json(details("O’Neil")) }
  :response(response) = api.send("/deals", opening) else panic("the server didn't answer")
  message = json.parse(response.body).at("message").text()
  if response.status != 409 or message != "This deal is already open, as a-0." {
    panic("a duplicate got {response.status}: {message}")
  }

  built.stop(server)
}
