// Starts the built server on two open deals whose counterparties differ only in their apostrophes.
// They're saved as a build that told those apart would have.
import json
import web
import ./bodies { deal_body }
import ./built_server { log_in, start, stop }
import ./checks { check_duplicate, check_number }
import ./requests { post_draft, put }
import ./seed_data { Batch, seed }

fn main() {
  batches = [
    Batch { name: "a", deals: 1, ranks: [0], counterparty: "O'Neil" },
    Batch { name: "b", deals: 1, ranks: [0], counterparty: "O’Neil" },
  ]
  seed(1, batches)
  server = start()
  api = log_in("root")
  for Batch { name, counterparty, .. } in batches {
    shown =
      json.parse(api.request("/deals/{name}-0", web.Request {}).body).at("counterparty").text()
    if shown != counterparty { panic("{counterparty} is shown as {shown}") }
    check_number(api, "/clauses/000/outcomes?counterparty={counterparty}", ["totals", "deals"], 2)
  }

  post_draft(api, "b-0", 2, "theirs", ["000"], "001")
  curly = deal_body("Made up", "O’Neil", value: 7)
  put(api, "/deals/b-0", curly)
  check_duplicate(api, "POST", "/deals", curly, "a-0")
  stop(server)
}
