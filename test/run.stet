// Sends the built server the largest deal that it allows, kills it, and asks for every report. It
// runs in an empty folder, with the program's path in PROGRAM, and its address in PORT and URL.
import exec
import json { Json }
import settings
import web

data Session is Json { token: Text }
data Opened is Json { id: Text }
data Position is Json { id: Text, grade: Text, wording: Text }

// The server's limits.
const most_clauses = 200
const most_positions = 50
const most_drafts = 200

fn longest_id(number: Int) -> Text { number.zero_pad(40) }

// Starts the server, and waits until it says that it's ready.
fn start() -> exec.Child {
  program = settings.program("PROGRAM") else panic("PROGRAM isn't set")
  options = exec.Start {
    output: :pipe,
    error: :inherit,
    env: [
      exec.Variable { name: "ADMIN_NAME", value: "root" },
      exec.Variable { name: "ADMIN_PASSWORD", value: "a long password" },
    ],
    overrides: exec.any_environment(),
  }

  :started(server) = exec.start(program, options) else panic("the server didn't start")
  if Exec.stream(server, :output)?.next() is none { panic("the server didn't start") }
  server
}

fn save_playbook(api: web.Client) {
  positions = List.filled_by(most_positions, rank => {
    Position { id: longest_id(rank), grade: "acceptable", wording: "é".repeat(2_000) }
  })

  form = json.object().put("title", "Any").put("positions", positions).finish()
  for clause in 0..most_clauses {
    _ = api.request("/clauses/{longest_id(clause)}", web.Request {
      method: "PUT",
      body: :json(form),
    })
  }
}

// Both sides move on every clause in every draft, and nearly always concede. They settle at the
// end.
fn negotiate(api: web.Client) -> Text {
  deal = api.post_json<Opened>("/deals", `{"name":"Large","kind":"saas","counterparty":"Acme"}`).id
  for at in 0..most_drafts {
    (side, step) = (if at % 2 == 0 { "ours" } else { "theirs" }, at / 2 % 20)
    rank = if side == "ours" or at == most_drafts - 1 { step } else { most_positions - 1 - step }
    positions =
      Map.of_pairs(List.filled_by(most_clauses, clause => (longest_id(clause), longest_id(rank))))
    form = json.object().put("number", at + 1).put("side", side).put("positions", positions)
    _ = api.post("/deals/{deal}/drafts", :json(form.finish()))
  }

  _ = api.post("/deals/{deal}/sign", :empty)
  deal
}

fn check_number(api: web.Client, path: Url, fields: [Str], expected: Int) {
  reply = json.parse(api.request(path, web.Request { max_body: 64 << 20 }).body)
  var node = reply.root()
  for field in fields {
    node = if field.to_int() is some(index) { node.item(index) } else { node.at(field) }
  }

  if node.int() != expected { panic("{fields} is {node.int()}, and not {expected}") }
}

fn main() {
  url = settings.url("URL") else panic("URL isn't set")
  var api = web.Client { site: web.site(url) }, server = start()
  session = api.post_json<Session>("/login", `{"name":"root","password":"a long password"}`)
  api.auth = web.bearer_from_secret(copy session.token, url)
  save_playbook(api)
  (deal, _) = (negotiate(api), negotiate(api))

  _ = exec.stop(server, :kill, 0s)
  server = start()
  clause = longest_id(0)
  _ = api.request("/clauses", web.Request { max_body: 64 << 20 })
  check_number(api, "/deals", ["deals", "1", "drafts"], 200)
  check_number(api, "/deals/{deal}/drafts", ["drafts", "199", "round"], 100)
  check_number(api, "/deals/{deal}/history", ["clauses", "199", "moves", "199", "draft"], 200)
  check_number(api, "/deals/{deal}/clauses/{clause}/precedents", ["totals", "agreed"], 1)
  check_number(api, "/clauses/{clause}/outcomes", ["rounds_to_sign", "most"], 100)
  check_number(api, "/trades?limit=1000", ["trades", "999", "signed"], 2)

  if exec.stop(server, :term, 10s) is not :exited(0) { panic("the server didn't stop cleanly") }
}
