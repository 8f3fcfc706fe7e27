// Helpers for the scripts, which run the built server. Each script runs in an empty folder, with
// the program's path in PROGRAM, and its address in PORT and URL.
import exec
import json { Json }
import settings
import web

// Starts the server, and waits until it says that it's ready.
pub fn start(more_settings: List<exec.Variable> = []) -> exec.Child {
  program = settings.program("PROGRAM") else panic("PROGRAM isn't set")
  options = exec.Start {
    output: :pipe,
    error: :inherit,
    env: more_settings + [
      exec.Variable { name: "ADMIN_NAME", value: "root" },
      exec.Variable { name: "ADMIN_PASSWORD", value: "a long password" },
    ],
    overrides: exec.any_environment(),
  }

  :started(server) = exec.start(program, options) else panic("the server didn't start")
  if Exec.stream(server, :output)?.next() is none { panic("the server didn't start") }
  server
}

data Session is Json { token: Text }

pub fn log_in(name: Str) -> web.Client {
  url = settings.url("URL") else panic("URL isn't set")
  var api = web.Client { site: web.site(url) }
  login = json.object().put("name", name).put("password", "a long password").finish()
  api.auth = web.bearer_from_secret(copy api.post_json<Session>("/login", login).token, url)
  api
}

data Opened is Json { id: Text }

pub fn details(name: Str) -> Text {
  json.object().put("name", name).put("kind", "saas").put("counterparty", "Acme").finish()
}

pub fn unused_name() -> Text { "Deal {Random.below(1 << 50)}" }

// Returns the new deal's id.
pub fn open_deal(api: web.Client) -> Text {
  api.post_json<Opened>("/deals", details(unused_name())).id
}

pub fn longest_id(number: Int) -> Text { number.zero_pad(40) }

pub const most_positions = 50

data Position is Json { id: Text, grade: Text, wording: Text }

// Saves a clause that has the most positions allowed. Both are named by `longest_id`.
pub fn save_clause(api: web.Client, clause: Int, wording: Str) {
  positions = List.filled_by(most_positions, rank => {
    Position { id: longest_id(rank), grade: "acceptable", wording }
  })

  form = json.object().put("title", "Any").put("positions", positions).finish()
  _ = api.request("/clauses/{longest_id(clause)}", web.Request { method: "PUT", body: :json(form) })
}

// Returns false if the server refuses it with 409.
pub fn try_to_save_clause(api: web.Client, clause: Int) -> Bool {
  save_clause(api, clause, "") catch failure {
    if failure.code != "409" { fail failure }
    return false
  }

  true
}

pub fn save_playbook(api: web.Client, clauses: Size, wording: Str) {
  for clause in 0..clauses { save_clause(api, clause, wording) }
}

// The side puts each of the first `clauses` at the position that has this rank.
pub fn post_draft(api: web.Client, deal: Str, number: Int, side: Str, clauses: Size, rank: Int) {
  post_draft_on(api, deal, number, side, List.filled_by(clauses, at => at), rank)
}

pub fn post_draft_on(
  api: web.Client,
  deal: Str,
  number: Int,
  side: Str,
  clauses: [Int],
  rank: Int,
) {
  positions = Map.of(clauses, clause => (longest_id(clause), longest_id(rank)))
  form = json.object().put("number", number).put("side", side).put("positions", positions)
  _ = api.post("/deals/{deal}/drafts", :json(form.finish()))
}

pub fn check_number(api: web.Client, path: Url, fields: [Str], expected: Int) {
  reply = json.parse(api.request(path, web.Request { max_body: 64 << 20 }).body)
  var node = reply.root()
  for field in fields {
    node = if field.to_int() is some(index) { node.item(index) } else { node.at(field) }
  }

  if node.int() != expected { panic("{fields} is {node.int()}, and not {expected}") }
}

pub fn stop(server: exec.Child) {
  if exec.stop(server, :term, 10s) is not :exited(0) { panic("the server didn't stop cleanly") }
}
