// Helpers for the scripts that fill the built server's memory, and then set bars.
import exec
import json { Json }
import web
import ./built

data Invited is Json { id: Text, code: Text }

// Returns the new member's id.
fn hire(admin: web.Client, name: Str, role: Str) -> Text {
  invited = admin.post_json<Invited>("/members", json.object().put("name", name).finish())
  joining = json.object().put("code", invited.code).put("password", "a long password")
  _ = admin.post("/join", :json(joining.finish()))
  access = json.object().put("role", role).put("is_disabled", false)
  _ = admin.request("/members/{invited.id}", web.Request {
    method: "PUT",
    body: :json(access.finish()),
  })

  invited.id
}

// Each test has a data folder of its own.
pub fn start(folder: Str, memory: Str) -> exec.Child {
  built.start([
    exec.Variable { name: "DATA", value: folder },
    exec.Variable { name: "STET_MEMORY", value: memory },
  ])
}

pub fn status_of(api: web.Client, path: Url, request: web.Request) -> Int {
  :response(response) = api.send(path, request) else panic("the server didn't answer")
  response.status
}

// Pat is a partner, and Lee a lawyer. Every draft has the same positions.
pub data Firm { pat: web.Client, lee: web.Client, lee_id: Text, positions: Map<Text, Text> }

data Position is Json { id: Text, grade: Text = "acceptable" }

// Saves 200 clauses, `c0` to `c199`, with the positions `a` and `b`. Ids are padded to `id_size`.
pub fn Firm.new(id_size: Size) -> Firm {
  root = built.log_in("root")
  (a, b) = ("a".pad_start(id_size, '0'), "b".pad_start(id_size, '0'))
  positions = Map.of_pairs(List.filled_by(200, at => ("c{at}".pad_start(id_size, '0'), copy a)))
  ranking = [Position { id: a }, Position { id: b }]
  form = json.object().put("title", "Any").put("positions", ranking).finish()
  for clause, _ in positions {
    _ = root.request("/clauses/{clause}", web.Request { method: "PUT", body: :json(form) })
  }

  (_, lee_id) = (hire(root, "pat", "partner"), hire(root, "lee", "lawyer"))
  Firm { pat: built.log_in("pat"), lee: built.log_in("lee"), lee_id, positions }
}

// Returns the new deal's id.
pub fn Firm.open_deal(self, drafts: Size) -> Text {
  deal = built.open_deal(@lee)
  for number in 1..=drafts {
    form = json.object().put("number", number).put("side", "ours").put("positions", @positions)
    _ = @lee.post("/deals/{deal}/drafts", :json(form.finish()))
  }

  deal
}

// Posts drafts until there's no room even for an empty deal.
pub fn Firm.fill_store(self) {
  for _ in 0..20_000 {
    _ = @open_deal(1) catch failure {
      details = built.details(built.unused_name())
      status = status_of(@lee, "/deals", web.Request { method: "POST", body: :json(details) })
      if status == 507 { return }

      // An opening gets 500 if it has to help rewrite the journal just as the store fills.
      if status is not 201 | 500 { fail failure }
    }
  }

  panic("the store never filled")
}

pub fn Firm.bar_lee(self, deal: Str) {
  status = status_of(@pat, "/deals/{deal}/bars/{@lee_id}", web.Request { method: "PUT" })
  if status != 204 { panic("the bar got {status}") }
}

pub fn Firm.check_barred(self, deal: Str) {
  if status_of(@lee, "/deals/{deal}", web.Request {}) != 404 { panic("the bar isn't in force") }
}
