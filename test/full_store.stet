// Fills the built server's memory with drafts, and then has a partner bar a lawyer from a deal.
import exec
import json { Json }
import web
import ./built

data Invited is Json { id: Text, code: Text }

// Returns the new member's id.
fn hire(admin: web.Client, name: Str, role: Str) -> Text {
  invited = admin.post_json<Invited>("/members", json.object().put("name", name).finish())
  joining = json.object().put("code", invited.code).put("password", "a long password")
  _ = admin.post("/join", :json(joining.finish()))
  access = json.object().put("role", role).put("is_disabled", false)
  _ = admin.request("/members/{invited.id}", web.Request {
    method: "PUT",
    body: :json(access.finish()),
  })

  invited.id
}

fn status_of(api: web.Client, path: Url, request: web.Request) -> Int {
  :response(response) = api.send(path, request) else panic("the server didn't answer")
  response.status
}

// Posts drafts until there's no room even for an empty deal.
fn fill_store(lawyer: web.Client) {
  for _ in 0..20_000 {
    built.post_draft(lawyer, built.open_deal(lawyer), 1, "ours", 200, 0) catch failure {
      details = built.details(built.unused_name())
      status = status_of(lawyer, "/deals", web.Request { method: "POST", body: :json(details) })
      if status == 507 { return }
      if status != 201 { fail failure }
    }
  }

  panic("the store never filled")
}

fn main() {
  server = built.start([exec.Variable { name: "STET_MEMORY", value: "96M" }])
  root = built.log_in("root")
  built.save_playbook(root, 200, "")
  (_, lee_id) = (hire(root, "pat", "partner"), hire(root, "lee", "lawyer"))
  (pat, lee) = (built.log_in("pat"), built.log_in("lee"))
  deal = built.open_deal(pat)
  fill_store(lee)

  status = status_of(pat, "/deals/{deal}/bars/{lee_id}", web.Request { method: "PUT" })
  if status != 204 { panic("the bar got {status}") }
  if status_of(lee, "/deals/{deal}", web.Request {}) != 404 { panic("the bar isn't in force") }
  built.stop(server)
}
