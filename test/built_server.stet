// Starts and stops the built server for a script, and signs its members in. Each script runs in an
// empty folder, with the program's path in PROGRAM, and its address in PORT and URL.
import exec
import json { Json }
import settings
import web

const password = "a long password"

// Starts the server, and waits until it says that it's ready.
pub fn start(more_settings: List<exec.Variable> = []) -> exec.Child {
  program = settings.program("PROGRAM") else panic("PROGRAM isn't set")
  options = exec.Start {
    output: :pipe,
    error: :inherit,
    env: more_settings + [
      exec.Variable { name: "ADMIN_NAME", value: "root" },
      exec.Variable { name: "ADMIN_PASSWORD", value: password },
    ],
    overrides: exec.any_environment(),
  }

  :started(server) = exec.start(program, options) else panic("the server didn't start")
  if Exec.stream(server, :output)?.next() is none { panic("the server didn't start") }
  server
}

pub fn stop(server: exec.Child) {
  if exec.stop(server, :term, 10s) is not :exited(0) { panic("the server didn't stop cleanly") }
}

data Session is Json { token: Text }

pub fn log_in(name: Str) -> web.Client {
  url = settings.url("URL") else panic("URL isn't set")
  var api = web.Client { site: web.site(url) }
  login = json.object().put("name", name).put("password", password).finish()
  api.auth = web.bearer_from_secret(copy api.post_json<Session>("/login", login).token, url)
  api
}

data Invited is Json { id: Text, code: Text }

// Returns the new member's id.
pub fn hire(admin: web.Client, name: Str, role: Str) -> Text {
  invited = admin.post_json<Invited>("/members", json.object().put("name", name).finish())
  joining = json.object().put("code", invited.code).put("password", password)
  _ = admin.post("/join", :json(joining.finish()))
  access = json.object().put("role", role).put("is_disabled", false)
  _ = admin.request("/members/{invited.id}", web.Request {
    method: "PUT",
    body: :json(access.finish()),
  })

  invited.id
}
