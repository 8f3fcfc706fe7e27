// Tries the built server on real sockets and files. It runs in an empty folder, with the program's
// path in PROGRAM, a free port in PORT, and its address in URL.
import exec
import json { Json }
import settings
import web

data Session is Json { token: Text }

// Starts the server, and waits until it says that it's ready.
fn start() -> exec.Child {
  program = settings.program("PROGRAM") else panic("PROGRAM isn't set")
  options = exec.Start {
    output: :pipe,
    error: :inherit,
    env: [
      exec.Variable { name: "ADMIN_NAME", value: "root" },
      exec.Variable { name: "ADMIN_PASSWORD", value: "a long password" },
    ],
    overrides: exec.any_environment(),
  }

  :started(server) = exec.start(program, options) else panic("the server didn't start")
  if Exec.stream(server, :output)?.next() is none { panic("the server didn't start") }
  server
}

fn main() {
  url = settings.url("URL") else panic("URL isn't set")
  var api = web.Client { site: web.site(url) }, server = start()
  session = api.post_json<Session>("/login", `{"name":"root","password":"a long password"}`)
  api.auth = web.bearer_from_secret(copy session.token, url)
  clause = `{"title":"Cap","positions":[{"id":"1x","grade":"preferred"}]}`
  save = web.Request { method: "PUT", body: :json(clause) }
  _ = api.request("/clauses/cap", save)

  _ = exec.stop(server, :kill, 0s)
  server = start()
  if api.request("/clauses/cap", save).status != 200 { panic("the clause is lost") }
  if exec.stop(server, :term, 10s) is not :exited(0) { panic("the server didn't stop cleanly") }
}
