// How the scripts start and call the built server. Each starts in an empty folder, with the
// program's path in PROGRAM and its address in URL.
import exec
import json { Json }
import settings
import web

data Login is Json { name: Text, password: Text }
data Session is Json { id: Text, token: Text }

pub const password = "a long password"

// Starts the server, and waits until it says that it's ready.
pub fn start() -> exec.Child {
  program = settings.program("PROGRAM") else panic("PROGRAM isn't set")
  options = exec.Start {
    output: :pipe,
    error: :inherit,
    settings: [
      exec.EnvVar { name: "ANALYST_NAME", value: "ada" },
      exec.EnvVar { name: "ANALYST_PASSWORD", value: password },
    ],
    overrides: exec.any_environment(),
  }

  :started(server) = exec.start(program, options) else panic("the server didn't start")
  if Exec.stream(server, :output)?.next() is none { panic("the server didn't start") }
  server
}

// Returns a client who is signed in, and their id.
pub fn enter(path: Url, name: Str, secret: Str = password) -> (web.Client, Text) {
  url = settings.url("URL") else panic("URL isn't set")
  var client = web.Client { site: web.site(url) }
  session = client.post_json<Session>(path, json.encode(Login { name, password: secret }))
  client.auth = web.bearer_from_secret(copy session.token, url)
  (client, session.id)
}

pub fn put(client: web.Client, path: Url, body: Str) -> web.Response {
  client.request(path, web.Request { method: "PUT", body: :bytes("application/json", body) })
}

pub fn post(client: web.Client, path: Url) -> web.Response {
  client.request(path, web.Request { method: "POST" })
}

pub fn stop(server: exec.Child) {
  if exec.stop(server, :term, 10s) is not :exited(0) { panic("the server didn't stop cleanly") }
}
