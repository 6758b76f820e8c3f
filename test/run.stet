// Runs the built server, for what a simulation can't show: real sockets, files and speed.
import exec
import json { Json }
import settings
import web

data Session is Json { token: Text }

// Starts the server, and waits until it says that it's ready.
fn start() -> exec.Child {
  program = settings.program("PROGRAM") else panic("PROGRAM isn't set")
  options = exec.Start {
    output: :pipe,
    error: :inherit,
    overrides: exec.any_environment(),
    env: [
      exec.Variable { name: "ELDER_NAME", value: "elder" },
      exec.Variable { name: "ELDER_PASSWORD", value: "elder password" },
    ],
  }

  :started(server) = exec.start(program, options) else panic("the server didn't start")
  if Exec.stream(server, :output)?.next() is none { panic("the server didn't start") }
  server
}

fn put(api: web.Client, path: Url, body: Str) {
  _ = api.request(path, web.Request { method: "PUT", body: :bytes("application/json", body) })
}

fn main() {
  url = settings.url("URL") else panic("URL isn't set")
  var api = web.Client { site: web.site(url) }, server = start()
  token = api.post_json<Session>("/login", `{"name":"elder","password":"elder password"}`).token
  api.auth = web.bearer_from_secret(copy token, url)
  put(api, "/lineages/keita", `{"family":"Keïta"}`)

  _ = exec.stop(server, :kill, 0s)
  server = start()
  if api.get_json<json.Tree>("/lineages").at("keita").at("family").text() != "Keïta" {
    panic("the lineage is lost")
  }

  if exec.stop(server, :term, 10s) is not :exited(0) { panic("the server didn't stop cleanly") }
}
