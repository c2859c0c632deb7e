// Runs the built server, for what a simulation can't show: real sockets and files, and speed.
// It starts in an empty folder, with the program's path in PROGRAM and its address in URL.
import exec
import json { Json }
import settings
import web

data Login is Json { name: Text, password: Text }
data Session is Json { token: Text }

const password = "a long password"

// Starts the server, and waits until it says that it's ready.
fn start() -> exec.Child {
  program = settings.program("PROGRAM") else panic("PROGRAM isn't set")
  options = exec.Start {
    output: :pipe,
    error: :inherit,
    overrides: exec.any_environment(),
    settings: [
      exec.EnvVar { name: "AUCTIONEER_NAME", value: "auctioneer" },
      exec.EnvVar { name: "AUCTIONEER_PASSWORD", value: password },
    ],
  }

  :started(server) = exec.start(program, options) else panic("the server didn't start")
  if Exec.stream(server, :output)?.next() is none { panic("the server didn't start") }
  server
}

// `path` is /join or /login.
fn signed_in(url: Url, path: Url, name: Str) -> web.Client {
  var api = web.Client { site: web.site(url) }
  token = api.post_json<Session>(path, json.encode(Login { name, password })).token
  api.auth = web.bearer_from_secret(copy token, url)
  api
}

fn put(api: web.Client, path: Url, body: json.Whole) {
  _ = api.request(path, web.Request { method: "PUT", body: :json(body) })
}

fn main() {
  url = settings.url("URL") else panic("URL isn't set")
  var server = start()
  auctioneer = signed_in(url, "/login", "auctioneer")
  put(
    auctioneer,
    "/kinds/rose",
    json.object().put("name", "Rose").put("seconds_per_lot", 10).finish(),
  )
  saved = auctioneer.get("/kinds").body

  _ = exec.stop(server, :kill, 0s)
  server = start()
  if auctioneer.get("/kinds").body != saved { panic("the kinds are lost") }
  if exec.stop(server, :term, 10s) is not :exited(0) { panic("the server didn't stop cleanly") }
}
