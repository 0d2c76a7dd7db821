// The built server and its clients, for the scripts.
import exec
import json { Json }
import settings
import tasks
import web

data Login is Json { name: Text, password: Text }
data Joined is Json { token: Text }
data Progress is Json { status: Text }

// Starts the server, and waits until it says that it's ready.
pub fn start() -> exec.Child {
  program = settings.program("PROGRAM") else panic("PROGRAM isn't set")
  options = exec.Start { output: :pipe, error: :inherit, overrides: exec.any_environment() }
  :started(server) = exec.start(program, options) else panic("the server didn't start")
  if Exec.stream(server, :output)?.next() is none { panic("the server didn't start") }
  server
}

pub fn sign_up(name: Str) -> web.Client { client_from("join", name) }

pub fn log_in(name: Str) -> web.Client { client_from("login", name) }

fn client_from(route: Str, name: Str) -> web.Client {
  url = settings.url("URL") else panic("URL isn't set")
  var api = web.Client { site: web.site(url) }
  login = Login { name, password: "a long password" }
  token = api.post_json<Joined>("/{route}", json.encode(login)).token
  api.auth = web.bearer_from_secret(copy token, url)
  api
}

pub fn await_result(client: web.Client, study_id: Str) {
  deadline = Clock.monotonic() + 5m
  while client.get_json<Progress>("/studies/{study_id}").status != "finished" {
    if Clock.monotonic() > deadline { panic("the analysis didn't finish") }
    _ = tasks.sleep(500ms)
  }
}

// This asks for a tree and not the record, which can be very large.
pub fn await_revision(client: web.Client, study_id: Str, revision: Int) {
  deadline = Clock.monotonic() + 5m
  path: Url = "/studies/{study_id}/result/trees/0?revision={revision}"
  while client.send(path, web.Request {}).status() == 409 {
    if Clock.monotonic() > deadline { panic("the revision didn't finish") }
    _ = tasks.sleep(200ms)
  }
}
