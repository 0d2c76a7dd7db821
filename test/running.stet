// What the scripts share: the built server, and the requests that they send it.
import exec
import json { Json }
import settings
import tasks
import web

// Starts the server, and waits until it says that it's ready.
pub fn start() -> exec.Child {
  program = settings.program("PROGRAM") else panic("PROGRAM isn't set")
  options = exec.Start { output: :pipe, error: :inherit, overrides: exec.any_environment() }
  :started(server) = exec.start(program, options) else panic("the server didn't start")
  if Exec.stream(server, :output)?.next() is none { panic("the server didn't start") }
  server
}

pub fn stop(server: exec.Child) {
  if exec.stop(server, :term, 10s) is not :exited(0) { panic("the server didn't stop cleanly") }
}

// Kills the server, and starts another on what it had saved.
pub fn restart(server: exec.Child) -> exec.Child {
  _ = exec.stop(server, :kill, 0s)
  start()
}

data Login is Json { name: Text, password: Text }
data Joined is Json { token: Text }

pub fn sign_up(name: Str) -> web.Client { client_from("join", name) }

pub fn log_in(name: Str) -> web.Client { client_from("login", name) }

fn client_from(route: Str, name: Str) -> web.Client {
  url = settings.url("URL") else panic("URL isn't set")
  var api = web.Client { site: web.site(url) }
  login = Login { name, password: "a long password" }
  token = api.post_json<Joined>("/{route}", json.encode(login)).token
  api.auth = web.bearer_from_secret(copy token, url)
  api
}

pub data Feature is Json { name: Text, bone: Text, states: List<Text> }
pub data NewStudy is Json { title: Text, specimens: List<Text>, features: List<Feature> }
pub data Coded is Json { code: Text }
pub data Study is Json { id: Text, key: List<Coded> }

pub fn create_study(organizer: web.Client, new: NewStudy) -> Study {
  organizer.post_json<Study>("/studies", json.encode(new))
}

data Researcher is Json { name: Text }

pub fn add_researcher(organizer: web.Client, study_id: Str, name: Str) {
  _ = organizer.post_json<Researcher>("/studies/{study_id}/researchers", json.encode(Researcher {
    name,
  }))
}

pub type Score is Json = missing | state(Text) | uncertain(List<Text>)

// One specimen's scores, by feature name.
pub type Scores = Map<Text, Score>

pub fn save_scores(researcher: web.Client, study_id: Str, code: Str, scores: Scores) {
  _ = researcher.request("/studies/{study_id}/scores/{code}", web.Request {
    method: "PUT",
    body: :json(json.object().put("scores", scores).finish()),
  })
}

pub fn close(organizer: web.Client, study_id: Str) {
  _ = organizer.request("/studies/{study_id}/close", web.Request { method: "POST" })
}

data Progress is Json { status: Text }

pub fn await_result(client: web.Client, study_id: Str) {
  deadline = Clock.monotonic() + 5m
  while client.get_json<Progress>("/studies/{study_id}").status != "finished" {
    if Clock.monotonic() > deadline { panic("the analysis didn't finish") }
    _ = tasks.sleep(500ms)
  }
}

data Started is Json { revision: Int }

// Makes a revision, which has to get this number, and waits for its result.
pub fn revise(organizer: web.Client, study_id: Str, revision: Int, body: Str) {
  started = organizer.post_json<Started>("/studies/{study_id}/revisions", body)
  if started.revision != revision { panic("the revision has the wrong number") }

  // This asks for a tree and not the record, which can be very large.
  deadline = Clock.monotonic() + 5m
  path: Url = "/studies/{study_id}/result/trees/0?revision={revision}"
  while organizer.send(path, web.Request {}).status() == 409 {
    if Clock.monotonic() > deadline { panic("the revision didn't finish") }
    _ = tasks.sleep(200ms)
  }
}
