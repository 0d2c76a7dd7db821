// The requests that the scenes make, in the order of a study's life.
import json
import server/scenarios {
  Reply, TestClient, anonymous, as_user, becomes_true, set_disk_fault, wait,
}
import /src/entries { AgreeEntry, WithdrawEntry }
import /src/revisions { RevisionList, RevisionView }
import /src/samples { Feature }
import /src/sheets { Score }

pub fn sign_up(name: Str) -> TestClient {
  as_user(name).with_login(anonymous().post("/join", "name={name}&password={name}+password", :form))
}

// Returns a client with a new token.
pub fn log_in(name: Str) -> TestClient {
  as_user(name)
    .with_login(anonymous().post("/login", "name={name}&password={name}+password", :form))
}

pub fn join_as(name: Str) -> Reply {
  anonymous()
    .post("/join", json.object().put("name", name).put("password", "a long password").finish())
}

// The codes are in the order that the specimens were sent.
pub data Setup { path: Text, codes: List<Text>, features: List<Feature> }

pub fn study_body(title: Str, specimens: [Str], features: [Feature]) -> Text {
  json.object().put("title", title).put("specimens", specimens).put("features", features).finish()
}

pub fn setup_of(reply: Reply, features: [Feature]) -> Setup {
  expect reply.status() == 201
  codes = List.filled_by(reply.int_at("key.size"), i => reply.text_at("key.{i}.code"))
  Setup { path: "/studies/{reply.text_at("id")}", codes, features }
}

pub fn create_study(organizer: TestClient, specimens: [Str], features: [Feature]) -> Setup {
  setup_of(organizer.post("/studies", study_body("Whales", specimens, features)), features)
}

pub fn add_researcher(organizer: TestClient, study: Setup, name: Str) -> Reply {
  organizer.post("{study.path}/researchers", json.object().put("name", name).finish())
}

// Signs up a new member, and adds them to the study.
pub fn recruit(organizer: TestClient, study: Setup, name: Str) -> TestClient {
  researcher = sign_up(name)
  expect add_researcher(organizer, study, name).status() == 201
  researcher
}

// The row has a character for each feature: the position of its state, ? if it's missing, ~ if it's
// uncertain between all of its states, and a space if it isn't scored.
pub fn scores_in(row: Str, features: [Feature]) -> Map<Text, Score> {
  var scores = Map<Text, Score>()
  for i, feature in features {
    scores[feature.name] = match row[i] {
      ' ' => continue
      '?' => :missing
      '~' => :uncertain(feature.states)
      else => :state(feature.states[row[i] - '0'])
    }
  }

  scores
}

pub fn scores_body(scores: Map<Text, Score>) -> Text {
  json.object().put("scores", scores).finish()
}

pub fn scores_path(study: Setup, specimen: Size) -> Text {
  "{study.path}/scores/{study.codes[specimen]}"
}

pub fn put_scores(
  researcher: TestClient,
  study: Setup,
  specimen: Size,
  scores: Map<Text, Score>,
) -> Reply {
  researcher.put(scores_path(study, specimen), scores_body(scores))
}

pub fn score(researcher: TestClient, study: Setup, specimen: Size, row: Str) -> Reply {
  put_scores(researcher, study, specimen, scores_in(row, study.features))
}

pub fn score_all(researcher: TestClient, study: Setup, rows: [Str]) {
  for i, row in rows { expect score(researcher, study, i, row).status() == 204 }
}

pub fn close(organizer: TestClient, study: Setup) -> Reply {
  organizer.post("{study.path}/close", "")
}

pub fn await_result(client: TestClient, study: Setup) -> Reply {
  expect becomes_true(15m, () => client.get(study.path).text_at("status") == "finished")
  client.get("{study.path}/result")
}

pub fn finish(organizer: TestClient, study: Setup) {
  expect close(organizer, study).status() == 202
  _ = await_result(organizer, study)
}

// The request is saved, and then the disk is too full for its result. Don't use it in a test that
// calls `simulate`, which may order the tasks so that one sync saves both.
pub fn with_result_held_up(request: fn() -> Reply) {
  set_disk_fault(:error_after(1))
  expect request().status() == 202
  set_disk_fault(:full)
  wait(1m)
}

pub fn specimen_result(client: TestClient, study: Setup, specimen: Size, query: Str = "") -> Reply {
  client.get("{study.path}/result/specimens/{study.codes[specimen]}{query}")
}

// Asks each of the three result routes for this revision.
pub fn statuses_of(client: TestClient, study: Setup, revision: Int) -> List<Int> {
  ["", "/trees/0", "/specimens/{study.codes[0]}"].map(
    route => client.get("{study.path}/result{route}?revision={revision}").status()
  )
}

// Returns the body of every reply that the three result routes have.
pub fn whole_result(client: TestClient, study: Setup, query: Str) -> List<Text> {
  result = client.get("{study.path}/result{query}")
  [copy result.body]
    + List.filled_by(
      result.int_at("trees_found"),
      i => client.get("{study.path}/result/trees/{i}{query}").body,
    )
    + List.filled_by(study.codes.size, i => specimen_result(client, study, i, query).body)
}

pub fn agreeing(study: Setup, specimen: Size, feature_name: Str, take score: Score) -> AgreeEntry {
  AgreeEntry { code: study.codes[specimen], feature: feature_name, score }
}

pub fn withdrawing(study: Setup, specimen: Size, feature_name: Str) -> WithdrawEntry {
  WithdrawEntry { code: study.codes[specimen], feature: feature_name }
}

// A list that's empty is left out.
pub fn revise(
  client: TestClient,
  study: Setup,
  agree: [AgreeEntry],
  withdraw: [WithdrawEntry] = [],
  note: Str = "Examined",
) -> Reply {
  var body = json.object().put("note", note)
  if not agree.is_empty() { body = body.put("agree", agree) }
  if not withdraw.is_empty() { body = body.put("withdraw", withdraw) }
  client.post("{study.path}/revisions", body.finish())
}

pub fn record_of(client: TestClient, study: Setup) -> List<RevisionView> {
  json.decode<RevisionList>(client.get("{study.path}/revisions").body).revisions
}

pub fn await_revisions(client: TestClient, study: Setup) {
  expect becomes_true(15m, () => record_of(client, study).all(it => it.status is :finished))
}

// Makes a revision, and returns its result.
pub fn revised(
  organizer: TestClient,
  study: Setup,
  agree: [AgreeEntry],
  withdraw: [WithdrawEntry] = [],
) -> Reply {
  number = revise(organizer, study, agree, withdraw).int_at("revision")
  await_revisions(organizer, study)
  result = organizer.get("{study.path}/result?revision={number}")
  expect result.int_at("revision") == number
  result
}

pub fn download(client: TestClient, study: Setup, query: Str = "") -> Reply {
  client.get("{study.path}/matrix{query}")
}

pub fn matrix_of(client: TestClient, study: Setup, query: Str = "") -> Text {
  reply = download(client, study, query)
  expect reply.status() == 200 and reply.header("content-type") == "text/plain; charset=utf-8"
  reply.body
}
