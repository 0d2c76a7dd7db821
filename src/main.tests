// These tests run the real server on a simulated network, disk and clock.
import json
import server/access_test { Customer }
import server/request_search
import server/scenarios { TestClient, anonymous, as_user }

fn with_server(scenario: fn()) { scenarios.run(main, scenario) }

fn sign_up(name: Str) -> TestClient {
  as_user(name).with_login(anonymous().post("/join", "name={name}&password={name}+password", :form))
}

const whales = ["Indohyus", "Pakicetus", "Dorudon", "Basilosaurus", "Rodhocetus"]

fn feature(name: Str, bone: Str, states: [Str] = ["absent", "present"]) -> Text {
  json.object().put("name", name).put("bone", bone).put("states", states).finish()
}

fn study_body(title: Str, specimens: [Str], features: [Text]) -> Text {
  names = specimens.map(name => json.quote(name)).join(",")
  "\{\"title\":{json.quote(title)},\"specimens\":[{names}],\"features\":[{features.join(",")}]}"
}

fn whale_features() -> List<Text> {
  [feature("cusps", "molar"), feature("fusion", "sacrum"), feature("involucrum", "ear")]
}

// The codes are in the order of `whales`.
data Setup { path: Text, codes: List<Text> }

fn create_study(organizer: TestClient, title: Str = "Whales") -> Setup {
  reply = organizer.post("/studies", study_body(title, whales, whale_features()))
  expect reply.status() == 201
  codes = List.filled_by(whales.size, i => reply.text_at("key.{i}.code"))
  Setup { path: "/studies/{reply.text_at("id")}", codes }
}

test "the organizer gets the key to the codes, which are listed in an order of their own"
    with scenarios {
  with_server(() => {
    olga = sign_up("olga")
    study = create_study(olga)
    shown = olga.get(study.path)
    expect shown.text_at("key.1.name") == "Pakicetus" and shown.text_at("features.2.bone") == "ear"
    expect Set.of(study.codes).size == 5
    expect shown.json_at("codes") == json.encode(study.codes.sorted())
    expect create_study(olga).codes != study.codes
    expect sign_up("eve").get(study.path).status() == 404
    expect anonymous().get(study.path).status() == 401
  })
}

test "a study that couldn't be scored is refused" with scenarios {
  with_server(() => {
    olga = sign_up("olga")
    for body in [
      study_body(" ", whales, whale_features()),
      study_body("Whales", ["Dorudon"], whale_features()),
      study_body("Whales", ["Dorudon", "dorudon "], whale_features()),
      study_body("Whales", ["Dorudon", "Paki\ncetus"], whale_features()),
      study_body("Whales", whales, []),
      study_body("Whales", whales, [feature("cusps", "molar"), feature("Cusps", "premolar")]),
      study_body("Whales", whales, [feature("cusps", "molar", ["few"])]),
      study_body("Whales", whales, [feature("cusps", "molar", ["few", "few"])]),
    ] {
      expect olga.post("/studies", body).status() == 400
    }
  })
}

fn set_up_customer(name: Str) -> Customer {
  organizer = sign_up(name)
  _ = create_study(organizer, "{name}'s whales")
  spare = as_user(name)
    .with_login(anonymous().post("/login", "name={name}&password={name}+password", :form))
  Customer { people: [organizer], leavers: [(spare, spare.new_request("POST", "/logout", ""))] }
}

test "each route keeps teams apart" with scenarios {
  set_time_limit(5m)
  access_test.run(with_server, set_up_customer)
}

test "no sequence of requests breaks a rule" (seed: request_search.Seed) with scenarios {
  request_search.run(with_server, seed, set_up_customer)
}
