// These tests run the real server on a simulated network, disk and clock.
import server/access_test { Customer }
import server/request_search
import server/scenarios { TestClient, anonymous, as_user }

fn with_server(scenario: fn()) { scenarios.run(main, scenario) }

fn sign_up(name: Str) -> TestClient {
  as_user(name).with_login(anonymous().post("/join", "name={name}&password={name}+password", :form))
}

test "a member creates a study" with scenarios {
  with_server(() => {
    expect anonymous().post("/studies", `{"title":"Whales"}`).status() == 401
    olga = sign_up("olga")
    expect olga.post("/studies", `{"title":" "}`).status() == 400
    expect olga.post("/studies", `{"title":"Whales"}`).text_at("organizer") == "olga"
  })
}

fn set_up_customer(name: Str) -> Customer {
  organizer = sign_up(name)
  spare = as_user(name)
    .with_login(anonymous().post("/login", "name={name}&password={name}+password", :form))
  Customer { people: [organizer], leavers: [(spare, spare.new_request("POST", "/logout", ""))] }
}

test "each route keeps teams apart" with scenarios {
  set_time_limit(5m)
  access_test.run(with_server, set_up_customer)
}

test "no sequence of requests breaks a rule" (seed: request_search.Seed) with scenarios {
  request_search.run(with_server, seed, set_up_customer)
}
