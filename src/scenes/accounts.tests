// Joining, and logging in and out.
import server/scenarios { anonymous, as_user, kill, start }
import /src/main { with_server }
import ./examples { create_whales, Example, open_example }
import ./steps { add_researcher, join_as, log_in, score, sign_up }

test "nobody joins under an email address, which the server couldn't confirm" with scenarios {
  with_server(() => {
    refused = join_as("ann@museum.org")
    expect refused.status() == 400 and refused.contains("bad_name")
    expect anonymous()
        .post("/login", `{"name":"ann@museum.org","password":"a long password"}`)
        .status()
      == 401
  })
}

test "whoever can join can be added to a study, and removed, by the name that they typed"
    with scenarios {
  middle = each("", " ", ".", "@", "/", "%2F", "?", "#", "+", "'", "É", "E\u{301}", "ß", "İ", "鯨")
  name = each("{middle}Ann", "Ann{middle}Lee", "Ann{middle}")
  with_server(() => {
    joined = join_as(name)
    if joined.status() == 400 {
      expect name.has('/') or name.has('@') or name != name.trim()
      return
    }

    olga = sign_up("olga")
    study = create_whales(olga)
    expect add_researcher(olga, study, name).status() == 201
    expect score(as_user("ann").with_login(joined), study, 0, "111").status() == 204
    expect olga.delete("{study.path}/researchers/{name.percent_encode()}").status() == 204
  })
}

test "logging out ends just that login, and a restart doesn't bring it back" with scenarios {
  with_server(() => {
    Example { ann, study, .. } = open_example()
    second = log_in("ann")
    expect second.get(study.path).status() == 200
    expect second.post("/logout", "").status() == 204
    expect second.get(study.path).status() == 401 and ann.get(study.path).status() == 200

    kill()
    start([])
    expect second.get(study.path).status() == 401 and ann.get(study.path).status() == 200
  })
}
