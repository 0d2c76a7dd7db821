// What an open study keeps secret, and what one team can't reach of another's.
import server/access_test { Customer }
import server/request_search
import server/scenarios { anonymous }
import server/two_worlds
import /src/main { with_server }
import ./examples { create_whales, whale_features, whales }
import ./steps {
  add_researcher, agreeing, await_result, await_revisions, close, recruit, revise, score,
  scores_body, scores_in, scores_path, setup_of, sign_up, study_body,
}

test "until closing, nobody else can tell what Ann scored" with scenarios {
  set_time_limit(5m)
  two_worlds.run(with_server, except: ["POST /studies/:id/close"], worlds => {
    olga = sign_up("olga")
    study = create_whales(olga)
    (ann, bo) = (recruit(olga, study, "ann"), recruit(olga, study, "bo"))
    _ = score(bo, study, 0, "100")
    _ = worlds.secretly_either(
      owner: ann,
      outsiders: [bo, olga, anonymous()],
      () => score(ann, study, 0, "100"),
      () => score(ann, study, 0, "0? "),
    )
    for outsider in [bo, olga] {
      _ = revise(outsider, study, [agreeing(study, 0, "cusps", :missing)])
    }

    worlds.also_get([scores_path(study, 0), "{study.path}/matrix?researcher=ann"])
  })
}

test "until closing, a researcher can't tell which specimen has which code" with scenarios {
  set_time_limit(5m)

  // Both worlds draw the same codes. The second gives them to the specimens in another order, or to
  // other specimens.
  others: List<Str> = each(whales.reversed(), ["A", "B", "O'Leary's find", "UM_93", "Maiacetus"])
  two_worlds.run(with_server, worlds => {
    (olga, ann, bo) = (sign_up("olga"), sign_up("ann"), sign_up("bo"))
    created = worlds.secretly_either(
      owner: olga,
      outsiders: [ann, bo, anonymous()],
      () => olga.post("/studies", study_body("Whales", whales, whale_features)),
      () => olga.post("/studies", study_body("Whales", others, whale_features)),
    )

    study = setup_of(created, whale_features)
    expect add_researcher(olga, study, "ann").status() == 201
    expect score(ann, study, 0, "1?~").status() == 204

    for outsider in [ann, bo] {
      _ = revise(outsider, study, [agreeing(study, 0, "cusps", :missing)])
    }

    worlds.also_get(["{study.path}/matrix?researcher=ann"])

    // She tries each code, and each name in place of a code.
    for guess in study.codes + whales.map(name => Text(name)) {
      _ = ann.put("{study.path}/scores/{guess}", scores_body(scores_in("000", study.features)))
      worlds.also_get(["{study.path}/scores/{guess}", "{study.path}/result/specimens/{guess}"])
    }
  })
}

// A customer here is one study's team.
fn set_up_customer(name: Str) -> Customer {
  organizer = sign_up(name)
  study = create_whales(organizer, "{name}'s whales", outgroup: "{name}'s find")
  researcher = recruit(organizer, study, "{name}_researcher")
  spare = recruit(organizer, study, "{name}_spare")
  _ = score(researcher, study, 0, "1?~")
  _ = score(spare, study, 0, "000")

  finished = create_whales(organizer, "{name}'s finished whales", outgroup: "{name}'s old find")
  _ = add_researcher(organizer, finished, "{name}_researcher")
  _ = score(researcher, finished, 0, "1?~")
  _ = close(organizer, finished)
  _ = await_result(organizer, finished)
  _ = researcher.get("{finished.path}/result/specimens/{finished.codes[0]}")

  removal = "{study.path}/researchers/{name}_spare"
  Customer {
    people: [organizer, researcher],
    leavers: [(spare, organizer.new_request("DELETE", removal, ""))],
  }
}

test "each route keeps teams apart" with scenarios {
  set_time_limit(5m)

  // An organizer may add any member whose name they know.
  access_test.run(with_server, set_up_customer, [
    :shared_input("POST /studies/:id/researchers", "name"),
    :untested("/studies/:id/revisions"),  // The next test has a dispute to agree.
  ])
}

fn set_up_revising_customer(name: Str) -> Customer {
  organizer = sign_up(name)
  study = create_whales(organizer, "{name}'s whales", outgroup: "{name}'s find")
  (ann, bo) = (recruit(organizer, study, "{name}_ann"), recruit(organizer, study, "{name}_bo"))
  _ = score(ann, study, 0, "1?~")
  _ = score(bo, study, 0, "000")
  _ = close(organizer, study)
  _ = await_result(organizer, study)
  _ = revise(organizer, study, [agreeing(study, 0, "cusps", :missing)], note: "{name}'s note")
  await_revisions(organizer, study)
  Customer { people: [organizer, ann, bo] }
}

test "each route keeps teams' revisions apart" with scenarios {
  set_time_limit(5m)
  access_test.run(with_server, set_up_revising_customer, [
    :shared_input("POST /studies/:id/researchers", "name"),
    // The test above has a study that's still open.
    :untested("/studies/:id/scores/:code"),
    :untested("DELETE /studies/:id/researchers/:name"),
  ])
}

test "no sequence of requests breaks a rule" (seed: request_search.Seed) with scenarios {
  set_time_limit(5m)
  request_search.run(with_server, seed, set_up_customer)
}

test "no sequence of requests to a revised study breaks a rule" (seed: request_search.Seed)
    with scenarios {
  set_time_limit(5m)
  request_search.run(with_server, seed, set_up_revising_customer)
}
