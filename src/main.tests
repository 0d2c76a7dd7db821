// These tests run the real server on a simulated network, disk and clock.
import random
import sim
import server/access_test { Customer }
import server/request_search
import server/scenarios { TestClient, anonymous, as_user, set_disk_fault }
import server/two_worlds
import ./samples { Feature }
import ./scenes/examples {
  create_whales, Example, example_matrix, finished_example, letters, open_example, whale_features,
  whales,
}
import ./scenes/replies { is_refusal, refused_field }
import ./scenes/steps {
  add_researcher, agreeing, await_result, await_revisions, close, create_study, download, finish,
  join_as, matrix_of, put_scores, recruit, revise, revised, score, scores_body, scores_in,
  scores_path, Setup, setup_of, sign_up, study_body, with_result_held_up, withdrawing,
}
import ./sheets { Score }

pub fn with_server(scenario: fn()) { scenarios.run(main, scenario) }

test "until closing, nobody else can tell what Ann scored" with scenarios {
  set_time_limit(5m)
  two_worlds.run(with_server, except: ["POST /studies/:id/close"], worlds => {
    olga = sign_up("olga")
    study = create_whales(olga)
    (ann, bo) = (recruit(olga, study, "ann"), recruit(olga, study, "bo"))
    _ = score(bo, study, 0, "100")
    _ = worlds.secretly_either(
      owner: ann,
      outsiders: [bo, olga, anonymous()],
      () => score(ann, study, 0, "100"),
      () => score(ann, study, 0, "0? "),
    )
    for outsider in [bo, olga] {
      _ = revise(outsider, study, [agreeing(study, 0, "cusps", :missing)])
    }

    worlds.also_get([scores_path(study, 0), "{study.path}/matrix?researcher=ann"])
  })
}

test "until closing, a researcher can't tell which specimen has which code" with scenarios {
  set_time_limit(5m)

  // Both worlds draw the same codes. The second gives them to the specimens in another order, or to
  // other specimens.
  others: List<Str> = each(whales.reversed(), ["A", "B", "O'Leary's find", "UM_93", "Maiacetus"])
  two_worlds.run(with_server, worlds => {
    (olga, ann, bo) = (sign_up("olga"), sign_up("ann"), sign_up("bo"))
    created = worlds.secretly_either(
      owner: olga,
      outsiders: [ann, bo, anonymous()],
      () => olga.post("/studies", study_body("Whales", whales, whale_features)),
      () => olga.post("/studies", study_body("Whales", others, whale_features)),
    )

    study = setup_of(created, whale_features)
    expect add_researcher(olga, study, "ann").status() == 201
    expect score(ann, study, 0, "1?~").status() == 204

    for outsider in [ann, bo] {
      _ = revise(outsider, study, [agreeing(study, 0, "cusps", :missing)])
    }

    worlds.also_get(["{study.path}/matrix?researcher=ann"])

    // She tries each code, and each name in place of a code.
    for guess in study.codes + whales.map(name => Text(name)) {
      _ = ann.put("{study.path}/scores/{guess}", scores_body(scores_in("000", study.features)))
      worlds.also_get(["{study.path}/scores/{guess}", "{study.path}/result/specimens/{guess}"])
    }
  })
}

test "the team downloads the merged scores, or a revision's, as NEXUS" with scenarios {
  with_server(() => {
    Example { olga, ann, study, .. } = finished_example()
    blind = example_matrix(`{01}{01}`)
    for client in [ann, olga] {
      expect matrix_of(client, study) == blind and matrix_of(client, study, "?revision=0") == blind
    }

    _ = revised(olga, study, [agreeing(study, 3, "cusps", :state("present"))])
    _ = revised(
      olga,
      study,
      [agreeing(study, 3, "fusion", :missing)],
      [withdrawing(study, 3, "cusps")],
    )
    expect matrix_of(ann, study, "?revision=1") == example_matrix(`1{01}`)
    expect matrix_of(ann, study, "?revision=2") == example_matrix(`{01}?`)
    expect matrix_of(ann, study) == blind
    expect download(ann, study, "?revision=3").status() == 404
  })
}

fn check_refused_as_the_result(clients: [TestClient], study: Setup) {
  for client in clients {
    for number in ["0", "1", "2", "-1", "", "one", "9223372036854775807"] {
      result = client.get("{study.path}/result?revision={number}")
      matrix = download(client, study, "?revision={number}")
      expect matrix.status() == result.status()
      expect result.status() == 200 or matrix.body == result.body
    }
  }
}

test "the merged matrix is refused just as the result is" with scenarios {
  sim.set_max_delay(0ms)  // Otherwise one sync can save both the closing and its result.
  with_server(() => {
    Example { olga, ann, study, .. } = open_example()
    clients = [olga, ann, sign_up("eve"), anonymous()]
    expect is_refusal(download(olga, study), 409, "not_closed")
    check_refused_as_the_result(clients, study)

    with_result_held_up(() => close(olga, study))
    expect is_refusal(download(ann, study), 409, "analyzing")
    check_refused_as_the_result(clients, study)
    set_disk_fault(:ok)
    _ = await_result(olga, study)

    with_result_held_up(() => revise(olga, study, [agreeing(study, 3, "cusps", :state("present"))]))
    expect is_refusal(download(ann, study, "?revision=1"), 409, "analyzing")
    expect matrix_of(ann, study) == example_matrix(`{01}{01}`)
    check_refused_as_the_result(clients, study)
  })
}

test "a matrix has the names as they were given, and letters for the states after the tenth"
    with scenarios {
  with_server(() => {
    olga = sign_up("olga")
    states = List.filled_by(16, i => "s{i}")
    name = "P4: cusps; count"
    features = [Feature { name, bone: "premolar", states }]
    study = create_study(olga, ["Owen's whale [juv.]", "Maiacetus_inuus"], features)
    ann = recruit(olga, study, "ann")
    for at, given in [Score.state("s12"), :uncertain(["s10", "s9"])] {
      expect put_scores(ann, study, at, Map.of_pairs([(name, given)])).status() == 204
    }

    finish(olga, study)
    expect matrix_of(ann, study).lines()[2..] == [
      "DIMENSIONS NTAX=2 NCHAR=1;",
      `FORMAT DATATYPE=STANDARD MISSING=? SYMBOLS="0123456789ABCDEF";`,
      "CHARSTATELABELS",
      "1 'P4: cusps; count' / '{states.join("' '")}';",
      "MATRIX",
      "'Owen''s whale [juv.]' C",
      `'Maiacetus_inuus' {9A}`,
      ";",
      "END;",
    ]
  })
}

test "the team downloads each researcher's own scores, which no revision changes" with scenarios {
  with_server(() => {
    Example { olga, ann, bo, study } = finished_example()
    eve = sign_up("eve")
    _ = revised(olga, study, [agreeing(study, 3, "cusps", :missing)])
    both = ["?researcher=ann&revision=1", "?researcher=ann&revision=0"]
    for client in [ann, bo, olga] {
      expect matrix_of(client, study, "?researcher=ann") == example_matrix("11")
      expect matrix_of(client, study, "?researcher=bo") == example_matrix("00")
      for name in ["olga", "nobody", "eve", ""] {
        expect is_refusal(download(client, study, "?researcher={name}"), 404, "not_found")
      }

      for query in both {
        expect is_refusal(download(client, study, query), 400, "bad_request")
      }
    }

    for query in ["", "?researcher=ann", "?researcher=eve"][..] + both {
      expect is_refusal(download(eve, study, query), 404, "not_found")
    }
  })
}

test "a researcher's matrix waits for closing, and not for a result" with scenarios {
  sim.set_max_delay(0ms)  // Otherwise one sync can save both the closing and its result.
  with_server(() => {
    Example { olga, ann, bo, study } = open_example()
    for client in [ann, bo, olga] {
      expect is_refusal(download(client, study, "?researcher=ann"), 409, "not_closed")
      expect download(client, study, "?researcher=nobody").status() == 404
    }

    expect download(sign_up("eve"), study, "?researcher=ann").status() == 404

    with_result_held_up(() => close(olga, study))
    expect is_refusal(download(ann, study), 409, "analyzing")
    expect matrix_of(ann, study, "?researcher=ann") == example_matrix("11")
  })
}

test "a matrix's researcher is named as they are when they're added" with scenarios {
  typed = each("Éa+Lee", "éA+LEE", "E\u{301}a+Lee", " Éa+Lee ", "Ea+Lee", "Éa Lee")
  with_server(() => {
    (olga, joined) = (sign_up("olga"), join_as("Éa+Lee"))
    (study, other) = (create_whales(olga), create_whales(olga))
    expect add_researcher(olga, study, "Éa+Lee").status() == 201
    _ = score(as_user("ea").with_login(joined), study, 0, "111")
    finish(olga, study)
    is_matched = add_researcher(olga, other, typed).status() == 201
    expect download(olga, study, "?researcher={typed.percent_encode()}").status()
      == if is_matched { 200 } else { 404 }
  })
}

test "what's missing or wasn't scored is ? in a matrix, and never a state" with scenarios {
  with_server(() => {
    olga = sign_up("olga")
    features = [
      Feature { name: "size", bone: "skull", states: ["small", "medium", "large"] },
      Feature { name: "cusps", bone: "molar" },
    ]
    study = create_study(olga, letters(3), features)
    (ann, bo) = (recruit(olga, study, "ann"), recruit(olga, study, "bo"))
    _ = recruit(olga, study, "cy")
    unsure: Map<Text, Score> =
      Map.of_pairs([("size", :uncertain(["large", "small"])), ("cusps", :missing)])
    expect put_scores(ann, study, 0, unsure).status() == 204
    expect score(ann, study, 1, "2 ").status() == 204
    expect score(bo, study, 0, "01").status() == 204
    finish(olga, study)
    for (query, a, b) in [
      ("", "0?", "2?"),
      ("?researcher=ann", `{02}?`, "2?"),
      ("?researcher=bo", "01", "??"),
      ("?researcher=cy", "??", "??"),
    ] {
      text = matrix_of(olga, study, query)
      expect text.contains(`SYMBOLS="012";`)
      expect text.ends_with("\nMATRIX\n'A' {a}\n'B' {b}\n'C' ??\n;\nEND;\n")
    }
  })
}

test "a misspelled query is refused, and doesn't get the blind result's answer" with scenarios {
  with_server(() => {
    Example { olga, ann, study, .. } = finished_example()
    _ = revised(olga, study, [agreeing(study, 3, "cusps", :state("present"))])
    for client in [ann, sign_up("eve")] {
      for (route, name) in [
        ("matrix?revison=1", "revison"),
        ("matrix?Researcher=ann", "Researcher"),
        ("result?researcher=ann", "researcher"),
        ("result/trees/0?revision=1&x=1&y=2", "x"),
      ] {
        expect refused_field(client.get("{study.path}/{route}")) == name
      }
    }

    expect matrix_of(ann, study, "?revision=1") == example_matrix(`1{01}`)
    expect matrix_of(ann, study, "?researcher=ann") == example_matrix("11")
  })
}

// Each is a query's name as it's sent, and as it reads.
const query_names = [
  ("revision", "revision"),
  ("%72evision", "revision"),
  ("researcher", "researcher"),
  ("Revision", "Revision"),
  ("revisions", "revisions"),
  ("rev", "rev"),
  ("revision+", "revision "),
  ("revision%5B%5D", "revision[]"),
  ("r%C3%A9vision", "révision"),
  ("id", "id"),
  ("limit", "limit"),
]

test "a result or a matrix is refused first for the first query name that it doesn't take" (
  seed: u64,
) with scenarios {
  with_server(() => {
    var rng = random.new(seed)
    Example { olga, ann, study, .. } = open_example()
    if rng.below(2) == 0 { finish(olga, study) }
    clients = [olga, ann, sign_up("eve")]
    specimen = "result/specimens/{study.codes[0]}"
    routes = ["matrix", "result", "result/trees/0", "result/trees/one", "result/specimens/x"]
    for route in routes[..] + [specimen[..]] {
      for client in clients {
        names = List.filled_by(rng.between(1, 3), _ => query_names[rng.below(query_names.size)])
        query = names.map(it => it.0 + ["=0", "=7", "=ann", "=", ""][rng.below(5)]).join("&")
        reply = client.get("{study.path}/{route}?{query}")
        taken: List<Str> = if route == "matrix" { ["revision", "researcher"] } else { ["revision"] }
        if names.first_where(it => not taken.has(it.1)) is some((_, name)) {
          expect refused_field(reply) == name
        }
      }
    }
  })
}

// A customer here is one study's team.
fn set_up_customer(name: Str) -> Customer {
  organizer = sign_up(name)
  study = create_whales(organizer, "{name}'s whales", outgroup: "{name}'s find")
  researcher = recruit(organizer, study, "{name}_researcher")
  spare = recruit(organizer, study, "{name}_spare")
  _ = score(researcher, study, 0, "1?~")
  _ = score(spare, study, 0, "000")

  finished = create_whales(organizer, "{name}'s finished whales", outgroup: "{name}'s old find")
  _ = add_researcher(organizer, finished, "{name}_researcher")
  _ = score(researcher, finished, 0, "1?~")
  _ = close(organizer, finished)
  _ = await_result(organizer, finished)
  _ = researcher.get("{finished.path}/result/specimens/{finished.codes[0]}")

  removal = "{study.path}/researchers/{name}_spare"
  Customer {
    people: [organizer, researcher],
    leavers: [(spare, organizer.new_request("DELETE", removal, ""))],
  }
}

test "each route keeps teams apart" with scenarios {
  set_time_limit(5m)

  // An organizer may add any member whose name they know.
  access_test.run(with_server, set_up_customer, [
    :shared_input("POST /studies/:id/researchers", "name"),
    :untested("/studies/:id/revisions"),  // The next test has a dispute to agree.
  ])
}

fn set_up_revising_customer(name: Str) -> Customer {
  organizer = sign_up(name)
  study = create_whales(organizer, "{name}'s whales", outgroup: "{name}'s find")
  (ann, bo) = (recruit(organizer, study, "{name}_ann"), recruit(organizer, study, "{name}_bo"))
  _ = score(ann, study, 0, "1?~")
  _ = score(bo, study, 0, "000")
  _ = close(organizer, study)
  _ = await_result(organizer, study)
  _ = revise(organizer, study, [agreeing(study, 0, "cusps", :missing)], note: "{name}'s note")
  await_revisions(organizer, study)
  Customer { people: [organizer, ann, bo] }
}

test "each route keeps teams' revisions apart" with scenarios {
  set_time_limit(5m)
  access_test.run(with_server, set_up_revising_customer, [
    :shared_input("POST /studies/:id/researchers", "name"),
    // The test above has a study that's still open.
    :untested("/studies/:id/scores/:code"),
    :untested("DELETE /studies/:id/researchers/:name"),
  ])
}

test "no sequence of requests breaks a rule" (seed: request_search.Seed) with scenarios {
  set_time_limit(5m)
  request_search.run(with_server, seed, set_up_customer)
}

test "no sequence of requests to a revised study breaks a rule" (seed: request_search.Seed)
    with scenarios {
  set_time_limit(5m)
  request_search.run(with_server, seed, set_up_revising_customer)
}
