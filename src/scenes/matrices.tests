// Downloading the scores as NEXUS.
import sim
import server/scenarios { TestClient, anonymous, as_user, set_disk_fault }
import /src/main { with_server }
import /src/samples { Feature }
import /src/sheets { Score }
import ./examples {
  create_whales, Example, example_matrix, finished_example, letters, open_example,
}
import ./replies { is_refusal }
import ./steps {
  add_researcher, agreeing, await_result, close, create_study, download, finish, join_as, matrix_of,
  put_scores, recruit, revise, revised, score, Setup, sign_up, with_result_held_up, withdrawing,
}

test "the team downloads the merged scores, or a revision's, as NEXUS" with scenarios {
  with_server(() => {
    Example { olga, ann, study, .. } = finished_example()
    blind = example_matrix(`{01}{01}`)
    for client in [ann, olga] {
      expect matrix_of(client, study) == blind and matrix_of(client, study, "?revision=0") == blind
    }

    _ = revised(olga, study, [agreeing(study, 3, "cusps", :state("present"))])
    _ = revised(
      olga,
      study,
      [agreeing(study, 3, "fusion", :missing)],
      [withdrawing(study, 3, "cusps")],
    )
    expect matrix_of(ann, study, "?revision=1") == example_matrix(`1{01}`)
    expect matrix_of(ann, study, "?revision=2") == example_matrix(`{01}?`)
    expect matrix_of(ann, study) == blind
    expect download(ann, study, "?revision=3").status() == 404
  })
}

fn check_refused_as_the_result(clients: [TestClient], study: Setup) {
  for client in clients {
    for number in ["0", "1", "2", "-1", "", "one", "9223372036854775807"] {
      result = client.get("{study.path}/result?revision={number}")
      matrix = download(client, study, "?revision={number}")
      expect matrix.status() == result.status()
      expect result.status() == 200 or matrix.body == result.body
    }
  }
}

test "the merged matrix is refused just as the result is" with scenarios {
  sim.set_max_delay(0ms)  // Otherwise one sync can save both the closing and its result.
  with_server(() => {
    Example { olga, ann, study, .. } = open_example()
    clients = [olga, ann, sign_up("eve"), anonymous()]
    expect is_refusal(download(olga, study), 409, "not_closed")
    check_refused_as_the_result(clients, study)

    with_result_held_up(() => close(olga, study))
    expect is_refusal(download(ann, study), 409, "analyzing")
    check_refused_as_the_result(clients, study)
    set_disk_fault(:ok)
    _ = await_result(olga, study)

    with_result_held_up(() => revise(olga, study, [agreeing(study, 3, "cusps", :state("present"))]))
    expect is_refusal(download(ann, study, "?revision=1"), 409, "analyzing")
    expect matrix_of(ann, study) == example_matrix(`{01}{01}`)
    check_refused_as_the_result(clients, study)
  })
}

test "a matrix has the names as they were given, and letters for the states after the tenth"
    with scenarios {
  with_server(() => {
    olga = sign_up("olga")
    states = List.filled_by(16, i => "s{i}")
    name = "P4: cusps; count"
    features = [Feature { name, bone: "premolar", states }]
    study = create_study(olga, ["Owen's whale [juv.]", "Maiacetus_inuus"], features)
    ann = recruit(olga, study, "ann")
    for at, given in [Score.state("s12"), :uncertain(["s10", "s9"])] {
      expect put_scores(ann, study, at, Map.of_pairs([(name, given)])).status() == 204
    }

    finish(olga, study)
    expect matrix_of(ann, study).lines()[2..] == [
      "DIMENSIONS NTAX=2 NCHAR=1;",
      `FORMAT DATATYPE=STANDARD MISSING=? SYMBOLS="0123456789ABCDEF";`,
      "CHARSTATELABELS",
      "1 'P4: cusps; count' / '{states.join("' '")}';",
      "MATRIX",
      "'Owen''s whale [juv.]' C",
      `'Maiacetus_inuus' {9A}`,
      ";",
      "END;",
    ]
  })
}

test "what's missing or wasn't scored is ? in a matrix, and never a state" with scenarios {
  with_server(() => {
    olga = sign_up("olga")
    features = [
      Feature { name: "size", bone: "skull", states: ["small", "medium", "large"] },
      Feature { name: "cusps", bone: "molar" },
    ]
    study = create_study(olga, letters(3), features)
    (ann, bo) = (recruit(olga, study, "ann"), recruit(olga, study, "bo"))
    _ = recruit(olga, study, "cy")
    unsure: Map<Text, Score> =
      Map.of_pairs([("size", :uncertain(["large", "small"])), ("cusps", :missing)])
    expect put_scores(ann, study, 0, unsure).status() == 204
    expect score(ann, study, 1, "2 ").status() == 204
    expect score(bo, study, 0, "01").status() == 204
    finish(olga, study)
    for (query, a, b) in [
      ("", "0?", "2?"),
      ("?researcher=ann", `{02}?`, "2?"),
      ("?researcher=bo", "01", "??"),
      ("?researcher=cy", "??", "??"),
    ] {
      text = matrix_of(olga, study, query)
      expect text.contains(`SYMBOLS="012";`)
      expect text.ends_with("\nMATRIX\n'A' {a}\n'B' {b}\n'C' ??\n;\nEND;\n")
    }
  })
}

test "the team downloads each researcher's own scores, which no revision changes" with scenarios {
  with_server(() => {
    Example { olga, ann, bo, study } = finished_example()
    eve = sign_up("eve")
    _ = revised(olga, study, [agreeing(study, 3, "cusps", :missing)])
    both = ["?researcher=ann&revision=1", "?researcher=ann&revision=0"]
    for client in [ann, bo, olga] {
      expect matrix_of(client, study, "?researcher=ann") == example_matrix("11")
      expect matrix_of(client, study, "?researcher=bo") == example_matrix("00")
      for name in ["olga", "nobody", "eve", ""] {
        expect is_refusal(download(client, study, "?researcher={name}"), 404, "not_found")
      }

      for query in both {
        expect is_refusal(download(client, study, query), 400, "bad_request")
      }
    }

    for query in ["", "?researcher=ann", "?researcher=eve"][..] + both {
      expect is_refusal(download(eve, study, query), 404, "not_found")
    }
  })
}

test "a researcher's matrix waits for closing, and not for a result" with scenarios {
  sim.set_max_delay(0ms)  // Otherwise one sync can save both the closing and its result.
  with_server(() => {
    Example { olga, ann, bo, study } = open_example()
    for client in [ann, bo, olga] {
      expect is_refusal(download(client, study, "?researcher=ann"), 409, "not_closed")
      expect download(client, study, "?researcher=nobody").status() == 404
    }

    expect download(sign_up("eve"), study, "?researcher=ann").status() == 404

    with_result_held_up(() => close(olga, study))
    expect is_refusal(download(ann, study), 409, "analyzing")
    expect matrix_of(ann, study, "?researcher=ann") == example_matrix("11")
  })
}

test "a matrix's researcher is named as they are when they're added" with scenarios {
  typed = each("Éa+Lee", "éA+LEE", "E\u{301}a+Lee", " Éa+Lee ", "Ea+Lee", "Éa Lee")
  with_server(() => {
    (olga, joined) = (sign_up("olga"), join_as("Éa+Lee"))
    (study, other) = (create_whales(olga), create_whales(olga))
    expect add_researcher(olga, study, "Éa+Lee").status() == 201
    _ = score(as_user("ea").with_login(joined), study, 0, "111")
    finish(olga, study)
    is_matched = add_researcher(olga, other, typed).status() == 201
    expect download(olga, study, "?researcher={typed.percent_encode()}").status()
      == if is_matched { 200 } else { 404 }
  })
}
