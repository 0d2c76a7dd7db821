// These tests run the real server on a simulated network, disk and clock.
import json
import random
import sim
import tasks
import server/access_test { Customer }
import server/request_search
import server/scenarios { TestClient, anonymous, as_user, kill, set_disk_fault, start, wait }
import server/two_worlds
import ./entries { AgreeEntry, WithdrawEntry }
import ./revisions { RevisionView }
import ./samples { Feature }
import ./scenes/examples {
  close_skulls, close_with_scores, create_whales, Example, example_matrix, features_on,
  finished_example, letters, open_example, readme_features, whale_features, whales,
}
import ./scenes/replies {
  bones_in, disputes_in, gained_and_lost, groups_shown, is_refusal, refused_field, ruled_out_by,
  shortest_in,
}
import ./scenes/steps {
  add_researcher, agreeing, await_result, await_revisions, close, create_study, download, finish,
  join_as, matrix_of, put_scores, record_of, recruit, revise, revised, score, scores_body,
  scores_in, scores_path, Setup, setup_of, sign_up, specimen_result, statuses_of, study_body,
  whole_result, with_result_held_up, withdrawing,
}
import ./sheets { Score }

pub fn with_server(scenario: fn()) { scenarios.run(main, scenario) }

test "until closing, nobody else can tell what Ann scored" with scenarios {
  set_time_limit(5m)
  two_worlds.run(with_server, except: ["POST /studies/:id/close"], worlds => {
    olga = sign_up("olga")
    study = create_whales(olga)
    (ann, bo) = (recruit(olga, study, "ann"), recruit(olga, study, "bo"))
    _ = score(bo, study, 0, "100")
    _ = worlds.secretly_either(
      owner: ann,
      outsiders: [bo, olga, anonymous()],
      () => score(ann, study, 0, "100"),
      () => score(ann, study, 0, "0? "),
    )
    for outsider in [bo, olga] {
      _ = revise(outsider, study, [agreeing(study, 0, "cusps", :missing)])
    }

    worlds.also_get([scores_path(study, 0), "{study.path}/matrix?researcher=ann"])
  })
}

test "until closing, a researcher can't tell which specimen has which code" with scenarios {
  set_time_limit(5m)

  // Both worlds draw the same codes. The second gives them to the specimens in another order, or to
  // other specimens.
  others: List<Str> = each(whales.reversed(), ["A", "B", "O'Leary's find", "UM_93", "Maiacetus"])
  two_worlds.run(with_server, worlds => {
    (olga, ann, bo) = (sign_up("olga"), sign_up("ann"), sign_up("bo"))
    created = worlds.secretly_either(
      owner: olga,
      outsiders: [ann, bo, anonymous()],
      () => olga.post("/studies", study_body("Whales", whales, whale_features)),
      () => olga.post("/studies", study_body("Whales", others, whale_features)),
    )

    study = setup_of(created, whale_features)
    expect add_researcher(olga, study, "ann").status() == 201
    expect score(ann, study, 0, "1?~").status() == 204

    for outsider in [ann, bo] {
      _ = revise(outsider, study, [agreeing(study, 0, "cusps", :missing)])
    }

    worlds.also_get(["{study.path}/matrix?researcher=ann"])

    // She tries each code, and each name in place of a code.
    for guess in study.codes + whales.map(name => Text(name)) {
      _ = ann.put("{study.path}/scores/{guess}", scores_body(scores_in("000", study.features)))
      worlds.also_get(["{study.path}/scores/{guess}", "{study.path}/result/specimens/{guess}"])
    }
  })
}

test "the team sees each revision in the record, with its note and entries" with scenarios {
  with_server(() => {
    Example { olga, ann, study, .. } = finished_example()
    cusps = agreeing(study, 3, "cusps", :state("present"))
    started = revise(olga, study, [cusps], note: "Examined on 9 January")
    expect started.status() == 202 and started.body == `{"revision":1,"status":"analyzing"}`
    await_revisions(ann, study)
    expect ann.get("{study.path}/revisions").body
      == `{"revisions":[{"revision":1,"status":"finished","note":"Examined on 9 January","agree":[`
        + `{"code":"CODE","feature":"cusps","score":{"state":"present"}}],"withdraw":[]}]}`.replace(
          "CODE",
          study.codes[3],
        )

    fusion = agreeing(study, 3, "fusion", :uncertain(["fused", "loose"]))
    expect revise(olga, study, [fusion, cusps], note: "Second").int_at("revision") == 2
    await_revisions(ann, study)
    withdrawn = [withdrawing(study, 3, "cusps"), withdrawing(study, 3, "fusion")]
    expect revise(olga, study, [], withdrawn, note: "Third").int_at("revision") == 3
    await_revisions(ann, study)
    expect record_of(ann, study)[1..] == [
      RevisionView {
        revision: 2,
        status: :finished,
        note: "Second",
        agree: [fusion, cusps],
        withdraw: [],
      },
      RevisionView {
        revision: 3,
        status: :finished,
        note: "Third",
        agree: [],
        withdraw: withdrawn,
      },
    ]

    expect sign_up("eve").get("{study.path}/revisions").status() == 404
  })
}

test "a revision with a wrong entry is refused, and nothing of it is saved" with scenarios {
  with_server(() => {
    Example { olga, study, .. } = finished_example()
    cusps = agreeing(study, 3, "cusps", :state("present"))
    expect revise(olga, study, []).status() == 400
    expect revise(olga, study, List.filled(1001, cusps)).contains("1 to 1,000 entries")
    expect refused_field(revise(olga, study, [cusps], note: "")) == "note"
    expect refused_field(revise(olga, study, [], [withdrawing(study, 3, "fusion")]))
      == "withdraw[0]"
    for wrong in [
      cusps,
      agreeing(study, 0, "cusps", :state("absent")),
      agreeing(study, 3, "fusion", :state("huge")),
      agreeing(study, 3, "fusion", :uncertain(["loose", "loose"])),
      agreeing(study, 3, "Fusion", :missing),
      AgreeEntry { code: "Dorudon", feature: "fusion", score: :missing },
    ] {
      expect refused_field(revise(olga, study, [cusps, wrong])) == "agree[1]"
    }

    expect refused_field(revise(olga, study, [agreeing(study, 3, "cusps", :state("huge"))]))
      == "agree[0]"
    expect record_of(olga, study).is_empty()
    expect statuses_of(olga, study, 1) == [404, 404, 404]
      and statuses_of(olga, study, -1) == [404, 404, 404]

    _ = revise(olga, study, [cusps])
    await_revisions(olga, study)
    withdrawn = withdrawing(study, 3, "cusps")
    expect refused_field(revise(olga, study, [cusps], [withdrawn])) == "withdraw[0]"
    for wrong in [
      withdrawn,
      withdrawing(study, 3, "roots"),
      WithdrawEntry { ..withdrawn, code: "" },
    ] {
      expect refused_field(revise(olga, study, [], [withdrawn, wrong])) == "withdraw[1]"
    }

    expect revise(olga, study, [], [withdrawn]).int_at("revision") == 2
    await_revisions(olga, study)
    expect refused_field(revise(olga, study, [], [withdrawn])) == "withdraw[0]"
  })
}

test "only the organizer revises a study, once it's closed, and up to 20 times" with scenarios {
  with_server(() => {
    Example { olga, ann, study, .. } = finished_example()
    cusps = agreeing(study, 3, "cusps", :state("present"))
    expect is_refusal(revise(ann, study, [cusps]), 403, "not_organizer")
    expect revise(sign_up("eve"), study, [cusps]).status() == 404

    open = create_whales(olga)
    expect is_refusal(revise(olga, open, [agreeing(open, 3, "cusps", :missing)]), 409, "not_closed")
    expect record_of(olga, open).is_empty() and statuses_of(olga, open, 1) == [404, 404, 404]

    for number in 1..=20 {
      expect revise(olga, study, [cusps]).int_at("revision") == number
      await_revisions(olga, study)
    }

    expect is_refusal(revise(olga, study, [cusps]), 409, "too_many_revisions")
    expect record_of(ann, study).size == 20
  })
}

test "each revision of README.md's example has its own result, and changes no earlier one"
    with scenarios {
  with_server(() => {
    Example { olga, ann, study, .. } = finished_example()
    blind = whole_result(ann, study, "")
    expect not blind.any(body => ["revision", "agreed", "groups"].any(word => body.contains(word)))

    first = revised(olga, study, [agreeing(study, 3, "cusps", :state("present"))])
    expect shortest_in(first) == (1, 2) and first.int_at("trees_found") == 3
    expect gained_and_lost(first) == (`[["Rodhocetus","Dorudon"]]`, "[]")
    expect first.int_at("disputes") == 2 and first.int_at("agreed_disputes") == 1
    expect first.int_at("disputes_to_examine") == 0 and bones_in(first).is_empty()

    dorudon = specimen_result(ann, study, 3, "?revision=1")
    expect dorudon.json_at("merged.cusps") == `{"state":"present"}`
    expect dorudon.json_at("disputes.0.scores")
      == `{"ann":{"state":"present"},"bo":{"state":"absent"}}`
    expect dorudon.json_at("disputes.0.agreed") == `{"score":{"state":"present"},"revision":1}`
    [cusps, fusion] = disputes_in(dorudon) else panic("both features are disputed")
    expect cusps.alternatives.is_empty() and not cusps.important and cusps.worth_examining == false
    expect ruled_out_by(fusion) == [(:state("loose"), 0), (:state("fused"), 0)]
    expect fusion.agreed is none
    revision_1 = whole_result(ann, study, "?revision=1")

    second = revised(olga, study, [agreeing(study, 3, "fusion", :state("loose"))])
    expect shortest_in(second) == (2, 3) and second.int_at("agreed_disputes") == 2
    expect gained_and_lost(second) == ("[]", "[]")
    expect disputes_in(specimen_result(ann, study, 3, "?revision=2")).map(it => it.agreed?.revision)
      == [1, 2]

    third = revised(olga, study, [], [withdrawing(study, 3, "cusps")])
    expect shortest_in(third) == (1, 2) and third.int_at("agreed_disputes") == 1
    expect gained_and_lost(third) == (`[["Pakicetus","Dorudon"]]`, "[]")
    reopened = specimen_result(ann, study, 3, "?revision=3")
    expect reopened.json_at("merged.cusps") == `{"uncertain":["absent","present"]}`
    expect disputes_in(reopened)[0].alternatives.size == 2
      and disputes_in(reopened)[0].agreed is none

    expect whole_result(ann, study, "") == blind
      and whole_result(ann, study, "?revision=0") == blind
    expect whole_result(ann, study, "?revision=1") == revision_1
    expect ann.get(scores_path(study, 3)).json_at("scores")
      == `{"cusps":{"state":"present"},"fusion":{"state":"loose"}}`
    expect statuses_of(ann, study, 4) == [404, 404, 404]
    expect statuses_of(sign_up("eve"), study, 1) == [404, 404, 404]
  })
}

test "a feature that's agreed to be missing isn't absent, though nobody scored it so"
    with scenarios {
  with_server(() => {
    olga = sign_up("olga")
    study =
      close_with_scores(olga, letters(4), readme_features[..1], ["0 1 1 0", "0 1 1 0", "0 1 1 1"])
    blind = await_result(olga, study)
    expect shortest_in(blind) == (1, 1) and blind.text_at("consensus") == "(A,((B,C),D));"

    missing = revised(olga, study, [agreeing(study, 3, "cusps", :missing)])
    expect shortest_in(missing) == (3, 1) and gained_and_lost(missing) == ("[]", `[["B","C"]]`)

    absent = revised(olga, study, [agreeing(study, 3, "cusps", :state("absent"))])
    expect shortest_in(absent) == (1, 1) and absent.int_at("agreed_disputes") == 1
    expect gained_and_lost(absent) == ("[]", "[]")
    expect specimen_result(olga, study, 3, "?revision=2").int_at("disputes.0.agreed.revision") == 2
  })
}

test "settling a dispute that wasn't listed can bring up a bone" with scenarios {
  with_server(() => {
    olga = sign_up("olga")
    team = ["000 001 110 111", "000 001 110 111", "000 001 100 011"]
    study = close_with_scores(olga, letters(4), features_on(["molar", "sacrum", "skull"]), team)
    blind = await_result(olga, study)
    expect blind.int_at("tree.changes") == 4 and blind.text_at("tree.newick") == "(A,(B,(C,D)));"
    expect bones_in(blind).is_empty()

    first = revised(olga, study, [agreeing(study, 3, "f1", :state("0"))])
    expect shortest_in(first) == (2, 4) and bones_in(first) == ["C's sacrum: f2"]
    expect gained_and_lost(first) == ("[]", `[["C","D"]]`)
    [f2] = disputes_in(specimen_result(olga, study, 2, "?revision=1")) else panic("C has a dispute")
    expect ruled_out_by(f2) == [(:state("0"), 1)]

    second = revised(olga, study, [agreeing(study, 2, "f2", :state("0"))])
    expect shortest_in(second) == (1, 3) and bones_in(second).is_empty()
    expect gained_and_lost(second) == (`[["B","D"]]`, `[["C","D"]]`)
  })
}

test "agreeing an important reading gives the tree that it favored" with scenarios {
  with_server(() => {
    olga = sign_up("olga")
    team = ["000 001 100 110 011", "000 001 100 110 011", "000 001 100 110 111"]
    study = close_with_scores(olga, letters(5), features_on(["molar", "skull", "skull"]), team)
    _ = await_result(olga, study)
    favored = specimen_result(olga, study, 4).int_at("disputes.0.alternatives.0.favors.tree")

    result = revised(olga, study, [agreeing(study, 4, "f1", :state("1"))])
    expect shortest_in(result) == (1, 4)
    expect result.text_at("tree.newick")
      == olga.get("{study.path}/result/trees/{favored}").text_at("newick")
    expect gained_and_lost(result) == (`[["D","E"],["C","D","E"]]`, `[["B","E"],["C","D"]]`)
  })
}

test "a revision's tree is as short as any that the team has seen" with scenarios {
  set_time_limit(2m)
  with_server(() => {
    olga = sign_up("olga")
    scores = """
      231231033030101331301330 022103130203322203332103 012032331121301103021221
      222103310200012323030222 331001121303221300213030 230110203230002213320123
      322131213010121301320121 010321333202300213330301 200331002202330303300003
      000210032213203131021133 123213102230113310010233 022111231211132333002101
      030120210001203131030211 120020332222102032331013 310033301302110011132212
      """
    features = features_on(List.filled(24, "skull"), states: 4)
    doubting = scores.replace("222103310200", "?22103310200")
    study = close_with_scores(olga, letters(15), features, [scores, scores, doubting])
    expect await_result(olga, study).int_at("tree.changes") == 161

    // A blind tree needs just 160 under these scores.
    expect revised(olga, study, [agreeing(study, 3, "f1", :missing)]).int_at("tree.changes") == 160
  })
}

test "agreeing the score that was merged gains and loses no group" with scenarios {
  set_time_limit(2m)
  with_server(() => {
    olga = sign_up("olga")
    scores = """
      00200000 20202101 02100111 20000022 20100120 02100020 20000002 12220120 01200201 20201101
      01201220 20201102 00000000 02222211 00002020 21120121 12100101 22201122 01102201 00110221
      """
    study = close_skulls(olga, [scores, scores, scores.replace("02100111", "01100111")])
    blind = await_result(olga, study)
    expect blind.int_at("tree.changes") == 39 and groups_shown(blind) == ["BJLR"]
    expect gained_and_lost(revised(olga, study, [agreeing(study, 2, "f2", :state("2"))]))
      == ("[]", "[]")
  })
}

test "a revision doesn't gain a group that an equally short blind tree lacks" with scenarios {
  set_time_limit(2m)
  with_server(() => {
    olga = sign_up("olga")
    scores = """
      1??2?00?? 2?11?0?10 ?0?0?0?12 0221202?1 1?2?1?201 00?02??0? ?21??0??1 0?0001100
      ?2?010211 ?0111?2?2 112?02?2? 2??1000?? 102?1?2?? ?0?0?0002 1?2?000?1 1??01??2?
      """
    study = close_skulls(olga, [scores, scores, scores.replace("1??2?00??", "1??1?00??")])
    _ = await_result(olga, study)
    result = revised(olga, study, [agreeing(study, 0, "f4", :state("1"))])
    expect result.int_at("tree.changes") == 24 and groups_shown(result).is_empty()
    expect result.json_at("groups_gained") == "[]"
  })
}

test "a study that's still being analyzed can't be revised" with scenarios {
  with_server(() => {
    olga = sign_up("olga")
    study = create_whales(olga)
    for (name, row) in [("ann", "000"), ("bo", "100")] {
      _ = score(recruit(olga, study, name), study, 0, row)
    }

    with_result_held_up(() => close(olga, study))
    expect is_refusal(
      revise(olga, study, [agreeing(study, 0, "cusps", :missing)]),
      409,
      "analyzing",
    )
    expect statuses_of(olga, study, 0) == [409, 409, 409]
      and statuses_of(olga, study, 1) == [404, 404, 404]
  })
}

test "an unfinished revision holds up only itself and the next, and outlasts a kill"
    with scenarios {
  with_server(() => {
    Example { olga, ann, study, .. } = finished_example()
    blind = whole_result(ann, study, "")
    cusps = agreeing(study, 3, "cusps", :state("present"))
    with_result_held_up(() => revise(olga, study, [cusps]))
    expect record_of(ann, study).map(it => it.status) == [:analyzing]
    expect is_refusal(ann.get("{study.path}/result?revision=1"), 409, "analyzing")
    expect statuses_of(ann, study, 1) == [409, 409, 409]
    expect is_refusal(revise(olga, study, [cusps]), 409, "analyzing")
    expect ann.get(study.path).text_at("status") == "finished"
    expect ann.get("/studies").text_at("studies.0.status") == "finished"
    expect whole_result(ann, study, "") == blind

    kill()
    set_disk_fault(:ok)
    start([])
    await_revisions(ann, study)
    expect shortest_in(ann.get("{study.path}/result?revision=1")) == (1, 2)
  })
}

test "whatever fails, a revision that was acknowledged gets its result" with scenarios {
  with_server(() => {
    Example { olga, study, .. } = finished_example()
    reply = simulate(() => {
      sent = revise(olga, study, [agreeing(study, 3, "cusps", :state("present"))])
      wait(5s)
      sent
    })

    await_revisions(olga, study)
    if record_of(olga, study).is_empty() {
      expect reply.end is not :status(202)
    } else {
      expect shortest_in(olga.get("{study.path}/result?revision=1")) == (1, 2)
    }
  })
}

test "revisions that race are each refused, or numbered and analyzed in turn" with scenarios {
  with_server(() => {
    Example { olga, study, .. } = finished_example()
    scores: List<Score> = [:state("absent"), :state("present"), :missing]
    replies = simulate(only: [], () => {
      tasks.map_index(3, i => revise(olga, study, [agreeing(study, 3, "cusps", scores[i])]))
    })

    await_revisions(olga, study)
    var numbers = List<Int>()
    for i, reply in replies {
      if is_refusal(reply, 409, "analyzing") { continue }
      number = reply.int_at("revision")
      shown = specimen_result(olga, study, 3, "?revision={number}")
      expect shown.json_at("merged.cusps") == json.encode(scores[i])
      numbers.push(number)
    }

    expect numbers.size > 0 and numbers.sorted() == record_of(olga, study).map(it => it.revision)
  })
}

fn check_deleted(olga: TestClient, study: Setup) {
  wait(1h)
  expect olga.get("{study.path}/revisions").status() == 404
  for revision in 0..=2 { expect statuses_of(olga, study, revision) == [404, 404, 404] }
  for name in ["revisions", "outcomes", "trees", "findings"] {
    expect scenarios.stored_rows(name).is_empty()
  }
}

test "a revision that's still being analyzed goes with its study" with scenarios {
  with_server(() => {
    Example { olga, study, .. } = finished_example()
    with_result_held_up(() => revise(olga, study, [agreeing(study, 3, "cusps", :missing)]))
    expect record_of(olga, study).map(it => it.status) == [:analyzing]
    set_disk_fault(:ok)
    expect olga.delete(study.path).status() == 204
    check_deleted(olga, study)
  })
}

test "a finished revision goes with its study, and so does one that races with the deletion"
    with scenarios {
  with_server(() => {
    Example { olga, study, .. } = finished_example()
    cusps = agreeing(study, 3, "cusps", :state("present"))
    _ = revised(olga, study, [cusps])
    expect not scenarios.stored_rows("revisions").is_empty()
    statuses = simulate(only: [], () => [
      revise(olga, study, [cusps]).status(),
      olga.delete(study.path).status(),
    ])
    expect statuses == [202, 204]
    check_deleted(olga, study)
  })
}

test "the team downloads the merged scores, or a revision's, as NEXUS" with scenarios {
  with_server(() => {
    Example { olga, ann, study, .. } = finished_example()
    blind = example_matrix(`{01}{01}`)
    for client in [ann, olga] {
      expect matrix_of(client, study) == blind and matrix_of(client, study, "?revision=0") == blind
    }

    _ = revised(olga, study, [agreeing(study, 3, "cusps", :state("present"))])
    _ = revised(
      olga,
      study,
      [agreeing(study, 3, "fusion", :missing)],
      [withdrawing(study, 3, "cusps")],
    )
    expect matrix_of(ann, study, "?revision=1") == example_matrix(`1{01}`)
    expect matrix_of(ann, study, "?revision=2") == example_matrix(`{01}?`)
    expect matrix_of(ann, study) == blind
    expect download(ann, study, "?revision=3").status() == 404
  })
}

fn check_refused_as_the_result(clients: [TestClient], study: Setup) {
  for client in clients {
    for number in ["0", "1", "2", "-1", "", "one", "9223372036854775807"] {
      result = client.get("{study.path}/result?revision={number}")
      matrix = download(client, study, "?revision={number}")
      expect matrix.status() == result.status()
      expect result.status() == 200 or matrix.body == result.body
    }
  }
}

test "the merged matrix is refused just as the result is" with scenarios {
  sim.set_max_delay(0ms)  // Otherwise one sync can save both the closing and its result.
  with_server(() => {
    Example { olga, ann, study, .. } = open_example()
    clients = [olga, ann, sign_up("eve"), anonymous()]
    expect is_refusal(download(olga, study), 409, "not_closed")
    check_refused_as_the_result(clients, study)

    with_result_held_up(() => close(olga, study))
    expect is_refusal(download(ann, study), 409, "analyzing")
    check_refused_as_the_result(clients, study)
    set_disk_fault(:ok)
    _ = await_result(olga, study)

    with_result_held_up(() => revise(olga, study, [agreeing(study, 3, "cusps", :state("present"))]))
    expect is_refusal(download(ann, study, "?revision=1"), 409, "analyzing")
    expect matrix_of(ann, study) == example_matrix(`{01}{01}`)
    check_refused_as_the_result(clients, study)
  })
}

test "a matrix has the names as they were given, and letters for the states after the tenth"
    with scenarios {
  with_server(() => {
    olga = sign_up("olga")
    states = List.filled_by(16, i => "s{i}")
    name = "P4: cusps; count"
    features = [Feature { name, bone: "premolar", states }]
    study = create_study(olga, ["Owen's whale [juv.]", "Maiacetus_inuus"], features)
    ann = recruit(olga, study, "ann")
    for at, given in [Score.state("s12"), :uncertain(["s10", "s9"])] {
      expect put_scores(ann, study, at, Map.of_pairs([(name, given)])).status() == 204
    }

    finish(olga, study)
    expect matrix_of(ann, study).lines()[2..] == [
      "DIMENSIONS NTAX=2 NCHAR=1;",
      `FORMAT DATATYPE=STANDARD MISSING=? SYMBOLS="0123456789ABCDEF";`,
      "CHARSTATELABELS",
      "1 'P4: cusps; count' / '{states.join("' '")}';",
      "MATRIX",
      "'Owen''s whale [juv.]' C",
      `'Maiacetus_inuus' {9A}`,
      ";",
      "END;",
    ]
  })
}

test "the team downloads each researcher's own scores, which no revision changes" with scenarios {
  with_server(() => {
    Example { olga, ann, bo, study } = finished_example()
    eve = sign_up("eve")
    _ = revised(olga, study, [agreeing(study, 3, "cusps", :missing)])
    both = ["?researcher=ann&revision=1", "?researcher=ann&revision=0"]
    for client in [ann, bo, olga] {
      expect matrix_of(client, study, "?researcher=ann") == example_matrix("11")
      expect matrix_of(client, study, "?researcher=bo") == example_matrix("00")
      for name in ["olga", "nobody", "eve", ""] {
        expect is_refusal(download(client, study, "?researcher={name}"), 404, "not_found")
      }

      for query in both {
        expect is_refusal(download(client, study, query), 400, "bad_request")
      }
    }

    for query in ["", "?researcher=ann", "?researcher=eve"][..] + both {
      expect is_refusal(download(eve, study, query), 404, "not_found")
    }
  })
}

test "a researcher's matrix waits for closing, and not for a result" with scenarios {
  sim.set_max_delay(0ms)  // Otherwise one sync can save both the closing and its result.
  with_server(() => {
    Example { olga, ann, bo, study } = open_example()
    for client in [ann, bo, olga] {
      expect is_refusal(download(client, study, "?researcher=ann"), 409, "not_closed")
      expect download(client, study, "?researcher=nobody").status() == 404
    }

    expect download(sign_up("eve"), study, "?researcher=ann").status() == 404

    with_result_held_up(() => close(olga, study))
    expect is_refusal(download(ann, study), 409, "analyzing")
    expect matrix_of(ann, study, "?researcher=ann") == example_matrix("11")
  })
}

test "a matrix's researcher is named as they are when they're added" with scenarios {
  typed = each("Éa+Lee", "éA+LEE", "E\u{301}a+Lee", " Éa+Lee ", "Ea+Lee", "Éa Lee")
  with_server(() => {
    (olga, joined) = (sign_up("olga"), join_as("Éa+Lee"))
    (study, other) = (create_whales(olga), create_whales(olga))
    expect add_researcher(olga, study, "Éa+Lee").status() == 201
    _ = score(as_user("ea").with_login(joined), study, 0, "111")
    finish(olga, study)
    is_matched = add_researcher(olga, other, typed).status() == 201
    expect download(olga, study, "?researcher={typed.percent_encode()}").status()
      == if is_matched { 200 } else { 404 }
  })
}

test "what's missing or wasn't scored is ? in a matrix, and never a state" with scenarios {
  with_server(() => {
    olga = sign_up("olga")
    features = [
      Feature { name: "size", bone: "skull", states: ["small", "medium", "large"] },
      Feature { name: "cusps", bone: "molar" },
    ]
    study = create_study(olga, letters(3), features)
    (ann, bo) = (recruit(olga, study, "ann"), recruit(olga, study, "bo"))
    _ = recruit(olga, study, "cy")
    unsure: Map<Text, Score> =
      Map.of_pairs([("size", :uncertain(["large", "small"])), ("cusps", :missing)])
    expect put_scores(ann, study, 0, unsure).status() == 204
    expect score(ann, study, 1, "2 ").status() == 204
    expect score(bo, study, 0, "01").status() == 204
    finish(olga, study)
    for (query, a, b) in [
      ("", "0?", "2?"),
      ("?researcher=ann", `{02}?`, "2?"),
      ("?researcher=bo", "01", "??"),
      ("?researcher=cy", "??", "??"),
    ] {
      text = matrix_of(olga, study, query)
      expect text.contains(`SYMBOLS="012";`)
      expect text.ends_with("\nMATRIX\n'A' {a}\n'B' {b}\n'C' ??\n;\nEND;\n")
    }
  })
}

test "a misspelled query is refused, and doesn't get the blind result's answer" with scenarios {
  with_server(() => {
    Example { olga, ann, study, .. } = finished_example()
    _ = revised(olga, study, [agreeing(study, 3, "cusps", :state("present"))])
    for client in [ann, sign_up("eve")] {
      for (route, name) in [
        ("matrix?revison=1", "revison"),
        ("matrix?Researcher=ann", "Researcher"),
        ("result?researcher=ann", "researcher"),
        ("result/trees/0?revision=1&x=1&y=2", "x"),
      ] {
        expect refused_field(client.get("{study.path}/{route}")) == name
      }
    }

    expect matrix_of(ann, study, "?revision=1") == example_matrix(`1{01}`)
    expect matrix_of(ann, study, "?researcher=ann") == example_matrix("11")
  })
}

// Each is a query's name as it's sent, and as it reads.
const query_names = [
  ("revision", "revision"),
  ("%72evision", "revision"),
  ("researcher", "researcher"),
  ("Revision", "Revision"),
  ("revisions", "revisions"),
  ("rev", "rev"),
  ("revision+", "revision "),
  ("revision%5B%5D", "revision[]"),
  ("r%C3%A9vision", "révision"),
  ("id", "id"),
  ("limit", "limit"),
]

test "a result or a matrix is refused first for the first query name that it doesn't take" (
  seed: u64,
) with scenarios {
  with_server(() => {
    var rng = random.new(seed)
    Example { olga, ann, study, .. } = open_example()
    if rng.below(2) == 0 { finish(olga, study) }
    clients = [olga, ann, sign_up("eve")]
    specimen = "result/specimens/{study.codes[0]}"
    routes = ["matrix", "result", "result/trees/0", "result/trees/one", "result/specimens/x"]
    for route in routes[..] + [specimen[..]] {
      for client in clients {
        names = List.filled_by(rng.between(1, 3), _ => query_names[rng.below(query_names.size)])
        query = names.map(it => it.0 + ["=0", "=7", "=ann", "=", ""][rng.below(5)]).join("&")
        reply = client.get("{study.path}/{route}?{query}")
        taken: List<Str> = if route == "matrix" { ["revision", "researcher"] } else { ["revision"] }
        if names.first_where(it => not taken.has(it.1)) is some((_, name)) {
          expect refused_field(reply) == name
        }
      }
    }
  })
}

// A customer here is one study's team.
fn set_up_customer(name: Str) -> Customer {
  organizer = sign_up(name)
  study = create_whales(organizer, "{name}'s whales", outgroup: "{name}'s find")
  researcher = recruit(organizer, study, "{name}_researcher")
  spare = recruit(organizer, study, "{name}_spare")
  _ = score(researcher, study, 0, "1?~")
  _ = score(spare, study, 0, "000")

  finished = create_whales(organizer, "{name}'s finished whales", outgroup: "{name}'s old find")
  _ = add_researcher(organizer, finished, "{name}_researcher")
  _ = score(researcher, finished, 0, "1?~")
  _ = close(organizer, finished)
  _ = await_result(organizer, finished)
  _ = researcher.get("{finished.path}/result/specimens/{finished.codes[0]}")

  removal = "{study.path}/researchers/{name}_spare"
  Customer {
    people: [organizer, researcher],
    leavers: [(spare, organizer.new_request("DELETE", removal, ""))],
  }
}

test "each route keeps teams apart" with scenarios {
  set_time_limit(5m)

  // An organizer may add any member whose name they know.
  access_test.run(with_server, set_up_customer, [
    :shared_input("POST /studies/:id/researchers", "name"),
    :untested("/studies/:id/revisions"),  // The next test has a dispute to agree.
  ])
}

fn set_up_revising_customer(name: Str) -> Customer {
  organizer = sign_up(name)
  study = create_whales(organizer, "{name}'s whales", outgroup: "{name}'s find")
  (ann, bo) = (recruit(organizer, study, "{name}_ann"), recruit(organizer, study, "{name}_bo"))
  _ = score(ann, study, 0, "1?~")
  _ = score(bo, study, 0, "000")
  _ = close(organizer, study)
  _ = await_result(organizer, study)
  _ = revise(organizer, study, [agreeing(study, 0, "cusps", :missing)], note: "{name}'s note")
  await_revisions(organizer, study)
  Customer { people: [organizer, ann, bo] }
}

test "each route keeps teams' revisions apart" with scenarios {
  set_time_limit(5m)
  access_test.run(with_server, set_up_revising_customer, [
    :shared_input("POST /studies/:id/researchers", "name"),
    // The test above has a study that's still open.
    :untested("/studies/:id/scores/:code"),
    :untested("DELETE /studies/:id/researchers/:name"),
  ])
}

test "no sequence of requests breaks a rule" (seed: request_search.Seed) with scenarios {
  set_time_limit(5m)
  request_search.run(with_server, seed, set_up_customer)
}

test "no sequence of requests to a revised study breaks a rule" (seed: request_search.Seed)
    with scenarios {
  set_time_limit(5m)
  request_search.run(with_server, seed, set_up_revising_customer)
}
