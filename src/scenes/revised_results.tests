// What a revision's result shows.
import server/scenarios
import /src/main { with_server }
import ./examples {
  close_skulls, close_with_scores, Example, features_on, finished_example, letters, readme_features,
}
import ./replies { bones_in, disputes_in, gained_and_lost, groups_shown, ruled_out_by, shortest_in }
import ./steps {
  agreeing, await_result, revised, scores_path, sign_up, specimen_result, statuses_of, whole_result,
  withdrawing,
}

test "each revision of README.md's example has its own result, and changes no earlier one"
    with scenarios {
  with_server(() => {
    Example { olga, ann, study, .. } = finished_example()
    blind = whole_result(ann, study, "")
    expect not blind.any(body => ["revision", "agreed", "groups"].any(word => body.contains(word)))

    first = revised(olga, study, [agreeing(study, 3, "cusps", :state("present"))])
    expect shortest_in(first) == (1, 2) and first.int_at("trees_found") == 3
    expect gained_and_lost(first) == (`[["Rodhocetus","Dorudon"]]`, "[]")
    expect first.int_at("disputes") == 2 and first.int_at("agreed_disputes") == 1
    expect first.int_at("disputes_to_examine") == 0 and bones_in(first).is_empty()

    dorudon = specimen_result(ann, study, 3, "?revision=1")
    expect dorudon.json_at("merged.cusps") == `{"state":"present"}`
    expect dorudon.json_at("disputes.0.scores")
      == `{"ann":{"state":"present"},"bo":{"state":"absent"}}`
    expect dorudon.json_at("disputes.0.agreed") == `{"score":{"state":"present"},"revision":1}`
    [cusps, fusion] = disputes_in(dorudon) else panic("both features are disputed")
    expect cusps.alternatives.is_empty() and not cusps.important and cusps.worth_examining == false
    expect ruled_out_by(fusion) == [(:state("loose"), 0), (:state("fused"), 0)]
    expect fusion.agreed is none
    revision_1 = whole_result(ann, study, "?revision=1")

    second = revised(olga, study, [agreeing(study, 3, "fusion", :state("loose"))])
    expect shortest_in(second) == (2, 3) and second.int_at("agreed_disputes") == 2
    expect gained_and_lost(second) == ("[]", "[]")
    expect disputes_in(specimen_result(ann, study, 3, "?revision=2")).map(it => it.agreed?.revision)
      == [1, 2]

    third = revised(olga, study, [], [withdrawing(study, 3, "cusps")])
    expect shortest_in(third) == (1, 2) and third.int_at("agreed_disputes") == 1
    expect gained_and_lost(third) == (`[["Pakicetus","Dorudon"]]`, "[]")
    reopened = specimen_result(ann, study, 3, "?revision=3")
    expect reopened.json_at("merged.cusps") == `{"uncertain":["absent","present"]}`
    expect disputes_in(reopened)[0].alternatives.size == 2
      and disputes_in(reopened)[0].agreed is none

    expect whole_result(ann, study, "") == blind
      and whole_result(ann, study, "?revision=0") == blind
    expect whole_result(ann, study, "?revision=1") == revision_1
    expect ann.get(scores_path(study, 3)).json_at("scores")
      == `{"cusps":{"state":"present"},"fusion":{"state":"loose"}}`
    expect statuses_of(ann, study, 4) == [404, 404, 404]
    expect statuses_of(sign_up("eve"), study, 1) == [404, 404, 404]
  })
}

test "a feature that's agreed to be missing isn't absent, though nobody scored it so"
    with scenarios {
  with_server(() => {
    olga = sign_up("olga")
    study =
      close_with_scores(olga, letters(4), readme_features[..1], ["0 1 1 0", "0 1 1 0", "0 1 1 1"])
    blind = await_result(olga, study)
    expect shortest_in(blind) == (1, 1) and blind.text_at("consensus") == "(A,((B,C),D));"

    missing = revised(olga, study, [agreeing(study, 3, "cusps", :missing)])
    expect shortest_in(missing) == (3, 1) and gained_and_lost(missing) == ("[]", `[["B","C"]]`)

    absent = revised(olga, study, [agreeing(study, 3, "cusps", :state("absent"))])
    expect shortest_in(absent) == (1, 1) and absent.int_at("agreed_disputes") == 1
    expect gained_and_lost(absent) == ("[]", "[]")
    expect specimen_result(olga, study, 3, "?revision=2").int_at("disputes.0.agreed.revision") == 2
  })
}

test "settling a dispute that wasn't listed can bring up a bone" with scenarios {
  with_server(() => {
    olga = sign_up("olga")
    team = ["000 001 110 111", "000 001 110 111", "000 001 100 011"]
    study = close_with_scores(olga, letters(4), features_on(["molar", "sacrum", "skull"]), team)
    blind = await_result(olga, study)
    expect blind.int_at("tree.changes") == 4 and blind.text_at("tree.newick") == "(A,(B,(C,D)));"
    expect bones_in(blind).is_empty()

    first = revised(olga, study, [agreeing(study, 3, "f1", :state("0"))])
    expect shortest_in(first) == (2, 4) and bones_in(first) == ["C's sacrum: f2"]
    expect gained_and_lost(first) == ("[]", `[["C","D"]]`)
    [f2] = disputes_in(specimen_result(olga, study, 2, "?revision=1")) else panic("C has a dispute")
    expect ruled_out_by(f2) == [(:state("0"), 1)]

    second = revised(olga, study, [agreeing(study, 2, "f2", :state("0"))])
    expect shortest_in(second) == (1, 3) and bones_in(second).is_empty()
    expect gained_and_lost(second) == (`[["B","D"]]`, `[["C","D"]]`)
  })
}

test "agreeing an important reading gives the tree that it favored" with scenarios {
  with_server(() => {
    olga = sign_up("olga")
    team = ["000 001 100 110 011", "000 001 100 110 011", "000 001 100 110 111"]
    study = close_with_scores(olga, letters(5), features_on(["molar", "skull", "skull"]), team)
    _ = await_result(olga, study)
    favored = specimen_result(olga, study, 4).int_at("disputes.0.alternatives.0.favors.tree")

    result = revised(olga, study, [agreeing(study, 4, "f1", :state("1"))])
    expect shortest_in(result) == (1, 4)
    expect result.text_at("tree.newick")
      == olga.get("{study.path}/result/trees/{favored}").text_at("newick")
    expect gained_and_lost(result) == (`[["D","E"],["C","D","E"]]`, `[["B","E"],["C","D"]]`)
  })
}

test "a revision's tree is as short as any that the team has seen" with scenarios {
  set_time_limit(2m)
  with_server(() => {
    olga = sign_up("olga")
    scores = """
      231231033030101331301330 022103130203322203332103 012032331121301103021221
      222103310200012323030222 331001121303221300213030 230110203230002213320123
      322131213010121301320121 010321333202300213330301 200331002202330303300003
      000210032213203131021133 123213102230113310010233 022111231211132333002101
      030120210001203131030211 120020332222102032331013 310033301302110011132212
      """
    features = features_on(List.filled(24, "skull"), states: 4)
    doubting = scores.replace("222103310200", "?22103310200")
    study = close_with_scores(olga, letters(15), features, [scores, scores, doubting])
    expect await_result(olga, study).int_at("tree.changes") == 161

    // A blind tree needs just 160 under these scores.
    expect revised(olga, study, [agreeing(study, 3, "f1", :missing)]).int_at("tree.changes") == 160
  })
}

test "agreeing the score that was merged gains and loses no group" with scenarios {
  set_time_limit(2m)
  with_server(() => {
    olga = sign_up("olga")
    scores = """
      00200000 20202101 02100111 20000022 20100120 02100020 20000002 12220120 01200201 20201101
      01201220 20201102 00000000 02222211 00002020 21120121 12100101 22201122 01102201 00110221
      """
    study = close_skulls(olga, [scores, scores, scores.replace("02100111", "01100111")])
    blind = await_result(olga, study)
    expect blind.int_at("tree.changes") == 39 and groups_shown(blind) == ["BJLR"]
    expect gained_and_lost(revised(olga, study, [agreeing(study, 2, "f2", :state("2"))]))
      == ("[]", "[]")
  })
}

test "a revision doesn't gain a group that an equally short blind tree lacks" with scenarios {
  set_time_limit(2m)
  with_server(() => {
    olga = sign_up("olga")
    scores = """
      1??2?00?? 2?11?0?10 ?0?0?0?12 0221202?1 1?2?1?201 00?02??0? ?21??0??1 0?0001100
      ?2?010211 ?0111?2?2 112?02?2? 2??1000?? 102?1?2?? ?0?0?0002 1?2?000?1 1??01??2?
      """
    study = close_skulls(olga, [scores, scores, scores.replace("1??2?00??", "1??1?00??")])
    _ = await_result(olga, study)
    result = revised(olga, study, [agreeing(study, 0, "f4", :state("1"))])
    expect result.int_at("tree.changes") == 24 and groups_shown(result).is_empty()
    expect result.json_at("groups_gained") == "[]"
  })
}
