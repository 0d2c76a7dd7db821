// A blind result's disputes, its bones and its joint disputes.
import json
import server/scenarios { TestClient }
import /src/main { with_server }
import /src/samples { Feature }
import ./examples {
  close_skulls, close_with_scores, create_whales, Example, features_on, letters, open_example,
  readme_features, usual_rows, usual_tree,
}
import ./replies { bones_in, disputes_in, ruled_out_by }
import ./steps {
  agreeing, await_result, close, recruit, revised, score, score_all, Setup, sign_up,
  specimen_result, withdrawing,
}

test "the result says which dispute would change the tree, and which bone to examine"
    with scenarios {
  with_server(() => {
    olga = sign_up("olga")
    study = create_whales(olga)
    for name in ["ann", "bo"] { score_all(recruit(olga, study, name), study, usual_rows) }

    // Cy sees cusps on Rodhocetus, and can't find its ear.
    cy = recruit(olga, study, "cy")
    _ = score(cy, study, 4, "1 ?")
    rodhocetus = "{study.path}/result/specimens/{study.codes[4]}"
    expect cy.get(rodhocetus).status() == 409
    _ = close(olga, study)

    result = await_result(cy, study)
    expect result.text_at("tree.newick") == usual_tree
    expect result.int_at("disputes") == 2 and result.int_at("important_disputes") == 1
    expect result.json_at("bones")
      == `[{"specimen":"Rodhocetus","code":"CODE","bone":"molar","features":["cusps"]}]`.replace(
        "CODE",
        study.codes[4],
      )

    shown = cy.get(rodhocetus)
    expect shown.json_at("merged")
      == `{"cusps":{"state":"absent"},"fusion":{"state":"present"},"involucrum":{"state":"absent"}}`
    expect shown.int_at("disputes.size") == 2
    expect shown.json_at("disputes.0.important") == "true"
    expect shown.json_at("disputes.0.scores")
      == `{"ann":{"state":"absent"},"bo":{"state":"absent"},"cy":{"state":"present"}}`
    expect shown.json_at("disputes.0.alternatives.0.reading") == `{"state":"present"}`
    expect shown.int_at("disputes.0.alternatives.0.changes") == 5
    expect shown.int_at("disputes.0.alternatives.0.favors.changes") == 4
    favored = shown.int_at("disputes.0.alternatives.0.favors.tree")
    expect cy.get("{study.path}/result/trees/{favored}").text_at("newick")
      == "(Indohyus,(Pakicetus,(Dorudon,(Basilosaurus,Rodhocetus))));"

    expect shown.json_at("disputes.1.important") == "false"
    expect shown.json_at("disputes.1.alternatives")
      == `[{"reading":"missing","changes":4,"rules_out":0}]`
    expect cy.get("{study.path}/result/specimens/{study.codes[3]}").int_at("disputes.size") == 0
    expect cy.get("{study.path}/result/specimens/Rodhocetus").status() == 404
  })
}

fn check_readme_example(client: TestClient, study: Setup, important: Str) {
  result = await_result(client, study)
  expect result.int_at("shortest_trees") == 3 and result.int_at("tree.changes") == 2
  expect result.int_at("important_disputes") == 1 and result.int_at("disputes_to_examine") == 2
  expect bones_in(result) == ["Dorudon's molar: cusps", "Dorudon's sacrum: fusion"]
  expect result.json_at("joint_disputes") == "[]"

  dorudon = specimen_result(client, study, 3)
  expect dorudon.json_at("some_trees_dropped") == "false"
  [cusps, fusion] = disputes_in(dorudon) else panic("both features are disputed")
  expect ruled_out_by(cusps) == [(:state("present"), 2), (:state("absent"), 0)]
  expect ruled_out_by(fusion) == [(:state("loose"), 2), (:state("fused"), 0)]
  for dispute in [cusps, fusion] {
    expect dispute.worth_examining == true and dispute.important == (dispute.feature == important)
  }
}

test "either bone could settle README.md's example, in whichever order its specimens are listed"
    with scenarios {
  (specimens, agreed, important) = each(
    ("Indohyus Pakicetus Rodhocetus Dorudon", "00 01 10", "cusps"),
    ("Indohyus Rodhocetus Pakicetus Dorudon", "00 10 01", "fusion"),
  )
  with_server(() => {
    olga = sign_up("olga")
    (ann, bo) = ("{agreed} 11", "{agreed} 00")
    study = close_with_scores(olga, specimens.words().list(), readme_features, [ann, bo])
    check_readme_example(olga, study, important)
  })
}

test "M1 and m1 are different bones, but outer spaces don't make one" with scenarios {
  other = each("m1", "M1 ")
  with_server(() => {
    Example { olga, study, .. } = open_example([
      Feature { ..readme_features[0], bone: "M1" },
      Feature { ..readme_features[1], bone: other },
    ])

    expect close(olga, study).status() == 202
    expect bones_in(await_result(olga, study)).join("; ")
      == if other == "m1" {
        "Dorudon's M1: cusps; Dorudon's m1: fusion"
      } else {
        "Dorudon's M1: cusps, fusion"
      }
  })
}

test "readings that only bring other trees level rule out none" with scenarios {
  with_server(() => {
    olga = sign_up("olga")
    team = ["0 0 1 1", "0 0 1 1", "0 0 1 0", "0 0 1 ?"]
    study = close_with_scores(olga, letters(4), features_on(["molar"]), team)
    result = await_result(olga, study)
    expect result.int_at("shortest_trees") == 1 and result.int_at("tree.changes") == 1
    expect result.int_at("disputes_to_examine") == 0 and bones_in(result).is_empty()

    [f1] = disputes_in(specimen_result(olga, study, 3)) else panic("D has a dispute")
    expect ruled_out_by(f1) == [(:state("0"), 0), (:missing, 0)]
    expect not f1.important and f1.worth_examining == false
  })
}

test "a reading can rule out the only shortest tree" with scenarios {
  with_server(() => {
    olga = sign_up("olga")
    team = ["000 001 100 110 011", "000 001 100 110 011", "000 001 100 110 111"]
    study = close_with_scores(olga, letters(5), features_on(["molar", "skull", "skull"]), team)
    result = await_result(olga, study)
    expect result.int_at("shortest_trees") == 1 and result.int_at("tree.changes") == 4
    expect bones_in(result) == ["E's molar: f1"]

    [f1] = disputes_in(specimen_result(olga, study, 4)) else panic("E has a dispute")
    expect ruled_out_by(f1) == [(:state("1"), 1)]
    expect f1.alternatives[0].changes == 5 and f1.alternatives[0].favors?.changes == 4
    expect f1.important and f1.worth_examining == true
  })
}

test "the bone that could rule out more trees comes first" with scenarios {
  with_server(() => {
    olga = sign_up("olga")
    team = ["00 10 10 00 01 01", "00 10 10 10 01 00"]
    study = close_with_scores(olga, letters(6), features_on(["molar", "sacrum"]), team)
    result = await_result(olga, study)
    expect result.int_at("trees_found") == 105
    expect result.int_at("shortest_trees") == 21 and result.int_at("tree.changes") == 2
    expect bones_in(result) == ["F's sacrum: f2", "D's molar: f1"]

    [f1] = disputes_in(specimen_result(olga, study, 3)) else panic("D has a dispute")
    expect ruled_out_by(f1) == [(:state("0"), 6), (:state("1"), 12)]
    [f2] = disputes_in(specimen_result(olga, study, 5)) else panic("F has a dispute")
    expect ruled_out_by(f2) == [(:state("1"), 16), (:state("0"), 0)]
  })
}

// Returns the result's `joint_disputes` for a study whose only feature is f1, on the skull.
fn joint_in_f1(specimens: Str) -> Text {
  if specimens.is_empty() { return "[]" }
  `[{"feature":"f1","bone":"skull","specimens":NAMES}]`.replace(
    "NAMES",
    json.encode(specimens.words().list()),
  )
}

test "one researcher's readings that only matter together are a joint dispute" with scenarios {
  (team, specimens) = each(
    ("0 0 1 1, 0 0 0 0", "C D"),
    ("0 0 1 1 0, 0 0 0 0 0, 0 1 0 0 1", "B C D E"),
    ("0 0 1 1, 0 0 0 0, 0 0 0 0", "C D"),
    ("0 0 1 0, 0 0 0 0, 0 0 0 1", ""),
  )
  with_server(() => {
    olga = sign_up("olga")
    rows = team.split(',').list()
    study = close_with_scores(olga, letters(rows[0].words().count()), features_on(["skull"]), rows)
    result = await_result(olga, study)
    expect result.int_at("important_disputes") == 0 and result.int_at("disputes_to_examine") == 0
    expect bones_in(result).is_empty()
    expect result.json_at("joint_disputes") == joint_in_f1(specimens)
  })
}

test "agreeing half of a joint dispute leaves the other half to examine alone" with scenarios {
  with_server(() => {
    olga = sign_up("olga")
    study = close_with_scores(olga, letters(4), features_on(["skull"]), ["0 0 1 1", "0 0 0 0"])
    expect await_result(olga, study).int_at("disputes") == 2

    agreed = revised(olga, study, [agreeing(study, 2, "f1", :state("1"))])
    expect bones_in(agreed) == ["D's skull: f1"] and agreed.json_at("joint_disputes") == "[]"
    withdrawn = revised(olga, study, [], [withdrawing(study, 2, "f1")])
    expect withdrawn.json_at("joint_disputes") == joint_in_f1("C D")
  })
}

test "each feature has its own joint dispute, and agreeing one leaves the other" with scenarios {
  with_server(() => {
    olga = sign_up("olga")
    features = features_on(["molar", "ear", "sacrum"], states: 3)
    study = close_with_scores(olga, letters(4), features, ["000 001 100 101", "000 000 000 000"])
    f1 = `{"feature":"f1","bone":"molar","specimens":["C","D"]}`
    f3 = `{"feature":"f3","bone":"sacrum","specimens":["B","D"]}`
    blind = await_result(olga, study)
    expect blind.int_at("disputes") == 4 and bones_in(blind).is_empty()
    expect blind.json_at("joint_disputes") == "[{f1},{f3}]"

    agreed = revised(olga, study, [agreeing(study, 2, "f1", :state("0"))])
    expect bones_in(agreed).is_empty() and agreed.json_at("joint_disputes") == "[{f3}]"
  })
}

test "readings that are merged as missing can be a joint dispute" with scenarios {
  with_server(() => {
    olga = sign_up("olga")
    result = await_result(olga, close_skulls(olga, ["0 0 1 1", "0 0 ? ?"]))
    expect result.int_at("tree.changes") == 0
    expect result.json_at("joint_disputes") == joint_in_f1("C D")
  })
}

test "two researchers' readings aren't tried together" with scenarios {
  with_server(() => {
    olga = sign_up("olga")
    result = await_result(olga, close_skulls(olga, ["? ? 1 1", "0 0 ? ?"]))
    expect result.int_at("disputes") == 4 and bones_in(result).is_empty()
    expect result.json_at("joint_disputes") == "[]"
  })
}
