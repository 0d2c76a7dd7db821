// Creating, listing and deleting a study, its names, and its researchers.
import json
import unicode
import server/scenarios { Reply, TestClient, anonymous }
import /src/main { with_server }
import /src/samples { Feature }
import ./examples {
  create_whales, Example, finished_example, usual_rows, usual_tree, whale_features, whales,
}
import ./replies { refused_field }
import ./steps {
  add_researcher, agreeing, await_result, await_revisions, close, recruit, revise, score_all, Setup,
  sign_up, study_body,
}

test "the organizer gets the key to the codes, which are listed in an order of their own"
    with scenarios {
  with_server(() => {
    olga = sign_up("olga")
    study = create_whales(olga)
    shown = olga.get(study.path)
    expect shown.text_at("key.1.name") == "Pakicetus" and shown.text_at("features.2.bone") == "ear"
    expect Set.of(study.codes).size == 5
    expect shown.json_at("codes") == json.encode(study.codes.sorted())
    expect create_whales(olga).codes != study.codes
    expect sign_up("eve").get(study.path).status() == 404
    expect anonymous().get(study.path).status() == 401
  })
}

test "a study that couldn't be scored is refused" with scenarios {
  with_server(() => {
    olga = sign_up("olga")
    for body in [
      study_body(" ", whales, whale_features),
      study_body("Whales", ["Dorudon"], whale_features),
      study_body("Whales", ["Dorudon", "dorudon "], whale_features),
      study_body("Whales", ["Dorudon", "Paki\ncetus"], whale_features),
      study_body("Whales", whales, []),
      study_body("Whales", whales, [
        Feature { name: "cusps", bone: "molar" },
        Feature { name: "Cusps", bone: "premolar" },
      ]),
      study_body("Whales", whales, [Feature { name: "cusps", bone: "molar", states: ["few"] }]),
      study_body("Whales", whales, [
        Feature { name: "cusps", bone: "molar", states: ["few", "few"] },
      ]),
    ] {
      expect olga.post("/studies", body).status() == 400
    }
  })
}

test "a specimen's name can't have a line break, though it can have an accent" with scenarios {
  with_server(() => {
    olga = sign_up("olga")
    for name in ["Indo\u{2028}hyus", "Indo\u{85}hyus", "Indo\u{7f}hyus"] {
      refused = olga.post("/studies", study_body("Whales", [name, "Dorudon"], whale_features))
      expect refused_field(refused) == "specimens[0]"
    }

    _ = create_whales(olga, outgroup: "Indohyus é")
  })
}

// Sends this name as a title, a specimen, a feature, a bone, a state and a note, in that order.
fn send_in_each_place(organizer: TestClient, finished: Setup, name: Str) -> List<Reply> {
  bodies = [
    study_body(name, whales, whale_features),
    study_body("Whales", ["Dorudon", name], whale_features),
    study_body("Whales", whales, [Feature { name, bone: "molar" }]),
    study_body("Whales", whales, [Feature { name: "cusps", bone: name }]),
    study_body("Whales", whales, [Feature { name: "cusps", bone: "molar", states: ["few", name] }]),
  ]
  bodies.map(body => organizer.post("/studies", body))
    + [revise(organizer, finished, [agreeing(finished, 3, "cusps", :missing)], note: name)]
}

test "each control character or line break is refused as a line feed is, in every kind of name"
    with scenarios {
  (first, last) = each((0x00, 0x21), (0x7e, 0xa1), (0x2027, 0x202a))
  with_server(() => {
    Example { olga, study, .. } = finished_example()
    refusals = send_in_each_place(olga, study, "a\nb")
    expect refusals.map(reply => refused_field(reply)) == [
      "title", "specimens[1]", "features[0].name", "features[0].bone", "features[0].states[1]",
      "note",
    ]

    for code in first..=last {
      symbol = Char.of(u32(code)) else panic("it's a character")
      name = ["{symbol}ab", "a{symbol}b", "ab{symbol}"][code % 3]
      replies = send_in_each_place(olga, study, name)
      if unicode.category(symbol).label is "Cc" | "Zl" | "Zp" {
        expect replies.map(reply => reply.body) == refusals.map(reply => reply.body)
      } else {
        expect replies.map(reply => reply.status()) == [201, 201, 201, 201, 201, 202]
        await_revisions(olga, study)
      }
    }
  })
}

test "a researcher sees the study's codes and no names, until they're removed" with scenarios {
  with_server(() => {
    olga = sign_up("olga")
    study = create_whales(olga)
    ann = recruit(olga, study, "ann")
    shown = ann.get(study.path)
    expect shown.int_at("codes.size") == 5 and not whales.any(name => shown.contains(name))
    expect ann.get("/studies").text_at("studies.0.title") == "Whales"

    removal = "{study.path}/researchers/ann"
    expect ann.delete(removal).status() == 403
    expect olga.delete(removal).status() == 204
    expect olga.delete(removal).status() == 404
    expect ann.get(study.path).status() == 404 and ann.get("/studies").int_at("studies.size") == 0
  })
}

test "only the organizer adds researchers: other members, once each, up to 12" with scenarios {
  with_server(() => {
    olga = sign_up("olga")
    study = create_whales(olga)
    ann = recruit(olga, study, "ann")
    _ = sign_up("bo")
    expect add_researcher(ann, study, "bo").status() == 403
    expect add_researcher(olga, study, "nobody").status() == 400
    expect add_researcher(olga, study, "olga").contains("not_blind")
    expect add_researcher(olga, study, "ann").contains("already_added")
    for i in 2..=12 { _ = recruit(olga, study, "researcher{i}") }

    expect add_researcher(olga, study, "bo").contains("too_many_researchers")
  })
}

test "a member's studies are listed in pages" with scenarios {
  with_server(() => {
    olga = sign_up("olga")
    for title in ["One", "Two", "Three"] { _ = create_whales(olga, title) }
    first = olga.get("/studies?limit=2")
    expect first.int_at("studies.size") == 2
    rest = olga.get("/studies?from={first.text_at("next")}")
    expect rest.text_at("studies.0.title") == "Three" and rest.json_at("next") == "null"
  })
}

test "a member organizes up to 200 studies, and deleting one makes room" with scenarios {
  with_server(() => {
    olga = sign_up("olga")
    created = List.filled_by(200, _ => create_whales(olga))
    body = study_body("Whales", whales, whale_features)
    refused = olga.post("/studies", body)
    expect refused.status() == 409
      and refused.text_at("message") == "You organize too many studies."

    expect olga.delete(created[0].path).status() == 204
    expect olga.post("/studies", body).status() == 201
  })
}

test "only its organizer deletes a study, even while it's being analyzed" with scenarios {
  with_server(() => {
    olga = sign_up("olga")
    (study, other) = (create_whales(olga), create_whales(olga))
    ann = recruit(olga, study, "ann")
    _ = add_researcher(olga, other, "ann")
    for scored in [study, other] { score_all(ann, scored, usual_rows) }
    expect ann.delete(study.path).status() == 403

    statuses =
      simulate(only: [], () => [close(olga, study).status(), olga.delete(study.path).status()])
    expect statuses == [202, 204]
    expect ann.get(study.path).status() == 404 and ann.get("{study.path}/result").status() == 404

    _ = close(olga, other)
    expect await_result(ann, other).text_at("tree.newick") == usual_tree
    expect olga.delete(other.path).status() == 204
    expect olga.get("/studies").int_at("studies.size") == 0
  })
}
