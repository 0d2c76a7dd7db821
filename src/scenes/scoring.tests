// Saving scores in an open study.
import tasks
import server/scenarios
import /src/main { with_server }
import /src/samples { Feature }
import ./examples { create_whales }
import ./steps {
  add_researcher, recruit, score, scores_body, scores_in, scores_path, setup_of, sign_up,
  study_body,
}

test "a researcher saves, replaces and withdraws their own scores" with scenarios {
  with_server(() => {
    olga = sign_up("olga")
    study = create_whales(olga)
    (ann, bo) = (recruit(olga, study, "ann"), recruit(olga, study, "bo"))
    for row in ["1?~", " 0 ", "   "] {
      expect score(ann, study, 0, row).status() == 204
      expect ann.get(scores_path(study, 0)).body == scores_body(scores_in(row, study.features))
      expect bo.get(scores_path(study, 0)).body == scores_body(scores_in("   ", study.features))
      progress = olga.get(study.path).int_at("researchers.0.specimens_scored")
      expect progress == if row.is_blank() { 0 } else { 1 }
    }

    expect score(olga, study, 0, "111").status() == 403
    expect olga.get(scores_path(study, 0)).status() == 403
    expect ann.put("{study.path}/scores/Dorudon", scores_body(scores_in("111", study.features)))
        .status()
      == 404
    refused = ann.put(scores_path(study, 0), `{"scores":{"cusps":{"state":"huge"}}}`)
    expect refused.status() == 400 and refused.contains("scores.cusps")
  })
}

// Each has as many of these letters as fit in 200 bytes.
fn longest_names(count: Size, letter: Str) -> List<Text> {
  List.filled_by(count, i => i.zero_pad(4) + letter.repeat(196 / letter.size))
}

test "the largest study and sheet fit in a request, from a client that escapes its letters"
    with scenarios {
  set_time_limit(2m)
  (letter, escaped) = each(("/", `\/`), ("Ж", `\u0416`), ("鯨", `\u9be8`), ("🐋", `\ud83d\udc0b`))
  names = longest_names(500, letter)
  features = names.map(name => Feature { name, bone: name, states: names[..16] })
  body = study_body(names[0], names[..150].map(name => name[..]), features)
  sheet = scores_body(scores_in("~".repeat(500), features)).replace(letter, escaped)
  with_server(() => {
    olga = sign_up("olga")
    study = setup_of(olga.post("/studies", body.replace(letter, escaped)), features)
    expect recruit(olga, study, "ann").put(scores_path(study, 0), sheet).status() == 204
  })
}

test "a removed researcher's scores go with them" with scenarios {
  with_server(() => {
    olga = sign_up("olga")
    study = create_whales(olga)
    for name in ["ann", "bo"] { _ = score(recruit(olga, study, name), study, 0, "111") }
    _ = olga.delete("{study.path}/researchers/ann")
    _ = add_researcher(olga, study, "ann")
    shown = olga.get(study.path)
    expect shown.json_at("researchers")
      == `[{"name":"bo","specimens_scored":1},{"name":"ann","specimens_scored":0}]`
  })
}

test "whatever fails, scores that were acknowledged are kept" with scenarios {
  with_server(() => {
    olga = sign_up("olga")
    study = create_whales(olga)
    team = [recruit(olga, study, "ann"), recruit(olga, study, "bo")]
    rows = ["1?0", "0~1"]
    replies = simulate(() => tasks.map_index(2, i => score(team[i], study, 0, rows[i])))
    for i, reply in replies {
      saved = team[i].get(scores_path(study, 0)).body
      expect saved == scores_body(scores_in(rows[i], study.features))
        or (reply.end is not :status(204)
          and saved == scores_body(scores_in("   ", study.features)))
    }
  })
}
