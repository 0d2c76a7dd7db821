// Times studies of 60 specimens and 80 features on the built server, and checks how short their
// trees are. Their scores are pure noise, with up to 60% missing. Run it as slow/largest.stet says.
import json
import random
import web
import /test/running {
  add_researcher, await_result, close, create_study, Feature, NewStudy, save_scores, Scores,
  sign_up, start, stop,
}

// The fewest changes that a search of ten times as many steps found, for each seed.
const best_known = [1895, 1468, 1061, 683, 1878, 1476, 1058, 662]

fn main() {
  server = start()
  (olga, ann) = (sign_up("olga"), sign_up("ann"))
  var extra = 0
  for seed, best in best_known {
    id = scored_study(olga, ann, seed)
    started_at = Clock.monotonic()
    close(olga, id)
    await_result(olga, id)
    took = Clock.monotonic() - started_at
    changes = olga.get_json<json.Tree>("/studies/{id}/result").at("tree").at("changes").int()
    Console.print("study {seed} took {took}, and has {changes} changes where {best} would do")
    if took > 10s { panic("the analysis was too slow") }
    extra += changes - best
  }

  if extra > 2 * best_known.size { panic("the trees are over two changes too long, on average") }
  stop(server)
}

// Returns its id.
fn scored_study(olga: web.Client, ann: web.Client, seed: Int) -> Text {
  features =
    List.filled_by(80, i => Feature { name: "f{i}", bone: "skull", states: ["0", "1", "2"] })
  new = NewStudy { title: "Noise", specimens: List.filled_by(60, i => "whale {i}"), features }
  study = create_study(olga, new)
  add_researcher(olga, study.id, "ann")

  var rng = random.new(seed)
  for specimen in study.key {
    var scores = Scores()
    for feature in features {
      is_missing = rng.below(10) < seed % 4 * 2
      scores[feature.name] = if is_missing { :missing } else { :state("{rng.below(3)}") }
    }

    save_scores(ann, study.id, specimen.code, scores)
  }

  study.id
}
