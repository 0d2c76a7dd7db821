// Times studies of 60 specimens and 80 features on the built server, and checks how short their
// trees are. Their scores are pure noise, with up to 60% missing. Run it as slow/largest.stet says.
import exec
import json { Json }
import random
import web
import /test/running { await_result, sign_up, start }

data Feature is Json { name: Text, bone: Text, states: List<Text> }
data NewStudy is Json { title: Text, specimens: List<Text>, features: List<Feature> }
data Score is Json = missing | state(Text)
data Scores is Json { scores: Map<Text, Score> }

// The fewest changes that a search of ten times as many steps found, for each seed.
const best_known = [1895, 1468, 1061, 683, 1878, 1476, 1058, 662]

fn main() {
  server = start()
  (olga, ann) = (sign_up("olga"), sign_up("ann"))
  var extra = 0
  for seed, best in best_known {
    id = scored_study(olga, ann, seed)
    started_at = Clock.monotonic()
    _ = olga.request("/studies/{id}/close", web.Request { method: "POST" })
    await_result(olga, id)
    took = Clock.monotonic() - started_at
    changes = olga.get_json<json.Tree>("/studies/{id}/result").at("tree").at("changes").int()
    Console.print("study {seed} took {took}, and has {changes} changes where {best} would do")
    if took > 10s { panic("the analysis was too slow") }
    extra += changes - best
  }

  if extra > 2 * best_known.size { panic("the trees are over two changes too long, on average") }
  if exec.stop(server, :term, 10s) is not :exited(0) { panic("the server didn't stop cleanly") }
}

// Returns its id.
fn scored_study(olga: web.Client, ann: web.Client, seed: Int) -> Text {
  features =
    List.filled_by(80, i => Feature { name: "f{i}", bone: "skull", states: ["0", "1", "2"] })
  new = NewStudy { title: "Noise", specimens: List.filled_by(60, i => "whale {i}"), features }
  study = olga.post_json<json.Tree>("/studies", json.encode(new))
  id = study.at("id").text()
  _ = olga.post_json<json.Tree>("/studies/{id}/researchers", `{"name":"ann"}`)

  var rng = random.new(seed)
  for specimen in study.at("key").items() {
    var scores = Map<Text, Score>()
    for feature in features {
      is_missing = rng.below(10) < seed % 4 * 2
      scores[feature.name] = if is_missing { :missing } else { :state("{rng.below(3)}") }
    }

    _ = ann.request("/studies/{id}/scores/{specimen.at("code").text()}", web.Request {
      method: "PUT",
      body: :json(json.encode(Scores { scores })),
    })
  }

  id
}
