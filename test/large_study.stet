// Runs a study through the built server, with the most features, states and researchers, all with
// the longest names, and a dispute over every feature of every specimen.
import exec
import json { Json }
import random
import web
import ./running { await_result, sign_up, start }

data Feature is Json { name: Text, bone: Text, states: List<Text> }
data NewStudy is Json { title: Text, specimens: List<Text>, features: List<Feature> }
data Coded is Json { code: Text }
data Study is Json { id: Text, key: List<Coded> }
data Researcher is Json { name: Text }
data Score is Json { uncertain: List<Text> }
data Scores is Json { scores: Map<Text, Score> }
data Tree is Json { newick: Text, changes: Int }

data Outcome is Json {
  tree: Tree,
  trees_found: Int,
  consensus: Text,
  disputes: Int,
  important_disputes: Int,
  disputes_to_examine: Int,
}

data Dispute is Json { important: Bool, worth_examining: Bool }
data Specimen is Json { disputes: List<Dispute> }

fn long_names(kind: Str, count: Size) -> List<Text> {
  List.filled_by(count, i => "{kind} {i} ".pad_end(200, 'x'))
}

fn random_scores(edit rng: random.Rng, features: [Feature]) -> Scores {
  var scores = Map<Text, Score>()
  for feature in features {
    scores[feature.name] = Score { uncertain: rng.sample(feature.states, 2) }
  }

  Scores { scores }
}

// If `is_all_tied`, each researcher gives every specimen the same scores, so that all trees tie.
pub fn run(specimen_count: Size, is_all_tied: Bool = false) {
  var server = start(), rng = random.new(1)
  organizer = sign_up("olga")
  states = long_names("state", 16)
  features = long_names("feature", 500).map(name => Feature { name, bone: name, states })
  new = NewStudy { title: "Whales", specimens: long_names("whale", specimen_count), features }
  study = organizer.post_json<Study>("/studies", json.encode(new))

  // In the key's order, each specimen gets the same scores on every run.
  codes = study.key.map(specimen => specimen.code)

  for i in 0..12 {
    researcher = sign_up("researcher{i}")
    added = Researcher { name: "researcher{i}" }
    _ = organizer.post_json<Researcher>("/studies/{study.id}/researchers", json.encode(added))
    for code in codes {
      if is_all_tied { rng = random.new(u64(i)) }
      body = json.encode(random_scores(edit rng, features))
      _ = researcher.request("/studies/{study.id}/scores/{code}", web.Request {
        method: "PUT",
        body: :json(body),
      })
    }
  }

  // The scores and the waiting analysis are really on the disk.
  _ = organizer.request("/studies/{study.id}/close", web.Request { method: "POST" })
  _ = exec.stop(server, :kill, 0s)
  server = start()

  await_result(organizer, study.id)
  outcome = organizer.get_json<Outcome>("/studies/{study.id}/result")
  if outcome.disputes != specimen_count * 500 { panic("some disputes are lost") }
  Console.print("{outcome.trees_found} trees, and {outcome.important_disputes} important disputes")
  if not new.specimens.all(name => outcome.tree.newick.contains(name)) {
    panic("the tree lacks a specimen")
  }

  if is_all_tied and outcome.consensus.count("(") != 2 { panic("the consensus has a false group") }

  var important = 0, to_examine = 0
  for code in codes {
    specimen = organizer.get_json<Specimen>("/studies/{study.id}/result/specimens/{code}")
    if specimen.disputes.size != 500 { panic("a specimen's disputes are lost") }
    important += specimen.disputes.count(dispute => dispute.important)
    to_examine += specimen.disputes.count(dispute => dispute.worth_examining)
  }

  if important != outcome.important_disputes { panic("the important disputes don't add up") }
  if to_examine != outcome.disputes_to_examine { panic("the disputes to examine don't add up") }

  if exec.stop(server, :term, 10s) is not :exited(0) { panic("the server didn't stop cleanly") }
}
