// Runs a study through the built server, with the most features, states and researchers, all with
// the longest names, and a dispute over every feature of every specimen. It's then revised, with
// the most entries each time, and its matrices are downloaded.
import exec
import json { Json }
import random
import tasks
import web
import ./running { await_result, await_revision, sign_up, start }

data Feature is Json { name: Text, bone: Text, states: List<Text> }
data NewStudy is Json { title: Text, specimens: List<Text>, features: List<Feature> }
data Coded is Json { code: Text }
data Study is Json { id: Text, key: List<Coded> }
data Researcher is Json { name: Text }
data Score is Json { uncertain: List<Text> }
data Scores is Json { scores: Map<Text, Score> }
data Tree is Json { newick: Text, changes: Int }

data Joint is Json { specimens: List<Text> }

data Outcome is Json {
  tree: Tree,
  trees_found: Int,
  consensus: Text,
  disputes: Int,
  important_disputes: Int,
  disputes_to_examine: Int,
  joint_disputes: List<Joint>,
  agreed_disputes: Int = 0,
}

data Dispute is Json { important: Bool, worth_examining: Bool }
data Specimen is Json { disputes: List<Dispute> }
data Entry is Json { code: Text, feature: Text, score: Score }
data Revision is Json { note: Text, agree: List<Entry> }
data Started is Json { revision: Int }
data Record is Json { revisions: List<Revision> }

fn long_names(kind: Str, count: Size) -> List<Text> {
  List.filled_by(count, i => "{kind} {i} ".pad_end(200, 'x'))
}

fn random_scores(edit rng: random.Rng, features: [Feature]) -> Scores {
  var scores = Map<Text, Score>()
  for feature in features {
    scores[feature.name] = Score { uncertain: rng.sample(feature.states, 2) }
  }

  Scores { scores }
}

// If `is_all_tied`, each researcher gives every specimen the same scores, so that all trees tie.
pub fn run(specimen_count: Size, revision_count: Size, is_all_tied: Bool = false) {
  var server = start(), rng = random.new(1)
  organizer = sign_up("olga")
  states = long_names("state", 16)
  features = long_names("feature", 500).map(name => Feature { name, bone: name, states })
  new = NewStudy { title: "Whales", specimens: long_names("whale", specimen_count), features }
  study = organizer.post_json<Study>("/studies", json.encode(new))

  // In the key's order, each specimen gets the same scores on every run.
  codes = study.key.map(specimen => specimen.code)

  var first_sheets = List<Scores>()
  for i in 0..12 {
    researcher = sign_up("researcher{i}")
    added = Researcher { name: "researcher{i}" }
    _ = organizer.post_json<Researcher>("/studies/{study.id}/researchers", json.encode(added))
    for code in codes {
      if is_all_tied { rng = random.new(u64(i)) }
      sheet = random_scores(edit rng, features)
      if i == 0 { first_sheets.push(sheet) }
      body = json.encode(sheet)
      _ = researcher.request("/studies/{study.id}/scores/{code}", web.Request {
        method: "PUT",
        body: :json(body),
      })
    }
  }

  // The scores and the waiting analysis are really on the disk.
  _ = organizer.request("/studies/{study.id}/close", web.Request { method: "POST" })
  _ = exec.stop(server, :kill, 0s)
  server = start()

  await_result(organizer, study.id)
  check_result(organizer, study, new, 0, is_all_tied)

  var sent = List<Revision>()
  for number in 1..=revision_count {
    sent.push(largest_revision(number, codes, features))
    started_at = Clock.monotonic()
    _ = organizer.post_json<Started>("/studies/{study.id}/revisions", json.encode(sent[number - 1]))
    await_revision(organizer, study.id, number)
    Console.print("revision {number} took {Clock.monotonic() - started_at}")
  }

  _ = exec.stop(server, :kill, 0s)
  server = start()
  check_result(organizer, study, new, revision_count, is_all_tied)
  check_matrices(organizer, study, new, revision_count, first_sheets)
  records = tasks.map_index(4, _ => {
    organizer.request("/studies/{study.id}/revisions", web.Request { max_body: 200 << 20 })
  })

  for record in records {
    if json.decode<Record>(record.body).revisions != sent { panic("the record is wrong") }
  }

  _ = organizer.request("/studies/{study.id}", web.Request { method: "DELETE" })
  if exec.stop(server, :term, 10s) is not :exited(0) { panic("the server didn't stop cleanly") }
}

// Agrees every feature of the next two specimens, as uncertain between all of its states.
fn largest_revision(number: Int, codes: [Text], features: [Feature]) -> Revision {
  agree = [2 * number, 2 * number + 1].flat_map(at => features.map(feature => Entry {
    code: codes[at % codes.size],
    feature: feature.name,
    score: Score { uncertain: feature.states },
  }))

  Revision { note: "Revision {number} ".pad_end(200, 'x'), agree }
}

fn check_result(
  organizer: web.Client,
  study: Study,
  new: NewStudy,
  revision: Int,
  is_all_tied: Bool,
) {
  outcome = organizer.get_json<Outcome>("/studies/{study.id}/result?revision={revision}")
  if outcome.agreed_disputes != min(2 * revision, study.key.size) * 500 {
    panic("some agreements are lost")
  }

  if outcome.disputes != study.key.size * 500 { panic("some disputes are lost") }
  Console.print("{outcome.trees_found} trees, and {outcome.important_disputes} important disputes")
  if not new.specimens.all(name => outcome.tree.newick.contains(name)) {
    panic("the tree lacks a specimen")
  }

  if is_all_tied and outcome.consensus.count("(") != 2 { panic("the consensus has a false group") }
  if is_all_tied and not outcome.joint_disputes.is_empty() { panic("a joint dispute is false") }

  var important = 0, to_examine = 0
  for coded in study.key {
    specimen = organizer.get_json<Specimen>(
      "/studies/{study.id}/result/specimens/{coded.code}?revision={revision}"
    )
    if specimen.disputes.size != 500 { panic("a specimen's disputes are lost") }
    important += specimen.disputes.count(dispute => dispute.important)
    to_examine += specimen.disputes.count(dispute => dispute.worth_examining)
  }

  if important != outcome.important_disputes { panic("the important disputes don't add up") }
  if to_examine != outcome.disputes_to_examine { panic("the disputes to examine don't add up") }
}

// The whole team downloads at once: the last revision's scores, or the first researcher's.
fn check_matrices(
  organizer: web.Client,
  study: Study,
  new: NewStudy,
  revision: Int,
  first_sheets: [Scores],
) {
  revised: Url = "/studies/{study.id}/matrix?revision={revision}"
  own: Url = "/studies/{study.id}/matrix?researcher=researcher0"
  started_at = Clock.monotonic()
  replies = tasks.map_index(
    13,
    i => organizer.request(if i % 2 == 0 { revised } else { own }, web.Request {}),
  )
  Console.print("13 matrices took {Clock.monotonic() - started_at}")

  for i, reply in replies {
    lines = (reply.body.utf8() else panic("a matrix isn't text")).lines()
    if lines.size != 508 + new.specimens.size { panic("a matrix lacks some lines") }
    for at, name in new.specimens {
      row = lines[506 + at].strip_prefix("'{name}' ") else panic("a row has the wrong name")
      if i % 2 == 1 and row != cells_of(first_sheets[at], new.features) {
        panic("a researcher's scores are wrong")
      }

      if i % 2 == 0 and (row == `{0123456789ABCDEF}`.repeat(500)) != (2 <= at < 2 * revision + 2) {
        panic("the agreed scores are in the wrong rows")
      }
    }
  }
}

fn cells_of(sheet: Scores, features: [Feature]) -> Text {
  var cells = ""
  for feature in features {
    cells.add("\{")
    for at, state in feature.states {
      if sheet.scores[feature.name].uncertain.has(state) { cells.push("0123456789ABCDEF"[at]) }
    }

    cells.add("}")
  }

  cells
}
