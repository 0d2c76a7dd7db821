// Runs a study through the built server, with the most features, states and researchers, all with
// the longest names, and a dispute over every feature of every specimen. It's then revised, with
// the most entries each time, and its matrices are downloaded.
import json { Json }
import random
import tasks
import web
import ./running {
  add_researcher, await_result, close, create_study, Feature, NewStudy, restart, revise,
  save_scores, Score, Scores, sign_up, start, stop, Study,
}

data Tree is Json { newick: Text, changes: Int }
data Joint is Json { specimens: List<Text> }

data Outcome is Json {
  tree: Tree,
  trees_found: Int,
  consensus: Text,
  disputes: Int,
  important_disputes: Int,
  disputes_to_examine: Int,
  joint_disputes: List<Joint>,
  agreed_disputes: Int = 0,
}

data Dispute is Json { important: Bool, worth_examining: Bool }
data Specimen is Json { disputes: List<Dispute> }
data Entry is Json { code: Text, feature: Text, score: Score }
data Revision is Json { note: Text, agree: List<Entry> }
data Record is Json { revisions: List<Revision> }

fn long_names(kind: Str, count: Size) -> List<Text> {
  List.filled_by(count, i => "{kind} {i} ".pad_end(200, 'x'))
}

fn random_scores(edit rng: random.Rng, features: [Feature]) -> Scores {
  var scores = Scores()
  for feature in features {
    scores[feature.name] = :uncertain(rng.sample(feature.states, 2))
  }

  scores
}

// If `is_all_tied`, each researcher gives every specimen the same scores, so that all trees tie.
pub fn run(specimen_count: Size, revision_count: Size, is_all_tied: Bool = false) {
  var server = start(), rng = random.new(1)
  organizer = sign_up("olga")
  states = long_names("state", 16)
  features = long_names("feature", 500).map(name => Feature { name, bone: name, states })
  new = NewStudy { title: "Whales", specimens: long_names("whale", specimen_count), features }
  study = create_study(organizer, new)

  // In the key's order, each specimen gets the same scores on every run.
  codes = study.key.map(specimen => specimen.code)

  var first_sheets = List<Scores>()
  for i in 0..12 {
    researcher = sign_up("researcher{i}")
    add_researcher(organizer, study.id, "researcher{i}")
    for code in codes {
      if is_all_tied { rng = random.new(u64(i)) }
      sheet = random_scores(edit rng, features)
      if i == 0 { first_sheets.push(sheet) }
      save_scores(researcher, study.id, code, sheet)
    }
  }

  // The scores and the waiting analysis are really on the disk.
  close(organizer, study.id)
  server = restart(server)

  await_result(organizer, study.id)
  check_result(organizer, study, new, 0, is_all_tied)

  var sent = List<Revision>()
  for number in 1..=revision_count {
    sent.push(largest_revision(number, codes, features))
    started_at = Clock.monotonic()
    revise(organizer, study.id, number, json.encode(sent[number - 1]))
    Console.print("revision {number} took {Clock.monotonic() - started_at}")
  }

  server = restart(server)
  check_result(organizer, study, new, revision_count, is_all_tied)
  check_matrices(organizer, study, new, revision_count, first_sheets)
  records = tasks.map_index(4, _ => {
    organizer.request("/studies/{study.id}/revisions", web.Request { max_body: 200 << 20 })
  })

  for record in records {
    if json.decode<Record>(record.body).revisions != sent { panic("the record is wrong") }
  }

  _ = organizer.request("/studies/{study.id}", web.Request { method: "DELETE" })
  stop(server)
}

// Agrees every feature of the next two specimens, as uncertain between all of its states.
fn largest_revision(number: Int, codes: [Text], features: [Feature]) -> Revision {
  agree = [2 * number, 2 * number + 1].flat_map(at => features.map(feature => Entry {
    code: codes[at % codes.size],
    feature: feature.name,
    score: :uncertain(feature.states),
  }))

  Revision { note: "Revision {number} ".pad_end(200, 'x'), agree }
}

fn check_result(
  organizer: web.Client,
  study: Study,
  new: NewStudy,
  revision: Int,
  is_all_tied: Bool,
) {
  outcome = organizer.get_json<Outcome>("/studies/{study.id}/result?revision={revision}")
  if outcome.agreed_disputes != min(2 * revision, study.key.size) * 500 {
    panic("some agreements are lost")
  }

  if outcome.disputes != study.key.size * 500 { panic("some disputes are lost") }
  Console.print("{outcome.trees_found} trees, and {outcome.important_disputes} important disputes")
  if not new.specimens.all(name => outcome.tree.newick.contains(name)) {
    panic("the tree lacks a specimen")
  }

  if is_all_tied and outcome.consensus.count("(") != 2 { panic("the consensus has a false group") }
  if is_all_tied and not outcome.joint_disputes.is_empty() { panic("a joint dispute is false") }

  var important = 0, to_examine = 0
  for coded in study.key {
    specimen = organizer.get_json<Specimen>(
      "/studies/{study.id}/result/specimens/{coded.code}?revision={revision}"
    )
    if specimen.disputes.size != 500 { panic("a specimen's disputes are lost") }
    important += specimen.disputes.count(dispute => dispute.important)
    to_examine += specimen.disputes.count(dispute => dispute.worth_examining)
  }

  if important != outcome.important_disputes { panic("the important disputes don't add up") }
  if to_examine != outcome.disputes_to_examine { panic("the disputes to examine don't add up") }
}

// The whole team downloads at once: the last revision's scores, or the first researcher's.
fn check_matrices(
  organizer: web.Client,
  study: Study,
  new: NewStudy,
  revision: Int,
  first_sheets: [Scores],
) {
  revised: Url = "/studies/{study.id}/matrix?revision={revision}"
  own: Url = "/studies/{study.id}/matrix?researcher=researcher0"
  started_at = Clock.monotonic()
  replies = tasks.map_index(
    13,
    i => organizer.request(if i % 2 == 0 { revised } else { own }, web.Request {}),
  )
  Console.print("13 matrices took {Clock.monotonic() - started_at}")

  for i, reply in replies {
    lines = (reply.body.utf8() else panic("a matrix isn't text")).lines()
    if lines.size != 508 + new.specimens.size { panic("a matrix lacks some lines") }
    for at, name in new.specimens {
      row = lines[506 + at].strip_prefix("'{name}' ") else panic("a row has the wrong name")
      if i % 2 == 1 and row != cells_of(first_sheets[at], new.features) {
        panic("a researcher's scores are wrong")
      }

      if i % 2 == 0 and (row == `{0123456789ABCDEF}`.repeat(500)) != (2 <= at < 2 * revision + 2) {
        panic("the agreed scores are in the wrong rows")
      }
    }
  }
}

fn cells_of(sheet: Scores, features: [Feature]) -> Text {
  var cells = ""
  for feature in features {
    :uncertain(named) = sheet[feature.name] else panic("every score is uncertain")
    cells.add("\{")
    for at, state in feature.states {
      if named.has(state) { cells.push("0123456789ABCDEF"[at]) }
    }

    cells.add("}")
  }

  cells
}
