// These tests break each rule in `State.rules` on purpose. The routes never do, so nothing else
// would notice if a rule were weakened or removed.

fn person(name: Str) -> Person { Person { id: name, name } }

fn new_study() -> Study {
  Study { title: "Whales", organizer: person("olga"), researchers: [person("ann"), person("bo")] }
}

// Olga organizes the study "s", in which Ann has scored a specimen and Bo hasn't.
fn open_state() -> State {
  var state = State {}
  state.studies.insert("s", new_study())
  state.designs.insert("s", Design { features: [], codes: ["A"] })
  state.code_keys.insert("s", Private("olga", CodeKey { specimens: [] }))
  score(edit state, "ann", "A")
  state
}

fn score(edit state: State, researcher: Str, code: Str) {
  state.sheets.put(("s", researcher, code), Private(researcher, Sheet { readings: [] }))
}

fn is_allowed(before: State, user_id: Str, make_edit: fn(edit State)) -> Bool {
  var after = copy before, tx = saved_state.fake_tx(user_id, Moment.epoch())
  make_edit(edit after)
  saved_state.run_rules(before, after, edit tx)
  tx.broken_rule is none
}

test "only its organizer changes a study" {
  user = each("olga", "ann", "")
  expect is_allowed(open_state(), user, state => state.studies.remove("s")) == (user == "olga")
  expect is_allowed(open_state(), user, state => state.studies.insert("t", new_study()))
    == (user == "olga")
}

test "nobody is a study's researcher twice" {
  added = each("ann", "cy")
  larger = Study { ..new_study(), researchers: new_study().researchers + [person(added)] }
  expect is_allowed(open_state(), "olga", state => state.studies.put("s", larger))
    == (added == "cy")
}

test "a study's features and codes never change" {
  other = Design { features: [], codes: ["B"] }
  expect not is_allowed(open_state(), "olga", state => state.designs.put("s", other))
  expect not is_allowed(open_state(), "olga", state => state.code_keys.remove("s"))
}

test "the key to the codes belongs to the organizer" {
  owner = each("olga", "ann")
  is_accepted = is_allowed(State {}, "olga", state => {
    state.studies.insert("s", new_study())
    state.code_keys.insert("s", Private(owner, CodeKey { specimens: [] }))
  })

  expect is_accepted == (owner == "olga")
}

test "only a researcher changes their own scores" {
  user = each("ann", "bo", "olga", "eve", "")
  expect is_allowed(open_state(), user, state => score(edit state, "ann", "B")) == (user == "ann")
  expect is_allowed(open_state(), user, state => state.sheets.remove(("s", "ann", "A")))
    == (user == "ann")
  expect is_allowed(open_state(), user, state => score(edit state, user, "B"))
    == ["ann", "bo"].has(user)
}

test "scores belong to the researcher who made them" {
  sheet = Private("bo", Sheet { readings: [] })
  expect not is_allowed(open_state(), "ann", state => state.sheets.put(("s", "ann", "A"), sheet))
}

fn closed_state() -> State {
  var state = open_state()
  state.studies.put("s", Study { ..new_study(), is_closed: true })
  state
}

test "a closed study never reopens, and its scores never change" {
  expect not is_allowed(closed_state(), "olga", state => state.studies.put("s", new_study()))
  expect not is_allowed(closed_state(), "bo", state => score(edit state, "bo", "A"))
  expect not is_allowed(closed_state(), "ann", state => state.sheets.remove(("s", "ann", "A")))
}

fn new_outcome() -> Outcome {
  Outcome {
    shortest_count: 1,
    consensus: "",
    is_truncated: false,
    dispute_count: 0,
    bones: [],
    important_count: 0,
    joint_disputes: none,
  }
}

test "only a closed study gets results, and each only once" {
  outcome = new_outcome()

  expect not is_allowed(open_state(), "", state => state.outcomes.put(("s", 0), outcome))
  expect not is_allowed(closed_state(), "", state => state.outcomes.put(("gone", 0), outcome))
  expect is_allowed(closed_state(), "", state => state.outcomes.put(("s", 0), outcome))

  var finished = closed_state()
  finished.outcomes.put(("s", 0), outcome)
  expect not is_allowed(finished, "", state => state.outcomes.remove(("s", 0)))
  tree = FoundTree { tree: :tip(0), changes: 0 }
  expect not is_allowed(finished, "", state => state.trees.put(("s", 0, 0), tree))
  findings = Findings { merged: [], trials: [] }
  expect not is_allowed(finished, "", state => state.findings.put(("s", 0, 0), findings))
}

test "no tree or finding is added ahead of its study's outcome" {
  tree = FoundTree { tree: :tip(0), changes: 0 }
  expect not is_allowed(closed_state(), "", state => state.trees.put(("s", 0, 0), tree))
  findings = Findings { merged: [], trials: [] }
  expect not is_allowed(closed_state(), "", state => state.findings.put(("s", 0, 0), findings))
}

fn new_revision(note: Name = "Examined") -> Revision {
  Revision { note, agree: Map(), withdraw: Set() }
}

// It has its blind result, and this many revisions with theirs.
fn revised_state(count: Size) -> State {
  var state = closed_state()
  if count > 0 { state.revisions.put("s", List.filled(count, new_revision())) }
  for revision in 0..=count { state.outcomes.put(("s", revision), new_outcome()) }
  state
}

fn add_revision(edit state: State) {
  state.revisions.put("s", state.revisions_of("s") + [new_revision()])
}

test "only the organizer adds a revision, after the last result and up to 20" {
  (user, count) = (each("olga", "ann", ""), each(0, 1, 19, 20))
  var before = revised_state(count)
  expect is_allowed(before, user, state => add_revision(edit state))
    == (user == "olga" and count < 20)
  expect not is_allowed(before, user, state => {
    for _ in 0..2 { add_revision(edit state) }
  })

  before.outcomes.remove(("s", count))
  expect not is_allowed(before, user, state => add_revision(edit state))
}

test "a revision never changes, and goes only with its study" {
  other: List<Revision> =
    each([], [new_revision("Reworded")], [new_revision("Reworded"), new_revision()])
  expect not is_allowed(revised_state(1), "olga", state => state.revisions.put("s", other))
  expect not is_allowed(revised_state(1), "olga", state => state.revisions.remove("s"))
  expect not is_allowed(State {}, "olga", state => add_revision(edit state))
  expect is_allowed(revised_state(1), "olga", state => state.remove_study("s"))
}

test "a revision is recorded before it gets a result, which changes no earlier one" {
  var before = revised_state(1)
  add_revision(edit before)
  (revision, outcome) = (each(-1..=3), Outcome { ..new_outcome(), dispute_count: 1 })
  expect is_allowed(before, "", state => state.outcomes.put(("s", revision), outcome))
    == (revision == 2)

  is_tree_accepted = is_allowed(before, "", state => {
    state.outcomes.put(("s", 2), outcome)
    state.trees.put(("s", revision, 0), FoundTree { tree: :tip(0), changes: 0 })
  })

  expect is_tree_accepted == (revision == 2)
}

test "a removed study leaves nothing behind, and takes nothing of another's" {
  var state = State {}
  for id in ["s", "s2"] {
    state.studies.put(id, new_study())
    state.designs.put(id, Design { features: [], codes: [] })
    state.code_keys.put(id, Private("olga", CodeKey { specimens: [] }))
    state.sheets.put((id, "ann", "A"), Private("ann", Sheet { readings: [] }))
    state.revisions.put(id, [new_revision()])
    for revision in 0..=1 {
      state.outcomes.put((id, revision), new_outcome())
      state.trees.put((id, revision, 0), FoundTree { tree: :tip(0), changes: 0 })
      state.findings.put((id, revision, 0), Findings { merged: [], trials: [] })
    }
  }

  state.remove_study("s")
  expect state.studies.all().keys() == ["s2"] and state.designs.all().keys() == ["s2"]
  expect state.code_keys.all().keys() == ["s2"] and state.revisions.all().keys() == ["s2"]
  expect state.outcomes.all().keys() == [("s2", 0), ("s2", 1)]
  expect state.sheets.all().keys() == [("s2", "ann", "A")]
  expect state.trees.all().keys() == [("s2", 0, 0), ("s2", 1, 0)]
  expect state.findings.all().keys() == [("s2", 0, 0), ("s2", 1, 0)]
}

test "a member organizes at most 200 studies" {
  count = each(200, 201)
  is_accepted = is_allowed(State {}, "olga", state => {
    for i in 0..count { state.studies.insert("{i}", new_study()) }
  })

  expect is_accepted == (count == 200)
}
