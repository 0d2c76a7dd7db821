// A slow, plain account of what a study's result has to be. It works on the names that researchers
// send and the text that they get back, and shares no logic with the server.
import json { Json }
import random
import ./samples { Feature }
import ./sheets { Score }

// One researcher's scores, by specimen name and then feature name.
pub type Notebook = Map<Text, Map<Text, Score>>

pub data Agreement is Json { score: Score, revision: Int }

// All that the team has sent. `names` are the specimens'.
pub data Study {
  names: List<Text>,
  features: List<Feature>,
  team: Map<Text, Notebook> = Map(),
  agreed: Map<(Text, Text), Agreement> = Map(),  // those in force, by specimen and feature
}

// Each feature's scores, by specimen name.
pub type Columns = List<Map<Text, Score>>

// Returns each researcher's score, if they gave one.
pub fn Study.scores_for(self, specimen: Str, feature: Str) -> Map<Text, Score> {
  Map.of_pairs(
    @team.entry_list().filter_map(entry => (entry.key, try entry.value.get(specimen)?.get(feature)))
  )
}

// Returns the scores that are analyzed: the agreed ones, and the merged ones everywhere else.
pub fn Study.columns(self) -> Columns {
  @features.map(feature => Map.of(@names, name => {
    blind = merged(@scores_for(name, feature.name).values(), feature.states)
    (name, @agreed.get((name, feature.name))?.score else blind)
  }))
}

// Returns one researcher's scores, which are missing wherever they gave none.
pub fn Study.columns_of(self, researcher: Str) -> Columns {
  @features.map(feature => Map.of(@names, name => {
    (name, @team[researcher].get(name)?.get(feature.name) else :missing)
  }))
}

fn merged(scores: [Score], states: [Text]) -> Score {
  if 2 * scores.count(score => score is :missing) >= scores.size { return :missing }
  support = states.map(state => scores.count(score => states_in(score).has(state)))
  score_with(
    states.filter(state => scores.count(score => states_in(score).has(state)) == support.max())
  )
}

pub fn Study.changes_on(self, tree: Printed, columns: Columns) -> Int {
  List.filled_by(columns.size, i => tree.changes(columns[i], @features[i].states)).sum()
}

// These are written as the server's replies have to be.
pub data Rival is Json { tree: Int, changes: Int }
pub data Trial is Json { reading: Score, changes: Int, favors: Rival?, rules_out: Int }

pub data Dispute is Json {
  feature: Text,
  bone: Text,
  important: Bool,
  worth_examining: Bool,
  scores: Map<Text, Score>,
  alternatives: List<Trial>,
  agreed: Agreement?,
}

pub data JointDispute is Json { feature: Text, bone: Text, specimens: List<Text> }

// Returns the specimen's disputes. `trees` are those that were found, with the reported one first.
pub fn Study.disputes(self, name: Str, trees: [Printed]) -> List<Dispute> {
  columns = @columns()
  var disputes = List<Dispute>()
  for i, feature in @features {
    scores = @scores_for(name, feature.name)
    if Set.of(scores.values().map(score => json.encode(score))).size < 2 { continue }

    agreed = @agreed.get((name, feature.name))
    var readings = List<Score>()
    for _, score in scores {
      if agreed is none and score != columns[i][name] { readings.push_unique(score) }
    }

    alternatives = readings.map(reading => {
      counts = @counts_with([(name, reading)], i, trees, columns)
      best = counts.find_min_by(count => count) else panic("a tree was found")
      Trial {
        reading,
        changes: counts[0],
        favors: if best == 0 { none } else { Rival { tree: best, changes: counts[best] } },
        rules_out: @ruled_out_by([(name, reading)], i, trees, columns),
      }
    })

    disputes.push(Dispute {
      feature: feature.name,
      bone: feature.bone,
      important: alternatives.any(it => it.favors is not none),
      worth_examining: alternatives.any(it => it.rules_out > 0),
      scores,
      alternatives,
      agreed,
    })
  }

  disputes
}

pub fn Study.joint_disputes(self, trees: [Printed]) -> List<JointDispute> {
  columns = @columns()
  var disputes = List<JointDispute>()
  for i, feature in @features {
    var involved = Set<Text>()
    for _, notebook in @team {
      differing = @names
        .filter_map(name => (name, try notebook.get(name)?.get(feature.name)))
        .filter(
          ((name, score)) => score != columns[i][name] and not @agreed.has((name, feature.name))
        )
      if @ruled_out_by(differing, i, trees, columns) > 0
          and differing.all(alone => @ruled_out_by([alone], i, trees, columns) == 0) {
        involved.extend(differing.map(it => it.0))
      }
    }

    specimens = @names.filter(name => involved.has(name))
    if not specimens.is_empty() {
      disputes.push(JointDispute { feature: feature.name, bone: feature.bone, specimens })
    }
  }

  disputes
}

// Returns each tree's changes, once feature `i` has these scores for these specimens.
fn Study.counts_with(
  self,
  scores: [(Text, Score)],
  i: Size,
  trees: [Printed],
  columns: Columns,
) -> List<Int> {
  var reread = copy columns
  for (name, score) in scores { reread[i][name] = score }
  trees.map(tree => @changes_on(tree, reread))
}

// Returns how many of the tied trees then need more changes than another tree.
fn Study.ruled_out_by(
  self,
  scores: [(Text, Score)],
  i: Size,
  trees: [Printed],
  columns: Columns,
) -> Int {
  (before, after) = (@counts_with([], i, trees, columns), @counts_with(scores, i, trees, columns))
  List
    .filled_by(trees.size, at => at)
    .count(at => before[at] == before[0] and after[at] != after.min())
}

// A score's states are always in the feature's order here.
fn score_with(states: [Text]) -> Score {
  if states is [state] { :state(state) } else { :uncertain(states) }
}

fn states_in(score: Score) -> List<Text> {
  match score {
    :missing => []
    :state(state) => [state]
    :uncertain(states) => states
  }
}

pub fn random_score(edit rng: random.Rng, states: [Text]) -> Score {
  if rng.below(6) == 0 { return :missing }
  chosen = rng.sample(states, if rng.below(5) == 0 { 2 } else { 1 })
  score_with(states.filter(state => chosen.has(state)))
}

pub data Printed = named(Text) | pair(Printed, Printed)

pub fn parse_newick(text: Str) -> Printed {
  var at = 0
  tree = parse_clade(text, edit at)
  expect text[at..] == ";"
  tree
}

fn parse_clade(text: Str, edit at: Int) -> Printed {
  if skip(text, edit at, "(") {
    left = parse_clade(text, edit at)
    expect skip(text, edit at, ",")
    right = parse_clade(text, edit at)
    expect skip(text, edit at, ")")
    return :pair(left, right)
  }

  :named(parse_name(text, edit at))
}

fn parse_name(text: Str, edit at: Int) -> Text {
  is_quoted = skip(text, edit at, "'")
  start = at
  if not is_quoted {
    while not " ()[]':;,".has(text[at]) { at += 1 }
    return text[start..at].replace("_", " ")
  }

  while text[at] != '\'' or text[at + 1] == '\'' {
    at += if text[at] == '\'' { 2 } else { 1 }
  }

  at += 1
  text[start..at - 1].replace("''", "'")
}

// Returns the groups of the consensus `shown` that `other` lacks, in the order that they're listed.
pub fn groups_only_in(shown: Str, other: Str, names: [Text]) -> List<List<Text>> {
  others = consensus_groups(other, names)
  consensus_groups(shown, names)
    .filter(group => not others.has(group))
    .sorted_by(group => (group.size, group.map(name => names.find(name) else panic("it's named"))))
}

// Each group is in the order of `names`.
fn consensus_groups(text: Str, names: [Text]) -> List<List<Text>> {
  var at = 0, groups = List<List<Text>>()
  _ = parse_group(text, edit at, edit groups)
  groups.map(group => names.filter(name => group.has(name)))
}

// Returns the names in it, and adds it and the groups inside it to `groups`.
fn parse_group(text: Str, edit at: Int, edit groups: List<List<Text>>) -> List<Text> {
  if not skip(text, edit at, "(") { return [parse_name(text, edit at)] }
  var members = parse_group(text, edit at, edit groups)
  while skip(text, edit at, ",") { members.append(parse_group(text, edit at, edit groups)) }
  expect skip(text, edit at, ")")
  groups.push(members)
  members
}

fn skip(text: Str, edit at: Int, symbol: Str) -> Bool {
  is_next = text[at..].starts_with(symbol)
  if is_next { at += symbol.size }
  is_next
}

pub fn Printed.names(self) -> List<Text> {
  match self {
    :named(name) => [name]
    :pair(left, right) => left.names() + right.names()
  }
}

// The fewest changes in one feature, by Sankoff's method. The scores are by specimen name.
fn Printed.changes(self, scores: Map<Text, Score>, states: [Text]) -> Int {
  @costs(scores, states).min() else panic("a feature has states")
}

const ruled_out = 1000

// Returns the fewest changes if its root has each of the feature's states.
fn Printed.costs(self, scores: Map<Text, Score>, states: [Text]) -> List<Int> {
  match self {
    :named(name) => states.map(
      state => if scores[name] is :missing or states_in(scores[name]).has(state) {
        0
      } else {
        ruled_out
      }
    )
    :pair(left, right) => {
      children = [left.costs(scores, states), right.costs(scores, states)]
      List.filled_by(
        states.size,
        i => children.sum(costs => min(costs[i], 1 + (costs.min() else ruled_out))),
      )
    }
  }
}

// A feature's name, and its states.
pub type Labels = (Text, List<Text>)

// Reads a NEXUS matrix as another program would, with nothing but its text to go by. Its rows are
// in order, and have :missing for each ?.
pub fn parse_nexus(text: Str) -> (List<Labels>, List<(Text, List<Score>)>) {
  [_, _, dimensions, format, ..] = text.lines() else panic("it has a heading")
  symbols = format.split('"').get(1) else panic("it lists its symbols")
  var at = text.lines()[..4].sum(line => line.size + 1)
  expect skip(text, edit at, "CHARSTATELABELS\n")
  var features = List<Labels>(), rows = List<(Text, List<Score>)>()
  while skip(text, edit at, "{features.size + 1} ") {
    name = parse_name(text, edit at)
    expect skip(text, edit at, " /")
    var states = List<Text>()
    while skip(text, edit at, " ") { states.push(parse_name(text, edit at)) }
    features.push((name, states))
    if not skip(text, edit at, ",\n") { break }
  }

  expect skip(text, edit at, ";\nMATRIX\n")
  while text[at..] != ";\nEND;\n" {
    name = parse_name(text, edit at)
    expect skip(text, edit at, " ")
    rows.push((name, features.map(((_, states)) => parse_cell(text, edit at, symbols, states))))
    expect skip(text, edit at, "\n")
  }

  expect dimensions == "DIMENSIONS NTAX={rows.size} NCHAR={features.size};"
  (features, rows)
}

fn parse_cell(text: Str, edit at: Int, symbols: Str, states: [Text]) -> Score {
  if skip(text, edit at, "?") { return :missing }
  is_uncertain = skip(text, edit at, "\{")
  var named = List<Text>()
  loop {
    named.push(states[symbols.find(text[at]) else panic("it's one of the symbols")])
    at += 1
    if not is_uncertain { return :state(named[0]) }
    if skip(text, edit at, "}") { return :uncertain(named) }
  }
}
