// What happens at closing: the scores are merged, trees are searched for, and each disputed reading
// is tried in turn against all of those trees.
import ./profiles { are_profiles_of, changes_on, Profile, profiles_of, rereading_costs }
import ./readings { alternatives, is_disagreement, merge, Reading }
import ./search
import ./trees { Column, length, mismatch, total_changes, Tree }

// Everyone's readings of one feature, for each specimen.
pub type Votes = List<List<Reading>>

pub data FoundTree { tree: Tree, changes: Int }

// A researcher's reading that the merge didn't adopt.
pub data Alternative { feature: Size, specimen: Size, reading: Reading }

// One of the trees that were found, and the changes that it needs under an alternative.
pub data Rival { position: Size, changes: Int }

// `changes` is what the reported tree needs under the alternative. `rules_out` is how many of the
// tied trees then need more than some tree found. It's none in a result from before that was
// counted.
pub data Trial { alternative: Alternative, changes: Int, rival: Rival?, rules_out: Size? }

pub fn Trial.is_important(self) -> Bool { @rival is not none }

pub fn Trial.is_worth_examining(self) -> Bool { @rules_out is some(count) and count > 0 }

pub spec fn Trial.is_about(self, specimen: Int, feature: Int) -> Bool {
  @alternative.specimen == specimen and @alternative.feature == feature
}

// The first tree is the one that's reported.
pub data Analysis {
  columns: List<Column>,
  trees: List<FoundTree>,
  is_truncated: Bool,
  trials: List<Trial>,
}

// Whether a researcher gave this reading, and the merge didn't adopt it.
pub spec fn Alternative.is_disputed(self, votes: [Votes]) -> Bool {
  @feature < votes.size
    and @specimen < votes[@feature].size
    and votes[@feature][@specimen].has(@reading)
    and @reading != merge(votes[@feature][@specimen])
}

// Whether every disputed reading is tried once, and no other is.
pub spec fn tries_each_once(trials: [Trial], votes: [Votes]) -> Bool {
  (every trial in trials { trial.alternative.is_disputed(votes) })
    and (every alternative: Alternative {
      if alternative.is_disputed(votes) {
        any trial in trials { trial.alternative == alternative }
      }
    })
    and every j in 0..trials.size {
      every i in 0..j { trials[i].alternative != trials[j].alternative }
    }
}

// Whether the merged scores have a place for this reading.
spec fn Alternative.is_inside(self, columns: [Column]) -> Bool {
  @feature < columns.size and @specimen < columns[@feature].size
}

// The tree's minimum if this one reading replaces the merged one.
pub spec fn Alternative.length(self, tree: Tree, columns: [Column]) -> Int {
  if not @is_inside(columns) { return length(tree, columns) }
  length(tree, columns.with_item_at(@feature, columns[@feature].with_item_at(@specimen, @reading)))
}

// Whether `tied` is one of the shortest trees found, and under this reading another is shorter.
spec fn Alternative.rules_out(
  self,
  tied: FoundTree,
  trees: [FoundTree],
  columns: [Column],
) -> Bool {
  (every found in trees { tied.changes <= found.changes })
    and any found in trees { @length(found.tree, columns) < @length(tied.tree, columns) }
}

pub spec fn Alternative.rules_out_any(self, found: Analysis) -> Bool {
  any tied in found.trees { @rules_out(tied, found.trees, found.columns) }
}

// Whether each trial says just how many tied trees its reading rules out.
pub spec fn count_the_ruled_out(trials: [Trial], trees: [FoundTree], columns: [Column]) -> Bool {
  every trial in trials {
    trial.rules_out is some(count)
      and count == trees.count(tied => trial.alternative.rules_out(tied, trees, columns))
  }
}

// Whether its counts are exact, and its rival is another tree that the reading makes shorter.
pub spec fn Trial.is_sound(self, trees: [FoundTree], columns: [Column]) -> Bool {
  trees.size > 0
    and @changes == @alternative.length(trees[0].tree, columns)
    and if @rival is some(rival) {
      rival.position < trees.size
        and trees[rival.position].tree != trees[0].tree
        and rival.changes == @alternative.length(trees[rival.position].tree, columns)
        and rival.changes < @changes
    }
}

// Whether no tree that was found does better under the reading than its rival, or than the reported
// tree if it has none.
pub spec fn Trial.overlooks_none(self, trees: [FoundTree], columns: [Column]) -> Bool {
  every found in trees {
    @alternative.length(found.tree, columns) >= (@rival?.changes else @changes)
  }
}

// All that's promised of an analysis of these scores, apart from `rules_out`, which old ones lack.
pub spec fn Analysis.is_of(self, votes: [Votes], specimens: Int) -> Bool {
  @columns == votes.map(feature => feature.map(readings => merge(readings)))
    // Each tree's count is exact, and the reported tree is the shortest of those found.
    and @trees.size > 0
    and (every found in @trees {
      found.tree.is_whole(specimens)
        and found.changes == length(found.tree, @columns)
        and @trees[0].changes <= found.changes
    })
    and tries_each_once(@trials, votes)
    // A dispute is important exactly when its alternative favors a different tree among those
    // found.
    and every trial in @trials {
      trial.is_sound(@trees, @columns) and trial.overlooks_none(@trees, @columns)
    }
}

// Whether the reported tree needs no more changes than this one, under the analysis's scores.
pub spec fn Analysis.is_as_short_as(self, tree: Tree) -> Bool {
  @trees.size > 0 and length(@trees[0].tree, @columns) <= length(tree, @columns)
}

// `earlier` has the trees that the study's earlier results found.
pub fn analyze(votes: [Votes], specimens: Size, earlier: [Tree] = []) -> Analysis {
  require specimens >= 2
  claim result.is_of(votes, specimens)
  claim count_the_ruled_out(result.trials, result.trees, result.columns)
  claim every tree in earlier { result.is_as_short_as(tree) }

  columns = votes.map(feature => feature.map(readings => merge(readings)))
  candidates = search.search(columns, specimens, earlier)
  trees = rank(candidates.trees, columns, specimens)
  tips = profiles_of(columns, specimens)
  for tree in earlier {
    if changes_on(tree, tips, columns) < trees[0].changes {
      panic("the search lost a shorter tree")
    }
  }

  trials = try_readings(all_alternatives(votes), trees, columns, specimens)
  Analysis { columns, trees, is_truncated: candidates.is_truncated, trials }
}

// Whether some researcher's reading of this feature of this specimen makes one of the trees found
// strictly shorter than the reported one.
pub spec fn could_change_tree(
  analysis: Analysis,
  votes: [Votes],
  specimen: Size,
  feature: Size,
) -> Bool {
  feature < votes.size
    and specimen < votes[feature].size
    and any reading in votes[feature][specimen] {
      Alternative { feature, specimen, reading }.favors_another(analysis.trees, analysis.columns)
    }
}

spec fn Alternative.favors_another(self, trees: [FoundTree], columns: [Column]) -> Bool {
  any found in trees {
    @length(found.tree, columns) < @length(trees[0].tree, columns)
  }
}

// Whether some researcher's reading of this feature of this specimen rules out a tied tree.
pub spec fn could_rule_out(
  analysis: Analysis,
  votes: [Votes],
  specimen: Size,
  feature: Size,
) -> Bool {
  feature < votes.size
    and specimen < votes[feature].size
    and any reading in votes[feature][specimen] {
      any tied in analysis.trees {
        Alternative { feature, specimen, reading }.rules_out(tied, analysis.trees, analysis.columns)
      }
    }
}

// Rule 3 as a researcher would put it, without trials' counts or rivals' positions.
pub proof fn verdict_is_true(
  analysis: Analysis,
  votes: [Votes],
  specimens: Int,
  specimen: Size,
  feature: Size,
) {
  require analysis.is_of(votes, specimens), feature < votes.size, specimen < votes[feature].size
  claim (any trial in analysis.trials { trial.is_about(specimen, feature) })
    == is_disagreement(votes[feature][specimen])
  claim (any trial in analysis.trials {
    trial.is_about(specimen, feature) and trial.rival is not none
  }) == could_change_tree(analysis, votes, specimen, feature)

  spec given = votes[feature][specimen]
  spec columns = analysis.columns
  readings.a_dispute_is_a_disagreement(given)
  prove not Alternative { feature, specimen, reading: merge(given) }.favors_another(
    analysis.trees, columns,
  )
  prove every reading in given {
    reading == merge(given) or Alternative { feature, specimen, reading }.is_disputed(votes)
  }

  prove every trial in analysis.trials {
    (trial.rival is not none) == trial.alternative.favors_another(analysis.trees, columns)
  }
}

// Rule 8 as a researcher would put it, and that every important dispute is worth examining.
pub proof fn worth_is_true(
  analysis: Analysis,
  votes: [Votes],
  specimens: Int,
  specimen: Size,
  feature: Size,
) {
  require analysis.is_of(votes, specimens)
  require count_the_ruled_out(analysis.trials, analysis.trees, analysis.columns)
  claim (any trial in analysis.trials {
    trial.is_about(specimen, feature) and trial.is_worth_examining()
  }) == could_rule_out(analysis, votes, specimen, feature)

  claim if could_change_tree(analysis, votes, specimen, feature) {
    could_rule_out(analysis, votes, specimen, feature)
  }

  spec trees = analysis.trees
  spec columns = analysis.columns
  prove every trial in analysis.trials {
    trial.is_worth_examining()
      == any tied in trees { trial.alternative.rules_out(tied, trees, columns) }
  }

  if feature < votes.size and specimen < votes[feature].size {
    spec given = votes[feature][specimen]
    spec merged = Alternative { feature, specimen, reading: merge(given) }
    prove columns[feature][specimen] == merge(given)
    prove every found in trees { merged.length(found.tree, columns) == found.changes }
    prove every tied in trees { not merged.rules_out(tied, trees, columns) }
    prove every reading in given {
      reading == merge(given) or Alternative { feature, specimen, reading }.is_disputed(votes)
    }

    prove every alternative: Alternative {
      alternative.favors_another(trees, columns) == alternative.rules_out(trees[0], trees, columns)
    }
  }
}

// Given the same trees found, it doesn't matter which of them comes first, and so is reported.
pub proof fn worth_ignores_the_order(
  a: Analysis,
  b: Analysis,
  votes: [Votes],
  specimen: Size,
  feature: Size,
) {
  require a.columns == b.columns
  require every found: FoundTree { a.trees.has(found) == b.trees.has(found) }
  claim could_rule_out(a, votes, specimen, feature) == could_rule_out(b, votes, specimen, feature)

  prove every alternative: Alternative {
    every tied: FoundTree {
      alternative.rules_out(tied, a.trees, a.columns)
        == alternative.rules_out(tied, b.trees, b.columns)
    }
  }
}

// Whether this many disputes have a reading that favors another tree, however many each has.
pub spec fn is_important_count(count: Int, trials: [Trial]) -> Bool {
  any disputes: Set<(Size, Size)> {
    disputes.size == count and every dispute: (Size, Size) {
      disputes.has(dispute) == any trial in trials {
        trial.is_about(dispute.0, dispute.1) and trial.rival is not none
      }
    }
  }
}

pub fn important_count(trials: [Trial]) -> Size {
  claim is_important_count(result, trials)

  var disputes = Set<(Size, Size)>()
  for at, trial in trials {
    invariant every dispute: (Size, Size) {
      disputes.has(dispute) == any done in trials[..at] {
        done.is_about(dispute.0, dispute.1) and done.rival is not none
      }
    }

    if trial.is_important() {
      disputes.add((trial.alternative.specimen, trial.alternative.feature))
    }
  }

  disputes.size
}

fn rank(trees: [Tree], columns: [Column], specimens: Size) -> List<FoundTree> {
  require trees.size > 0
  claim result.size == trees.size
  claim every found in result { found.changes == length(found.tree, columns) }
  claim every found in result { found.tree.is_whole(specimens) }
  claim every found in result { result[0].changes <= found.changes }

  var ranked = List<FoundTree>()
  for tree in trees {
    if not tree.has_each_once(specimens) { panic("the search lost or repeated a specimen") }
    ranked.push(FoundTree { tree, changes: total_changes(tree, columns) })
  }

  ranked.sort_by(found => found.changes)
  ranked
}

fn all_alternatives(votes: [Votes]) -> List<Alternative> {
  claim every alternative: Alternative { result.has(alternative) == alternative.is_disputed(votes) }
  claim every j in 0..result.size {
    every i in 0..j { result[i] != result[j] }
  }

  var all = List<Alternative>()
  for feature, column in votes {
    invariant every j in 0..all.size {
      every i in 0..j { all[i] != all[j] }
    }

    for specimen, readings in column {
      invariant every it: Alternative {
        all.has(it)
          == ((it.feature < feature or (it.feature == feature and it.specimen < specimen))
            and it.is_disputed(votes))
      }

      all.append(alternatives(readings).map(reading => Alternative { feature, specimen, reading }))
    }
  }

  all
}

// Where several trees are shortest under a reading, its rival is the first of them.
fn try_readings(
  disputed: [Alternative],
  trees: [FoundTree],
  columns: [Column],
  specimens: Size,
) -> List<Trial> {
  require trees.size > 0
  proved require every found in trees {
    found.changes == length(found.tree, columns)
      and found.tree.is_whole(specimens)
      and trees[0].changes <= found.changes
  }

  claim result.size == disputed.size
  claim every i, trial in result { trial.alternative == disputed[i] }
  claim every trial in result { trial.is_sound(trees, columns) }
  claim every trial in result { trial.overlooks_none(trees, columns) }
  claim count_the_ruled_out(result, trees, columns)

  tips = profiles_of(columns, specimens)
  reported = changes_under(disputed, trees[0], tips, columns)
  var fewest = copy reported, favorites = List.filled(disputed.size, Size(0))
  for position in 1..trees.size {
    invariant every k, alternative in disputed {
      alternative.is_shortest_on(favorites[k], fewest[k], trees[..position], columns)
    }

    for i, changes in changes_under(disputed, trees[position], tips, columns) {
      invariant every k in 0..i {
        disputed[k].is_shortest_on(favorites[k], fewest[k], trees[..position + 1], columns)
      }

      if changes < fewest[i] { (favorites[i], fewest[i]) = (position, changes) }
    }
  }

  ruled_out = ruled_out_counts(disputed, fewest, trees, tips, columns)
  List.filled_by(disputed.size, i => Trial {
    alternative: disputed[i],
    changes: reported[i],
    rival: if fewest[i] < reported[i] {
      Rival { position: favorites[i], changes: fewest[i] }
    } else {
      none
    },
    rules_out: ruled_out[i],
  })
}

// Returns how many tied trees each alternative rules out. `fewest` has the fewest changes that any
// of the trees needs under each.
fn ruled_out_counts(
  disputed: [Alternative],
  fewest: [Int],
  trees: [FoundTree],
  tips: [Profile],
  columns: [Column],
) -> List<Size> {
  proved require are_profiles_of(tips, columns)
  proved require every found in trees {
    found.changes == length(found.tree, columns)
      and found.tree.is_whole(tips.size)
      and trees[0].changes <= found.changes
  }

  proved require fewest.size == disputed.size and every i, alternative in disputed {
    any position in 0..trees.size {
      alternative.is_shortest_on(position, fewest[i], trees, columns)
    }
  }

  claim result.size == disputed.size
  claim every i, count in result {
    count == trees.count(tied => disputed[i].rules_out(tied, trees, columns))
  }

  var counts = List.filled(disputed.size, Size(0))
  for found in trees {
    if found.changes != trees[0].changes { continue }
    for i, changes in changes_under(disputed, found, tips, columns) {
      if changes > fewest[i] { counts[i] += 1 }
    }
  }

  counts
}

// Whether under this reading the tree at `position` needs `changes`, and none of the others fewer.
spec fn Alternative.is_shortest_on(
  self,
  position: Size,
  changes: Int,
  trees: [FoundTree],
  columns: [Column],
) -> Bool {
  position < trees.size
    and changes == @length(trees[position].tree, columns)
    and every found in trees { changes <= @length(found.tree, columns) }
}

// Returns the changes that the tree needs under each alternative. Counting the whole tree again for
// each would take hours on a large study, so this looks only at the specimen's own branch.
fn changes_under(
  disputed: [Alternative],
  found: FoundTree,
  tips: [Profile],
  columns: [Column],
) -> List<Int> {
  proved require are_profiles_of(tips, columns) and found.tree.is_whole(tips.size)
  proved require found.changes == length(found.tree, columns)
  claim result.size == disputed.size
  claim every i, changes in result { changes == disputed[i].length(found.tree, columns) }

  surroundings = profiles.surroundings(found.tree, tips, columns)
  var counts = List.filled(disputed.size, 0)
  for i, alternative in disputed {
    Alternative { feature, specimen, reading } = alternative
    around = surroundings[specimen][feature]
    counts[i] = found.changes
      - mismatch(around, tips[specimen][feature])
      + mismatch(around, reading.possible_states())
    proof rereading_costs(found.tree, columns[feature], specimen, reading)
  }

  counts
}
