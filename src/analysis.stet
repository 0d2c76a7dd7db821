// What happens at closing: the scores are merged, trees are searched for, and each disputed reading
// is tried in turn against all of those trees.
part proofs/analysis, proofs/verdicts

import ./profiles { are_profiles_of, changes_on, Profile, profiles_of, rereading_costs }
import ./readings { alternatives, is_disagreement, merge, Reading }
import ./search
import ./trees { Column, length, mismatch, total_changes, Tree }

// Everyone's readings of one feature, for each specimen.
pub type Votes = List<List<Reading>>

pub data FoundTree { tree: Tree, changes: Int }

// A researcher's reading that the merge didn't adopt.
pub data Alternative { feature: Size, specimen: Size, reading: Reading }

// One of the trees that were found, and the changes that it needs under an alternative.
pub data Rival { position: Size, changes: Int }

// `changes` is what the reported tree needs under the alternative. `rules_out` is how many of the
// tied trees then need more than some tree found. It's none if the result's edition lacks it.
pub data Trial { alternative: Alternative, changes: Int, rival: Rival?, rules_out: Size? }

pub fn Trial.is_important(self) -> Bool { @rival is not none }

pub fn Trial.is_worth_examining(self) -> Bool { @rules_out is some(count) and count > 0 }

// The first tree is the one that's reported.
pub data Analysis {
  columns: List<Column>,
  trees: List<FoundTree>,
  is_truncated: Bool,
  trials: List<Trial>,
}

// `earlier` has the trees that the study's earlier results found.
pub fn analyze(votes: [Votes], specimens: Size, earlier: [Tree] = []) -> Analysis {
  require specimens >= 2
  claim result.is_of(votes, specimens)
  claim count_the_ruled_out(result.trials, result.trees, result.columns)
  claim every tree in earlier { result.is_as_short_as(tree) }

  columns = votes.map(feature => feature.map(readings => merge(readings)))
  candidates = search.search(columns, specimens, earlier)
  trees = rank(candidates.trees, columns, specimens)
  tips = profiles_of(columns, specimens)
  for tree in earlier {
    if changes_on(tree, tips, columns) < trees[0].changes {
      panic("the search lost a shorter tree")
    }
  }

  trials = try_readings(all_alternatives(votes), trees, columns, specimens)
  Analysis { columns, trees, is_truncated: candidates.is_truncated, trials }
}

fn rank(trees: [Tree], columns: [Column], specimens: Size) -> List<FoundTree> {
  require trees.size > 0
  claim result.size == trees.size
  claim every found in result { found.changes == length(found.tree, columns) }
  claim every found in result { found.tree.is_whole(specimens) }
  claim every found in result { result[0].changes <= found.changes }

  var ranked = List<FoundTree>()
  for tree in trees {
    if not tree.has_each_once(specimens) { panic("the search lost or repeated a specimen") }
    ranked.push(FoundTree { tree, changes: total_changes(tree, columns) })
  }

  ranked.sort_by(found => found.changes)
  ranked
}

fn all_alternatives(votes: [Votes]) -> List<Alternative> {
  claim every alternative: Alternative { result.has(alternative) == alternative.is_disputed(votes) }
  claim every j in 0..result.size {
    every i in 0..j { result[i] != result[j] }
  }

  var all = List<Alternative>()
  for feature, column in votes {
    invariant every j in 0..all.size {
      every i in 0..j { all[i] != all[j] }
    }

    for specimen, readings in column {
      invariant every it: Alternative {
        all.has(it)
          == ((it.feature < feature or (it.feature == feature and it.specimen < specimen))
            and it.is_disputed(votes))
      }

      all.append(alternatives(readings).map(reading => Alternative { feature, specimen, reading }))
    }
  }

  all
}

// Where several trees are shortest under a reading, its rival is the first of them.
fn try_readings(
  disputed: [Alternative],
  trees: [FoundTree],
  columns: [Column],
  specimens: Size,
) -> List<Trial> {
  require trees.size > 0
  proved require every found in trees {
    found.changes == length(found.tree, columns)
      and found.tree.is_whole(specimens)
      and trees[0].changes <= found.changes
  }

  claim result.size == disputed.size
  claim every i, trial in result { trial.alternative == disputed[i] }
  claim every trial in result { trial.is_sound(trees, columns) }
  claim every trial in result { trial.overlooks_none(trees, columns) }
  claim count_the_ruled_out(result, trees, columns)

  tips = profiles_of(columns, specimens)
  reported = changes_under(disputed, trees[0], tips, columns)
  var fewest = copy reported, favorites = List.filled(disputed.size, Size(0))
  for position in 1..trees.size {
    invariant every k, alternative in disputed {
      alternative.is_shortest_on(favorites[k], fewest[k], trees[..position], columns)
    }

    for i, changes in changes_under(disputed, trees[position], tips, columns) {
      invariant every k in 0..i {
        disputed[k].is_shortest_on(favorites[k], fewest[k], trees[..position + 1], columns)
      }

      if changes < fewest[i] { (favorites[i], fewest[i]) = (position, changes) }
    }
  }

  ruled_out = ruled_out_counts(disputed, fewest, trees, tips, columns)
  List.filled_by(disputed.size, i => Trial {
    alternative: disputed[i],
    changes: reported[i],
    rival: if fewest[i] < reported[i] {
      Rival { position: favorites[i], changes: fewest[i] }
    } else {
      none
    },
    rules_out: ruled_out[i],
  })
}

// Returns how many tied trees each alternative rules out. `fewest` has the fewest changes that any
// of the trees needs under each.
fn ruled_out_counts(
  disputed: [Alternative],
  fewest: [Int],
  trees: [FoundTree],
  tips: [Profile],
  columns: [Column],
) -> List<Size> {
  proved require are_profiles_of(tips, columns)
  proved require every found in trees {
    found.changes == length(found.tree, columns)
      and found.tree.is_whole(tips.size)
      and trees[0].changes <= found.changes
  }

  proved require fewest.size == disputed.size and every i, alternative in disputed {
    any position in 0..trees.size {
      alternative.is_shortest_on(position, fewest[i], trees, columns)
    }
  }

  claim result.size == disputed.size
  claim every i, count in result {
    count == trees.count(tied => disputed[i].rules_out(tied, trees, columns))
  }

  var counts = List.filled(disputed.size, Size(0))
  for found in trees {
    if found.changes != trees[0].changes { continue }
    for i, changes in changes_under(disputed, found, tips, columns) {
      if changes > fewest[i] { counts[i] += 1 }
    }
  }

  counts
}

// Returns the changes that the tree needs under each alternative. Counting the whole tree again for
// each would take hours on a large study, so this looks only at the specimen's own branch.
fn changes_under(
  disputed: [Alternative],
  found: FoundTree,
  tips: [Profile],
  columns: [Column],
) -> List<Int> {
  proved require are_profiles_of(tips, columns) and found.tree.is_whole(tips.size)
  proved require found.changes == length(found.tree, columns)
  claim result.size == disputed.size
  claim every i, changes in result { changes == disputed[i].length(found.tree, columns) }

  surroundings = profiles.surroundings(found.tree, tips, columns)
  var counts = List.filled(disputed.size, 0)
  for i, alternative in disputed {
    Alternative { feature, specimen, reading } = alternative
    around = surroundings[specimen][feature]
    counts[i] = found.changes
      - mismatch(around, tips[specimen][feature])
      + mismatch(around, reading.possible_states())
    proof rereading_costs(found.tree, columns[feature], specimen, reading)
  }

  counts
}

// Returns how many disputes are important.
pub fn important_count(trials: [Trial]) -> Size {
  claim is_important_count(result, trials)

  var disputes = Set<(Size, Size)>()
  for at, trial in trials {
    invariant every dispute: (Size, Size) {
      disputes.has(dispute) == any done in trials[..at] {
        done.is_about(dispute.0, dispute.1) and done.rival is not none
      }
    }

    if trial.is_important() {
      disputes.add((trial.alternative.specimen, trial.alternative.feature))
    }
  }

  disputes.size
}
