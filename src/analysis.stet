// What happens at closing: the scores are merged, trees are searched for, and each disputed reading
// is tried in turn against all of those trees.
import ./branches { Branches }
import ./readings { alternatives, merge, Reading }
import ./search
import ./trees { Column, feature_changes, length, total_changes, Tree }

// Everyone's readings of one feature, for each specimen.
pub type Votes = List<List<Reading>>

pub data FoundTree { tree: Tree, changes: Int }

// A researcher's reading that the merge didn't adopt.
pub data Alternative { feature: Size, specimen: Size, reading: Reading }

// One of the trees that were found, and the changes that it needs under an alternative.
pub data Rival { position: Size, changes: Int }

// `changes` is what the reported tree needs under the alternative.
pub data Trial { alternative: Alternative, changes: Int, rival: Rival? }

pub fn Trial.is_important(self) -> Bool { @rival is not none }

// The first tree is the one that's reported.
pub data Analysis {
  columns: List<Column>,
  trees: List<FoundTree>,
  is_truncated: Bool,
  trials: List<Trial>,
}

// Whether a researcher gave this reading, and the merge didn't adopt it.
pub spec fn Alternative.is_disputed(self, votes: [Votes]) -> Bool {
  @feature < votes.size
    and @specimen < votes[@feature].size
    and votes[@feature][@specimen].has(@reading)
    and @reading != merge(votes[@feature][@specimen])
}

// Whether every disputed reading is tried once, and no other is.
pub spec fn tries_each_once(trials: [Trial], votes: [Votes]) -> Bool {
  (every trial in trials { trial.alternative.is_disputed(votes) })
    and (every alternative: Alternative {
      if alternative.is_disputed(votes) {
        any trial in trials { trial.alternative == alternative }
      }
    })
    and every j in 0..trials.size {
      every i in 0..j { trials[i].alternative != trials[j].alternative }
    }
}

// Whether the merged scores have a place for this reading.
spec fn Alternative.is_inside(self, columns: [Column]) -> Bool {
  @feature < columns.size and @specimen < columns[@feature].size
}

// The tree's minimum if this one reading replaces the merged one.
spec fn Alternative.length(self, tree: Tree, columns: [Column]) -> Int {
  if not @is_inside(columns) { return length(tree, columns) }
  length(tree, columns.with_item_at(@feature, columns[@feature].with_item_at(@specimen, @reading)))
}

// Whether its counts are exact, and its rival is another tree that the reading makes shorter.
spec fn Trial.is_sound(self, trees: [FoundTree], columns: [Column]) -> Bool {
  trees.size > 0
    and @changes == @alternative.length(trees[0].tree, columns)
    and if @rival is some(rival) {
      rival.position < trees.size
        and trees[rival.position].tree != trees[0].tree
        and rival.changes == @alternative.length(trees[rival.position].tree, columns)
        and rival.changes < @changes
    }
}

pub fn analyze(votes: [Votes], specimens: Size) -> Analysis {
  require specimens >= 2

  claim result.columns == votes.map(feature => feature.map(readings => merge(readings)))

  // Each tree's count is exact, and the reported tree is the shortest of those found.
  claim result.trees.size > 0
  claim every found in result.trees { found.changes == length(found.tree, result.columns) }
  claim every found in result.trees { result.trees[0].changes <= found.changes }

  claim tries_each_once(result.trials, votes)

  // A dispute is important only when its alternative favors a different tree among those found.
  claim every trial in result.trials { trial.is_sound(result.trees, result.columns) }

  columns = votes.map(feature => feature.map(readings => merge(readings)))
  candidates = search.search(columns, specimens)
  trees = rank(candidates.trees, columns, specimens)
  disputed = all_alternatives(votes)
  favorites = favorite_trees(disputed, trees, columns, specimens)

  var trials = List<Trial>()
  for i, alternative in disputed {
    invariant trials.size == i and every k in 0..i { trials[k].alternative == disputed[k] }

    trials.push(try_reading(alternative, favorites[i], trees, columns))
  }

  Analysis { columns, trees, is_truncated: candidates.is_truncated, trials }
}

fn rank(trees: [Tree], columns: [Column], specimens: Size) -> List<FoundTree> {
  require trees.size > 0
  claim result.size == trees.size
  claim every found in result { found.changes == length(found.tree, columns) }
  claim every found in result { result[0].changes <= found.changes }

  everyone = List.filled_by(specimens, i => Size(i))
  var ranked = List<FoundTree>()
  for tree in trees {
    if tree.specimens().sorted() != everyone { panic("the search lost or repeated a specimen") }
    ranked.push(FoundTree { tree, changes: total_changes(tree, columns) })
  }

  ranked.sort_by(found => found.changes)
  ranked
}

fn all_alternatives(votes: [Votes]) -> List<Alternative> {
  claim every alternative: Alternative { result.has(alternative) == alternative.is_disputed(votes) }
  claim every j in 0..result.size {
    every i in 0..j { result[i] != result[j] }
  }

  var all = List<Alternative>()
  for feature, column in votes {
    invariant every it: Alternative {
      all.has(it) == (it.feature < feature and it.is_disputed(votes))
    }

    invariant every j in 0..all.size {
      every i in 0..j { all[i] != all[j] }
    }

    for specimen, readings in column {
      invariant every it: Alternative {
        all.has(it)
          == ((it.feature < feature or (it.feature == feature and it.specimen < specimen))
            and it.is_disputed(votes))
      }

      invariant every j in 0..all.size {
        every i in 0..j { all[i] != all[j] }
      }

      all.append(alternatives(readings).map(reading => Alternative { feature, specimen, reading }))
    }
  }

  all
}

// Returns the position of the first of the shortest trees under each alternative. Counting every
// tree again for each would take hours on a large study, so this looks only at the specimen's own
// branch. It only proposes, and `try_reading` decides.
fn favorite_trees(
  disputed: [Alternative],
  trees: [FoundTree],
  columns: [Column],
  specimens: Size,
) -> List<Size> {
  tips = branches.profiles_of(columns, specimens)
  var favorites = List.filled(disputed.size, Size(0))
  var fewest = List.filled(disputed.size, Int.max_value())
  for position, found in trees {
    surroundings = Branches.of(found.tree, specimens).surroundings(tips)
    for i, alternative in disputed {
      Alternative { feature, specimen, reading } = alternative
      around = surroundings[specimen][feature]
      changes = found.changes
        - mismatch(around, tips[specimen][feature])
        + mismatch(around, reading.possible_states())
      if changes < fewest[i] { (favorites[i], fewest[i]) = (position, changes) }
    }
  }

  favorites
}

fn mismatch(a: u16, b: u16) -> Int {
  if a & b == 0 { 1 } else { 0 }
}

fn try_reading(
  alternative: Alternative,
  favorite: Size,
  trees: [FoundTree],
  columns: [Column],
) -> Trial {
  proved require every found in trees { found.changes == length(found.tree, columns) }
  claim result.alternative == alternative and result.is_sound(trees, columns)

  changes = recount(trees[0], alternative, columns)
  if favorite == 0 { return Trial { alternative, changes, rival: none } }
  rival = Rival { position: favorite, changes: recount(trees[favorite], alternative, columns) }
  if rival.changes >= changes { panic("the favorite isn't shorter than the reported tree") }
  Trial { alternative, changes, rival }
}

fn recount(found: FoundTree, alternative: Alternative, columns: [Column]) -> Int {
  proved require found.changes == length(found.tree, columns)
  claim result == alternative.length(found.tree, columns)

  merged = columns[alternative.feature]
  var reread = copy merged
  reread[alternative.specimen] = alternative.reading
  found.changes - feature_changes(found.tree, merged) + feature_changes(found.tree, reread)
}
