// What the claims about an analysis mean.
part of analysis

// All that's promised of an analysis of these scores, apart from `rules_out`, which old ones lack.
pub spec fn Analysis.is_of(self, votes: [Votes], specimens: Int) -> Bool {
  @columns == votes.map(feature => feature.map(readings => merge(readings)))
    // Each tree's count is exact, and the reported tree is the shortest of those found.
    and @trees.size > 0
    and (every found in @trees {
      found.tree.is_whole(specimens)
        and found.changes == length(found.tree, @columns)
        and @trees[0].changes <= found.changes
    })
    and tries_each_once(@trials, votes)
    // A dispute is important exactly when its alternative favors a different tree among those
    // found.
    and every trial in @trials {
      trial.is_sound(@trees, @columns) and trial.overlooks_none(@trees, @columns)
    }
}

// Whether the reported tree needs no more changes than this one, under the analysis's scores.
pub spec fn Analysis.is_as_short_as(self, tree: Tree) -> Bool {
  @trees.size > 0 and length(@trees[0].tree, @columns) <= length(tree, @columns)
}

// Whether every disputed reading is tried once, and no other is.
pub spec fn tries_each_once(trials: [Trial], votes: [Votes]) -> Bool {
  (every trial in trials { trial.alternative.is_disputed(votes) })
    and (every alternative: Alternative {
      if alternative.is_disputed(votes) {
        any trial in trials { trial.alternative == alternative }
      }
    })
    and every j in 0..trials.size {
      every i in 0..j { trials[i].alternative != trials[j].alternative }
    }
}

// Whether a researcher gave this reading, and the merge didn't adopt it.
pub spec fn Alternative.is_disputed(self, votes: [Votes]) -> Bool {
  @feature < votes.size
    and @specimen < votes[@feature].size
    and votes[@feature][@specimen].has(@reading)
    and @reading != merge(votes[@feature][@specimen])
}

// Whether its counts are exact, and its rival is another tree that the reading makes shorter.
pub spec fn Trial.is_sound(self, trees: [FoundTree], columns: [Column]) -> Bool {
  trees.size > 0
    and @changes == @alternative.length(trees[0].tree, columns)
    and if @rival is some(rival) {
      rival.position < trees.size
        and trees[rival.position].tree != trees[0].tree
        and rival.changes == @alternative.length(trees[rival.position].tree, columns)
        and rival.changes < @changes
    }
}

// Whether no tree that was found does better under the reading than its rival, or than the reported
// tree if it has none.
pub spec fn Trial.overlooks_none(self, trees: [FoundTree], columns: [Column]) -> Bool {
  every found in trees {
    @alternative.length(found.tree, columns) >= (@rival?.changes else @changes)
  }
}

// Whether under this reading the tree at `position` needs `changes`, and none of the others fewer.
spec fn Alternative.is_shortest_on(
  self,
  position: Size,
  changes: Int,
  trees: [FoundTree],
  columns: [Column],
) -> Bool {
  position < trees.size
    and changes == @length(trees[position].tree, columns)
    and every found in trees { changes <= @length(found.tree, columns) }
}

// The tree's minimum if this one reading replaces the merged one.
pub spec fn Alternative.length(self, tree: Tree, columns: [Column]) -> Int {
  if not @is_inside(columns) { return length(tree, columns) }
  length(tree, columns.with_item_at(@feature, columns[@feature].with_item_at(@specimen, @reading)))
}

// Whether the merged scores have a place for this reading.
spec fn Alternative.is_inside(self, columns: [Column]) -> Bool {
  @feature < columns.size and @specimen < columns[@feature].size
}

// Whether each trial says just how many tied trees its reading rules out.
pub spec fn count_the_ruled_out(trials: [Trial], trees: [FoundTree], columns: [Column]) -> Bool {
  every trial in trials {
    trial.rules_out is some(count)
      and count == trees.count(tied => trial.alternative.rules_out(tied, trees, columns))
  }
}

// Whether `tied` is one of the shortest trees found, and under this reading another is shorter.
spec fn Alternative.rules_out(
  self,
  tied: FoundTree,
  trees: [FoundTree],
  columns: [Column],
) -> Bool {
  (every found in trees { tied.changes <= found.changes })
    and any found in trees { @length(found.tree, columns) < @length(tied.tree, columns) }
}

pub spec fn Alternative.rules_out_any(self, found: Analysis) -> Bool {
  any tied in found.trees { @rules_out(tied, found.trees, found.columns) }
}

// Whether this many disputes have a reading that favors another tree, however many each has.
pub spec fn is_important_count(count: Int, trials: [Trial]) -> Bool {
  any disputes: Set<(Size, Size)> {
    disputes.size == count and every dispute: (Size, Size) {
      disputes.has(dispute) == any trial in trials {
        trial.is_about(dispute.0, dispute.1) and trial.rival is not none
      }
    }
  }
}

pub spec fn Trial.is_about(self, specimen: Int, feature: Int) -> Bool {
  @alternative.specimen == specimen and @alternative.feature == feature
}
