// Family trees, and the fewest evolutionary changes that one needs.
part proofs/trees

import ./readings { FeatureState, includes, max_states, Reading, States }

// A tip is a specimen's position in the study.
pub data Tree = tip(Size) | fork(Tree, Tree)

// The specimens below a fork, in the study's order.
pub type Group = List<Size>

// Returns the specimens from left to right.
pub fn Tree.specimens(self) -> List<Size> {
  claim every specimen: Size { result.count_of(specimen) == @tips_for(specimen) }

  match self {
    :tip(specimen) => [specimen]
    :fork(left, right) => left.specimens() + right.specimens()
  }
}

// Returns the specimens below each fork.
pub fn Tree.groups(self) -> List<Group> {
  claim every group in result { @has_group(group) }

  :fork(left, right) = self else return []
  [@specimens().sorted()] + left.groups() + right.groups()
}

// Whether one of its forks has just these specimens below it.
pub spec fn Tree.has_group(self, group: [Size]) -> Bool {
  :fork(left, right) = self else return false
  (every specimen: Size { group.count_of(specimen) == @tips_for(specimen) })
    or left.has_group(group)
    or right.has_group(group)
}

pub spec fn Tree.tips_for(self, specimen: Int) -> Int {
  claim result >= 0

  match self {
    :tip(own) => if own == specimen { 1 } else { 0 }
    :fork(left, right) => left.tips_for(specimen) + right.tips_for(specimen)
  }
}

// Whether it has each of the study's specimens once, and nothing else.
pub spec fn Tree.is_whole(self, specimens: Int) -> Bool {
  every specimen: Size {
    @tips_for(specimen) == if specimen < specimens { 1 } else { 0 }
  }
}

pub fn Tree.has_each_once(self, specimens: Size) -> Bool {
  claim if result { @is_whole(specimens) }

  everyone = List.filled_by(specimens, i => Size(i))
  prove every specimen: Size {
    everyone.count_of(specimen) == if specimen < specimens { 1 } else { 0 }
  }

  @specimens().sorted() == everyone
}

// One feature's reading for each specimen.
pub type Column = List<Reading>

// One way that a feature may have evolved: a state for each specimen and each ancestor.
pub spec data History = tip(FeatureState) | fork(FeatureState, History, History)

pub spec fn History.state(self) -> FeatureState {
  match self {
    :tip(state) | :fork(state, _, _) => state
  }
}

// The number of branches whose two ends have different states.
pub spec fn History.changes(self) -> Int {
  match self {
    :tip(_) => 0
    :fork(state, left, right) => left.changes()
      + right.changes()
      + (if left.state() == state { 0 } else { 1 })
      + (if right.state() == state { 0 } else { 1 })
  }
}

// Whether it has the tree's shape, and gives each specimen a state that its reading allows.
pub spec fn History.fits(self, tree: Tree, column: [Reading]) -> Bool {
  match (self, tree) {
    (:tip(state), :tip(specimen)) => specimen < column.size and column[specimen].allows(state)
    (:fork(_, left, right), :fork(left_tree, right_tree)) =>
      left.fits(left_tree, column) and right.fits(right_tree, column)
    else => false
  }
}

// Some history has this many changes, and none has fewer.
pub spec fn is_minimum(count: Int, tree: Tree, column: [Reading]) -> Bool {
  (any history: History { history.fits(tree, column) and history.changes() == count })
    and every history: History {
      if history.fits(tree, column) { history.changes() >= count }
    }
}

// Returns the exact minimum number of changes that one feature needs on this tree.
pub fn feature_changes(tree: Tree, column: [Reading]) -> Int {
  claim is_minimum(result, tree, column)
  claim result == fewest(tree, column)

  (_, count) = fitch(tree, column)
  proof fewest_is_minimum(tree, column)
  count
}

// Features evolve independently, so a tree's minimum is the sum of theirs.
pub spec fn length(tree: Tree, columns: [Column]) -> Int {
  columns.sum(column => fewest(tree, column))
}

pub fn total_changes(tree: Tree, columns: [Column]) -> Int {
  claim result == length(tree, columns)
  claim every column in columns { is_minimum(fewest(tree, column), tree, column) }

  var total = 0
  for column in columns { total += feature_changes(tree, column) }

  total
}

// So wherever a claim gives a whole tree's `length`, each feature's part is its exact minimum.
pub proof fn whole_trees_have_exact_counts(tree: Tree, column: [Reading]) {
  require tree.is_whole(column.size)
  claim is_minimum(fewest(tree, column), tree, column)

  scored_unless_beyond(tree, column)
  fewest_is_minimum(tree, column)
}

// A gap is never evidence against a tree. Had the feature been preserved, as "absent" or as
// anything else, the tree would need at least as many changes.
pub proof fn missing_costs_nothing(tree: Tree, column: [Reading], specimen: Size) {
  require is_scored(tree, column), specimen < column.size
  claim fewest(tree, column.with_item_at(specimen, :missing)) <= fewest(tree, column)

  spec gapped = column.with_item_at(specimen, :missing)
  spec history = shortest_history(tree, column, 0)
  one_is_that_short(tree, column, 0)
  fits_with_gap(history, tree, column, specimen)
  none_is_shorter(history, tree, gapped)
}

// Fitch's algorithm. Returns the states that the root can have in a history with the fewest
// changes, and that number of changes.
fn fitch(tree: Tree, column: [Reading]) -> (States, Int) {
  claim is_scored(tree, column)
  claim result.0 == best_states(tree, column) and result.1 == fewest(tree, column)

  match tree {
    :tip(specimen) => (column[specimen].possible_states(), 0)
    :fork(left, right) => {
      (left_states, left_count) = fitch(left, column)
      (right_states, right_count) = fitch(right, column)
      shared = left_states & right_states
      if shared != 0 {
        (shared, left_count + right_count)
      } else {
        (left_states | right_states, left_count + right_count + 1)
      }
    }
  }
}

// The best states for the parent of two subtrees, by Fitch's rule.
pub fn parent_states(a: u16, b: u16) -> u16 {
  if a & b != 0 { a & b } else { a | b }
}

// The changes that it takes to join two subtrees that have these best states.
pub fn mismatch(a: u16, b: u16) -> Int {
  if a & b == 0 { 1 } else { 0 }
}
