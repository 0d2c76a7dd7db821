// Why Fitch's algorithm gives the exact minimum.
part of trees

// Whether the column has a reading for each of the tree's specimens.
pub spec fn is_scored(tree: Tree, column: [Reading]) -> Bool {
  match tree {
    :tip(specimen) => specimen < column.size
    :fork(left, right) => is_scored(left, column) and is_scored(right, column)
  }
}

pub spec fn best_states(tree: Tree, column: [Reading]) -> u16 {
  claim result != 0

  match tree {
    :tip(specimen) => (column.get(specimen) else :missing).possible_states()
    :fork(left, right) => {
      (a, b) = (best_states(left, column), best_states(right, column))
      if a & b != 0 { a & b } else { a | b }
    }
  }
}

pub spec fn fewest(tree: Tree, column: [Reading]) -> Int {
  claim result >= 0

  match tree {
    :tip(_) => 0
    :fork(left, right) => fewest(left, column)
      + fewest(right, column)
      + (if best_states(left, column) & best_states(right, column) != 0 { 0 } else { 1 })
  }
}

// No history has fewer changes, and one whose root isn't in the best states has more.
proof fn none_is_shorter(history: History, tree: Tree, column: [Reading]) {
  require history.fits(tree, column)
  claim history.changes()
    >= fewest(tree, column)
      + (if includes(best_states(tree, column), history.state()) { 0 } else { 1 })

  if history is :fork(_, left, right) and tree is :fork(left_tree, right_tree) {
    none_is_shorter(left, left_tree, column)
    none_is_shorter(right, right_tree, column)
  }
}

spec fn first_state(states: u16) -> FeatureState {
  claim if states != 0 { includes(states, result) }

  if states == 0 { 0 } else { states.trailing_zeros() }
}

// A history with the fewest changes. Each animal keeps its parent's state if that's among its best.
spec fn shortest_history(tree: Tree, column: [Reading], inherited: FeatureState) -> History {
  best = best_states(tree, column)
  state = if includes(best, inherited) { inherited } else { first_state(best) }
  match tree {
    :tip(_) => :tip(state)
    :fork(left, right) =>
      :fork(state, shortest_history(left, column, state), shortest_history(right, column, state))
  }
}

proof fn one_is_that_short(tree: Tree, column: [Reading], inherited: FeatureState) {
  require is_scored(tree, column)

  spec history = shortest_history(tree, column, inherited)
  claim history.fits(tree, column) and history.changes() == fewest(tree, column)
  claim includes(best_states(tree, column), history.state())
  claim if includes(best_states(tree, column), inherited) { history.state() == inherited }

  if tree is :fork(left, right) {
    one_is_that_short(left, column, history.state())
    one_is_that_short(right, column, history.state())
  }
}

pub proof fn fewest_is_minimum(tree: Tree, column: [Reading]) {
  require is_scored(tree, column)
  claim is_minimum(fewest(tree, column), tree, column)

  one_is_that_short(tree, column, 0)
  prove every history: History {
    if history.fits(tree, column) { history.changes() >= fewest(tree, column) }
  } by {
    none_is_shorter(history, tree, column)
  }
}

proof fn fits_with_gap(history: History, tree: Tree, column: [Reading], specimen: Size) {
  require history.fits(tree, column), specimen < column.size
  claim history.fits(tree, column.with_item_at(specimen, :missing))

  if history is :fork(_, left, right) and tree is :fork(left_tree, right_tree) {
    fits_with_gap(left, left_tree, column, specimen)
    fits_with_gap(right, right_tree, column, specimen)
  }
}

proof fn scored_unless_beyond(tree: Tree, column: [Reading]) {
  require every specimen: Size { specimen < column.size or tree.tips_for(specimen) == 0 }
  claim is_scored(tree, column)

  match tree {
    :tip(specimen) => prove tree.tips_for(specimen) == 1
    :fork(left, right) => {
      scored_unless_beyond(left, column)
      scored_unless_beyond(right, column)
    }
  }
}
