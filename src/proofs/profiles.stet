// Why a specimen's surroundings give the exact cost of reading it in another way.
part of profiles

// The best states of all but this specimen, if what's outside the subtree has the states `above`.
pub spec fn states_around(tree: Tree, column: [Reading], specimen: Int, above: u16) -> u16 {
  :fork(left, right) = tree else return above
  if right.tips_for(specimen) > 0 {
    states_around(right, column, specimen, parent_states(best_states(left, column), above))
  } else {
    states_around(left, column, specimen, parent_states(best_states(right, column), above))
  }
}

pub proof fn rereading_costs(tree: Tree, column: [Reading], specimen: Size, reading: Reading) {
  require tree.tips_for(specimen) == 1, specimen < column.size

  spec around = states_around(tree, column, specimen, any_state)
  claim fewest(tree, column.with_item_at(specimen, reading))
    == fewest(tree, column)
      - mismatch(around, column[specimen].possible_states())
      + mismatch(around, reading.possible_states())

  rereading_below(tree, column, specimen, reading, any_state)
}

// The changes in a subtree, and on the branch that joins it to the rest.
spec fn fewest_below(tree: Tree, column: [Reading], above: u16) -> Int {
  fewest(tree, column) + mismatch(above, best_states(tree, column))
}

proof fn rereading_below(
  tree: Tree,
  column: [Reading],
  specimen: Size,
  reading: Reading,
  above: u16,
) {
  require tree.tips_for(specimen) == 1, specimen < column.size, above != 0

  spec around = states_around(tree, column, specimen, above)
  spec reread = column.with_item_at(specimen, reading)
  claim fewest_below(tree, reread, above) - mismatch(around, reading.possible_states())
    == fewest_below(tree, column, above) - mismatch(around, column[specimen].possible_states())

  if tree is :fork(left, right) {
    spec (near, far) = if right.tips_for(specimen) > 0 { (right, left) } else { (left, right) }
    others_are_unchanged(far, column, specimen, reading)
    rereading_below(near, column, specimen, reading, parent_states(best_states(far, column), above))
    joining_order(best_states(near, column), best_states(far, column), above)
    joining_order(best_states(near, reread), best_states(far, column), above)
  }
}

// Three subtrees that meet at a fork need as many changes there, whichever two are joined first.
proof fn joining_order(near: u16, far: u16, above: u16) {
  claim mismatch(near, far) + mismatch(above, parent_states(near, far))
    == mismatch(far, above) + mismatch(parent_states(far, above), near)
}

proof fn others_are_unchanged(tree: Tree, column: [Reading], specimen: Size, reading: Reading) {
  require tree.tips_for(specimen) == 0, specimen < column.size

  spec reread = column.with_item_at(specimen, reading)
  claim best_states(tree, reread) == best_states(tree, column)
  claim fewest(tree, reread) == fewest(tree, column)

  if tree is :fork(left, right) {
    others_are_unchanged(left, column, specimen, reading)
    others_are_unchanged(right, column, specimen, reading)
  }
}
