import random
import ./samples { columns_of, random_columns, random_tree }

fn two_pairs() -> Tree { :fork(:fork(:tip(0), :tip(1)), :fork(:tip(2), :tip(3))) }

fn changes_for(feature: Str) -> Int { total_changes(two_pairs(), columns_of([feature])) }

test "a state that relatives share evolved once" {
  expect changes_for("0000") == 0
  expect changes_for("0011") == 1
  expect changes_for("0101") == 2
  expect changes_for("0123") == 3
  expect total_changes(two_pairs(), columns_of(["0011", "0101"])) == 3
}

test "a missing feature isn't counted as absent" {
  expect changes_for("1?1?") == 0
  expect changes_for("1010") == 2
  expect changes_for("????") == 0
}

test "an uncertain reading is whichever of its states fits best" {
  expect feature_changes(two_pairs(), [:seen(0b001), :seen(0b011), :seen(0b001), :seen(0b101)]) == 0
  expect feature_changes(two_pairs(), [:seen(0b001), :seen(0b110), :seen(0b001), :seen(0b001)]) == 1
}

// Tries each of three states at every node below a parent that has the given one.
fn cheapest_below(parent: Int, tree: Tree, column: [Reading]) -> Int {
  var costs = List<Int>()
  for state in 0..3 {
    step = if state == parent { 0 } else { 1 }
    match tree {
      :tip(specimen) => match column[specimen] {
        :missing => costs.push(step)
        :seen(bits) => if bits / 2.pow(state) % 2 == 1 { costs.push(step) }
      }
      :fork(left, right) => costs.push(
        step + cheapest_below(state, left, column) + cheapest_below(state, right, column)
      )
    }
  }

  costs.min() else panic("a reading allows some state")
}

test "the count agrees with trying every state of every ancestor" (seed: u64) {
  var rng = random.new(seed)
  specimens = rng.between(1, 6)
  tree = random_tree(edit rng, specimens)
  for column in random_columns(edit rng, specimens, 3) {
    expect feature_changes(tree, column)
      == [0, 1, 2].map(root => cheapest_below(root, tree, column)).min()
  }
}

test "a tree that lost, repeated or gained a specimen isn't whole" {
  expect two_pairs().has_each_once(4)
  expect not two_pairs().has_each_once(3) and not two_pairs().has_each_once(5)
  expect not Tree.fork(:tip(0), :fork(:tip(1), :tip(1))).has_each_once(3)
}
