import random
import ./samples { every_tree, groups_in }

const letters: List<Text> = ["A", "B", "C", "D", "E", "F"]

fn consensus_of(all: [Tree], names: [Text]) -> Text {
  consensus(all[0], trees.shared_groups(all), names)
}

test "a consensus has just the groups that every tree has" (seed: u64) {
  var rng = random.new(seed)
  trees = rng.sample(every_tree(letters.size), rng.between(1, 4))
  each_one = trees.map(tree => groups_in(newick(tree, letters)))
  shared = each_one[0].filter(group => each_one.all(other => other.has(group)))
  expect groups_in(consensus_of(trees, letters)) == shared
  expect consensus_of([trees[0], trees[0]], letters) == newick(trees[0], letters)
}

const awkward: List<Text> = ["'", "''", "O'Leary (a, b);", "UM_93", "A", "'A'", "),(", "Ætiocetus"]

test "two consensuses differ by the same groups, whatever the specimens are called" (seed: u64) {
  var rng = random.new(seed)
  names = rng.sample(awkward, letters.size)
  all = every_tree(letters.size)
  (shown, other) = (rng.sample(all, rng.between(1, 2)), rng.sample(all, rng.between(1, 2)))
  expected = groups_in(consensus_of(shown, letters))
    .difference(groups_in(consensus_of(other, letters)))
    .map(group => group.map(letter => Size(letter - 'A')))
  found = groups_only_in(consensus_of(shown, names), consensus_of(other, names), names)
  expect found.sorted() == expected.sorted()
}

test "smaller groups come first, and then the one with the earlier specimen" {
  expect groups_only_in("(A,((F,(E,C)),(D,B)));", "(A,(B,C,D,E,F));", letters)
    == [[1, 3], [2, 4], [2, 4, 5]]
  expect groups_only_in("(A,((F,E),(D,C,B)));", "(A,(B,C,D,E,F));", letters) == [[4, 5], [1, 2, 3]]
}
