import random
import ./samples { every_tree, groups_in }

const letters: List<Text> = ["A", "B", "C", "D", "E", "F"]

test "a consensus has just the groups that every tree has" (seed: u64) {
  var rng = random.new(seed)
  trees = rng.sample(every_tree(letters.size), rng.between(1, 4))
  each_one = trees.map(tree => groups_in(newick(tree, letters)))
  shared = each_one[0].filter(group => each_one.all(other => other.has(group)))
  expect groups_in(consensus(trees, Set(), letters)) == shared
  expect consensus([trees[0], trees[0]], Set(), letters) == newick(trees[0], letters)
}
