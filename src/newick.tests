import random
import ./samples { every_tree }

const letters: List<Text> = ["A", "B", "C", "D", "E", "F"]

// Returns the letters inside each pair of parentheses.
fn groups_in(text: Str) -> Set<List<u8>> {
  var opened = List<Size>(), found = Set<List<u8>>()
  for at, symbol in text.bytes {
    if symbol == '(' { opened.push(at) }
    if symbol == ')' {
      start = opened.pop() else panic("the parentheses match")
      found.add(text.bytes[start..at].filter(byte => byte.is_letter()).sorted())
    }
  }

  found
}

test "a consensus has just the groups that every tree has" (seed: u64) {
  var rng = random.new(seed)
  trees = rng.sample(every_tree(letters.size), rng.between(1, 4))
  each_one = trees.map(tree => groups_in(newick(tree, letters)))
  shared = each_one[0].filter(group => each_one.all(other => other.has(group)))
  expect groups_in(consensus(trees, letters)) == shared
  expect consensus([trees[0], trees[0]], letters) == newick(trees[0], letters)
}
