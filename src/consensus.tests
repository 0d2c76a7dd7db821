import random
import ./analysis { FoundTree }
import ./newick { newick }
import ./samples { every_tree, grafts, groups_in, random_columns }
import ./search { search }
import ./trees { total_changes }

const letters: List<Text> = ["A", "B", "C", "D", "E", "F", "G", "H", "I"]

// Cuts the branch between these parts, and each branch in `far`. Returns the two parts that each
// cut leaves, rooted at their cut ends.
fn cuts(near: Tree, far: Tree) -> List<(Tree, Tree)> {
  :fork(left, right) = far else return [(near, far)]
  [(near, far)] + cuts(:fork(near, right), left) + cuts(:fork(near, left), right)
}

fn every_cut(tree: Tree) -> List<(Tree, Tree)> {
  :fork(left, right) = tree else return []
  cuts(left, right) + cuts(right, left)
}

// It builds each tree that a move makes, and shares no code with src/branches.stet. It includes the
// tree itself, since a part may go back where it was.
fn one_move_from(tree: Tree) -> List<Tree> {
  every_cut(tree).flat_map(((a, b)) => grafts(a, b) + grafts(b, a))
}

// Returns the groups that the tree has when it's rooted beside A.
fn groups_of(tree: Tree) -> Set<List<u8>> {
  parts = every_cut(tree).map(((a, b)) => if a.specimens().has(0) { b } else { a })
  groups = (parts + [tree]).filter(part => part is :fork(_, _))
  Set.of(groups.map(part => part.specimens().map(i => letters[i][0]).sorted()))
}

test "a consensus has just the groups shared by the tied trees, their equals one move away, and the earlier trees that tie" (
  seed: u64,
) {
  var rng = random.new(seed)
  count = rng.between(2, letters.size)
  columns = random_columns(edit rng, count, rng.between(1, 12))

  // These are for scores that differ in one feature, so some of them tie and some are longer.
  earlier = search(columns[1..] + random_columns(edit rng, count, 1), count, room: 50).trees

  // With little room, many of the equally short trees aren't kept.
  kept = search(columns, count, earlier, room: rng.between(1, 4))
  found = kept.trees.map(tree => FoundTree { tree, changes: total_changes(tree, columns) })
  fewest = found[0].changes

  var shared = groups_of(found[0].tree)
  for tied in found.filter(it => it.changes == fewest) {
    for moved in one_move_from(tied.tree) {
      if total_changes(moved, columns) == fewest { shared.retain_all(groups_of(moved)) }
    }
  }

  for tree in earlier {
    if total_changes(tree, columns) == fewest { shared.retain_all(groups_of(tree)) }
  }

  analysis = Analysis { columns, trees: found, is_truncated: kept.is_truncated, trials: [] }
  text = written(found[0].tree, groups_to_show(analysis, earlier, count), letters[..count])
  expect groups_in(text) == shared
}

test "a consensus leaves unresolved what the trees disagree on" {
  first: Tree = :fork(:tip(0), :fork(:tip(1), :fork(:tip(2), :fork(:tip(3), :tip(4)))))
  second: Tree = :fork(:tip(0), :fork(:tip(1), :fork(:fork(:tip(2), :tip(4)), :tip(3))))
  expect written(first, shared_groups([first, second]), ["A", "B", "C", "D", "E"])
    == "(A,(B,(C,D,E)));"
}

const six_letters: List<Text> = letters[..6]

fn consensus_of(all: [Tree], names: [Text]) -> Text { written(all[0], shared_groups(all), names) }

test "a consensus has just the groups that every tree has" (seed: u64) {
  var rng = random.new(seed)
  trees = rng.sample(every_tree(six_letters.size), rng.between(1, 4))
  each_one = trees.map(tree => groups_in(newick(tree, six_letters)))
  shared = each_one[0].filter(group => each_one.all(other => other.has(group)))
  expect groups_in(consensus_of(trees, six_letters)) == shared
  expect consensus_of([trees[0], trees[0]], six_letters) == newick(trees[0], six_letters)
}

const awkward: List<Text> = ["'", "''", "O'Leary (a, b);", "UM_93", "A", "'A'", "),(", "Ætiocetus"]

test "two consensuses differ by the same groups, whatever the specimens are called" (seed: u64) {
  var rng = random.new(seed)
  names = rng.sample(awkward, six_letters.size)
  all = every_tree(six_letters.size)
  (shown, other) = (rng.sample(all, rng.between(1, 2)), rng.sample(all, rng.between(1, 2)))
  expected = groups_in(consensus_of(shown, six_letters))
    .difference(groups_in(consensus_of(other, six_letters)))
    .map(group => group.map(letter => Size(letter - 'A')))
  found = groups_only_in(consensus_of(shown, names), consensus_of(other, names), names)
  expect found.sorted() == expected.sorted()
}

test "smaller groups come first, and then the one with the earlier specimen" {
  expect groups_only_in("(A,((F,(E,C)),(D,B)));", "(A,(B,C,D,E,F));", six_letters)
    == [[1, 3], [2, 4], [2, 4, 5]]
  expect groups_only_in("(A,((F,E),(D,C,B)));", "(A,(B,C,D,E,F));", six_letters)
    == [[4, 5], [1, 2, 3]]
}
