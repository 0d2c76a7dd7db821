// A slow, plain account of the consensus. It builds and counts each tree that a move makes, and
// shares no code with src/branches.stet.
import random
import ./samples { grafts, groups_in, random_columns }
import ./search { search }
import ./trees { total_changes, Tree }

const letters: List<Text> = ["A", "B", "C", "D", "E", "F", "G", "H", "I"]

// Cuts the branch between these parts, and each branch in `far`. Returns the two parts that each
// cut leaves, rooted at their cut ends.
fn cuts(near: Tree, far: Tree) -> List<(Tree, Tree)> {
  :fork(left, right) = far else return [(near, far)]
  [(near, far)] + cuts(:fork(near, right), left) + cuts(:fork(near, left), right)
}

fn every_cut(tree: Tree) -> List<(Tree, Tree)> {
  :fork(left, right) = tree else return []
  cuts(left, right) + cuts(right, left)
}

// It includes the tree itself, since a part may go back where it was.
fn one_move_from(tree: Tree) -> List<Tree> {
  every_cut(tree).flat_map(((a, b)) => grafts(a, b) + grafts(b, a))
}

// Returns the groups that the tree has when it's rooted beside A.
fn groups_of(tree: Tree) -> Set<List<u8>> {
  parts = every_cut(tree).map(((a, b)) => if a.specimens().has(0) { b } else { a })
  groups = (parts + [tree]).filter(part => part is :fork(_, _))
  Set.of(groups.map(part => part.specimens().map(i => letters[i][0]).sorted()))
}

test "a consensus has just the groups shared by the tied trees, their equals one move away, and the earlier trees that tie" (
  seed: u64,
) {
  var rng = random.new(seed)
  count = rng.between(2, letters.size)
  columns = random_columns(edit rng, count, rng.between(1, 12))

  // These are for scores that differ in one feature, so some of them tie and some are longer.
  earlier = search(columns[1..] + random_columns(edit rng, count, 1), count, room: 50).trees

  // With little room, many of the equally short trees aren't kept.
  kept = search(columns, count, earlier, room: rng.between(1, 4))
  found = kept.trees.map(tree => FoundTree { tree, changes: total_changes(tree, columns) })
  fewest = found[0].changes

  var shared = groups_of(found[0].tree)
  for tied in found.filter(it => it.changes == fewest) {
    for moved in one_move_from(tied.tree) {
      if total_changes(moved, columns) == fewest { shared.retain_all(groups_of(moved)) }
    }
  }

  for tree in earlier {
    if total_changes(tree, columns) == fewest { shared.retain_all(groups_of(tree)) }
  }

  analysis = Analysis { columns, trees: found, is_truncated: kept.is_truncated, trials: [] }
  text =
    newick.consensus(found[0].tree, consensus_groups(analysis, earlier, count), letters[..count])
  expect groups_in(text) == shared
}
