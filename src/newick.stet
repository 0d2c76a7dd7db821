// Writes trees in the Newick format, which tree viewers read.
import ./trees { Tree }

pub fn newick(tree: Tree, names: [Text]) -> Text { consensus([tree], names) }

// The strict consensus, which has only the groups that all of the trees have. They must be rooted
// beside the same specimen.
pub fn consensus(trees: [Tree], names: [Text]) -> Text {
  require trees.size > 0

  var shared = Set.of(groups(trees[0]))
  for tree in trees[1..] { shared = shared.intersection(Set.of(groups(tree))) }
  "{subtree(trees[0], shared, names)};"
}

// Returns the specimens below each fork.
fn groups(tree: Tree) -> List<List<Size>> {
  :fork(left, right) = tree else return []
  [tree.specimens().sorted()] + groups(left) + groups(right)
}

fn subtree(tree: Tree, shared: Set<List<Size>>, names: [Text]) -> Text {
  match tree {
    :tip(specimen) => label(names[specimen])
    :fork(left, right) => {
      members = "{subtree(left, shared, names)},{subtree(right, shared, names)}"
      if shared.has(tree.specimens().sorted()) { "({members})" } else { members }
    }
  }
}

// Even an underscore needs quotes, since without them it stands for a space.
fn label(name: Str) -> Text {
  if name.bytes.all(byte => byte.is_letter() or byte.is_digit()) { return name }
  "'{name.replace("'", "''")}'"
}

expect newick(:fork(:tip(0), :fork(:tip(2), :tip(1))), ["Dorudon", "O'Leary (a, b)", "UM_93"])
  == "(Dorudon,('UM_93','O''Leary (a, b)'));"

test "a consensus leaves unresolved what the trees disagree on" {
  first: Tree = :fork(:tip(0), :fork(:tip(1), :fork(:tip(2), :fork(:tip(3), :tip(4)))))
  second: Tree = :fork(:tip(0), :fork(:tip(1), :fork(:fork(:tip(2), :tip(4)), :tip(3))))
  expect consensus([first, second], ["A", "B", "C", "D", "E"]) == "(A,(B,(C,D,E)));"
}
