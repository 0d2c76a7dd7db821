// A result's consensus: which groups it shows, how it's written, and how two of them differ.
import ./analysis { Analysis }
import ./branches { Branches }
import ./newick { label }
import ./profiles { changes_on, profiles_of }
import ./trees { Group, length, Tree }

// Whether the tied trees all have these groups, and so does each earlier tree that ties with them.
pub spec fn are_shared(groups: Set<Group>, found: Analysis, earlier: [Tree]) -> Bool {
  found.trees.size > 0 and every group in groups {
    (every it in found.trees {
      it.changes != found.trees[0].changes or it.tree.has_group(group)
    })
      and every tree in earlier {
        length(tree, found.columns) != found.trees[0].changes or tree.has_group(group)
      }
  }
}

// The search may have had no room for some equally short trees, so those one move away count too,
// and so do those in earlier results.
pub fn groups_to_show(found: Analysis, earlier: [Tree], specimens: Size) -> Set<Group> {
  claim are_shared(result, found, earlier)

  fewest = found.trees[0].changes
  tied = found.trees.filter(it => it.changes == fewest).map(it => it.tree)
  tips = profiles_of(found.columns, specimens)
  var weak = Set<Group>()
  for tree in tied { weak.extend(Branches.of(tree, specimens).weak_groups(tips)) }

  var tied_earlier = List<Tree>()
  for at, tree in earlier {
    invariant every done in earlier[..at] {
      length(done, found.columns) != fewest or tied_earlier.has(done)
    }

    if changes_on(tree, tips, found.columns) == fewest { tied_earlier.push(tree) }
  }

  shared_groups(tied + tied_earlier).difference(weak)
}

// Returns the groups that all of the trees have. They must be rooted beside the same specimen.
pub fn shared_groups(trees: [Tree]) -> Set<Group> {
  require trees.size > 0
  claim every group in result {
    every tree in trees { tree.has_group(group) }
  }

  var shared = Set.of(trees[0].groups())
  for tree in trees[1..] { shared = shared.intersection(Set.of(tree.groups())) }
  shared
}

// Writes the tree in the Newick format, with just these of its groups.
pub fn written(tree: Tree, groups: Set<Group>, names: [Text]) -> Text {
  "{subtree(tree, groups, names)};"
}

fn subtree(tree: Tree, shared: Set<Group>, names: [Text]) -> Text {
  match tree {
    :tip(specimen) => label(names[specimen])
    :fork(left, right) => {
      members = "{subtree(left, shared, names)},{subtree(right, shared, names)}"
      if shared.has(tree.specimens().sorted()) { "({members})" } else { members }
    }
  }
}

// Returns the groups that the consensus `shown` has and `other` lacks. Smaller ones come first, and
// then the one with the earlier specimen where they first differ.
pub fn groups_only_in(shown: Str, other: Str, names: [Text]) -> List<Group> {
  read_groups(shown, names)
    .difference(read_groups(other, names))
    .keys()
    .sorted_by(group => (group.size, group))
}

// Reads the text that `written` gave. An old result's groups can't be worked out again from its
// trees, since the rule for them has changed.
fn read_groups(text: Str, names: [Text]) -> Set<Group> {
  labels = names.map(name => label(name))
  var found = Set<Group>(), tips = List<Size>(), opened = List<Size>()
  var start = 0, is_quoted = false
  for at, byte in text.bytes {
    // A quote inside a name is doubled, so it closes and opens again.
    if byte == '\'' { is_quoted = not is_quoted }
    if is_quoted or byte is not '(' | ',' | ')' { continue }
    if start < at {
      tips.push(labels.find_where(it => it == text[start..at]) else panic("a tip is a specimen"))
    }

    start = at + 1
    if byte == '(' { opened.push(tips.size) }
    if byte == ')' {
      first = opened.pop() else panic("the parentheses match")
      found.add(tips[first..].sorted())
    }
  }

  found
}
