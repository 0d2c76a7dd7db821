// Writes trees in the Newick format, which tree viewers read.
import ./trees { Tree }

pub fn newick(tree: Tree, names: [Text]) -> Text { "{subtree(tree, names)};" }

fn subtree(tree: Tree, names: [Text]) -> Text {
  match tree {
    :tip(specimen) => label(names[specimen])
    :fork(left, right) => "({subtree(left, names)},{subtree(right, names)})"
  }
}

// Even an underscore needs quotes, since without them it stands for a space.
fn label(name: Str) -> Text {
  if name.bytes.all(byte => byte.is_letter() or byte.is_digit()) { return name }
  "'{name.replace("'", "''")}'"
}

expect newick(:fork(:tip(0), :fork(:tip(2), :tip(1))), ["Dorudon", "O'Leary (a, b)", "UM_93"])
  == "(Dorudon,('UM_93','O''Leary (a, b)'));"
