// Writes trees in the Newick format, which tree viewers read.
part proofs/newick

import ./quotes { in_quotes, quoted, quoted_reads_back, read_quoted, with_quotes_doubled }
import ./trees { Tree }

// A tree as a viewer reads it, with a name at each tip.
pub spec data Clade = named([u8]) | pair(Clade, Clade)

pub spec fn clade_of(tree: Tree, names: [Text]) -> Clade {
  match tree {
    :tip(specimen) => :named(if specimen < names.size { names[specimen].bytes } else { [] })
    :fork(left, right) => :pair(clade_of(left, names), clade_of(right, names))
  }
}

// Whether a viewer that's given this text shows this tree.
pub spec fn spells(text: [u8], tree: Tree, names: [Text]) -> Bool {
  read_clade(text) is some((clade, rest)) and clade == clade_of(tree, names) and rest == [';']
}

// These two read the format as its standard gives it, apart from the blanks, comments and branch
// lengths that aren't written here. Each also returns the text that's left.
spec fn read_clade(text: [u8]) -> (Clade, [u8])? {
  claim if result is some((_, rest)) { rest.size <= text.size }
  decreases text.size

  if text.first() != '(' {
    (name, rest) = if text.first() == '\'' { try read_quoted(text[1..]) } else { read_bare(text) }
    return (:named(name), rest)
  }

  (left, after_left) = try read_clade(text[1..])
  if after_left.first() != ',' { return none }
  (right, after_right) = try read_clade(after_left[1..])
  if after_right.first() != ')' { return none }
  (:pair(left, right), after_right[1..])
}

spec fn read_bare(text: [u8]) -> ([u8], [u8]) {
  claim result.1.size <= text.size

  byte = text.first() else return ([], text)
  if byte is ' ' | '(' | ')' | '[' | ']' | '\'' | ':' | ';' | ',' { return ([], text) }
  (name, rest) = read_bare(text[1..])
  ([if byte == '_' { ' ' } else { byte }] + name, rest)
}

pub fn newick(tree: Tree, names: [Text]) -> Text {
  claim spells(result.bytes, tree, names)

  proof clade_reads_back(clade_of(tree, names), [';'])
  "{branching(tree, names)};"
}

fn branching(tree: Tree, names: [Text]) -> Text {
  claim result.bytes == written(clade_of(tree, names))

  match tree {
    :tip(specimen) => label(names[specimen])
    :fork(left, right) => "({branching(left, names)},{branching(right, names)})"
  }
}

// Even an underscore needs quotes, since without them it stands for a space.
pub fn label(name: Str) -> Text {
  claim result.bytes == written(:named(name.bytes))

  if name.bytes.all(byte => byte.is_letter() or byte.is_digit()) { return name }
  quoted(name)
}

expect newick(:fork(:tip(0), :fork(:tip(2), :tip(1))), ["Dorudon", "O'Leary (a, b)", "UM_93"])
  == "(Dorudon,('UM_93','O''Leary (a, b)'));"
