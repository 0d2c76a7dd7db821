// Why a tree's text reads back as that tree, whatever its specimens are called.
part of newick

spec fn written(clade: Clade) -> [u8] {
  match clade {
    :named(name) => if is_plain(name) { name } else { in_quotes(name) }
    :pair(left, right) => ['('] + written(left) + [','] + written(right) + [')']
  }
}

spec fn is_plain(name: [u8]) -> Bool {
  every byte in name { byte.is_letter() or byte.is_digit() }
}

spec fn ends_a_clade(rest: [u8]) -> Bool { rest.first() is some(',' | ')' | ';') }

proof fn clade_reads_back(clade: Clade, rest: [u8]) {
  require ends_a_clade(rest)
  claim read_clade(written(clade) + rest) == some((clade, rest))

  match clade {
    :named(name) => if is_plain(name) {
      bare_reads_back(name, rest)
    } else {
      quoted_reads_back(name, rest)
      prove (written(clade) + rest)[1..] == with_quotes_doubled(name) + ['\''] + rest
    }
    :pair(left, right) => {
      spec after_right = [')'] + rest
      spec after_left = [','] + written(right) + after_right
      clade_reads_back(left, after_left)
      clade_reads_back(right, after_right)
    }
  }
}

proof fn bare_reads_back(name: [u8], rest: [u8]) {
  require is_plain(name), ends_a_clade(rest)
  claim read_bare(name + rest) == (name, rest)

  if name.size > 0 { bare_reads_back(name[1..], rest) }
}
