// Features, scores and trees for the other tests.
import json { Json }
import random
import ./readings { Reading, States }
import ./trees { Column, Tree }

// A feature as a client sends it. Unlike the server's own type, it can be one that's refused.
pub data Feature is Json { name: Text, bone: Text, states: List<Text> = ["absent", "present"] }

// Each text is one feature, with a character for each specimen: its state, or ? if it's missing.
pub fn columns_of(features: [Str]) -> List<Column> {
  features.map(text => text.bytes.map(symbol => reading_of(symbol)))
}

pub fn reading_of(symbol: u8) -> Reading {
  if symbol == '?' { :missing } else { :seen(readings.only(symbol - '0')) }
}

// Has three states, and is sometimes missing or uncertain.
pub fn random_reading(edit rng: random.Rng) -> Reading {
  match rng.below(6) {
    0 => :missing
    1 => :seen(States(u16(rng.between(1, 7))))
    else => :seen(readings.only(rng.below(3)))
  }
}

pub fn random_columns(edit rng: random.Rng, specimens: Size, features: Size) -> List<Column> {
  List.filled_by(features, _ => List.filled_by(specimens, _ => random_reading(edit rng)))
}

pub fn random_tree(edit rng: random.Rng, specimens: Size) -> Tree {
  var parts = List.filled_by(specimens, specimen => Tree.tip(specimen))
  while parts.size > 1 {
    left = parts.swap_remove(rng.below(parts.size))
    right = parts.swap_remove(rng.below(parts.size))
    parts.push(:fork(left, right))
  }

  parts[0]
}

// Returns every tree of these specimens, rooted beside the first.
pub fn every_tree(specimens: Size) -> List<Tree> {
  var subtrees: List<Tree> = [:tip(1)]
  for specimen in 2..specimens {
    subtrees = subtrees.flat_map(tree => grafts(:tip(specimen), tree))
  }

  subtrees.map(tree => Tree.fork(:tip(0), tree))
}

// Returns the tree with `part` joined to each of its branches in turn, and to its root.
pub fn grafts(part: Tree, tree: Tree) -> List<Tree> {
  var grown: List<Tree> = [:fork(tree, part)]
  if tree is :fork(left, right) {
    for changed in grafts(part, left) { grown.push(:fork(changed, right)) }
    for changed in grafts(part, right) { grown.push(:fork(left, changed)) }
  }

  grown
}

// Returns the letters inside each pair of parentheses.
pub fn groups_in(text: Str) -> Set<List<u8>> {
  var opened = List<Size>(), found = Set<List<u8>>()
  for at, symbol in text.bytes {
    if symbol == '(' { opened.push(at) }
    if symbol == ')' {
      start = opened.pop() else panic("the parentheses match")
      found.add(text.bytes[start..at].filter(byte => byte.is_letter()).sorted())
    }
  }

  found
}
