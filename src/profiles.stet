// The states of all the features at once, at one place in a tree.
part proofs/profiles

import ./readings { Reading }
import ./trees { best_states, Column, fewest, length, mismatch, parent_states, Tree }

// The possible states of every feature. Loops over these are vectorized.
pub type Profile = List<u16>

// Nothing above the root limits its state.
pub const any_state: u16 = 0xffff

// Whether `tips` has each specimen's possible states in these columns.
pub spec fn are_profiles_of(tips: [Profile], columns: [Column]) -> Bool {
  every specimen, tip in tips {
    tip.size == columns.size and every feature, column in columns {
      specimen < column.size and tip[feature] == column[specimen].possible_states()
    }
  }
}

// Returns a profile for each specimen.
pub fn profiles_of(columns: [Column], specimens: Size) -> List<Profile> {
  claim result.size == specimens and are_profiles_of(result, columns)

  List.filled_by(specimens, specimen => columns.map(column => column[specimen].possible_states()))
}

fn join(a: [u16], b: [u16]) -> Profile {
  require a.size == b.size
  claim result.size == a.size
  claim every i in 0..a.size { result[i] == parent_states(a[i], b[i]) }

  List.filled_by(a.size, i => parent_states(a[i], b[i]))
}

// Returns for each specimen the best states of all the rest of the tree. A feature of the specimen
// adds a change exactly if it has none of those, as `rereading_costs` proves.
pub fn surroundings(tree: Tree, tips: [Profile], columns: [Column]) -> List<Profile> {
  proved require are_profiles_of(tips, columns) and tree.is_whole(tips.size)
  claim result.size == tips.size
  claim every specimen, profile in result {
    profile.size == columns.size and every feature, column in columns {
      profile[feature] == states_around(tree, column, specimen, any_state)
    }
  }

  var found = List.filled<Profile>(tips.size, [])
  surround(tree, List.filled(columns.size, any_state), tips, proof_only(columns), edit found)
  found
}

// Sets the surroundings of this subtree's specimens. `above` is for all that's outside it.
fn surround(
  tree: Tree,
  above: [u16],
  tips: [Profile],
  columns: ProofOnly<List<Column>>,
  edit found: List<Profile>,
) {
  proved require are_profiles_of(tips, columns) and above.size == columns.size
  claim found.size == (old found).size
  claim every specimen, profile in found {
    if tree.tips_for(specimen) == 0 {
      profile == (old found)[specimen]
    } else {
      profile.size == columns.size and every feature, column in columns {
        profile[feature] == states_around(tree, column, specimen, above[feature])
      }
    }
  }

  match tree {
    :tip(specimen) => found[specimen] = above
    :fork(left, right) => {
      surround(left, join(best_profile(right, tips, columns), above), tips, columns, edit found)
      surround(right, join(best_profile(left, tips, columns), above), tips, columns, edit found)
    }
  }
}

fn best_profile(tree: Tree, tips: [Profile], columns: ProofOnly<List<Column>>) -> Profile {
  proved require are_profiles_of(tips, columns)
  claim result.size == columns.size
  claim every feature, column in columns { result[feature] == best_states(tree, column) }

  match tree {
    :tip(specimen) => tips[specimen]
    :fork(left, right) =>
      join(best_profile(left, tips, columns), best_profile(right, tips, columns))
  }
}

// Returns the same as `trees.total_changes`, but counts all the features at once. That's many times
// quicker, for when there are thousands of trees to count.
pub fn changes_on(tree: Tree, tips: [Profile], columns: [Column]) -> Int {
  proved require are_profiles_of(tips, columns)
  claim result == length(tree, columns)

  changes_by_feature(tree, tips, columns).sum()
}

pub fn changes_by_feature(tree: Tree, tips: [Profile], columns: [Column]) -> List<Int> {
  proved require are_profiles_of(tips, columns)
  claim result.size == columns.size
  claim every feature, column in columns { result[feature] == fewest(tree, column) }

  var counts = List.filled(columns.size, 0)
  _ = add_changes(tree, tips, proof_only(columns), edit counts)
  counts
}

// Adds each feature's changes in this subtree to its count, and returns the subtree's best states.
fn add_changes(
  tree: Tree,
  tips: [Profile],
  columns: ProofOnly<List<Column>>,
  edit counts: List<Int>,
) -> Profile {
  proved require are_profiles_of(tips, columns) and counts.size == columns.size
  claim result.size == columns.size and counts.size == columns.size
  claim every feature, column in columns {
    result[feature] == best_states(tree, column)
      and counts[feature] == (old counts)[feature] + fewest(tree, column)
  }

  match tree {
    :tip(specimen) => tips[specimen]
    :fork(left, right) => {
      a = add_changes(left, tips, columns, edit counts)
      b = add_changes(right, tips, columns, edit counts)
      for feature in 0..counts.size { counts[feature] += mismatch(a[feature], b[feature]) }
      join(a, b)
    }
  }
}
