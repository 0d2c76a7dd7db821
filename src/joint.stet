// Disputes that only matter together: one researcher's readings of a feature that rule out a tied
// tree, though none of them does alone.
part proofs/joint

import ./agreements { Agreements, are_settled, Dispute }
import ./analysis { Alternative, Analysis, count_the_ruled_out, Votes }
import ./notebooks { are_votes_of, Notebook, reading_in }
import ./profiles { changes_by_feature, profiles_of }
import ./readings { Reading }
import ./sheets { Sheet }
import ./trees { Column, length, Tree }

// A feature, and the specimens in any of its joint disputes, in the study's order.
pub data JointDispute { feature: Size, specimens: List<Size> }

// The feature's merged scores, with this researcher's in their place unless they're agreed.
spec fn own_column(
  notebook: [Sheet?],
  agreed: Agreements,
  merged: [Reading],
  feature: Size,
) -> [Reading] {
  claim result.size == merged.size

  range_list(0, merged.size).map(specimen => {
    if Size.of(specimen) is some(at)
        and reading_in(notebook, feature, specimen) is some(reading)
        and not agreed.has(Dispute { specimen: at, feature }) {
      reading
    } else {
      merged[specimen]
    }
  })
}

// The tree's minimum if these readings of one feature replace the merged ones.
spec fn length_with(tree: Tree, columns: [Column], feature: Size, own: [Reading]) -> Int {
  if feature >= columns.size { return length(tree, columns) }
  length(tree, columns) - trees.fewest(tree, columns[feature]) + trees.fewest(tree, own)
}

// Whether under these readings one of the shortest trees found needs more changes than another tree
// found.
spec fn rule_out_a_tree(own: [Reading], feature: Size, found: Analysis) -> Bool {
  any tied in found.trees {
    (every other in found.trees { tied.changes <= other.changes }) and any other in found.trees {
      length_with(other.tree, found.columns, feature, own)
        < length_with(tied.tree, found.columns, feature, own)
    }
  }
}

// Whether this researcher's readings of the feature are a joint dispute, and differ at this
// specimen.
spec fn is_in_joint_dispute(
  notebook: [Sheet?],
  agreed: Agreements,
  found: Analysis,
  feature: Size,
  specimen: Size,
) -> Bool {
  opaque

  claim if result {
    feature < found.columns.size and specimen < found.columns[feature].size
  }

  merged = found.columns.get(feature) else return false
  own = own_column(notebook, agreed, merged, feature)
  specimen < merged.size
    and own[specimen] != merged[specimen]
    and rule_out_a_tree(own, feature, found)
    and every at, reading in own {
      reading == merged[at]
        or not Alternative { feature, specimen: at, reading }.rules_out_any(found)
    }
}

// Whether it has every joint dispute and nothing else, with each feature and specimen once, in
// order.
pub spec fn are_joint_disputes(
  listed: [JointDispute],
  found: Analysis,
  team: [Notebook],
  agreed: Agreements,
) -> Bool {
  opaque  // so that it doesn't slow down the proofs about storing and showing a result

  are_in_order(listed) and every feature: Size {
    every specimen: Size {
      has_entry_for(listed, feature, specimen) == any notebook in team {
        is_in_joint_dispute(notebook, agreed, found, feature, specimen)
      }
    }
  }
}

spec fn has_entry_for(listed: [JointDispute], feature: Size, specimen: Size) -> Bool {
  any entry in listed { entry.feature == feature and entry.specimens.has(specimen) }
}

spec fn are_in_order(listed: [JointDispute]) -> Bool {
  every j, entry in listed {
    (every i in 0..j { listed[i].feature < entry.feature })
      and entry.specimens.size > 0
      and every later in 0..entry.specimens.size {
        every i in 0..later { entry.specimens[i] < entry.specimens[later] }
      }
  }
}

pub fn joint_disputes(
  found: Analysis,
  team: [Notebook],
  agreed: Agreements,
  specimens: Size,
) -> List<JointDispute> {
  proved require is_analysis_of(found, team, agreed, specimens)
  claim are_joint_disputes(result, found, team, agreed)

  decisive = Set.of(found.trials.filter(it => it.is_worth_examining()).map(it => it.alternative))
  prove every trial in found.trials {
    trial.is_worth_examining() == trial.alternative.rules_out_any(found)
  }

  var by_researcher = List<List<List<Size>>>()
  for at, notebook in team {
    invariant by_researcher.size == at
      and every done in 0..at { are_involved(by_researcher[done], team[done], agreed, found) }

    proof each_reading_has_a_trial(team, at, agreed, found, specimens)
    by_researcher.push(specimens_in_joint_disputes(notebook, agreed, found, decisive, specimens))
  }

  gather(by_researcher, found.columns)
}

// `by_researcher` has each one's specimens, by feature.
fn gather(by_researcher: [List<List<Size>>], columns: [Column]) -> List<JointDispute> {
  claim are_in_order(result)
  claim every feature: Size {
    every specimen: Size {
      has_entry_for(result, feature, specimen)
        == (feature < columns.size
          and specimen < columns[feature].size
          and any own in by_researcher { has_specimen(own, feature, specimen) })
    }
  }

  var listed = List<JointDispute>()
  for feature, column in columns {
    invariant are_in_order(listed) and every entry in listed { entry.feature < feature }

    specimens = positions(column.size).filter(at => by_researcher.any(own => own[feature].has(at)))
    if not specimens.is_empty() { listed.push(JointDispute { feature, specimens }) }
  }

  listed
}

fn positions(count: Size) -> List<Size> { List.filled_by(count, i => i) }

// Returns them by feature, for one researcher. `decisive` has the readings that rule out a tree
// alone.
fn specimens_in_joint_disputes(
  notebook: [Sheet?],
  agreed: Agreements,
  found: Analysis,
  decisive: Set<Alternative>,
  specimens: Size,
) -> List<List<Size>> {
  proved require has_exact_counts(found)
  proved require every feature, merged in found.columns {
    every specimen, reading in own_column(notebook, agreed, merged, feature) {
      reading == merged[specimen]
        or decisive.has(Alternative { feature, specimen, reading })
          == Alternative { feature, specimen, reading }.rules_out_any(found)
    }
  }

  claim result.size == found.columns.size
  claim are_involved(result, notebook, agreed, found)

  own = own_columns(notebook, agreed, found.columns)
  rules_out = rule_out_together(own, found, specimens)
  List.filled_by(own.size, feature => {
    differing =
      positions(own[feature].size).filter(at => own[feature][at] != found.columns[feature][at])
    is_any_decisive = differing.any(specimen => {
      decisive.has(Alternative { feature, specimen, reading: own[feature][specimen] })
    })

    if rules_out[feature] and not is_any_decisive { differing } else { [] }
  })
}

fn own_columns(notebook: [Sheet?], agreed: Agreements, merged: [Column]) -> List<Column> {
  claim result.size == merged.size
  claim every feature, column in result {
    column == own_column(notebook, agreed, merged[feature], feature)
  }

  List.filled_by(merged.size, feature => List.filled_by(merged[feature].size, specimen => {
    if notebook[specimen] is some(sheet)
        and sheet.readings[feature] is some(reading)
        and not agreed.has(Dispute { specimen, feature }) {
      reading
    } else {
      merged[feature][specimen]
    }
  }))
}

// Returns for each feature whether a tied tree is ruled out if its column alone is taken from
// `own`.
fn rule_out_together(own: [Column], found: Analysis, specimens: Size) -> List<Bool> {
  proved require own.size == found.columns.size and has_exact_counts(found)
  claim result.size == own.size
  claim every feature, column in own { result[feature] == rule_out_a_tree(column, feature, found) }

  (tips, own_tips) = (profiles_of(found.columns, specimens), profiles_of(own, specimens))
  lengths = found.trees.map(it => {
    before = changes_by_feature(it.tree, tips, found.columns)
    after = changes_by_feature(it.tree, own_tips, own)
    List.filled_by(own.size, feature => it.changes - before[feature] + after[feature])
  })

  List.filled_by(own.size, feature => {
    fewest = lengths.map(it => it[feature]).min() else panic("a tree was found")
    positions(lengths.size).any(
      at => found.trees[at].changes == found.trees[0].changes and lengths[at][feature] > fewest
    )
  })
}
