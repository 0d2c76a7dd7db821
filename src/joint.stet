// Disputes that only matter together: one researcher's readings of a feature that rule out a tied
// tree, though none of them does alone.
import ./agreements { Agreements, Dispute }
import ./analysis { Alternative, Analysis }
import ./profiles { changes_by_feature, profiles_of }
import ./readings { Reading }
import ./sheets { Sheet }
import ./trees { Column }

// One researcher's sheet for each specimen, if they scored it.
pub type Notebook = List<Sheet?>

// A feature, and the specimens in any of its joint disputes, in the study's order.
pub data JointDispute { feature: Size, specimens: List<Size> }

// Returns an entry for each feature that has a joint dispute, in the study's order.
pub fn joint_disputes(
  found: Analysis,
  team: [Notebook],
  agreed: Agreements,
  specimens: Size,
) -> List<JointDispute> {
  decisive = Set.of(found.trials.filter(it => it.is_worth_examining()).map(it => it.alternative))
  var is_involved = List.filled(found.columns.size, List.filled(specimens, false))
  for notebook in team {
    own = own_columns(notebook, agreed, found.columns)
    for feature, rules_out in rule_out_together(own, found, specimens) {
      differing = positions(specimens).filter(at => own[feature][at] != found.columns[feature][at])
      is_any_decisive = differing.any(specimen => {
        decisive.has(Alternative { feature, specimen, reading: own[feature][specimen] })
      })

      if not rules_out or is_any_decisive { continue }
      for specimen in differing { is_involved[feature][specimen] = true }
    }
  }

  List
    .filled_by(is_involved.size, feature => JointDispute {
      feature,
      specimens: positions(specimens).filter(specimen => is_involved[feature][specimen]),
    })
    .filter(it => not it.specimens.is_empty())
}

fn positions(count: Size) -> List<Size> { List.filled_by(count, i => i) }

// Returns the merged scores with this researcher's in their place, apart from the agreed ones.
fn own_columns(notebook: [Sheet?], agreed: Agreements, merged: [Column]) -> List<Column> {
  List.filled_by(merged.size, feature => List.filled_by(merged[feature].size, specimen => {
    if notebook[specimen] is some(sheet)
        and sheet.readings[feature] is some(reading)
        and not agreed.has(Dispute { specimen, feature }) {
      reading
    } else {
      merged[feature][specimen]
    }
  }))
}

// Returns for each feature whether a tied tree is ruled out if its column alone is taken from
// `own`.
fn rule_out_together(own: [Column], found: Analysis, specimens: Size) -> List<Bool> {
  (tips, own_tips) = (profiles_of(found.columns, specimens), profiles_of(own, specimens))
  var fewest = List.filled(own.size, Int.max_value()), most_if_tied = List.filled(own.size, 0)
  for it in found.trees {
    before = changes_by_feature(it.tree, tips, found.columns)
    after = changes_by_feature(it.tree, own_tips, own)
    for feature in 0..own.size {
      changes = it.changes - before[feature] + after[feature]
      fewest[feature] = min(fewest[feature], changes)
      if it.changes == found.trees[0].changes {
        most_if_tied[feature] = max(most_if_tied[feature], changes)
      }
    }
  }

  List.filled_by(own.size, feature => fewest[feature] < most_if_tied[feature])
}
