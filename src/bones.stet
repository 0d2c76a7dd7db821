// Which bones are most worth examining together.
import unicode
import ./analysis { Trial }
import ./design { Feature }

// One bone of one specimen, and its features that have an important dispute.
pub data Bone { specimen: Size, name: Text, features: List<Size> }

// Returns each bone that has an important dispute. Those with the most come first, and then those
// whose readings would save the most changes.
pub fn to_examine(trials: [Trial], features: [Feature]) -> List<Bone> {
  bone_keys = features.map(feature => unicode.name_key(feature.bone))
  var tallies = Map<(Size, Text), Tally>()
  for trial in trials {
    rival = trial.rival else continue
    (feature, specimen) = (trial.alternative.feature, trial.alternative.specimen)
    edit tally = tallies.get_or_insert((specimen, bone_keys[feature]), Tally {
      specimen,
      name: features[feature].bone,
    })

    // A dispute may have several alternatives, and only one of them can be right.
    edit saving = tally.savings.get_or_insert(feature, 0)
    saving = max(saving, trial.changes - rival.changes)
  }

  var ranked = tallies.values()
  ranked.sort_by(tally => (-tally.savings.size, -tally.savings.values().sum(), tally.specimen))
  ranked.map(tally => Bone {
    specimen: tally.specimen,
    name: tally.name,
    features: tally.savings.keys(),
  })
}

// `savings` is by feature.
data Tally { specimen: Size, name: Text, savings: Map<Size, Int> = Map() }
