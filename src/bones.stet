// Which bones are most worth examining together.
import unicode
import ./analysis { Trial }
import ./design { Feature }

// One bone of one specimen, and its features that have an important dispute.
pub data Bone { specimen: Size, name: Text, features: List<Size> }

pub spec fn is_listed(bones: [Bone], specimen: Size, feature: Size) -> Bool {
  any bone in bones { bone.specimen == specimen and bone.features.has(feature) }
}

// Whether this feature of this specimen has an alternative that favors another tree.
pub spec fn is_important(trials: [Trial], specimen: Int, feature: Int) -> Bool {
  any trial in trials {
    trial.rival is not none and trial.is_about(specimen, feature)
  }
}

// Whether the bones hold every important dispute and no other.
pub spec fn list_just_the_important(bones: [Bone], trials: [Trial]) -> Bool {
  (every bone in bones {
    bone.features.size > 0
      and every feature in bone.features { is_important(trials, bone.specimen, feature) }
  })
    and every trial in trials {
      if trial.rival is not none {
        any bone in bones {
          bone.specimen == trial.alternative.specimen
            and bone.features.has(trial.alternative.feature)
        }
      }
    }
}

// Whether each dispute is under its own bone, neither a dispute nor a bone is listed twice, and
// the bones with the most disputes come first.
pub spec fn are_grouped_and_ranked(bones: [Bone], features: [Feature]) -> Bool {
  (every bone in bones {
    every j, feature in bone.features {
      feature < features.size
        and unicode.name_key(features[feature].bone) == unicode.name_key(bone.name)
        and every i in 0..j { bone.features[i] != feature }
    }
  })
    and every j, later in bones {
      every i in 0..j {
        bones[i].features.size >= later.features.size
          and (bones[i].specimen != later.specimen
            or unicode.name_key(bones[i].name) != unicode.name_key(later.name))
      }
    }
}

// Returns each bone that has an important dispute. Those with the most come first, and then those
// whose readings would save the most changes.
pub fn to_examine(trials: [Trial], features: [Feature]) -> List<Bone> {
  claim list_just_the_important(result, trials)
  claim are_grouped_and_ranked(result, features)

  bone_keys = features.map(feature => unicode.name_key(feature.bone))
  var tallies = Map<(Size, Text), Tally>()
  for at, trial in trials {
    invariant every key, tally in tallies {
      tally.specimen == key.0
        and unicode.name_key(tally.name) == key.1
        and tally.savings.size > 0
        and every feature, _ in tally.savings {
          is_important(trials, key.0, feature)
            and feature < bone_keys.size
            and bone_keys[feature] == key.1
        }
    }

    invariant every done in trials[..at] {
      if done.rival is not none {
        done.alternative.feature < bone_keys.size
          and tallies.get((done.alternative.specimen, bone_keys[done.alternative.feature]))
            is some(tally)
          and tally.savings.has(done.alternative.feature)
      }
    }

    rival = trial.rival else continue
    (feature, specimen) = (trial.alternative.feature, trial.alternative.specimen)
    edit tally = tallies.get_or_insert((specimen, bone_keys[feature]), Tally {
      specimen,
      name: features[feature].bone,
    })

    // A dispute may have several alternatives, and only one of them can be right.
    edit saving = tally.savings.get_or_insert(feature, 0)
    saving = max(saving, trial.changes - rival.changes)
  }

  var ranked = tallies.values()
  ranked.sort_by(tally => (-tally.savings.size, -tally.savings.values().sum(), tally.specimen))
  ranked.map(tally => Bone {
    specimen: tally.specimen,
    name: tally.name,
    features: tally.savings.keys(),
  })
}

// `savings` is by feature.
data Tally { specimen: Size, name: Text, savings: Map<Size, Int> = Map() }
