// Which bones are most worth examining together.
import unicode
import ./analysis { Trial }
import ./design { Feature }

// One bone of one specimen, and its features whose disputes are worth examining.
pub data Bone { specimen: Size, name: Text, features: List<Size> }

// Two names with the same key are one bone. Case counts, since M1 is an upper molar and m1 a lower.
fn bone_key(name: Str) -> Text { unicode.nfc(unicode.trim(name)) }

pub spec fn is_listed(bones: [Bone], specimen: Size, feature: Size) -> Bool {
  any bone in bones { bone.specimen == specimen and bone.features.has(feature) }
}

// Whether this feature of this specimen has an alternative that rules out a tied tree.
pub spec fn is_worth_examining(trials: [Trial], specimen: Int, feature: Int) -> Bool {
  any trial in trials {
    trial.is_worth_examining() and trial.is_about(specimen, feature)
  }
}

// Whether the bones hold every dispute that's worth examining, and no other.
pub spec fn list_those_worth_examining(bones: [Bone], trials: [Trial]) -> Bool {
  (every bone in bones {
    bone.features.size > 0
      and every feature in bone.features { is_worth_examining(trials, bone.specimen, feature) }
  })
    and every trial in trials {
      if trial.is_worth_examining() {
        any bone in bones {
          bone.specimen == trial.alternative.specimen
            and bone.features.has(trial.alternative.feature)
        }
      }
    }
}

// Whether each dispute is under its own bone, neither a dispute nor a bone is listed twice, and
// the bones with the most disputes come first.
pub spec fn are_grouped_and_ranked(bones: [Bone], features: [Feature]) -> Bool {
  (every bone in bones {
    every j, feature in bone.features {
      feature < features.size
        and bone_key(features[feature].bone) == bone_key(bone.name)
        and every i in 0..j { bone.features[i] != feature }
    }
  })
    and every j, later in bones {
      every i in 0..j {
        bones[i].features.size >= later.features.size
          and (bones[i].specimen != later.specimen
            or bone_key(bones[i].name) != bone_key(later.name))
      }
    }
}

// Returns each bone that has a dispute worth examining. Those with the most come first, and then
// those whose readings would rule out the most trees.
pub fn to_examine(trials: [Trial], features: [Feature]) -> List<Bone> {
  claim list_those_worth_examining(result, trials)
  claim are_grouped_and_ranked(result, features)

  bone_keys = features.map(feature => bone_key(feature.bone))
  var tallies = Map<(Size, Text), Tally>()
  for at, trial in trials {
    invariant every key, tally in tallies {
      tally.specimen == key.0
        and bone_key(tally.name) == key.1
        and tally.ruled_out.size > 0
        and every feature, _ in tally.ruled_out {
          is_worth_examining(trials, key.0, feature)
            and feature < bone_keys.size
            and bone_keys[feature] == key.1
        }
    }

    invariant every done in trials[..at] {
      if done.is_worth_examining() {
        done.alternative.feature < bone_keys.size
          and tallies.get((done.alternative.specimen, bone_keys[done.alternative.feature]))
            is some(tally)
          and tally.ruled_out.has(done.alternative.feature)
      }
    }

    rules_out = trial.rules_out else panic("a new trial has its count")
    if rules_out == 0 { continue }
    (feature, specimen) = (trial.alternative.feature, trial.alternative.specimen)
    edit tally = tallies.get_or_insert((specimen, bone_keys[feature]), Tally {
      specimen,
      name: features[feature].bone,
    })

    // A dispute may have several alternatives, and only one of them can be right.
    edit most = tally.ruled_out.get_or_insert(feature, 0)
    most = max(most, rules_out)
  }

  var ranked = tallies.values()
  ranked.sort_by(
    tally => (
      -tally.ruled_out.size,
      -tally.ruled_out.values().sum(),
      tally.specimen,
      tally.ruled_out.keys()[0],
    )
  )
  ranked.map(tally => Bone {
    specimen: tally.specimen,
    name: tally.name,
    features: tally.ruled_out.keys(),
  })
}

// `ruled_out` is by feature.
data Tally { specimen: Size, name: Text, ruled_out: Map<Size, Int> = Map() }
