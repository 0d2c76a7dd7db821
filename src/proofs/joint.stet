// What the proof of the joint disputes says along the way.
part of joint

// Whether it's a right analysis of the team's scores, with the agreed ones in their place.
pub spec fn is_analysis_of(
  found: Analysis,
  team: [Notebook],
  agreed: Agreements,
  specimens: Int,
) -> Bool {
  count_the_ruled_out(found.trials, found.trees, found.columns) and any blind: List<Votes> {
    are_votes_of(blind, team, found.columns.size, specimens) and any votes: List<Votes> {
      are_settled(votes, blind, agreed) and found.is_of(votes, specimens)
    }
  }
}

// Every reading that a researcher saved was tried alone, unless it's merged or agreed.
proof fn each_reading_has_a_trial(
  team: [Notebook],
  researcher: Size,
  agreed: Agreements,
  found: Analysis,
  specimens: Int,
) {
  require is_analysis_of(found, team, agreed, specimens), researcher < team.size
  claim every feature, merged in found.columns {
    every specimen, reading in own_column(team[researcher], agreed, merged, feature) {
      reading == merged[specimen] or any trial in found.trials {
        trial.alternative == Alternative { feature, specimen, reading }
      }
    }
  }

  prove every blind: List<Votes> {
    every votes: List<Votes> {
      if are_votes_of(blind, team, found.columns.size, specimens)
          and are_settled(votes, blind, agreed)
          and found.is_of(votes, specimens) {
        every feature, merged in found.columns {
          every specimen, reading in own_column(team[researcher], agreed, merged, feature) {
            reading == merged[specimen]
              or Alternative { feature, specimen, reading }.is_disputed(votes)
          }
        }
      }
    }
  }
}

spec fn has_exact_counts(found: Analysis) -> Bool {
  found.trees.size > 0 and every it in found.trees {
    it.changes == length(it.tree, found.columns) and found.trees[0].changes <= it.changes
  }
}

spec fn has_specimen(by_feature: [List<Size>], feature: Size, specimen: Size) -> Bool {
  feature < by_feature.size and by_feature[feature].has(specimen)
}

// Whether it has just the specimens in this researcher's joint disputes.
spec fn are_involved(
  by_feature: [List<Size>],
  notebook: [Sheet?],
  agreed: Agreements,
  found: Analysis,
) -> Bool {
  every feature: Size {
    every specimen: Size {
      has_specimen(by_feature, feature, specimen)
        == is_in_joint_dispute(notebook, agreed, found, feature, specimen)
    }
  }
}
