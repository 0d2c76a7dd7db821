// What the proof of the joint disputes says along the way.
part of joint

// So every reading that was saved is tried alone, unless it's merged or agreed.
pub proof fn counted_is_tried(
  notebook: [Sheet?],
  blind: [Votes],
  agreed: Agreements,
  votes: [Votes],
  found: Analysis,
  specimens: Int,
) {
  require is_counted(notebook, blind),
    are_settled(votes, blind, agreed),
    found.is_of(votes, specimens)
  claim is_tried(notebook, agreed, found)

  prove every feature, merged in found.columns {
    every specimen, reading in own_column(notebook, agreed, merged, feature) {
      reading == merged[specimen] or Alternative { feature, specimen, reading }.is_disputed(votes)
    }
  }
}

spec fn has_exact_counts(found: Analysis) -> Bool {
  found.trees.size > 0 and every it in found.trees {
    it.changes == length(it.tree, found.columns) and found.trees[0].changes <= it.changes
  }
}

spec fn has_specimen(by_feature: [List<Size>], feature: Size, specimen: Size) -> Bool {
  feature < by_feature.size and by_feature[feature].has(specimen)
}

// Whether it has just the specimens in this researcher's joint disputes.
spec fn are_involved(
  by_feature: [List<Size>],
  notebook: [Sheet?],
  agreed: Agreements,
  found: Analysis,
) -> Bool {
  every feature: Size {
    every specimen: Size {
      has_specimen(by_feature, feature, specimen)
        == is_in_joint_dispute(notebook, agreed, found, feature, specimen)
    }
  }
}
