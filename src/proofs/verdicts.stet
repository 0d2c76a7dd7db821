// Why an analysis's verdicts are true as a researcher would put them, in terms of readings and
// trees and not of trials' counts or rivals' positions.
part of analysis

// Whether some researcher's reading of this feature of this specimen makes one of the trees found
// strictly shorter than the reported one.
pub spec fn could_change_tree(
  analysis: Analysis,
  votes: [Votes],
  specimen: Size,
  feature: Size,
) -> Bool {
  feature < votes.size
    and specimen < votes[feature].size
    and any reading in votes[feature][specimen] {
      Alternative { feature, specimen, reading }.favors_another(analysis.trees, analysis.columns)
    }
}

spec fn Alternative.favors_another(self, trees: [FoundTree], columns: [Column]) -> Bool {
  any found in trees {
    @length(found.tree, columns) < @length(trees[0].tree, columns)
  }
}

// A feature has trials just when its readings differ. It's important just when one of them makes a
// tree that was found shorter than the reported one.
pub proof fn verdict_is_true(
  analysis: Analysis,
  votes: [Votes],
  specimens: Int,
  specimen: Size,
  feature: Size,
) {
  require analysis.is_of(votes, specimens), feature < votes.size, specimen < votes[feature].size
  claim (any trial in analysis.trials { trial.is_about(specimen, feature) })
    == is_disagreement(votes[feature][specimen])
  claim (any trial in analysis.trials {
    trial.is_about(specimen, feature) and trial.rival is not none
  }) == could_change_tree(analysis, votes, specimen, feature)

  spec given = votes[feature][specimen]
  spec columns = analysis.columns
  readings.a_dispute_is_a_disagreement(given)
  prove not Alternative { feature, specimen, reading: merge(given) }.favors_another(
    analysis.trees, columns,
  )
  prove every reading in given {
    reading == merge(given) or Alternative { feature, specimen, reading }.is_disputed(votes)
  }

  prove every trial in analysis.trials {
    (trial.rival is not none) == trial.alternative.favors_another(analysis.trees, columns)
  }
}

// Whether some researcher's reading of this feature of this specimen rules out a tied tree.
pub spec fn could_rule_out(
  analysis: Analysis,
  votes: [Votes],
  specimen: Size,
  feature: Size,
) -> Bool {
  feature < votes.size
    and specimen < votes[feature].size
    and any reading in votes[feature][specimen] {
      any tied in analysis.trees {
        Alternative { feature, specimen, reading }.rules_out(tied, analysis.trees, analysis.columns)
      }
    }
}

// A dispute is worth examining just when one of its readings rules out a tied tree, and every
// important dispute is.
pub proof fn worth_is_true(
  analysis: Analysis,
  votes: [Votes],
  specimens: Int,
  specimen: Size,
  feature: Size,
) {
  require analysis.is_of(votes, specimens)
  require count_the_ruled_out(analysis.trials, analysis.trees, analysis.columns)
  claim (any trial in analysis.trials {
    trial.is_about(specimen, feature) and trial.is_worth_examining()
  }) == could_rule_out(analysis, votes, specimen, feature)

  claim if could_change_tree(analysis, votes, specimen, feature) {
    could_rule_out(analysis, votes, specimen, feature)
  }

  spec trees = analysis.trees
  spec columns = analysis.columns
  prove every trial in analysis.trials {
    trial.is_worth_examining()
      == any tied in trees { trial.alternative.rules_out(tied, trees, columns) }
  }

  if feature < votes.size and specimen < votes[feature].size {
    spec given = votes[feature][specimen]
    spec merged = Alternative { feature, specimen, reading: merge(given) }
    prove columns[feature][specimen] == merge(given)
    prove every found in trees { merged.length(found.tree, columns) == found.changes }
    prove every tied in trees { not merged.rules_out(tied, trees, columns) }
    prove every reading in given {
      reading == merge(given) or Alternative { feature, specimen, reading }.is_disputed(votes)
    }

    prove every alternative: Alternative {
      alternative.favors_another(trees, columns) == alternative.rules_out(trees[0], trees, columns)
    }
  }
}

// Given the same trees found, it doesn't matter which of them comes first, and so is reported.
pub proof fn worth_ignores_the_order(
  a: Analysis,
  b: Analysis,
  votes: [Votes],
  specimen: Size,
  feature: Size,
) {
  require a.columns == b.columns
  require every found: FoundTree { a.trees.has(found) == b.trees.has(found) }
  claim could_rule_out(a, votes, specimen, feature) == could_rule_out(b, votes, specimen, feature)

  prove every alternative: Alternative {
    every tied: FoundTree {
      alternative.rules_out(tied, a.trees, a.columns)
        == alternative.rules_out(tied, b.trees, b.columns)
    }
  }
}
