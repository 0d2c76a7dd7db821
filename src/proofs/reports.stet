// What it takes for a result's rows to be true of a study's saved scores.
part of reports

// What a result's rows were worked out from. It isn't stored, and only claims read it.
pub data Basis {
  team: List<Notebook>,
  blind: List<Votes>,  // the team's readings
  agreed: Agreements,
  votes: List<Votes>,  // the same, with the agreed ones in their place
  analysis: Analysis,
}

// Whether it's a true result for this revision of the study.
pub spec fn Report.is_of(self, state: State, id: Str, revision: Int) -> Bool {
  @basis.is_of(state, id, revision) and @follows_basis(state.features(id), state.specimens(id).size)
}

// Whether its rows are those of its basis, for a study with these features and this many specimens.
pub spec fn Report.follows_basis(self, features: [Feature], specimens: Int) -> Bool {
  @basis.gives_outcome(@outcome, features)
    and edition_of(@outcome) is :current
    and @trees == @basis.analysis.trees
    and @findings.size == specimens
    and every specimen, findings in @findings {
      are_findings_of(findings, @basis.analysis, specimen)
    }
}

// Whether the study's stored result is this right analysis of its saved scores.
pub spec fn Basis.is_stored(self, state: State, id: Str, revision: Int) -> Bool {
  @is_of(state, id, revision)
    and state.outcomes.row((id, revision)) is some(outcome)
    and @gives_outcome(outcome, state.features(id))
    and state.trees.count_in(:under((id, revision))) == @analysis.trees.size
    and (every number: Int {
      state.trees.row((id, revision, number)) == @analysis.trees.get(number)
    })
    and every specimen in 0..state.specimens(id).size {
      state.findings.row((id, revision, specimen)) is some(findings)
        and are_findings_of(findings, @analysis, specimen)
    }
}

// Whether it has the study's saved scores and the agreements in force at this revision, and a right
// analysis of them, whose tree is as short as any in an earlier result.
pub spec fn Basis.is_of(self, state: State, id: Str, revision: Int) -> Bool {
  state.has_notebooks(id, @team)
    and are_votes_of(@blind, @team, state.features(id).size, state.specimens(id).size)
    and are_in_force(@agreed, state.history(id, revision))
    and are_settled(@votes, @blind, @agreed)
    and @analysis.is_of(@votes, state.specimens(id).size)
    and every earlier in 0..revision {
      every number: Int {
        if state.trees.row((id, earlier, number)) is some(found) {
          @analysis.is_as_short_as(found.tree)
        }
      }
    }
}

pub spec fn Basis.gives_outcome(self, outcome: Outcome, features: [Feature]) -> Bool {
  edition = edition_of(outcome)
  @analysis.trees.size > 0
    and outcome.shortest_count
      == @analysis.trees.count(found => found.changes == @analysis.trees[0].changes)
    and outcome.is_truncated == @analysis.is_truncated
    and outcome.dispute_count
      == @blind.sum(column => column.count(readings => is_disagreement(readings)))
    // An old result is let off just the rules that came later, so that the routes' claims still
    // cover it.
    and (if edition.has_rules_out {
      outcome.important_count is some(count)
        and is_important_count(count, @analysis.trials)
        and count_the_ruled_out(@analysis.trials, @analysis.trees, @analysis.columns)
        and list_those_worth_examining(outcome.bones, @analysis.trials)
    })
    and (if edition.counts_case { are_grouped_and_ranked(outcome.bones, features) })
    and if edition.has_joint_disputes {
      outcome.joint_disputes is some(listed)
        and are_joint_disputes(listed, @analysis, @team, @agreed)
    }
}

pub spec fn are_findings_of(findings: Findings, analysis: Analysis, specimen: Int) -> Bool {
  findings.merged.size == analysis.columns.size
    and (every feature, column in analysis.columns {
      column.get(specimen) == some(findings.merged[feature])
    })
    and findings.trials == analysis.trials.filter(trial => trial.alternative.specimen == specimen)
}

// The bones have every dispute with a reading that would rule out a tied tree, and no other.
pub proof fn bones_could_rule_out(
  basis: Basis,
  outcome: Outcome,
  features: [Feature],
  specimens: Int,
  specimen: Size,
  feature: Size,
) {
  require basis.analysis.is_of(basis.votes, specimens), basis.gives_outcome(outcome, features)
  require edition_of(outcome).has_rules_out
  claim is_listed(outcome.bones, specimen, feature)
    == could_rule_out(basis.analysis, basis.votes, specimen, feature)

  worth_is_true(basis.analysis, basis.votes, specimens, specimen, feature)
}
