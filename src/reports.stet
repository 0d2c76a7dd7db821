// The rows that an analysis adds to a study, and what makes them true.
import ./agreements { Agreements, are_in_force, are_settled, settle }
import ./analysis {
  Analysis, analyze, could_rule_out, count_the_ruled_out, FoundTree, important_count,
  is_important_count, Votes, worth_is_true,
}
import ./bones { are_grouped_and_ranked, is_listed, list_those_worth_examining }
import ./consensus { are_shared }
import ./design { Feature }
import ./joint {
  are_joint_disputes, counted_is_tried, is_counted, is_tried, joint_disputes, Notebook,
}
import ./readings { is_disagreement }
import ./state { Findings, Outcome, State }
import ./trees { Group, Tree }

// What a result's rows were worked out from. It isn't stored, and only claims read it.
pub data Basis {
  blind: List<Votes>,
  team: List<Notebook>,
  agreed: Agreements,
  votes: List<Votes>,
  analysis: Analysis,
}

// Whether it has the study's saved scores and the agreements in force at this revision, and a right
// analysis of them, whose tree is as short as any in an earlier result.
pub spec fn Basis.is_of(self, state: State, id: Str, revision: Int) -> Bool {
  state.has_votes(id, @blind)
    and state.has_notebooks(id, @team)
    and are_in_force(@agreed, state.history(id, revision))
    and are_settled(@votes, @blind, @agreed)
    and @analysis.is_of(@votes, state.specimens(id).size)
    and every earlier in 0..revision {
      every number: Int {
        if state.trees.row((id, earlier, number)) is some(found) {
          @analysis.is_as_short_as(found.tree)
        }
      }
    }
}

pub spec fn are_findings_of(findings: Findings, analysis: Analysis, specimen: Int) -> Bool {
  findings.merged.size == analysis.columns.size
    and (every feature, column in analysis.columns {
      column.get(specimen) == some(findings.merged[feature])
    })
    and findings.trials == analysis.trials.filter(trial => trial.alternative.specimen == specimen)
}

pub spec fn Basis.gives_outcome(self, outcome: Outcome, features: [Feature]) -> Bool {
  @analysis.trees.size > 0
    and outcome.shortest_count
      == @analysis.trees.count(found => found.changes == @analysis.trees[0].changes)
    and outcome.is_truncated == @analysis.is_truncated
    and outcome.dispute_count
      == @blind.sum(column => column.count(readings => is_disagreement(readings)))
    // An old result is let off just the rules that came later, so that the routes' claims still
    // cover it.
    and (if outcome.important_count is some(count) {
      is_important_count(count, @analysis.trials)
        and count_the_ruled_out(@analysis.trials, @analysis.trees, @analysis.columns)
        and list_those_worth_examining(outcome.bones, @analysis.trials)
    })
    and if outcome.joint_disputes is some(listed) {
      are_grouped_and_ranked(outcome.bones, features)
        and are_joint_disputes(listed, @analysis, @team, @agreed)
    }
}

// The bones have every dispute with a reading that would rule out a tied tree, and no other.
pub proof fn bones_could_rule_out(
  basis: Basis,
  outcome: Outcome,
  features: [Feature],
  specimens: Int,
  specimen: Size,
  feature: Size,
) {
  require basis.analysis.is_of(basis.votes, specimens), basis.gives_outcome(outcome, features)
  require outcome.important_count is not none
  claim is_listed(outcome.bones, specimen, feature)
    == could_rule_out(basis.analysis, basis.votes, specimen, feature)

  worth_is_true(basis.analysis, basis.votes, specimens, specimen, feature)
}

// Whether the study's stored result is this right analysis of its saved scores.
pub spec fn Basis.is_stored(self, state: State, id: Str, revision: Int) -> Bool {
  @is_of(state, id, revision)
    and state.outcomes.row((id, revision)) is some(outcome)
    and @gives_outcome(outcome, state.features(id))
    and state.trees.count_in(:under((id, revision))) == @analysis.trees.size
    and (every number: Int {
      state.trees.row((id, revision, number)) == @analysis.trees.get(number)
    })
    and every specimen in 0..state.specimens(id).size {
      state.findings.row((id, revision, specimen)) is some(findings)
        and are_findings_of(findings, @analysis, specimen)
    }
}

pub data Report {
  outcome: Outcome,
  trees: List<FoundTree>,
  findings: List<Findings>,
  basis: ProofOnly<Basis>,
}

// Whether its rows are those of its basis, for a study with these features and this many specimens.
pub spec fn Report.follows_basis(self, features: [Feature], specimens: Int) -> Bool {
  @basis.gives_outcome(@outcome, features)
    and @outcome.important_count is not none
    and @outcome.joint_disputes is not none
    and @trees == @basis.analysis.trees
    and @findings.size == specimens
    and every specimen, findings in @findings {
      are_findings_of(findings, @basis.analysis, specimen)
    }
}

// Whether it's a true result for this revision of the study.
pub spec fn Report.is_of(self, state: State, id: Str, revision: Int) -> Bool {
  @basis.is_of(state, id, revision) and @follows_basis(state.features(id), state.specimens(id).size)
}

// `team` has the same scores as `blind`, by researcher. `earlier` has the trees that the study's
// earlier results found.
pub fn report_on(
  blind: [Votes],
  team: [Notebook],
  agreed: Agreements,
  earlier: [Tree],
  features: [Feature],
  names: [Text],
) -> Report {
  claim result.basis.blind == blind
    and result.basis.team == team
    and identical(result.basis.agreed, agreed)
  claim are_settled(result.basis.votes, blind, agreed)
  claim result.basis.analysis.is_of(result.basis.votes, names.size)
  claim every tree in earlier { result.basis.analysis.is_as_short_as(tree) }
  claim any groups: Set<Group> {
    are_shared(groups, result.basis.analysis, earlier)
      and result.outcome.consensus == consensus.written(result.trees[0].tree, groups, names)
  }

  // src/closing.stet proves this condition of the scores that it passes.
  claim if every notebook in team { is_counted(notebook, blind) } {
    result.follows_basis(features, names.size)
  }

  votes = settle(blind, agreed)
  found = analyze(votes, names.size, earlier)
  prove every notebook in team {
    if is_counted(notebook, blind) { is_tried(notebook, agreed, found) }
  } by {
    if is_counted(notebook, blind) {
      counted_is_tried(notebook, blind, agreed, votes, found, names.size)
    }
  }

  groups = consensus.groups_to_show(found, earlier, names.size)
  outcome = Outcome {
    shortest_count: found.trees.count(it => it.changes == found.trees[0].changes),
    consensus: consensus.written(found.trees[0].tree, groups, names),
    is_truncated: found.is_truncated,
    dispute_count: blind.sum(column => column.count(readings => is_disagreement(readings))),
    bones: bones.to_examine(found.trials, features),
    important_count: important_count(found.trials),
    joint_disputes: joint_disputes(found, team, agreed, names.size),
  }

  Report {
    outcome,
    trees: found.trees,
    findings: findings_of(found, names.size),
    basis: proof_only(Basis { blind, team, agreed, votes, analysis: found }),
  }
}

fn findings_of(found: Analysis, specimens: Size) -> List<Findings> {
  claim result.size == specimens
  claim every specimen, findings in result { are_findings_of(findings, found, specimen) }

  var findings = List.filled_by(specimens, specimen => {
    Findings { merged: found.columns.map(column => column[specimen]), trials: [] }
  })

  for trial in found.trials { findings[trial.alternative.specimen].trials.push(trial) }

  findings
}

// Adds the rows of one of a study's results, which can be done only once.
pub fn Report.add_to(self, edit state: State, id: Str, revision: Int) {
  claim if @is_of(old state, id, revision) { @basis.is_stored(state, id, revision) }

  if state.trees.count_under((id, revision)) != 0 { panic("a result is saved once") }
  state.outcomes.insert((id, revision), @outcome)
  for position, tree in @trees {
    invariant state.trees.count_in(:under((id, revision))) == position
    invariant every number: Int {
      state.trees.row((id, revision, number)) == @trees[..position].get(number)
    }

    state.trees.insert((id, revision, position), tree)
  }

  for specimen, findings in @findings {
    invariant every earlier in 0..specimen {
      state.findings.row((id, revision, earlier)) == some(@findings[earlier])
    }

    state.findings.insert((id, revision, specimen), findings)
  }
}
