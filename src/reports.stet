// The rows that an analysis adds to a study.
part proofs/reports

import ./agreements { Agreements, are_in_force, are_settled, settle }
import ./analysis {
  Analysis, analyze, could_rule_out, count_the_ruled_out, FoundTree, important_count,
  is_important_count, Votes, worth_is_true,
}
import ./bones { are_grouped_and_ranked, is_listed, list_those_worth_examining }
import ./consensus { are_shared }
import ./design { Feature }
import ./editions { edition_of }
import ./joint { are_joint_disputes, joint_disputes }
import ./notebooks { are_votes_of, Notebook, votes_of }
import ./readings { is_disagreement }
import ./state { Findings, Outcome, State }
import ./trees { Group, Tree }

pub data Report {
  outcome: Outcome,
  trees: List<FoundTree>,
  findings: List<Findings>,
  basis: ProofOnly<Basis>,
}

// `earlier` has the trees that the study's earlier results found.
pub fn report_on(
  team: [Notebook],
  agreed: Agreements,
  earlier: [Tree],
  features: [Feature],
  names: [Text],
) -> Report {
  claim result.follows_basis(features, names.size)
  claim result.basis.team == team and identical(result.basis.agreed, agreed)
  claim are_votes_of(result.basis.blind, team, features.size, names.size)
  claim are_settled(result.basis.votes, result.basis.blind, agreed)
  claim result.basis.analysis.is_of(result.basis.votes, names.size)
  claim every tree in earlier { result.basis.analysis.is_as_short_as(tree) }
  claim any groups: Set<Group> {
    are_shared(groups, result.basis.analysis, earlier)
      and result.outcome.consensus == consensus.written(result.trees[0].tree, groups, names)
  }

  blind = votes_of(team, features.size, names.size)
  votes = settle(blind, agreed)
  found = analyze(votes, names.size, earlier)
  groups = consensus.groups_to_show(found, earlier, names.size)
  outcome = Outcome {
    shortest_count: found.trees.count(it => it.changes == found.trees[0].changes),
    consensus: consensus.written(found.trees[0].tree, groups, names),
    is_truncated: found.is_truncated,
    dispute_count: blind.sum(column => column.count(readings => is_disagreement(readings))),
    bones: bones.to_examine(found.trials, features),
    important_count: important_count(found.trials),
    joint_disputes: joint_disputes(found, team, agreed, names.size),
  }

  Report {
    outcome,
    trees: found.trees,
    findings: findings_of(found, names.size),
    basis: proof_only(Basis { team, blind, agreed, votes, analysis: found }),
  }
}

fn findings_of(found: Analysis, specimens: Size) -> List<Findings> {
  claim result.size == specimens
  claim every specimen, findings in result { are_findings_of(findings, found, specimen) }

  var findings = List.filled_by(specimens, specimen => {
    Findings { merged: found.columns.map(column => column[specimen]), trials: [] }
  })

  for trial in found.trials { findings[trial.alternative.specimen].trials.push(trial) }

  findings
}

// Adds the rows of one of a study's results, which can be done only once.
pub fn Report.add_to(self, edit state: State, id: Str, revision: Int) {
  claim if @is_of(old state, id, revision) { @basis.is_stored(state, id, revision) }

  if state.trees.count_under((id, revision)) != 0 { panic("a result is saved once") }
  state.outcomes.insert((id, revision), @outcome)
  for position, tree in @trees {
    invariant state.trees.count_in(:under((id, revision))) == position
    invariant every number: Int {
      state.trees.row((id, revision, number)) == @trees[..position].get(number)
    }

    state.trees.insert((id, revision, position), tree)
  }

  for specimen, findings in @findings {
    invariant every earlier in 0..specimen {
      state.findings.row((id, revision, earlier)) == some(@findings[earlier])
    }

    state.findings.insert((id, revision, specimen), findings)
  }
}
