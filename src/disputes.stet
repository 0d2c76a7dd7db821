// The route that shows one specimen's merged scores, and the verdict on each of its disputes.
import error
import json { Json }
import server/http { Later, Request, SignedIn }
import server/verbs { Verbs }
import ./access { Viewer }
import ./agreements { Agreement, Agreements, are_in_force, Dispute }
import ./analysis { could_change_tree, could_rule_out, Trial, verdict_is_true, worth_is_true }
import ./design { Feature }
import ./editions { Edition, edition_of }
import ./queries
import ./readings { is_disagreement, merge, Reading }
import ./reports { are_findings_of, Basis }
import ./results { result_query, WhichResult }
import ./sheets { Score, score_of, Sheet }
import ./state { database, Findings, State }

pub fn add_routes(edit router: http.Router<Text>) {
  router.read("GET /studies/:id/result/specimens/:code", show)
}

fn show(
  caller: SignedIn<Text>,
  request: Request,
  id: Str,
  code: Str,
  which: Later<WhichResult>,
) -> SpecimenView {
  queries.require_only(request, result_query)
  revision = which.read().revision
  database.read(request, state => specimen_for(state, caller, id, revision, code))
}

// Both counts of changes are under the alternative: the reported tree's, and the favored one's.
pub data TrialView is Json { reading: Score, changes: Int, favors: RivalView?, rules_out: Size? }
pub data RivalView is Json { tree: Int, changes: Int }

spec fn TrialView.shows(self, trial: Trial, feature: Feature) -> Bool {
  @reading.means(trial.alternative.reading, feature)
    and @changes == trial.changes
    and @favors?.tree == trial.rival?.position
    and @favors?.changes == trial.rival?.changes
    and @rules_out == trial.rules_out
}

fn trial_view(trial: Trial, feature: Feature) -> TrialView {
  claim result.shows(trial, feature)

  TrialView {
    reading: score_of(trial.alternative.reading, feature),
    changes: trial.changes,
    favors: trial.rival.map(rival => RivalView { tree: rival.position, changes: rival.changes }),
    rules_out: trial.rules_out,
  }
}

// `revision` is the one that last set it.
pub data AgreedView is Json { score: Score, revision: Int }

// `scores` is by researcher, and always blind. `worth_examining` is none if the result's edition
// lacks `rules_out`.
pub data DisputeView is Json {
  feature: Text,
  bone: Text,
  important: Bool,
  worth_examining: Bool?,
  scores: Map<Text, Score>,
  alternatives: List<TrialView>,
  agreed: AgreedView?,
}

// Whether it shows one feature's agreement and each of its trials, and is important or worth
// examining if one of them is.
spec fn DisputeView.shows(
  self,
  trials: [Trial],
  agreement: Agreement?,
  feature: Feature,
  edition: Edition,
) -> Bool {
  @feature == feature.name
    and @bone == feature.bone
    and @important == (any trial in trials { trial.rival is not none })
    and (@worth_examining is not none) == edition.has_rules_out
    and (if @worth_examining is some(is_worth) {
      is_worth == any trial in trials { trial.is_worth_examining() }
    })
    and @agreed?.revision == agreement?.revision
    and (if @agreed is some(shown) and agreement is some(made) {
      shown.score.means(made.reading, feature)
    })
    and @alternatives.size == trials.size
    and every i, trial in trials { @alternatives[i].shows(trial, feature) }
}

pub data SpecimenView is Json {
  name: Text,
  merged: Map<Text, Score>,
  disputes: List<DisputeView>,
  some_trees_dropped: Bool,
}

// Whether it has each feature's merged score, and a dispute for just those that had trials or are
// agreed.
spec fn SpecimenView.shows(
  self,
  findings: Findings,
  agreed: Agreements,
  specimen: Size,
  features: [Feature],
  edition: Edition,
) -> Bool {
  opaque  // so that it doesn't slow down the proof in src/privacy.stet

  (every feature in features { @merged.has(feature.name) })
    and (every name, score in @merged {
      any position, feature in features {
        feature.name == name
          and findings.merged.get(position) is some(reading)
          and score.means(reading, feature)
      }
    })
    and @disputes.size == disputed(findings.trials, agreed, specimen, features.size).size
    and every i, position in disputed(findings.trials, agreed, specimen, features.size) {
      @disputes[i].shows(
        trials_of(findings.trials, position),
        agreement_on(agreed, specimen, position),
        features[position],
        edition,
      )
    }
}

spec fn trials_of(trials: [Trial], feature: Int) -> [Trial] {
  trials.filter(trial => trial.alternative.feature == feature)
}

spec fn agreement_on(agreed: Agreements, specimen: Size, feature: Int) -> Agreement? {
  agreed.get(Dispute { specimen, feature: try Size.of(feature) })
}

// The specimen's features that had trials or are agreed, in order.
spec fn disputed(trials: [Trial], agreed: Agreements, specimen: Size, features: Int) -> [Int] {
  claim every feature in result { 0 <= feature < features }

  range_list(0, features).filter(feature => {
    trials_of(trials, feature).size > 0 or agreement_on(agreed, specimen, feature) is not none
  })
}

pub fn specimen_for(
  state: State,
  caller: SignedIn<Text>,
  id: Str,
  revision: Int,
  code: Str,
) -> SpecimenView {
  claim if succeeds {
    any at, specimen in state.specimens(id) {
      specimen.code == code
        and result.name == specimen.name
        and state.outcomes.row((id, revision)) is some(outcome)
        and state.findings.row((id, revision, at)) is some(findings)
        and any agreed: Agreements {
          are_in_force(agreed, state.history(id, revision))
            and result.shows(findings, agreed, at, state.features(id), edition_of(outcome))
        }
    }
  }

  claim if succeeds {
    state.outcomes.row((id, revision))?.is_truncated == result.some_trees_dropped
  }

  viewer = access.viewer_for(state, caller, id)
  outcome = viewer.outcome(state, revision)
  specimens = viewer.revealed_specimens(state)
  at = error.found(specimens.find_where(specimen => specimen.code == code))
  findings = state.findings.get((id, revision, at)) else panic("each specimen has findings")
  team_sheets = viewer.study.researchers.map(researcher => {
    (researcher.name, viewer.sheet(state, researcher.id, code))
  })

  specimen_view(
    specimens[at].name,
    at,
    findings,
    state.agreed_at(id, revision),
    viewer.design(state).features,
    team_sheets,
    outcome.is_truncated,
    edition_of(outcome),
  )
}

fn specimen_view(
  name: Str,
  specimen: Size,
  findings: Findings,
  agreed: Agreements,
  features: [Feature],
  team_sheets: [(Text, Sheet?)],
  some_trees_dropped: Bool,
  edition: Edition,
) -> SpecimenView {
  claim result.name == name and result.shows(findings, agreed, specimen, features, edition)
  claim result.some_trees_dropped == some_trees_dropped

  var merged = Map<Text, Score>(), disputes = List<DisputeView>()
  for position, feature in features {
    invariant every earlier in features[..position] { merged.has(earlier.name) }
    invariant every key, score in merged {
      any at, known in features {
        known.name == key
          and findings.merged.get(at) is some(reading)
          and score.means(reading, known)
      }
    }

    invariant disputes.size == disputed(findings.trials, agreed, specimen, position).size
    invariant every i, at in disputed(findings.trials, agreed, specimen, position) {
      disputes[i].shows(
        trials_of(findings.trials, at),
        agreement_on(agreed, specimen, at),
        features[at],
        edition,
      )
    }

    merged[feature.name] = score_of(findings.merged[position], feature)
    trials = findings.trials.filter(trial => trial.alternative.feature == position)
    agreement = agreed.get(Dispute { specimen, feature: position })
    if not trials.is_empty() or agreement is not none {
      disputes.push(dispute_view(trials, agreement, feature, position, team_sheets, edition))
    }
  }

  SpecimenView { name, merged, disputes, some_trees_dropped }
}

fn dispute_view(
  trials: [Trial],
  agreement: Agreement?,
  feature: Feature,
  position: Size,
  team_sheets: [(Text, Sheet?)],
  edition: Edition,
) -> DisputeView {
  claim result.shows(trials, agreement, feature, edition)

  var scores = Map<Text, Score>()
  for (name, sheet) in team_sheets {
    scores[name] = score_of((sheet else continue).readings[position] else continue, feature)
  }

  DisputeView {
    feature: feature.name,
    bone: feature.bone,
    important: trials.any(trial => trial.is_important()),
    worth_examining: edition.is_worth_examining(trials),
    scores,
    alternatives: trials.map(trial => trial_view(trial, feature)),
    agreed: agreement.map(it => AgreedView {
      score: score_of(it.reading, feature),
      revision: it.revision,
    }),
  }
}

// So a feature has alternatives just when the saved scores differ and it isn't agreed. It's shown
// as important just when one of them would make a tree that was found shorter than the reported
// one.
pub proof fn shown_verdicts_are_true(
  state: State,
  id: Text,
  revision: Int,
  basis: Basis,
  specimen: Size,
  feature: Size,
) {
  require basis.is_stored(state, id, revision),
    specimen < state.specimens(id).size,
    feature < state.features(id).size

  spec trials = trials_of(state.findings.row((id, revision, specimen))?.trials else [], feature)
  claim (trials.size > 0)
    == (is_disagreement(basis.blind[feature][specimen])
      and not basis.agreed.has(Dispute { specimen, feature }))
  claim (any trial in trials { trial.rival is not none })
    == could_change_tree(basis.analysis, basis.votes, specimen, feature)

  prove trials == trials_of(
    basis.analysis.trials.filter(trial => trial.alternative.specimen == specimen),
    feature,
  )

  verdict_is_true(basis.analysis, basis.votes, state.specimens(id).size, specimen, feature)
  prove if trials.size > 0 {
    basis.analysis.trials.has(trials[0]) and trials[0].is_about(specimen, feature)
  }
}

// And it's shown as worth examining just when one of those scores would rule out a tied tree.
pub proof fn shown_worth_is_true(
  state: State,
  id: Text,
  revision: Int,
  basis: Basis,
  specimen: Size,
  feature: Size,
) {
  require basis.is_stored(state, id, revision),
    state.outcomes.row((id, revision)) is some(outcome) and edition_of(outcome).has_rules_out,
    specimen < state.specimens(id).size

  spec trials = trials_of(state.findings.row((id, revision, specimen))?.trials else [], feature)
  claim every trial in trials { trial.rules_out is not none }
  claim (any trial in trials { trial.is_worth_examining() })
    == could_rule_out(basis.analysis, basis.votes, specimen, feature)

  prove trials == trials_of(
    basis.analysis.trials.filter(trial => trial.alternative.specimen == specimen),
    feature,
  )
  prove every trial: Trial {
    trials.has(trial) == (basis.analysis.trials.has(trial) and trial.is_about(specimen, feature))
  }

  worth_is_true(basis.analysis, basis.votes, state.specimens(id).size, specimen, feature)
}

// And its merged score is the agreed one if there is one, or else the merge of the saved scores.
pub proof fn shown_scores_are_true(
  state: State,
  id: Text,
  revision: Int,
  basis: Basis,
  specimen: Size,
  feature: Size,
) {
  require basis.is_stored(state, id, revision),
    specimen < state.specimens(id).size,
    feature < state.features(id).size

  spec shown = (state.findings.row((id, revision, specimen))?.merged else []).get(feature)
  claim every agreement: Agreement {
    if agreement.is_in_force(Dispute { specimen, feature }, state.history(id, revision)) {
      shown == some(agreement.reading)
    }
  }

  claim if not basis.agreed.has(Dispute { specimen, feature }) {
    shown == some(merge(basis.blind[feature][specimen]))
  }

  readings.a_dispute_is_a_disagreement(basis.votes[feature][specimen])
}
