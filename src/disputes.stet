// The route that shows one specimen's merged scores, and the verdict on each of its disputes.
import error
import json { Json }
import server/http { Request, SignedIn }
import server/verbs { Verbs }
import ./access { Viewer }
import ./analysis { could_change_tree, could_rule_out, Trial, verdict_is_true, worth_is_true }
import ./design { Feature }
import ./readings { is_disagreement, Reading }
import ./reports { are_findings_of, Basis }
import ./sheets { Score, score_of, Sheet }
import ./state { database, Findings, State }

pub fn add_routes(edit router: http.Router<Text>) {
  router.read("GET /studies/:id/result/specimens/:code", show)
}

fn show(caller: SignedIn<Text>, request: Request, id: Str, code: Str) -> SpecimenView {
  database.read(request, state => specimen_for(state, caller, id, code))
}

// Both counts of changes are under the alternative: the reported tree's, and the favored one's.
pub data TrialView is Json { reading: Score, changes: Int, favors: RivalView?, rules_out: Size? }
pub data RivalView is Json { tree: Int, changes: Int }

spec fn TrialView.shows(self, trial: Trial, feature: Feature) -> Bool {
  @reading.means(trial.alternative.reading, feature)
    and @changes == trial.changes
    and @favors?.tree == trial.rival?.position
    and @favors?.changes == trial.rival?.changes
    and @rules_out == trial.rules_out
}

fn trial_view(trial: Trial, feature: Feature) -> TrialView {
  claim result.shows(trial, feature)

  TrialView {
    reading: score_of(trial.alternative.reading, feature),
    changes: trial.changes,
    favors: trial.rival.map(rival => RivalView { tree: rival.position, changes: rival.changes }),
    rules_out: trial.rules_out,
  }
}

// `scores` is by researcher. An old result has no `worth_examining`, since its trials lack
// `rules_out`.
pub data DisputeView is Json {
  feature: Text,
  bone: Text,
  important: Bool,
  worth_examining: Bool?,
  scores: Map<Text, Score>,
  alternatives: List<TrialView>,
}

// Whether it shows each of these trials of one feature, and is important or worth examining if one
// of them is.
spec fn DisputeView.shows(self, trials: [Trial], feature: Feature) -> Bool {
  @feature == feature.name
    and @bone == feature.bone
    and @important == (any trial in trials { trial.rival is not none })
    and (@worth_examining is none) == (any trial in trials { trial.rules_out is none })
    and (if @worth_examining is some(is_worth) {
      is_worth == any trial in trials { trial.is_worth_examining() }
    })
    and @alternatives.size == trials.size
    and every i, trial in trials { @alternatives[i].shows(trial, feature) }
}

pub data SpecimenView is Json {
  name: Text,
  merged: Map<Text, Score>,
  disputes: List<DisputeView>,
  some_trees_dropped: Bool,
}

// Whether it has each feature's merged score, and a dispute for just those that had trials.
spec fn SpecimenView.shows(self, findings: Findings, features: [Feature]) -> Bool {
  (every feature in features { @merged.has(feature.name) })
    and (every name, score in @merged {
      any position, feature in features {
        feature.name == name
          and findings.merged.get(position) is some(reading)
          and score.means(reading, feature)
      }
    })
    and @disputes.size == disputed(findings.trials, features.size).size
    and every i, position in disputed(findings.trials, features.size) {
      @disputes[i].shows(trials_of(findings.trials, position), features[position])
    }
}

spec fn trials_of(trials: [Trial], feature: Int) -> [Trial] {
  trials.filter(trial => trial.alternative.feature == feature)
}

// The features that had trials, in order.
spec fn disputed(trials: [Trial], features: Int) -> [Int] {
  claim every feature in result { 0 <= feature < features }

  range_list(0, features).filter(feature => trials_of(trials, feature).size > 0)
}

pub fn specimen_for(state: State, caller: SignedIn<Text>, id: Str, code: Str) -> SpecimenView {
  claim if succeeds {
    any at, specimen in state.specimens(id) {
      specimen.code == code
        and result.name == specimen.name
        and state.findings.row((id, 0, at)) is some(findings)
        and result.shows(findings, state.features(id))
    }
  }

  claim if succeeds {
    state.outcomes.row((id, 0))?.is_truncated == result.some_trees_dropped
  }

  viewer = access.viewer_for(state, caller, id)
  outcome = viewer.outcome(state, 0)
  specimens = viewer.revealed_specimens(state)
  at = error.found(specimens.find_where(specimen => specimen.code == code))
  findings = state.findings.get((id, 0, at)) else panic("each specimen has findings")
  team_sheets = viewer.study.researchers.map(researcher => {
    (researcher.name, viewer.sheet(state, researcher.id, code))
  })

  specimen_view(
    specimens[at].name,
    findings,
    viewer.design(state).features,
    team_sheets,
    outcome.is_truncated,
  )
}

fn specimen_view(
  name: Str,
  findings: Findings,
  features: [Feature],
  team_sheets: [(Text, Sheet?)],
  some_trees_dropped: Bool,
) -> SpecimenView {
  claim result.name == name and result.shows(findings, features)
  claim result.some_trees_dropped == some_trees_dropped

  var merged = Map<Text, Score>(), disputes = List<DisputeView>()
  for position, feature in features {
    invariant every earlier in features[..position] { merged.has(earlier.name) }
    invariant every key, score in merged {
      any at, known in features {
        known.name == key
          and findings.merged.get(at) is some(reading)
          and score.means(reading, known)
      }
    }

    invariant disputes.size == disputed(findings.trials, position).size
    invariant every i, at in disputed(findings.trials, position) {
      disputes[i].shows(trials_of(findings.trials, at), features[at])
    }

    merged[feature.name] = score_of(findings.merged[position], feature)
    trials = findings.trials.filter(trial => trial.alternative.feature == position)
    if not trials.is_empty() {
      disputes.push(dispute_view(trials, feature, position, team_sheets))
    }
  }

  SpecimenView { name, merged, disputes, some_trees_dropped }
}

fn dispute_view(
  trials: [Trial],
  feature: Feature,
  position: Size,
  team_sheets: [(Text, Sheet?)],
) -> DisputeView {
  claim result.shows(trials, feature)

  var scores = Map<Text, Score>()
  for (name, sheet) in team_sheets {
    scores[name] = score_of((sheet else continue).readings[position] else continue, feature)
  }

  is_old = trials.any(trial => trial.rules_out is none)
  DisputeView {
    feature: feature.name,
    bone: feature.bone,
    important: trials.any(trial => trial.is_important()),
    worth_examining: if is_old { none } else { trials.any(trial => trial.is_worth_examining()) },
    scores,
    alternatives: trials.map(trial => trial_view(trial, feature)),
  }
}

// So a feature is shown as a dispute just when the saved scores differ, and as important just when
// one of those scores would make a tree that was found shorter than the reported one.
pub proof fn shown_verdicts_are_true(
  state: State,
  id: Text,
  basis: Basis,
  specimen: Size,
  feature: Size,
) {
  require basis.is_stored(state, id, 0),
    specimen < state.specimens(id).size,
    feature < state.features(id).size

  spec trials = trials_of(state.findings.row((id, 0, specimen))?.trials else [], feature)
  claim (trials.size > 0) == is_disagreement(basis.votes[feature][specimen])
  claim (any trial in trials { trial.rival is not none })
    == could_change_tree(basis.analysis, basis.votes, specimen, feature)

  prove trials == trials_of(
    basis.analysis.trials.filter(trial => trial.alternative.specimen == specimen),
    feature,
  )
  prove every trial: Trial {
    trials.has(trial) == (basis.analysis.trials.has(trial) and trial.is_about(specimen, feature))
  }

  verdict_is_true(basis.analysis, basis.votes, state.specimens(id).size, specimen, feature)
  prove if trials.size > 0 {
    basis.analysis.trials.has(trials[0]) and trials[0].is_about(specimen, feature)
  }
}

// And it's shown as worth examining just when one of those scores would rule out a tied tree.
pub proof fn shown_worth_is_true(
  state: State,
  id: Text,
  basis: Basis,
  specimen: Size,
  feature: Size,
) {
  require basis.is_stored(state, id, 0),
    state.outcomes.row((id, 0))?.important_count is not none,
    specimen < state.specimens(id).size

  spec trials = trials_of(state.findings.row((id, 0, specimen))?.trials else [], feature)
  claim every trial in trials { trial.rules_out is not none }
  claim (any trial in trials { trial.is_worth_examining() })
    == could_rule_out(basis.analysis, basis.votes, specimen, feature)

  prove trials == trials_of(
    basis.analysis.trials.filter(trial => trial.alternative.specimen == specimen),
    feature,
  )
  prove every trial: Trial {
    trials.has(trial) == (basis.analysis.trials.has(trial) and trial.is_about(specimen, feature))
  }

  worth_is_true(basis.analysis, basis.votes, state.specimens(id).size, specimen, feature)
}
