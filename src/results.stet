// The routes that show what a closed study found.
import error
import json { Json }
import server/http { Request, SignedIn }
import server/verbs { Verbs }
import ./access { Viewer }
import ./analysis { Trial }
import ./design { Feature }
import ./newick { newick }
import ./sheets { Score, score_of }
import ./state { database, State }

pub fn add_routes(edit router: http.Router<Text>) {
  router.read("GET /studies/:id/result", show)
  router.read("GET /studies/:id/result/trees/:number", show_tree)
  router.read("GET /studies/:id/result/specimens/:code", show_specimen)
}

// `changes` is for the merged scores.
data TreeView is Json { newick: Text, changes: Int }

// Tree 0 is the reported one.
fn tree_view(state: State, viewer: Viewer, number: Int) -> TreeView {
  found = error.found(state.trees.get((viewer.study_id, number)))
  names = viewer.revealed_specimens(state).map(specimen => Text(specimen.name))
  TreeView { newick: newick(found.tree, names), changes: found.changes }
}

// `features` are those that have an important dispute.
data BoneView is Json { specimen: Text, code: Text, bone: Text, features: List<Text> }

data ResultView is Json {
  tree: TreeView,
  trees_found: Int,
  shortest_trees: Int,
  consensus: Text,
  some_trees_dropped: Bool,
  disputes: Int,
  important_disputes: Int,
  bones: List<BoneView>,
}

fn show(caller: SignedIn<Text>, request: Request, id: Str) -> ResultView {
  database.read(request, state => {
    viewer = access.viewer_for(state, caller, id)
    outcome = viewer.outcome(state)
    specimens = viewer.revealed_specimens(state)
    features = viewer.design(state).features
    ResultView {
      tree: tree_view(state, viewer, 0),
      trees_found: state.trees.count_under(id),
      shortest_trees: outcome.shortest_count,
      consensus: outcome.consensus,
      some_trees_dropped: outcome.is_truncated,
      disputes: outcome.dispute_count,
      important_disputes: outcome.bones.sum(bone => bone.features.size),
      bones: outcome.bones.map(bone => BoneView {
        specimen: specimens[bone.specimen].name,
        code: specimens[bone.specimen].code,
        bone: bone.name,
        features: bone.features.map(feature => Text(features[feature].name)),
      }),
    }
  })
}

fn show_tree(caller: SignedIn<Text>, request: Request, id: Str, number: Int) -> TreeView {
  database.read(request, state => {
    viewer = access.viewer_for(state, caller, id)
    _ = viewer.outcome(state)  // This fails until there is one.
    tree_view(state, viewer, number)
  })
}

// Both counts of changes are under the alternative: the reported tree's, and the favored one's.
data TrialView is Json { reading: Score, changes: Int, favors: RivalView? }
data RivalView is Json { tree: Int, changes: Int }

fn trial_view(trial: Trial, feature: Feature) -> TrialView {
  TrialView {
    reading: score_of(trial.alternative.reading, feature),
    changes: trial.changes,
    favors: trial.rival.map(rival => RivalView { tree: rival.position, changes: rival.changes }),
  }
}

// `scores` is by researcher.
data DisputeView is Json {
  feature: Text,
  bone: Text,
  important: Bool,
  scores: Map<Text, Score>,
  alternatives: List<TrialView>,
}

data SpecimenView is Json { name: Text, merged: Map<Text, Score>, disputes: List<DisputeView> }

fn show_specimen(caller: SignedIn<Text>, request: Request, id: Str, code: Str) -> SpecimenView {
  database.read(request, state => {
    viewer = access.viewer_for(state, caller, id)
    _ = viewer.outcome(state)  // This fails until there is one.
    specimens = viewer.revealed_specimens(state)
    at = error.found(specimens.find_where(specimen => specimen.code == code))
    findings = state.findings.get((id, at)) else panic("each specimen has findings")
    team_sheets = viewer.study.researchers.filter_map(researcher => {
      (researcher.name, try viewer.sheet(state, researcher.id, code))
    })

    var merged = Map<Text, Score>(), disputes = List<DisputeView>()
    for position, feature in viewer.design(state).features {
      merged[feature.name] = score_of(findings.merged[position], feature)
      trials = findings.trials.filter(trial => trial.alternative.feature == position)
      if trials.is_empty() { continue }

      var scores = Map<Text, Score>()
      for (name, sheet) in team_sheets {
        scores[name] = score_of(sheet.readings[position] else continue, feature)
      }

      disputes.push(DisputeView {
        feature: feature.name,
        bone: feature.bone,
        important: trials.any(trial => trial.is_important()),
        scores,
        alternatives: trials.map(trial => trial_view(trial, feature)),
      })
    }

    SpecimenView { name: specimens[at].name, merged, disputes }
  })
}
