// The routes that show what a closed study found. Each claims that its reply is true of the scores
// that were saved, given a result that was stored as src/closing.stet proves.
import error
import json { Json }
import server/http { Later, Request, SignedIn }
import server/verbs { Verbs }
import ./access { Viewer }
import ./agreements { Agreements, are_in_force }
import ./analysis { Analysis, FoundTree }
import ./bones { Bone }
import ./consensus { groups_only_in }
import ./design { Feature, Specimen }
import ./editions { dispute_counts, edition_of }
import ./joint { JointDispute }
import ./newick { newick, spells }
import ./queries
import ./readings { is_disagreement }
import ./reports { Basis }
import ./state { database, Outcome, State }
import ./trees { length }

pub fn add_routes(edit router: http.Router<Text>) {
  router.read("GET /studies/:id/result", show)
  router.read("GET /studies/:id/result/trees/:number", show_tree)
}

// Revision 0 is the blind result.
pub data WhichResult is http.Query { revision: Int = 0 }

pub const result_query: [Str] = ["revision"]

fn show(
  caller: SignedIn<Text>,
  request: Request,
  id: Str,
  which: Later<WhichResult>,
) -> ResultView {
  queries.require_only(request, result_query)
  revision = which.read().revision
  database.read(request, state => result_for(state, caller, id, revision))
}

fn show_tree(
  caller: SignedIn<Text>,
  request: Request,
  id: Str,
  number: Later<Int>,
  which: Later<WhichResult>,
) -> TreeView {
  queries.require_only(request, result_query)
  (position, revision) = (number.read(), which.read().revision)
  database.read(request, state => tree_for(state, caller, id, revision, position))
}

// `changes` is for the merged scores, or in a revision the agreed ones where there are any.
pub data TreeView is Json { newick: Text, changes: Int }

// Whether its text is this one of the trees found, and its count is that tree's exact minimum.
spec fn TreeView.shows(self, analysis: Analysis, number: Int, names: [Text]) -> Bool {
  analysis.trees.get(number) is some(found)
    and found.tree.is_whole(names.size)
    and spells(@newick.bytes, found.tree, names)
    and @changes == length(found.tree, analysis.columns)
}

// Tree 0 is the reported one.
pub fn tree_for(
  state: State,
  caller: SignedIn<Text>,
  id: Str,
  revision: Int,
  number: Int,
) -> TreeView {
  claim every basis: Basis {
    if succeeds and basis.is_stored(state, id, revision) {
      result.shows(basis.analysis, number, state.names(id))
    }
  }

  viewer = access.viewer_for(state, caller, id)
  _ = viewer.outcome(state, revision)  // This fails until there is one.
  tree_view(error.found(state.trees.get((id, revision, number))), viewer.revealed_specimens(state))
}

fn tree_view(found: FoundTree, specimens: [Specimen]) -> TreeView {
  names = specimens.map(specimen => Text(specimen.name))
  TreeView { newick: newick(found.tree, names), changes: found.changes }
}

// `features` are those whose disputes are worth examining.
pub data BoneView is Json { specimen: Text, code: Text, bone: Text, features: List<Text> }

spec fn BoneView.shows(self, bone: Bone, specimens: [Specimen], features: [Feature]) -> Bool {
  specimens.get(bone.specimen) is some(specimen)
    and @specimen == specimen.name
    and @code == specimen.code
    and @bone == bone.name
    and @features.size == bone.features.size
    and every i, position in bone.features {
      features.get(position) is some(feature) and @features[i] == feature.name
    }
}

fn bone_views(bones: [Bone], specimens: [Specimen], features: [Feature]) -> List<BoneView> {
  claim result.size == bones.size
  claim every i, bone in bones { result[i].shows(bone, specimens, features) }

  bones.map(bone => BoneView {
    specimen: specimens[bone.specimen].name,
    code: specimens[bone.specimen].code,
    bone: bone.name,
    features: bone.features.map(feature => Text(features[feature].name)),
  })
}

pub data JointView is Json { feature: Text, bone: Text, specimens: List<Text> }

spec fn JointView.shows(
  self,
  dispute: JointDispute,
  specimens: [Specimen],
  features: [Feature],
) -> Bool {
  features.get(dispute.feature) is some(feature)
    and @feature == feature.name
    and @bone == feature.bone
    and @specimens.size == dispute.specimens.size
    and every i, position in dispute.specimens {
      specimens.get(position) is some(specimen) and @specimens[i] == specimen.name
    }
}

spec fn show_all(
  views: List<JointView>?,
  stored: List<JointDispute>?,
  specimens: [Specimen],
  features: [Feature],
) -> Bool {
  opaque  // so that it doesn't slow down the proof in src/privacy.stet

  disputes = stored else return views is none
  views is some(shown)
    and shown.size == disputes.size
    and every i, dispute in disputes { shown[i].shows(dispute, specimens, features) }
}

fn joint_views(
  stored: List<JointDispute>?,
  specimens: [Specimen],
  features: [Feature],
) -> List<JointView>? {
  claim show_all(result, stored, specimens, features)

  disputes = try stored
  disputes.map(dispute => JointView {
    feature: features[dispute.feature].name,
    bone: features[dispute.feature].bone,
    specimens: dispute.specimens.map(specimen => Text(specimens[specimen].name)),
  })
}

pub data ResultView is Json {
  tree: TreeView,
  trees_found: Int,
  shortest_trees: Int,
  consensus: Text,
  some_trees_dropped: Bool,
  disputes: Int,
  important_disputes: Int,
  disputes_to_examine: Int?,  // none if the result's edition lacks `rules_out`
  bones: List<BoneView>,
  joint_disputes: List<JointView>?,  // none if its edition lacks them

  // The blind result has none of these.
  revision: Int? = none,
  agreed_disputes: Int? = none,
  groups_gained: List<List<Text>>? = none,
  groups_lost: List<List<Text>>? = none,
}

// It's inline so that the proof in src/privacy.stet follows its code, and not just its claims.
pub inline fn result_for(
  state: State,
  caller: SignedIn<Text>,
  id: Str,
  revision: Int,
) -> ResultView {
  claim every basis: Basis {
    if succeeds and basis.is_stored(state, id, revision) {
      result.tree.shows(basis.analysis, 0, state.names(id))
        and result.trees_found == basis.analysis.trees.size
        and result.shortest_trees
          == basis.analysis.trees.count(found => found.changes == result.tree.changes)
        and result.some_trees_dropped == basis.analysis.is_truncated
        and result.disputes
          == basis.blind.sum(column => column.count(readings => is_disagreement(readings)))
    }
  }

  claim if succeeds and revision > 0 {
    any agreed: Agreements {
      are_in_force(agreed, state.history(id, revision)) and result.agreed_disputes == agreed.size
    }
  }

  // The bones are the stored ones, which `Basis.is_stored` says are the right ones.
  claim if succeeds {
    state.outcomes.row((id, revision)) is some(outcome)
      and result.bones.size == outcome.bones.size
      and every i, bone in outcome.bones {
        result.bones[i].shows(bone, state.specimens(id), state.features(id))
      }
  }

  // So are the joint disputes.
  claim if succeeds and state.outcomes.row((id, revision)) is some(outcome) {
    show_all(result.joint_disputes, outcome.joint_disputes, state.specimens(id), state.features(id))
  }

  claim if succeeds and state.outcomes.row((id, revision)) is some(outcome) {
    listed = result.bones.sum(bone => bone.features.size)
    if edition_of(outcome).has_rules_out {
      outcome.important_count is some(count)
        and result.important_disputes == count
        and result.disputes_to_examine is some(shown)
        and shown == listed
    } else {
      result.important_disputes == listed and result.disputes_to_examine is none
    }
  }

  viewer = access.viewer_for(state, caller, id)
  outcome = viewer.outcome(state, revision)
  reported = error.found(state.trees.get((id, revision, 0)))
  specimens = viewer.revealed_specimens(state)
  prove every basis: Basis {
    if basis.is_stored(state, id, revision) {
      basis.analysis.trees.get(0) == some(reported)
        and reported.tree.is_whole(state.names(id).size)
        and reported.changes == length(reported.tree, basis.analysis.columns)
    }
  }

  view = result_view(
    outcome,
    reported,
    state.trees.count_under((id, revision)),
    specimens,
    viewer.design(state).features,
  )

  if revision == 0 { return view }

  blind = viewer.outcome(state, 0)
  ResultView {
    ..view,
    revision,
    agreed_disputes: state.agreed_at(id, revision).size,
    groups_gained: group_views(outcome.consensus, blind.consensus, specimens),
    groups_lost: group_views(blind.consensus, outcome.consensus, specimens),
  }
}

// Returns the names in each group that the consensus `shown` has and `other` lacks.
fn group_views(shown: Str, other: Str, specimens: [Specimen]) -> List<List<Text>> {
  names = specimens.map(specimen => Text(specimen.name))
  groups_only_in(shown, other, names).map(group => group.map(specimen => names[specimen]))
}

fn result_view(
  outcome: Outcome,
  reported: FoundTree,
  trees_found: Int,
  specimens: [Specimen],
  features: [Feature],
) -> ResultView {
  (important_disputes, disputes_to_examine) = dispute_counts(outcome)
  ResultView {
    tree: tree_view(reported, specimens),
    trees_found,
    shortest_trees: outcome.shortest_count,
    consensus: outcome.consensus,
    some_trees_dropped: outcome.is_truncated,
    disputes: outcome.dispute_count,
    important_disputes,
    disputes_to_examine,
    bones: bone_views(outcome.bones, specimens, features),
    joint_disputes: joint_views(outcome.joint_disputes, specimens, features),
  }
}
