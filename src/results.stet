// The routes that show what a closed study found.
import error
import json { Json }
import server/http { Request, SignedIn }
import server/verbs { Verbs }
import ./access { Viewer }
import ./newick { newick }
import ./state { database, State }

pub fn add_routes(edit router: http.Router<Text>) {
  router.read("GET /studies/:id/result", show)
  router.read("GET /studies/:id/result/trees/:number", show_tree)
}

// `changes` is for the merged scores.
data TreeView is Json { newick: Text, changes: Int }

// Tree 0 is the reported one.
fn tree_view(state: State, viewer: Viewer, number: Int) -> TreeView {
  found = error.found(state.trees.get((viewer.study_id, number)))
  names = viewer.revealed_specimens(state).map(specimen => Text(specimen.name))
  TreeView { newick: newick(found.tree, names), changes: found.changes }
}

data ResultView is Json {
  tree: TreeView,
  trees_found: Int,
  shortest_trees: Int,
  some_trees_dropped: Bool,
}

fn show(caller: SignedIn<Text>, request: Request, id: Str) -> ResultView {
  database.read(request, state => {
    viewer = access.viewer_for(state, caller, id)
    outcome = viewer.outcome(state)
    ResultView {
      tree: tree_view(state, viewer, 0),
      trees_found: state.trees.count_under(id),
      shortest_trees: outcome.shortest_count,
      some_trees_dropped: outcome.is_truncated,
    }
  })
}

fn show_tree(caller: SignedIn<Text>, request: Request, id: Str, number: Int) -> TreeView {
  database.read(request, state => {
    viewer = access.viewer_for(state, caller, id)
    _ = viewer.outcome(state)  // This fails until there is one.
    tree_view(state, viewer, number)
  })
}
