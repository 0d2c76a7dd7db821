// The route that downloads a study's scores as a NEXUS matrix.
import server/http { Request, Response, SignedIn }
import server/verbs { Verbs }
import ./access { Viewer }
import ./nexus { nexus, Row }
import ./results { WhichResult }
import ./state { database, State }

pub fn add_routes(edit router: http.Router<Text>) {
  router.read("GET /studies/:id/matrix", download)
}

fn download(caller: SignedIn<Text>, request: Request, id: Str, which: WhichResult) -> Response {
  http.text(200, database.read(request, state => matrix_for(state, caller, id, which.revision)))
}

pub fn matrix_for(state: State, caller: SignedIn<Text>, id: Str, revision: Int) -> Text {
  viewer = access.viewer_for(state, caller, id)
  rows = analyzed_rows(state, viewer, revision)
  nexus(viewer.design(state).features, rows)
}

// These are the scores that were stored with the result, and not a fresh merge.
fn analyzed_rows(state: State, viewer: Viewer, revision: Int) -> List<Row> {
  _ = viewer.outcome(state, revision)  // This fails until there is one.
  specimens = viewer.revealed_specimens(state)
  List.filled_by(specimens.size, at => {
    findings =
      state.findings.get((viewer.study_id, revision, at)) else panic("each specimen has findings")
    Row { name: specimens[at].name, readings: findings.merged }
  })
}
