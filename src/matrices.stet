// The route that downloads a study's scores as a NEXUS matrix.
import error
import server/http { Request, Response, SignedIn }
import server/members { Members }
import server/verbs { Verbs }
import ./access { Viewer }
import ./nexus { nexus, Row }
import ./readings { Reading }
import ./state { database, State }

pub fn add_routes(edit router: http.Router<Text>) {
  router.read("GET /studies/:id/matrix", download)
}

pub data WhichMatrix { revision: Int?, researcher: Text? }

// So an empty `?researcher=` names nobody, and isn't taken to ask for the merged scores.
pub WhichMatrix is http.Query { null_is_none = false }

fn download(caller: SignedIn<Text>, request: Request, id: Str, which: WhichMatrix) -> Response {
  members = database.members()
  http.text(200, database.read(request, state => matrix_for(state, members, caller, id, which)))
}

pub fn matrix_for(
  state: State,
  members: Members,
  caller: SignedIn<Text>,
  id: Str,
  which: WhichMatrix,
) -> Text {
  viewer = access.viewer_for(state, caller, id)
  rows = if which.researcher is some(name) {
    if which.revision is not none {
      fail error.bad_request("Give a researcher or a revision, and not both.")
    }

    saved_rows(state, viewer, error.found(members.by_name(name)).id)
  } else {
    analyzed_rows(state, viewer, which.revision else 0)
  }

  nexus(viewer.design(state).features, rows)
}

// These are the scores that were stored with the result, and not a fresh merge.
fn analyzed_rows(state: State, viewer: Viewer, revision: Int) -> List<Row> {
  _ = viewer.outcome(state, revision)  // This fails until there is one.
  specimens = viewer.revealed_specimens(state)
  List.filled_by(specimens.size, at => {
    findings =
      state.findings.get((viewer.study_id, revision, at)) else panic("each specimen has findings")
    Row { name: specimens[at].name, readings: findings.merged }
  })
}

fn saved_rows(state: State, viewer: Viewer, researcher_id: Str) -> List<Row> {
  if not viewer.study.has_researcher(researcher_id) { fail error.not_found() }

  // Even a researcher's own scores, beside the names, would tell them the key to the codes.
  viewer.require_closed()
  unscored = List.filled(viewer.design(state).features.size, Reading.missing)
  viewer.revealed_specimens(state).map(specimen => {
    sheet = viewer.sheet(state, researcher_id, specimen.code)
      else return Row { name: specimen.name, readings: unscored }
    Row { name: specimen.name, readings: sheet.readings.map(reading => reading else :missing) }
  })
}
