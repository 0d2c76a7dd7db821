// The route that downloads a study's scores as a NEXUS matrix.
import error
import server/http { Later, Request, Response, SignedIn }
import server/members { Members }
import server/verbs { Verbs }
import ./access { Viewer }
import ./nexus { nexus, Row, spells }
import ./queries
import ./reports { Basis }
import ./state { database, State }

pub fn add_routes(edit router: http.Router<Text>) {
  router.read("GET /studies/:id/matrix", download)
}

pub data WhichMatrix { revision: Int?, researcher: Text? }

// So an empty `?researcher=` names nobody, and isn't taken to ask for the merged scores.
pub WhichMatrix is http.Query { null_is_none = false }

fn download(
  caller: SignedIn<Text>,
  request: Request,
  id: Str,
  query: Later<WhichMatrix>,
) -> Response {
  queries.require_only(request, ["revision", "researcher"])
  which = query.read()
  members = database.members()
  http.text(200, database.read(request, state => matrix_for(state, members, caller, id, which)))
}

// Whether each of the study's specimens has a row under its name, in the organizer's order.
spec fn are_named(rows: [Row], state: State, id: Str) -> Bool {
  rows.size == state.specimens(id).size
    and every at, specimen in state.specimens(id) { rows[at].name == specimen.name }
}

// Whether they have just the scores that were stored with this result.
spec fn are_analyzed(rows: [Row], state: State, id: Str, revision: Int) -> Bool {
  are_named(rows, state, id) and every at, row in rows {
    state.findings.row((id, revision, at)) is some(findings) and row.readings == findings.merged
  }
}

// Those are the scores that it was analyzed on, if it was stored as src/closing.stet proves.
pub proof fn rows_are_true(rows: [Row], state: State, id: Text, revision: Int, basis: Basis) {
  require are_analyzed(rows, state, id, revision), basis.is_stored(state, id, revision)
  claim every at, row in rows {
    row.readings.size == state.features(id).size and every feature, reading in row.readings {
      basis.analysis.columns.get(feature)?.get(at) == some(reading)
    }
  }
}

// Whether they have just this researcher's saved scores, and are missing wherever there's none.
spec fn are_saved(rows: [Row], state: State, id: Str, researcher_id: Str) -> Bool {
  are_named(rows, state, id) and every at, specimen in state.specimens(id) {
    rows[at].readings.size == state.features(id).size
      and every feature, reading in rows[at].readings {
        if state.sheet(id, researcher_id, specimen.code) is some(sheet)
            and sheet.readings.get(feature) is some(some(saved)) {
          reading == saved
        } else {
          reading is :missing
        }
      }
  }
}

spec fn WhichMatrix.asks_for(self, rows: [Row], state: State, members: Members, id: Str) -> Bool {
  name = @researcher else return are_analyzed(rows, state, id, @revision else 0)
  members.by_name(name) is some(member) and are_saved(rows, state, id, member.id)
}

// It's inline so that the proof in src/privacy.stet follows its code, and not just its claims.
pub inline fn matrix_for(
  state: State,
  members: Members,
  caller: SignedIn<Text>,
  id: Str,
  which: WhichMatrix,
) -> Text {
  claim if succeeds {
    any rows: List<Row> {
      spells(result.bytes, state.features(id), rows) and which.asks_for(rows, state, members, id)
    }
  }

  // Nobody gets names beside scores while anyone can still score, and an outsider never does.
  claim if succeeds {
    state.studies.row(id) is some(study)
      and study.is_closed
      and (study.organizer.id == caller.id or study.has_researcher(caller.id))
  }

  viewer = access.viewer_for(state, caller, id)
  rows = if which.researcher is some(name) {
    if which.revision is not none {
      fail error.bad_request("Give a researcher or a revision, and not both.")
    }

    saved_rows(state, viewer, error.found(members.by_name(name)).id)
  } else {
    analyzed_rows(state, viewer, which.revision else 0)
  }

  nexus(viewer.design(state).features, rows)
}

// These are the scores that were stored with the result, and not a fresh merge.
fn analyzed_rows(state: State, viewer: Viewer, revision: Int) -> List<Row> {
  proved require viewer.is_of(state, viewer.study_id)
  claim if succeeds {
    viewer.study.is_closed and are_analyzed(result, state, viewer.study_id, revision)
  }

  _ = viewer.outcome(state, revision)  // This fails until there is one.
  specimens = viewer.revealed_specimens(state)
  List.filled_by(specimens.size, at => {
    findings =
      state.findings.get((viewer.study_id, revision, at)) else panic("each specimen has findings")
    Row { name: specimens[at].name, readings: findings.merged }
  })
}

fn saved_rows(state: State, viewer: Viewer, researcher_id: Str) -> List<Row> {
  proved require viewer.is_of(state, viewer.study_id)
  claim if succeeds {
    viewer.study.is_closed and are_saved(result, state, viewer.study_id, researcher_id)
  }

  if not viewer.study.has_researcher(researcher_id) { fail error.not_found() }

  // Even a researcher's own scores, beside the names, would tell them the key to the codes.
  viewer.require_closed()
  feature_count = viewer.design(state).features.size
  viewer.revealed_specimens(state).map(specimen => {
    sheet = viewer.sheet(state, researcher_id, specimen.code)
    readings = List.filled_by(feature_count, feature => sheet?.readings[feature] else :missing)
    Row { name: specimen.name, readings }
  })
}
