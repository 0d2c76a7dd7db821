// The routes by which a researcher scores a coded specimen.
import error
import json { Json }
import server/http { Request, Response, SignedIn }
import server/private_rows { Private }
import server/saved_state { Tx }
import server/verbs { Verbs }
import ./access
import ./design
import ./sheets { Score, Sheet }
import ./state { database, State }

pub fn add_routes(edit router: http.Router<Text>) {
  // This has room for being uncertain between all the states of every feature.
  router.with(
    http.Options { max_body: design.max_body },
    group => group.write("PUT /studies/:id/scores/:code", save),
  )
  router.read("GET /studies/:id/scores/:code", show)
}

pub data Scores is Json { scores: Map<Text, Score> }

fn save(caller: SignedIn<Text>, request: Request, id: Str, code: Str, sent: Scores) -> Response {
  database.write(request, caller, (state, tx) => replace_scores(edit state, tx, id, code, sent))
}

// Replaces all of the caller's scores for this specimen.
pub fn replace_scores(edit state: State, tx: Tx, id: Str, code: Str, sent: Scores) -> Response {
  claim if succeeds {
    match state.sheet(id, tx.user_id, code) {
      some(sheet) => sheet.records(sent.scores, state.features(id))
        and sheet.has_only_states_of(state.features(id))
      none => sent.scores.is_empty()
    }
  }

  claim state.sheets.differs_only_at(old state.sheets, (id, tx.user_id, code))

  viewer = access.writer_for(state, tx, id)
  viewer.require_researcher()
  viewer.require_open()
  design = viewer.design(state)
  if not design.codes.has(code) { fail error.not_found() }

  if sent.scores.is_empty() {
    state.sheets.remove((id, tx.user_id, code))
  } else {
    sheet = Sheet.of(sent.scores, design.features)
    state.sheets.put((id, tx.user_id, code), Private(tx.user_id, sheet))
  }

  http.empty(204)
}

fn show(caller: SignedIn<Text>, request: Request, id: Str, code: Str) -> Scores {
  database.read(request, state => own_scores(state, caller, id, code))
}

pub fn own_scores(state: State, caller: SignedIn<Text>, id: Str, code: Str) -> Scores {
  viewer = access.viewer_for(state, caller, id)
  viewer.require_researcher()
  design = viewer.design(state)
  if not design.codes.has(code) { fail error.not_found() }

  sheet = viewer.sheet(state, caller.id, code) else return Scores { scores: Map() }
  Scores { scores: sheet.scores(design.features) }
}
