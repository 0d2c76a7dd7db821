// The routes by which a researcher scores a coded specimen.
import error
import json { Json }
import server/http { Request, Response, SignedIn }
import server/private_rows { Private }
import server/verbs { Verbs }
import ./access
import ./sheets { Score, Sheet }
import ./state { database }

pub fn add_routes(edit router: http.Router<Text>) {
  // This has room for being uncertain between all the states of every feature.
  router.with(
    http.Options { max_body: 4 << 20 },
    group => group.write("PUT /studies/:id/scores/:code", save),
  )
  router.read("GET /studies/:id/scores/:code", show)
}

data Scores is Json { scores: Map<Text, Score> }

// Replaces all of the caller's scores for this specimen.
fn save(caller: SignedIn<Text>, request: Request, id: Str, code: Str, sent: Scores) -> Response {
  database.write(request, caller, (state, tx) => {
    viewer = access.writer_for(state, tx, id)
    viewer.require_researcher()
    viewer.require_open()
    design = viewer.design(state)
    if not design.codes.has(code) { fail error.not_found() }

    if sent.scores.is_empty() {
      state.sheets.remove((id, tx.user_id, code))
    } else {
      sheet = Sheet.of(sent.scores, design.features)
      state.sheets.put((id, tx.user_id, code), Private(tx.user_id, sheet))
    }

    http.empty(204)
  })
}

fn show(caller: SignedIn<Text>, request: Request, id: Str, code: Str) -> Scores {
  database.read(request, state => {
    viewer = access.viewer_for(state, caller, id)
    viewer.require_researcher()
    design = viewer.design(state)
    if not design.codes.has(code) { fail error.not_found() }

    sheet = viewer.sheet(state, caller.id, code) else return Scores { scores: Map() }
    Scores { scores: sheet.scores(design.features) }
  })
}
