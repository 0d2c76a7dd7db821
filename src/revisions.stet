// The routes that record what a team agreed, and show that record.
import error
import json { Json }
import server/http { Accepted, Reply, Request, Response, SignedIn }
import server/saved_state { Tx }
import server/verbs { Verbs }
import ./access
import ./agreements { in_force }
import ./closing
import ./design
import ./entries { AgreeEntry, NewRevision, WithdrawEntry }
import ./sheets { score_of }
import ./state { database, max_revisions, State, Status }

pub fn add_routes(edit router: http.Router<Text>) {
  router.with(
    http.Options { max_body: design.max_body, cpu: 1s },
    group => group.write("POST /studies/:id/revisions", create),
  )

  // The record of the 20 largest requests has 120 MB.
  router.with(
    http.Options { cpu: 3s, memory: 512 << 20 },
    group => group.read("GET /studies/:id/revisions", list),
  )
}

data Started is Json { revision: Int, status: Status }

fn create(caller: SignedIn<Text>, request: Request, id: Str, new: NewRevision) -> Response {
  database.write(request, caller, (state, tx) => {
    reply = revise(edit state, tx, id, new)
    closing.queue_analysis(edit tx, id)
    reply
  })
}

// It's inline so that the proof in src/privacy.stet follows its code, and not just its claims.
pub inline fn revise(edit state: State, tx: Tx, id: Str, new: NewRevision) -> Response {
  claim if succeeds {
    state.revisions_of(id).size == (old state).revisions_of(id).size + 1
      and state.revisions_of(id).last() is some(saved)
      and new.is_kept_as(saved, state.specimens(id), state.features(id), state.findings, id)
  }

  viewer = access.writer_for(state, tx, id)
  viewer.require_organizer()
  earlier = state.revisions_of(id)
  _ = viewer.outcome(state, earlier.size)  // This fails until the latest result is there.
  if earlier.size >= max_revisions {
    fail error.conflict("A study has at most 20 revisions.", code: "too_many_revisions")
  }

  specimens = viewer.revealed_specimens(state)
  features = viewer.design(state).features
  revision = new.to_revision(specimens, features, in_force(earlier), state.findings, id)
  state.revisions.put(id, earlier + [revision])
  Accepted(Started { revision: earlier.size + 1, status: :analyzing }).respond()
}

pub data RevisionView is Json {
  revision: Int,
  status: Status,
  note: Text,
  agree: List<AgreeEntry>,
  withdraw: List<WithdrawEntry>,
}

pub data RevisionList is Json { revisions: List<RevisionView> }

fn list(caller: SignedIn<Text>, request: Request, id: Str) -> RevisionList {
  database.read(request, state => revisions_for(state, caller, id))
}

pub fn revisions_for(state: State, caller: SignedIn<Text>, id: Str) -> RevisionList {
  viewer = access.viewer_for(state, caller, id)
  if not viewer.study.is_closed { return RevisionList { revisions: [] } }

  specimens = viewer.revealed_specimens(state)
  features = viewer.design(state).features
  saved = state.revisions_of(id)
  RevisionList {
    revisions: List.filled_by(saved.size, at => RevisionView {
      revision: at + 1,
      status: state.result_status(id, at + 1),
      note: saved[at].note,
      agree: saved[at].agree.map((dispute, reading) => AgreeEntry {
        code: specimens[dispute.specimen].code,
        feature: features[dispute.feature].name,
        score: score_of(reading, features[dispute.feature]),
      }),
      withdraw: saved[at].withdraw.map(dispute => WithdrawEntry {
        code: specimens[dispute.specimen].code,
        feature: features[dispute.feature].name,
      }),
    }),
  }
}
