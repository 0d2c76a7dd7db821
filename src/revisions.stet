// The routes that record what a team agreed, and show that record.
import error
import json { Json }
import server/http { Accepted, Reply, Request, Response, SignedIn }
import server/saved_state { Tx }
import server/verbs { Verbs }
import ./access
import ./agreements { Agreements, Dispute, in_force, Revision }
import ./closing
import ./design { Feature, Name, Specimen }
import ./readings { Reading }
import ./sheets { reading_of, Score, score_of }
import ./state { database, max_revisions, State, Status }

pub fn add_routes(edit router: http.Router<Text>) {
  router.with(
    http.Options { max_body: design.max_body, cpu: 1s },
    group => group.write("POST /studies/:id/revisions", create),
  )

  // The record of the 20 largest requests has 120 MB.
  router.with(
    http.Options { cpu: 3s, memory: 512 << 20 },
    group => group.read("GET /studies/:id/revisions", list),
  )
}

pub data AgreeEntry is Json { code: Text, feature: Text, score: Score }
pub data WithdrawEntry is Json { code: Text, feature: Text }

pub data NewRevision is Json {
  note: Name,
  agree: List<AgreeEntry> = [],
  withdraw: List<WithdrawEntry> = [],
} where 1 <= agree.size + withdraw.size <= 1000, "must have 1 to 1,000 entries"

data Started is Json { revision: Int, status: Status }

fn create(caller: SignedIn<Text>, request: Request, id: Str, new: NewRevision) -> Response {
  database.write(request, caller, (state, tx) => {
    reply = revise(edit state, tx, id, new)
    closing.queue_analysis(edit tx, id)
    reply
  })
}

pub fn revise(edit state: State, tx: Tx, id: Str, new: NewRevision) -> Response {
  viewer = access.writer_for(state, tx, id)
  viewer.require_organizer()
  earlier = state.revisions_of(id)
  _ = viewer.outcome(state, earlier.size)  // This fails until the latest result is there.
  if earlier.size >= max_revisions {
    fail error.conflict("A study has at most 20 revisions.", code: "too_many_revisions")
  }

  specimens = viewer.revealed_specimens(state)
  features = viewer.design(state).features
  agree = readings_agreed(new.agree, specimens, features, state, id)
  withdraw = disputes_withdrawn(new.withdraw, specimens, features, in_force(earlier), agree)
  state.revisions.put(id, earlier + [Revision { note: new.note, agree, withdraw }])
  Accepted(Started { revision: earlier.size + 1, status: :analyzing }).respond()
}

fn readings_agreed(
  entries: [AgreeEntry],
  specimens: [Specimen],
  features: [Feature],
  state: State,
  id: Str,
) -> Map<Dispute, Reading> {
  var agree = Map<Dispute, Reading>()
  for at, entry in entries {
    field = "agree[{at}]"
    dispute = dispute_named(entry.code, entry.feature, specimens, features, field)
    reading = error.check_field(
      field,
      reading_of(entry.score, features[dispute.feature]),
      "must name one of the feature's states, or at least two if it's uncertain",
    )

    if not is_disputed(state, id, dispute) { fail bad_entry(field, "isn't a dispute") }
    if agree.has(dispute) {
      fail bad_entry(field, "names the same dispute as another entry")
    }

    agree[dispute] = reading
  }

  agree
}

// `agreed` is what's in force so far, and `agree` is what the same request agrees.
fn disputes_withdrawn(
  entries: [WithdrawEntry],
  specimens: [Specimen],
  features: [Feature],
  agreed: Agreements,
  agree: Map<Dispute, Reading>,
) -> Set<Dispute> {
  var withdraw = Set<Dispute>()
  for at, entry in entries {
    field = "withdraw[{at}]"
    dispute = dispute_named(entry.code, entry.feature, specimens, features, field)
    if agree.has(dispute) or withdraw.has(dispute) {
      fail bad_entry(field, "names the same dispute as another entry")
    }

    if not agreed.has(dispute) { fail bad_entry(field, "isn't agreed") }
    withdraw.add(dispute)
  }

  withdraw
}

fn dispute_named(
  code: Str,
  name: Str,
  specimens: [Specimen],
  features: [Feature],
  field: Str,
) -> Dispute {
  specimen = specimens.find_where(it => it.code == code)
    else fail bad_entry(field, "has a code that isn't this study's")
  feature = features.find_where(it => it.name == name)
    else fail bad_entry(field, "has a feature that isn't this study's")
  Dispute { specimen, feature }
}

// The blind result has a trial for every dispute, and for nothing else.
fn is_disputed(state: State, id: Str, dispute: Dispute) -> Bool {
  state.findings.read((id, 0, dispute.specimen), findings => {
    findings.trials.any(trial => trial.alternative.feature == dispute.feature)
  }) else panic("each specimen has findings")
}

fn bad_entry(field: Str, take reason: error.Sentence) -> error.Error {
  error.with_field(error.new_with_cause(400, reason, :invalid), field)
}

pub data RevisionView is Json {
  revision: Int,
  status: Status,
  note: Text,
  agree: List<AgreeEntry>,
  withdraw: List<WithdrawEntry>,
}

pub data RevisionList is Json { revisions: List<RevisionView> }

fn list(caller: SignedIn<Text>, request: Request, id: Str) -> RevisionList {
  database.read(request, state => revisions_for(state, caller, id))
}

pub fn revisions_for(state: State, caller: SignedIn<Text>, id: Str) -> RevisionList {
  viewer = access.viewer_for(state, caller, id)
  if not viewer.study.is_closed { return RevisionList { revisions: [] } }

  specimens = viewer.revealed_specimens(state)
  features = viewer.design(state).features
  saved = state.revisions_of(id)
  RevisionList {
    revisions: List.filled_by(saved.size, at => RevisionView {
      revision: at + 1,
      status: state.result_status(id, at + 1),
      note: saved[at].note,
      agree: saved[at].agree.map((dispute, reading) => AgreeEntry {
        code: specimens[dispute.specimen].code,
        feature: features[dispute.feature].name,
        score: score_of(reading, features[dispute.feature]),
      }),
      withdraw: saved[at].withdraw.map(dispute => WithdrawEntry {
        code: specimens[dispute.specimen].code,
        feature: features[dispute.feature].name,
      }),
    }),
  }
}
