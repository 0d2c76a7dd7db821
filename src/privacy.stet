// Proves that no reply gives away an open study's secrets, whether by what it shows or by how it
// refuses. Nothing calls this code. Add a function here for each new route that reads studies.
import error
import server/http { SignedIn }
import server/members { Members }
import server/private_rows { Private }
import server/saved_state { Tx }
import ./closing
import ./design { CodeKey }
import ./disputes
import ./entries { NewRevision }
import ./matrices { WhichMatrix }
import ./results
import ./revisions
import ./scoring { Scores }
import ./sheets { Sheet }
import ./state { State }
import ./studies { Wanted }

// What one of a study's secrets might have been instead.
pub type Swap =
  | key(id: Text, other: CodeKey)
  | scores(id: Text, researcher_id: Text, code: Text, other: Sheet)

// Returns none if there's no such secret, or the user may know it. The stored rules prove that a
// key's owner is the organizer, and that a sheet's is the researcher who made it.
fn swapped(state: State, user_id: Str, swap: Swap) -> State? {
  var changed = copy state
  match swap {
    :key(id, other) => {
      owner = (try state.code_keys.get(id)).owner
      if owner == user_id or (try state.studies.get(id)).is_closed { return none }
      changed.code_keys.put(id, Private(owner, other))
    }
    :scores(id, researcher_id, code, other) => {
      owner = (try state.sheets.get((id, researcher_id, code))).owner
      if owner == user_id or (try state.studies.get(id)).is_closed { return none }
      changed.sheets.put((id, researcher_id, code), Private(owner, other))
    }
  }

  changed
}

type Answer<T> = replied(T) | refused(error.Error)

fn answer<T>(route: fn() -> T fails error.Error) -> Answer<T> {
  :replied(route() catch refusal { return :refused(refusal) })
}

// Whether a read gives the same answer after the swap.
inline fn reads_alike<T>(
  state: State,
  user_id: Str,
  swap: Swap,
  route: fn(State) -> T fails error.Error,
) -> ProofOnly<Bool> {
  changed = swapped(state, user_id, swap) else return proof_only(true)
  before = answer(() => route(state))
  after = answer(() => route(changed))
  proof_only(identical(before, after))
}

// Whether a write gives the same answer after the swap, and copies the secret to no other row.
inline fn writes_alike<T>(
  edit state: State,
  user_id: Str,
  swap: Swap,
  route: fn(edit State) -> T fails error.Error,
) -> ProofOnly<Bool> {
  var changed = swapped(state, user_id, swap) else return proof_only(true)
  before = answer(() => route(edit state))

  // allow(lost-edit): it's only compared.
  after = answer(() => route(edit changed))
  proof_only(identical(before, after) and differ_only_by(state, changed, swap))
}

spec fn differ_only_by(a: State, b: State, swap: Swap) -> Bool {
  // A new table won't compile until it's listed here.
  State { studies, designs, code_keys, sheets, revisions, outcomes, trees, findings } = a

  studies.contents() == b.studies.contents()
    and designs.contents() == b.designs.contents()
    and revisions.contents() == b.revisions.contents()
    and (every key: (Text, Int) { outcomes.row(key) == b.outcomes.row(key) })
    and (every key: (Text, Int, Int) {
      trees.row(key) == b.trees.row(key) and findings.row(key) == b.findings.row(key)
    })
    and (every id: Text {
      code_keys.row(id) == b.code_keys.row(id) or (swap is :key(swapped_id, _) and id == swapped_id)
    })
    and every key: (Text, Text, Text) {
      sheets.row(key) == b.sheets.row(key)
        or (swap is :scores(id, researcher_id, code, _) and key == (id, researcher_id, code))
    }
}

pub fn showing_the_list(
  state: State,
  caller: SignedIn<Text>,
  swap: Swap,
  wanted: Wanted,
) -> ProofOnly<Bool> fails nothing {
  claim result

  reads_alike(state, caller.id, swap, it => studies.studies_for(it, caller, wanted))
}

pub fn showing_a_study(state: State, caller: SignedIn<Text>, swap: Swap, id: Str) -> ProofOnly<Bool>
    fails nothing {
  claim result

  reads_alike(state, caller.id, swap, it => studies.study_for(it, caller, id))
}

pub fn showing_own_scores(
  state: State,
  caller: SignedIn<Text>,
  swap: Swap,
  id: Str,
  code: Str,
) -> ProofOnly<Bool> fails nothing {
  claim result

  reads_alike(state, caller.id, swap, it => scoring.own_scores(it, caller, id, code))
}

pub fn showing_a_result(
  state: State,
  caller: SignedIn<Text>,
  swap: Swap,
  id: Str,
  revision: Int,
) -> ProofOnly<Bool> fails nothing {
  claim result

  reads_alike(state, caller.id, swap, it => results.result_for(it, caller, id, revision))
}

pub fn showing_a_tree(
  state: State,
  caller: SignedIn<Text>,
  swap: Swap,
  id: Str,
  revision: Int,
  number: Int,
) -> ProofOnly<Bool> fails nothing {
  claim result

  reads_alike(state, caller.id, swap, it => results.tree_for(it, caller, id, revision, number))
}

pub fn showing_a_specimen(
  state: State,
  caller: SignedIn<Text>,
  swap: Swap,
  id: Str,
  revision: Int,
  code: Str,
) -> ProofOnly<Bool> fails nothing {
  claim result

  reads_alike(state, caller.id, swap, it => disputes.specimen_for(it, caller, id, revision, code))
}

pub fn showing_the_revisions(
  state: State,
  caller: SignedIn<Text>,
  swap: Swap,
  id: Str,
) -> ProofOnly<Bool> fails nothing {
  claim result

  reads_alike(state, caller.id, swap, it => revisions.revisions_for(it, caller, id))
}

pub fn downloading_a_matrix(
  state: State,
  members: Members,
  caller: SignedIn<Text>,
  swap: Swap,
  id: Str,
  which: WhichMatrix,
) -> ProofOnly<Bool> fails nothing {
  claim result

  reads_alike(state, caller.id, swap, it => matrices.matrix_for(it, members, caller, id, which))
}

pub fn saving_scores(
  edit state: State,
  tx: Tx,
  swap: Swap,
  id: Str,
  code: Str,
  sent: Scores,
) -> ProofOnly<Bool> fails nothing {
  claim result

  writes_alike(
    edit state,
    tx.user_id,
    swap,
    it => scoring.replace_scores(edit it, tx, id, code, sent),
  )
}

pub fn adding_a_researcher(
  edit state: State,
  tx: Tx,
  swap: Swap,
  id: Str,
  name: Str,
) -> ProofOnly<Bool> fails nothing {
  claim result

  writes_alike(edit state, tx.user_id, swap, it => studies.add_to_team(edit it, tx, id, name))
}

pub fn removing_a_researcher(
  edit state: State,
  tx: Tx,
  swap: Swap,
  id: Str,
  name: Str,
) -> ProofOnly<Bool> fails nothing {
  claim result

  writes_alike(edit state, tx.user_id, swap, it => studies.remove_from_team(edit it, tx, id, name))
}

pub fn closing_a_study(edit state: State, tx: Tx, swap: Swap, id: Str) -> ProofOnly<Bool>
    fails nothing {
  claim result

  writes_alike(edit state, tx.user_id, swap, it => closing.close_study(edit it, tx, id))
}

pub fn revising_a_study(
  edit state: State,
  tx: Tx,
  swap: Swap,
  id: Str,
  new: NewRevision,
) -> ProofOnly<Bool> fails nothing {
  claim result

  writes_alike(edit state, tx.user_id, swap, it => revisions.revise(edit it, tx, id, new))
}

pub fn deleting_a_study(edit state: State, tx: Tx, swap: Swap, id: Str) -> ProofOnly<Bool>
    fails nothing {
  claim result

  writes_alike(edit state, tx.user_id, swap, it => studies.delete_study(edit it, tx, id))
}
