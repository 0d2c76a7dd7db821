// Who may see and do what. Handlers don't test the caller themselves.
import error
import server/http { SignedIn }
import server/private_rows
import server/saved_state { Tx }
import ./design { CodeKey, Design, Specimen }
import ./sheets { Sheet }
import ./state { Outcome, State, Study }

// Someone who takes part in a study, and that study as it is now.
pub check Viewer { user_id: Text, pub readonly study_id: Text, pub readonly study: Study }

// Whether it has this study as it's stored, and the viewer really takes part in it.
pub spec fn Viewer.is_of(self, state: State, study_id: Str) -> Bool {
  @study_id == study_id
    and state.studies.row(study_id) == some(@study)
    and (@study.organizer.id == @user_id
      or any person in @study.researchers { person.id == @user_id })
}

// An outsider gets 404, as if there were no such study.
pub fn viewer_for(state: State, caller: SignedIn<Text>, study_id: Str) -> Viewer {
  claim if succeeds {
    result.user_id == caller.id and result.is_of(state, study_id)
  }

  admit(state, caller.id, study_id)
}

// A change uses this, so that a proof of the stored rules knows whom it's for.
pub fn writer_for(state: State, tx: Tx, study_id: Str) -> Viewer {
  claim if succeeds {
    result.user_id == tx.user_id and result.is_of(state, study_id)
  }

  admit(state, tx.user_id, study_id)
}

// The analysis has no caller, and sees what the organizer of a closed study does.
pub fn viewer_for_analysis(state: State, study_id: Str) -> Viewer? {
  claim if result is some(viewer) { viewer.study.is_closed and viewer.is_of(state, study_id) }

  study = try state.studies.get(study_id)
  if not study.is_closed { return none }
  Viewer { user_id: study.organizer.id, study_id, study }
}

fn admit(state: State, user_id: Str, study_id: Str) -> Viewer {
  study = error.found(state.studies.get(study_id))
  if study.organizer.id != user_id and not study.has_researcher(user_id) { fail error.not_found() }
  Viewer { user_id, study_id, study }
}

pub fn Viewer.require_organizer(self) {
  if @study.organizer.id != @user_id {
    fail error.forbidden("Only the organizer can do this.", code: "not_organizer")
  }
}

pub fn Viewer.require_researcher(self) {
  if not @study.has_researcher(@user_id) {
    fail error.forbidden("The organizer knows the codes, and can't score.", code: "not_blind")
  }
}

pub fn Viewer.require_open(self) {
  if @study.is_closed { fail error.conflict("This study is closed.", code: "closed") }
}

pub fn Viewer.require_closed(self) {
  if not @study.is_closed {
    fail error.conflict("This study is still open.", code: "not_closed")
  }
}

pub fn Viewer.design(self, state: State) -> Design {
  state.designs.get(@study_id) else panic("a study has a design")
}

// Returns none if the viewer may not know which specimen has which code.
pub fn Viewer.code_key(self, state: State) -> CodeKey? {
  claim if result is not none and not @study.is_closed {
    state.code_keys.row(@study_id)?.owner == @user_id
  }

  stored = state.code_keys.get(@study_id) else panic("a study has a key")
  stored.read(private_rows.read_as(if @study.is_closed { stored.owner } else { @user_id }))
}

pub fn Viewer.revealed_specimens(self, state: State) -> List<Specimen> {
  require @study.is_closed

  (@code_key(state) else panic("closing reveals the key")).specimens
}

// Returns none if there's no such sheet, or the viewer may not see it yet.
pub fn Viewer.sheet(self, state: State, researcher_id: Str, code: Str) -> Sheet? {
  claim if result is not none and not @study.is_closed {
    state.sheets.row((@study_id, researcher_id, code))?.owner == @user_id
  }

  stored = try state.sheets.get((@study_id, researcher_id, code))
  stored.read(private_rows.read_as(if @study.is_closed { stored.owner } else { @user_id }))
}

// Revision 0 is the blind result.
pub fn Viewer.outcome(self, state: State, revision: Int) -> Outcome {
  if not 0 <= revision <= state.revisions_of(@study_id).size { fail error.not_found() }
  @require_closed()
  state.outcomes.get((@study_id, revision))
    else fail error.conflict("The analysis hasn't finished.", code: "analyzing")
}
