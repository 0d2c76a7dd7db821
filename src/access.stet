// Who may see and do what. Handlers don't test the caller themselves.
import error
import server/http { SignedIn }
import server/private_rows
import server/saved_state { Tx }
import ./design { CodeKey, Design }
import ./sheets { Sheet }
import ./state { State, Study }

// Someone who takes part in a study, and that study as it is now.
pub check Viewer { user_id: Text, pub readonly study_id: Text, pub readonly study: Study }

// An outsider gets 404, as if there were no such study.
pub fn viewer_for(state: State, caller: SignedIn<Text>, study_id: Str) -> Viewer {
  admit(state, caller.id, study_id)
}

// A change uses this, so that a proof of the stored rules knows whom it's for.
pub fn writer_for(state: State, tx: Tx, study_id: Str) -> Viewer {
  admit(state, tx.user_id, study_id)
}

fn admit(state: State, user_id: Str, study_id: Str) -> Viewer {
  study = error.found(state.studies.get(study_id))
  if study.organizer.id != user_id and not study.has_researcher(user_id) { fail error.not_found() }
  Viewer { user_id, study_id, study }
}

pub fn Viewer.require_organizer(self) {
  if @study.organizer.id != @user_id {
    fail error.forbidden("Only the organizer can do this.", code: "not_organizer")
  }
}

pub fn Viewer.require_researcher(self) {
  if not @study.has_researcher(@user_id) {
    fail error.forbidden("The organizer knows the codes, and can't score.", code: "not_blind")
  }
}

pub fn Viewer.design(self, state: State) -> Design {
  state.designs.get(@study_id) else panic("a study has a design")
}

// Returns none if the viewer may not know which specimen has which code.
pub fn Viewer.code_key(self, state: State) -> CodeKey? {
  stored = state.code_keys.get(@study_id) else panic("a study has a key")
  stored.read(private_rows.read_as(@user_id))
}

pub fn Viewer.own_sheet(self, state: State, code: Str) -> Sheet? {
  stored = try state.sheets.get((@study_id, @user_id, code))
  stored.read(private_rows.read_as(@user_id))
}
