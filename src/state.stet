// The stored data, and the rules that every change to it has to pass.
import json { Json }
import server/private_rows { Private }
import server/saved_state { Tx }
import server/store
import ./agreements { Agreements, are_in_force, in_force, Revision }
import ./analysis { FoundTree, Trial }
import ./bones { Bone }
import ./design { CodeKey, Design, Feature, Name, Specimen }
import ./joint { JointDispute }
import ./notebooks { Notebook }
import ./readings { Reading }
import ./sheets { Sheet }

pub data Person { id: Text, name: Text }

pub const max_researchers = 12
pub const max_revisions = 20

pub data Study {
  title: Name,
  organizer: Person,
  researchers: List<Person> = [],
  is_closed: Bool = false,
}
  where researchers.size <= max_researchers
    // The organizer knows the codes, and so couldn't score blind.
    and researchers.all(researcher => researcher.id != organizer.id)

pub fn Study.has_researcher(self, id: Str) -> Bool {
  @researchers.any(researcher => researcher.id == id)
}

fn Study.lists_each_once(self) -> Bool {
  every j in 0..@researchers.size {
    every i in 0..j { @researchers[i].id != @researchers[j].id }
  }
}

pub data StudyIndexes { organizer: store.Index<Text>, participant: store.Index<Text> }

pub StudyIndexes is store.Indexes<Text, Study> {
  fn add_keys(edit self, _id: Text, study: Study) {
    @organizer.add(study.organizer.id)
    @participant.add(study.organizer.id)
    for researcher in study.researchers { @participant.add(researcher.id) }
  }
}

// `shortest_count` is how many of the trees need as few changes as the reported one.
pub data Outcome {
  shortest_count: Size,
  consensus: Text,  // of those trees, in the Newick format
  is_truncated: Bool,
  dispute_count: Size,
  bones: List<Bone>,
  // An older program saved a result without these, as src/editions.stet says.
  important_count: Size?,
  joint_disputes: List<JointDispute>?,
}

// One specimen's merged reading of each feature, and the trials of its disputed readings.
pub data Findings { merged: List<Reading>, trials: List<Trial> }

// Each table's key begins with a study's id.
pub type State {
  pub studies: store.Table<Text, Study, store.InMemory, StudyIndexes> = store.Table(),
  pub designs: store.Table<Text, Design> = store.Table(),
  pub code_keys: store.Table<Text, Private<CodeKey>> = store.Table(),  // owned by the organizer
  // By study, researcher and code, and owned by that researcher.
  pub sheets: store.Table<(Text, Text, Text), Private<Sheet>> = store.Table(),
  pub revisions: store.Table<Text, List<Revision>> = store.Table(),  // Revision 1 comes first.

  // An analysis adds these, under its study and revision. Revision 0 is the blind result.
  pub outcomes: store.Table<(Text, Int), Outcome> = store.Table(),
  pub trees: store.Table<(Text, Int, Int), FoundTree> = store.Table(),    // by position
  pub findings: store.Table<(Text, Int, Int), Findings> = store.Table(),  // by position in the key
}

pub State is store.Tables {
  outcomes as store.key_version(2, by: blind_outcome_key)
  trees as store.key_version(2, by: blind_row_key)
  findings as store.key_version(2, by: blind_row_key)
}

// A result that was saved before there were revisions is its study's blind one.
fn blind_outcome_key(id: Text) -> (Text, Int)? { (id, 0) }
fn blind_row_key(key: (Text, Int)) -> (Text, Int, Int)? { (key.0, 0, key.1) }

// These let a claim read a study's rows. Code has to go through src/access.stet.
pub spec fn State.features(self, id: Str) -> [Feature] { @designs.row(id)?.features else [] }

pub spec fn State.researchers(self, id: Str) -> [Person] { @studies.row(id)?.researchers else [] }

pub spec fn State.specimens(self, id: Str) -> [Specimen] {
  stored = @code_keys.row(id) else return []
  stored.read(private_rows.read_as(stored.owner))?.specimens else []
}

pub spec fn State.names(self, id: Str) -> [Text] {
  @specimens(id).map(specimen => Text(specimen.name))
}

pub spec fn State.sheet(self, id: Str, researcher_id: Str, code: Str) -> Sheet? {
  stored = try @sheets.row((id, researcher_id, code))
  stored.read(private_rows.read_as(stored.owner))
}

// The revisions up to and including this one.
pub spec fn State.history(self, id: Str, revision: Int) -> [Revision] {
  all = @revisions.row(id) else return []
  if 0 <= revision <= all.size { all[..revision] } else { all }
}

// Whether these are the study's saved scores: for each researcher, their sheet for each
// specimen.
pub spec fn State.has_notebooks(self, id: Str, team: [Notebook]) -> Bool {
  team.size == @researchers(id).size and every number, researcher in @researchers(id) {
    team[number].size == @specimens(id).size and every at, specimen in @specimens(id) {
      team[number][at] == @sheet(id, researcher.id, specimen.code)
    }
  }
}

pub const database = saved_state.Database<State>.new()

pub type Status = open | analyzing | finished
pub Status is Json

pub fn State.status(self, id: Str, study: Study) -> Status {
  if study.is_closed { @result_status(id, 0) } else { :open }
}

pub fn State.result_status(self, id: Str, revision: Int) -> Status {
  if @outcomes.has((id, revision)) { :finished } else { :analyzing }
}

pub fn State.revisions_of(self, id: Str) -> List<Revision> { @revisions.get(id) else [] }

// Returns the agreements that this revision was analyzed on.
pub fn State.agreed_at(self, id: Str, revision: Int) -> Agreements {
  claim are_in_force(result, @history(id, revision))

  in_force(@revisions_of(id)[..revision])
}

pub fn State.remove_study(edit self, id: Str) {
  // A new table won't compile until it's listed here.
  State {
    studies: _,
    designs: _,
    code_keys: _,
    sheets: _,
    revisions: _,
    outcomes: _,
    trees: _,
    findings: _,
  } = self

  @studies.remove(id)
  @designs.remove(id)
  @code_keys.remove(id)
  @revisions.remove(id)
  _ = @sheets.remove_range(:under(id))
  _ = @outcomes.remove_range(:under(id))
  _ = @trees.remove_range(:under(id))
  _ = @findings.remove_range(:under(id))
}

fn State.is_closed(self, id: Str) -> Bool { @studies.get(id) is some(study) and study.is_closed }

const max_studies = 200

pub State is saved_state.Stored {
  keeps_members = true
  keeps_jobs = true

  fn rules(before: State, after: State, edit tx: Tx) {
    // A new table won't compile until it's listed here.
    State { studies, designs, code_keys, sheets, revisions, outcomes, trees, findings } = after

    only_organizer = studies.all_changes(before.studies, (_, was, now) => {
      (was is none or was?.organizer.id == tx.user_id)
        and (now is none or now?.organizer.id == tx.user_id)
    })

    kept_organizer = tx.keeps_rule("only its organizer changes a study", only_organizer)
    proved require kept_organizer

    // Otherwise their readings would count twice in a merge.
    listed_once = studies.all_changes(before.studies, (_, was, now) => {
      now?.lists_each_once() != false or was?.lists_each_once() == false
    })

    kept_team = tx.keeps_rule("nobody is a study's researcher twice", listed_once)
    proved require kept_team

    // Scores refer to features and states by position, and to specimens by code.
    same_design =
      designs.all_changes(before.designs, (id, was, _) => was is none or not studies.has(id))
    same_key =
      code_keys.all_changes(before.code_keys, (id, was, _) => was is none or not studies.has(id))
    kept_design =
      tx.keeps_rule("a study's features and codes never change", same_design and same_key)
    proved require kept_design

    // A key's owner decides who can read it.
    true_owner = code_keys.all_changes(before.code_keys, (id, _, now) => {
      now is none or now?.owner == studies.get(id)?.organizer.id
    })

    kept_key = tx.keeps_rule("the key to the codes belongs to the organizer", true_owner)
    proved require kept_key

    // Scores also go when their researcher is removed from the study.
    only_own_scores = sheets.all_changes(before.sheets, ((id, researcher, _), _, now) => {
      if studies.get(id) is some(study) and study.has_researcher(researcher) {
        researcher == tx.user_id and (now is none or now?.owner == researcher)
      } else {
        now is none
      }
    })

    kept_scores = tx.keeps_rule("only a researcher changes their own scores", only_own_scores)
    proved require kept_scores

    stays_closed = studies.all_changes(before.studies, (id, was, now) => {
      not before.is_closed(id) or now is none or now == was
    })

    same_scores = sheets.all_changes(before.sheets, ((id, _, _), _, _) => not after.is_closed(id))
    kept_closed = tx.keeps_rule(
      "a closed study never reopens, and its scores never change",
      stays_closed and same_scores,
    )
    proved require kept_closed

    is_result_final = outcomes.all_changes(
      before.outcomes,
      ((id, revision), _, _) => may_change_result(before, after, id, revision),
    )
      and trees.all_changes(
        before.trees,
        ((id, revision, _), _, _) => may_change_result(before, after, id, revision),
      )
      and findings.all_changes(
        before.findings,
        ((id, revision, _), _, _) => may_change_result(before, after, id, revision),
      )
    kept_result =
      tx.keeps_rule("only a closed study gets results, and each only once", is_result_final)
    proved require kept_result

    only_added = revisions.all_changes(before.revisions, (id, was, now) => {
      study = studies.get(id) else return now is none
      earlier = was else []
      study.organizer.id == tx.user_id
        and before.outcomes.has((id, earlier.size))
        and now is some(all)
        and all.size == earlier.size + 1
        and all.size <= max_revisions
        and all[..earlier.size] == earlier
    })

    kept_revisions = tx.keeps_rule(
      "revisions never change, and only the organizer adds one, after the last result and up to 20",
      only_added,
    )
    proved require kept_revisions

    only_recorded = outcomes.all_changes(before.outcomes, ((id, revision), _, now) => {
      now is none or 0 <= revision <= before.revisions_of(id).size
    })

    kept_recorded = tx.keeps_rule("a revision is recorded before it gets a result", only_recorded)
    proved require kept_recorded

    tx.guard_rule(
      "a member organizes at most 200 studies",
      studies.count_by(it => it.organizer, tx.user_id) <= max_studies,
      message: "You organize too many studies.",
    )
  }
}

// A result's rows are added together, and go only when their study does.
fn may_change_result(before: State, after: State, id: Str, revision: Int) -> Bool {
  if not after.studies.has(id) { return before.studies.has(id) }
  before.is_closed(id)
    and not before.outcomes.has((id, revision))
    and after.outcomes.has((id, revision))
}
