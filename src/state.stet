// The stored data, and the rules that every change to it has to pass.
import server/private_rows { Private }
import server/saved_state { Tx }
import server/store
import ./design { CodeKey, Design, Name }
import ./sheets { Sheet }

pub data Person { id: Text, name: Text }

pub const max_researchers = 12

pub data Study { title: Name, organizer: Person, researchers: List<Person> = [] }
  where researchers.size <= max_researchers
    // The organizer knows the codes, and so couldn't score blind.
    and researchers.all(researcher => researcher.id != organizer.id)

pub fn Study.has_researcher(self, id: Str) -> Bool {
  @researchers.any(researcher => researcher.id == id)
}

pub data StudyIndexes { organizer: store.Index<Text>, participant: store.Index<Text> }

pub StudyIndexes is store.Indexes<Text, Study> {
  fn add_keys(edit self, _id: Text, study: Study) {
    @organizer.add(study.organizer.id)
    @participant.add(study.organizer.id)
    for researcher in study.researchers { @participant.add(researcher.id) }
  }
}

// Each table's key begins with a study's id.
pub type State {
  pub studies: store.Table<Text, Study, store.InMemory, StudyIndexes> = store.Table(),
  pub designs: store.Table<Text, Design> = store.Table(),
  pub code_keys: store.Table<Text, Private<CodeKey>> = store.Table(),  // owned by the organizer
  // By study, researcher and code, and owned by that researcher.
  pub sheets: store.Table<(Text, Text, Text), Private<Sheet>> = store.Table(),
}

pub State is store.Tables

pub const database = saved_state.Database<State>.new()

const max_studies = 200

pub State is saved_state.Stored {
  keeps_members = true

  fn rules(before: State, after: State, edit tx: Tx) {
    // A new table won't compile until it's listed here.
    State { studies, designs, code_keys, sheets } = after

    only_organizer = studies.all_changes(before.studies, (_, was, now) => {
      (was is none or was?.organizer.id == tx.user_id)
        and (now is none or now?.organizer.id == tx.user_id)
    })

    tx.guard_rule("only its organizer changes a study", only_organizer)

    // Scores refer to features and states by position, and to specimens by code.
    is_design_fixed = designs.all_changes(
      before.designs,
      (id, was, _) => was is none or not studies.has(id),
    )
      and code_keys.all_changes(
        before.code_keys,
        (id, was, _) => was is none or not studies.has(id),
      )
    tx.guard_rule("a study's features and codes never change", is_design_fixed)

    // Scores also go when their researcher is removed from the study.
    only_own_scores = sheets.all_changes(before.sheets, ((id, researcher, _), _, now) => {
      if studies.get(id) is some(study) and study.has_researcher(researcher) {
        researcher == tx.user_id and (now is none or now?.owner == researcher)
      } else {
        now is none
      }
    })

    tx.guard_rule("only a researcher changes their own scores", only_own_scores)

    tx.guard_rule(
      "a member organizes at most 200 studies",
      studies.count_by(it => it.organizer, tx.user_id) <= max_studies,
      message: "You organize too many studies.",
    )
  }
}
