// The stored data, and the rules that every change to it has to pass.
import server/saved_state { Tx }
import server/store
import ./design { Name }

pub data Person { id: Text, name: Text }

pub data Study { title: Name, organizer: Person }

pub data StudyIndexes { organizer: store.Index<Text> }

pub StudyIndexes is store.Indexes<Text, Study> {
  fn add_keys(edit self, _id: Text, study: Study) { @organizer.add(study.organizer.id) }
}

pub type State {
  pub studies: store.Table<Text, Study, store.InMemory, StudyIndexes> = store.Table(),
}

pub State is store.Tables

pub const database = saved_state.Database<State>.new()

const max_studies = 200

pub State is saved_state.Stored {
  keeps_members = true

  fn rules(before: State, after: State, edit tx: Tx) {
    // A new table won't compile until it's listed here.
    State { studies } = after

    only_organizer = studies.all_changes(before.studies, (_, was, now) => {
      (was is none or was?.organizer.id == tx.user_id)
        and (now is none or now?.organizer.id == tx.user_id)
    })

    tx.guard_rule("only its organizer changes a study", only_organizer)

    tx.guard_rule(
      "a member organizes at most 200 studies",
      studies.count_by(it => it.organizer, tx.user_id) <= max_studies,
      message: "You organize too many studies.",
    )
  }
}
