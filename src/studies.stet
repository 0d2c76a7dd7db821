// The routes that set up a study and show it.
import error
import json { Json }
import server/http { Created, Request, Response, SignedIn }
import server/private_rows { Private }
import server/saved_state { Tx }
import server/verbs { Verbs }
import ./access { Viewer }
import ./design { are_distinct, Feature, Name, NewName, Specimen }
import ./readings { max_states }
import ./state { database, max_researchers, Person, State, Status, Study }

pub fn add_routes(edit router: http.Router<Text>) {
  // This has room for the most features and states, all with the longest names.
  router.with(
    http.Options { max_body: design.max_body, cpu: 1s },
    group => group.write("POST /studies", create),
  )
  router.read("GET /studies", list)
  router.read("GET /studies/:id", show)
  router.write("DELETE /studies/:id", delete)
  router.write("POST /studies/:id/researchers", add_researcher)
  router.write("DELETE /studies/:id/researchers/:name", remove_researcher)
}

type SpecimenNames = List<NewName>
  where 2 <= it.size <= 150 and are_distinct(stored_names(it)), "must have 2 to 150 different names"

type NewStates = List<NewName> where 2 <= it.size <= max_states, "must have 2 to 16 states"

data NewFeature is Json { name: NewName, bone: NewName, states: NewStates }

fn NewFeature.stored(self) -> Feature {
  Feature { name: @name, bone: @bone, states: stored_names(@states) }
}

fn stored_names(names: [NewName]) -> List<Name> { names.map(name => Name(name)) }

type Features = List<NewFeature>
  where 1 <= it.size <= 500
      and are_distinct(it.map(feature => Name(feature.name)))
      and it.all(feature => are_distinct(stored_names(feature.states))),
    "must have 1 to 500 features with different names, and none may repeat a state"

data NewStudy is Json { title: NewName, specimens: SpecimenNames, features: Features }

pub data ResearcherView is Json { name: Text, specimens_scored: Int }

pub data StudyView is Json {
  id: Text,
  title: Text,
  status: Status,
  organizer: Text,
  researchers: List<ResearcherView>,
  features: List<Feature>,
  codes: List<Text>,
  key: List<Specimen>?,
}

fn view(state: State, viewer: Viewer) -> StudyView {
  design = viewer.design(state)
  StudyView {
    id: viewer.study_id,
    title: viewer.study.title,
    status: state.status(viewer.study_id, viewer.study),
    organizer: viewer.study.organizer.name,
    researchers: viewer.study.researchers.map(person => ResearcherView {
      name: person.name,
      specimens_scored: state.sheets.count_under((viewer.study_id, person.id)),
    }),
    features: design.features,
    codes: design.codes,
    key: viewer.code_key(state)?.specimens,
  }
}

fn create(caller: SignedIn<Text>, request: Request, new: NewStudy) -> Response {
  features = new.features.map(feature => feature.stored())
  (blinded, code_key) = design.blind(stored_names(new.specimens), features)
  database.write(request, caller, (state, tx) => {
    member = tx.members.get(tx.user_id) else panic("a caller is a member")
    id = tx.new_id()
    organizer = Person { id: tx.user_id, name: member.name }
    state.studies.insert(id, Study { title: new.title, organizer })
    state.designs.insert(id, blinded)
    state.code_keys.insert(id, Private(tx.user_id, code_key))
    Created(view(state, access.writer_for(state, tx, id))).respond()
  })
}

fn show(caller: SignedIn<Text>, request: Request, id: Str) -> StudyView {
  database.read(request, state => study_for(state, caller, id))
}

pub fn study_for(state: State, caller: SignedIn<Text>, id: Str) -> StudyView {
  view(state, access.viewer_for(state, caller, id))
}

fn delete(caller: SignedIn<Text>, request: Request, id: Str) -> Response {
  database.write(request, caller, (state, tx) => delete_study(edit state, tx, id))
}

pub fn delete_study(edit state: State, tx: Tx, id: Str) -> Response {
  access.writer_for(state, tx, id).require_organizer()
  state.remove_study(id)
  http.empty(204)
}

pub type PageSize = Int where 1 <= it <= 200
pub data Wanted is http.Query { from: Text = "", limit: PageSize = 50 }

pub data Listed is Json { id: Text, title: Text, status: Status, organizer: Text }
pub data StudyList { studies: List<Listed>, next: Text? }
StudyList is Json { writes_null = true }

fn list(caller: SignedIn<Text>, request: Request, wanted: Wanted) -> StudyList {
  database.read(request, state => studies_for(state, caller, wanted))
}

pub fn studies_for(state: State, caller: SignedIn<Text>, wanted: Wanted) -> StudyList {
  mine = state.studies.all_with_key(it => it.participant, caller.id)
  page = mine.page(wanted.from, wanted.limit, (id, study) => {
    Listed {
      id,
      title: study.title,
      status: state.status(id, study),
      organizer: study.organizer.name,
    }
  })

  StudyList { studies: page.items, next: page.next }
}

data NewResearcher is Json { name: Text }

fn add_researcher(
  caller: SignedIn<Text>,
  request: Request,
  id: Str,
  new: NewResearcher,
) -> Response {
  database.write(request, caller, (state, tx) => add_to_team(edit state, tx, id, new.name))
}

pub fn add_to_team(edit state: State, tx: Tx, id: Str, name: Str) -> Response {
  viewer = access.writer_for(state, tx, id)
  viewer.require_organizer()
  viewer.require_open()
  study = viewer.study
  member = error.check_field("name", tx.members.by_name(name), "isn't a member's name")
  if member.id == study.organizer.id {
    fail error.conflict("The organizer knows the codes, and can't score.", code: "not_blind")
  }

  if study.has_researcher(member.id) {
    fail error.conflict("They're already in this study.", code: "already_added")
  }

  if study.researchers.size == max_researchers {
    fail error.conflict("A study has at most 12 researchers.", code: "too_many_researchers")
  }

  researchers = study.researchers + [Person { id: member.id, name: member.name }]
  state.studies.put(id, Study { ..study, researchers })
  Created(ResearcherView { name: member.name, specimens_scored: 0 }).respond()
}

fn remove_researcher(caller: SignedIn<Text>, request: Request, id: Str, name: Str) -> Response {
  database.write(request, caller, (state, tx) => remove_from_team(edit state, tx, id, name))
}

pub fn remove_from_team(edit state: State, tx: Tx, id: Str, name: Str) -> Response {
  viewer = access.writer_for(state, tx, id)
  viewer.require_organizer()
  viewer.require_open()
  study = viewer.study
  member = error.found(tx.members.by_name(name))
  if not study.has_researcher(member.id) { fail error.not_found() }

  researchers = study.researchers.filter(person => person.id != member.id)
  state.studies.put(id, Study { ..study, researchers })
  _ = state.sheets.remove_range(:under((id, member.id)))
  http.empty(204)
}
