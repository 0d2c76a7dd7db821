// The routes that set up a study and show it.
import json { Json }
import server/http { Created, Request, Response, SignedIn }
import server/private_rows { Private }
import server/verbs { Verbs }
import ./access { Viewer }
import ./design { are_distinct, Feature, Name, Specimen }
import ./state { database, Person, State, Study }

pub fn add_routes(edit router: http.Router<Text>) {
  // This has room for the most features and states, all with the longest names.
  router.with(
    http.Options { max_body: 4 << 20, cpu: 1s },
    group => group.write("POST /studies", create),
  )
  router.read("GET /studies/:id", show)
}

type SpecimenNames = List<Name>
  where 2 <= it.size <= 150 and are_distinct(it), "must have 2 to 150 different names"

type Features = List<Feature>
  where 1 <= it.size <= 500
      and are_distinct(it.map(feature => feature.name))
      and it.all(feature => are_distinct(feature.states)),
    "must have 1 to 500 features with different names, and none may repeat a state"

data NewStudy is Json { title: Name, specimens: SpecimenNames, features: Features }

data StudyView is Json {
  id: Text,
  title: Text,
  organizer: Text,
  features: List<Feature>,
  codes: List<Text>,
  key: List<Specimen>?,
}

fn view(state: State, viewer: Viewer) -> StudyView {
  design = viewer.design(state)
  StudyView {
    id: viewer.study_id,
    title: viewer.study.title,
    organizer: viewer.study.organizer.name,
    features: design.features,
    codes: design.codes,
    key: viewer.code_key(state)?.specimens,
  }
}

fn create(caller: SignedIn<Text>, request: Request, new: NewStudy) -> Response {
  (blinded, code_key) = design.blind(new.specimens, new.features)
  database.write(request, caller, (state, tx) => {
    member = tx.members.get(tx.user_id) else panic("a caller is a member")
    id = tx.new_id()
    organizer = Person { id: tx.user_id, name: member.name }
    state.studies.insert(id, Study { title: new.title, organizer })
    state.designs.insert(id, blinded)
    state.code_keys.insert(id, Private(tx.user_id, code_key))
    Created(view(state, access.viewer_for(state, caller, id))).respond()
  })
}

fn show(caller: SignedIn<Text>, request: Request, id: Str) -> StudyView {
  database.read(request, state => view(state, access.viewer_for(state, caller, id)))
}
