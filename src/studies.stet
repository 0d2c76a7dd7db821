// The routes that set up a study.
import json { Json }
import server/http { Created, Request, Response, SignedIn }
import server/verbs { Verbs }
import ./design { Name }
import ./state { database, Person, Study }

pub fn add_routes(edit router: http.Router<Text>) { router.write("POST /studies", create) }

data NewStudy is Json { title: Name }
data StudyView is Json { id: Text, title: Text, organizer: Text }

fn create(caller: SignedIn<Text>, request: Request, new: NewStudy) -> Response {
  database.write(request, caller, (state, tx) => {
    member = tx.members.get(tx.user_id) else panic("a caller is a member")
    id = tx.new_id()
    organizer = Person { id: tx.user_id, name: member.name }
    state.studies.insert(id, Study { title: new.title, organizer })
    Created(StudyView { id, title: new.title, organizer: member.name }).respond()
  })
}
