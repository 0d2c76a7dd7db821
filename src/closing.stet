// Closing a study, and the job that analyzes it then and after each revision.
import cores
import error
import json { Json }
import tasks
import server/http { Accepted, Reply, Request, Response, SignedIn }
import server/jobs
import server/saved_state { Tx }
import server/verbs { Verbs }
import ./access { Viewer }
import ./notebooks { Notebook }
import ./reports { Report, report_on }
import ./state { database, State, Status, Study }
import ./trees { Tree }

// A job holds a study's id, and is owned by its organizer. A study has at most one at a time, since
// it can't be revised until its last result is saved.
type Analyses {}
Analyses is jobs.Queue { name = "analyses" }

pub fn add_routes(edit router: http.Router<Text>) {
  router.write("POST /studies/:id/close", close)

  // The largest studies take about a minute. A study can't be closed again, so giving up on its
  // job, as a queue does after three days of failures, would leave it without a result for good.
  options = jobs.Options {
    give_up: :not_ever,
    max_concurrent: 2,
    max_concurrent_per_owner: 1,
    try_timeout: 1h,
    limits: tasks.Limits { cpu: :total(30m) },
  }

  router.background(() => Analyses {}.run(database, :exact, analyze_study, save, options))
}

pub fn queue_analysis(edit tx: Tx, id: Str) { Analyses {}.add(edit tx, tx.user_id, id) }

data Closed is Json { status: Status }

fn close(caller: SignedIn<Text>, request: Request, id: Str) -> Response {
  database.write(request, caller, (state, tx) => {
    reply = close_study(edit state, tx, id)
    queue_analysis(edit tx, id)
    reply
  })
}

pub fn close_study(edit state: State, tx: Tx, id: Str) -> Response {
  viewer = access.writer_for(state, tx, id)
  viewer.require_organizer()
  viewer.require_open()
  if state.sheets.count_under(id) == 0 {
    fail error.conflict("Nobody has scored anything yet.", code: "no_scores")
  }

  state.studies.put(id, Study { ..viewer.study, is_closed: true })
  Accepted(Closed { status: :analyzing }).respond()
}

// Specimens are in the order of the key.
fn collect_notebooks(state: State, viewer: Viewer) -> List<Notebook> {
  proved require viewer.is_of(state, viewer.study_id) and viewer.study.is_closed
  claim state.has_notebooks(viewer.study_id, result)

  specimens = viewer.revealed_specimens(state)
  viewer.study.researchers.map(researcher => {
    specimens.map(specimen => viewer.sheet(state, researcher.id, specimen.code))
  })
}

// Returns the trees that were found in the results before this revision's.
fn earlier_trees(state: State, id: Str, revision: Size) -> List<Tree> {
  claim every earlier in 0..revision {
    every number: Int {
      if state.trees.row((id, earlier, number)) is some(found) { result.has(found.tree) }
    }
  }

  var trees = List<Tree>()
  for earlier in 0..revision {
    for found in take state.trees.all().under((id, earlier)).values() {
      trees.push(take found.tree)
    }
  }

  trees
}

data Analyzed { revision: Size, report: Frozen<Report> }

// Works out the study's next result, which is for its last revision if it has any. Returns none if
// the study has been deleted.
fn analyze_study(job: jobs.Job<Text>) -> Analyzed? {
  claim if succeeds and result is some(done) {
    any saved_state.Database<State>.state(_) returned read {
      done.report.is_of(read, job.value, done.revision)
    }
  }

  state = database.state()
  viewer = try access.viewer_for_analysis(state, job.value)
  team = collect_notebooks(state, viewer)
  revision = state.revisions_of(job.value).size
  agreed = state.agreed_at(job.value, revision)
  earlier = earlier_trees(state, job.value, revision)
  features = viewer.design(state).features
  names = viewer.revealed_specimens(state).map(specimen => Text(specimen.name))
  prove features == state.features(job.value) and names.size == state.specimens(job.value).size
  report = cores.compute(() => Frozen.of(report_on(team, agreed, earlier, features, names)))
    else fail error.other("the analysis was stopped")
  prove state.has_notebooks(job.value, report.basis.team)
  Analyzed { revision, report }
}

fn save(edit state: State, edit _tx: Tx, id: Text, answer: Analyzed?) {
  claim if answer is some(done)
      and (old state).studies.has(id)
      and done.report.is_of(old state, id, done.revision) {
    done.report.basis.is_stored(state, id, done.revision)
  }

  done = answer else return
  study = state.studies.get(id) else return  // It was deleted during its analysis.
  if not study.is_closed { panic("a closed study never reopens") }
  if done.revision > state.revisions_of(id).size { panic("a revision goes only with its study") }

  done.report.add_to(edit state, id, done.revision)
}
