// A server where researchers score coded fossils alone, and then learn which of their
// disagreements would change the family tree. NOTES.md lists the rules that must always hold.

import cores
import settings
import system
import server/auth
import server/config
import server/http
import server/members
import server/private_rows
import server/saved_state
import ./access
import ./accounts
import ./closing
import ./disputes
import ./matrices
import ./privacy
import ./results
import ./revisions
import ./scoring
import ./state { database }
import ./studies

// Scores and the key to the codes are read only through these two functions, whose claims say that
// until closing they're for their owner alone.
claim never uses private_rows.read_as except [access.Viewer.sheet, access.Viewer.code_key]
claim never uses access.viewer_for_analysis except [closing.analyze_study]

fn add_routes(edit router: http.Router<Text>) {
  accounts.add_routes(edit router)
  studies.add_routes(edit router)
  scoring.add_routes(edit router)
  closing.add_routes(edit router)
  results.add_routes(edit router)
  disputes.add_routes(edit router)
  revisions.add_routes(edit router)
  matrices.add_routes(edit router)
  router.health("/healthz", () => true)
}

fn sign_in(request: http.SignInRequest) -> auth.SignIn<Text> {
  members.identify_caller(request, database.members())
}

// HOSTS lists the names that the server answers to, and DATA is the folder for its data.
fn main() {
  system.private_file_modes()  // so that this machine's other users can't read what it saves
  host = settings.host("HOST") else "127.0.0.1"
  port = settings.port("PORT") else 8080

  http_config = http.Config {
    max_body: 65_536,
    logged_params: ["id"],  // The log shows each write's :id, so it mustn't be a secret.
  }

  // Check the settings first, since opening the data may upgrade it, and that can't be undone.
  http_config.validate(host)
  with saved_state.Store = database.open() {
    cores.each(config.core_count(port), _ => {
      http.serve(
        host,
        port,
        http_config,
        sign_in,
        http.coded_errors,
        add_routes,
        store: database.upkeep(),
      )
    })
  }
}
