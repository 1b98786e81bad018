// An HTTP service that puts the events of computers with unreliable clocks on one timeline.
// NOTES.md lists what must never happen, and README.md says what checks each of those rules.

import cores
import settings
import system
import server/account
import server/auth
import server/config
import server/http
import server/members
import server/private_rows
import server/saved_state
import ./access
import ./accounts
import ./clusters
import ./computers
import ./contradictions
import ./deleting
import ./helpers
import ./outage_routes
import ./posting
import ./queries
import ./ruling_routes
import ./state { database }

// A cluster's rows can only be read for those whom these functions' claims let in.
claim never uses private_rows.read_as except [
  access.viewer_for,
  access.owner_for,
  access.poster_for,
]

// Nobody is signed up except by a request to join that has been admitted.
claim before account.sign_up_with_rules(_, _, _, _, _) inside accounts.join {
  access.SignUp.admit returned _
}

fn add_routes(edit router: http.Router<Text>) {
  accounts.add_routes(edit router)
  clusters.add_routes(edit router)
  computers.add_routes(edit router)
  posting.add_routes(edit router)
  queries.add_routes(edit router)
  outage_routes.add_routes(edit router)
  contradictions.add_routes(edit router)
  ruling_routes.add_routes(edit router)
  helpers.add_routes(edit router)
  deleting.add_routes(edit router)
  router.health("/healthz", () => true)
}

fn sign_in(request: http.SignInRequest) -> auth.SignIn<Text> {
  members.identify_caller(request, database.members())
}

// HOSTS lists the names that the server answers to, and DATA is the folder for its data.
fn main() {
  system.private_file_modes()  // so that this machine's other users can't read what it saves
  host = settings.host("HOST") else "127.0.0.1"
  port = settings.port("PORT") else 8080
  sign_up: access.SignUp = if settings.secret("SIGNUP_CODE") is some(code) {
    :with_code(code)
  } else {
    :anyone
  }

  http_config = http.Config { max_body: 65_536 }

  // Check the settings first, since opening the data may upgrade it, and that can't be undone.
  http_config.validate(host)
  with settings.Given = settings.give(sign_up), saved_state.Store = database.open() {
    // Up to four cores serve requests. They share what's provided above, and each has its own
    // copy of anything that's created inside this call.
    cores.each(config.core_count(port), _ => {
      http.serve(
        host,
        port,
        http_config,
        sign_in,
        http.coded_errors,
        add_routes,
        store: database.upkeep(),
      )
    })
  }
}
