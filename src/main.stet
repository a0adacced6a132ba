// Defect or Extra Work takes an agency's deliveries through its client's acceptance. NOTES.md lists
// the rules that must always hold, and README.md says how each is checked.

import cores
import settings
import system
import server/auth
import server/config
import server/http
import server/members
import server/private_rows
import server/saved_state
import ./access
import ./accounts
import ./complaints
import ./deliveries
import ./errors
import ./milestones
import ./orders
import ./projects
import ./state { database }

// A project's rows can only be read for someone who is on it, to end a review or release a
// holdback on time, or to check a change against the rules.
claim never uses private_rows.read_as except [
  access.viewer_for,
  access.let_time_pass,
  state.State.rules,
]

fn add_routes(edit router: http.Router<Text>) {
  accounts.add_routes(edit router)
  projects.add_routes(edit router)
  milestones.add_routes(edit router)
  orders.add_routes(edit router)
  deliveries.add_routes(edit router)
  complaints.add_routes(edit router)
  router.health("/healthz", () => true)
}

fn sign_in(request: http.SignInRequest) -> auth.SignIn<Text> {
  members.identify_caller(request, database.members())
}

// HOSTS lists the names that the server answers to, and DATA is the folder for its data.
fn main() {
  system.private_file_modes()  // so that this machine's other users can't read what it saves
  host = settings.host("HOST") else "127.0.0.1"
  port = settings.port("PORT") else 8080
  admission = accounts.read_admission()

  http_config = http.Config {
    max_body: 65_536,
    logged_params: ["id"],  // The log shows each write's :id, so it mustn't be a secret.
  }

  // Check the settings first, since opening the data may upgrade it, and that can't be undone.
  http_config.validate(host)
  with saved_state.Store = database.open(), settings.Given = settings.give(admission) {
    cores.each(config.core_count(port), _ => {
      http.serve(
        host,
        port,
        http_config,
        sign_in,
        errors.reply,
        add_routes,
        store: database.upkeep(),
      )
    })
  }
}
