// A service that cleans a combine's yield logs, and scales them to the grain that was weighed.
// harvest/ has the cleaning and the arithmetic, routes/ the HTTP API, state.stet the stored data
// and access.stet who may do what. NOTES.md lists what must always hold, and rules.stet guards it.

import cores
import settings
import system
import server/auth
import server/config
import server/http
import server/members
import server/private_rows
import server/saved_state
import server/saved_state_disk
import ./access
import ./privacy
import ./routes/acceptance
import ./routes/accounts
import ./routes/batches
import ./routes/farms
import ./routes/fields
import ./routes/logs
import ./routes/review
import ./routes/tickets
import ./state { database }

// A farm's rows can only be opened for its people, or by the rules, which send nothing.
claim never uses private_rows.read_as except [
  access.viewer_for,
  access.writer_for,
  access.redeem_invitation,
  state.State.rules,
]

fn add_routes(edit router: http.Router<Text>) {
  accounts.add_routes(edit router)
  farms.add_routes(edit router)
  fields.add_routes(edit router)
  batches.add_routes(edit router)
  logs.add_routes(edit router)
  tickets.add_routes(edit router)
  review.add_routes(edit router)
  acceptance.add_routes(edit router)
  router.health("/healthz", () => true)
}

fn sign_in(request: http.SignInRequest) -> auth.SignIn<Text> {
  members.identify_caller(request, database.members())
}

// HOSTS lists the names that the server answers to, and DATA is the folder for its data.
fn main() {
  system.private_file_modes()  // so that this machine's other users can't read what it saves
  host = settings.host("HOST") else "127.0.0.1"
  port = settings.port("PORT") else 8080

  http_config = http.Config { max_body: 65_536, logged_params: ["farm", "batch", "log"] }

  // Check the settings first, since opening the data may upgrade it, and that can't be undone.
  http_config.validate(host)
  with saved_state.Store = saved_state_disk.open(database) {
    cores.each(config.core_count(port), _ => {
      http.serve(
        host,
        port,
        http_config,
        sign_in,
        http.coded_errors,
        add_routes,
        store: database.upkeep(),
      )
    })
  }
}
