// A job board for a jeweler's outside artisans. NOTES.md lists what must always hold, and README.md
// says what makes sure of it.

import cores
import settings
import system
import server/auth
import server/config
import server/http
import server/members
import server/saved_state
import ./access
import ./accounts
import ./added_work
import ./artisans
import ./handovers
import ./invitations
import ./joins
import ./packets
import ./privacy
import ./refunds
import ./splits
import ./state { database }
import ./statements
import ./tariff

fn add_routes(edit router: http.Router<Text>) {
  accounts.add_routes(edit router)
  invitations.add_routes(edit router)
  artisans.add_routes(edit router)
  tariff.add_routes(edit router)
  packets.add_routes(edit router)
  handovers.add_routes(edit router)
  joins.add_routes(edit router)
  splits.add_routes(edit router)
  added_work.add_routes(edit router)
  refunds.add_routes(edit router)
  statements.add_routes(edit router)
  router.health("/healthz", () => true)
}

fn sign_in(request: http.SignInRequest) -> auth.SignIn<Text> {
  members.identify_caller(request, database.members())
}

fn main() {
  system.private_file_modes()  // so that this machine's other users can't read what it saves
  host = settings.host("HOST") else "127.0.0.1"
  port = settings.port("PORT") else 8080
  http_config = http.Config {
    max_body: 65_536,
    staff_role: access.clerk_role,
    logged_params: ["id"],  // The log shows each write's :id, so it mustn't be a secret.
  }

  // Check the settings first, since opening the data may upgrade it, and that can't be undone.
  http_config.validate(host)
  options = saved_state.Options { members: members.Options { max_members: 100_000 } }
  with saved_state.Store = database.open(options) {
    accounts.add_owner_from_env()
    cores.each(config.core_count(port), _ => {
      http.serve(
        host,
        port,
        http_config,
        sign_in,
        http.coded_errors,
        add_routes,
        store: database.upkeep(),
      )
    })
  }
}
