// The Morning Flower Catalog publishes a flower auction's running order. NOTES.md lists the rules
// that must always hold, and README.md says what's proved and what's only tested.

import cores
import settings
import system
import server/auth
import server/config
import server/http
import server/members
import server/saved_state
import server/saved_state_disk
import ./access
import ./accounts
import ./days
import ./follows
import ./growers
import ./kinds
import ./lots
import ./publishing
import ./selling
import ./state { database }

fn add_routes(edit router: http.Router<Text>) {
  accounts.add_routes(edit router)
  growers.add_routes(edit router)
  kinds.add_routes(edit router)
  follows.add_routes(edit router)
  days.add_routes(edit router)
  lots.add_routes(edit router)
  publishing.add_routes(edit router)
  selling.add_routes(edit router)
  router.health("/healthz", () => true)
}

fn sign_in(request: http.SignInRequest) -> auth.SignIn<Text> {
  members.identify_caller(request, database.members())
}

fn main() {
  system.private_file_modes()  // so that this machine's other users can't read what it saves
  host = settings.host("HOST") else "127.0.0.1"
  port = settings.port("PORT") else 8080
  named = access.NamedAuctioneer { name: settings.text("AUCTIONEER_NAME") }
  http_config = http.Config { max_body: 65_536, staff_role: access.auctioneer_role }

  // Check the settings first, since opening the data may upgrade it, and that can't be undone.
  http_config.validate(host)
  with saved_state.Store = saved_state_disk.open(database), settings.Given = settings.give(named) {
    members.add_admin_from_env(
      "AUCTIONEER_NAME",
      "AUCTIONEER_PASSWORD",
      database,
      role: access.auctioneer_role,
    )

    cores.each(config.core_count(port), _ => {
      http.serve(
        host,
        port,
        http_config,
        sign_in,
        http.coded_errors,
        add_routes,
        store: database.upkeep(),
      )
    })
  }
}
