// A service that meters how long each drawbridge may stop road traffic. NOTES.md lists the rules
// that must always hold, and README.md says what checks each of them.

import cores
import settings
import system
import server/auth
import server/config
import server/http
import server/members
import server/saved_state
import server/saved_state_disk
import ./accounts
import ./advice
import ./boat_routes
import ./bridge_routes
import ./choices
import ./emergency_routes
import ./opening_routes
import ./state { database }

fn add_routes(edit router: http.Router<Text>) {
  accounts.add_routes(edit router)
  bridge_routes.add_routes(edit router)
  boat_routes.add_routes(edit router)
  opening_routes.add_routes(edit router)
  emergency_routes.add_routes(edit router)
  router.health("/healthz", () => true)
  router.background(state.maintain_allowance_history)
}

fn sign_in(request: http.SignInRequest) -> auth.SignIn<Text> {
  caller = members.identify_caller(request, database.members())

  // Rule 8. They may be removed while their body is on its way, and :down has the server ask again
  // once it's all here.
  if caller is :known(_) and request.with_body() is none { return :down }
  caller
}

// Rule 5. These searches can take seconds, and an emergency waits for any write that's under way.
claim before advice.offers inside saved_state.Database.read { true }
claim before advice.sharing inside saved_state.Database.read { true }
claim before choices.Search.choices inside saved_state.Database.read { true }
claim before choices.nearest_join inside saved_state.Database.read { true }

fn main() {
  system.private_file_modes()  // so that this machine's other users can't read what it saves
  host = settings.host("HOST") else "127.0.0.1"
  port = settings.port("PORT") else 8080
  admin_rank = accounts.Role.admin.rank
  http_config = http.Config {
    max_body: 65_536,
    staff_role: admin_rank,
    logged_params: ["bridge", "id"],
  }

  // Check the settings first, since opening the data may upgrade it, and that can't be undone.
  http_config.validate(host)
  with saved_state.Store = saved_state_disk.open(database) {
    members.add_admin_from_env("ADMIN_NAME", "ADMIN_PASSWORD", database, role: admin_rank)
    cores.each(config.core_count(port), _ => {
      http.serve(
        host,
        port,
        http_config,
        sign_in,
        http.coded_errors,
        add_routes,
        store: database.upkeep(),
      )
    })
  }
}
