// A ring test for seed laboratories. NOTES.md lists the rules that must always hold, state.stet
// has the data, the `_rules` files check every change to it, and access.stet says who may see what.

import cores
import settings
import system
import server/auth
import server/config
import server/http
import server/members
import server/private_rows
import server/saved_state
import ./access
import ./accounts
import ./actions
import ./entries
import ./labs
import ./old_data
import ./privacy
import ./results
import ./rounds
import ./samples
import ./state { coordinator_role, database }
import ./uniformity

// These are the only ways to look inside a laboratory's rows.
claim never uses private_rows.read_as except [
  access.Viewer.read,
  access.Viewer.own_report,
  access.unseal,
  state.State.rules,
]

fn add_routes(edit router: http.Router<Text>) {
  // A new route that reads has to join the proofs in privacy.stet.
  claim before http.Router.adds(_, route, _) { route.writes or privacy.covers(route.text) }

  accounts.add_routes(edit router)
  labs.add_routes(edit router)
  actions.add_routes(edit router)
  rounds.add_routes(edit router)
  uniformity.add_routes(edit router)
  entries.add_routes(edit router)
  samples.add_routes(edit router)
  results.add_routes(edit router)
  router.health("/healthz", () => true)
}

fn sign_in(request: http.SignInRequest) -> auth.SignIn<Text> {
  members.identify_caller(request, database.members())
}

fn main() {
  system.private_file_modes()  // so that this machine's other users can't read what it saves
  host = settings.host("HOST") else "127.0.0.1"
  port = settings.port("PORT") else 8080

  http_config = http.Config {
    max_body: 65_536,
    staff_role: coordinator_role,
    // The log shows these, so a sample's :code isn't one.
    logged_params: ["id", "lab", "lot", "number"],
  }

  // Check the settings first, since opening the data may upgrade it, and that can't be undone.
  http_config.validate(host)
  with saved_state.Store = database.open() {
    members.add_admin_from_env(
      "COORDINATOR_NAME",
      "COORDINATOR_PASSWORD",
      database,
      coordinator_role,
    )
    old_data.update_saved_standings(access.viewer_at_startup())
    cores.each(config.core_count(port), _ => {
      http.serve(
        host,
        port,
        http_config,
        sign_in,
        http.coded_errors,
        add_routes,
        store: database.upkeep(),
      )
    })
  }
}
