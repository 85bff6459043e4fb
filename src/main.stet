// A service that sends field crews to the seismometer sites that best surround a cluster of
// aftershocks. NOTES.md lists what must always hold, and README.md says what checks each rule.

import cores
import settings
import system
import server/auth
import server/config
import server/http
import server/members
import server/saved_state
import ./access
import ./accounts
import ./aftershocks
import ./coverage_views
import ./crews
import ./fieldwork
import ./limits
import ./permanent
import ./range
import ./roads
import ./sites
import ./state { database }

fn add_routes(edit router: http.Router<Text>) {
  accounts.add_routes(edit router)
  sites.add_routes(edit router)
  permanent.add_routes(edit router)
  range.add_routes(edit router)
  roads.add_routes(edit router)
  aftershocks.add_routes(edit router)
  crews.add_routes(edit router)
  fieldwork.add_routes(edit router)
  coverage_views.add_routes(edit router)
  router.health("/healthz", () => true)
}

fn sign_in(request: http.SignInRequest) -> auth.SignIn<Text> {
  members.identify_caller(request, database.members())
}

fn main() {
  system.private_file_modes()  // so that this machine's other users can't read what it saves
  host = settings.host("HOST") else "127.0.0.1"
  port = settings.port("PORT") else 8080
  http_config = http.Config {
    max_body: limits.max_body,
    staff_role: access.coordinator_role,
    logged_params: ["site", "from", "to", "id", "crew", "station"],
  }

  // Check the settings first, since opening the data may upgrade it, and that can't be undone.
  http_config.validate(host)
  with saved_state.Store = database.open(limits.for_store) {
    admin_role = access.admin_role(database.members(), settings.text("ADMIN_NAME") else "")
    members.add_admin_from_env("ADMIN_NAME", "ADMIN_PASSWORD", database, admin_role)
    cores.each(config.core_count(port), _ => {
      http.serve(
        host,
        port,
        http_config,
        sign_in,
        http.coded_errors,
        add_routes,
        store: database.upkeep(),
      )
    })
  }
}
