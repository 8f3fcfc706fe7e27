// Where Negotiations End Up: one law firm's record of how its contract clauses were negotiated.
// NOTES.md lists the rules that must always hold, and README.md says what's proved.

import cores
import settings
import system
import server/auth
import server/config
import server/http
import server/members
import server/saved_state
import ./accounts
import ./bar_routes
import ./briefing_routes
import ./clause_routes
import ./deal_routes
import ./deals
import ./draft_routes
import ./history_routes
import ./outcome_routes
import ./precedent_routes
import ./privacy
import ./roles { Role }
import ./state { database }
import ./trade_routes

// A saved draft is only taken back when someone asks for that.
claim never uses deals.Deal.withdraw_draft except [draft_routes.withdraw]

// Likewise for a bar.
claim never uses state.State.lift_bar except [bar_routes.lift]

fn add_routes(edit router: http.Router<Text>) {
  accounts.add_routes(edit router)
  clause_routes.add_routes(edit router)
  deal_routes.add_routes(edit router)
  draft_routes.add_routes(edit router)
  bar_routes.add_routes(edit router)
  history_routes.add_routes(edit router)
  router.health("/healthz", () => true)

  // These read every deal, so they may run past the usual CPU limit, behind other requests.
  router.with(http.Options { slow: :finish }, group => {
    briefing_routes.add_routes(edit group)
    outcome_routes.add_routes(edit group)
    precedent_routes.add_routes(edit group)
    trade_routes.add_routes(edit group)
  })
}

fn sign_in(request: http.SignInRequest) -> auth.SignIn<Text> {
  members.identify_caller(request, database.members())
}

fn main() {
  system.private_file_modes()  // so that this machine's other users can't read what it saves
  host = settings.host("HOST") else "127.0.0.1"
  port = settings.port("PORT") else 8080
  http_config = http.Config {
    staff_role: Role.admin.level,
    logged_params: ["clause", "deal", "member"],
  }

  // Check the settings first, since opening the data may upgrade it, and that can't be undone.
  http_config.validate(host)
  with saved_state.Store = database.open() {
    members.add_admin_from_env("ADMIN_NAME", "ADMIN_PASSWORD", database, Role.admin.level)
    cores.each(config.core_count(port), _ => {
      http.serve(
        host,
        port,
        http_config,
        sign_in,
        http.coded_errors,
        add_routes,
        store: database.upkeep(),
      )
    })
  }
}
