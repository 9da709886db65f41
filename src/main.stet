// Doorstep Notes turns drivers' private tips into delivery notes that a dispatcher has approved.
// NOTES.md lists the rules that must always hold, and README.md says what's proved and tested.

import cores
import settings
import system
import tzdata
import zone { Zone }
import server/auth
import server/config
import server/http
import server/members
import server/saved_state
import ./access { Role }
import ./accounts
import ./depot
import ./note_routes
import ./place_routes
import ./privacy  // so that its claims are proved
import ./review_routes
import ./round_routes
import ./rounds
import ./sheet_routes
import ./state { database }
import ./temporary_note_routes
import ./tip_routes

// Whether a round is today's is decided by a date that the same request has read off the clock.
claim before rounds.Rounds.own(_, _, _, today) inside http.run_route {
  any depot.today() returned read_now { today == read_now }
}

fn add_routes(edit router: http.Router<Text>) {
  accounts.add_routes(edit router)
  place_routes.add_routes(edit router)
  note_routes.add_routes(edit router)
  temporary_note_routes.add_routes(edit router)
  tip_routes.add_routes(edit router)
  review_routes.add_routes(edit router)
  round_routes.add_routes(edit router)
  sheet_routes.add_routes(edit router)
  router.health("/healthz", () => true)
}

fn sign_in(request: http.SignInRequest) -> auth.SignIn<Text> {
  members.identify_caller(request, database.members())
}

pub fn main() {
  system.private_file_modes()  // so that this machine's other users can't read what it saves
  host = settings.host("HOST") else "127.0.0.1"
  port = settings.port("PORT") else 8080
  depot_zone =
    settings.parsed("TIME_ZONE", tzdata.load, "a name such as Europe/Berlin") else Zone.new_utc()

  http_config = http.Config {
    max_body: 65_536,
    staff_role: Role.dispatcher.rank,
    logged_params: ["id"],
  }

  // Check the settings first, since opening the data may upgrade it, and that can't be undone.
  http_config.validate(host)
  with saved_state.Store = database.open(), settings.Given = settings.give(depot_zone) {
    members.add_admin_from_env("ADMIN_NAME", "ADMIN_PASSWORD", database, role: Role.admin.rank)
    cores.each(config.core_count(port), _ => {
      http.serve(
        host,
        port,
        http_config,
        sign_in,
        http.coded_errors,
        add_routes,
        store: database.upkeep(),
      )
    })
  }
}
