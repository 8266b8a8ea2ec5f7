// A service that publishes a trade school's yearly catalog, once it has checked that apprentices
// admitted under older editions can still finish. NOTES.md lists the rules that must always hold.

import cores
import settings
import system
import server/auth
import server/config
import server/http
import server/members
import server/saved_state
import server/slots
import ./accounts
import ./apprentice_routes
import ./draft_routes
import ./edition_routes
import ./exception_routes
import ./extra_run_routes
import ./plan_routes
import ./release
import ./release_routes
import ./review
import ./review_routes
import ./roles
import ./state { database }

// A proposal holds every current apprentice's record and plan, so no route makes one without
// waiting for its turn. The same goes for a review.
claim before release.propose(_, _, _, _) inside slots.run_when_free { true }
claim before review.review(_, _, _) inside slots.run_when_free { true }

fn add_routes(edit router: http.Router<Text>) {
  accounts.add_routes(edit router)
  apprentice_routes.add_routes(edit router)
  draft_routes.add_routes(edit router)
  edition_routes.add_routes(edit router)
  exception_routes.add_routes(edit router)
  extra_run_routes.add_routes(edit router)
  plan_routes.add_routes(edit router)
  release_routes.add_routes(edit router)
  review_routes.add_routes(edit router)
  router.health("/healthz", () => true)
}

fn sign_in(request: http.SignInRequest) -> auth.SignIn<Text> {
  members.identify_caller(request, database.members())
}

// A release saves everyone's plan in one change, which can take more than the usual 64 MiB.
const store_options = saved_state.Options { max_change_bytes: 256 << 20 }

fn main() {
  system.private_file_modes()  // so that this machine's other users can't read what it saves
  host = settings.host("HOST") else "127.0.0.1"
  port = settings.port("PORT") else 8080
  http_config = http.Config { max_body: 65_536, logged_params: ["id"] }

  // Check the settings first, since opening the data may upgrade it, and that can't be undone.
  http_config.validate(host)
  with saved_state.Store = database.open(store_options), slots.Slots = slots.SlotTable.new() {
    members.add_admin_from_env(
      "COORDINATOR_NAME",
      "COORDINATOR_PASSWORD",
      database,
      role: roles.coordinator,
    )

    cores.each(config.core_count(port), _ => {
      http.serve(
        host,
        port,
        http_config,
        sign_in,
        http.coded_errors,
        add_routes,
        store: database.upkeep(),
      )
    })
  }
}
