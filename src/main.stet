// A cactus yard's service, which turns landowners' salvage permissions into plant tags. NOTES.md
// lists the rules that must always hold, and rules.stet and allocation.stet enforce them.

import cores
import settings
import system
import server/auth
import server/config
import server/http
import server/members
import server/saved_state
import ./accounts
import ./admissions
import ./corrections
import ./digs
import ./endings
import ./finds
import ./holds
import ./permissions
import ./releases
import ./repairs
import ./reports
import ./state { database, manager_role }
import ./tags
import ./yard

fn add_routes(edit router: http.Router<Text>) {
  accounts.add_routes(edit router)

  // These can reassign a whole parcel, and a withdrawal mustn't be cut off for taking too long.
  router.with(http.Options { cpu: 5s }, group => {
    permissions.add_routes(edit group)
    reports.add_routes(edit group)
    finds.add_routes(edit group)
    digs.add_routes(edit group)
    releases.add_routes(edit group)
    admissions.add_routes(edit group)
    endings.add_routes(edit group)
    corrections.add_routes(edit group)
  })

  tags.add_routes(edit router)
  yard.add_routes(edit router)
  holds.add_routes(edit router)
  router.health("/healthz", () => true)
}

fn sign_in(request: http.SignInRequest) -> auth.SignIn<Text> {
  members.identify_caller(request, database.members())
}

// A crew can be out of signal over a weekend. A person may still use 100,000 keys on each day.
const store_options = saved_state.Options {
  idempotency_key_ttl: 24h * 7,
  max_idempotency_keys_per_caller: 700_000,
}

fn main() {
  system.private_file_modes()  // so that this machine's other users can't read what it saves
  host = settings.host("HOST") else "127.0.0.1"
  port = settings.port("PORT") else 8080
  http_config = http.Config { staff_role: manager_role, logged_params: ["id"] }

  // Check the settings first, since opening the data may upgrade it, and that can't be undone.
  http_config.validate(host)
  with saved_state.Store = database.open(store_options) {
    repairs.settle_parcels()
    role = accounts.role_for_new_owner()
    members.add_admin_from_env("OWNER_NAME", "OWNER_PASSWORD", database, role)
    cores.each(config.core_count(port), _ => {
      http.serve(
        host,
        port,
        http_config,
        sign_in,
        http.coded_errors,
        add_routes,
        store: database.upkeep(),
      )
    })
  }
}
