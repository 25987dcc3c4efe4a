// An HTTP service that turns docking stations' pin voltages into attach and detach events. Any
// number of copies can share the database. NOTES.md lists the rules that must always hold.

import cores
import settings
import system
import server/config
import server/db { Db }
import server/http
import server/members
import server/session
import server/session_sql
import ./access
import ./accounts
import ./api_keys
import ./clocks
import ./database
import ./docks
import ./eras
import ./events
import ./ledger
import ./monthly_sheet
import ./operators
import ./stations
import ./uploads

// No route saves a batch unless its times have passed the check, against the server's own clock.
claim before ledger.save_batch(_, _, _, samples, _) {
  any Clock.now() returned now { uploads.check_times(samples, now) returned _ }
}

// Those are the corrected times.
claim before ledger.save_batch(_, _, _, samples, _) {
  any clocks.DockClock.correct(_, _) returned corrected { corrected == samples }
}

// Nor does one leave out how much of the dock's past is closed.
claim before ledger.save_batch(_, _, dock_id, _, closed) {
  any eras.lock_and_load(_, _, id, _) returned dock { id == dock_id and dock.closed == closed }
}

fn add_routes(edit router: http.Router<Text>) {
  // Every write is safe to repeat without an idempotency key, since names are unique, a new API key
  // replaces the last, and a resent sample is ignored.
  router.ignore_idempotency_keys()
  accounts.add_routes(edit router)
  operators.add_routes(edit router)
  stations.add_routes(edit router)
  docks.add_routes(edit router)
  api_keys.add_routes(edit router)
  uploads.add_routes(edit router)
  events.add_routes(edit router)
  monthly_sheet.add_routes(edit router)
  router.health("/healthz", () => true)
}

// HOSTS lists the names that the server answers to, and DATABASE_URL names the database.
fn main() {
  system.private_file_modes()  // so that this machine's other users can't read what it saves
  host = settings.host("HOST") else "127.0.0.1"
  port = settings.port("PORT") else 8080
  http_config = http.Config { max_body: 65_536 }

  // Check the settings first, since a migration can't be undone.
  http_config.validate(host)
  session.bearer_only()

  // Each write that depends on a row locks it first, so stations don't conflict with each other.
  var opened = db.open_from_settings(db.all_read_committed())
  opened.migrate<database.Migrations>()
  with Db = opened {
    members.add_admin_from_env(
      "ADMIN_NAME",
      "ADMIN_PASSWORD",
      access.accounts,
      access.operator_role,
    )
  }

  cores.each(config.core_count(port), _ => {
    with Db = opened, session.Sessions = session_sql.in_db() {
      http.serve(host, port, http_config, access.sign_in, http.json_errors, add_routes)
    }
  })
}
