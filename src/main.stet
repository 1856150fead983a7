// A piano tuning firm's rota, as an HTTP API on Postgres. Any number of copies can share the
// database. NOTES.md lists what must always hold.

import cores
import keys
import settings
import system
import server/config
import server/db { Db, Tx }
import server/http
import ./access
import ./accounts
import ./assignments
import ./calendar
import ./contracts
import ./database
import ./free_times
import ./pianos
import ./quiet_windows
import ./report
import ./roster
import ./scheduling
import ./tuners
import ./venues
import ./visits

// Whatever routes are added, a visit is only added by `request_visit`, and changed by
// `change_visit`.
claim never uses access.own_visits except [scheduling.add_visit]
claim never uses scheduling.add_visit except [scheduling.request_visit]
claim never uses access.changeable_visits except [visits.change_visit]

// Only these change a tuner's working time, and each of them then releases visits.
claim never uses access.all_hours except [tuners.set_hours]
claim never uses access.all_entries except [tuners.add_entry, tuners.remove_entry]

fn add_routes(edit router: http.Router<access.Login>) {
  venues.add_routes(edit router)
  accounts.add_routes(edit router)
  pianos.add_routes(edit router)
  contracts.add_routes(edit router)
  quiet_windows.add_routes(edit router)
  visits.add_routes(edit router)
  scheduling.add_routes(edit router)
  assignments.add_routes(edit router)
  tuners.add_routes(edit router)
  free_times.add_routes(edit router)
  report.add_routes(edit router)
  router.health("/healthz", () => true)
}

// HOSTS lists the names that the server answers to, and DATABASE_URL names the database.
pub fn main() {
  system.private_file_modes()  // so that this machine's other users can't read what it saves
  host = settings.host("HOST") else "127.0.0.1"
  port = settings.port("PORT") else 8080
  dispatcher_token =
    Keys.get("DISPATCHER_TOKEN") else fail config.invalid("DISPATCHER_TOKEN", "it isn't set")
  if not keys.has_min_size(dispatcher_token, 16) {
    fail config.invalid("DISPATCHER_TOKEN", "it's under 16 bytes, so it could be guessed")
  }

  time_zone = calendar.zone_from_settings()
  travel = roster.travel_from_settings()
  http_config = http.Config { max_body: 65_536, staff_role: Int(access.Role.dispatcher) }

  // Check the settings first, since a migration can't be undone.
  http_config.validate(host)

  // Transactions behave as if they ran one at a time, across all copies of the server. So what a
  // handler has checked is still true when it commits.
  var opened = db.open_from_settings(db.all_serializable())
  opened.migrate<database.Migrations>()

  // Up to four cores serve requests. They share what's created above, and the database's
  // connections.
  cores.each(config.core_count(port), _ => {
    with Db = opened,
        settings.Given = settings.give(time_zone),
        settings.Given = settings.give(travel) {
      http.serve(
        host,
        port,
        http_config,
        request => access.sign_in(request, dispatcher_token),
        http.json_errors,
        add_routes,
      )
    }
  })
}
