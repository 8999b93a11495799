// A service that totals each shipment's time outside its safe temperatures. Any number of copies
// can share the database. NOTES.md lists the rules that must always hold, database.stet has the
// tables, and access.stet says who may do what.

import cores
import keys
import settings
import system
import server/config
import server/db { Db, Tx }
import server/http
import ./access { Bearer, Role }
import ./accounts
import ./correcting
import ./corrections
import ./custody
import ./database
import ./health { LastAnswer, Pulse }
import ./reports
import ./decisions
import ./readings { Quotas }
import ./shipments
import ./products
import ./timeline_routes

fn add_routes(edit router: http.Router<Bearer>) {
  accounts.add_routes(edit router)
  products.add_routes(edit router)
  shipments.add_routes(edit router)
  timeline_routes.add_routes(edit router)
  custody.add_routes(edit router)
  readings.add_routes(edit router)
  decisions.add_routes(edit router)
  correcting.add_routes(edit router)
  corrections.add_routes(edit router)
  reports.add_routes(edit router)
  health.add_routes(edit router)
}

fn main() { serve(Quotas {}) }

// HOSTS lists the names that the server answers to, and DATABASE_URL names the database. Only tests
// pass other quotas.
pub fn serve(quotas: Quotas) {
  system.private_file_modes()  // so that this machine's other users can't read what it saves
  host = settings.host("HOST") else "127.0.0.1"
  port = settings.port("PORT") else 8080
  admin_token = Keys.get("ADMIN_TOKEN") else fail config.invalid("ADMIN_TOKEN", "it isn't set")
  if not keys.has_min_size(admin_token, 16) {
    fail config.invalid("ADMIN_TOKEN", "it's under 16 bytes, so it could be guessed")
  }

  http_config = http.Config { max_body: 65_536, staff_role: Int(Role.staff) }

  // Check the settings first, since a migration can't be undone.
  http_config.validate(host)

  // Each write to a shipment locks it first (access.Locked). Serializable transactions would make
  // uploads to unrelated shipments conflict, since each reads many rows of one table.
  var opened = db.open_from_settings(db.all_read_committed())
  opened.migrate<database.Migrations>()

  // Up to four cores serve requests. They share what's created above, and the database's
  // connections. Each has its own copy of anything that's created inside this call
  // (`stet doc SERVICE.cores`).
  with Pulse = LastAnswer() {
    cores.each(config.core_count(port), _ => {
      with Db = opened, settings.Given = settings.give(quotas) {
        http.serve(
          host,
          port,
          http_config,
          request => access.sign_in(request, admin_token),
          http.json_errors,
          add_routes,
        )
      }
    })
  }
}
