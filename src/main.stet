// A service that resolves design tokens through aliases and layered themes. Any number of copies
// can share the database. NOTES.md lists the rules that must always hold.

import cores
import keys
import settings
import system
import server/config
import server/db { Db }
import server/http
import server/slots
import ./access { Login, Role }
import ./accounts
import ./components
import ./database
import ./proposals
import ./published
import ./releases
import ./reviews

fn add_routes(edit router: http.Router<Login>) {
  accounts.add_routes(edit router)

  // These read a whole catalog. At the largest size, a report or a release takes up to about 2.5
  // seconds (slow/all_themes.sh).
  router.with(http.Options { cpu: 5s }, group => {
    proposals.add_routes(edit group)
    reviews.add_routes(edit group)
    releases.add_routes(edit group)
    published.add_routes(edit group)
    components.add_routes(edit group)
  })

  router.health("/healthz", () => true)
}

// HOSTS lists the names that the server answers to, and DATABASE_URL names the database.
fn main() {
  system.private_file_modes()  // so that this machine's other users can't read what it saves
  host = settings.host("HOST") else "127.0.0.1"
  port = settings.port("PORT") else 8080
  admin_key = Keys.get("ADMIN_KEY") else fail config.invalid("ADMIN_KEY", "it isn't set")
  if not keys.has_min_size(admin_key, 16) {
    fail config.invalid("ADMIN_KEY", "it's under 16 bytes, so it could be guessed")
  }

  http_config = http.Config { max_body: 65_536, staff_role: Int(Role.maintainer) }

  // Check the settings first, since a migration can't be undone.
  http_config.validate(host)

  // Each statement sees what was saved before it, even while its transaction waited for a lock. So
  // what a handler has checked is only sure to be true at its commit if it holds a lock, as in
  // turns.stet, or if the write itself checks again.
  var opened = db.open_from_settings(db.all_read_committed())
  opened.migrate<database.Migrations>()

  // Up to four cores serve requests. They share what's created above, and the database's
  // connections. Each has its own copy of anything that's created inside this call
  // (`stet doc SERVICE.cores`).
  with slots.Slots = slots.SlotTable.new() {
    cores.each(config.core_count(port), _ => {
      with Db = opened {
        http.serve(
          host,
          port,
          http_config,
          request => access.sign_in(request, admin_key),
          http.json_errors,
          add_routes,
        )
      }
    })
  }
}
