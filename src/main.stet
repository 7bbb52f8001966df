// What Keeps It Loaded: follows the references among a game's assets, and shows how much memory
// cutting one would free. Any number of copies can share the database.

import cores
import keys
import semaphore { Semaphore }
import settings
import system
import server/config
import server/db { Db, Tx }
import server/http
import ./access { Role, User }
import ./accounts
import ./advice
import ./budgets
import ./builds
import ./contents
import ./database
import ./essentials
import ./exceptions
import ./health
import ./inspection
import ./renames
import ./uploading

fn add_routes(edit router: http.Router<User>, opened: db.Database, for_uploads: db.Database) {
  from opened, for_uploads

  accounts.add_routes(edit router)
  builds.add_routes(edit router)
  uploading.add_routes(edit router, for_uploads)
  budgets.add_routes(edit router)
  renames.add_routes(edit router)
  contents.add_routes(edit router)
  advice.add_routes(edit router)
  essentials.add_routes(edit router)
  exceptions.add_routes(edit router)
  health.add_routes(edit router, opened)
}

// HOSTS lists the names that the server answers to, and DATABASE_URL names the database.
fn main() {
  system.private_file_modes()  // so that this machine's other users can't read what it saves
  host = settings.host("HOST") else "127.0.0.1"
  port = settings.port("PORT") else 8080
  admin_token = Keys.get("ADMIN_TOKEN") else fail config.invalid("ADMIN_TOKEN", "it isn't set")
  if not keys.has_min_size(admin_token, 16) {
    fail config.invalid("ADMIN_TOKEN", "it's under 16 bytes, so it could be guessed")
  }

  http_config = http.Config { max_body: 65_536, staff_role: Int(Role.admin) }

  // Check the settings first, since a migration can't be undone.
  http_config.validate(host)

  // Transactions behave as if they ran one at a time, across all copies of the server. So what a
  // handler has checked is still true when it commits.
  var opened = db.open_from_settings(db.all_serializable())
  opened.migrate<database.Migrations>()

  // Uploads are the exception, as uploading.stet explains.
  for_uploads = db.open_from_settings(db.all_read_committed())

  // Up to four cores serve requests. They share what's created above, and the database's
  // connections. Each has its own copy of anything that's created inside this call.
  with inspection.Turns = Semaphore.new(inspection.max_at_once),
      health.Contact = health.LastContact {} {
    cores.each(config.core_count(port), _ => {
      with Db = opened {
        http.serve(
          host,
          port,
          http_config,
          request => access.sign_in(request, admin_token),
          http.json_errors,
          router => add_routes(edit router, opened, for_uploads),
        )
      }
    })
  }
}
