// A service that fills blind students' reading orders. Any number of copies can share the database.
// NOTES.md lists the rules that must always hold, and README.md says what keeps each of them.

import cores
import keys
import settings
import system
import server/config
import server/db { Db, Tx }
import server/http
import ./access
import ./accounts
import ./collection
import ./complaints
import ./database
import ./editions
import ./formats
import ./jobs
import ./portions
import ./proofreading
import ./reports
import ./requests
import ./syllabus

fn add_routes(edit router: http.Router<access.Bearer>) {
  accounts.add_routes(edit router)
  editions.add_routes(edit router)
  formats.add_routes(edit router)
  requests.add_routes(edit router)
  jobs.add_routes(edit router)
  portions.add_routes(edit router)
  proofreading.add_routes(edit router)
  collection.add_routes(edit router)
  complaints.add_routes(edit router)
  syllabus.add_routes(edit router)
  reports.add_routes(edit router)
  router.health("/healthz", () => true)
}

// HOSTS lists the names that the server answers to, and DATABASE_URL names the database.
pub fn main() {
  system.private_file_modes()  // so that this machine's other users can't read what it saves
  host = settings.host("HOST") else "127.0.0.1"
  port = settings.port("PORT") else 8080
  admin_token = Keys.get("ADMIN_TOKEN") else fail config.invalid("ADMIN_TOKEN", "it isn't set")
  if not keys.has_min_size(admin_token, 16) {
    fail config.invalid("ADMIN_TOKEN", "it's under 16 bytes, so it could be guessed")
  }

  // Planning the largest edition for thousands of open requests would pass the usual 250 ms of CPU
  // time, and then not even a cancellation could get through.
  http_config = http.Config { max_body: 128 << 10, cpu: 2s }

  // Check the settings first, since a migration can't be undone.
  http_config.validate(host)

  // Changes wait for a lock (access.Turn). As serializable transactions, a class
  // that orders one book at once would conflict until some of them were refused.
  var opened = db.open_from_settings(db.all_read_committed())
  opened.migrate<database.Migrations>()

  // Up to four cores serve requests. They share what's created above, and the database's
  // connections. Each has its own copy of anything that's created inside this call.
  cores.each(config.core_count(port), _ => {
    with Db = opened {
      http.serve(
        host,
        port,
        http_config,
        request => access.sign_in(request, admin_token),
        http.json_errors,
        add_routes,
      )
    }
  })
}
