// A results center, which turns polling stations' tally sheets into a parliament. Any number of
// copies can share the database. NOTES.md lists the rules that must always hold.

import cores
import keys
import settings
import system
import server/config
import server/db { Db }
import server/http
import ./access { Bearer, Role }
import ./accounts
import ./annulments
import ./changes
import ./database
import ./declarations
import ./drawings
import ./recounts
import ./register
import ./results
import ./rules
import ./sheets
import ./totals
import ./queues

// Summing sheets is slow, so whichever route does it has to queue, or a crowd of callers would take
// every connection.
claim before totals.add_up(_, _) inside queues.Queue.run { true }

fn add_routes(edit router: http.Router<Bearer>) {
  accounts.add_routes(edit router)
  register.add_routes(edit router)
  annulments.add_routes(edit router)
  changes.add_routes(edit router)
  sheets.add_routes(edit router)
  totals.add_routes(edit router)
  rules.add_routes(edit router)
  results.add_routes(edit router)
  drawings.add_routes(edit router)
  declarations.add_routes(edit router)
  recounts.add_routes(edit router)
  router.health("/healthz", () => true)
}

// HOSTS lists the names that the server answers to, and DATABASE_URL names the database.
pub fn main() {
  system.private_file_modes()  // so that this machine's other users can't read what it saves
  host = settings.host("HOST") else "127.0.0.1"
  port = settings.port("PORT") else 8080
  admin_token = Keys.get("ADMIN_TOKEN") else fail config.invalid("ADMIN_TOKEN", "it isn't set")
  if not keys.has_min_size(admin_token, 16) {
    fail config.invalid("ADMIN_TOKEN", "it's under 16 bytes, so it could be guessed")
  }

  // The largest parliament that the quotas allow takes about 0.2 s of CPU time to work out.
  http_config = http.Config { max_body: 65_536, cpu: 2s, staff_role: Int(Role.admin) }

  // Check the settings first, since a migration can't be undone.
  http_config.validate(host)

  // Transactions behave as if they ran one at a time, across all copies of the server. So what a
  // handler has checked is still true when it commits.
  var opened = db.open_from_settings(db.all_serializable())

  // Postgres finds conflicts between a declaration and other districts' sheets, so other writes
  // have to pause while it runs alone. The library only does that for one whose tries take less
  // than this.
  opened.max_write_pause = 10s
  opened.migrate<database.Migrations>()

  // Up to four cores serve requests. They share what's created above, and the database's
  // connections. Each has its own copy of anything that's created inside this call.
  cores.each(config.core_count(port), _ => {
    with Db = opened {
      http.serve(
        host,
        port,
        http_config,
        request => access.sign_in(request, admin_token),
        (request, failure) => http.json_errors(request, declarations.explain_refusal(failure)),
        add_routes,
      )
    }
  })
}
