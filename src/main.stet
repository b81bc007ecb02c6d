// The shelter place allocation desk: an HTTP API on Postgres. Any number of copies can share the
// database. NOTES.md lists the rules that must always hold, and README.md says what keeps each one.

import cores
import keys
import settings
import system
import server/config
import server/db { Db }
import server/http
import server/kept_replies
import ./access { Bearer }
import ./accounts
import ./changes
import ./confirmations
import ./database
import ./deadlines
import ./emptying
import ./exercises
import ./holds
import ./households
import ./reservations
import ./rooms
import ./shelters
import ./suitability
import ./turns
import ./vacancies

// Nothing is written before its transaction has the turn, unless it's a confirmation's.
claim before Db.write inside db.change {
  access.take_turn returned _ or access.admit_out_of_turn returned _
}

// Only a write that has the turn calls this. In a snapshot it would be too late.
claim before deadlines.settle inside db.change { access.take_turn returned _ }

fn add_routes(edit router: http.Router<Bearer>) {
  accounts.add_routes(edit router)
  exercises.add_routes(edit router)
  shelters.add_routes(edit router)
  rooms.add_routes(edit router)
  households.add_routes(edit router)
  holds.add_routes(edit router)
  confirmations.add_routes(edit router)
  changes.add_routes(edit router)
  emptying.add_routes(edit router)
  reservations.add_routes(edit router)
  suitability.add_routes(edit router)
  vacancies.add_routes(edit router)
  kept_replies.delete_when_expired(edit router)
  router.health("/healthz", () => true)
}

// HOSTS lists the names that the server answers to, and DATABASE_URL names the database.
fn main() {
  system.private_file_modes()  // so that this machine's other users can't read what it saves
  host = settings.host("HOST") else "127.0.0.1"
  port = settings.port("PORT") else 8080
  database_url =
    settings.postgres("DATABASE_URL") else fail config.invalid("DATABASE_URL", "it isn't set")
  admin_token = Keys.get("ADMIN_TOKEN") else fail config.invalid("ADMIN_TOKEN", "it isn't set")
  if not keys.has_min_size(admin_token, 16) {
    fail config.invalid("ADMIN_TOKEN", "it's under 16 bytes, so it could be guessed")
  }

  // The largest household fits, even if every character of its names is escaped.
  http_config = http.Config { max_body: 256 << 10, staff_role: access.admin_role }

  // Check the settings first, since a migration can't be undone.
  http_config.validate(host)

  access.allow_functions()

  // Writes take turns, so each has to see what was committed while it waited.
  // Postgres's JIT is off, since it took half a second to compile a ranking that runs in 30 ms.
  var opened = db.open(
    database_url.with_setting("jit", "off"),
    db.all_read_committed(),
    plain: db.plain_of<database.Migrations>,
  )
  opened.migrate<database.Migrations>()

  // Up to four cores serve requests. They share what's created above, and the database's
  // connections. Each has its own copy of anything that's created inside this call
  // (`stet doc SERVICE.cores`).
  with turns.Line = turns.new_line(), deadlines.Readers = deadlines.new_readers() {
    cores.each(config.core_count(port), _ => {
      with Db = opened {
        http.serve(
          host,
          port,
          http_config,
          request => access.sign_in(request, admin_token),
          http.json_errors,
          add_routes,
        )
      }
    })
  }
}
