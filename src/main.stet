// A quoting service, where customers order gradually from a quote that may be revised. Any number
// of copies can share the database. NOTES.md lists the rules that must always hold, and README.md
// says what keeps each one.

import cores
import keys
import settings
import system
import server/config
import server/db { Db, Tx }
import server/http
import ./access { Role }
import ./database
import ./privacy
import ./quote { Quote }
import ./routes/acceptances
import ./routes/accounts
import ./routes/cancellations
import ./routes/margin_floor
import ./routes/pipeline
import ./routes/quotes

// Whichever route takes an acceptance holds it to the floor and the time that it has just read.
claim before Quote.accept(_, _, _, floor, _) inside db.change {
  last margin_floor.current(_) returned saved and floor == saved
}

claim before Quote.accept(_, _, _, _, now) inside db.change {
  any Clock.now() returned time { now == time }
}

// A cancellation is held to the floor in the same way.
claim before Quote.ask_to_cancel(_, _, _, floor) inside db.change {
  last margin_floor.current(_) returned saved and floor == saved
}

fn add_routes(edit router: http.Router<access.Bearer>) {
  accounts.add_routes(edit router)

  // Each change to a quote works out its outlook, which for a tangled one is a long search.
  router.with(http.Options { cpu: 2s }, group => {
    quotes.add_routes(edit group)
    acceptances.add_routes(edit group)
    cancellations.add_routes(edit group)
    pipeline.add_routes(edit group)
  })

  margin_floor.add_routes(edit router)
  router.health("/healthz", () => true)
}

// HOSTS lists the names that the server answers to, and DATABASE_URL names the database.
fn main() {
  system.private_file_modes()  // so that this machine's other users can't read what it saves
  host = settings.host("HOST") else "127.0.0.1"
  port = settings.port("PORT") else 8080
  admin_token = Keys.get("ADMIN_TOKEN") else fail config.invalid("ADMIN_TOKEN", "it isn't set")
  if not keys.has_min_size(admin_token, 16) {
    fail config.invalid("ADMIN_TOKEN", "it's under 16 bytes, so it could be guessed")
  }

  http_config = http.Config { max_body: 65_536, staff_role: Int(Role.manager) }

  // Check the settings first, since a migration can't be undone.
  http_config.validate(host)

  // Each rule is about one quote, and store.stet locks that. So no stricter level is needed.
  var opened = db.open_from_settings(db.all_read_committed())
  opened.migrate<database.Migrations>()
  with Db = opened { pipeline.refresh(access.as_admin()) }

  // Up to four cores serve requests. They share what's created above, and the database's
  // connections. Each has its own copy of anything that's created inside this call
  // (`stet doc SERVICE.cores`).
  cores.each(config.core_count(port), _ => {
    with Db = opened {
      http.serve(
        host,
        port,
        http_config,
        request => access.sign_in(request, admin_token),
        http.json_errors,
        add_routes,
      )
    }
  })
}
