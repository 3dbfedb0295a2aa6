// Bracket Ripple Desk: a tournament service on Postgres. Any number of copies can share the
// database. NOTES.md lists what must always hold, and README.md says what makes sure of each.

import cores
import keys
import settings
import system
import server/config
import server/db { Db, Tx }
import server/http
import ./access { Bearer, Role }
import ./accounts
import ./database
import ./history
import ./plan
import ./play
import ./referees
import ./rulings
import ./tournaments
import ./withdrawals

// No route starts a tournament unless its saved plan, read in the same transaction, can be played.
claim before access.Organizer.start(organizer) inside db.change {
  any tournaments.load_plan(_, whose) returned saved {
    whose == organizer.viewer and any plan.Plan.to_bracket(drawn) returned _ { drawn == saved }
  }
}

// Nor if one of its matches would place its loser above its winner.
claim before access.Organizer.start(organizer) inside db.change {
  any tournaments.load_plan(_, whose) returned saved {
    whose == organizer.viewer and saved.never_rewards_a_loss()
  }
}

fn add_routes(edit router: http.Router<Bearer>) {
  accounts.add_routes(edit router)
  tournaments.add_routes(edit router)
  referees.add_routes(edit router)
  play.add_routes(edit router)
  rulings.add_routes(edit router)
  withdrawals.add_routes(edit router)
  history.add_routes(edit router)
  router.health("/healthz", () => true)
}

// HOSTS lists the names that the server answers to, and DATABASE_URL names the database.
fn main() {
  system.private_file_modes()  // so that this machine's other users can't read what it saves
  host = settings.host("HOST") else "127.0.0.1"
  port = settings.port("PORT") else 8080
  admin_token = Keys.get("ADMIN_TOKEN") else fail config.invalid("ADMIN_TOKEN", "it isn't set")
  if not keys.has_min_size(admin_token, 16) {
    fail config.invalid("ADMIN_TOKEN", "it's under 16 bytes, so it could be guessed")
  }

  http_config = http.Config { max_body: 65_536, staff_role: Int(Role.staff) }

  // Check the settings first, since a migration can't be undone.
  http_config.validate(host)

  // Referees all write to the same tournament, so they wait for its lock in place of conflicting
  // and running again. access.stet only gives rows to write to a caller who holds that lock.
  var opened = db.open_from_settings(db.all_read_committed())
  opened.migrate<database.Migrations>()

  // Up to four cores serve requests, and they share the database's connections.
  cores.each(config.core_count(port), _ => {
    with Db = opened {
      http.serve(
        host,
        port,
        http_config,
        request => access.sign_in(request, admin_token),
        http.json_errors,
        add_routes,
      )
    }
  })
}
