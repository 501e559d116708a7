// Follows travel crates on one-way pet moves, and plans where the empties should go. Any number of
// copies can share the database. NOTES.md has the rules that must always hold.

import cores
import keys
import settings
import system
import server/config
import server/db { Db, Tx }
import server/http
import ./access { Login, Role }
import ./database
import ./overdue
import ./routes/accounts
import ./routes/cities
import ./routes/lanes
import ./routes/bookings
import ./routes/crates
import ./routes/movements
import ./routes/shipments
import ./routes/stock
import ./routes/planning
import ./routes/acceptance
import ./core/tracked { Tracked }
import ./store/crates as stored_crates
import ./store/journeys

// A crate is only saved as traveling if it already was, or if `departed` has let it leave.
claim before stored_crates.save(_, saved) inside db.change {
  saved.place is :in_city(_)
    or any stored_crates.find(_, _) returned found {
      found.id == saved.id and found.place == saved.place
    }
    or any Tracked.departed(_, _, _) returned left { left == saved }
}

// No crate leaves on a shipment unless the shortage check has passed in the same transaction.
claim before Tracked.departed(_, journey_id, now) inside db.change {
  any journeys.find(_, id) returned found {
    id == journey_id
      and (found.kind is :booking or shipments.check_no_shortage(_, found, now) returned _)
  }
}

// Whatever goes in a crate's history, other than its promises, is recorded by someone who works
// where it happened.
claim before stored_crates.record(_, _, event) inside db.change, overdue.run {
  event.kind is :assignment | :release or access.Worker.check_works_in(_, event.city) returned _
}

// A size is only saved once the change is in the crate's history, with who made it and where.
claim before stored_crates.save_size(_, saved) inside db.change {
  any stored_crates.record(_, id, event) returned _ {
    id == saved.id
      and event.kind is :correction
      and event.new_size == saved.size
      and any stored_crates.find(_, _) returned found {
        found.id == id and event.old_size == found.size and event.city == found.place.city()
      }
      and any access.Worker.check_works_in(worker, _) returned _ { event.account_id == worker.id }
  }
}

fn add_routes(edit router: http.Router<Login>) {
  accounts.add_routes(edit router)
  lanes.add_routes(edit router)
  bookings.add_routes(edit router)
  crates.add_routes(edit router)
  stock.add_routes(edit router)

  // These may work through thousands of crates.
  router.with(http.Options { max_body: 1 << 20, cpu: 10s }, group => {
    cities.add_routes(edit group)
    movements.add_routes(edit group)
    shipments.add_routes(edit group)
    planning.add_routes(edit group)
  })

  // A plan for 10,000 bookings is a few MB.
  router.with(http.Options { max_body: 16 << 20, cpu: 10s }, acceptance.add_routes)

  router.background(overdue.run)
  router.health("/healthz", () => true)
}

// HOSTS lists the names that the server answers to, and DATABASE_URL names the database.
pub fn main() {
  system.private_file_modes()  // so that this machine's other users can't read what it saves
  host = settings.host("HOST") else "127.0.0.1"
  port = settings.port("PORT") else 8080
  admin_token = Keys.get("ADMIN_TOKEN") else fail config.invalid("ADMIN_TOKEN", "it isn't set")
  if not keys.has_min_size(admin_token, 16) {
    fail config.invalid("ADMIN_TOKEN", "it's under 16 bytes, so it could be guessed")
  }

  http_config = http.Config { max_body: 65_536, staff_role: Int(Role.coordinator) }

  // Check the settings first, since a migration can't be undone.
  http_config.validate(host)

  // Transactions behave as if they ran one at a time, across all copies of the server. So what a
  // handler has checked is still true when it commits.
  var opened = db.open_from_settings(db.all_serializable(), plain: db.plain_of<database.Migrations>)
  opened.migrate<database.Migrations>()

  // Up to four cores serve requests. They share what's created above, and the database's
  // connections. Each has its own copy of anything that's created inside this call.
  cores.each(config.core_count(port), _ => {
    with Db = opened {
      http.serve(
        host,
        port,
        http_config,
        request => access.sign_in(request, admin_token),
        http.json_errors,
        add_routes,
      )
    }
  })
}
