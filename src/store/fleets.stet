// Loads the crates and bookings that a decision depends on.
import sql
import server/db { Tx }
import ../core/fleet { Fleet }
import ../core/journey { Journey }
import ./journeys
import ./promises

pub fn whole(edit tx: Tx, now: Moment) -> Fleet {
  crate_ids = tx.all<Int>("select id from crate where condition <> 'retired'")
  bookings = tx.all<Journey>("select * from {planned_bookings()} booking")
  Fleet(now, promises.standing(edit tx, crate_ids, now), bookings)
}

// Has only what bears on one city: the crates that are there or will be, and its own bookings.
pub fn around(edit tx: Tx, city: Str, now: Moment) -> Fleet {
  crate_ids = tx.all<Int>("select id from crate where city = {city} and condition <> 'retired'")
    + journeys.crates_bound_for(edit tx, city)
  bookings = tx.all<Journey>("select * from {planned_bookings()} booking where origin = {city}")
  Fleet(now, promises.standing(edit tx, crate_ids, now), bookings)
}

fn planned_bookings() -> sql.Rows<Journey> {
  journeys.rows().where("kind = 'booking' and status = 'planned'")
}
