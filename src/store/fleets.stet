// Loads the crates and bookings that a decision depends on.
import server/db { Tx }
import ../core/fleet { Fleet }
import ../core/journey { Journey }
import ./journeys
import ./promises

// Has only what bears on one city: the crates that are there or will be, and its own bookings.
pub fn around(edit tx: Tx, city: Str, now: Moment) -> Fleet {
  crate_ids = tx.all<Int>("select id from crate where city = {city} and condition <> 'retired'")
    + journeys.crates_bound_for(edit tx, city)
  bookings = tx.all<Journey>("""
    select * from {journeys.rows()} journey
    where kind = 'booking' and status = 'planned' and origin = {city}
    """)
  Fleet(now, promises.standing(edit tx, crate_ids, now), bookings)
}
