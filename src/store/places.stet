// Reads the cities and the lanes.
import error
import server/db { Tx }
import ../core/network { City, Lane }

pub fn cities(edit tx: Tx) -> List<City> { tx.all<City>("select * from city order by code") }

// Returns the city that a request names in `field`, or fails with 400.
pub fn named_city(edit tx: Tx, field: Str, code: Str) -> City {
  error.check_field(field, tx.one<City>("select * from city where code = {code}"), "isn't a city")
}

pub fn lanes(edit tx: Tx) -> List<Lane> {
  tx.all<Lane>("select * from lane order by origin, destination")
}
