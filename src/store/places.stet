// Reads the cities.
import error
import server/db { Tx }
import ../core/network { City }

pub fn cities(edit tx: Tx) -> List<City> { tx.all<City>("select * from city order by code") }

// Returns the city that a request names in `field`, or fails with 400.
pub fn named_city(edit tx: Tx, field: Str, code: Str) -> City {
  error.check_field(field, tx.one<City>("select * from city where code = {code}"), "isn't a city")
}
