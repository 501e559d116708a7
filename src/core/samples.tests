// Short ways to write the values that the core's tests need.
import ./crate { Crate }
import ./fleet { Fleet }
import ./journey { Journey }
import ./network { City, CityCode, CrateSize, Lane }
import ./tracked { track }

// A day counted from an arbitrary start.
pub fn day(number: Int) -> Moment { Moment.epoch() + 24h * number }

// A booking that takes a day, to a city that takes a day to clean a crate.
pub fn booking(
  id: Int,
  size: CrateSize,
  origin: CityCode,
  destination: CityCode,
  departs_on: Int,
) -> Journey {
  Journey {
    id,
    kind: :booking,
    status: :planned,
    size,
    origin,
    destination,
    departs_at: day(departs_on),
    arrives_at: day(departs_on + 1),
    cleaning_hours: 24,
  }
}

pub fn clean_crate(id: Int, size: CrateSize, city: CityCode, ready_on: Int = 0) -> Crate {
  Crate { id, size, condition: :clean, place: :in_city(city), ready_at: day(ready_on) }
}

// A city that sells every size, at 100 for each step in size.
pub fn city(code: CityCode) -> City {
  City { code, name: code, cleaning_hours: 24, crate_cents: [100, 200, 300, 400, 500, 600] }
}

pub fn cities() -> Map<CityCode, City> {
  codes: List<CityCode> = ["LON", "OSL", "SYD"]
  Map.of(codes, code => (code, city(code)))
}

// A fleet on day 0, with no promises.
pub fn fleet_of(crates: [Crate], bookings: [Journey]) -> Fleet {
  Fleet(day(0), crates.map(crate => track(crate, [], day(0))), bookings)
}

// A lane that takes two days, and costs 50 for each step in size.
pub fn lane(origin: CityCode, destination: CityCode) -> Lane {
  Lane { origin, destination, transit_hours: 48, freight_cents: [50, 100, 150, 200, 250, 300] }
}

// A shipment that takes a day, as a booking does.
pub fn empties(id: Int, origin: CityCode, destination: CityCode, departs_on: Int) -> Journey {
  Journey { ..booking(id, 1, origin, destination, departs_on), kind: :shipment }
}
