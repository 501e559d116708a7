// Short ways to write the values that the core's tests need.
import ./journey { Journey }
import ./network { CityCode, CrateSize }

// A day counted from an arbitrary start.
pub fn day(number: Int) -> Moment { Moment.epoch() + 24h * number }

// A booking that takes a day, to a city that takes a day to clean a crate.
pub fn booking(
  id: Int,
  size: CrateSize,
  origin: CityCode,
  destination: CityCode,
  departs_on: Int,
) -> Journey {
  Journey {
    id,
    kind: :booking,
    status: :planned,
    size,
    origin,
    destination,
    departs_at: day(departs_on),
    arrives_at: day(departs_on + 1),
    cleaning_hours: 24,
  }
}
