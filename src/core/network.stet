// The cities that crates move between, and what it costs to buy or ship a crate.
import json { Json }
import sql { Row }

pub const size_count = 6

// 1 is the smallest. An animal fits in a crate of the size that it needs, or any larger one.
pub type CrateSize = Int where 1 <= it <= size_count

// In the one currency that the company plans in.
pub type Cents = Int where 0 <= it <= 1_000_000_000

pub type CityCode = Text where is_city_code(it), "must be 2 to 8 capital letters or digits"

fn is_city_code(text: Str) -> Bool {
  2 <= text.size <= 8 and text.bytes.all(byte => byte is 'A'..='Z' | '0'..='9')
}

// From an hour to a year.
pub type Hours = Int where 1 <= it <= 8_760

pub data City is Json, Row {
  code: CityCode,
  name: Text,
  cleaning_hours: Hours,
  crate_cents: [Cents?; size_count],  // By size, and none for a size that isn't sold here.
}

pub data Offer { size: CrateSize, cents: Cents }

// Returns the cheapest new crate that's big enough, or none if the city sells none.
pub fn City.offer(self, needed: CrateSize) -> Offer? {
  claim if result is some(offer) {
    offer.size >= needed and @crate_cents[offer.size - 1] == offer.cents
  }

  claim every size in needed..=size_count {
    if @crate_cents[size - 1] is some(cents) { result is some(offer) and offer.cents <= cents }
  }

  var best: Offer? = none
  for size in needed..=size_count {
    cents = @crate_cents[size - 1] else continue
    if best is some(offer) and offer.cents <= cents { continue }
    best = Offer { size, cents }
  }

  best
}

pub fn city_of(cities: Map<CityCode, City>, code: CityCode) -> read City {
  cities.get(code) else panic("every journey and lane is between known cities")
}

// A way to ship empties, in one direction.
pub data Lane is Json, Row {
  origin: CityCode,
  destination: CityCode,
  transit_hours: Hours,
  freight_cents: [Cents; size_count],  // For one nest, by the size of its outermost crate.
}

pub fn Lane.transit(self) -> Duration { 1h * @transit_hours }

pub fn Lane.freight(self, outermost: CrateSize) -> Cents { @freight_cents[outermost - 1] }
