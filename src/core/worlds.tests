// Generates fleets for the planner's tests, with their cities and lanes. Some tests name a world by
// its seed, so add a new kind of world, and don't change what a seed gives.
import random
import ./fleet { Fleet }
import ./journey { Journey }
import ./network { City, CityCode, Lane, city_of }
import ./plan { Plan, propose }
import ./samples { booking, cities, city, clean_crate, day, lane }
import ./tracked { Tracked, track }

pub data World { cities: Map<CityCode, City>, lanes: List<Lane>, fleet: Fleet }

pub fn World.plan(self) -> Plan { propose(@fleet, @cities, @lanes) }

// The world once these shipments have been canceled in turn. Each crate is tracked afresh, as it's
// stored.
pub fn World.after_canceling(self, ids: [Int]) -> World {
  id = ids.first() else return self
  expect @fleet.crates.any(tracked => tracked.is_promised_to(id))
  var crates = List<Tracked>(), bookings = copy @fleet.waiting
  for tracked in @fleet.crates {
    var journeys = tracked.itinerary.journeys.filter(journey => journey.id != id)
    bookings.extend(journeys.filter(journey => journey.kind is :booking))
    if tracked.itinerary.underway is some(underway) { journeys.insert(0, underway) }
    crates.push(track(tracked.crate, journeys, day(0)))
  }

  World { ..self, fleet: Fleet(day(0), crates, bookings) }.after_canceling(ids[1..])
}

fn any_journey(
  edit rng: random.Rng,
  id: Int,
  origin: CityCode,
  places: Map<CityCode, City>,
  has_stalls: Bool,
) -> Journey {
  others = places.values().filter(place => place.code != origin)
  destination = others[if rng.below(6) == 0 { 1 } else { 0 }]
  first_day = if has_stalls and rng.below(3) == 0 { -30 } else { -1 }
  Journey {
    ..booking(id, 1 + rng.below(6), origin, destination.code, first_day + rng.below(30)),
    cleaning_hours: destination.cleaning_hours,
  }
}

// Three cities with odd prices, and crates that may be damaged, traveling or already promised. Most
// crates are in London and most moves end there, so that there's a reason to ship empties.
pub fn any_world(seed: u64, has_stalls: Bool = false) -> World {
  var rng = random.new(seed), places = cities(), lanes = List<Lane>()
  codes = places.keys()
  for code in codes {
    var place = City { ..city(code), cleaning_hours: 1 + rng.below(60) }
    for edit cents in place.crate_cents {
      cents = if rng.below(2) == 0 { none } else { rng.below(800) }
    }

    places[code] = place
    for other in codes {
      if other == code or rng.below(4) == 0 { continue }
      var priced = Lane { ..lane(code, other), transit_hours: 1 + rng.below(100) }
      for edit cents in priced.freight_cents { cents = rng.below(400) }
      lanes.push(priced)
    }
  }

  var crates = List<Tracked>(), bookings = List<Journey>()
  for id in 1..=rng.below(60) {
    home = codes[max(rng.below(12) - 9, 0)]
    var crate = clean_crate(id, 1 + rng.below(6), home, rng.below(6) - 2)
    var journeys = List<Journey>()
    journeys.push(Journey { ..any_journey(edit rng, 100 + id, home, places, has_stalls), size: 1 })
    match rng.below(10) {
      0 => crate.condition = :damaged
      1 => {
        journeys[0].status = :underway
        crate.place = :on_journey(100 + id)
      }
      2 => {}
      3 => {
        journeys[0].kind = :shipment
        if rng.below(2) == 0 {
          journeys.push(
            any_journey(edit rng, 300 + id, journeys[0].destination, places, has_stalls)
          )
        }
      }
      else => journeys.clear()
    }

    bookings.extend(
      journeys.filter(journey => journey.kind is :booking and journey.status is :planned)
    )
    crates.push(track(crate, journeys, day(0)))
  }

  for id in 1..=rng.below(30) {
    bookings.push(any_journey(edit rng, 200 + id, codes[min(rng.below(5), 2)], places, has_stalls))
  }

  World { cities: places, lanes, fleet: Fleet(day(0), crates, bookings) }
}

// The same cities with few crates, which up to eight shipments take in nests and relays. Bookings
// come between and after those, so many of the shipments are blocked.
pub fn any_tangle(seed: u64) -> World {
  var rng = random.new(seed), world = any_world(seed), bookings = List<Journey>()
  (places, codes) = (copy world.cities, world.cities.keys())
  var crates = List.filled_by(12, i => {
    track(clean_crate(i + 1, 1 + rng.below(6), codes[i % 3], rng.below(6) - 3), [], day(0))
  })

  for id in 1..=rng.below(20) {
    from = rng.below(3)
    to = city_of(places, codes[(from + 1 + rng.below(2)) % 3])
    var journey = booking(id, 1 + rng.below(4), codes[from], to.code, rng.below(id + 9) - 3)
    journey.cleaning_hours = to.cleaning_hours
    if rng.below(id) < 3 {
      journey = Journey { ..journey, kind: :shipment, size: 1 }
    } else {
      bookings.push(journey)
    }

    for edit tracked in crates {
      if rng.below(if journey.kind is :shipment { 3 } else { 8 }) > 0 { continue }
      tracked.promise(journey.as_of(day(0))) catch _ { continue }
      if journey.kind is :booking { break }
    }
  }

  world.fleet = Fleet(day(0), crates, bookings)
  world
}

// The same cities over three months, with so few crates that they have to go round. Most moves
// leave London, and some crates start on a shipment.
pub fn any_season(seed: u64) -> World {
  var rng = random.new(seed)
  var world = any_world(seed)
  var crates = List<Tracked>()
  var bookings = List<Journey>()
  (places, codes) = (copy world.cities, world.cities.keys())
  for id in 1..=1 + rng.below(8) {
    home = codes[rng.below(3)]
    shipment = Journey {
      ..any_journey(edit rng, 100 + id, home, places, false),
      kind: :shipment,
      size: 1,
    }

    journeys: List<Journey> = if rng.below(4) == 0 { [shipment] } else { [] }
    crates.push(track(clean_crate(id, 2 + rng.below(5), home), journeys, day(0)))
  }

  for id in 1..=10 + rng.below(40) {
    from = max(rng.below(12) - 9, 0)
    to = city_of(places, codes[(from + 1 + rng.below(2)) % 3])
    move = booking(200 + id, 1 + rng.below(4), codes[from], to.code, rng.below(90))
    bookings.push(Journey { ..move, cleaning_hours: to.cleaning_hours })
  }

  world.fleet = Fleet(day(0), crates, bookings)
  world
}

// One world of each kind.
pub fn any_worlds(seed: u64) -> List<World> {
  [any_world(seed), any_world(seed, has_stalls: true), any_tangle(seed), any_season(seed)]
}

test "the generated worlds often call for nests, purchases and unserved bookings" {
  plans = List.filled_by(100, seed => any_world(u64(seed)).plan())

  expect plans.count(plan => plan.shipments.any(it => it.shipment.nests.any(nest => nest.size > 1)))
    >= 20
  expect plans.count(plan => not plan.purchases.is_empty()) >= 20
  expect plans.count(plan => not plan.unserved.is_empty()) >= 20
}

test "crates often go round in the generated seasons" {
  plans = List.filled_by(100, seed => any_season(u64(seed)).plan())
  expect plans.count(plan => plan.shipments.count(it => not it.waits_for.is_empty()) >= 3) >= 20
}
