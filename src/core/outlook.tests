import random
import ./crate { Crate }
import ./dependencies { dependencies }
import ./projection { project }
import ./samples { booking, cities, city, clean_crate, day, fleet_of }
import ./worlds { World, any_worlds }

// Returns where each crate that's put to use comes from, and the bookings that it takes.
fn Outlook.uses(self) -> List<(Source, List<Int>)> {
  @tours
    .filter(tour => not tour.proposed().is_empty())
    .map(tour => (tour.source, tour.proposed().map(journey => journey.id)))
}

test "a crate that one move brings is used for the next, if there's time to clean it" {
  bookings = [
    booking(1, 2, "LON", "SYD", 1),
    booking(2, 2, "SYD", "LON", 2),
    booking(3, 3, "SYD", "OSL", 3),
  ]
  outlook = foresee(fleet_of([clean_crate(9, 3, "LON")], bookings), cities())
  expect outlook.uses() == [(:owned(9), [1, 3]), (:bought(200), [2])]
}

test "the crate that's left to buy is the cheaper one" {
  bookings = [booking(1, 1, "LON", "SYD", 1), booking(2, 5, "LON", "SYD", 2)]
  outlook = foresee(fleet_of([clean_crate(9, 5, "LON")], bookings), cities())
  expect outlook.uses() == [(:owned(9), [2]), (:bought(100), [1])]
}

test "a larger crate is bought if the right size isn't sold, but never a smaller one" {
  var few = cities()
  few["LON"] = City { ..city("LON"), crate_cents: [100, none, 300, none, none, none] }
  bookings = [booking(1, 2, "LON", "SYD", 1), booking(2, 4, "LON", "SYD", 1)]
  outlook = foresee(fleet_of([], bookings), few)
  expect outlook.uses() == [(:bought(300), [1])] and outlook.unserved == [bookings[1]]
}

test "the smallest animal's crate is bought, if that frees the city's own for those that can't buy" {
  var few = cities()
  few["LON"] = City { ..city("LON"), crate_cents: [100, none, none, none, none, none] }
  bookings = [1, 3, 5].map(size => booking(size, size, "LON", "SYD", size))
  outlook = foresee(fleet_of([clean_crate(8, 3, "LON"), clean_crate(9, 5, "LON")], bookings), few)
  expect outlook.unserved == []
  expect outlook.uses() == [(:owned(8), [3]), (:owned(9), [5]), (:bought(100), [1])]
}

// Tries every way of sharing out the crates. Returns the fewest bookings that are left unserved,
// and then the least that's spent on new crates.
fn least_lacking(crates: [Crate], bookings: [Journey], prices: [Cents?]) -> (Int, Int) {
  first = bookings.first() else return (0, 0)
  (unserved, cents) = least_lacking(crates, bookings[1..], prices)
  price = prices[first.size - 1..].filter_map(it => it).min()
  var least = if price is some(paid) { (unserved, cents + paid) } else { (unserved + 1, cents) }
  for at, crate in crates {
    if crate.size < first.size or crate.ready_at > first.departs_at { continue }
    rest = least_lacking(crates[..at] + crates[at + 1..], bookings[1..], prices)
    if rest < least { least = rest }
  }

  least
}

test "no other sharing of a city's own crates serves more bookings, or costs less" (seed: u64) {
  var rng = random.new(seed), priced = cities(), london = city("LON")
  for at, edit cents in london.crate_cents {
    cents = if rng.below(3) == 0 { none } else { 100 * (at + rng.below(3)) }
  }

  priced["LON"] = london
  crates = List.filled_by(4, id => clean_crate(id, 2 + rng.below(5), "LON", rng.below(3)))
  bookings = List.filled_by(6, id => booking(id, 1 + rng.below(6), "LON", "SYD", 1 + rng.below(5)))
  outlook = foresee(fleet_of(crates, bookings), priced)
  cents = outlook.tours.sum(tour => if tour.source is :bought(paid) { Int(paid) } else { 0 })
  expect (outlook.unserved.size, cents) == least_lacking(crates, bookings, london.crate_cents)
}

test "of two bookings that would pay the same, the earlier gets the city's own crate" {
  var same = cities()
  price: Cents? = each(none, 100)
  same["LON"] = City { ..city("LON"), crate_cents: [price; 6] }
  bookings = [booking(1, 1, "LON", "SYD", 1), booking(2, 5, "LON", "SYD", 20)]
  expect foresee(fleet_of([clean_crate(9, 5, "LON")], bookings), same).uses()[0] == (:owned(9), [1])
}

test "the projection and the dependencies count on no stalled crate, and flag its promises" (
  seed: u64,
) {
  World { fleet, cities: places, .. } = any_worlds(seed)[each(1, 2)]
  expected = foresee(fleet, places)
  var doubtful = List<Int>(), sure_count = 0
  for tour in expected.tours {
    var is_stalled = tour.itinerary.underway?.is_stalled == true
    for at, journey in tour.itinerary.journeys {
      expect at < tour.promised or not is_stalled
      if is_stalled and journey.kind is :booking { doubtful.push(journey.id) }
      is_stalled = is_stalled or journey.is_stalled
    }

    if not is_stalled { sure_count += 1 }
  }

  // Every journey is over by the last day.
  last_days = project(expected, places.keys(), day(0), 100).map(it => it.days[99])
  expect last_days.sum(it => it.crates.sum()) == sure_count
  expect last_days.sum(it => it.ready.sum()) == sure_count
  flagged = dependencies(expected).filter(it => it.is_stalled).map(it => it.booking_id)
  expect flagged.sorted() == doubtful.sorted()
}
