// What would happen if no more empties were shipped. Each waiting booking gets a crate of its own
// city's, or else one that an earlier move brings there, or else a new one. None gets a crate
// that has a stalled journey to finish.
import ./cover { Supply }
import ./crate { Refusal }
import ./fleet { Fleet }
import ./itinerary { Itinerary, Stop }
import ./journey { Journey }
import ./network { Cents, City, CityCode, Offer }

pub type Source = owned(Int) | bought(Cents)

// One crate's future, of which the first `promised` journeys are settled and the rest are proposed.
pub data Tour { source: Source, itinerary: Itinerary, promised: Size }

pub fn Tour.proposed(self) -> [Journey] { @itinerary.journeys[@promised..] }

// Where a proposed journey leaves the crate, if it can be counted on there.
fn Tour.brings_to(self) -> CityCode? {
  if @itinerary.stalled() is not none { return none }
  @proposed().last()?.destination
}

pub fn Tour.extend(edit self, journey: Journey) {
  @itinerary.add(journey) catch Refusal(_) { panic("only a crate that suits a journey is picked") }
}

pub data Outlook {
  tours: List<Tour> = [],        // One for each usable crate, and each to be bought.
  unserved: List<Journey> = [],  // Bookings that get no crate, in order of departure.
}

// What its purchases cost.
pub fn Outlook.cents(self) -> Int {
  @tours.sum(tour => if tour.source is :bought(cents) { Int(cents) } else { 0 })
}

// The outlook with no crates but new ones. `bookings` are in order of departure.
pub fn buying_for(bookings: [Journey], cities: Map<CityCode, City>) -> Outlook {
  var outlook = Outlook {}
  outlook.reuse_or_buy(bookings, cities)
  outlook
}

// `pinned` has the crates that some bookings must get, by booking id. Each is free and suits it.
pub fn foresee(
  fleet: Fleet,
  cities: Map<CityCode, City>,
  pinned: Map<Int, Int> = Map(),
) -> Outlook {
  var outlook = Outlook {}, tour_of = Map<Int, Size>()
  for tracked in fleet.crates {
    if tracked.crate.unfitness() is not none { continue }
    tour_of[tracked.crate.id] = outlook.tours.size
    outlook.tours.push(Tour {
      source: :owned(tracked.crate.id),
      itinerary: tracked.itinerary,
      promised: tracked.itinerary.journeys.size,
    })
  }

  var served = Set<Int>(), taken = Set<Int>()
  for booking in fleet.waiting {
    crate_id = pinned.get(booking.id) else continue
    outlook.tours[tour_of.get(crate_id) else panic("a free crate has a tour")].extend(booking)
    served.add(booking.id)
    taken.add(crate_id)
  }

  free = fleet.free_by_city()
  unpinned = fleet.waiting.filter(booking => not served.has(booking.id))
  for code, waiting in unpinned.group_by(booking => booking.origin) {
    supplies = (free.get(code) else continue).filter(crate => not taken.has(crate.crate_id))
    bookings = dearest_coverable(network.city_of(cities, code), supplies, waiting)
    for i, pick in cover.cover(supplies, bookings) {
      crate = supplies[pick else panic("the crates can cover these bookings")]
      at = tour_of.get(crate.crate_id) else panic("a free crate has a tour")
      outlook.tours[at].extend(bookings[i])
      served.add(bookings[i].id)
    }
  }

  outlook.reuse_or_buy(fleet.waiting.filter(booking => not served.has(booking.id)), cities)
  outlook
}

// Returns as many of the bookings as the crates can cover, in the same order. It leaves out those
// whose crates are the cheapest to buy, and at the same price, the latest.
fn dearest_coverable(city: City, supplies: [Supply], bookings: [Journey]) -> List<Journey> {
  by_price = bookings.group_by(booking => Int(city.offer(booking.size)?.cents else Int.max_value()))
  var left = supplies.sorted_by(crate => crate.ready_at), chosen = Set<Int>()
  for price in reverse by_price.keys().sorted() {
    rivals = by_price.get(price) else panic("it's a key")
    var winners = List<Journey>()
    for i, pick in cover.cover(left, rivals) {
      if pick is not none { winners.push(rivals[i]) }
    }

    // A cheaper booking is for a smaller animal, which fits in any crate that these do. So these
    // take the crates that are ready last, and leave it the ones that are ready soonest.
    for booking in winners.sorted_by(booking => -booking.size) {
      at = left.find_last_where(crate => cover.suits(crate, booking)) else panic("it was covered")
      _ = left.remove(at)
      chosen.add(booking.id)
    }
  }

  bookings.filter(booking => chosen.has(booking.id))
}

// `bookings` are in order of departure. Those that get no crate become the unserved ones.
fn Outlook.reuse_or_buy(edit self, bookings: [Journey], cities: Map<CityCode, City>) {
  // The positions of the tours that bring a crate to each city.
  var brought = Map<CityCode, List<Size>>()
  for at, tour in @tours {
    if tour.brings_to() is some(city) { brought.get_or_insert(city, []).push(at) }
  }

  for booking in bookings {
    at = @take_best(edit brought.get_or_insert(booking.origin, []), booking)
      else @buy(network.city_of(cities, booking.origin), booking)
    if at is some(found) {
      @tours[found].extend(booking)
      if @tours[found].brings_to() is some(city) { brought.get_or_insert(city, []).push(found) }
    } else {
      @unserved.push(booking)
    }
  }
}

// Removes and returns the smallest of these tours that suits the booking.
fn Outlook.take_best(self, edit candidates: List<Size>, booking: Journey) -> Size? {
  best = try candidates
    .filter(at => @tours[at].itinerary.refusal(booking) is none)
    .min_by(at => (@tours[at].itinerary.size, @tours[at].itinerary.end().ready_at))
  candidates.retain(at => at != best)
  best
}

// Starts a tour with a new crate, if the city sells one that will do.
fn Outlook.buy(edit self, city: City, booking: Journey) -> Size? {
  Offer { size, cents } = try city.offer(booking.size)
  itinerary = Itinerary(size, Stop { city: city.code, ready_at: booking.departs_at })
  @tours.push(Tour { source: :bought(cents), itinerary, promised: 0 })
  @tours.size - 1
}
