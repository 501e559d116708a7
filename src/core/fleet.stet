// Crates as they stand at one moment, and the bookings that are still waiting for one.
import ./cover { Supply }
import ./itinerary { Stop }
import ./journey { Journey }
import ./tracked { Tracked }

pub type Fleet {
  pub readonly now: Moment,
  pub readonly crates: List<Tracked>,
  pub readonly waiting: List<Journey>,  // In order of departure.
}

// `bookings` are planned, and may have crates or not.
pub fn Fleet.new(now: Moment, take crates: List<Tracked>, bookings: [Journey]) -> Fleet {
  var served = Set<Int>()
  for tracked in crates {
    for journey in tracked.itinerary.journeys { served.add(journey.id) }
  }

  waiting = bookings
    .filter(booking => not served.has(booking.id))
    .map(booking => booking.as_of(now))
    .sorted_by(booking => (booking.departs_at, booking.id))
  Fleet { now, crates, waiting }
}

pub fn Fleet.waiting_in(self, city: Str) -> List<Journey> {
  @waiting.filter(booking => booking.origin == city)
}

fn supply_at(tracked: Tracked, stop: Stop) -> Supply {
  Supply { crate_id: tracked.crate.id, size: tracked.crate.size, ready_at: stop.ready_at }
}

// The usable crates that will be in the city once they've kept their promises.
pub fn Fleet.free_in(self, city: Str) -> List<Supply> {
  @crates
    .filter(tracked => tracked.crate.unfitness() is none and tracked.itinerary.ends_in(city))
    .map(tracked => supply_at(tracked, tracked.itinerary.end()))
}

// Returns the bookings in a planned shipment's sending city that would have a crate but for it.
// A crate that's due to come back later doesn't count as staying.
pub fn Fleet.left_short_by(self, shipment: Journey) -> List<Int> {
  var leaving = List<Supply>(), leaving_ids = Set<Int>()
  for tracked in @crates {
    stop = tracked.itinerary.stop_before(shipment.id) else continue
    leaving.push(supply_at(tracked, stop))
    leaving_ids.add(tracked.crate.id)
  }

  staying = @free_in(shipment.origin).filter(supply => not leaving_ids.has(supply.crate_id))
  cover.left_short(staying, leaving, @waiting_in(shipment.origin))
}
