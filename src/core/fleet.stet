// Crates as they stand at one moment, and the bookings that are still waiting for one.
import json { Json }
import ./cover { Supply }
import ./itinerary { Stop }
import ./journey { Journey }
import ./tracked { Tracked }

pub type Fleet {
  pub readonly now: Moment,
  pub readonly crates: List<Tracked>,
  pub readonly waiting: List<Journey>,  // In order of departure.
}

// `bookings` are planned, and may have crates or not.
pub fn Fleet.new(now: Moment, take crates: List<Tracked>, bookings: [Journey]) -> Fleet {
  var served = Set<Int>()
  for tracked in crates {
    for journey in tracked.itinerary.journeys { served.add(journey.id) }
  }

  waiting = bookings
    .filter(booking => not served.has(booking.id))
    .map(booking => booking.as_of(now))
    .sorted_by(booking => (booking.departs_at, booking.id))
  Fleet { now, crates, waiting }
}

pub fn Fleet.waiting_in(self, city: Str) -> List<Journey> {
  @waiting.filter(booking => booking.origin == city)
}

fn supply_at(tracked: Tracked, stop: Stop) -> Supply {
  Supply { crate_id: tracked.crate.id, size: tracked.crate.size, ready_at: stop.ready_at }
}

// Whether the crate is usable, and will be in the city once it has kept its promises.
fn is_free_in(tracked: Tracked, city: Str) -> Bool {
  tracked.crate.unfitness() is none and tracked.itinerary.ends_in(city)
}

pub fn Fleet.free_in(self, city: Str) -> List<Supply> {
  @crates
    .filter(tracked => is_free_in(tracked, city))
    .map(tracked => supply_at(tracked, tracked.itinerary.end()))
}

// The free crates that the city can count on, if no planned shipment leaves but those in `sent`.
pub fn Fleet.sure_in(self, city: Str, sent: Set<Int>) -> List<Supply> {
  @crates
    .filter(tracked => is_free_in(tracked, city) and tracked.itinerary.in_doubt(sent).is_empty())
    .map(tracked => supply_at(tracked, tracked.itinerary.end()))
}

// The city's bookings that would then have no crate, in order of departure.
pub fn Fleet.needs_in(self, city: Str, sent: Set<Int>) -> List<Journey> {
  var needs = @waiting_in(city)
  for tracked in @crates {
    for journey in tracked.itinerary.in_doubt(sent) {
      if journey.kind is :booking and journey.origin == city { needs.push(journey) }
    }
  }

  needs.sorted_by(booking => (booking.departs_at, booking.id))
}

fn Fleet.leaving_on(self, shipment_id: Int) -> List<Supply> {
  @crates.filter_map(tracked => supply_at(tracked, try tracked.itinerary.stop_before(shipment_id)))
}

// Returns the bookings in a planned shipment's sending city that would have a crate but for it.
// `sent` are the other planned shipments that are taken to have left. A crate that's due to come
// back later doesn't count as staying, but it does keep the bookings that it's promised to.
pub fn Fleet.left_short_by(self, shipment: Journey, sent: Set<Int> = Set()) -> List<Int> {
  var with_this = copy sent
  with_this.add(shipment.id)
  cover.left_short(
    @sure_in(shipment.origin, sent),
    @leaving_on(shipment.id),
    @needs_in(shipment.origin, with_this),
  )
}

// A planned shipment that can't leave when it's due, and the bookings that it would leave short.
pub data Blocked is Json { shipment_id: Int, booking_ids: List<Int> }

// Sends the planned shipments in order of departure, so that each counts only on those before it.
pub fn Fleet.blocked_shipments(self) -> List<Blocked> {
  var planned = Map<Int, Journey>(), sent = Set<Int>(), found = List<Blocked>()
  for tracked in @crates {
    for journey in tracked.itinerary.journeys {
      if journey.kind is :shipment { planned[journey.id] = journey }
    }
  }

  for shipment in planned.values().sorted_by(shipment => (shipment.departs_at, shipment.id)) {
    booking_ids = @left_short_by(shipment, sent)
    if not booking_ids.is_empty() {
      found.push(Blocked { shipment_id: shipment.id, booking_ids })
    } else if @has_its_crates(shipment.id, sent) {
      sent.add(shipment.id)
    }
  }

  found.sorted_by(blocked => blocked.shipment_id)
}

// A shipment leaves whole, so one crate that's stuck elsewhere holds up the rest.
fn Fleet.has_its_crates(self, shipment_id: Int, sent: Set<Int>) -> Bool {
  @crates.all(tracked => {
    not tracked.is_promised_to(shipment_id)
      or tracked.itinerary.in_doubt(sent).first()?.id == shipment_id
  })
}

// Whether a planned shipment stands between some crate and the city.
pub fn Fleet.awaits_shipment(self, city: Str) -> Bool {
  @crates.any(tracked => tracked.itinerary.in_doubt(Set()).any(next => next.destination == city))
}
