// Follows a plan on a copy of the fleet, to see what becomes of the planned shipments.
import ./crate { Crate, Place }
import ./fleet { Fleet }
import ./journey { Journey }
import ./outlook { Tour }
import ./plan { Purchase }
import ./proposed_ids { is_stored, proposed_id, proposed_position }
import ./timetable { Timetable }
import ./tracked { Tracked, track }

// The fleet once a plan has been followed, and the planned shipments that are blocked then.
pub data Outcome { fleet: Fleet, blocked: List<Journey> }

// The fleet once its own crates have been promised to all the journeys of their tours.
pub fn with_tours(fleet: Fleet, tours: [Tour]) -> Fleet {
  var journeys = Map<Int, List<Journey>>()
  for tour in tours {
    if tour.source is :owned(id) and not tour.proposed().is_empty() {
      journeys[id] = tour.proposed()
    }
  }

  fleet.with_promises(journeys)
}

// Registers the tours' purchases. Those may be given their bookings much later, so this looks for
// blocked shipments both before and after that.
pub fn with_purchases(followed: Fleet, tours: [Tour]) -> Outcome {
  var bought = List<Tracked>(), bookings = Map<Int, List<Journey>>()
  for tour in tours {
    if tour.source is not :bought(_) { continue }
    id = proposed_id(bought.size)
    (size, place) = (tour.itinerary.size, Place.in_city(tour.itinerary.start.city))
    crate = Crate { id, size, condition: :clean, place, ready_at: followed.now }
    bought.push(track(crate, [], followed.now))
    bookings[id] = tour.proposed()
  }

  registered = Outcome(followed.with_crates(bought))
  if bought.is_empty() or not registered.blocked.is_empty() { return registered }
  assigned = Outcome(registered.fleet.with_promises(bookings))
  if assigned.blocked.is_empty() { registered } else { assigned }
}

// The proposed shipments aren't checked, since they only take crates that their cities can spare.
fn Outcome.new(take fleet: Fleet) -> Outcome {
  departures = Timetable(fleet).send_all(is_stored)
  ids = Set.of(departures.blocked.map(it => it.shipment_id))
  blocked = fleet.planned_shipments().filter(it => ids.has(it.id))
  Outcome { fleet, blocked }
}

// A purchase that frees a shipment is needed by the time that's due.
pub fn bring_forward(edit purchases: List<Purchase>, followed: Fleet) {
  buyers = Set.of(purchases.map(purchase => purchase.city))
  waiting = followed.planned_shipments().filter(it => is_stored(it.id) and buyers.has(it.origin))
  ids = Set.of(waiting.map(it => it.id))
  for stand_in in Timetable(followed).stand_ins(id => ids.has(id)) {
    at = proposed_position(stand_in.crate_id) else continue
    purchases[at].needed_by = min(purchases[at].needed_by, stand_in.due)
  }
}
