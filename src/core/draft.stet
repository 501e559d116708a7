// A draft is a plan that cancels nothing, along with what comes of following it.
import ./fleet { Fleet }
import ./network { City, CityCode, Lane }
import ./outlook { Tour, foresee }
import ./plan { Plan, Purchase }
import ./rehearsal { Outcome }
import ./rounds { Ending }
import ./steps { Steps }
import ./timetable { StandIn, Timetable }

pub data Draft { plan: Plan, outcome: Outcome }

// If its assignments block a shipment that could have left, it tries again with the crates that
// stand in for that shipment's pinned to their bookings.
pub fn Draft.new(fleet: Fleet, cities: Map<CityCode, City>, lanes: [Lane]) -> Draft {
  var at_risk = Set<Int>(), pinned = Map<Int, Int>()
  loop {
    attempt = attempt_with(pinned, fleet, cities, lanes)
    if attempt.outcome.blocked.is_empty() { return attempt }
    at_risk.extend(attempt.outcome.blocked.map(shipment => shipment.id))

    // A later shipment's stand-ins for other bookings are other crates, so none is pinned twice.
    var needed = Map<Int, Int>()
    for StandIn { booking_id, crate_id, .. } in Timetable(fleet).stand_ins(id => at_risk.has(id)) {
      if not needed.has(booking_id) { needed[booking_id] = crate_id }
    }

    if needed == pinned { return attempt }
    pinned = needed
  }
}

// `pinned` has the crates that some bookings must get, by booking id.
fn attempt_with(
  pinned: Map<Int, Int>,
  fleet: Fleet,
  cities: Map<CityCode, City>,
  lanes: [Lane],
) -> Draft {
  outlook = foresee(fleet, cities, pinned)
  Ending { progress, outcome } =
    rounds.search(rehearsal.with_tours(fleet, outlook.tours), cities, lanes)
  Steps { shipments, assignments } = steps.between(fleet, progress.fleet, progress.loads)
  plan = Plan {
    shipments,
    purchases: purchases(progress.rest.tours),
    assignments,
    unserved: progress.rest.unserved.map(booking => booking.id),
    total_cents: progress.cents(),
    cents_without_shipping: outlook.cents(),
  }

  Draft { plan, outcome }
}

fn purchases(tours: [Tour]) -> List<Purchase> {
  var found = List<Purchase>()
  for tour in tours {
    :bought(cents) = tour.source else continue
    start = tour.itinerary.start
    booking_ids = tour.proposed().map(booking => booking.id)
    size = tour.itinerary.size
    found.push(Purchase { city: start.city, size, cents, needed_by: start.ready_at, booking_ids })
  }

  found
}
