// The bookings whose crate has a journey to finish first.
import json { Json }
import ./itinerary { stop_after }
import ./network { CityCode }
import ./outlook { Outlook }

pub data Dependency is Json {
  booking_id: Int,
  origin: CityCode,
  departs_at: Moment,
  crate_id: Int,
  is_assigned: Bool,   // Otherwise this is the crate that the booking is expected to get.
  is_stalled: Bool,    // Whether the crate has a stalled journey to finish first.
  waits_for: Int,      // The journey that brings the crate.
  traveling_on: Int?,  // The journey that the crate is on now, if it has left.
  ready_at: Moment,
  spare_hours: Int,  // How late any one of its earlier journeys can be, without losing the crate.
}

// Returns them in order of departure.
pub fn dependencies(outlook: Outlook) -> List<Dependency> {
  var found = List<Dependency>()
  for tour in outlook.tours {
    :owned(crate_id) = tour.source else continue

    // A missed connection also costs the crate every journey after it.
    var spare_hours = Int.max_value()
    for i, journey in tour.itinerary.journeys {
      inbound = tour.itinerary.inbound(i) else continue
      ready_at = stop_after(inbound).ready_at
      spare_hours = min(spare_hours, (journey.departs_at - ready_at) / 1h)
      if journey.kind is not :booking { continue }
      found.push(Dependency {
        booking_id: journey.id,
        origin: journey.origin,
        departs_at: journey.departs_at,
        crate_id,
        is_assigned: i < tour.promised,
        is_stalled: tour.itinerary.is_stalled_before(i),
        waits_for: inbound.id,
        traveling_on: tour.itinerary.underway?.id,
        ready_at,
        spare_hours,
      })
    }
  }

  found.sorted_by(dependency => (dependency.departs_at, dependency.booking_id))
}
