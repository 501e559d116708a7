// Proposes a crate for each waiting booking, and gives up the planned shipments that can't leave.
//
// From the outside in, unblocking.stet chooses what to cancel, and asks draft.stet for a plan
// without it. rounds.stet builds that up, by assigning crates (outlook.stet) and shipping spare
// ones (shipping.stet) in turn. rehearsal.stet says what the result would block, and steps.stet
// writes it out.
import json { Json }
import ./draft { Draft }
import ./fleet { Fleet }
import ./network { Cents, City, CityCode, CrateSize, Lane }
import ./rehearsal
import ./steps { Assignment, Proposal }
import ./timetable { Blocked }
import ./unblocking { Unblocked, unblock }

pub data Purchase is Json {
  city: CityCode,
  size: CrateSize,
  cents: Cents,
  needed_by: Moment,  // When its first booking leaves, or else an earlier shipment that it frees.
  booking_ids: List<Int>,  // The bookings that the crate then takes, in order.
}

pub data Plan is Json {
  cancellations: List<Int> = [],  // Planned shipments, to be canceled first.
  shipments: List<Proposal> = [],
  purchases: List<Purchase> = [],
  assignments: List<Assignment> = [],
  unserved: List<Int> = [],  // Bookings for which no crate was found.
  blocked_shipments: List<Blocked> = [],
  total_cents: Int = 0,
  cents_without_shipping: Int = 0,
}

pub fn propose(fleet: Fleet, cities: Map<CityCode, City>, lanes: [Lane]) -> Plan {
  Unblocked { cancellations, draft } = unblock(fleet, cities, lanes)
  Draft { plan, outcome } = take draft
  var whole = Plan { ..plan, cancellations, blocked_shipments: fleet.blocked_shipments() }
  rehearsal.bring_forward(edit whole.purchases, outcome.fleet)
  whole
}
