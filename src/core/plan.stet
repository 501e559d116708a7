// Proposes a crate for each waiting booking, and gives up the planned shipments that can't leave.
import json { Json }
import ./draft { Draft }
import ./fleet { Fleet }
import ./network { Cents, City, CityCode, CrateSize, Lane }
import ./rehearsal
import ./steps { Assignment, Proposal }
import ./timetable { Blocked }

pub data Purchase is Json {
  city: CityCode,
  size: CrateSize,
  cents: Cents,
  needed_by: Moment,  // When its first booking leaves, or else an earlier shipment that it frees.
  booking_ids: List<Int>,  // The bookings that the crate then takes, in order.
}

pub data Plan is Json {
  cancellations: List<Int> = [],  // Planned shipments, to be canceled first.
  shipments: List<Proposal> = [],
  purchases: List<Purchase> = [],
  assignments: List<Assignment> = [],
  unserved: List<Int> = [],  // Bookings for which no crate was found.
  blocked_shipments: List<Blocked> = [],
  total_cents: Int = 0,
  cents_without_shipping: Int = 0,
}

// Gives up the planned shipments that would still be blocked, and plans without them.
pub fn propose(fleet: Fleet, cities: Map<CityCode, City>, lanes: [Lane]) -> Plan {
  var planner = Planner { fleet, cities, lanes, best: Draft(fleet, cities, lanes) }
  if not planner.best.outcome.blocked.is_empty() { planner.unblock() }
  rehearsal.bring_forward(edit planner.best.plan.purchases, planner.best.outcome.fleet)
  Plan {
    ..planner.best.plan,
    cancellations: planner.cancellations().keys().sorted(),
    blocked_shipments: fleet.blocked_shipments(),
  }
}

// `best` is the draft for the fleet without the shipments that are `given_up`.
type Planner {
  fleet: read Fleet,
  cities: read Map<CityCode, City>,
  lanes: [Lane],
  given_up: Set<Int> = Set(),
  best: Draft,
}

// A shipment that loses all of its crates to earlier cancellations is canceled along with them.
fn Planner.cancellations(self) -> Set<Int> {
  Set.of(@fleet.crates.filter_map(tracked => tracked.first_of(@given_up)?.id))
}

// Each try at keeping shipments drafts the whole plan again. So that a large fleet still gets its
// plan in time, the number of tries is this, divided by its size.
const effort = 50_000

fn Planner.unblock(edit self) {
  first = copy @best.outcome.fleet
  tries = effort.ceil_div(@fleet.size())
  var round = 0
  while not @best.outcome.blocked.is_empty() {
    going = if round < tries {
      @best.outcome.first_to_go()
    } else {
      @best.outcome.blocked.map(it => it.id)
    }

    @given_up.extend(going)
    round += 1
    @best = Draft(@fleet.without(@given_up), @cities, @lanes)
  }

  // A city's shipments can all be blocked for want of one crate, so some may not have had to go.
  // Most of those could leave with what the first draft bought, or with no help at all.
  order = rehearsal.most_useful_first(first)
  _ = @put_back(rehearsal.could_leave(order, @given_up, @fleet, first))
  _ = @put_back(rehearsal.could_leave(order, @given_up, @fleet, @fleet))

  // The rest hang on the latest draft, which putting them back may change.
  var failed = Set<Int>()
  for _ in 0..tries {
    untried = order.filter(it => not failed.has(it.id))
    found = rehearsal.could_leave(untried, @given_up, @fleet, @best.outcome.fleet)
    if found.is_empty() { return }
    if @put_back(found) or (found.size > 1 and @put_back(found[..1])) {
      failed.clear()
    } else {
      failed.add(found[0])
    }
  }
}

// Keeps the shipments after all, and those that went along with them, but for any from a city where
// a new draft then blocks one. Returns whether it kept any.
fn Planner.put_back(edit self, ids: [Int]) -> Bool {
  kept = Set.of(@best.outcome.fleet.planned_shipments().map(it => it.id))
  gone = @fleet.planned_shipments().filter(it => not kept.has(it.id))
  var fewer = @cancellations().difference(Set.of(ids))
  while ids.any(id => not fewer.has(id)) {
    attempt = Draft(@fleet.without(fewer), @cities, @lanes)
    if attempt.outcome.blocked.is_empty() {
      @given_up = fewer
      @best = attempt
      return true
    }

    origins = Set.of(attempt.outcome.blocked.map(it => it.origin))
    again = gone.filter(it => origins.has(it.origin) and not fewer.has(it.id))
    if again.is_empty() { break }
    fewer.extend(again.map(it => it.id))
  }

  false
}
