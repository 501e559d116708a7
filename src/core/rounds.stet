// Plans in rounds, as a coordinator would who entered each plan but for its purchases, and asked
// again. A round goes only by the fleet that it's given. So the plan that follows an accepted one
// goes through the same rounds from there on, and finds nothing better.
import ./fleet { Fleet }
import ./network { City, CityCode, Lane }
import ./outlook { Outlook, foresee }
import ./rehearsal
import ./shipping
import ./steps { Load }

pub data Progress {
  fleet: Fleet,  // With all that has been proposed so far.
  loads: Map<Int, List<Load>>,  // Each proposed shipment's, by its id.
  rest: Outlook,  // What purchases alone can do for the bookings that are still waiting.
}

fn Progress.new(
  take fleet: Fleet,
  take loads: Map<Int, List<Load>>,
  cities: Map<CityCode, City>,
) -> Progress {
  rest = outlook.buying_for(fleet.waiting, cities)
  Progress { fleet, loads, rest }
}

pub fn Progress.cents(self) -> Int {
  @loads.map((_, loads) => loads.sum(load => load.freight_cents)).sum() + @rest.cents()
}

// Lower is better.
fn Progress.score(self) -> (Int, Int) { (@rest.unserved.size, @cents()) }

// So that a very large fleet still gets its plan in time, the number of rounds is at most this,
// divided by its size. README.md gives the limit.
const max_effort = 5_000_000

// The best round isn't always the last, since a small crate can take a booking away from a larger
// one that was to be bought, and that would have gone on to others. `next` is then the best of
// those after it, which is what the next plan would find.
pub data Found { best: Progress, next: Progress? = none }

fn Found.consider(edit self, later: Progress) {
  if later.score() <= @best.score() {
    self = Found { best: later }
  } else if @next.map(next => later.score() <= next.score()) else true {
    @next = later
  }
}

pub fn search(
  take fleet: Fleet,
  cities: Map<CityCode, City>,
  lanes: [Lane],
  effort: Int = max_effort,
) -> Found {
  size = fleet.size()
  var latest = Progress(fleet, Map(), cities), fixed = Set<Int>(), spent = 0
  var found = Found { best: latest }
  while spent < effort and not latest.fleet.waiting.is_empty() {
    spent += size
    next = latest.assigning(cities) else latest.shipping(cities, lanes, fixed) else break

    // The plan may end here, and then the one after it couldn't add to these shipments.
    if next.score() > latest.score() { fixed.extend(latest.loads.keys()) }
    latest = next
    found.consider(latest)
  }

  found
}

// Gives waiting bookings the crates that need no shipping, if there are any.
fn Progress.assigning(self, cities: Map<CityCode, City>) -> Progress? {
  tours = foresee(@fleet, cities).tours
  if not tours.any(tour => tour.source is :owned(_) and not tour.proposed().is_empty()) {
    return none
  }

  Progress(rehearsal.with_tours(@fleet, tours), @loads, cities)
}

fn Progress.shipping(
  self,
  cities: Map<CityCode, City>,
  lanes: [Lane],
  fixed: Set<Int>,
) -> Progress? {
  var loads = copy @loads
  shipped = try shipping.ship_spares(@fleet, @rest, cities, lanes, edit loads)
  fleet = shipping.combine(shipped, fixed, edit loads)
  Progress(fleet, loads, cities)
}
