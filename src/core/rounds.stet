// Plans in rounds, as a coordinator would who entered each plan but for its purchases, and asked
// again. A round goes only by the fleet that it's given. So the plan that follows an accepted one
// goes through the same rounds from there on, and finds nothing better.
import ./fleet { Fleet }
import ./network { City, CityCode, Lane }
import ./outlook { Outlook, foresee }
import ./rehearsal { Outcome }
import ./shipping
import ./steps { Load }

pub data Progress {
  fleet: Fleet,  // With all that has been proposed so far.
  loads: Map<Int, List<Load>>,  // Each proposed shipment's, by its id.
  rest: Outlook,  // What purchases alone can do for the bookings that are still waiting.
}

fn Progress.new(
  take fleet: Fleet,
  take loads: Map<Int, List<Load>>,
  cities: Map<CityCode, City>,
) -> Progress {
  rest = outlook.buying_for(fleet.waiting, cities)
  Progress { fleet, loads, rest }
}

pub fn Progress.cents(self) -> Int {
  @loads.map((_, loads) => loads.sum(load => load.freight_cents)).sum() + @rest.cents()
}

// Lower is better.
fn Progress.score(self) -> (Int, Int) { (@rest.unserved.size, @cents()) }

// So that a very large fleet still gets its plan in time, the number of rounds is at most this,
// divided by its size. README.md gives the limit.
const max_effort = 5_000_000

// The round that a plan ends at, and what comes of following it that far.
pub data Ending { progress: Progress, outcome: Outcome }

fn Ending.new(take progress: Progress) -> Ending {
  outcome = rehearsal.with_purchases(progress.fleet, progress.rest.tours)
  Ending { progress, outcome }
}

// A plan ends at its best round. That isn't always the last, since a small crate can take a booking
// away from a larger one that was to be bought, and that would have gone on to others.
//
// The next plan would then go on to the best of the later rounds. If that one blocks a shipment,
// the way round the blockage might be better than this plan, and asking again mustn't find anything
// better. So this plan goes on to that round itself, and leaves its caller to deal with the
// shipment.
pub fn search(take fleet: Fleet, cities: Map<CityCode, City>, lanes: [Lane]) -> Ending {
  Ranking { best, best_later } = run_rounds(fleet, cities, lanes, max_effort)
  usual = Ending(best)
  if not usual.outcome.blocked.is_empty() { return usual }
  later = Ending(best_later else return usual)
  if later.outcome.blocked.is_empty() { usual } else { later }
}

// The best round, and the best of those after it. A tie goes to the later round.
data Ranking { best: Progress, best_later: Progress? = none }

fn Ranking.consider(edit self, round: Progress) {
  if round.score() <= @best.score() {
    self = Ranking { best: round }
  } else if @best_later.map(it => round.score() <= it.score()) else true {
    @best_later = round
  }
}

fn run_rounds(
  take fleet: Fleet,
  cities: Map<CityCode, City>,
  lanes: [Lane],
  effort: Int,
) -> Ranking {
  size = fleet.size()
  var latest = Progress(fleet, Map(), cities), fixed = Set<Int>(), spent = 0
  var ranking = Ranking { best: latest }
  while spent < effort and not latest.fleet.waiting.is_empty() {
    spent += size
    next = latest.assigning(cities) else latest.shipping(cities, lanes, fixed) else break

    // The plan may end here, and then the one after it couldn't add to these shipments.
    if next.score() > latest.score() { fixed.extend(latest.loads.keys()) }
    latest = next
    ranking.consider(latest)
  }

  ranking
}

// Gives waiting bookings the crates that need no shipping, if there are any.
fn Progress.assigning(self, cities: Map<CityCode, City>) -> Progress? {
  tours = foresee(@fleet, cities).tours
  if not tours.any(tour => tour.source is :owned(_) and not tour.proposed().is_empty()) {
    return none
  }

  Progress(rehearsal.with_tours(@fleet, tours), @loads, cities)
}

fn Progress.shipping(
  self,
  cities: Map<CityCode, City>,
  lanes: [Lane],
  fixed: Set<Int>,
) -> Progress? {
  var loads = copy @loads
  shipped = try shipping.ship_spares(@fleet, @rest, cities, lanes, edit loads)
  fleet = shipping.combine(shipped, fixed, edit loads)
  Progress(fleet, loads, cities)
}
