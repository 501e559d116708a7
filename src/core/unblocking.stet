// Chooses the planned shipments that a plan cancels. It gives up blocked ones until a draft blocks
// none. That can be too many, since a city's shipments can all be blocked for want of one crate. So
// it then puts back those that didn't have to go.
import ./draft { Draft }
import ./fleet { Fleet }
import ./journey { Journey }
import ./network { City, CityCode, Lane }
import ./rehearsal { Outcome }
import ./tracked { Tracked }

// `draft` is for the fleet without the canceled shipments, and blocks none of the others.
pub data Unblocked { cancellations: List<Int>, draft: Draft }

// Each try at keeping shipments drafts the whole plan again. So that a large fleet still gets its
// plan in time, the number of tries is this, divided by its size.
const effort = 50_000

pub fn unblock(fleet: Fleet, cities: Map<CityCode, City>, lanes: [Lane]) -> Unblocked {
  draft = Draft(fleet, cities, lanes)
  if draft.outcome.blocked.is_empty() { return Unblocked { cancellations: [], draft } }

  keeping_all = copy draft.outcome.fleet
  var search = Search { fleet, cities, lanes, tries: effort.ceil_div(fleet.size()), draft }
  search.give_up_blocked()
  search.put_back_needless(keeping_all)
  Unblocked { cancellations: search.cancellations().keys().sorted(), draft: search.draft }
}

// `draft` is for the fleet without the shipments that are `given_up`.
type Search {
  fleet: read Fleet,
  cities: read Map<CityCode, City>,
  lanes: [Lane],
  tries: Int,
  given_up: Set<Int> = Set(),
  draft: Draft,
}

// Leaves out a shipment that loses all of its crates to earlier cancellations, since it's canceled
// along with them.
fn Search.cancellations(self) -> Set<Int> {
  Set.of(@fleet.crates.filter_map(tracked => tracked.first_of(@given_up)?.id))
}

fn Search.draft_without(self, shipment_ids: Set<Int>) -> Draft {
  Draft(@fleet.without(shipment_ids), @cities, @lanes)
}

// ## Giving up

// Gives up a few at a time while it has tries left, and then all that are blocked.
fn Search.give_up_blocked(edit self) {
  var tried = 0
  while not @draft.outcome.blocked.is_empty() {
    going = if tried < @tries { first_to_go(@draft.outcome) } else { @draft.outcome.blocked }
    @given_up.extend(going.map(it => it.id))
    @draft = @draft_without(@given_up)
    tried += 1
  }
}

// The blocked shipments, but for those that only wait for another. Once that's been given up, the
// plan may buy what it would have brought. Shipments that wait for each other go together, and the
// earliest always goes, since it waits for none.
fn first_to_go(outcome: Outcome) -> List<Journey> {
  Outcome { fleet, blocked } = outcome
  blocked.filter(it => is_in_a_ring(it, blocked) or fleet.is_short_in_turn(it))
}

fn is_in_a_ring(shipment: Journey, others: [Journey]) -> Bool {
  var reached = Set.of([shipment.destination]), count = 0
  while reached.size > count {
    count = reached.size
    for other in others {
      if reached.has(other.origin) { reached.add(other.destination) }
    }
  }

  reached.has(shipment.origin)
}

// ## Putting back

// A draft for each shipment would take too long. So `could_leave` guesses which are worth one, and
// `put_back` decides. `keeping_all` is the fleet as the first draft left it.
fn Search.put_back_needless(edit self, keeping_all: Fleet) {
  // Most could leave with what the first draft bought, or with no help at all.
  order = most_useful_first(keeping_all)
  _ = @put_back(@could_leave(order, keeping_all))
  _ = @put_back(@could_leave(order, @fleet))

  // The rest hang on the latest draft, which putting them back may change.
  var failed = Set<Int>()
  for _ in 0..@tries {
    ids = @could_leave(order.filter(it => not failed.has(it.id)), @draft.outcome.fleet)
    if ids.is_empty() { return }
    if @put_back(ids) or (ids.size > 1 and @put_back(ids[..1])) {
      failed.clear()
    } else {
      failed.add(ids[0])
    }
  }
}

// The planned shipments, by how many bookings their crates go on to take, and then by departure.
fn most_useful_first(followed: Fleet) -> List<Journey> {
  var served = Map<Int, Int>()
  for tracked in followed.crates {
    var later = 0
    for journey in reverse tracked.itinerary.journeys {
      if journey.kind is :booking {
        later += 1
      } else {
        served.get_or_insert(journey.id, 0) += later
      }
    }
  }

  followed.planned_shipments().sorted_by(it => -(served.get(it.id) else panic("it has a crate")))
}

// Adds the shipments that are given up to the `supposed` fleet, in `order` and with the promises
// that they have today. Returns those that could then leave, and leaves the others out.
fn Search.could_leave(self, order: [Journey], supposed: Fleet) -> List<Int> {
  var crates_of = Map<Int, List<Tracked>>(), found = List<Int>()
  for tracked in @fleet.crates {
    if tracked.first_of(@given_up) is some(first) {
      crates_of.get_or_insert(first.id, []).push(tracked)
    }
  }

  for city, shipments in order.filter(it => crates_of.has(it.id)).group_by(it => it.origin) {
    var trial = supposed.around(city).without(@given_up)
    for shipment in shipments {
      others = @given_up.difference(Set.of([shipment.id]))
      crates = crates_of.get(shipment.id) else panic("it has crates")
      with_it = trial.with_crates(crates.map(it => it.without(others)))
      if not with_it.is_short_in_turn(shipment) {
        trial = with_it
        found.push(shipment.id)
      }
    }
  }

  found
}

// Keeps the shipments after all, and those that went along with them, but for any from a city where
// a new draft then blocks one. Returns whether it kept any.
fn Search.put_back(edit self, ids: [Int]) -> Bool {
  kept = Set.of(@draft.outcome.fleet.planned_shipments().map(it => it.id))
  gone = @fleet.planned_shipments().filter(it => not kept.has(it.id))
  var fewer = @cancellations().difference(Set.of(ids))
  while ids.any(id => not fewer.has(id)) {
    attempt = @draft_without(fewer)
    if attempt.outcome.blocked.is_empty() {
      @given_up = fewer
      @draft = attempt
      return true
    }

    origins = Set.of(attempt.outcome.blocked.map(it => it.origin))
    again = gone.filter(it => origins.has(it.origin) and not fewer.has(it.id))
    if again.is_empty() { break }
    fewer.extend(again.map(it => it.id))
  }

  false
}
