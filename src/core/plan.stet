// Proposes a crate for each waiting booking: the outlook, with shipments in place of the purchases
// that they undercut, and for the bookings that can't buy.
import json { Json }
import ./cover { Supply }
import ./fleet { Fleet }
import ./journey { Journey }
import ./nesting { Nest, Want }
import ./network { Cents, City, CityCode, CrateSize, Lane, city_of }
import ./outlook { Outlook, Tour, foresee }
import ./rehearsal { Outcome }
import ./steps { Assignment, Load, Proposal, Steps }
import ./timetable { Blocked, StandIn, Timetable }

pub data Purchase is Json {
  city: CityCode,
  size: CrateSize,
  cents: Cents,
  needed_by: Moment,  // When its first booking leaves, or else an earlier shipment that it frees.
  booking_ids: List<Int>,  // The bookings that the crate then takes, in order.
}

pub data Plan is Json {
  cancellations: List<Int> = [],  // Planned shipments, to be canceled first.
  shipments: List<Proposal> = [],
  purchases: List<Purchase> = [],
  assignments: List<Assignment> = [],
  unserved: List<Int> = [],  // Bookings for which no crate was found.
  blocked_shipments: List<Blocked> = [],
  total_cents: Int = 0,
  cents_without_shipping: Int = 0,
}

// A shipment is dated to arrive this much earlier than it has to, if it can.
const margin = 24h

// Bookings that one crate, which a city lacks, would take in turn. `tour` is that of its purchase.
data Gap { want: Want, bookings: List<Journey>, tour: Size? }

// Gives up the planned shipments that would still be blocked, and plans without them.
pub fn propose(fleet: Fleet, cities: Map<CityCode, City>, lanes: [Lane]) -> Plan {
  var planner = Planner { fleet, cities, lanes, best: draft(fleet, cities, lanes) }
  if not planner.best.outcome.blocked.is_empty() { planner.unblock() }
  rehearsal.bring_forward(edit planner.best.plan.purchases, planner.best.outcome.fleet)
  Plan {
    ..planner.best.plan,
    cancellations: planner.cancellations().keys().sorted(),
    blocked_shipments: fleet.blocked_shipments(),
  }
}

// `best` is the draft for the fleet without the shipments that are `given_up`.
type Planner {
  fleet: read Fleet,
  cities: read Map<CityCode, City>,
  lanes: [Lane],
  given_up: Set<Int> = Set(),
  best: Draft,
}

// A shipment that loses all of its crates to earlier cancellations is canceled along with them.
fn Planner.cancellations(self) -> Set<Int> {
  Set.of(@fleet.crates.filter_map(tracked => tracked.first_of(@given_up)?.id))
}

// Each try at keeping shipments drafts the whole plan again. So that a large fleet still gets its
// plan in time, the number of tries is this, divided by its crates and bookings.
const effort = 50_000

fn Planner.unblock(edit self) {
  first = copy @best.outcome.fleet
  tries = effort.ceil_div(@fleet.crates.size + @fleet.waiting.size)
  var round = 0
  while not @best.outcome.blocked.is_empty() {
    going = if round < tries {
      @best.outcome.first_to_go()
    } else {
      @best.outcome.blocked.map(it => it.id)
    }

    @given_up.extend(going)
    round += 1
    @best = draft(@fleet.without(@given_up), @cities, @lanes)
  }

  // A city's shipments can all be blocked for want of one crate, so some may not have had to go.
  // Most of those could leave with what the first draft bought, or with no help at all.
  order = rehearsal.most_useful_first(first)
  _ = @put_back(rehearsal.could_leave(order, @given_up, @fleet, first))
  _ = @put_back(rehearsal.could_leave(order, @given_up, @fleet, @fleet))

  // The rest hang on the latest draft, which putting them back may change.
  var failed = Set<Int>()
  for _ in 0..tries {
    untried = order.filter(it => not failed.has(it.id))
    found = rehearsal.could_leave(untried, @given_up, @fleet, @best.outcome.fleet)
    if found.is_empty() { return }
    if @put_back(found) or (found.size > 1 and @put_back(found[..1])) {
      failed.clear()
    } else {
      failed.add(found[0])
    }
  }
}

// Keeps the shipments after all, and those that went along with them, but for any from a city where
// a new draft then blocks one. Returns whether it kept any.
fn Planner.put_back(edit self, ids: [Int]) -> Bool {
  kept = Set.of(@best.outcome.fleet.planned_shipments().map(it => it.id))
  gone = @fleet.planned_shipments().filter(it => not kept.has(it.id))
  var fewer = @cancellations().difference(Set.of(ids))
  while ids.any(id => not fewer.has(id)) {
    attempt = draft(@fleet.without(fewer), @cities, @lanes)
    if attempt.outcome.blocked.is_empty() {
      @given_up = fewer
      @best = attempt
      return true
    }

    origins = Set.of(attempt.outcome.blocked.map(it => it.origin))
    again = gone.filter(it => origins.has(it.origin) and not fewer.has(it.id))
    if again.is_empty() { break }
    fewer.extend(again.map(it => it.id))
  }

  false
}

// A plan that cancels nothing, and what comes of following it.
data Draft { plan: Plan, outcome: Outcome }

// If its assignments block a shipment that could have left, it tries again with the crates that
// stand in for that shipment's pinned to their bookings.
fn draft(fleet: Fleet, cities: Map<CityCode, City>, lanes: [Lane]) -> Draft {
  var at_risk = Set<Int>(), pinned = Map<Int, Int>()
  loop {
    attempt = draft_from(foresee(fleet, cities, pinned), fleet, cities, lanes)
    if attempt.outcome.blocked.is_empty() { return attempt }
    at_risk.extend(attempt.outcome.blocked.map(shipment => shipment.id))

    // A later shipment's stand-ins for other bookings are other crates, so none is pinned twice.
    var needed = Map<Int, Int>()
    for StandIn { booking_id, crate_id, .. } in Timetable(fleet).stand_ins(id => at_risk.has(id)) {
      if not needed.has(booking_id) { needed[booking_id] = crate_id }
    }

    if needed == pinned { return attempt }
    pinned = needed
  }
}

fn draft_from(
  take outlook: Outlook,
  fleet: Fleet,
  cities: Map<CityCode, City>,
  lanes: [Lane],
) -> Draft {
  var plan = Plan {
    cents_without_shipping: purchases(outlook.tours).sum(purchase => Int(purchase.cents)),
  }

  gaps = find_gaps(outlook, cities)
  first_departure = (fleet.now + 1h).round_up(1h)
  wants = gaps.map(gap => gap.want)
  nests = nesting.pack(lanes, wants, spares(fleet, outlook, cities), first_departure)

  var tour_of = Map<Int, Size>(), filled = Set<Size>(), loads = Map<Int, List<Load>>()
  for at, tour in outlook.tours {
    if tour.source is :owned(crate_id) { tour_of[crate_id] = at }
  }

  for batch in batches(nests) {
    lane = lanes[batch.nests[0].lane]
    id = rehearsal.first_new_id + loads.size
    loads[id] = batch.nests.map(nest => load(nest, lane, gaps))
    shipment = batch.journey(id, lane, city_of(cities, lane.destination))
    for item in batch.nests.flat_map(nest => nest.items()) {
      edit tour = outlook.tours[tour_of.get(item.crate.crate_id) else panic("a spare has a tour")]
      tour.extend(shipment)
      for booking in gaps[item.want].bookings { tour.extend(booking) }
      filled.add(item.want)
    }
  }

  final = with_gaps_filled(outlook.tours, gaps, filled, cities)
  plan.purchases = purchases(final.tours)
  followed = rehearsal.with_tours(fleet, final.tours)
  Steps { shipments, assignments } = steps.between(fleet, followed, loads)
  plan.shipments = shipments
  plan.assignments = assignments
  plan.unserved = final.unserved.map(booking => booking.id)
  plan.total_cents = plan.shipments.sum(proposal => proposal.freight_cents)
    + plan.purchases.sum(purchase => Int(purchase.cents))

  Draft { plan, outcome: rehearsal.with_purchases(followed, final.tours) }
}

// Drops the purchases that shipments have replaced. The shipped crates go on to other cities, where
// they may serve bookings that still have none.
fn with_gaps_filled(
  tours: [Tour],
  gaps: [Gap],
  filled: Set<Size>,
  cities: Map<CityCode, City>,
) -> Outlook {
  var replaced = Set<Size>(), unserved = List<Journey>(), outlook = Outlook {}
  for at, gap in gaps {
    if filled.has(at) and gap.tour is some(tour) { replaced.add(tour) }
    if not filled.has(at) and gap.tour is none { unserved.extend(gap.bookings) }
  }

  for at, tour in tours {
    if not replaced.has(at) { outlook.tours.push(tour) }
  }

  outlook.reuse_or_buy(unserved.sorted_by(booking => (booking.departs_at, booking.id)), cities)
  outlook
}

fn find_gaps(outlook: Outlook, cities: Map<CityCode, City>) -> List<Gap> {
  var gaps = outlook.unserved.map(booking => Gap([booking], cities, none, none))
  for at, tour in outlook.tours {
    if tour.source is :bought(cents) { gaps.push(Gap(tour.itinerary.journeys, cities, cents, at)) }
  }

  gaps.sorted_by(gap => (gap.want.city[..], gap.want.arrive_by))
}

fn Gap.new(bookings: [Journey], cities: Map<CityCode, City>, cents: Cents?, tour: Size?) -> Gap {
  first = bookings[0]
  size = bookings.map(booking => booking.size).max() else panic("a gap has a booking")
  arrive_by = first.departs_at - 1h * city_of(cities, first.origin).cleaning_hours
  Gap { want: Want { city: first.origin, size, arrive_by, cents }, bookings, tour }
}

// The crates that no booking in their own city needs. One that a planned shipment has yet to take
// isn't spare, since that shipment may be blocked, even by the booking that the crate is sent for.
// Nor is one with a stalled journey to finish.
fn spares(
  fleet: Fleet,
  outlook: Outlook,
  cities: Map<CityCode, City>,
) -> Map<CityCode, List<Supply>> {
  var found = Map.of(cities.keys(), code => (code, List<Supply>()))
  in_doubt =
    Set.of(fleet.crates.filter_map(it => if it.is_sure(Set()) { none } else { it.crate.id }))
  for tour in outlook.tours {
    if tour.source is :owned(crate_id)
        and tour.proposed().is_empty()
        and not in_doubt.has(crate_id) {
      end = tour.itinerary.end()
      supply = Supply { crate_id, size: tour.itinerary.size, ready_at: end.ready_at }
      found.get_or_insert(end.city, []).push(supply)
    }
  }

  for code, edit idle in found {
    if fleet.awaits_doubtful(code) { hold_back(edit idle, fleet, outlook, code) }
  }

  found
}

// The outlook counts on planned shipments and stalled journeys, and the shortage check doesn't. So
// this removes the idle crates that the city would fall back on without them.
fn hold_back(edit idle: List<Supply>, fleet: Fleet, outlook: Outlook, city: Str) {
  (sure, needs) = (fleet.sure_in(city, Set()), fleet.needs_in(city, Set()))
  sure_ids = Set.of(sure.map(crate => crate.crate_id))
  var served = Set<Int>()
  for tour in outlook.tours {
    if tour.source is :owned(id) and sure_ids.has(id) and tour.proposed().first() is some(first) {
      served.add(first.id)
    }
  }

  // The check has to pass both before the outlook's assignments are made, and after.
  before = picked(sure, needs)
  after = picked(idle, needs.filter(booking => not served.has(booking.id)))
  idle.retain(crate => not before.has(crate.crate_id) and not after.has(crate.crate_id))
}

fn picked(supplies: [Supply], bookings: [Journey]) -> Set<Int> {
  Set.of(cover.cover(supplies, bookings).filter_map(pick => supplies[try pick].crate_id))
}

// Nests that leave together on one lane.
data Batch { departs_at: Moment, nests: List<Nest> }

// The most pressing nest sets a date, and later ones go with it if they're ready by then.
fn batches(nests: [Nest]) -> List<Batch> {
  var found = List<Batch>()
  for nest in nests.sorted_by(nest => (nest.lane, nest.latest)) {
    if found.last() is some(open)
        and open.nests[0].lane == nest.lane
        and nest.earliest <= open.departs_at {
      found[found.size - 1].nests.push(nest)
    } else {
      found.push(Batch { departs_at: max(nest.earliest, nest.latest - margin), nests: [nest] })
    }
  }

  found.sorted_by(batch => batch.departs_at)
}

fn load(nest: Nest, lane: Lane, gaps: [Gap]) -> Load {
  Load {
    crate_ids: nest.items().map(item => item.crate.crate_id),
    freight_cents: lane.freight(nest.outer_size()),
    prices: nest.items().map(item => gaps[item.want].want.cents),
  }
}

fn Batch.journey(self, id: Int, lane: Lane, destination: City) -> Journey {
  Journey {
    id,
    kind: :shipment,
    status: :planned,
    size: 1,
    origin: lane.origin,
    destination: lane.destination,
    departs_at: @departs_at,
    arrives_at: @departs_at + lane.transit(),
    cleaning_hours: destination.cleaning_hours,
  }
}

fn purchases(tours: [Tour]) -> List<Purchase> {
  var found = List<Purchase>()
  for tour in tours {
    :bought(cents) = tour.source else continue
    start = tour.itinerary.start
    booking_ids = tour.proposed().map(booking => booking.id)
    size = tour.itinerary.size
    found.push(Purchase { city: start.city, size, cents, needed_by: start.ready_at, booking_ids })
  }

  found
}
