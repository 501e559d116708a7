import ./cover
import ./crate { Crate }
import ./dependencies { dependencies }
import ./journey { Journey }
import ./network { city_of }
import ./outlook { foresee }
import ./plan_model {
  CarriedOut, Followed, Posted, carry_out, follow_plan, send_when_due, shipments_of,
  stuck_shipments, with_purchases,
}
import ./projection { project }
import ./rounds
import ./steps { NewShipment }
import ./tracked { Tracked, track }
import ./samples { booking, cities, city, clean_crate, day, empties, fleet_of, lane }
import ./worlds { World, any_season, any_tangle, any_world, any_worlds }

test "spare crates are shipped nested, a day before they have to be" {
  crates = [clean_crate(1, 2, "SYD"), clean_crate(2, 4, "SYD")]
  bookings = [
    booking(7, 2, "LON", "OSL", 10),
    booking(8, 4, "LON", "OSL", 20),
    booking(9, 5, "LON", "OSL", 20),
  ]
  plan = propose(fleet_of(crates, bookings), cities(), [lane("SYD", "LON")])
  shipment = NewShipment { origin: "SYD", destination: "LON", departs_at: day(6), nests: [[2, 1]] }
  expect plan.shipments == [
    Proposal {
      step: 1,
      shipment,
      waits_for: [],
      arrives_at: day(8),
      freight_cents: 200,
      purchase_cents: 600,
    },
  ]
  expect plan.assignments.map(made => (made.booking_id, made.crate_id)) == [(7, 1), (8, 2)]
  expect plan.purchases.map(purchase => purchase.booking_ids) == [[9]]
  expect (plan.total_cents, plan.cents_without_shipping) == (700, 1_100)
}

test "a shipment waits for the bookings that bring its crates, whether or not they have left" {
  inbound = Journey { ..booking(6, 2, "OSL", "SYD", 0), status: :underway }
  relay = [booking(4, 4, "LON", "OSL", 1), booking(5, 4, "OSL", "SYD", 3)]
  crates = [
    track(Crate { ..clean_crate(1, 2, "OSL"), place: :on_journey(6) }, [inbound], day(0)),
    track(clean_crate(2, 4, "LON"), relay, day(0)),
  ]
  bookings = [booking(7, 2, "LON", "OSL", 20), booking(8, 4, "LON", "OSL", 20)]
  plan = propose(Fleet(day(0), crates, bookings), cities(), [lane("SYD", "LON")])
  expect plan.shipments.map(it => it.waits_for) == [[5, 6]]
  expect plan.shipments[0].step == 1 and plan.assignments.map(it => it.step) == [2, 3]
}

test "a crate that its own city needs stays, however much shipping it would save" {
  bookings = [booking(7, 3, "LON", "OSL", 10), booking(8, 1, "SYD", "OSL", 3_000)]
  plan = propose(fleet_of([clean_crate(1, 3, "SYD")], bookings), cities(), [lane("SYD", "LON")])
  expect plan.shipments.is_empty()
    and plan.assignments == [Assignment { step: 1, booking_id: 8, crate_id: 1 }]
}

test "where nothing is sold, a shipped crate serves one booking after another" {
  no_shops = Map.of(cities().keys(), code => (code, City { ..city(code), crate_cents: [none; 6] }))
  bookings = [
    booking(6, 3, "LON", "OSL", 1),
    booking(7, 3, "LON", "OSL", 10),
    booking(8, 3, "OSL", "LON", 12),
  ]
  plan = propose(fleet_of([clean_crate(1, 3, "SYD")], bookings), no_shops, [lane("SYD", "LON")])
  expect plan.shipments.map(proposal => proposal.purchase_cents) == [none]
  expect plan.assignments.map(made => made.booking_id) == [7, 8] and plan.unserved == [6]
}

test "a crate stays as long as its city's booking hangs on a shipment that hasn't left" {
  (at_home, abroad) = (booking(7, 3, "SYD", "OSL", 20), booking(8, 3, "LON", "OSL", 20))
  var journeys: List<Journey> = [empties(50, "OSL", "SYD", 1)]
  if each(false, true) { journeys.push(at_home) }
  var crates: List<Tracked> = [
    track(clean_crate(1, 3, "OSL"), journeys, day(0)),
    track(clean_crate(2, 4, "SYD"), [], day(0)),
  ]
  lanes = [lane("SYD", "LON")]
  expect propose(Fleet(day(0), crates, [at_home, abroad]), cities(), lanes).shipments == []

  journeys[0].status = :underway
  crates[0] = track(Crate { ..crates[0].crate, place: :on_journey(50) }, journeys, day(0))
  plan = propose(Fleet(day(0), crates, [at_home, abroad]), cities(), lanes)
  expect plan.shipments.map(proposal => proposal.shipment.nests) == [[[2]]]
}

test "the plan ships neither a stalled crate nor the one that its city would fall back on" {
  (at_home, abroad) = (booking(7, 3, "SYD", "OSL", 20), booking(8, 3, "LON", "OSL", 20))
  days_late = each(1, 2)
  inbound = Journey { ..booking(50, 3, "OSL", "SYD", -days_late - 1), status: :underway }
  crates = [
    track(Crate { ..clean_crate(1, 3, "OSL"), place: :on_journey(50) }, [inbound], day(0)),
    track(clean_crate(2, 4, "SYD"), [], day(0)),
  ]

  lanes = [lane("SYD", "LON")]
  plan = propose(Fleet(day(0), crates, [at_home, abroad]), cities(), lanes)
  expect plan.assignments.has(Assignment {
    step: 1,
    booking_id: 7,
    crate_id: if days_late == 2 { 2 } else { 1 },
  })

  expect plan.shipments.is_empty() == (days_late == 2)
  alone = propose(Fleet(day(0), crates[..1], [abroad]), cities(), lanes)
  expect alone.shipments.is_empty() == (days_late == 2)
}

test "the plan shares a city's crates another way, if the usual way would block a shipment" {
  crates = [
    track(clean_crate(1, 2, "SYD"), [empties(50, "SYD", "LON", 1)], day(0)),
    track(clean_crate(2, 1, "OSL"), [empties(51, "OSL", "SYD", 2)], day(0)),
    track(clean_crate(3, 2, "SYD"), [], day(0)),
    track(clean_crate(4, 5, "SYD", ready_on: 6), [], day(0)),
  ]
  fleet = Fleet(day(0), crates, [booking(7, 1, "SYD", "LON", 5), booking(8, 1, "SYD", "LON", 6)])

  // The smallest crate would go to booking 7, but it hasn't left Oslo when shipment 50 is due.
  plan = propose(fleet, cities(), [])
  expect plan.cancellations == [] and plan.total_cents == 0
  expect plan.assignments.map(made => (made.booking_id, made.crate_id)) == [(7, 3), (8, 4)]
}

test "a crate is shipped on after a planned shipment, unless that's blocked" {
  is_blocked = each(false, true)
  crates =
    [1, 2].map(id => track(clean_crate(id, 3, "OSL"), [empties(50, "OSL", "SYD", 1)], day(0)))
  var bookings: List<Journey> = [booking(7, 3, "SYD", "OSL", 20), booking(8, 3, "LON", "OSL", 20)]
  if is_blocked { bookings.push(booking(9, 3, "OSL", "SYD", 20)) }
  plan = propose(Fleet(day(0), crates, bookings), cities(), [lane("SYD", "LON")])
  expect plan.cancellations == [] and plan.shipments.is_empty() == is_blocked
  expect plan.shipments.all(it => it.shipment.nests == [[2]] and it.waits_for == [])
}

test "a crate goes round again, where that's cheaper than shipping an idle one" {
  crates = [clean_crate(1, 3, "LON"), clean_crate(2, 5, "OSL")]
  bookings = [2, 12, 22, 32].map(on => booking(on, 3, "LON", "SYD", on))
  plan = propose(fleet_of(crates, bookings), cities(), [lane("SYD", "LON"), lane("OSL", "LON")])
  expect plan.assignments.map(made => (made.step, made.crate_id))
    == [(1, 1), (3, 1), (5, 1), (7, 1)]
  expect plan.total_cents == 450
}

test "a crate that turns out to be spare in a later round goes with an earlier round's shipment" {
  crates = [1, 2].map(id => clean_crate(id, 3, "OSL")) + [clean_crate(3, 1, "SYD", ready_on: 9)]
  bookings = [
    booking(5, 3, "LON", "SYD", 4),
    booking(6, 3, "LON", "SYD", 4),
    booking(7, 3, "SYD", "LON", 40),
    booking(8, 1, "LON", "OSL", 20),
    booking(9, 3, "LON", "OSL", 22),
  ]

  // Sydney can only spare one of Oslo's crates once booking 7 has been given the other.
  plan = propose(fleet_of(crates, bookings), cities(), [lane("OSL", "LON"), lane("SYD", "LON")])
  expect plan.shipments.map(it => (it.shipment.departs_at, it.shipment.nests.size))
    == [(day(0) + 1h, 2), (day(16), 2)]
  expect plan.shipments.map(it => it.freight_cents) == [300, 200] and plan.purchases == []
}

test "a crate that's to be bought, or to take a stalled booking, isn't shipped back" {
  lanes = [lane("SYD", "LON")]
  bookings = [booking(7, 3, "LON", "SYD", -1), booking(8, 3, "LON", "SYD", 20)]
  expect propose(fleet_of([], bookings), cities(), lanes).shipments == []

  crates = [clean_crate(1, 3, "LON")]
  expect propose(fleet_of(crates, bookings), cities(), lanes).shipments.size == 1
  stalled = [booking(7, 3, "LON", "SYD", -2), bookings[1]]
  expect propose(fleet_of(crates, stalled), cities(), lanes).shipments == []
}

// The cities, with nothing on sale in these.
fn without_shops(codes: [Str]) -> Map<CityCode, City> {
  var places = cities()
  for code, edit place in places {
    if codes.has(code) { place.crate_cents = [none; 6] }
  }

  places
}

test "a shipment that waits for a canceled one is kept, if its city can buy what that would bring" {
  crates = [
    track(clean_crate(1, 3, "OSL"), [empties(50, "OSL", "SYD", 1)], day(0)),
    track(clean_crate(2, 3, "SYD"), [empties(51, "SYD", "LON", 5)], day(0)),
  ]
  fleet = Fleet(day(0), crates, [booking(7, 3, "OSL", "LON", 9), booking(8, 3, "SYD", "LON", 9)])
  plan = propose(fleet, without_shops(["OSL"]), [])
  expect plan.blocked_shipments.map(it => it.shipment_id) == [50, 51] and plan.cancellations == [50]
  expect plan.purchases.map(it => (it.booking_ids, it.needed_by)) == [([8], day(5))]
  expect propose(fleet, without_shops(["OSL", "SYD"]), []).cancellations == [50, 51]
}

test "of the shipments that one booking blocks, the plan cancels just the least useful" {
  useless = each(0..3)
  crates = List.filled_by(3, i => {
    destination: CityCode = if i == useless { "OSL" } else { "LON" }
    track(clean_crate(i, 3, "SYD"), [empties(50 + i, "SYD", destination, 1 + i)], day(0))
  })

  bookings = [
    booking(7, 3, "SYD", "OSL", 9),
    booking(8, 3, "LON", "OSL", 9),
    booking(9, 3, "LON", "OSL", 9),
  ]
  plan = propose(Fleet(day(0), crates, bookings), without_shops(["SYD"]), [lane("SYD", "LON")])
  expect plan.blocked_shipments.size == 3 and plan.cancellations == [50 + useless]
  expect plan.total_cents == 0 and plan.unserved == []
}

test "a shipment is kept if a purchase and another's cancellation free it between them" {
  crates =
    [0, 1].map(i => track(clean_crate(i, 6, "SYD"), [empties(50 + i, "SYD", "LON", 1)], day(0)))
  var places = cities()
  places["SYD"] = City { ..city("SYD"), crate_cents: [100, 200, 300, none, none, none] }
  bookings = [booking(7, 6, "SYD", "OSL", 9), booking(8, 3, "SYD", "OSL", 9)]
  plan = propose(Fleet(day(0), crates, bookings), places, [])
  expect plan.cancellations == [51] and plan.unserved == []
  expect plan.purchases.map(it => (it.booking_ids, it.needed_by)) == [([8], day(1))]
}

test "a shipment is kept if another's cancellation lets an animal bring its city a crate" {
  crates = [
    track(clean_crate(1, 3, "SYD"), [empties(50, "SYD", "OSL", 1)], day(0)),
    track(clean_crate(2, 3, "LON"), [empties(51, "LON", "OSL", 1)], day(0)),
  ]
  fleet = Fleet(day(0), crates, [booking(7, 3, "SYD", "LON", 5), booking(8, 3, "LON", "OSL", 9)])
  plan = propose(fleet, without_shops(["SYD", "LON"]), [])
  expect plan.cancellations == [50] and plan.unserved == []
}

test "a ring of three shipments that each wait for the last is canceled, and nothing is bought" {
  codes = cities().keys()
  crates = List.filled_by(3, i => {
    track(
      clean_crate(i, 3, codes[i]),
      [empties(50 + i, codes[i], codes[(i + 1) % 3], 1 + i)],
      day(0),
    )
  })

  bookings = List.filled_by(3, i => booking(i, 3, codes[i], codes[(i + 1) % 3], 9))
  plan = propose(Fleet(day(0), crates, bookings), cities(), [])
  expect plan.cancellations == [50, 51, 52] and plan.total_cents == 0
}

expect propose(fleet_of([], []), Map(), []) == Plan {}

test "any plan can be carried out, accounts for every booking, and never wastes money" (seed: u64) {
  today = any_worlds(seed)[each(0..4)]
  plan = today.plan()
  world = today.after_canceling(plan.cancellations)
  CarriedOut { served, cents } = carry_out(world, plan)
  expect (served + plan.unserved).sorted() == world.fleet.waiting.map(move => move.id).sorted()
  expect plan.total_cents == cents
  unserved_without = foresee(world.fleet, world.cities).unserved.size
  expect plan.unserved.size < unserved_without
    or (plan.unserved.size == unserved_without and cents <= plan.cents_without_shipping)
}

test "the projection and the dependencies count on no stalled crate, and flag its promises" (
  seed: u64,
) {
  World { fleet, cities: places, .. } = any_worlds(seed)[each(1, 2)]
  expected = foresee(fleet, places)
  var doubtful = List<Int>(), sure_count = 0
  for tour in expected.tours {
    var is_stalled = tour.underway?.is_stalled == true
    for at, journey in tour.itinerary.journeys {
      expect at < tour.promised or not is_stalled
      if is_stalled and journey.kind is :booking { doubtful.push(journey.id) }
      is_stalled = is_stalled or journey.is_stalled
    }

    if not is_stalled { sure_count += 1 }
  }

  // Every journey is over by the last day.
  last_days = project(expected, places.keys(), day(0), 100).map(it => it.days[99])
  expect last_days.sum(it => it.crates.sum()) == sure_count
  expect last_days.sum(it => it.ready.sum()) == sure_count
  flagged = dependencies(expected).filter(it => it.is_stalled).map(it => it.booking_id)
  expect flagged.sorted() == doubtful.sorted()
}

test "no plan ships crates that their own city could have used" (seed: u64) {
  today = any_worlds(seed)[each(0..4)]
  plan = today.plan()
  world = today.after_canceling(plan.cancellations)

  // A crate that takes an animal first has been used by its own city.
  shipped = plan.shipments.flat_map(proposal => {
    used = plan.assignments.filter(made => made.step < proposal.step).map(made => made.crate_id)
    proposal.shipment.nests.flat_map(nest => nest).filter(id => not used.has(id))
  })

  for code, free in world.fleet.free_by_city() {
    staying = free.filter(crate => not shipped.has(crate.crate_id))
    leaving = free.filter(crate => shipped.has(crate.crate_id))
    expect cover.left_short(staying, leaving, world.fleet.waiting_in(code)).is_empty()
  }
}

// They have to, both as they're posted and once all the steps have been made. One whose crates wait
// for no other shipment counts on none.
fn expect_that_proposals_may_leave(world: World) {
  Followed { posted, assigned } = follow_plan(world, world.plan())
  for Posted { shipment, fleet } in posted {
    expect send_when_due(fleet).has(shipment.id) and send_when_due(assigned).has(shipment.id)
    crates = fleet.crates.filter(tracked => tracked.is_promised_to(shipment.id))
    if crates.all(tracked => tracked.itinerary.held_up(Set()).size == 1) {
      expect fleet.left_short_by(shipment) == [] and assigned.left_short_by(shipment) == []
    }
  }
}

// When a nest may leave at the soonest, and when it would be dated if it went alone.
fn dates_for(world: World, shipment: Journey, nest: [Tracked]) -> (Moment, Moment) {
  var soonest = day(0) + 1h, latest = day(9_999), has_journey = false
  for tracked in nest {
    journeys = tracked.itinerary.journeys
    at = journeys.find(shipment) else panic("it's shipped")
    stop = tracked.itinerary.stop_before(shipment.id) else panic("it's shipped")
    while soonest < stop.ready_at { soonest += 1h }
    cleaned_at =
      shipment.arrives_at + 1h * city_of(world.cities, shipment.destination).cleaning_hours
    latest = min(latest, shipment.departs_at + (journeys[at + 1].departs_at - cleaned_at))
    if at > 0 or tracked.underway is not none { has_journey = true }
  }

  var wait = 0h
  while has_journey and wait < 24h and soonest + (wait + 1h) * 2 <= latest { wait += 1h }
  (soonest + wait, max(soonest + wait, latest - 24h))
}

test "no nest leaves before its share of the slack, and one of them sets a shipment's date" (
  seed: u64,
) {
  world = any_worlds(seed)[each(0..4)]
  plan = world.plan()
  Followed { posted, assigned } = follow_plan(world, plan)
  for at, Posted { shipment, .. } in posted {
    dates = plan.shipments[at].shipment.nests.map(
      nest => dates_for(world, shipment, nest.map(id => assigned.crates[id - 1]))
    )
    expect dates.all(((soonest, _)) => soonest <= shipment.departs_at)
    expect dates.any(((_, alone)) => alone == shipment.departs_at)
  }
}

fn stranded_proposals(world: World) -> List<Int> {
  Followed { posted, assigned } = follow_plan(world, world.plan())
  sent = send_when_due(assigned)
  posted.map(it => it.shipment.id).filter(id => not sent.has(id))
}

test "once a plan has been followed, each of its shipments can leave when it's due" (seed: u64) {
  expect stranded_proposals(any_worlds(seed)[each(0..4)]) == []
}

test "proposed shipments can leave in the rare worlds where a planned one is or becomes blocked" {
  expect stranded_proposals(any_world(each(81, 190, 423, 110_454, 209_954))) == []
}

test "a plan can be followed where it cancels both halves of a crate's round trip" {
  expect_that_nothing_is_stuck(any_tangle(13_133_263_273_497_271_002))
}

fn expect_that_nothing_is_stuck(world: World) {
  plan = world.plan()
  for are_assigned in [false, true] {
    bought = with_purchases(follow_plan(world, plan).assigned, plan.purchases, are_assigned)
    expect stuck_shipments(bought) == [] and bought.blocked_shipments() == []
  }
}

test "once a plan has been followed and its purchases made, every shipment can leave" (seed: u64) {
  expect_that_nothing_is_stuck(any_worlds(seed)[each(0..4)])
}

test "nothing is stuck in the rare world where assigning a purchase would block a shipment" {
  expect_that_nothing_is_stuck(any_world(1_147_891, has_stalls: true))
}

test "every shipment can leave with just the purchases that are needed by then" (seed: u64) {
  for world in any_worlds(seed) {
    plan = world.plan()
    assigned = follow_plan(world, plan).assigned
    for due in shipments_of(assigned) {
      made = plan.purchases.filter(purchase => purchase.needed_by <= due.departs_at)
      expect send_when_due(with_purchases(assigned, made, are_assigned: false)).has(due.id)
    }
  }
}

// Whether a shipment that the plan gives up could have left, had the rest of the plan been
// followed. Its crates keep their own promises, and so can't do what the plan has for them.
fn could_have_left(world: World, plan: Plan, id: Int) -> Bool {
  kept = world.after_canceling(plan.cancellations.filter(other => other != id)).fleet
  followed = follow_plan(world, plan).assigned
  var crates = copy followed.crates, bookings = copy followed.waiting
  for at, tracked in kept.crates {
    if not tracked.is_promised_to(id) { continue }
    bookings.extend(crates[at].itinerary.journeys.filter(journey => journey.kind is :booking))
    crates[at] = tracked
  }

  fleet = with_purchases(Fleet(day(0), crates, bookings), plan.purchases, are_assigned: false)
  send_when_due(fleet).has(id)
}

// A shipment that could have left is only given up if a plan that kept it would be blocked.
fn needless_cancellations(world: World) -> List<Int> {
  plan = world.plan()
  plan.cancellations.filter(id => {
    others = plan.cancellations.filter(other => other != id)
    could_have_left(world, plan, id) and world.after_canceling(others).plan().cancellations == []
  })
}

test "a plan gives up no shipment that could have left" (seed: u64) {
  for world in any_worlds(seed) { expect needless_cancellations(world) == [] }
}

test "nothing is given up needlessly in the rare worlds where putting a shipment back goes wrong" {
  expect needless_cancellations(any_tangle(each(268, 1_509, 1_671, 18_994, 23_266, 25_792))) == []
}

test "a plan cancels nothing if nothing is blocked today" (seed: u64) {
  for world in any_worlds(seed) {
    plan = world.plan()
    expect plan.cancellations.is_empty() or not plan.blocked_shipments.is_empty()
  }
}

test "nothing is canceled in the rare worlds where the usual assignments would block a shipment" {
  expect any_world(each(822, 2_462, 36_441), has_stalls: true).plan().cancellations == []
  expect any_world(3_770).plan().cancellations == []
  expect any_tangle(5_398).plan().cancellations == []
}

test "but for its cancellations, a plan is the one that there would be once they're made" (
  seed: u64,
) {
  world = any_worlds(seed)[each(0..4)]
  plan = world.plan()
  expect plan.blocked_shipments == world.fleet.blocked_shipments()
  expect plan.cancellations.is_sorted()

  next = world.after_canceling(plan.cancellations).plan()
  expect next == Plan { ..plan, cancellations: [], blocked_shipments: next.blocked_shipments }
}

// Whether asking again, once all but the purchases has been entered, finds a better plan.
fn is_bettered(world: World) -> Bool {
  plan = world.plan()
  next = World { ..world, fleet: follow_plan(world, plan).assigned }.plan()
  (next.unserved.size, next.total_cents)
    < (plan.unserved.size, plan.purchases.sum(it => Int(it.cents)))
}

test "asking again finds no way to serve more bookings, or as many for less" (seed: u64) {
  for world in any_worlds(seed) { expect not is_bettered(world) }
}

test "nothing better is found in the rare worlds where a later round does worse" {
  expect not is_bettered(any_world(each(1_680, 4_945, 11_409, 172_496)))
  expect not is_bettered(any_season(each(144, 184, 695)))
}

test "a search that's cut short still proposes only shipments that can leave" (seed: u64) {
  World { fleet, cities: places, lanes } = any_season(seed)
  found = rounds.search(fleet, places, lanes, effort: each(1..4) * fleet.size()).progress
  expect send_when_due(found.fleet).has_all(Set.of(found.loads.keys()))
}

test "each proposed shipment may leave" (seed: u64) {
  expect_that_proposals_may_leave(any_worlds(seed)[each(0..4)])
}

test "proposed shipments may leave in the rare worlds that need each reason for holding back" {
  expect_that_proposals_may_leave(any_world(each(199, 256, 601, 1_004_802_831_767_145_950)))
}
