// What has to be true of every plan, tried on generated worlds.
import ./cover
import ./fleet { Fleet }
import ./journey { Journey }
import ./network { city_of }
import ./outlook { foresee }
import ./plan { Plan }
import ./plan_model {
  CarriedOut, Followed, Posted, carry_out, follow_plan, send_when_due, shipments_of,
  stuck_shipments, with_purchases,
}
import ./rounds
import ./samples { day }
import ./tracked { Tracked }
import ./worlds { World, any_season, any_tangle, any_world, any_worlds }

test "any plan can be carried out, accounts for every booking, and never wastes money" (seed: u64) {
  today = any_worlds(seed)[each(0..4)]
  plan = today.plan()
  world = today.after_canceling(plan.cancellations)
  CarriedOut { served, cents } = carry_out(world, plan)
  expect (served + plan.unserved).sorted() == world.fleet.waiting.map(move => move.id).sorted()
  expect plan.total_cents == cents
  unserved_without = foresee(world.fleet, world.cities).unserved.size
  expect plan.unserved.size < unserved_without
    or (plan.unserved.size == unserved_without and cents <= plan.cents_without_shipping)
}

// ## Proposed shipments

test "no plan ships crates that their own city could have used" (seed: u64) {
  today = any_worlds(seed)[each(0..4)]
  plan = today.plan()
  world = today.after_canceling(plan.cancellations)

  // A crate that takes an animal first has been used by its own city.
  shipped = plan.shipments.flat_map(proposal => {
    used = plan.assignments.filter(made => made.step < proposal.step).map(made => made.crate_id)
    proposal.shipment.nests.flat_map(nest => nest).filter(id => not used.has(id))
  })

  for code, free in world.fleet.free_by_city() {
    staying = free.filter(crate => not shipped.has(crate.crate_id))
    leaving = free.filter(crate => shipped.has(crate.crate_id))
    expect cover.left_short(staying, leaving, world.fleet.waiting_in(code)).is_empty()
  }
}

// They have to, both as they're posted and once all the steps have been made. One whose crates wait
// for no other shipment counts on none.
fn expect_that_proposals_may_leave(world: World) {
  Followed { posted, assigned } = follow_plan(world, world.plan())
  for Posted { shipment, fleet } in posted {
    expect send_when_due(fleet).has(shipment.id) and send_when_due(assigned).has(shipment.id)
    crates = fleet.crates.filter(tracked => tracked.is_promised_to(shipment.id))
    if crates.all(tracked => tracked.itinerary.held_up(Set()).size == 1) {
      expect fleet.left_short_by(shipment) == [] and assigned.left_short_by(shipment) == []
    }
  }
}

test "each proposed shipment may leave when it's due" (seed: u64) {
  for world in any_worlds(seed) { expect_that_proposals_may_leave(world) }
}

test "proposed shipments may leave in the rare worlds that need each reason for holding back" {
  expect_that_proposals_may_leave(any_world(each(199, 256, 601, 1_004_802_831_767_145_950)))
}

test "proposed shipments may leave in the rare worlds where a planned one is blocked" {
  world = any_world(each(81, 190, 423, 110_454, 209_954))
  expect world.fleet.blocked_shipments() != [] and world.plan().shipments != []
  expect_that_proposals_may_leave(world)
}

test "a search that's cut short still proposes only shipments that can leave" (seed: u64) {
  World { fleet, cities: places, lanes } = any_season(seed)
  found = rounds.search(fleet, places, lanes, effort: each(1..4) * fleet.size()).progress
  expect send_when_due(found.fleet).has_all(Set.of(found.loads.keys()))
}

// When a nest may leave at the soonest, and when it would be dated if it went alone.
fn dates_for(world: World, shipment: Journey, nest: [Tracked]) -> (Moment, Moment) {
  var soonest = day(0) + 1h, latest = day(9_999), has_journey = false
  for tracked in nest {
    journeys = tracked.itinerary.journeys
    at = journeys.find(shipment) else panic("it's shipped")
    stop = tracked.itinerary.stop_before(shipment.id) else panic("it's shipped")
    while soonest < stop.ready_at { soonest += 1h }
    cleaned_at =
      shipment.arrives_at + 1h * city_of(world.cities, shipment.destination).cleaning_hours
    latest = min(latest, shipment.departs_at + (journeys[at + 1].departs_at - cleaned_at))
    if at > 0 or tracked.underway is not none { has_journey = true }
  }

  var wait = 0h
  while has_journey and wait < 24h and soonest + (wait + 1h) * 2 <= latest { wait += 1h }
  (soonest + wait, max(soonest + wait, latest - 24h))
}

test "no nest leaves before its share of the slack, and one of them sets a shipment's date" (
  seed: u64,
) {
  world = any_worlds(seed)[each(0..4)]
  plan = world.plan()
  Followed { posted, assigned } = follow_plan(world, plan)
  for at, Posted { shipment, .. } in posted {
    dates = plan.shipments[at].shipment.nests.map(
      nest => dates_for(world, shipment, nest.map(id => assigned.crates[id - 1]))
    )
    expect dates.all(((soonest, _)) => soonest <= shipment.departs_at)
    expect dates.any(((_, alone)) => alone == shipment.departs_at)
  }
}

// ## Planned shipments

fn expect_that_nothing_is_stuck(world: World) {
  plan = world.plan()
  for are_assigned in [false, true] {
    bought = with_purchases(follow_plan(world, plan).assigned, plan.purchases, are_assigned)
    expect stuck_shipments(bought) == [] and bought.blocked_shipments() == []
  }
}

test "once a plan has been followed and its purchases made, every shipment can leave" (seed: u64) {
  expect_that_nothing_is_stuck(any_worlds(seed)[each(0..4)])
}

test "a plan can be followed where it cancels both halves of a crate's round trip" {
  expect_that_nothing_is_stuck(any_tangle(13_133_263_273_497_271_002))
}

test "nothing is stuck in the rare world where assigning a purchase would block a shipment" {
  expect_that_nothing_is_stuck(any_world(1_147_891, has_stalls: true))
}

test "every shipment can leave with just the purchases that are needed by then" (seed: u64) {
  for world in any_worlds(seed) {
    plan = world.plan()
    assigned = follow_plan(world, plan).assigned
    for due in shipments_of(assigned) {
      made = plan.purchases.filter(purchase => purchase.needed_by <= due.departs_at)
      expect send_when_due(with_purchases(assigned, made, are_assigned: false)).has(due.id)
    }
  }
}

// ## Cancellations

// Whether a shipment that the plan gives up could have left, had the rest of the plan been
// followed. Its crates keep their own promises, and so can't do what the plan has for them.
fn could_have_left(world: World, plan: Plan, id: Int) -> Bool {
  kept = world.after_canceling(plan.cancellations.filter(other => other != id)).fleet
  followed = follow_plan(world, plan).assigned
  var crates = copy followed.crates, bookings = copy followed.waiting
  for at, tracked in kept.crates {
    if not tracked.is_promised_to(id) { continue }
    bookings.extend(crates[at].itinerary.journeys.filter(journey => journey.kind is :booking))
    crates[at] = tracked
  }

  fleet = with_purchases(Fleet(day(0), crates, bookings), plan.purchases, are_assigned: false)
  send_when_due(fleet).has(id)
}

// A shipment that could have left is only given up if a plan that kept it would be blocked.
fn needless_cancellations(world: World) -> List<Int> {
  plan = world.plan()
  plan.cancellations.filter(id => {
    others = plan.cancellations.filter(other => other != id)
    could_have_left(world, plan, id) and world.after_canceling(others).plan().cancellations == []
  })
}

test "a plan gives up no shipment that could have left" (seed: u64) {
  for world in any_worlds(seed) { expect needless_cancellations(world) == [] }
}

test "nothing is given up needlessly in the rare worlds where putting a shipment back goes wrong" {
  expect needless_cancellations(any_tangle(each(268, 1_509, 1_671, 18_994, 23_266, 25_792))) == []
}

test "a plan cancels nothing if nothing is blocked today" (seed: u64) {
  for world in any_worlds(seed) {
    plan = world.plan()
    expect plan.cancellations.is_empty() or not plan.blocked_shipments.is_empty()
  }
}

test "nothing is canceled in the rare worlds where the usual assignments would block a shipment" {
  expect any_world(each(822, 2_462, 36_441), has_stalls: true).plan().cancellations == []
  expect any_world(3_770).plan().cancellations == []
  expect any_tangle(5_398).plan().cancellations == []
}

test "but for its cancellations, a plan is the one that there would be once they're made" (
  seed: u64,
) {
  world = any_worlds(seed)[each(0..4)]
  plan = world.plan()
  expect plan.blocked_shipments == world.fleet.blocked_shipments()
  expect plan.cancellations.is_sorted()

  next = world.after_canceling(plan.cancellations).plan()
  expect next == Plan { ..plan, cancellations: [], blocked_shipments: next.blocked_shipments }
}

// ## Asking again

// Whether asking again, once all but the purchases has been entered, finds a better plan.
fn is_bettered(world: World) -> Bool {
  plan = world.plan()
  next = World { ..world, fleet: follow_plan(world, plan).assigned }.plan()
  (next.unserved.size, next.total_cents)
    < (plan.unserved.size, plan.purchases.sum(it => Int(it.cents)))
}

test "asking again finds no way to serve more bookings, or as many for less" (seed: u64) {
  for world in any_worlds(seed) { expect not is_bettered(world) }
}

test "nothing better is found in the rare worlds where a later round does worse" {
  expect not is_bettered(any_world(each(1_680, 4_945, 11_409, 172_496)))
  expect not is_bettered(any_season(each(144, 184, 695)))
}
