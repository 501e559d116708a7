// What has to be true of every plan, tried on generated worlds. unblocking.tests has the properties
// of cancellations, and rounds.tests those of asking again.
//
// A test of a rare world first expects that the world still shows its case, since a change to the
// planner can stop it doing so.
import ./cover
import ./fleet { Fleet }
import ./journey { Journey }
import ./network { city_of }
import ./outlook { foresee }
import ./plan_model {
  CarriedOut, Followed, Posted, carry_out, follow_plan, send_when_due, shipments_of,
  stuck_shipments, with_purchases,
}
import ./samples { day }
import ./tracked { Tracked }
import ./worlds { World, any_tangle, any_world, any_worlds }

test "any plan can be carried out, accounts for every booking, and never wastes money" (seed: u64) {
  today = any_worlds(seed)[each(0..4)]
  plan = today.plan()
  world = today.after_canceling(plan.cancellations)
  CarriedOut { served, cents } = carry_out(world, plan)
  expect (served + plan.unserved).sorted() == world.fleet.waiting.map(move => move.id).sorted()
  expect plan.total_cents == cents
  unserved_without = foresee(world.fleet, world.cities).unserved.size
  expect plan.unserved.size < unserved_without
    or (plan.unserved.size == unserved_without and cents <= plan.cents_without_shipping)
}

// ## Proposed shipments

test "no plan ships crates that their own city could have used" (seed: u64) {
  today = any_worlds(seed)[each(0..4)]
  plan = today.plan()
  world = today.after_canceling(plan.cancellations)

  // A crate that takes an animal first has been used by its own city.
  shipped = plan.shipments.flat_map(proposal => {
    used = plan.assignments.filter(made => made.step < proposal.step).map(made => made.crate_id)
    proposal.shipment.nests.flat_map(nest => nest).filter(id => not used.has(id))
  })

  for code, free in world.fleet.free_by_city() {
    staying = free.filter(crate => not shipped.has(crate.crate_id))
    leaving = free.filter(crate => shipped.has(crate.crate_id))
    expect cover.left_short(staying, leaving, world.fleet.waiting_in(code)).is_empty()
  }
}

// They have to, both as they're posted and once all the steps have been made. One whose crates wait
// for no other shipment counts on none.
fn expect_that_proposals_may_leave(world: World) {
  Followed { posted, assigned } = follow_plan(world, world.plan())
  for Posted { shipment, fleet } in posted {
    expect send_when_due(fleet).has(shipment.id) and send_when_due(assigned).has(shipment.id)
    crates = fleet.crates.filter(tracked => tracked.is_promised_to(shipment.id))
    if crates.all(tracked => tracked.itinerary.held_up(Set()).size == 1) {
      expect fleet.left_short_by(shipment) == [] and assigned.left_short_by(shipment) == []
    }
  }
}

test "each proposed shipment may leave when it's due" (seed: u64) {
  for world in any_worlds(seed) { expect_that_proposals_may_leave(world) }
}

test "proposed shipments may leave in the worlds that were hard for an earlier planner" {
  expect_that_proposals_may_leave(any_world(each(199, 256, 601, 1_004_802_831_767_145_950)))
}

test "proposed shipments may leave in the rare worlds where a planned one is blocked" {
  world = any_world(each(81, 190, 423, 110_454, 209_954))
  expect world.fleet.blocked_shipments() != [] and world.plan().shipments != []
  expect_that_proposals_may_leave(world)
}

// When a nest may leave at the soonest, and when it would be dated if it went alone.
fn dates_for(world: World, shipment: Journey, nest: [Tracked]) -> (Moment, Moment) {
  var soonest = day(0) + 1h, latest = day(9_999), has_journey = false
  for tracked in nest {
    journeys = tracked.itinerary.journeys
    at = journeys.find(shipment) else panic("it's shipped")
    stop = tracked.itinerary.stop_before(shipment.id) else panic("it's shipped")
    while soonest < stop.ready_at { soonest += 1h }
    cleaned_at =
      shipment.arrives_at + 1h * city_of(world.cities, shipment.destination).cleaning_hours
    latest = min(latest, shipment.departs_at + (journeys[at + 1].departs_at - cleaned_at))
    if at > 0 or tracked.itinerary.underway is not none { has_journey = true }
  }

  var wait = 0h
  while has_journey and wait < 24h and soonest + (wait + 1h) * 2 <= latest { wait += 1h }
  (soonest + wait, max(soonest + wait, latest - 24h))
}

test "no nest leaves before its share of the slack, and one of them sets a shipment's date" (
  seed: u64,
) {
  world = any_worlds(seed)[each(0..4)]
  plan = world.plan()
  Followed { posted, assigned } = follow_plan(world, plan)
  for at, Posted { shipment, .. } in posted {
    dates = plan.shipments[at].shipment.nests.map(
      nest => dates_for(world, shipment, nest.map(id => assigned.crates[id - 1]))
    )
    expect dates.all(((soonest, _)) => soonest <= shipment.departs_at)
    expect dates.any(((_, alone)) => alone == shipment.departs_at)
  }
}

// ## Planned shipments

fn expect_that_nothing_is_stuck(world: World) {
  plan = world.plan()
  for are_assigned in [false, true] {
    bought = with_purchases(follow_plan(world, plan).assigned, plan.purchases, are_assigned)
    expect stuck_shipments(bought) == [] and bought.blocked_shipments() == []
  }
}

test "once a plan has been followed and its purchases made, every shipment can leave" (seed: u64) {
  expect_that_nothing_is_stuck(any_worlds(seed)[each(0..4)])
}

test "nothing is stuck in the rare world where both halves of a crate's round trip are blocked" {
  world = any_tangle(13_133_263_273_497_271_002)
  blocked = world.fleet.blocked_shipments().map(it => it.shipment_id)
  expect world.fleet.crates.any(tracked => {
    [out, back, ..] = tracked.itinerary.journeys else return false
    back.destination == out.origin and blocked.has(out.id) and blocked.has(back.id)
  })

  expect_that_nothing_is_stuck(world)
}

test "nothing is stuck in a world that was hard for an earlier planner" {
  expect_that_nothing_is_stuck(any_world(1_147_891, has_stalls: true))
}

test "every shipment can leave with just the purchases that are needed by then" (seed: u64) {
  for world in any_worlds(seed) {
    plan = world.plan()
    assigned = follow_plan(world, plan).assigned
    for due in shipments_of(assigned) {
      made = plan.purchases.filter(purchase => purchase.needed_by <= due.departs_at)
      expect send_when_due(with_purchases(assigned, made, are_assigned: false)).has(due.id)
    }
  }
}
