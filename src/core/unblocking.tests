import ./plan { Plan }
import ./plan_model { follow_plan, send_when_due, with_purchases }
import ./samples { day }
import ./worlds { World, any_tangle, any_world, any_worlds }

// Whether a shipment that the plan gives up could have left, had the rest of the plan been
// followed. Its crates keep their own promises, and so can't do what the plan has for them.
fn could_have_left(world: World, plan: Plan, id: Int) -> Bool {
  kept = world.after_canceling(plan.cancellations.filter(other => other != id)).fleet
  followed = follow_plan(world, plan).assigned
  var crates = copy followed.crates, bookings = copy followed.waiting
  for at, tracked in kept.crates {
    if not tracked.is_promised_to(id) { continue }
    bookings.extend(crates[at].itinerary.journeys.filter(journey => journey.kind is :booking))
    crates[at] = tracked
  }

  fleet = with_purchases(Fleet(day(0), crates, bookings), plan.purchases, are_assigned: false)
  send_when_due(fleet).has(id)
}

// A shipment that could have left is only given up if a plan that kept it would be blocked.
fn needless_cancellations(world: World) -> List<Int> {
  plan = world.plan()
  plan.cancellations.filter(id => {
    others = plan.cancellations.filter(other => other != id)
    could_have_left(world, plan, id) and world.after_canceling(others).plan().cancellations == []
  })
}

test "a plan gives up no shipment that could have left" (seed: u64) {
  for world in any_worlds(seed) { expect needless_cancellations(world) == [] }
}

// Whether a draft is blocked, if it keeps the shipments that the search first thinks could leave.
fn is_first_guess_wrong(world: World) -> Bool {
  World { fleet, cities, lanes } = world
  draft = Draft(fleet, cities, lanes)
  var search = Search { fleet, cities, lanes, tries: effort.ceil_div(fleet.size()), draft }
  search.give_up_blocked()
  guess = search.could_leave(most_useful_first(draft.outcome.fleet), draft.outcome.fleet)
  search.draft_without(search.cancellations().difference(Set.of(guess))).outcome.blocked != []
}

test "nothing is given up needlessly in the rare worlds where putting a shipment back goes wrong" {
  world = any_tangle(each(268, 1_671, 18_994))
  expect is_first_guess_wrong(world)
  expect needless_cancellations(world) == []
}

test "nothing is given up needlessly in the worlds that were hard for an earlier planner" {
  expect needless_cancellations(any_tangle(each(1_509, 23_266, 25_792))) == []
}

test "a plan cancels nothing if nothing is blocked today" (seed: u64) {
  for world in any_worlds(seed) {
    plan = world.plan()
    expect plan.cancellations.is_empty() or not plan.blocked_shipments.is_empty()
  }
}

test "nothing is canceled in the worlds where an earlier planner assigned a stalled crate" {
  expect any_world(each(822, 2_462), has_stalls: true).plan().cancellations == []
}

test "but for its cancellations, a plan is the one that there would be once they're made" (
  seed: u64,
) {
  world = any_worlds(seed)[each(0..4)]
  plan = world.plan()
  expect plan.blocked_shipments == world.fleet.blocked_shipments()
  expect plan.cancellations.is_sorted()

  next = world.after_canceling(plan.cancellations).plan()
  expect next == Plan { ..plan, cancellations: [], blocked_shipments: next.blocked_shipments }
}
