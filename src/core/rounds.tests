import ./plan_model { follow_plan, send_when_due }
import ./worlds { World, any_season, any_world, any_worlds }

// Whether asking again, once all but the purchases has been entered, finds a better plan.
fn is_bettered(world: World) -> Bool {
  plan = world.plan()
  next = World { ..world, fleet: follow_plan(world, plan).assigned }.plan()
  (next.unserved.size, next.total_cents)
    < (plan.unserved.size, plan.purchases.sum(it => Int(it.cents)))
}

test "asking again finds no way to serve more bookings, or as many for less" (seed: u64) {
  for world in any_worlds(seed) { expect not is_bettered(world) }
}

// How the rounds rank, with nothing pinned and nothing more canceled.
fn ranking_in(world: World) -> Ranking {
  World { fleet, cities, lanes } = world
  run_rounds(rehearsal.with_tours(fleet, foresee(fleet, cities).tours), cities, lanes, max_effort)
}

test "nothing better is found in the rare worlds where a later round does worse" {
  world = each(any_world(each(1_680, 4_945, 11_409)), any_season(each(144, 184, 695)))
  expect ranking_in(world.after_canceling(world.plan().cancellations)).best_later is not none
  expect not is_bettered(world)
}

test "nothing better is found in the rare world where only a later, worse round blocks a shipment" {
  world = any_world(172_496)
  Ranking { best, best_later } = ranking_in(world)
  expect Ending(best).outcome.blocked == []
  expect best_later is some(later) and Ending(later).outcome.blocked != []
  expect not is_bettered(world)
}

test "a search that's cut short still proposes only shipments that can leave" (seed: u64) {
  World { fleet, cities, lanes } = any_season(seed)
  best = run_rounds(fleet, cities, lanes, effort: each(1..4) * fleet.size()).best
  expect send_when_due(best.fleet).has_all(Set.of(best.loads.keys()))
}
