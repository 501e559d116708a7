import ./worlds { World, any_tangle, any_world }

test "nothing is canceled in the rare worlds where the usual assignments would block a shipment" {
  world = each(any_world(36_441, has_stalls: true), any_world(3_770), any_tangle(5_398))
  World { fleet, cities, lanes } = world
  expect fleet.blocked_shipments() == []
  expect attempt_with(Map(), fleet, cities, lanes).outcome.blocked != []
  expect world.plan().cancellations == []
}
