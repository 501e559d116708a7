import ./draft { Draft }
import ./network { City }
import ./plan { Plan }
import ./plan_model { follow_plan, stuck_shipments }
import ./samples { booking, cities, city, clean_crate, day, empties, lane }
import ./worlds { World }

// Sydney is to ship crate 1, which booking 6 would fall back on, since its own crate has stalled.
// The plan buys a large crate for booking 8, because only that can go on to booking 9. Until it's
// assigned, it can stand in for crate 1, with booking 8 left to crate 3, which booking 7 brings.
//
// Millions of generated worlds had no such case.
fn purchase_that_stands_in() -> World {
  var places =
    Map.of(cities().keys(), code => (code, City { ..city(code), crate_cents: [none; 6] }))
  places["SYD"] = City { ..city("SYD"), crate_cents: [none, none, none, none, 500, none] }
  stalled = Journey { ..booking(5, 1, "LON", "SYD", -9), status: :underway }
  bookings = [
    booking(6, 1, "SYD", "LON", 9),
    booking(7, 2, "LON", "SYD", 10),
    booking(8, 2, "SYD", "OSL", 20),
    booking(9, 5, "OSL", "LON", 30),
  ]
  lost = Crate { ..clean_crate(2, 1, "LON"), place: :on_journey(5) }
  crates = [
    track(clean_crate(1, 1, "SYD"), [empties(50, "SYD", "OSL", 8)], day(0)),
    track(lost, [stalled, bookings[0]], day(0)),
    track(clean_crate(3, 2, "OSL"), [], day(0)),
  ]
  World { cities: places, lanes: [lane("OSL", "LON")], fleet: Fleet(day(0), crates, bookings) }
}

fn stuck_after(world: World, plan: Plan, are_assigned: Bool) -> List<Int> {
  followed = follow_plan(world, plan).assigned
  stuck_shipments(plan_model.with_purchases(followed, plan.purchases, are_assigned))
}

test "a shipment is given up if assigning a purchase would block it, though registering doesn't" {
  world = purchase_that_stands_in()
  keeping_it = Draft(world.fleet, world.cities, world.lanes).plan
  expect stuck_after(world, keeping_it, are_assigned: false) == []
  expect stuck_after(world, keeping_it, are_assigned: true) == [50]

  plan = world.plan()
  expect plan.cancellations == [50]
  expect stuck_after(world, plan, are_assigned: each(false, true)) == []
}
