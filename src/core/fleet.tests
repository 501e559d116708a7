import ./crate { Crate }
import ./samples { booking, clean_crate, day }
import ./tracked { track }

fn shipment() -> Journey {
  Journey { ..booking(50, 1, "SYD", "LON", 2), kind: :shipment }
}

// Sydney ships its one crate of size 3, and has a booking for that size on day 5.
fn short_with(others: List<Tracked>) -> List<Int> {
  leaving = track(clean_crate(1, 3, "SYD"), [shipment()], day(0))
  Fleet(day(0), [leaving] + others, [booking(7, 3, "SYD", "OSL", 5)]).left_short_by(shipment())
}

test "only a usable crate that's free in the sending city can stand in for a shipped one" {
  spare = clean_crate(2, 3, "SYD")
  expect short_with([]) == [7]
  expect short_with([track(spare, [], day(0))]) == []
  expect short_with([track(clean_crate(2, 3, "LON"), [], day(0))]) == [7]
  expect short_with([track(Crate { ..spare, condition: :damaged }, [], day(0))]) == [7]
  expect short_with([track(spare, [booking(8, 3, "SYD", "OSL", 9)], day(0))]) == [7]
}

test "a crate on its way stands in if it leaves time for cleaning" {
  inbound = clean_crate(2, 3, "LON")
  expect short_with([track(inbound, [booking(8, 3, "LON", "SYD", 3)], day(0))]) == []
  expect short_with([track(inbound, [booking(8, 3, "LON", "SYD", 4)], day(0))]) == [7]
}

test "a booking that has its crate isn't waiting" {
  expect short_with([track(clean_crate(2, 3, "SYD"), [booking(7, 3, "SYD", "OSL", 5)], day(0))])
    == []
}

test "waiting bookings are in order of departure, and none is in the past" {
  fleet = Fleet(day(3), [], [9, 1, 5].map(on => booking(on, 1, "LON", "SYD", on)))
  expect fleet.waiting.map(waiting => waiting.departs_at) == [day(3), day(5), day(9)]
}
