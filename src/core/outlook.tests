import ./samples { booking, cities, city, clean_crate, fleet_of }

// Returns where each crate that's put to use comes from, and the bookings that it takes.
fn Outlook.uses(self) -> List<(Source, List<Int>)> {
  @tours
    .filter(tour => not tour.proposed().is_empty())
    .map(tour => (tour.source, tour.proposed().map(journey => journey.id)))
}

test "a crate that one move brings is used for the next, if there's time to clean it" {
  bookings = [
    booking(1, 2, "LON", "SYD", 1),
    booking(2, 2, "SYD", "LON", 2),
    booking(3, 3, "SYD", "OSL", 3),
  ]
  outlook = foresee(fleet_of([clean_crate(9, 3, "LON")], bookings), cities())
  expect outlook.uses() == [(:owned(9), [1, 3]), (:bought(200), [2])]
}

test "the crate that's left to buy is the cheaper one" {
  bookings = [booking(1, 1, "LON", "SYD", 1), booking(2, 5, "LON", "SYD", 2)]
  outlook = foresee(fleet_of([clean_crate(9, 5, "LON")], bookings), cities())
  expect outlook.uses() == [(:owned(9), [2]), (:bought(100), [1])]
}

test "a larger crate is bought if the right size isn't sold, but never a smaller one" {
  var few = cities()
  few["LON"] = City { ..city("LON"), crate_cents: [100, none, 300, none, none, none] }
  bookings = [booking(1, 2, "LON", "SYD", 1), booking(2, 4, "LON", "SYD", 1)]
  outlook = foresee(fleet_of([], bookings), few)
  expect outlook.uses() == [(:bought(300), [1])] and outlook.unserved == [bookings[1]]
}

test "the smallest animal's crate is bought, if that frees the city's own for those that can't buy" {
  var few = cities()
  few["LON"] = City { ..city("LON"), crate_cents: [100, none, none, none, none, none] }
  bookings = [1, 3, 5].map(size => booking(size, size, "LON", "SYD", size))
  outlook = foresee(fleet_of([clean_crate(8, 3, "LON"), clean_crate(9, 5, "LON")], bookings), few)
  expect outlook.unserved == []
  expect outlook.uses() == [(:owned(8), [3]), (:owned(9), [5]), (:bought(100), [1])]
}
