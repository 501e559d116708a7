import ./samples { booking, day }

fn supply(size: CrateSize, ready_on: Int) -> Supply {
  Supply { crate_id: 0, size, ready_at: day(ready_on) }
}

fn needing(id: Int, size: CrateSize, departs_on: Int) -> Journey {
  booking(id, size, "LON", "SYD", departs_on)
}

test "a small animal leaves the large crate for a large one" {
  expect cover([supply(5, 0), supply(2, 0)], [needing(1, 1, 1), needing(2, 5, 2)]) == [1, 0]
}

test "a crate can't be spared if the one that would stand in is too small, or ready too late" {
  bookings = [needing(7, 3, 5)]
  expect left_short([supply(2, 0)], [supply(3, 0)], bookings) == [7]
  expect left_short([supply(3, 6)], [supply(3, 0)], bookings) == [7]
  expect left_short([supply(4, 5)], [supply(3, 0)], bookings) == []
}

test "a shortage that's there anyway doesn't hold back a crate that can't help" {
  expect left_short([], [supply(2, 0)], [needing(7, 3, 5)]) == []
}

// Tries every way of sharing out the crates.
fn most_covered(supplies: [Supply], bookings: [Journey]) -> Int {
  first = bookings.first() else return 0
  var most = most_covered(supplies, bookings[1..])
  for at, crate in supplies {
    if crate.size < first.size or crate.ready_at > first.departs_at { continue }
    most = max(most, 1 + most_covered(supplies[..at] + supplies[at + 1..], bookings[1..]))
  }

  most
}

type Day = Int where 0 <= it <= 3
type Few = List<(CrateSize, Day)> where it.size <= 5

test "crates are held back exactly when fewer bookings could be covered without them" (
  stay: Few,
  leave: Few,
  needs: Few,
) {
  staying = stay.map(((size, on)) => supply(size, on))
  leaving = leave.map(((size, on)) => supply(size, on))
  bookings = needs.map(((size, on)) => needing(1, size, on)).sorted_by(need => need.departs_at)
  lost = most_covered(staying + leaving, bookings) - most_covered(staying, bookings)
  expect left_short(staying, leaving, bookings).size == lost
}

// Comparing each booking with each crate would take this far past its time limit.
test "the shortage check's work grows with a city's crates and bookings, and not their product" {
  count = 100_000
  crates = List.filled_by(count, i => supply(1 + i % 6, i * 7 % 1_000))
  bookings = List.filled_by(count, i => needing(i, 1 + i % 6, 1_000 + i))
  expect left_short(crates[10..], crates[..10], bookings).size == 10
}

test "crates can go just when they have stand-ins, and then the city needs no others" (
  stay: Few,
  leave: Few,
  needs: Few,
) {
  staying = List.filled_by(stay.size, i => Supply { ..supply(stay[i].0, stay[i].1), crate_id: i })
  leaving = leave.map(((size, on)) => supply(size, on))
  bookings = List
    .filled_by(needs.size, i => needing(i, needs[i].0, needs[i].1))
    .sorted_by(need => need.departs_at)
  found = stand_ins(staying, leaving, bookings)
  expect (found is not none)
    == (most_covered(staying + leaving, bookings) == most_covered(staying, bookings))

  kept = (found else return).values().map(id => staying[id])
  expect most_covered(kept + leaving, bookings) == most_covered(kept, bookings)
  for at in 0..kept.size {
    fewer = kept[..at] + kept[at + 1..]
    expect most_covered(fewer + leaving, bookings) > most_covered(fewer, bookings)
  }
}
