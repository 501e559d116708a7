import ./samples { day, lane }

fn want(size: CrateSize, cents: Cents?, by_day: Int = 10) -> Want {
  end = Stop { city: "SYD", ready_at: day(by_day + 3) }
  Want { city: "LON", size, arrive_by: day(by_day), cents, end, spare_up_to: 0 }
}

// Each crate's id is its size.
fn spare(size: CrateSize, ready_on: Int = 0) -> Supply {
  Supply { crate_id: size, size, ready_at: day(ready_on) }
}

// Returns each nest's crates, and the wants that they're for. Freight is 50 for each step in size.
fn packed(wants: List<Want>, in_sydney: List<Supply>) -> List<List<(Int, Size)>> {
  var spares = Map<CityCode, List<Supply>>()
  spares["SYD"] = in_sydney
  pack([lane("SYD", "LON")], wants, spares, Set(), day(0))
    .map(nest => nest.items().map(item => (item.crate.crate_id, item.want)))
}

test "a crate is shipped only if that's cheaper than buying" {
  expect packed([want(3, 151)], [spare(3)]) == [[(3, 0)]]
  expect packed([want(3, 150)], [spare(3)]) == []
}

test "crates that aren't worth shipping alone are worth it nested" {
  expect packed([want(2, 90), want(3, 140)], [spare(2), spare(3)]) == [[(3, 1), (2, 0)]]
  expect packed([want(2, 70), want(3, 70)], [spare(2), spare(3)]) == []
}

test "a larger crate stands in so that two can nest, unless shipping them apart is cheaper" {
  wants = [want(2, 400), want(2, 400)]
  expect packed(wants, [spare(2), spare(2), spare(3)]) == [[(3, 1), (2, 0)]]
  expect packed(wants, [spare(2), spare(2), spare(6)]) == [[(2, 0)], [(2, 1)]]
}

test "a crate isn't shipped if it would be too small or too late" {
  expect packed([want(3, none)], [spare(2)]) == []
  expect packed([want(3, none, by_day: 1)], [spare(3)]) == []
  expect packed([want(3, none)], [spare(3, ready_on: 9)]) == []
  expect packed([want(3, none)], [spare(3, ready_on: 8)]) == [[(3, 0)]]
}

test "a nest doesn't wait for a crate that would make another late" {
  wants = [want(2, 400, by_day: 3), want(3, 400)]
  expect packed(wants, [spare(2), spare(3, ready_on: 5)]) == [[(2, 0)], [(3, 1)]]
}

test "a want that can't be bought comes first, and others then ride along" {
  wants = [want(3, 900, by_day: 5), want(1, 10, by_day: 6), want(3, none)]
  expect packed(wants, [spare(1), spare(3)]) == [[(3, 2), (1, 1)]]
}

test "a crate is sent again, if it's back in time and of no use there" {
  (spare_up_to, by_day) = (each(2, 3), each(14, 15))
  wants = [Want { ..want(3, 400), spare_up_to }, want(3, 400, by_day)]
  expect packed(wants, [spare(3)]).size == if spare_up_to == 3 and by_day == 15 { 2 } else { 1 }
}
