import ./outlook { foresee }
import ./samples { booking, cities, clean_crate, day, fleet_of }

test "a crate leaves one city's stock, and joins the other's before it's ready" {
  fleet = fleet_of([clean_crate(9, 3, "LON")], [booking(1, 2, "LON", "SYD", 1)])
  [london, sydney] = project(foresee(fleet, cities()), ["LON", "SYD"], day(0), 4) else panic("two")
  expect london.days.map(on => on.crates[2]) == [1, 0, 0, 0]
  expect sydney.days.map(on => on.crates[2]) == [0, 0, 1, 1]
  expect sydney.days.map(on => on.ready[2]) == [0, 0, 0, 1]
  expect london.days.all(on => on.short.is_empty())
}

test "a booking with no crate is short, and the one bought for it piles up at the other end" {
  fleet = fleet_of([], [booking(1, 2, "LON", "SYD", 1), booking(2, 2, "LON", "SYD", 400)])
  [london, sydney] = project(foresee(fleet, cities()), ["LON", "SYD"], day(0), 3) else panic("two")
  expect london.days.map(on => on.short) == [[], [1], []]
  expect london.days.map(on => on.crates[1]) == [0, 0, 0]
  expect sydney.days.map(on => on.crates[1]) == [0, 0, 1]
}
