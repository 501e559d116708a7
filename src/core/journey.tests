import ./samples { booking, day }

test "a journey that hasn't left on time still takes as long" {
  planned = booking(1, 3, "LON", "SYD", 5)
  expect planned.as_of(day(5)) == planned
  expect planned.as_of(day(8)) == booking(1, 3, "LON", "SYD", 8)
}

test "an overdue journey can't arrive in the past" {
  underway = Journey { ..booking(1, 3, "LON", "SYD", 5), status: :underway }
  expect underway.as_of(day(5) + 1h) == underway
  expect underway.as_of(day(9)).arrives_at == day(9)
}
