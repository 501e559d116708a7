import ./samples { booking, day }

test "a journey that hasn't left on time still takes as long" {
  planned = booking(1, 3, "LON", "SYD", 5)
  expect planned.as_of(day(5)) == planned
  expect planned.as_of(day(8)) == Journey { ..booking(1, 3, "LON", "SYD", 8), is_stalled: true }
}

test "a journey stalls after exactly 24 hours, unless it's a shipment that hasn't left" {
  (kind, status) = (each(Kind.all), each(Status.planned, Status.underway))
  journey = Journey { ..booking(1, 3, "LON", "SYD", 5), kind, status }
  limit = if status is :planned { day(6) } else { day(7) }
  expect not journey.as_of(limit).is_stalled
  expect journey.as_of(limit + 1us).is_stalled == (kind is :booking or status is :underway)
}

test "an overdue journey can't arrive in the past" {
  underway = Journey { ..booking(1, 3, "LON", "SYD", 5), status: :underway }
  expect underway.as_of(day(5) + 1h) == underway
  expect underway.as_of(day(9)).arrives_at == day(9)
}
