import ./samples { booking, clean_crate, day }

fn kept(tracked: Tracked) -> List<Int> { tracked.itinerary.journeys.map(journey => journey.id) }

test "a crate is promised only if it's big enough, there, and has had time for cleaning" {
  var tracked = track(clean_crate(1, 3, "LON", ready_on: 2), [], day(0))
  expect tracked.promise(booking(1, 4, "LON", "SYD", 2)) fails :too_small
  expect tracked.promise(booking(1, 3, "OSL", "SYD", 2)) fails :elsewhere
  expect tracked.promise(booking(1, 3, "LON", "SYD", 1)) fails :not_ready
  tracked.promise(booking(1, 3, "LON", "SYD", 2))

  // It arrives on day 3, and cleaning takes exactly a day.
  expect tracked.promise(booking(2, 1, "LON", "SYD", 9)) fails :elsewhere
  onward = booking(2, 1, "SYD", "OSL", 4)
  expect tracked.promise(Journey { ..onward, departs_at: day(4) - 1us }) fails :not_ready
  tracked.promise(onward)
  expect kept(tracked) == [1, 2]
}

test "a delay breaks the promises that it leaves no time for, and those after them" {
  traveling = Crate { ..clean_crate(1, 3, "LON"), place: :on_journey(1) }
  journeys = [
    Journey { ..booking(1, 3, "LON", "SYD", 0), status: :underway },
    booking(2, 3, "SYD", "OSL", 4),
    booking(3, 3, "OSL", "LON", 30),
  ]

  expect kept(track(traveling, journeys, day(3))) == [2, 3]
  expect kept(track(traveling, journeys, day(3) + 1s)) == []
}

test "a damaged or retired crate keeps no promises, and makes none" {
  unfit = Crate { ..clean_crate(1, 3, "LON"), condition: each(:damaged, :retired) }
  var tracked = track(unfit, [booking(1, 3, "LON", "SYD", 2)], day(0))
  expect kept(tracked) == []
  expect tracked.promise(booking(1, 3, "LON", "SYD", 2)) fails :damaged | :retired
}
