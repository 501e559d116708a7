import random
import ./crate { Crate }
import ./journey { Status }
import ./samples { booking, clean_crate, day, empties }
import ./tracked { track }

fn shipment() -> Journey { empties(50, "SYD", "LON", 2) }

// Sydney ships its one crate of size 3, and has a booking for that size on day 5.
fn short_with(others: List<Tracked>) -> List<Int> {
  leaving = track(clean_crate(1, 3, "SYD"), [shipment()], day(0))
  Fleet(day(0), [leaving] + others, [booking(7, 3, "SYD", "OSL", 5)]).left_short_by(shipment())
}

test "only a usable crate that's free in the sending city can stand in for a shipped one" {
  spare = clean_crate(2, 3, "SYD")
  expect short_with([]) == [7]
  expect short_with([track(spare, [], day(0))]) == []
  expect short_with([track(clean_crate(2, 3, "LON"), [], day(0))]) == [7]
  expect short_with([track(Crate { ..spare, condition: :damaged }, [], day(0))]) == [7]
  expect short_with([track(spare, [booking(8, 3, "SYD", "OSL", 9)], day(0))]) == [7]
}

test "a crate on its way stands in if it leaves time for cleaning" {
  inbound = clean_crate(2, 3, "LON")
  expect short_with([track(inbound, [booking(8, 3, "LON", "SYD", 3)], day(0))]) == []
  expect short_with([track(inbound, [booking(8, 3, "LON", "SYD", 4)], day(0))]) == [7]
}

test "a booking that has its crate isn't waiting" {
  expect short_with([track(clean_crate(2, 3, "SYD"), [booking(7, 3, "SYD", "OSL", 5)], day(0))])
    == []
}

test "waiting bookings are in order of departure, and none is in the past" {
  fleet = Fleet(day(3), [], [9, 1, 5].map(on => booking(on, 1, "LON", "SYD", on)))
  expect fleet.waiting.map(waiting => waiting.departs_at) == [day(3), day(5), day(9)]
}

test "a crate that has yet to be shipped doesn't stand in, wherever that shipment goes" {
  direct = [empties(8, "OSL", "SYD", 1)]
  expect short_with([track(clean_crate(2, 3, "OSL"), direct, day(0))]) == [7]
  by_london = [empties(8, "OSL", "LON", 1), booking(9, 3, "LON", "SYD", 3)]
  expect short_with([track(clean_crate(2, 3, "OSL"), by_london, day(0))]) == [7]

  traveling = Crate { ..clean_crate(2, 3, "OSL"), place: :on_journey(8) }
  expect short_with([track(traveling, [Journey { ..direct[0], status: :underway }], day(0))]) == []
}

test "a crate with a stalled journey to finish doesn't stand in, wherever that journey goes" {
  (status, days_late) = (each<Status>(:planned, :underway), each(1, 2))
  departs_on = if status is :planned { -days_late } else { -days_late - 1 }
  var journeys: List<Journey> = [Journey { ..booking(8, 3, "OSL", "LON", departs_on), status }]
  journeys.push(booking(9, 3, "LON", "SYD", 3))
  if each(false, true) { journeys.push(booking(7, 3, "SYD", "OSL", 5)) }

  var late = clean_crate(2, 3, "OSL", ready_on: -9)
  if status is :underway { late.place = :on_journey(8) }
  expect short_with([track(late, journeys, day(0))]).is_empty() == (days_late == 1)
}

test "a stalled booking needs no second crate" {
  stalled = booking(8, 3, "SYD", "OSL", -5)
  crates = [
    track(clean_crate(1, 3, "SYD"), [shipment()], day(0)),
    track(clean_crate(2, 3, "SYD"), [stalled], day(0)),
  ]
  expect Fleet(day(0), crates, [stalled]).blocked_shipments() == []
}

test "a stalled crate doesn't put the rest of its shipment in doubt" {
  (stalled, inbound) = (booking(8, 3, "LON", "OSL", -5), empties(41, "OSL", "SYD", 3))
  crates = [
    track(clean_crate(1, 3, "LON"), [stalled, inbound], day(0)),
    track(clean_crate(2, 3, "OSL"), [inbound], day(0)),
    track(clean_crate(3, 3, "SYD"), [empties(42, "SYD", "LON", 5)], day(0)),
  ]
  bookings = [booking(6, 3, "SYD", "LON", 20), booking(7, 3, "SYD", "LON", 20)]
  expect Fleet(day(0), crates, bookings[..1]).blocked_shipments() == []
  expect Fleet(day(0), crates, bookings).blocked_shipments().map(it => it.shipment_id) == [42]
}

test "a shipped crate that comes back serves only the bookings that it's promised to" {
  (back, later) = (booking(8, 3, "LON", "SYD", 4), booking(7, 3, "SYD", "OSL", 9))
  is_promised = each(false, true)
  var journeys: List<Journey> = [shipment(), back]
  if is_promised { journeys.push(later) }
  fleet = Fleet(day(0), [track(clean_crate(1, 3, "SYD"), journeys, day(0))], [back, later])
  expect fleet.left_short_by(shipment()).is_empty() == is_promised
}

test "two shipments that each count on the other are both blocked" {
  crates = [
    track(clean_crate(1, 3, "SYD"), [empties(50, "SYD", "OSL", 1)], day(0)),
    track(clean_crate(2, 3, "OSL"), [empties(51, "OSL", "SYD", 1)], day(0)),
  ]
  bookings = [booking(7, 3, "SYD", "LON", 20), booking(8, 3, "OSL", "LON", 20)]
  expect Fleet(day(0), crates, bookings).blocked_shipments() == [
    Blocked { shipment_id: 50, booking_ids: [7] },
    Blocked { shipment_id: 51, booking_ids: [8] },
  ]
}

test "a stand-in doesn't count if its shipment has to wait for a blocked one" {
  (stuck, inbound) = (empties(40, "LON", "OSL", 1), empties(41, "OSL", "SYD", 3))
  crates = [
    track(clean_crate(1, 1, "LON"), [stuck, inbound], day(0)),
    track(clean_crate(2, 3, "OSL"), [inbound], day(0)),
    track(clean_crate(3, 3, "SYD"), [empties(42, "SYD", "LON", 5)], day(0)),
  ]
  bookings = [booking(7, 3, "SYD", "LON", 20), booking(8, 1, "LON", "OSL", 20)]
  expect Fleet(day(0), crates, bookings[..1]).blocked_shipments() == []
  expect Fleet(day(0), crates, bookings).blocked_shipments().map(it => it.shipment_id) == [40, 42]
}

// Up to six shipments between three cities, which take crates in relays, and a few bookings.
fn any_relays(seed: u64) -> Fleet {
  var rng = random.new(seed), bookings = List<Journey>()
  codes = samples.cities().keys()
  var crates = List.filled_by(7, id => track(clean_crate(id, 3, codes[id % 3]), [], day(0)))
  for id in 0..6 {
    from = rng.below(3)
    planned = empties(id, codes[from], codes[(from + 1 + rng.below(2)) % 3], rng.below(9))
    for edit tracked in crates {
      if rng.below(2) == 0 {
        tracked.promise(planned) catch _ {}
      }
    }

    if rng.below(2) == 0 {
      bookings.push(booking(10 + id, 3, planned.origin, planned.destination, 20))
    }
  }

  Fleet(day(0), crates, bookings)
}

// Crates of several sizes that go round on shipments and bookings, of which the first may be
// stalled.
fn any_round_trips(seed: u64) -> Fleet {
  var rng = random.new(seed), bookings = List<Journey>()
  codes = samples.cities().keys()
  var crates = List.filled_by(9, id => {
    track(clean_crate(id, 2 + rng.below(3), codes[id % 3], ready_on: -9), [], day(0))
  })

  for id in 0..rng.below(40) {
    from = rng.below(3)
    to = codes[(from + 1 + rng.below(2)) % 3]
    var journey = empties(id, codes[from], to, id + rng.below(6) - 6)
    if rng.below(2) == 0 {
      journey = Journey { ..journey, kind: :booking, size: 1 + rng.below(4) }
      bookings.push(journey)
    }

    for edit tracked in crates {
      if rng.below(2) == 0 { continue }
      tracked.promise(journey.as_of(day(0))) catch _ { continue }
      if journey.kind is :booking { break }
    }
  }

  Fleet(day(0), crates, bookings)
}

fn any_fleets(seed: u64) -> List<Fleet> { [any_relays(seed), any_round_trips(seed)] }

fn Fleet.has_its_crates(self, shipment_id: Int, sent: Set<Int>) -> Bool {
  @crates.all(tracked => {
    not tracked.is_promised_to(shipment_id)
      or tracked.itinerary.held_up(sent).first()?.id == shipment_id
  })
}

test "the shipments that are listed as blocked are those that checking each in turn would find" (
  seed: u64,
) {
  fleet = any_fleets(seed)[each(0..2)]
  var sent = Set<Int>(), found = List<Blocked>()
  for planned in fleet.planned_shipments() {
    booking_ids = fleet.left_short_by(planned, sent)
    if not booking_ids.is_empty() { found.push(Blocked { shipment_id: planned.id, booking_ids }) }
    if booking_ids.is_empty() and fleet.has_its_crates(planned.id, sent) { sent.add(planned.id) }
  }

  expect fleet.blocked_shipments() == found.sorted_by(blocked => blocked.shipment_id)
  expect Timetable(fleet).send_all(_ => true).sent == sent
}

test "a shipment is blocked or not, whether it's asked about alone or with all the others" (
  seed: u64,
) {
  fleet = any_fleets(seed)[each(0..2)]
  blocked = fleet.blocked_shipments()
  for planned in fleet.planned_shipments() {
    listed = blocked.filter(it => it.shipment_id == planned.id).flat_map(it => it.booking_ids)
    expect fleet.left_short_when_due(planned) == listed
  }
}

// Makes the fleet's promises again, a journey at a time and in any order that its crates allow.
fn expect_that_the_forecast_keeps_up(whole: Fleet, seed: u64) {
  var rng = random.new(seed)
  var left = Set.of(whole.crates.flat_map(tracked => tracked.itinerary.journeys.map(it => it.id)))
  var forecast = Forecast(whole.without(left))
  while rng.choice(left.keys()) is some(id) {
    crates = whole.crates.filter(tracked => tracked.is_promised_to(id))
    if crates.any(tracked => tracked.first_of(left)?.id != id) { continue }
    for tracked in crates {
      forecast.add(tracked.crate.id, tracked.first_of(left) else panic("it's promised"))
    }

    _ = left.swap_remove(id)
    fleet = whole.without(left)
    asked = rng.choice(fleet.planned_shipments()) else continue
    listed = fleet.blocked_shipments().filter(it => it.shipment_id == asked.id)
    expect forecast.left_short_when_due(asked) == listed.flat_map(it => it.booking_ids)
  }
}

test "a forecast that's told of each promise agrees with checking afresh" (seed: u64) {
  for fleet in any_fleets(seed) { expect_that_the_forecast_keeps_up(fleet, seed) }
}
