// Plans that were worked out by hand. plan_properties.tests has the generated ones.
import ./crate { Crate }
import ./journey { Journey }
import ./samples { booking, cities, city, clean_crate, day, empties, fleet_of, lane }
import ./steps { NewShipment }
import ./tracked { Tracked, track }

test "spare crates are shipped nested, a day before they have to be" {
  crates = [clean_crate(1, 2, "SYD"), clean_crate(2, 4, "SYD")]
  bookings = [
    booking(7, 2, "LON", "OSL", 10),
    booking(8, 4, "LON", "OSL", 20),
    booking(9, 5, "LON", "OSL", 20),
  ]
  plan = propose(fleet_of(crates, bookings), cities(), [lane("SYD", "LON")])
  shipment = NewShipment { origin: "SYD", destination: "LON", departs_at: day(6), nests: [[2, 1]] }
  expect plan.shipments == [
    Proposal {
      step: 1,
      shipment,
      waits_for: [],
      arrives_at: day(8),
      freight_cents: 200,
      purchase_cents: 600,
    },
  ]
  expect plan.assignments.map(made => (made.booking_id, made.crate_id)) == [(7, 1), (8, 2)]
  expect plan.purchases.map(purchase => purchase.booking_ids) == [[9]]
  expect (plan.total_cents, plan.cents_without_shipping) == (700, 1_100)
}

test "a shipment waits for the bookings that bring its crates, whether or not they have left" {
  inbound = Journey { ..booking(6, 2, "OSL", "SYD", 0), status: :underway }
  relay = [booking(4, 4, "LON", "OSL", 1), booking(5, 4, "OSL", "SYD", 3)]
  crates = [
    track(Crate { ..clean_crate(1, 2, "OSL"), place: :on_journey(6) }, [inbound], day(0)),
    track(clean_crate(2, 4, "LON"), relay, day(0)),
  ]
  bookings = [booking(7, 2, "LON", "OSL", 20), booking(8, 4, "LON", "OSL", 20)]
  plan = propose(Fleet(day(0), crates, bookings), cities(), [lane("SYD", "LON")])
  expect plan.shipments.map(it => it.waits_for) == [[5, 6]]
  expect plan.shipments[0].step == 1 and plan.assignments.map(it => it.step) == [2, 3]
}

test "a crate that its own city needs stays, however much shipping it would save" {
  bookings = [booking(7, 3, "LON", "OSL", 10), booking(8, 1, "SYD", "OSL", 3_000)]
  plan = propose(fleet_of([clean_crate(1, 3, "SYD")], bookings), cities(), [lane("SYD", "LON")])
  expect plan.shipments.is_empty()
    and plan.assignments == [Assignment { step: 1, booking_id: 8, crate_id: 1 }]
}

test "where nothing is sold, a shipped crate serves one booking after another" {
  no_shops = Map.of(cities().keys(), code => (code, City { ..city(code), crate_cents: [none; 6] }))
  bookings = [
    booking(6, 3, "LON", "OSL", 1),
    booking(7, 3, "LON", "OSL", 10),
    booking(8, 3, "OSL", "LON", 12),
  ]
  plan = propose(fleet_of([clean_crate(1, 3, "SYD")], bookings), no_shops, [lane("SYD", "LON")])
  expect plan.shipments.map(proposal => proposal.purchase_cents) == [none]
  expect plan.assignments.map(made => made.booking_id) == [7, 8] and plan.unserved == [6]
}

test "a crate stays as long as its city's booking hangs on a shipment that hasn't left" {
  (at_home, abroad) = (booking(7, 3, "SYD", "OSL", 20), booking(8, 3, "LON", "OSL", 20))
  var journeys: List<Journey> = [empties(50, "OSL", "SYD", 1)]
  if each(false, true) { journeys.push(at_home) }
  var crates: List<Tracked> = [
    track(clean_crate(1, 3, "OSL"), journeys, day(0)),
    track(clean_crate(2, 4, "SYD"), [], day(0)),
  ]
  lanes = [lane("SYD", "LON")]
  expect propose(Fleet(day(0), crates, [at_home, abroad]), cities(), lanes).shipments == []

  journeys[0].status = :underway
  crates[0] = track(Crate { ..crates[0].crate, place: :on_journey(50) }, journeys, day(0))
  plan = propose(Fleet(day(0), crates, [at_home, abroad]), cities(), lanes)
  expect plan.shipments.map(proposal => proposal.shipment.nests) == [[[2]]]
}

test "the plan ships neither a stalled crate nor the one that its city would fall back on" {
  (at_home, abroad) = (booking(7, 3, "SYD", "OSL", 20), booking(8, 3, "LON", "OSL", 20))
  days_late = each(1, 2)
  inbound = Journey { ..booking(50, 3, "OSL", "SYD", -days_late - 1), status: :underway }
  crates = [
    track(Crate { ..clean_crate(1, 3, "OSL"), place: :on_journey(50) }, [inbound], day(0)),
    track(clean_crate(2, 4, "SYD"), [], day(0)),
  ]

  lanes = [lane("SYD", "LON")]
  plan = propose(Fleet(day(0), crates, [at_home, abroad]), cities(), lanes)
  expect plan.assignments.has(Assignment {
    step: 1,
    booking_id: 7,
    crate_id: if days_late == 2 { 2 } else { 1 },
  })

  expect plan.shipments.is_empty() == (days_late == 2)
  alone = propose(Fleet(day(0), crates[..1], [abroad]), cities(), lanes)
  expect alone.shipments.is_empty() == (days_late == 2)
}

test "the plan shares a city's crates another way, if the usual way would block a shipment" {
  crates = [
    track(clean_crate(1, 2, "SYD"), [empties(50, "SYD", "LON", 1)], day(0)),
    track(clean_crate(2, 1, "OSL"), [empties(51, "OSL", "SYD", 2)], day(0)),
    track(clean_crate(3, 2, "SYD"), [], day(0)),
    track(clean_crate(4, 5, "SYD", ready_on: 6), [], day(0)),
  ]
  fleet = Fleet(day(0), crates, [booking(7, 1, "SYD", "LON", 5), booking(8, 1, "SYD", "LON", 6)])

  // The smallest crate would go to booking 7, but it hasn't left Oslo when shipment 50 is due.
  plan = propose(fleet, cities(), [])
  expect plan.cancellations == [] and plan.total_cents == 0
  expect plan.assignments.map(made => (made.booking_id, made.crate_id)) == [(7, 3), (8, 4)]
}

test "a crate is shipped on after a planned shipment, unless that's blocked" {
  is_blocked = each(false, true)
  crates =
    [1, 2].map(id => track(clean_crate(id, 3, "OSL"), [empties(50, "OSL", "SYD", 1)], day(0)))
  var bookings: List<Journey> = [booking(7, 3, "SYD", "OSL", 20), booking(8, 3, "LON", "OSL", 20)]
  if is_blocked { bookings.push(booking(9, 3, "OSL", "SYD", 20)) }
  plan = propose(Fleet(day(0), crates, bookings), cities(), [lane("SYD", "LON")])
  expect plan.cancellations == [] and plan.shipments.is_empty() == is_blocked
  expect plan.shipments.all(it => it.shipment.nests == [[2]] and it.waits_for == [])
}

test "a crate goes round again, where that's cheaper than shipping an idle one" {
  crates = [clean_crate(1, 3, "LON"), clean_crate(2, 5, "OSL")]
  bookings = [2, 12, 22, 32].map(on => booking(on, 3, "LON", "SYD", on))
  plan = propose(fleet_of(crates, bookings), cities(), [lane("SYD", "LON"), lane("OSL", "LON")])
  expect plan.assignments.map(made => (made.step, made.crate_id))
    == [(1, 1), (3, 1), (5, 1), (7, 1)]
  expect plan.total_cents == 450
}

test "a crate that turns out to be spare in a later round goes with an earlier round's shipment" {
  crates = [1, 2].map(id => clean_crate(id, 3, "OSL")) + [clean_crate(3, 1, "SYD", ready_on: 9)]
  bookings = [
    booking(5, 3, "LON", "SYD", 4),
    booking(6, 3, "LON", "SYD", 4),
    booking(7, 3, "SYD", "LON", 40),
    booking(8, 1, "LON", "OSL", 20),
    booking(9, 3, "LON", "OSL", 22),
  ]

  // Sydney can only spare one of Oslo's crates once booking 7 has been given the other.
  plan = propose(fleet_of(crates, bookings), cities(), [lane("OSL", "LON"), lane("SYD", "LON")])
  expect plan.shipments.map(it => (it.shipment.departs_at, it.shipment.nests.size))
    == [(day(0) + 1h, 2), (day(16), 2)]
  expect plan.shipments.map(it => it.freight_cents) == [300, 200] and plan.purchases == []
}

test "a crate that's to be bought, or to take a stalled booking, isn't shipped back" {
  lanes = [lane("SYD", "LON")]
  bookings = [booking(7, 3, "LON", "SYD", -1), booking(8, 3, "LON", "SYD", 20)]
  expect propose(fleet_of([], bookings), cities(), lanes).shipments == []

  crates = [clean_crate(1, 3, "LON")]
  expect propose(fleet_of(crates, bookings), cities(), lanes).shipments.size == 1
  stalled = [booking(7, 3, "LON", "SYD", -2), bookings[1]]
  expect propose(fleet_of(crates, stalled), cities(), lanes).shipments == []
}

// The cities, with nothing on sale in these.
fn without_shops(codes: [Str]) -> Map<CityCode, City> {
  var places = cities()
  for code, edit place in places {
    if codes.has(code) { place.crate_cents = [none; 6] }
  }

  places
}

test "a shipment that waits for a canceled one is kept, if its city can buy what that would bring" {
  crates = [
    track(clean_crate(1, 3, "OSL"), [empties(50, "OSL", "SYD", 1)], day(0)),
    track(clean_crate(2, 3, "SYD"), [empties(51, "SYD", "LON", 5)], day(0)),
  ]
  fleet = Fleet(day(0), crates, [booking(7, 3, "OSL", "LON", 9), booking(8, 3, "SYD", "LON", 9)])
  plan = propose(fleet, without_shops(["OSL"]), [])
  expect plan.blocked_shipments.map(it => it.shipment_id) == [50, 51] and plan.cancellations == [50]
  expect plan.purchases.map(it => (it.booking_ids, it.needed_by)) == [([8], day(5))]
  expect propose(fleet, without_shops(["OSL", "SYD"]), []).cancellations == [50, 51]
}

test "of the shipments that one booking blocks, the plan cancels just the least useful" {
  useless = each(0..3)
  crates = List.filled_by(3, i => {
    destination: CityCode = if i == useless { "OSL" } else { "LON" }
    track(clean_crate(i, 3, "SYD"), [empties(50 + i, "SYD", destination, 1 + i)], day(0))
  })

  bookings = [
    booking(7, 3, "SYD", "OSL", 9),
    booking(8, 3, "LON", "OSL", 9),
    booking(9, 3, "LON", "OSL", 9),
  ]
  plan = propose(Fleet(day(0), crates, bookings), without_shops(["SYD"]), [lane("SYD", "LON")])
  expect plan.blocked_shipments.size == 3 and plan.cancellations == [50 + useless]
  expect plan.total_cents == 0 and plan.unserved == []
}

test "a shipment is kept if a purchase and another's cancellation free it between them" {
  crates =
    [0, 1].map(i => track(clean_crate(i, 6, "SYD"), [empties(50 + i, "SYD", "LON", 1)], day(0)))
  var places = cities()
  places["SYD"] = City { ..city("SYD"), crate_cents: [100, 200, 300, none, none, none] }
  bookings = [booking(7, 6, "SYD", "OSL", 9), booking(8, 3, "SYD", "OSL", 9)]
  plan = propose(Fleet(day(0), crates, bookings), places, [])
  expect plan.cancellations == [51] and plan.unserved == []
  expect plan.purchases.map(it => (it.booking_ids, it.needed_by)) == [([8], day(1))]
}

test "a shipment is kept if another's cancellation lets an animal bring its city a crate" {
  crates = [
    track(clean_crate(1, 3, "SYD"), [empties(50, "SYD", "OSL", 1)], day(0)),
    track(clean_crate(2, 3, "LON"), [empties(51, "LON", "OSL", 1)], day(0)),
  ]
  fleet = Fleet(day(0), crates, [booking(7, 3, "SYD", "LON", 5), booking(8, 3, "LON", "OSL", 9)])
  plan = propose(fleet, without_shops(["SYD", "LON"]), [])
  expect plan.cancellations == [50] and plan.unserved == []
}

test "a ring of three shipments that each wait for the last is canceled, and nothing is bought" {
  codes = cities().keys()
  crates = List.filled_by(3, i => {
    track(
      clean_crate(i, 3, codes[i]),
      [empties(50 + i, codes[i], codes[(i + 1) % 3], 1 + i)],
      day(0),
    )
  })

  bookings = List.filled_by(3, i => booking(i, 3, codes[i], codes[(i + 1) % 3], 9))
  plan = propose(Fleet(day(0), crates, bookings), cities(), [])
  expect plan.cancellations == [50, 51, 52] and plan.total_cents == 0
}

expect propose(fleet_of([], []), Map(), []) == Plan {}
