import ./samples { booking, cities, city, clean_crate, day, fleet_of, lane }

test "spare crates are shipped nested, a day before they have to be" {
  crates = [clean_crate(1, 2, "SYD"), clean_crate(2, 4, "SYD")]
  bookings = [
    booking(7, 2, "LON", "OSL", 10),
    booking(8, 4, "LON", "OSL", 20),
    booking(9, 5, "LON", "OSL", 20),
  ]
  plan = propose(fleet_of(crates, bookings), cities(), [lane("SYD", "LON")])
  shipment = NewShipment { origin: "SYD", destination: "LON", departs_at: day(6), nests: [[2, 1]] }
  expect plan.shipments
    == [Proposal { shipment, arrives_at: day(8), freight_cents: 200, purchase_cents: 600 }]
  expect plan.assignments.map(made => (made.booking_id, made.crate_id)) == [(7, 1), (8, 2)]
  expect plan.purchases.map(purchase => purchase.booking_ids) == [[9]]
  expect (plan.total_cents, plan.cents_without_shipping) == (700, 1_100)
}

test "a crate that its own city needs stays, however much shipping it would save" {
  bookings = [booking(7, 3, "LON", "OSL", 10), booking(8, 1, "SYD", "OSL", 3_000)]
  plan = propose(fleet_of([clean_crate(1, 3, "SYD")], bookings), cities(), [lane("SYD", "LON")])
  expect plan.shipments.is_empty()
    and plan.assignments == [Assignment { booking_id: 8, crate_id: 1 }]
}

test "where nothing is sold, a shipped crate serves one booking after another" {
  no_shops = Map.of(cities().keys(), code => (code, City { ..city(code), crate_cents: [none; 6] }))
  bookings = [
    booking(6, 3, "LON", "OSL", 1),
    booking(7, 3, "LON", "OSL", 10),
    booking(8, 3, "OSL", "LON", 12),
  ]
  plan = propose(fleet_of([clean_crate(1, 3, "SYD")], bookings), no_shops, [lane("SYD", "LON")])
  expect plan.shipments.map(proposal => proposal.purchase_cents) == [none]
  expect plan.assignments.map(made => made.booking_id) == [7, 8] and plan.unserved == [6]
}

expect propose(fleet_of([], []), Map(), []) == Plan {}
