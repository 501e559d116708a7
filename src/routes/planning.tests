import keys
import server/scenarios
import ../scenes {
  add_city, add_crate, admin, assign, book, care, lane_terms, march, record_arrival,
  record_departure, ship, skip_to, with_server,
}

with scenarios, Keys, keys.KeyChecks = scenes.fake_keys()

test "the projection has a traveling crate arrive, and shows who is short" {
  with_server(() => {
    (london, _) = (add_city("LON"), add_city("SYD"))
    (crate_id, out, large) =
      (add_crate(3, "LON"), book(3, "LON", "SYD", 2), book(4, "SYD", "LON", 4))
    _ = (assign(out, crate_id), record_departure(london, out, [crate_id]))

    sydney = london.get("/projection?city=SYD&days=4")
    expect sydney.int_at("items.size") == 1 and sydney.int_at("items.0.days.size") == 4
    expect sydney.json_at("items.0.days.1.crates") == "[0,0,0,0,0,0]"
    expect sydney.json_at("items.0.days.2")
      == `{"date":"2027-03-03","crates":[0,0,1,0,0,0],"ready":[0,0,0,0,0,0],"short":[]}`
    expect sydney.json_at("items.0.days.3.short") == "[{large}]"
    expect london.get("/projection").int_at("items.1.days.size") == 30
    expect london.get("/projection?days=0").status() == 400
  })
}

test "a booking depends on its crate until that has arrived" {
  with_server(() => {
    (london, sydney) = (add_city("LON"), add_city("SYD"))
    (crate_id, out, back) =
      (add_crate(3, "LON"), book(3, "LON", "SYD", 2), book(3, "SYD", "LON", 6))
    _ = assign(out, crate_id)
    expected = sydney.get("/dependencies")
    expect expected.int_at("items.size") == 1 and expected.int_at("items.0.booking_id") == back
    expect expected.json_at("items.0.is_assigned") == "false"
      and not expected.contains("traveling_on")

    _ = (assign(back, crate_id), record_departure(london, out, [crate_id]))
    assigned = sydney.get("/dependencies")
    expect assigned.json_at("items.0.is_assigned") == "true"
    expect assigned.int_at("items.0.traveling_on") == out
      and assigned.int_at("items.0.waits_for") == out
    expect assigned.int_at("items.0.spare_hours") == 48

    _ = record_arrival(sydney, out)
    expect sydney.get("/dependencies").int_at("items.size") == 0
  })
}

test "a booking's spare hours allow for a tight connection earlier in its crate's travels" {
  with_server(() => {
    _ = (add_city("LON"), add_city("SYD"), add_city("OSL"))
    _ = admin().put("/lanes/SYD/OSL", lane_terms())
    (crate_id, out, last) =
      (add_crate(3, "LON"), book(3, "LON", "SYD", 2), book(3, "OSL", "LON", 20))
    _ = (assign(out, crate_id), ship([[crate_id]], "SYD", "OSL", 4), assign(last, crate_id))
    _ = record_departure(admin(), out, [crate_id])
    listed = admin().get("/dependencies")
    expect listed.int_at("items.0.booking_id") == last and listed.int_at("items.0.spare_hours") == 0

    an_hour_late = json.object().put("arrives_at", march(3) + 1h).finish()
    expect admin().post("/journeys/{out}/delay", an_hour_late).int_at("released.1.journey_id")
      == last
  })
}

test "a plan can be followed as it's written, until the animals leave" {
  with_server(() => {
    (london, sydney) = (add_city("LON"), add_city("SYD"))
    _ = (admin().put("/lanes/SYD/LON", lane_terms()), add_crate(2, "SYD"), add_crate(4, "SYD"))
    (small, large) = (book(2, "LON", "SYD", 10), book(4, "LON", "SYD", 11))
    expect london.get("/plan").status() == 403
    proposed = admin().get("/plan")
    expect proposed.int_at("total_cents") == 20_000
    expect proposed.int_at("cents_without_shipping") == 60_000

    id = admin().post("/shipments", proposed.json_at("shipments.0.shipment")).int_at("id")
    for i in 0..2 {
      made = "assignments.{i}"
      expect assign(proposed.int_at("{made}.booking_id"), proposed.int_at("{made}.crate_id"))
          .status()
        == 200
    }

    expect admin().get("/plan").body == json.encode(Plan {})
    expect london.get("/dependencies").int_at("items.1.waits_for") == id

    skip_to(6)
    expect record_departure(sydney, id, [1, 2]).status() == 200
    skip_to(8)
    _ = (record_arrival(london, id), care(london, 1, "cleaning"), care(london, 2, "cleaning"))
    skip_to(10)
    expect record_departure(london, small, [1]).status() == 200
    expect record_departure(london, large, [2]).status() == 200
  })
}

test "the plan warns of a shipment that a new booking has blocked, and says what to buy" {
  with_server(() => {
    _ = (add_city("LON"), add_city("SYD"), admin().put("/lanes/SYD/LON", lane_terms()))
    id = ship([[add_crate(3, "SYD")]]).int_at("id")
    booking_id = book(3, "SYD", "LON", 9)
    proposed = admin().get("/plan")
    expect proposed.int_at("blocked_shipments.0.shipment_id") == id
    expect proposed.json_at("blocked_shipments.0.booking_ids") == "[{booking_id}]"
    expect proposed.text_at("purchases.0.city") == "SYD"
      and proposed.int_at("purchases.0.size") == 3
  })
}

test "the plan doesn't ship a crate back for the booking that keeps it from leaving" {
  with_server(() => {
    _ = (add_city("LON"), add_city("SYD"))
    _ = (admin().put("/lanes/SYD/LON", lane_terms()), admin().put("/lanes/LON/SYD", lane_terms()))
    id = ship([[add_crate(3, "SYD")]]).int_at("id")
    booking_id = book(3, "SYD", "LON", 20)
    proposed = admin().get("/plan")
    expect proposed.int_at("blocked_shipments.0.shipment_id") == id
    expect proposed.json_at("shipments") == "[]" and proposed.json_at("assignments") == "[]"
    expect proposed.json_at("purchases.0.booking_ids") == "[{booking_id}]"
  })
}
