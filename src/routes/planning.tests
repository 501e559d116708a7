import keys
import server/scenarios
import ../scenes {
  add_city, add_crate, admin, assign, book, record_arrival, record_departure, with_server,
}

with scenarios, Keys, keys.KeyChecks = scenes.fake_keys()

test "the projection has a traveling crate arrive, and shows who is short" {
  with_server(() => {
    (london, _) = (add_city("LON"), add_city("SYD"))
    (crate_id, out, large) =
      (add_crate(3, "LON"), book(3, "LON", "SYD", 2), book(4, "SYD", "LON", 4))
    _ = (assign(out, crate_id), record_departure(london, out, [crate_id]))

    sydney = london.get("/projection?city=SYD&days=4")
    expect sydney.int_at("items.size") == 1 and sydney.int_at("items.0.days.size") == 4
    expect sydney.json_at("items.0.days.1.crates") == "[0,0,0,0,0,0]"
    expect sydney.json_at("items.0.days.2")
      == `{"date":"2027-03-03","crates":[0,0,1,0,0,0],"ready":[0,0,0,0,0,0],"short":[]}`
    expect sydney.json_at("items.0.days.3.short") == "[{large}]"
    expect london.get("/projection").int_at("items.1.days.size") == 30
    expect london.get("/projection?days=0").status() == 400
  })
}

test "a booking depends on its crate until that has arrived" {
  with_server(() => {
    (london, sydney) = (add_city("LON"), add_city("SYD"))
    (crate_id, out, back) =
      (add_crate(3, "LON"), book(3, "LON", "SYD", 2), book(3, "SYD", "LON", 6))
    _ = assign(out, crate_id)
    expected = sydney.get("/dependencies")
    expect expected.int_at("items.size") == 1 and expected.int_at("items.0.booking_id") == back
    expect expected.json_at("items.0.is_assigned") == "false"
      and not expected.contains("traveling_on")

    _ = (assign(back, crate_id), record_departure(london, out, [crate_id]))
    assigned = sydney.get("/dependencies")
    expect assigned.json_at("items.0.is_assigned") == "true"
    expect assigned.int_at("items.0.traveling_on") == out
      and assigned.int_at("items.0.waits_for") == out
    expect assigned.int_at("items.0.spare_hours") == 48

    _ = record_arrival(sydney, out)
    expect sydney.get("/dependencies").int_at("items.size") == 0
  })
}
