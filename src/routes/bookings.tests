import keys
import tasks
import server/scenarios
import ../scenes {
  add_city, add_crate, admin, assign, book, booking_terms, care, has_crate, march, refusal,
  with_lane_to_dublin, with_server,
}

with scenarios, Keys, keys.KeyChecks = scenes.fake_keys()

test "a coordinator enters bookings, and everyone can find them" {
  with_server(() => {
    (agent, _, _) = (add_city("LON"), add_city("SYD"), add_city("OSL"))
    expect agent.post("/bookings", booking_terms(3, "LON", "SYD", 5)).status() == 403
    (id, _) = (book(3, "LON", "SYD", 5), book(1, "OSL", "LON", 6))

    shown = agent.get("/bookings/{id}")
    expect shown.text_at("status") == "planned" and shown.int_at("size") == 3
    expect shown.text_at("departs_at") == "2027-03-05T12:00:00.000Z"
    expect agent.get("/bookings?city=LON").int_at("items.size") == 2
    expect agent.get("/bookings?city=SYD&status=planned").int_at("items.size") == 1
    expect agent.get("/bookings?status=arrived").int_at("items.size") == 0
    expect agent.get("/bookings/99").status() == 404
  })
}

test "a booking that can't happen is refused, with the field at fault" {
  with_server(() => {
    _ = (add_city("LON"), add_city("SYD"))
    good = booking_terms(3, "LON", "SYD", 5)
    for (field, body) in [
      ("size", booking_terms(7, "LON", "SYD", 5)),
      ("origin", booking_terms(3, "OSL", "SYD", 5)),
      ("destination", booking_terms(3, "LON", "LON", 5)),
      ("departs_at", booking_terms(3, "LON", "SYD", 0)),
      ("departs_at", good.replace("2027", "9999")),
      ("arrives_at", good.replace("03-06", "03-05")),
    ] {
      refusal = admin().post("/bookings", body)
      expect refusal.status() == 400 and refusal.text_at("field") == field
    }
  })
}

test "a booking may take 365 days, and not a second more" {
  with_lane_to_dublin(() => {
    (terms, latest) = (booking_terms(3, "LON", "DUB", 5), march(5) + 24h * 365)
    usual = json.encode(march(6))
    expect admin().post("/bookings", terms.replace(usual, json.encode(latest))).status() == 201
    too_long = admin().post("/bookings", terms.replace(usual, json.encode(latest + 1s)))
    expect too_long.status() == 400 and too_long.text_at("field") == "arrives_at"
  })
}

test "a retry doesn't book twice, even if a reply is lost" {
  with_server(() => {
    _ = (add_city("LON"), add_city("SYD"))
    (client, terms) =
      (admin().with_header("idempotency-key", "k"), booking_terms(3, "LON", "SYD", 5))
    _ = simulate(only: [:lost_reply], () => client.post("/bookings", terms))
    expect client.post("/bookings", terms).status() == 201
    expect admin().get("/bookings").int_at("items.size") == 1
  })
}

test "a crate is assigned only if it fits, will be there, and has time for cleaning" {
  with_server(() => {
    (agent, _) = (add_city("LON"), add_city("SYD"))
    (small, large, out) = (add_crate(2, "LON"), add_crate(4, "LON"), book(3, "LON", "SYD", 5))
    expect agent.put("/bookings/{out}/crate", `{"crate_id":2}`).status() == 403
    expect assign(out, 99).status() == 400
    expect refusal(assign(out, small)) == "too_small"
    expect assign(out, large).status() == 200
    expect admin().get("/bookings/{out}").int_at("crate_id") == large

    expect refusal(assign(book(3, "LON", "SYD", 20), large)) == "elsewhere"
    expect refusal(assign(book(3, "SYD", "LON", 6), large)) == "not_ready"
    expect assign(book(3, "SYD", "LON", 7), large).status() == 200
  })
}

test "taking a crate off a booking also takes it off the journeys after that" {
  with_server(() => {
    _ = (add_city("LON"), add_city("SYD"))
    (first, second, small) = (add_crate(3, "LON"), add_crate(3, "LON"), add_crate(1, "LON"))
    (out, back) = (book(3, "LON", "SYD", 5), book(3, "SYD", "LON", 9))
    _ = (assign(out, first), assign(back, first))

    // Neither a repeat nor a refusal disturbs anything.
    expect assign(out, first).int_at("released.size") == 0
    expect refusal(assign(out, small)) == "too_small"
    expect has_crate(out) and has_crate(back)

    expect assign(out, second).int_at("released.1.journey_id") == back
    expect has_crate(out) and not has_crate(back)
    expect admin().delete("/bookings/{out}/crate").int_at("released.0.crate_id") == second
  })
}

test "damage takes a crate off its booking" {
  with_server(() => {
    (agent, _) = (add_city("LON"), add_city("SYD"))
    (crate_id, id) = (add_crate(3, "LON"), book(3, "LON", "SYD", 5))
    _ = assign(id, crate_id)
    expect care(agent, crate_id, "damage").int_at("released.0.journey_id") == id
    expect not has_crate(id) and refusal(assign(id, crate_id)) == "damaged"
  })
}

test "when several bookings ask for one crate at once, only one gets it" {
  with_server(() => {
    _ = (add_city("LON"), add_city("SYD"))
    (crate_id, ids) = (add_crate(3, "LON"), [5, 6, 7].map(day => book(3, "LON", "SYD", day)))
    statuses = tasks.map_index(3, i => assign(ids[i], crate_id).status())
    expect statuses.sorted() == [200, 409, 409]
    expect ids.count(id => has_crate(id)) == 1
  })
}

test "a changed booking keeps its crate only if that still suits it" {
  with_server(() => {
    (agent, _) = (add_city("LON"), add_city("SYD"))
    (crate_id, out, back) =
      (add_crate(3, "LON"), book(2, "LON", "SYD", 5), book(2, "SYD", "LON", 9))
    _ = (assign(out, crate_id), assign(back, crate_id))
    expect agent.patch("/bookings/{out}", `{"size":3}`).status() == 403
    expect admin().patch("/bookings/{out}", `{"departs_at":"2027-01-01T00:00:00Z"}`).status() == 400
    expect admin().patch("/bookings/{out}", `{"size":3}`).int_at("released.size") == 0

    sooner = `{"departs_at":"2027-03-07T11:00:00Z"}`
    expect admin().patch("/bookings/{back}", sooner).int_at("released.0.journey_id") == back
    expect admin().patch("/bookings/{out}", `{"size":4}`).int_at("released.0.journey_id") == out
    expect not has_crate(out) and not has_crate(back)
  })
}
