import keys
import tasks
import server/scenarios
import ../scenes {
  add_city, add_crate, admin, assign, book, book_at, care, has_crate, hour, just_miss, march,
  move_clock_to, record_arrival, record_cancellation, record_delay, record_departure, refusal, ship,
  skip_to, time_at, with_dublin, with_lane_to_dublin, with_server,
}

with scenarios, Keys, keys.KeyChecks = scenes.fake_keys()

test "a crate goes out with one animal, is cleaned, and comes back with another" {
  with_server(() => {
    (london, sydney) = (add_city("LON"), add_city("SYD"))
    (crate_id, out, back) =
      (add_crate(3, "LON"), book(3, "LON", "SYD", 2), book(2, "SYD", "LON", 6))
    expect refusal(record_departure(london, out, [crate_id])) == "no_crate"
    _ = (assign(out, crate_id), assign(back, crate_id))
    expect refusal(record_departure(sydney, back, [crate_id])) == "earlier_journey"
    expect refusal(record_departure(london, out, [crate_id + 1])) == "wrong_crates"
    expect refusal(record_arrival(sydney, out)) == "not_underway"

    skip_to(2)
    expect record_departure(london, out, [crate_id]).status() == 200
    traveling = admin().get("/crates/{crate_id}")
    expect traveling.int_at("journey_id") == out and not traveling.contains("city")

    skip_to(3)
    expect record_arrival(sydney, out).int_at("released.size") == 0
    expect admin().get("/crates/{crate_id}").text_at("city") == "SYD"
    expect refusal(record_departure(sydney, back, [crate_id])) == "dirty"

    // Recording the cleaning early doesn't shorten the time for it.
    expect care(sydney, crate_id, "cleaning").status() == 200
    expect refusal(record_departure(sydney, back, [crate_id])) == "not_ready"
    skip_to(6)
    expect record_departure(sydney, back, [crate_id]).status() == 200
  })
}

test "only the agent at that end records a departure, a delay or an arrival" {
  with_server(() => {
    (london, sydney) = (add_city("LON"), add_city("SYD"))
    (crate_id, id) = (add_crate(3, "LON"), book(3, "LON", "SYD", 2))
    _ = assign(id, crate_id)
    expect record_departure(sydney, id, [crate_id]).status() == 403
    expect record_departure(london, id, [crate_id]).status() == 200
    expect record_delay(london, id, march(9)).status() == 403
    expect care(sydney, crate_id, "damage").status() == 403
    expect record_arrival(london, id).status() == 403
    expect record_arrival(sydney, id).status() == 200
  })
}

test "a late departure or a delay releases a booking that it leaves no time for" {
  with_server(() => {
    (london, sydney) = (add_city("LON"), add_city("SYD"))
    (crate_id, out) = (add_crate(3, "LON"), book(3, "LON", "SYD", 2))
    (soon, later) = (book(3, "SYD", "LON", 4), book(3, "SYD", "LON", 9))
    _ = (assign(out, crate_id), assign(soon, crate_id))
    skip_to(3)
    expect record_departure(london, out, [crate_id]).status() == 200
    expect not has_crate(soon) and assign(later, crate_id).status() == 200

    in_time = record_delay(sydney, out, march(8))
    expect in_time.int_at("released.size") == 0
    too_late = record_delay(sydney, out, march(8) + 1s)
    expect too_late.int_at("released.0.journey_id") == later and not has_crate(later)
  })
}

test "a departure that's a second late lists what it releases, unless the minute's check already has" {
  (is_shipment, is_checked) = (each(false, true), each(false, true))
  with_dublin(() => {
    (crate_id, out) = (add_crate(3, "LON"), book(3, "LON", "DUB", 2))
    _ = assign(out, crate_id)
    if is_shipment {
      expect ship([[crate_id]], "DUB", "LON", 4).status() == 201
    } else {
      expect assign(book(3, "DUB", "LON", 4), crate_id).status() == 200
    }

    just_miss(march(2))
    if is_checked { scenarios.wait(1m) }
    expect record_departure(admin(), out, [crate_id]).json_at("released")
      == if is_checked { "[]" } else { `[{"crate_id":1,"journey_id":2}]` }
  })
}

test "a departure or an arrival that's sent several times at once is recorded once" {
  with_server(() => {
    (london, sydney) = (add_city("LON"), add_city("SYD"))
    (crate_id, id) = (add_crate(3, "LON"), book(3, "LON", "SYD", 2))
    _ = assign(id, crate_id)
    departures = tasks.map_index(3, _ => record_departure(london, id, [crate_id]).status())
    arrivals = tasks.map_index(3, _ => record_arrival(sydney, id).status())
    expect departures.sorted() == [200, 409, 409] and arrivals.sorted() == [200, 409, 409]
    expect admin().get("/crates/{crate_id}/events").int_at("items.size") == 4
  })
}

test "a cancellation frees the crate, unless it has left" {
  with_server(() => {
    (london, _) = (add_city("LON"), add_city("SYD"))
    (crate_id, out, back) =
      (add_crate(3, "LON"), book(3, "LON", "SYD", 2), book(3, "SYD", "LON", 6))
    _ = (assign(out, crate_id), assign(back, crate_id))
    expect record_cancellation(london, out).status() == 403
    expect record_cancellation(admin(), out).int_at("released.size") == 2
    expect refusal(assign(out, crate_id)) == "not_planned"

    next = book(3, "LON", "SYD", 2)
    _ = (assign(next, crate_id), record_departure(london, next, [crate_id]))
    expect refusal(record_cancellation(admin(), next)) == "not_planned"
    expect refusal(admin().delete("/bookings/{next}/crate")) == "not_planned"
  })
}

test "a late departure makes the expected arrival as much later, and an early one leaves it alone" {
  (leaves, arrives) = each((40, 72), (53, 77))
  with_lane_to_dublin(() => {
    (crate_id, id) = (add_crate(3, "LON"), book_at(3, "LON", "DUB", hour(48)))
    expect assign(id, crate_id).status() == 200
    move_clock_to(hour(leaves))
    expect record_departure(admin(), id, [crate_id]).status() == 200

    // The call took a few milliseconds to reach the server.
    shown = admin().get("/bookings/{id}")
    expect time_at(shown, "departs_at").round_down(1s) == hour(leaves)
    expect time_at(shown, "arrives_at").round_down(1s) == hour(arrives)
  })
}
