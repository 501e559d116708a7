import keys
import tasks
import server/scenarios { anonymous }
import ../scenes {
  add_city, add_crate, admin, assign, book, has_crate, nothing_sold, record_arrival,
  record_departure, set_city, time_at, with_lane_to_dublin, with_server,
}

with scenarios, Keys, keys.KeyChecks = scenes.fake_keys()

test "a city is added, and then replaced" {
  with_server(() => {
    expect set_city("LON", client: anonymous()).status() == 401
    expect set_city("LON").status() == 200
    expect set_city("LON", cleaning_hours: 6).status() == 200
    cities = admin().get("/cities")
    expect cities.int_at("items.size") == 1 and cities.int_at("items.0.cleaning_hours") == 6
  })
}

test "a city needs a proper code, time for cleaning, and an entry for each size" {
  with_server(() => {
    expect set_city("london").status() == 404
    expect set_city("LON", cleaning_hours: 0).status() == 400
    short = `{"name":"London","cleaning_hours":24,"crate_cents":[100,200]}`
    expect admin().put("/cities/LON", short).status() == 400
  })
}

test "a size that a city doesn't sell is null" {
  with_server(() => {
    prices = "[100,null,300,null,null,null]"
    terms = `{"name":"Oslo","cleaning_hours":24,"crate_cents":` + prices + "}"
    expect admin().put("/cities/OSL", terms).status() == 200
    expect admin().get("/cities").json_at("items.0.crate_cents") == prices
  })
}

test "slower cleaning releases a booking that it leaves no time for" {
  with_server(() => {
    _ = (add_city("LON"), add_city("SYD"))
    (crate_id, out, back) =
      (add_crate(3, "LON"), book(3, "LON", "SYD", 2), book(3, "SYD", "LON", 4))
    _ = (assign(out, crate_id), assign(back, crate_id))
    expect set_city("LON", cleaning_hours: 25).int_at("released.size") == 0
    expect set_city("SYD", cleaning_hours: 25).int_at("released.0.journey_id") == back
  })
}

test "an assignment that races with slower cleaning is refused or released" {
  with_server(() => {
    _ = (add_city("LON"), add_city("SYD"))
    (crate_id, out, back) =
      (add_crate(3, "LON"), book(3, "LON", "SYD", 2), book(3, "SYD", "LON", 4))
    _ = assign(out, crate_id)
    replies = simulate(only: [], () => tasks.map_index(2, i => {
      if i == 0 { assign(back, crate_id) } else { set_city("SYD", cleaning_hours: 25) }
    }))

    expect (replies[0].status(), replies[1].int_at("released.size")) is (200, 1) | (409, 0)
    expect has_crate(out) and not has_crate(back)
  })
}

test "a new time for cleaning applies only to the crates that arrive afterward" {
  with_lane_to_dublin(() => {
    for id in [1, 2] {
      expect assign(book(3, "LON", "DUB", 2), add_crate(3, "LON")).status() == 200
      expect record_departure(admin(), id, [id]).status() == 200
    }

    expect record_arrival(admin(), 1).status() == 200
    expect set_city("DUB", nothing_sold, cleaning_hours: 6).status() == 200
    expect record_arrival(admin(), 2).status() == 200
    for (id, cleaning) in [(1, 24h), (2, 6h)] {
      arrived_at = time_at(admin().get("/bookings/{id}"), "arrives_at")
      expect time_at(admin().get("/crates/{id}"), "ready_at") == arrived_at + cleaning
    }
  })
}
