import keys
import tasks
import server/scenarios { move_clock }
import ../scenes {
  add_city, add_crate, admin, assign, book, care, get_plan, has_crate, march, open_lane,
  record_arrival, record_cancellation, record_delay, record_departure, refusal, set_lane, ship,
  skip_to, with_server,
}

with scenarios, Keys, keys.KeyChecks = scenes.fake_keys()

test "nested crates pay for the outermost, and each travels and arrives in its own right" {
  with_server(() => {
    (sydney, london) = open_lane()
    for size in [5, 3, 1, 2] { _ = add_crate(size, "SYD") }
    id = ship([[1, 2, 3], [4]]).int_at("id")
    shown = london.get("/shipments/{id}")
    expect shown.json_at("nests") == "[[1,2,3],[4]]" and shown.int_at("freight_cents") == 35_000
    expect shown.text_at("arrives_at") == "2027-03-04T12:00:00.000Z"

    expect refusal(record_departure(sydney, id, [1, 4])) == "wrong_crates"
    expect record_departure(sydney, id, [4, 3, 2, 1]).status() == 200
    expect admin().get("/crates?city=SYD").int_at("items.size") == 0
    expect admin().get("/crates/3").int_at("journey_id") == id
    expect admin().get("/shipments?status=underway&city=LON").int_at("items.size") == 1

    skip_to(4)
    expect record_arrival(london, id).status() == 200
    expect admin().get("/crates?city=LON&condition=dirty").int_at("items.size") == 4
    expect admin().get("/bookings/{id}").status() == 404 and assign(id, 1).status() == 404
  })
}

test "a crate is shipped once, from where it is, and only inside a larger one" {
  with_server(() => {
    (sydney, _) = open_lane()
    _ = (add_crate(3, "SYD"), add_crate(3, "SYD"), add_crate(4, "SYD"), add_crate(1, "LON"))
    expect sydney.post("/shipments", "\{\}").status() == 403
    expect refusal(ship([[1, 2]])) == "does_not_nest" and refusal(ship([[1, 3]])) == "does_not_nest"
    expect refusal(ship([[1, 4]])) == "elsewhere"
    expect ship([[3, 1], [1]]).status() == 400 and ship([[99]]).status() == 400
    expect ship([]).status() == 400 and ship([[]]).status() == 400
    expect ship([[1]]).status() == 201 and refusal(ship([[3, 1]])) == "elsewhere"
    expect admin().delete("/lanes/SYD/LON").status() == 204 and ship([[2]]).status() == 400
    expect admin().get("/shipments").int_at("items.size") == 1
  })
}

test "a damaged crate drops out of its nest, and an empty shipment is canceled" {
  with_server(() => {
    (sydney, _) = open_lane()
    (outer, inner, onward) = (add_crate(5, "SYD"), add_crate(2, "SYD"), book(5, "LON", "SYD", 9))
    id = ship([[outer, inner]]).int_at("id")
    _ = assign(onward, outer)
    expect care(sydney, outer, "damage").int_at("released.size") == 2 and not has_crate(onward)
    shown = admin().get("/shipments/{id}")
    expect shown.json_at("nests") == "[[{inner}]]" and shown.int_at("freight_cents") == 10_000

    _ = care(sydney, inner, "damage")
    expect admin().get("/shipments/{id}").text_at("status") == "canceled"
  })
}

test "a shipment that would leave its city short is refused, when it's planned and as it leaves" {
  with_server(() => {
    (sydney, _) = open_lane()
    (large, small) = (add_crate(4, "SYD"), add_crate(2, "SYD"))
    _ = book(3, "SYD", "LON", 20)
    expect refusal(ship([[large, small]])) == "shortage"
    id = ship([[small]]).int_at("id")

    _ = book(1, "SYD", "LON", 25)
    expect refusal(record_departure(sydney, id, [small])) == "shortage"
    _ = add_crate(1, "SYD")
    expect record_departure(sydney, id, [small]).status() == 200
  })
}

test "a dirty crate stands in for a shipped one if there's time to clean it" {
  with_server(() => {
    (sydney, _) = open_lane()
    (clean, _) = (add_crate(3, "SYD"), book(3, "SYD", "LON", 2))
    _ = sydney.post("/crates", `{"size":3,"city":"SYD","is_clean":false}`)
    soon = book(3, "SYD", "LON", 1)
    expect refusal(ship([[clean]])) == "shortage"
    _ = record_cancellation(admin(), soon)
    expect record_departure(sydney, ship([[clean]]).int_at("id"), [clean]).status() == 200
  })
}

test "shipments that are planned at once can't together take a crate that's needed" {
  with_server(() => {
    _ = (open_lane(), book(3, "SYD", "LON", 20))
    crate_ids = [3, 3, 3].map(size => add_crate(size, "SYD"))
    statuses = tasks.map_index(3, i => ship([[crate_ids[i]]]).status())
    expect statuses.sorted() == [201, 201, 409]
  })
}

// Sydney has a booking on the 20th, and ships its one crate to London because Oslo is to send it
// another.
data Relay { sydney_crate: Int, oslo_crate: Int, inbound: Int, booking_id: Int }

fn open_relay() -> Relay {
  _ = (open_lane(), add_city("OSL"), set_lane("OSL", "SYD"))
  (sydney_crate, oslo_crate) = (add_crate(3, "SYD"), add_crate(3, "OSL"))
  inbound = ship([[oslo_crate]], "OSL", "SYD").int_at("id")
  Relay { sydney_crate, oslo_crate, inbound, booking_id: book(3, "SYD", "LON", 20) }
}

fn blocked_ids() -> List<Int> {
  get_plan().blocked_shipments.map(blocked => blocked.shipment_id)
}

test "a crate whose own shipment is blocked doesn't stand in, even if it has been assigned" {
  is_assigned = each(false, true)
  with_server(() => {
    Relay { sydney_crate, oslo_crate, inbound, booking_id } = open_relay()
    if is_assigned { expect assign(booking_id, oslo_crate).status() == 200 }
    outbound = ship([[sydney_crate]]).int_at("id")
    expect blocked_ids() == []

    _ = book(3, "OSL", "LON", 20)
    expect refusal(record_departure(admin(), outbound, [sydney_crate])) == "shortage"
    expect refusal(record_departure(admin(), inbound, [oslo_crate])) == "shortage"
    expect blocked_ids() == [inbound, outbound]

    _ = record_cancellation(admin(), outbound)
    expect refusal(ship([[sydney_crate]])) == "shortage"
  })
}

test "a shipment waits for the one that brings its stand-in, which could yet be blocked" {
  is_assigned = each(false, true)
  with_server(() => {
    Relay { sydney_crate, oslo_crate, inbound, booking_id } = open_relay()
    if is_assigned { expect assign(booking_id, oslo_crate).status() == 200 }
    expect refusal(ship([[sydney_crate]], departs_on: 1)) == "shortage"
    outbound = ship([[sydney_crate]]).int_at("id")
    expect refusal(record_departure(admin(), outbound, [sydney_crate])) == "shortage"
    expect record_departure(admin(), inbound, [oslo_crate]).status() == 200
    expect record_departure(admin(), outbound, [sydney_crate]).status() == 200
  })
}

// Sydney has one crate, and a booking on the 7th. A second crate is assigned to an animal that's to
// leave New York on the 2nd, and be in Sydney on the 3rd.
data Awaited { own_crate: Int, late_crate: Int, inbound: Int, booking_id: Int }

fn await_a_crate(is_assigned: Bool) -> Awaited {
  _ = (open_lane(), add_city("NYC"))
  (own_crate, late_crate) = (add_crate(3, "SYD"), add_crate(3, "NYC"))
  (inbound, booking_id) = (book(3, "NYC", "SYD", 2), book(3, "SYD", "NYC", 7))
  expect assign(inbound, late_crate).status() == 200
  if is_assigned { expect assign(booking_id, late_crate).status() == 200 }
  Awaited { own_crate, late_crate, inbound, booking_id }
}

test "a crate that's 25 hours late doesn't stand in, until its delay is recorded" {
  is_assigned = each(false, true)
  with_server(() => {
    Awaited { own_crate, late_crate, inbound, booking_id } = await_a_crate(is_assigned)
    expect record_departure(admin(), inbound, [late_crate]).status() == 200
    skip_to(4)
    move_clock(2h)
    expect refusal(ship([[own_crate]], departs_on: 5)) == "shortage"
    expect has_crate(booking_id) == is_assigned

    expect record_delay(admin(), inbound, march(5) + 1h).status() == 200
    expect ship([[own_crate]], departs_on: 5).status() == 201
  })
}

test "a shipment is blocked once the crate that it counted on has stalled, until that arrives" {
  is_assigned = each(false, true)
  with_server(() => {
    Awaited { own_crate, late_crate, inbound, booking_id } = await_a_crate(is_assigned)
    expect record_departure(admin(), inbound, [late_crate]).status() == 200
    skip_to(4)  // It's 23 hours late.
    id = ship([[own_crate]], departs_on: 5).int_at("id")
    expect blocked_ids() == []

    move_clock(2h)
    expect refusal(record_departure(admin(), id, [own_crate])) == "shortage"
    expect blocked_ids() == [id]
    expect assign(booking_id, late_crate).status() == 200 and blocked_ids() == [id]
    expect record_arrival(admin(), inbound).status() == 200
    expect record_departure(admin(), id, [own_crate]).status() == 200
  })
}

test "a crate whose animal is 25 hours late leaving doesn't stand in, until it leaves or is moved" {
  (is_assigned, leaves) = (each(false, true), each(false, true))
  with_server(() => {
    Awaited { own_crate, late_crate, inbound, .. } = await_a_crate(is_assigned)
    skip_to(3)
    move_clock(2h)
    expect refusal(ship([[own_crate]], departs_on: 5)) == "shortage"
    expect has_crate(inbound)

    news = if leaves {
      record_departure(admin(), inbound, [late_crate])
    } else {
      admin().patch("/bookings/{inbound}", scenes.booking_terms(3, "NYC", "SYD", 4))
    }

    expect news.status() == 200 and ship([[own_crate]], departs_on: 5).status() == 201
  })
}
