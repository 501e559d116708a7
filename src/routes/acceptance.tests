import keys
import tasks
import server/scenarios { Reply, becomes_true }
import server/test_db
import ../core/plan { Plan }
import ../scenes {
  accept, add_city, add_crate, admin, assign, book, book_at, care, get_plan, has_crate, hour,
  just_miss, march, record_cancellation, record_delay, record_departure, set_freight, ship, skip_to,
  stored, with_cities, with_lane_to_dublin, with_token,
}
import ../store/checks

with scenarios, Keys, keys.KeyChecks = scenes.fake_keys()

// Gives London one crate, and bookings to Sydney on these days.
fn one_crate_for(days: [Int]) -> List<Int> {
  expect add_crate(3, "LON") == 1
  days.map(day => book(3, "LON", "SYD", day))
}

// Posts a body that has to save nothing. Returns the reply's status, code and field.
fn refused_body(body: Str) -> Text {
  before = stored()
  reply = admin().post("/plan/acceptance", body)
  expect stored() == before
  code = if reply.contains(`"code"`) { " {reply.text_at("code")}" } else { "" }
  "{reply.status()}{code} at {reply.text_at("field")}"
}

fn refused(plan: Plan) -> Text { refused_body(json.encode(plan)) }

test "one crate goes round for three bookings, and once that's accepted there's nothing to plan" {
  with_cities(() => {
    ids = one_crate_for([2, 12, 22])
    plan = get_plan()
    expect plan.assignments.map(it => (Int(it.step), it.booking_id))
      == [(1, ids[0]), (3, ids[1]), (5, ids[2])]
    expect plan.shipments.map(it => (Int(it.step), it.shipment.departs_at))
      == [(2, march(6)), (4, march(16))]
    expect plan.shipments.map(it => it.waits_for) == [[ids[0]], [ids[1]]]
    expect plan.purchases == []
      and (plan.total_cents, plan.cents_without_shipping) == (10_000, 28_000)

    expect accept(plan).body == `{"shipment_ids":[4,5],"released":[]}`
    expect get_plan() == Plan {}
    expect admin().get("/crates/1").json_at("promised_to") == "[1,4,2,5,3]"
  })
}

test "a crate is shipped back only if there's time, and it's cheaper than buying" {
  (sooner, freight) = each((0h, 5_000), (1h, 5_000), (0h, 14_000))
  with_cities(() => {
    second = one_crate_for([2, 9])[1]
    _ = admin()
      .patch("/bookings/{second}", json.object().put("departs_at", march(9) - sooner).finish())
    set_freight(freight)
    plan = get_plan()
    if (sooner, freight) == (0h, 5_000) {
      expect plan.shipments.map(it => it.shipment.departs_at) == [march(4)]
        and plan.total_cents == 5_000
    } else {
      expect plan.shipments == [] and plan.total_cents == 14_000
      expect plan.purchases.map(it => it.booking_ids) == [[second]]
    }
  })
}

test "two crates that animals bring go back as one nest" {
  with_cities(() => {
    _ = (add_crate(4, "LON"), add_crate(2, "LON"))
    ids = [(4, 2), (2, 3), (4, 14), (2, 14)].map(((size, day)) => book(size, "LON", "SYD", day))
    plan = get_plan()
    [proposal] = plan.shipments else panic("there's one shipment")
    expect proposal.shipment.nests == [[1, 2]] and proposal.shipment.departs_at == march(8)
    expect proposal.waits_for == ids[..2]
    expect (plan.total_cents, plan.cents_without_shipping) == (6_000, 29_000)
    expect accept(plan).status() == 200
  })
}

test "a crate isn't shipped back from a city that needs it" {
  with_cities(() => {
    (ids, sydney) = (one_crate_for([2, 12]), book(3, "SYD", "NYC", 10))
    plan = get_plan()
    expect plan.assignments.map(it => it.booking_id) == [ids[0], sydney]
    expect plan.shipments == [] and plan.unserved == [] and plan.total_cents == 14_000
    expect plan.purchases.map(it => it.booking_ids) == [[ids[1]]]
  })
}

type Change = sydney_books | colleague_assigns | dearer | cheaper | unrelated

test "a plan is refused whole if a change breaks one of its steps, and otherwise accepted" {
  change = each(Change.all)
  with_cities(() => {
    ids = one_crate_for([2, 12, 22])
    plan = get_plan()
    match change {
      :sydney_books => {
        _ = book(3, "SYD", "NYC", 10)
        expect refused(plan) == "409 shortage at shipments[0]"
      }
      :colleague_assigns => {
        _ = assign(ids[2], add_crate(3, "LON"))
        expect refused(plan) == "409 already_assigned at assignments[2]"
      }
      :dearer => {
        set_freight(5_001)
        expect refused(plan) == "409 price_changed at shipments[0]"
      }
      :cheaper => {
        set_freight(4_999)
        id = accept(plan).int_at("shipment_ids.0")
        expect admin().get("/shipments/{id}").int_at("freight_cents") == 4_999
      }
      :unrelated => {
        _ = (book(4, "SYD", "NYC", 10), add_crate(3, "LON"))
        expect accept(plan).status() == 200
      }
    }
  })
}

test "entries may be struck out, and of two coordinators who post a plan at once, one succeeds" {
  with_cities(() => {
    ids = one_crate_for([2, 12, 22])
    plan = get_plan()
    expect add_city("OSL").post("/plan/acceptance", json.encode(plan)).status() == 403
    expect refused(Plan { ..plan, assignments: plan.assignments[1..] })
      == "409 elsewhere at shipments[0]"
    expect accept(Plan {
      ..plan,
      shipments: plan.shipments[..1],
      assignments: plan.assignments[..2],
    }).status() == 200

    next = get_plan()
    expect next.shipments.map(it => it.shipment.departs_at) == [march(16)]
    expect next.assignments.map(it => it.booking_id) == [ids[2]] and next.total_cents == 5_000

    id = admin().post("/accounts", `{"name":"Eve","role":"coordinator"}`).int_at("id")
    clients = [
      admin(),
      with_token("Eve", admin().post("/accounts/{id}/token", "").text_at("token")),
    ]
    statuses =
      tasks.map_index(2, i => clients[i].post("/plan/acceptance", json.encode(next)).status())
    expect statuses.sorted() == [200, 409] and admin().get("/shipments").int_at("items.size") == 2
  })
}

test "a delay undoes the rest of an accepted plan, and the next one ships the crate back later" {
  with_cities(() => {
    ids = one_crate_for([2, 12, 22])
    expect accept(get_plan()).status() == 200
    skip_to(2)
    expect record_departure(admin(), ids[0], [1]).status() == 200
    _ = record_delay(admin(), ids[0], march(7))
    expect not has_crate(ids[1]) and not has_crate(ids[2])
    expect admin().get("/shipments?status=canceled").int_at("items.size") == 2

    plan = get_plan()
    expect plan.purchases.map(it => it.booking_ids) == [[ids[1]]] and plan.total_cents == 19_000
    expect plan.shipments.map(it => it.waits_for) == [[ids[0]]]
    expect plan.assignments.map(it => it.booking_id) == [ids[2]]
  })
}

test "accepting a plan makes its cancellations, and buys nothing" {
  with_cities(() => {
    id = ship([[add_crate(3, "SYD")]], departs_on: 5).int_at("id")
    (london, sydney) = (book(3, "LON", "NYC", 14), book(3, "SYD", "NYC", 10))
    expect accept(get_plan()).body
      == `{"shipment_ids":[],"released":[{"crate_id":1,"journey_id":1}]}`
    expect admin().get("/shipments/{id}").text_at("status") == "canceled"
    expect has_crate(sydney) and admin().get("/stock").int_at("total") == 1

    next = get_plan()
    expect next.purchases.map(it => it.city) == ["LON"]
    expect next
      == Plan { purchases: next.purchases, total_cents: 14_000, cents_without_shipping: 14_000 }
    _ = add_crate(3, "LON")
    expect accept(get_plan()).status() == 200 and has_crate(london) and get_plan() == Plan {}
  })
}

test "lists may be left out and steps may have gaps, but no step may be missing or repeated" {
  with_cities(() => {
    _ = one_crate_for([2, 12, 22])
    body = admin().get("/plan").body
    expect refused_body(body.replace(`"step":3,`, "")) == "400 at assignments[1].step"
    expect refused_body(body.replace(`"step":4,`, "")) == "400 at shipments[1].step"
    expect refused_body(body.replace(`"step":3`, `"step":2`)) == "400 at assignments[1].step"
    expect refused_body(body.replace("assignments", "asignments"))
      == "400 unknown_name at asignments"
    expect admin().post("/plan/acceptance", `{"total_cents":"?","purchases":[7]}`).body
      == `{"shipment_ids":[],"released":[]}`

    var plan = get_plan()
    plan.assignments[2].step = 50
    plan.shipments.reverse()
    expect accept(plan).json_at("shipment_ids") == "[4,5]"
    expect admin().get("/crates/1").json_at("promised_to") == "[1,4,2,5,3]"
    expect refused(plan) == "409 already_assigned at assignments[0]"
  })
}

test "steps count from 1, and an acceptance may cancel a booking" {
  with_lane_to_dublin(() => {
    _ = (add_crate(3, "LON"), book_at(3, "LON", "DUB", hour(48)))
    body = `{"assignments":[{"step":1,"booking_id":1,"crate_id":1}]}`
    expect refused_body(body.replace(`"step":1`, `"step":0`)) == "400 at assignments[0].step"
    expect admin().post("/plan/acceptance", body).status() == 200

    canceled = admin().post("/plan/acceptance", `{"cancellations":[1]}`)
    expect canceled.status() == 200
    expect canceled.body == `{"shipment_ids":[],"released":[{"crate_id":1,"journey_id":1}]}`
    expect admin().get("/bookings/1").text_at("status") == "canceled"
  })
}

test "an entry is refused as its single call would be, and earlier cancellations are undone" {
  with_cities(() => {
    ids = one_crate_for([2, 12, 22])
    plan = get_plan()
    id = ship([[add_crate(1, "SYD")]]).int_at("id")
    expect refused(Plan { cancellations: [id, 99] }) == "404 at cancellations[1]"
    expect refused(Plan { cancellations: [id, id] }) == "409 not_planned at cancellations[1]"

    var edited = Plan { ..plan, cancellations: [id] }
    edited.assignments[2].crate_id = 2
    expect refused(edited) == "409 too_small at assignments[2]"
    edited.assignments[2].crate_id = 99
    expect refused(edited) == "400 at assignments[2].crate_id"
    edited.assignments[2].booking_id = id
    expect refused(edited) == "404 at assignments[2]"
    edited.shipments[1].shipment.nests = [[2, 1]]
    expect refused(edited) == "409 does_not_nest at shipments[1]"
    edited.shipments[1].shipment.nests = [[1], [1]]
    expect refused(edited) == "400 at shipments[1].shipment.nests"
    edited.shipments[0].shipment.departs_at = march(3)
    expect refused(edited) == "409 not_ready at shipments[0]"
    edited.shipments[0].shipment.departs_at = march(0)
    expect refused(edited) == "400 at shipments[0].shipment.departs_at"

    _ = record_cancellation(admin(), ids[1])
    expect refused(plan) == "409 not_planned at assignments[1]"
    _ = admin().delete("/lanes/SYD/LON")
    expect refused(plan) == "400 at shipments[0].shipment.destination"
    _ = care(admin(), 1, "retirement")
    expect refused(plan) == "409 retired at assignments[0]"
  })
}

test "a shipment has to leave nobody short at its own step, and once all the steps are done" {
  with_cities(() => {
    for size in [3, 3, 1] { _ = add_crate(size, "SYD") }
    (small, _, _) = (book(1, "SYD", "NYC", 9), book(3, "SYD", "NYC", 10), book(3, "LON", "NYC", 14))
    var plan = get_plan()
    plan.assignments.retain(it => it.booking_id == small)
    plan.assignments[0].crate_id = 1
    expect plan.shipments.map(it => it.shipment.nests) == [[[2]]]
    expect refused(plan) == "409 shortage at shipments[0]"

    // Single calls would allow it this way round, and leave the shipment blocked.
    plan.assignments[0].step = 9
    expect refused(plan) == "409 shortage at shipments[0]"
    expect accept(Plan { shipments: plan.shipments }).status() == 200
  })
}

test "a shipment isn't excused by a later step that would bring its city a crate" {
  with_cities(() => {
    _ = (add_crate(3, "SYD"), book(3, "LON", "NYC", 14))
    var plan = get_plan()
    (crate_id, inbound, _) =
      (add_crate(3, "NYC"), book(3, "NYC", "SYD", 2), book(3, "SYD", "NYC", 20))
    plan.assignments[0].booking_id = inbound
    plan.assignments[0].crate_id = crate_id
    expect refused(plan) == "409 shortage at shipments[0]"
    plan.shipments[0].step = 3
    expect accept(plan).status() == 200
  })
}

test "a booking isn't already assigned if the clock has just broken its promise" {
  with_cities(() => {
    (out, back) = (one_crate_for([2])[0], book(3, "SYD", "LON", 4))
    _ = (assign(out, 1), assign(back, 1), record_departure(admin(), out, [1]), add_crate(3, "SYD"))
    just_miss(march(3))
    expect admin().get("/bookings/{back}").int_at("crate_id") == 1
    expect accept(get_plan()).body
      == `{"shipment_ids":[],"released":[{"crate_id":1,"journey_id":2}]}`
    expect admin().get("/bookings/{back}").int_at("crate_id") == 2
  })
}

test "a plan is accepted whole or not at all, while a colleague gives its crate to another booking" {
  with_cities(() => {
    ids = one_crate_for([2, 12, 22])
    (plan, other) = (get_plan(), book(3, "LON", "NYC", 3))
    statuses = tasks.map_index(2, i => if i == 0 {
      accept(plan).status()
    } else {
      assign(other, 1).status()
    })

    expect statuses.sorted() == [200, 409]
    expect ids.all(id => has_crate(id) == (statuses[0] == 200))
    expect admin().get("/shipments").int_at("items.size") == if statuses[0] == 200 { 2 } else { 0 }
  })
}

test "a plan of many steps is accepted once, while others post it too or register a crate" {
  with_cities(() => {
    _ = one_crate_for(List.filled_by(checks.many, i => 2 + 10 * i))
    plan = get_plan()
    statuses = tasks.map_index(3, i => if i < 2 {
      accept(plan).status()
    } else {
      admin().post("/crates", `{"size":3,"city":"NYC","is_clean":true}`).status()
    })

    expect statuses.sorted() == [200, 201, 409] and get_plan() == Plan {}
    expect test_db.rows("select id from journey").size == 2 * checks.many - 1
  })
}

test "a plan is accepted whole, and once, even if the server crashes or a reply is lost" {
  set_time_limit(10m)
  with_cities(() => {
    _ = one_crate_for([2, 12])
    (body, client) = (admin().get("/plan").body, admin().with_header("idempotency-key", "k"))
    _ = simulate(only: [:lost_reply, :crash], () => client.post("/plan/acceptance", body))
    expect test_db.rows("select id from leg").size is 0 | 3

    expect becomes_true(1m, () => client.post("/plan/acceptance", body).end is :status(200))
    expect test_db.rows("select id from leg").size == 3
    expect test_db.rows("select id from journey where kind = 'shipment'").size == 1
  })
}
