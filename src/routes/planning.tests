import keys
import server/scenarios { Reply }
import ../core/plan { Plan, Purchase }
import ../core/projection { Day }
import ../core/steps { Assignment }
import ../core/timetable { Blocked }
import ../scenes {
  Prices, accept, add_city, add_crate, admin, assign, book, book_at, care, follow_plan, get_plan,
  hour, just_miss, london_prices, march, move_clock_to, nothing_sold, open_lane, record_arrival,
  record_delay, record_departure, set_city, set_lane, ship, ship_at, skip_to, with_cities,
  with_dublin, with_lane_to_dublin, with_server,
}

with scenarios, Keys, keys.KeyChecks = scenes.fake_keys()

// Each assignment's booking and crate.
fn Plan.assigned(self) -> List<(Int, Int)> { @assignments.map(it => (it.booking_id, it.crate_id)) }

test "the projection has a traveling crate arrive, and shows who is short" {
  with_server(() => {
    (london, _) = (add_city("LON"), add_city("SYD"))
    (crate_id, out, large) =
      (add_crate(3, "LON"), book(3, "LON", "SYD", 2), book(4, "SYD", "LON", 4))
    _ = (assign(out, crate_id), record_departure(london, out, [crate_id]))

    sydney = london.get("/projection?city=SYD&days=4")
    expect sydney.int_at("items.size") == 1 and sydney.int_at("items.0.days.size") == 4
    expect sydney.json_at("items.0.days.1.crates") == "[0,0,0,0,0,0]"
    expect sydney.json_at("items.0.days.2")
      == `{"date":"2027-03-03","crates":[0,0,1,0,0,0],"ready":[0,0,0,0,0,0],"short":[]}`
    expect sydney.json_at("items.0.days.3.short") == "[{large}]"
    expect london.get("/projection").int_at("items.1.days.size") == 30
    expect london.get("/projection?days=0").status() == 400
  })
}

test "a booking depends on its crate until that has arrived" {
  with_server(() => {
    (london, sydney) = (add_city("LON"), add_city("SYD"))
    (crate_id, out, back) =
      (add_crate(3, "LON"), book(3, "LON", "SYD", 2), book(3, "SYD", "LON", 6))
    _ = assign(out, crate_id)
    expected = sydney.get("/dependencies")
    expect expected.int_at("items.size") == 1 and expected.int_at("items.0.booking_id") == back
    expect expected.json_at("items.0.is_assigned") == "false"
      and not expected.contains("traveling_on")

    _ = (assign(back, crate_id), record_departure(london, out, [crate_id]))
    assigned = sydney.get("/dependencies")
    expect assigned.json_at("items.0.is_assigned") == "true"
    expect assigned.int_at("items.0.traveling_on") == out
      and assigned.int_at("items.0.waits_for") == out
    expect assigned.int_at("items.0.spare_hours") == 48

    _ = record_arrival(sydney, out)
    expect sydney.get("/dependencies").int_at("items.size") == 0
  })
}

test "a booking's spare hours allow for a tight connection earlier in its crate's travels" {
  with_server(() => {
    _ = (add_city("LON"), add_city("SYD"), add_city("OSL"))
    _ = set_lane("SYD", "OSL")
    (crate_id, out, last) =
      (add_crate(3, "LON"), book(3, "LON", "SYD", 2), book(3, "OSL", "LON", 20))
    _ = (assign(out, crate_id), ship([[crate_id]], "SYD", "OSL", 4), assign(last, crate_id))
    _ = record_departure(admin(), out, [crate_id])
    listed = admin().get("/dependencies")
    expect listed.int_at("items.0.booking_id") == last and listed.int_at("items.0.spare_hours") == 0

    expect record_delay(admin(), out, march(3) + 1h).int_at("released.1.journey_id") == last
  })
}

test "a plan can be followed as it's written, until the animals leave" {
  with_server(() => {
    (sydney, london) = open_lane()
    _ = (add_crate(2, "SYD"), add_crate(4, "SYD"))
    (small, large) = (book(2, "LON", "SYD", 10), book(4, "LON", "SYD", 11))
    expect london.get("/plan").status() == 403
    proposed = admin().get("/plan")
    expect proposed.int_at("total_cents") == 20_000
    expect proposed.int_at("cents_without_shipping") == 60_000

    id = admin().post("/shipments", proposed.json_at("shipments.0.shipment")).int_at("id")
    for i in 0..2 {
      made = "assignments.{i}"
      expect assign(proposed.int_at("{made}.booking_id"), proposed.int_at("{made}.crate_id"))
          .status()
        == 200
    }

    expect admin().get("/plan").body == json.encode(Plan {})
    expect london.get("/dependencies").int_at("items.1.waits_for") == id

    skip_to(6)
    expect record_departure(sydney, id, [1, 2]).status() == 200
    skip_to(8)
    _ = (record_arrival(london, id), care(london, 1, "cleaning"), care(london, 2, "cleaning"))
    skip_to(10)
    expect record_departure(london, small, [1]).status() == 200
    expect record_departure(london, large, [2]).status() == 200
  })
}

test "the plan warns of a shipment that a new booking has blocked, and says what to buy" {
  with_server(() => {
    _ = open_lane()
    id = ship([[add_crate(3, "SYD")]]).int_at("id")
    booking_id = book(3, "SYD", "LON", 9)
    proposed = admin().get("/plan")
    expect proposed.int_at("blocked_shipments.0.shipment_id") == id
    expect proposed.json_at("blocked_shipments.0.booking_ids") == "[{booking_id}]"
    expect proposed.text_at("purchases.0.city") == "SYD"
      and proposed.int_at("purchases.0.size") == 3
  })
}

test "the plan doesn't ship a crate back for the booking that keeps it from leaving" {
  with_server(() => {
    _ = (open_lane(), set_lane("LON", "SYD"))
    id = ship([[add_crate(3, "SYD")]]).int_at("id")
    booking_id = book(3, "SYD", "LON", 20)
    proposed = admin().get("/plan")
    expect proposed.int_at("blocked_shipments.0.shipment_id") == id
    expect proposed.json_at("shipments") == "[]" and proposed.json_at("assignments") == "[]"
    expect proposed.json_at("purchases.0.booking_ids") == "[{booking_id}]"
  })
}

test "once a plan's first purchase is registered, the next plan may need none of the others" {
  with_dublin(() => {
    expect set_city("DUB", london_prices).status() == 200
    _ = (add_crate(3, "LON"), book_at(3, "DUB", "LON", hour(24 * 300)))
    for week in 0..20 { _ = book_at(3, "LON", "DUB", hour(48 + 168 * week)) }
    expect get_plan().purchases.size == 19 and get_plan().total_cents == 266_000
    _ = add_crate(3, "LON")
    expect get_plan().purchases == [] and get_plan().total_cents == 12_600
  })
}

// ## Stalled crates

// Crate 1 has left London with an animal, and is overdue in Dublin. Booking 2 leaves from there 144
// hours after the current whole hour, which this returns.
fn lose_a_crate(overdue: Duration) -> Moment {
  out = book(3, "LON", "DUB", 2)
  _ = (assign(out, add_crate(3, "LON")), record_departure(admin(), out, [1]))
  start = march(3) + overdue
  just_miss(start)
  expect book_at(3, "DUB", "LON", start + 144h) == 2
  start
}

test "a crate that's long overdue gets no booking, and isn't projected" {
  with_dublin(() => {
    start = lose_a_crate(24h * 60)
    expect get_plan() == Plan { unserved: [2] }
    days = json.decode<List<Day>>(admin().get("/projection?city=DUB").json_at("items.0.days"))
    expect days.all(day => day.crates.sum() == 0 and day.ready.sum() == 0)
    expect days.flat_map(day => day.short) == [2]
    expect admin().get("/dependencies").json_at("items") == "[]"
    expect admin().get("/stock").int_at("total") == 1

    expect set_city("DUB", london_prices).status() == 200
    expect get_plan().purchases.map(it => (Int(it.cents), it.booking_ids)) == [(14_000, [2])]
    expect set_city("DUB", nothing_sold).status() == 200

    spare = add_crate(3, "LON")
    plan = get_plan()
    expect plan.shipments.map(it => it.shipment.departs_at) == [start + 84h]
    expect plan.assignments.map(it => (it.booking_id, it.crate_id)) == [(2, spare)]
    expect plan.total_cents == 700 and accept(plan).status() == 200
  })
}

test "a crate that's only 23 hours overdue still gets a booking" {
  with_dublin(() => {
    _ = lose_a_crate(23h)
    expect get_plan().assigned() == [(2, 1)] and get_plan().total_cents == 0
    expect admin().get("/dependencies").json_at("items.0.is_stalled") == "false"
  })
}

test "a stalled crate can still be assigned, and its booking says so until it gets a new time" {
  is_by_hand = each(true, false)
  with_dublin(() => {
    start = lose_a_crate(24h * 60)
    posted = Plan { assignments: [Assignment { step: 1, booking_id: 2, crate_id: 1 }] }
    _ = add_crate(3, "LON")
    expect (if is_by_hand { assign(2, 1) } else { accept(posted) }).status() == 200
    expect get_plan() == Plan {}
    stalled = admin().get("/dependencies")
    expect stalled.json_at("items.0.is_assigned") == "true"
    expect stalled.json_at("items.0.is_stalled") == "true"

    _ = record_delay(admin(), 1, start + 24h)
    found = admin().get("/dependencies")
    expect found.json_at("items.0.is_stalled") == "false"
    expect found.int_at("items.0.spare_hours") == 96
  })
}

// ## Slack

// Gives London a crate, and two bookings to Dublin for it.
fn add_two_moves(size: Int, first: Int, second: Int) {
  _ = add_crate(size, "LON")
  for at in [first, second] { _ = book_at(size, "LON", "DUB", hour(at)) }
}

fn Plan.dates(self) -> List<Moment> { @shipments.map(it => it.shipment.departs_at) }

test "a crate that an animal brings waits for half of its slack before it's shipped back" {
  (second, shipped) = each((144, 102), (145, 102), (132, 96), (216, 156))
  with_dublin(() => {
    add_two_moves(3, 48, second)
    expect get_plan().dates() == [hour(shipped)] and get_plan().total_cents == 700
  })
}

test "an arrival that's a few hours late undoes none of the plan" {
  with_dublin(() => {
    add_two_moves(3, 48, 144)
    expect accept(get_plan()).status() == 200
    expect admin().get("/dependencies").int_at("items.0.spare_hours") == 6
    just_miss(hour(48))
    expect record_departure(admin(), 1, [1]).json_at("released") == "[]"
    just_miss(hour(77))
    expect record_arrival(admin(), 1).json_at("released") == "[]"
    expect admin().get("/crates/1").json_at("promised_to") == "[3,2]"
  })
}

test "a nest shares the slack that its crates have together, and joins no sooner shipment" {
  size = each(2, 3)
  with_dublin(() => {
    add_two_moves(3, 48, 144)
    add_two_moves(size, 54, 480)
    plan = get_plan()
    if size == 2 {
      expect plan.dates() == [hour(105)] and plan.total_cents == 700
      expect plan.shipments[0].shipment.nests == [[1, 2]]
    } else {
      expect plan.dates() == [hour(102), hour(420)] and plan.total_cents == 1_400
    }
  })
}

// ## Shipments that can't leave

// As `with_cities`, but with dearer freight, and a lane back to Sydney.
fn with_lanes_both_ways(sydney_prices: Prices, scene: fn()) {
  with_cities(() => {
    expect set_city("SYD", sydney_prices).status() == 200
    freight = [8_000, 11_000, 16_000, 22_000, 30_000, 42_000]
    expect set_lane("SYD", "LON", 96, freight).status() == 204
    expect set_lane("LON", "SYD", 96, freight).status() == 204
    scene()
  })
}

test "the plan cancels a shipment that can't leave, and buys for the booking that waited for it" {
  with_lanes_both_ways(sydney_prices: nothing_sold, () => {
    crate_id = add_crate(3, "SYD")
    id = ship([[crate_id]], departs_on: 5).int_at("id")
    (london, sydney) = (book(3, "LON", "NYC", 14), book(3, "SYD", "NYC", 10))
    (plan, proposed) = (get_plan(), admin().get("/plan"))
    expect plan.assigned() == [(sydney, crate_id)]
    expect proposed.json_at("cancellations") == "[{id}]"
    expect plan.purchases == [
      Purchase { city: "LON", size: 3, cents: 14_000, needed_by: march(14), booking_ids: [london] },
    ]
    expect proposed.int_at("total_cents") == 14_000 and proposed.json_at("unserved") == "[]"
    expect proposed.int_at("blocked_shipments.0.shipment_id") == id
    expect admin().get("/shipments/{id}").text_at("status") == "planned"
  })
}

test "the plan ships again the crates of a canceled nest that their city can spare" {
  with_lanes_both_ways(sydney_prices: nothing_sold, () => {
    for size in 1..=5 { expect add_crate(size, "SYD") == size }
    id = ship([[5, 4, 3, 2, 1]], departs_on: 5).int_at("id")
    london = [1, 2, 3, 4, 5].map(size => book(size, "LON", "NYC", 14))
    for i, booking_id in london { expect assign(booking_id, i + 1).status() == 200 }
    sydney = book(3, "SYD", "NYC", 10)

    plan = get_plan()
    expect plan.assigned().has((sydney, 3)) and plan.cancellations == [id]
    expect plan.shipments.map(proposal => proposal.shipment.nests) == [[[5, 4, 2, 1]]]
    expect plan.purchases.map(it => (it.city, it.size, it.booking_ids)) == [("LON", 3, [london[2]])]
    expect (plan.total_cents, plan.cents_without_shipping) == (44_000, 81_000)

    for purchase in follow_plan().purchases { _ = add_crate(purchase.size, purchase.city) }
    next = get_plan()
    expect next.blocked_shipments == [] and next.cancellations == []
  })
}

test "the plan cancels both of two shipments that wait for each other" {
  with_lanes_both_ways(sydney_prices: london_prices, () => {
    (in_sydney, in_london) = (add_crate(3, "SYD"), add_crate(3, "LON"))
    out = ship([[in_sydney]], "SYD", "LON", 5).int_at("id")
    back = ship([[in_london]], "LON", "SYD", 5).int_at("id")
    (sydney, london) = (book(3, "SYD", "NYC", 14), book(3, "LON", "NYC", 14))
    plan = get_plan()
    expect plan.assigned() == [(sydney, in_sydney), (london, in_london)]
    expect plan.cancellations == [out, back] and plan.total_cents == 0
  })
}

test "the plan doesn't list a shipment that an earlier cancellation leaves with no crates" {
  with_lanes_both_ways(sydney_prices: nothing_sold, () => {
    _ = set_lane("NYC", "SYD")
    crate_id = add_crate(3, "NYC")
    first = ship([[crate_id]], "NYC", "SYD", 2).int_at("id")
    second = ship([[crate_id]], "SYD", "LON", 6).int_at("id")
    _ = (book(3, "NYC", "LON", 10), book(3, "SYD", "LON", 10))
    plan = follow_plan()
    expect plan.blocked_shipments.map(blocked => blocked.shipment_id) == [first, second]
    expect plan.cancellations == [first]
    expect admin().get("/shipments/{second}").text_at("status") == "canceled"
  })
}

test "a purchase that frees a shipment is needed by its departure, and no other is" {
  with_lanes_both_ways(sydney_prices: london_prices, () => {
    crate_id = add_crate(3, "SYD")
    id = ship([[crate_id]], departs_on: 5).int_at("id")
    (london, _) = (book(3, "LON", "NYC", 14), book(3, "SYD", "NYC", 10))
    _ = book(5, "SYD", "NYC", 12)
    plan = follow_plan()
    expect plan.cancellations == [] and plan.blocked_shipments.map(it => it.shipment_id) == [id]
    expect plan.assignments.map(made => (made.booking_id, made.crate_id)) == [(london, crate_id)]
    expect plan.purchases.map(it => (it.city, it.size, it.needed_by))
      == [("SYD", 3, march(5)), ("SYD", 5, march(12))]

    skip_to(5)
    _ = add_crate(3, "SYD")
    expect record_departure(admin(), id, [crate_id]).status() == 200
  })
}

test "a purchase that frees an overdue shipment is needed now" {
  with_lane_to_dublin(() => {
    shipment_id = ship_at([[add_crate(3, "LON")]], "LON", "DUB", hour(2)).int_at("id")
    booking_ids: List<Int> = [book_at(3, "LON", "DUB", hour(240))]
    purchase = Purchase { city: "LON", size: 3, cents: 14_000, needed_by: hour(2), booking_ids }
    expect get_plan().purchases == [purchase]

    move_clock_to(hour(10))
    plan = get_plan()
    expect plan.blocked_shipments == [Blocked { shipment_id, booking_ids }]
    expect plan.cancellations == []
    needed_by = plan.purchases[0].needed_by
    expect needed_by.round_down(1s) == hour(10)  // The call took a few milliseconds.
    expect plan.purchases == [Purchase { ..purchase, needed_by }]
  })
}
