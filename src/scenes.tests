// Helpers for tests that run the real server beside an empty database, on a simulated clock.
import json
import keys { FakeKeys }
import server/db { Schema }
import server/scenarios { Reply, TestClient, as_user, checkpoint, move_clock }
import server/test_db
import ./core/plan { Plan }
import ./database
import ./main

const admin_token: Str = "the admin's token for tests"

// The test database accepts any client, so its password is empty.
pub fn fake_keys() -> FakeKeys {
  FakeKeys.with_keys([("DATABASE_URL", "".bytes), ("ADMIN_TOKEN", admin_token.bytes)])
}

pub fn with_server(scene: fn()) { test_db.run(main.main, database.Migrations.steps, scene) }

pub fn with_token(name: Str, token: Str) -> TestClient {
  as_user(name).with_header("authorization", "Bearer {token}")
}

pub fn admin() -> TestClient { with_token("admin", admin_token) }

// ## Time

// Noon on a day of March 2027. A scene begins on the 1st, just after 09:00.
pub fn march(day: Int) -> Moment { Moment.from_seconds(1_803_816_000) + 24h * day }

// Hours from 09:00 on the day that a scene begins.
pub fn hour(number: Int) -> Moment { march(1) + 1h * (number - 3) }

pub fn move_clock_to(at: Moment) { move_clock(at - Moment.from_ms(checkpoint().at)) }

// Moves the clock on to an hour before that day's departures.
pub fn skip_to(day: Int) { move_clock_to(march(day) - 1h) }

// Moves the clock to a second after `at`. Broken promises are looked for each minute, so any that
// this second has broken are still stored.
pub fn just_miss(at: Moment) {
  move_clock_to(at - 10s)
  scenarios.wait(11s)
}

// ## Cities and lanes

// What a city charges for each size.
pub type Prices = [Int?; 6]

const round_prices: Prices = [10_000, 20_000, 30_000, 40_000, 50_000, 60_000]
pub const london_prices: Prices = [6_000, 9_000, 14_000, 20_000, 32_000, 50_000]
pub const nothing_sold: Prices = [none; 6]

pub fn set_city(
  code: Str,
  prices: Prices = round_prices,
  cleaning_hours: Int = 24,
  client: TestClient = admin(),
) -> Reply {
  terms =
    json.object().put("name", code).put("cleaning_hours", cleaning_hours).put("crate_cents", prices)
  client.put("/cities/{code}", terms.finish())
}

// Adds a city, and returns its agent.
pub fn add_city(code: Str) -> TestClient {
  expect set_city(code).status() == 200
  add_agent(code)
}

pub fn add_agent(code: Str) -> TestClient {
  body = json.object().put("name", code).put("role", "agent").put("city", code).finish()
  id = admin().post("/accounts", body).int_at("id")
  with_token(code, admin().post("/accounts/{id}/token", "").text_at("token"))
}

// What a lane charges for a nest, by its outermost size.
pub type Freight = [Int; 6]

const round_freight: Freight = [5_000, 10_000, 15_000, 20_000, 25_000, 30_000]

pub fn set_lane(
  origin: Str,
  destination: Str,
  transit_hours: Int = 48,
  freight: Freight = round_freight,
  client: TestClient = admin(),
) -> Reply {
  terms = json.object().put("transit_hours", transit_hours).put("freight_cents", freight)
  client.put("/lanes/{origin}/{destination}", terms.finish())
}

// Adds Sydney, London and a lane from the first to the second, and returns their agents.
pub fn open_lane() -> (TestClient, TestClient) {
  agents = (add_city("SYD"), add_city("LON"))
  expect set_lane("SYD", "LON").status() == 204
  agents
}

// Only London sells crates, and the only lane is from Sydney to London.
pub fn with_cities(scene: fn()) {
  with_server(() => {
    expect set_city("LON", london_prices).status() == 200
    for code in ["SYD", "NYC"] { expect set_city(code, nothing_sold).status() == 200 }
    set_freight(5_000)
    scene()
  })
}

// Prices that lane, which takes four days.
pub fn set_freight(for_size_3: Int) {
  expect set_lane("SYD", "LON", 96, [3_000, 4_000, for_size_3, 6_000, 8_000, 10_000]).status()
    == 204
}

const short_haul: Freight = [500, 600, 700, 800, 900, 1_000]

// Only London sells crates, and the only lane is from there to Dublin, which takes 12 hours.
pub fn with_lane_to_dublin(scene: fn()) {
  with_server(() => {
    expect set_city("LON", london_prices).status() == 200
    expect set_city("DUB", nothing_sold).status() == 200
    expect set_lane("LON", "DUB", 12, short_haul).status() == 204
    scene()
  })
}

// The same, with a lane back as well.
pub fn with_dublin(scene: fn()) {
  with_lane_to_dublin(() => {
    expect set_lane("DUB", "LON", 12, short_haul).status() == 204
    scene()
  })
}

// ## Crates

// Adds a clean crate.
pub fn add_crate(size: Int, city: Str) -> Int {
  body = json.object().put("size", size).put("city", city).put("is_clean", true).finish()
  admin().post("/crates", body).int_at("id")
}

pub fn care(client: TestClient, crate_id: Int, kind: Str) -> Reply {
  client.post("/crates/{crate_id}/events", json.object().put("kind", kind).finish())
}

pub fn correct(client: TestClient, crate_id: Int, size: Int) -> Reply {
  client.patch("/crates/{crate_id}", json.object().put("size", size).finish())
}

// ## Journeys

// A move that takes a day.
fn terms_at(size: Int, origin: Str, destination: Str, departs_at: Moment) -> Text {
  json.object()
    .put("animal", "Rex")
    .put("size", size)
    .put("origin", origin)
    .put("destination", destination)
    .put("departs_at", departs_at)
    .put("arrives_at", departs_at + 24h)
    .finish()
}

pub fn booking_terms(size: Int, origin: Str, destination: Str, departs_on: Int) -> Text {
  terms_at(size, origin, destination, march(departs_on))
}

pub fn book_at(size: Int, origin: Str, destination: Str, departs_at: Moment) -> Int {
  admin().post("/bookings", terms_at(size, origin, destination, departs_at)).int_at("id")
}

pub fn book(size: Int, origin: Str, destination: Str, departs_on: Int) -> Int {
  book_at(size, origin, destination, march(departs_on))
}

pub fn assign(booking_id: Int, crate_id: Int) -> Reply {
  admin().put("/bookings/{booking_id}/crate", json.object().put("crate_id", crate_id).finish())
}

pub fn has_crate(booking_id: Int) -> Bool {
  admin().get("/bookings/{booking_id}").contains("crate_id")
}

pub fn ship(
  nests: List<List<Int>>,
  origin: Str = "SYD",
  destination: Str = "LON",
  departs_on: Int = 2,
) -> Reply {
  ship_at(nests, origin, destination, march(departs_on))
}

pub fn ship_at(nests: List<List<Int>>, origin: Str, destination: Str, departs_at: Moment) -> Reply {
  body = json.object()
    .put("origin", origin)
    .put("destination", destination)
    .put("departs_at", departs_at)
    .put("nests", nests)
  admin().post("/shipments", body.finish())
}

pub fn record_departure(client: TestClient, journey_id: Int, crate_ids: List<Int>) -> Reply {
  client.post(
    "/journeys/{journey_id}/departure",
    json.object().put("crate_ids", crate_ids).finish(),
  )
}

pub fn record_delay(client: TestClient, journey_id: Int, arrives_at: Moment) -> Reply {
  client.post("/journeys/{journey_id}/delay", json.object().put("arrives_at", arrives_at).finish())
}

pub fn record_arrival(client: TestClient, journey_id: Int) -> Reply {
  client.post("/journeys/{journey_id}/arrival", "")
}

pub fn record_cancellation(client: TestClient, journey_id: Int) -> Reply {
  client.post("/journeys/{journey_id}/cancellation", "")
}

// ## Plans

pub fn get_plan() -> Plan { json.decode<Plan>(admin().get("/plan").body) }

pub fn accept(plan: Plan) -> Reply { admin().post("/plan/acceptance", json.encode(plan)) }

// Does all that the plan says, but for its purchases, and returns it.
pub fn follow_plan() -> Plan {
  plan = get_plan()
  for id in plan.cancellations { expect record_cancellation(admin(), id).status() == 200 }

  for step in 1..=plan.shipments.size + plan.assignments.size {
    if plan.shipments.first_where(it => it.step == step) is some(proposal) {
      expect admin().post("/shipments", json.encode(proposal.shipment)).status() == 201
    } else {
      made = plan.assignments.first_where(it => it.step == step) else panic("no step is skipped")
      expect assign(made.booking_id, made.crate_id).status() == 200
    }
  }

  plan
}

// ## Reading results

// Returns the code of a reply that has to be a conflict.
pub fn refusal(reply: Reply) -> Text {
  expect reply.status() == 409
  reply.text_at("code")
}

pub fn time_at(reply: Reply, field: Str) -> Moment { json.decode<Moment>(reply.json_at(field)) }

// Every row about crates and journeys.
pub fn stored() -> List<List<Text?>> {
  test_db.rows("""
    select journey::text from journey union all select leg::text from leg
    union all select crate::text from crate union all select crate_event::text from crate_event
    order by 1
    """)
}
