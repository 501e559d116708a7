// Tests of the whole server that cut across its routes.
import json
import keys
import random
import sql
import server/scenarios { Reply, becomes_true, move_clock }
import server/test_db
import ./core/plan { Plan }
import ./scenes {
  add_city, add_crate, admin, assign, book, care, lane_terms, march, record_arrival,
  record_departure, ship, with_server,
}

with scenarios, Keys, keys.KeyChecks = scenes.fake_keys()

fn open_two_cities() {
  _ = (add_city("SYD"), add_city("LON"))
  _ = (admin().put("/lanes/SYD/LON", lane_terms()), admin().put("/lanes/LON/SYD", lane_terms()))
}

fn ids(query: Sql) -> List<Int> {
  test_db.rows(query).map(row => row[0]?.to_int() else panic("it's an id"))
}

// The stored promises that break the rules, found by SQL alone.
fn bad_promises() -> List<Int> {
  ids("""
    select id from (
      select leg.id, journey.status, journey.origin, crate.condition,
        crate.size >= journey.size as fits,
        greatest(journey.departs_at, now()) as leaves_at,
        coalesce(lag(journey.destination) over turn, crate.city) as found_in,
        coalesce(lag(journey.arrives_at + city.cleaning_hours * interval '1 hour') over turn,
          crate.ready_at) as clean_at
      from leg
        join journey on journey.id = leg.journey_id
        join crate on crate.id = leg.crate_id
        join city on city.code = journey.destination
      where journey.status in ('planned', 'underway')
      window turn as (partition by crate.id order by leg.id)) promise
    where status = 'planned' and not coalesce(
      fits and condition in ('clean', 'dirty') and found_in = origin and clean_at <= leaves_at, false)
    """)
}

fn follow_plan() {
  plan = json.decode<Plan>(admin().get("/plan").body)
  for proposal in plan.shipments {
    expect admin().post("/shipments", json.encode(proposal.shipment)).status() == 201
  }

  for made in plan.assignments {
    expect assign(made.booking_id, made.crate_id).status() == 200
  }
}

fn crates_of(journey_id: Int) -> List<Int> {
  test_db.rows("select journey_id, crate_id from leg")
    .filter(row => row[0] == "{journey_id}")
    .map(row => row[1]?.to_int() else panic("it's an id"))
}

fn any_call(edit rng: random.Rng, today: Int) -> Reply {
  crate_id = 1 + rng.below(8)
  planned = rng.choice(
    ids("select id from journey where status = 'planned' order by departs_at, id limit 3")
  ) else 0
  underway = rng.choice(ids("select id from journey where status = 'underway' order by id")) else 0
  match rng.below(12) {
    0 => assign(planned, crate_id)
    1 => care(admin(), crate_id, ["damage", "repair"][rng.below(2)])
    2 | 3 => care(admin(), crate_id, "cleaning")
    4 => admin().patch("/bookings/{planned}", json.object().put("size", 1 + rng.below(6)).finish())
    5 => admin().post("/journeys/{planned}/cancellation", "")
    6 => admin().post(
      "/journeys/{underway}/delay",
      json.object().put("arrives_at", march(today + 6)).finish(),
    )
    7 | 8 => record_arrival(admin(), underway)
    else => record_departure(admin(), planned, crates_of(planned))
  }
}

test "whatever is recorded, stored promises can be kept and the plan can be followed" {
  set_time_limit(120s)
  var rng = random.new(each(1, 2, 3))
  with_server(() => {
    open_two_cities()
    for _ in 0..8 { _ = add_crate(1 + rng.below(6), "SYD") }
    for today in 1..=12 {
      (origin, destination) = if rng.below(3) == 0 { ("SYD", "LON") } else { ("LON", "SYD") }
      _ = book(1 + rng.below(4), origin, destination, today + 1 + rng.below(8))
      follow_plan()
      for _ in 0..5 {
        expect any_call(edit rng, today).status() is 200 | 404 | 409
        expect bad_promises() == []
      }

      expect admin().get("/stock").int_at("total") == 8
      move_clock(24h)
    }

    expect not ids("select id from journey where status = 'arrived'").is_empty()
  })
}

test "a nest leaves whole or not at all, even if the server crashes or a reply is lost" {
  set_time_limit(10m)
  with_server(() => {
    open_two_cities()
    crate_ids = [3, 2, 1].map(size => add_crate(size, "SYD"))
    id = ship([crate_ids]).int_at("id")
    client = admin().with_header("idempotency-key", "k")
    _ = simulate(only: [:lost_reply, :crash], () => record_departure(client, id, crate_ids))
    expect ids("select id from crate where city is null").size is 0 | 3

    expect becomes_true(1m, () => record_departure(client, id, crate_ids).end is :status(200))
    expect ids("select crate_id from crate_event where kind = 'departure' order by 1") == crate_ids
  })
}
