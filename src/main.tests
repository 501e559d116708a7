// Tests of the whole server that cut across its routes.
import json
import keys
import random
import sql
import server/scenarios { Reply, becomes_true, move_clock }
import server/test_db
import ./core/plan { Plan }
import ./routes/common { Released }
import ./scenes {
  accept, add_crate, admin, assign, book, care, correct, follow_plan, get_plan, march, open_lane,
  record_arrival, record_cancellation, record_delay, record_departure, set_city, set_lane, ship,
  with_server,
}
import ./shortage_model { Seen, checked_departure, checked_shipment }

with scenarios, Keys, keys.KeyChecks = scenes.fake_keys()

const codes: [Str; 3] = ["SYD", "LON", "OSL"]

// Each has a lane to the others, and takes its own time for cleaning.
fn open_three_cities() {
  for i, code in codes {
    expect set_city(code, cleaning_hours: [7, 55, 30][i]).status() == 200
  }

  for origin in codes {
    for destination in codes {
      if origin != destination { _ = set_lane(origin, destination) }
    }
  }
}

fn ids(query: Sql) -> List<Int> {
  test_db.rows(query).map(row => row[0]?.to_int() else panic("it's an id"))
}

// The stored promises that break the rules, found by SQL alone.
fn bad_promises() -> List<Int> {
  ids("""
    select id from (
      select leg.id, journey.status, journey.origin, crate.condition,
        crate.size >= journey.size as fits,
        greatest(journey.departs_at, now()) as leaves_at,
        coalesce(lag(journey.destination) over turn, crate.city) as found_in,
        coalesce(lag(journey.arrives_at + city.cleaning_hours * interval '1 hour') over turn,
          crate.ready_at) as clean_at
      from leg
        join journey on journey.id = leg.journey_id
        join crate on crate.id = leg.crate_id
        join city on city.code = journey.destination
      where journey.status in ('planned', 'underway')
      window turn as (partition by crate.id order by leg.id)) promise
    where status = 'planned' and not coalesce(
      fits and condition in ('clean', 'dirty') and found_in = origin and clean_at <= leaves_at, false)
    """)
}

fn another_city(edit rng: random.Rng, city: Str) -> Str {
  codes.filter(code => code != city)[rng.below(2)]
}

// Tries to ship one or two crates, from where they are or where they're going.
fn any_shipment(edit rng: random.Rng, today: Int, edit seen: Set<Seen>) -> Reply {
  origin = codes[rng.below(3)]
  var crate_ids = test_db.rows("""
    select id, coalesce(
      (select destination from leg join journey on journey.id = leg.journey_id
        where crate_id = crate.id and status in ('planned', 'underway') order by leg.id desc limit 1),
      city)
    from crate order by id
    """)
    .filter(row => row[1] == origin)
    .map(row => row[0]?.to_int() else panic("it's an id"))
  rng.shuffle(edit crate_ids)
  if crate_ids.is_empty() { crate_ids.push(1) }
  var nests: List<List<Int>> = [[crate_ids[0]]]
  if crate_ids.get(1) is some(second) {
    match rng.below(4) {
      0 => nests[0].push(second)
      1 => nests.push([second])
      else => {}
    }
  }

  checked_shipment(nests, origin, another_city(edit rng, origin), today + rng.below(4), edit seen)
}

fn any_call(edit rng: random.Rng, today: Int, edit seen: Set<Seen>) -> Reply {
  crate_id = 1 + rng.below(8)
  planned = rng.choice(
    ids("select id from journey where status = 'planned' order by departs_at, id limit 3")
  ) else 0
  underway = rng.choice(ids("select id from journey where status = 'underway' order by id")) else 0
  match rng.below(14) {
    0 => assign(planned, crate_id)
    1 => care(admin(), crate_id, ["damage", "repair"][rng.below(2)])
    2 | 3 => care(admin(), crate_id, "cleaning")
    4 => admin().patch("/bookings/{planned}", json.object().put("size", 1 + rng.below(6)).finish())
    5 => record_cancellation(admin(), planned)
    6 => record_delay(admin(), underway, march(today + 6))
    7 | 8 => record_arrival(admin(), underway)
    9 => set_city(codes[rng.below(3)], cleaning_hours: 1 + rng.below(100))
    10 => any_shipment(edit rng, today, edit seen)
    else => checked_departure(planned, edit seen)
  }
}

// Each day's new bookings. Each leaves from the city at one of the `origins` in `codes`, so one
// that's listed twice is twice as busy.
data Demand { per_day: Int, origins: List<Size>, days_ahead: Int }

// Starts with eight crates in Sydney. Each day has its new bookings, then the test's own `work`,
// and then six random calls.
fn live_random_days(seed: u64, days: Int, demand: Demand, work: fn(edit random.Rng)) {
  var rng = random.new(seed), seen = Set<Seen>()
  open_three_cities()
  for _ in 0..8 { _ = add_crate(1 + rng.below(6), "SYD") }
  for today in 1..=days {
    for _ in 0..demand.per_day {
      origin = codes[demand.origins[rng.below(demand.origins.size)]]
      (size, destination) = (1 + rng.below(4), another_city(edit rng, origin))
      _ = book(size, origin, destination, today + 1 + rng.below(demand.days_ahead))
    }

    work(edit rng)
    for _ in 0..6 {
      expect any_call(edit rng, today, edit seen).status() is 200 | 201 | 404 | 409
      expect bad_promises() == []
    }

    expect admin().get("/stock").int_at("total") == 8
    move_clock(24h)
  }
}

test "whatever is recorded, stored promises can be kept and the plan can be followed" {
  set_time_limit(120s)
  seed: u64 = each(1, 2, 3)
  demand = Demand { per_day: 1, origins: [0, 0, 1, 1, 1, 2], days_ahead: 8 }
  with_server(() => {
    live_random_days(seed, days: 12, demand, _ => { _ = follow_plan() })
    expect not ids("select id from journey where status = 'arrived'").is_empty()
  })
}

test "whatever is recorded, a plan that's posted straight back is accepted, and not bettered" {
  set_time_limit(120s)
  seed: u64 = each(1, 2, 3)
  demand = Demand { per_day: 4, origins: [0, 0, 0, 0, 0, 0, 0, 0, 1, 2], days_ahead: 40 }
  with_server(() => {
    var returns = 0
    live_random_days(seed, days: 10, demand, _ => {
      body = admin().get("/plan").body
      planned =
        json.decode<List<Int>>(admin().post("/plan/acceptance", body).json_at("shipment_ids"))
      (plan, next) = (json.decode<Plan>(body), get_plan())
      expect bad_promises() == []
        and next.blocked_shipments.all(it => not planned.has(it.shipment_id))
      expect (next.unserved.size, next.total_cents)
        >= (plan.unserved.size, plan.purchases.sum(it => Int(it.cents)))
      returns += plan.shipments.count(it => not it.waits_for.is_empty())
    })

    expect returns >= 3
  })
}

// A promise, with the sizes that its crate could have for its animal or its place in a nest.
data PlannedLeg is sql.Row { id: Int, crate_id: Int, journey_id: Int, least: Int, most: Int }

fn planned_legs() -> List<PlannedLeg> {
  with db.Pool = db.new_pool(), db.Db = test_db.of_scene() {
    db.all<PlannedLeg>("""
      select leg.id, crate_id, leg.journey_id,
        coalesce(lead(crate.size) over inward + 1, journey.size) as least,
        coalesce(lag(crate.size) over inward - 1, 6) as most
      from leg join journey on journey.id = leg.journey_id join crate on crate.id = leg.crate_id
      where status = 'planned'
      window inward as (partition by journey.id, nest order by leg.id)
      order by leg.id
      """)
  }
}

// The crates, and the journeys that they've made or are making.
fn apart_from_sizes() -> List<List<Text?>> {
  test_db.rows("""
    select (id, condition, city, journey_id, ready_at)::text from crate
    union all
    select (leg, journey)::text from leg join journey on journey.id = journey_id
    where status <> 'planned'
    order by 1
    """)
}

test "a correction keeps a crate's promises up to the first that its size rules out" {
  set_time_limit(120s)
  seed: u64 = each(1, 2)
  demand = Demand { per_day: 3, origins: [0, 1, 1, 2], days_ahead: 20 }
  with_server(() => {
    var kept_count = 0, released_count = 0
    live_random_days(seed, days: 10, demand, rng => {
      expect accept(get_plan()).status() == 200
      for _ in 0..3 {
        id = rng.choice(ids("select id from crate where city is not null order by id")) else break
        size = 1 + rng.below(6)
        (before, untouched) = (planned_legs(), apart_from_sizes())
        own = before.filter(it => it.crate_id == id)
        kept = own.find_where(it => not (it.least <= size <= it.most)) else own.size
        released = json.decode<Released>(correct(admin(), id, size).body).released
        expect released.map(it => it.journey_id) == own[kept..].map(it => it.journey_id)
        expect planned_legs().map(it => it.id)
          == before.filter(it => not own[kept..].has(it)).map(it => it.id)
        expect apart_from_sizes() == untouched and bad_promises() == []
        kept_count += kept
        released_count += released.size
      }
    })

    expect kept_count >= 5 and released_count >= 5
  })
}

// Crates are scarce, and several shipments are planned at a time, so that they depend on each
// other. If `is_tardy`, most departures and arrivals are recorded days late.
fn ship_by_hand(seed: u64, edit seen: Set<Seen>, is_tardy: Bool = false) {
  var rng = random.new(seed)
  open_three_cities()
  for i in 0..8 { _ = add_crate(2 + rng.below(3), codes[i % 3]) }
  for today in 1..=15 {
    for _ in 0..3 {
      expect any_shipment(edit rng, today, edit seen).status() is 201 | 409
    }

    origin = codes[rng.below(3)]
    id = book(1 + rng.below(3), origin, another_city(edit rng, origin), today + 2 + rng.below(9))
    for _ in 0..2 { expect assign(id, 1 + rng.below(8)).status() is 200 | 409 }

    var due = ids("""
      select id from journey where status = 'planned' and departs_at < now() + '1 day' order by id
      """)
    rng.shuffle(edit due)
    for journey_id in due {
      if is_tardy and rng.below(2) == 0 { continue }
      if checked_departure(journey_id, edit seen).status() != 200 and rng.below(2) == 0 {
        _ = record_cancellation(admin(), journey_id)
      }
    }

    for landed in ids(
      "select id from journey where status = 'underway' and arrives_at < now() order by id"
    ) {
      if is_tardy and rng.below(4) > 0 { continue }
      expect record_arrival(admin(), landed).status() == 200
    }

    for crate_id in ids("select id from crate where condition = 'dirty' order by id") {
      expect care(admin(), crate_id, "cleaning").status() == 200
    }

    expect bad_promises() == [] and admin().get("/stock").int_at("total") == 8
    move_clock(24h)
  }

  // However things stand by now, following the plan leaves nothing blocked.
  for purchase in follow_plan().purchases { _ = add_crate(purchase.size, purchase.city) }
  expect get_plan().blocked_shipments == []
}

test "a shipment is refused just when a plain model says that its city would be short" {
  set_time_limit(120s)
  seed: u64 = each(2, 15, 19, 27)  // With each of these, it meets every case but a stall.
  with_server(() => {
    var seen = Set<Seen>()
    ship_by_hand(seed, edit seen)
    expect Seen.all.filter(case => not seen.has(case) and case is not :held_for_stalled) == []
  })
}

test "a plain model also agrees about shortages when journeys stall" {
  set_time_limit(120s)
  seed: u64 = each(0, 5, 6, 12)  // With each of these, a stall holds a shipment back.
  with_server(() => {
    var seen = Set<Seen>()
    ship_by_hand(seed, edit seen, is_tardy: true)
    expect seen.has(:held_for_stalled) and seen.has(:departed)
  })
}

test "a nest leaves whole or not at all, even if the server crashes or a reply is lost" {
  set_time_limit(10m)
  with_server(() => {
    _ = open_lane()
    crate_ids = [3, 2, 1].map(size => add_crate(size, "SYD"))
    id = ship([crate_ids]).int_at("id")
    client = admin().with_header("idempotency-key", "k")
    _ = simulate(only: [:lost_reply, :crash], () => record_departure(client, id, crate_ids))
    expect ids("select id from crate where city is null").size is 0 | 3

    expect becomes_true(1m, () => record_departure(client, id, crate_ids).end is :status(200))
    expect ids("select crate_id from crate_event where kind = 'departure' order by 1") == crate_ids
  })
}
