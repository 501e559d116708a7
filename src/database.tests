// The database's own rules, tried with statements that no route should ever send.
import keys
import random
import sql
import server/scenarios
import server/test_db
import ./main
import ./scenes {
  add_city, add_crate, admin, assign, book, correct, march, open_lane, record_arrival,
  record_departure, ship, skip_to, with_server,
}

with scenarios, Keys, keys.KeyChecks = scenes.fake_keys()

// Sends a statement, and returns why it was refused, or "saved".
fn outcome(statement: sql.Statement) -> Text {
  with db.Pool = db.new_pool(), db.Db = test_db.of_scene() {
    changed = db.execute(statement) catch e { return "{e}" }
    expect changed > 0
  }

  "saved"
}

test "a crate is in exactly one place, and a booking has one crate, which is big enough" {
  with_server(() => {
    _ = (open_lane(), add_crate(3, "SYD"), add_crate(3, "SYD"))
    expect assign(book(3, "SYD", "LON", 5), 1).status() == 200
    expect outcome("update crate set journey_id = 1 where id = 1") != "saved"
    expect outcome("update crate set city = null where id = 1") != "saved"
    expect outcome("update crate set city = null, journey_id = 1 where id = 2") != "saved"
    expect outcome("insert into leg (journey_id, crate_id) values (1, 2)") != "saved"
    expect outcome("update journey set size = 4") != "saved"
    expect outcome("update journey set size = 2") == "saved"
  })
}

test "a nested crate has to be smaller than each one around it" {
  with_server(() => {
    _ = open_lane()
    for size in [5, 3, 3, 2] { _ = add_crate(size, "SYD") }
    expect ship([[1, 2], [3]]).status() == 201
    rule = "nested_crate_is_smaller"
    expect outcome("update leg set nest = 0").contains(rule)
    expect outcome("update crate set size = 5 where id = 2").contains(rule)
    expect outcome("update crate set size = 3 where id = 1").contains(rule)
    expect outcome("update leg set id = 99 where crate_id = 1").contains(rule)
    expect outcome(
      "insert into leg (journey_id, crate_id, nest, freight_cents) values (1, 4, 0, 0)"
    ) == "saved"
    expect outcome("update crate set size = 3 where id = 4").contains(rule)
  })
}

test "a crate's size has to suit its animal or its nest until the journey has arrived" {
  with_server(() => {
    _ = open_lane()
    for size in [3, 3, 2] { _ = add_crate(size, "SYD") }
    (booking, shipment) = (book(3, "SYD", "LON", 5), ship([[2, 3]]).int_at("id"))
    expect assign(booking, 1).status() == 200
    check_binds_until_arrival("crate_is_big_enough", booking, [1])
    check_binds_until_arrival("nested_crate_is_smaller", shipment, [2, 3])
  })
}

// The first of the crates would break the rule if it were size 2.
fn check_binds_until_arrival(rule: Str, journey_id: Int, crate_ids: List<Int>) {
  shrink: sql.Statement = "update crate set size = 2 where id = {crate_ids[0]}"
  expect outcome(shrink).contains(rule)
  expect record_departure(admin(), journey_id, crate_ids).status() == 200
  expect outcome(shrink).contains(rule)
  expect record_arrival(admin(), journey_id).status() == 200
  expect outcome(shrink) == "saved"
}

test "a correction has its account and both sizes, and no other entry has a size" {
  with_server(() => {
    _ = open_lane()
    expect correct(admin(), add_crate(3, "SYD"), 4).status() == 200
    refused = "a value is invalid"  // A failed check constraint isn't named.
    expect outcome("update crate_event set account_id = null where id = 2") == refused
    expect outcome("update crate_event set old_size = null where id = 2") == refused
    expect outcome("update crate_event set new_size = 5 where id = 1") == refused
    expect outcome("update crate_event set new_size = 5 where id = 2") == "saved"
  })
}

test "an animal's crate has no other inside it" {
  with_server(() => {
    _ = open_lane()
    _ = (add_crate(3, "SYD"), add_crate(2, "SYD"), assign(book(1, "SYD", "LON", 5), 1))
    expect outcome(
      "insert into leg (journey_id, crate_id, nest, freight_cents) values (1, 2, 0, 0)"
    ).contains("only_empties_nest")
  })
}

test "a crate has to be where its next journey leaves from" {
  with_server(() => {
    _ = open_lane()
    _ = (add_city("OSL"), add_crate(3, "SYD"), add_crate(3, "OSL"), ship([[1]]))
    onward = book(3, "LON", "SYD", 9)
    expect assign(onward, 1).status() == 200
    rule = "journey_starts_where_its_crate_is"
    expect outcome("update crate set city = 'OSL' where id = 1").contains(rule)
    expect outcome("update leg set crate_id = 2").contains(rule)
    expect outcome("update journey set destination = 'OSL' where id = 1").contains(rule)
    expect outcome("delete from leg where journey_id = 1").contains(rule)
    expect outcome("update journey set destination = 'OSL' where id = {onward}") == "saved"
  })
}

test "a journey leaves and arrives with all of its crates" {
  with_server(() => {
    _ = open_lane()
    _ = (add_crate(3, "SYD"), add_crate(2, "SYD"), ship([[1, 2]]))
    rule = "crate_travels_with_its_journey"
    expect outcome("update journey set status = 'underway'").contains(rule)
    expect outcome("update crate set city = null, journey_id = 1 where id = 2") != "saved"
    expect record_departure(admin(), 1, [1, 2]).status() == 200
    expect outcome("update journey set status = 'arrived'").contains(rule)
    expect outcome("""
      update crate set city = 'LON', journey_id = null, condition = 'dirty',
        ready_at = '2028-01-01' where id = 2
      """)
      .contains(rule)
  })
}

test "a crate's promises leave time for cleaning, at the pace of the city where it lands" {
  with_server(() => {
    _ = open_lane()
    (crate_id, out, back) =
      (add_crate(3, "SYD"), book(3, "SYD", "LON", 2), book(3, "LON", "SYD", 4))
    _ = (assign(out, crate_id), assign(back, crate_id))
    if each(false, true) {
      expect record_departure(admin(), out, [crate_id]).status() == 200
    }

    rule = "cleaning_fits_between_journeys"
    expect outcome("update city set cleaning_hours = 25 where code = 'LON'").contains(rule)
    expect outcome("update city set cleaning_hours = 25 where code = 'SYD'") == "saved"
    expect outcome("update journey set arrives_at = {march(3) + 1us} where id = {out}")
      .contains(rule)
    expect outcome("update journey set departs_at = {march(4) - 1us} where id = {back}")
      .contains(rule)
    expect outcome("update journey set departs_at = {march(4) + 1us} where id = {back}") == "saved"
  })
}

// The legs that start in the wrong city, or too soon after any earlier one. This compares every
// pair, as plainly as it can.
const badly_joined_legs: Sql = """
  with trip as (
    select leg.id, crate_id, status, origin, destination, departs_at,
      arrives_at + cleaning_hours * interval '1 hour' as clean_at
    from leg join journey on journey.id = journey_id join city on code = destination
    where status in ('planned', 'underway'))
  select id from trip
  where (departs_at < any (select clean_at from trip t where t.crate_id = trip.crate_id and t.id < trip.id)
    or status = 'planned' and origin is distinct from coalesce(
      (select destination from trip t where t.crate_id = trip.crate_id and t.id < trip.id
        order by t.id desc limit 1),
      (select city from crate where crate.id = crate_id)))
  """

// Changes some of eight journeys or their legs, or a city or a crate. Journey 1 is underway.
fn any_write(edit rng: random.Rng) -> sql.Statement {
  (id, city, shift) = (1 + rng.below(8), ["LON", "SYD"][rng.below(2)], 24h * (rng.below(7) - 3))
  status = ["planned", "arrived", "canceled"][rng.below(3)]
  match rng.below(8) {
    0 => "update journey set departs_at = departs_at + {shift}, arrives_at = arrives_at + {shift} where id = {id}"
    1 => "update journey set origin = destination, destination = origin where id = {id}"
    2 => "update journey set status = {status} where status <> 'underway' and id - {id} in (0, 1)"
    3 => "update leg set id = nextval('leg_id_seq') where journey_id = {id}"
    4 => "update leg set id = -id where journey_id = {id}"
    5 =>
      "update leg set crate_id = 3 - crate_id where journey_id > 1 and journey_id - {id} in (0, 1)"
    6 => "update city set cleaning_hours = {47 + rng.below(3)} where code = {city}"
    else => "update crate set city = {city} where id = 2"
  }
}

test "any write is refused just when it leaves a crate's journeys badly joined" {
  set_time_limit(120s)
  var rng = random.new(each(1, 2, 3))
  with_server(() => {
    _ = open_lane()
    for crate_id in [add_crate(3, "SYD"), add_crate(3, "SYD")] {
      for day in [2, 8] {
        _ = assign(book(3, "SYD", "LON", 12 * crate_id + day), crate_id)
        _ = assign(book(3, "LON", "SYD", 12 * crate_id + day + 3), crate_id)
      }
    }

    expect record_departure(admin(), 1, [1]).status() == 200
    rules = ["journey_starts_where_its_crate_is", "cleaning_fits_between_journeys"]
    var outcomes = List<Text>()
    for _ in 0..60 {
      write = any_write(edit rng)
      (is_bad, got) = (would_join_badly(write), outcome(write))
      expect if is_bad { got != "saved" } else { not rules.any(rule => got.contains(rule)) }
      outcomes.push(got)
    }

    expect outcomes.has("saved") and rules.all(rule => outcomes.any(it => it.contains(rule)))
  })
}

fn would_join_badly(write: sql.Statement) -> Bool {
  with db.Pool = db.new_pool(), db.Db = test_db.of_scene() {
    db.transaction(tx => {
      tx.execute(write)
      found = tx.all<Int>("{badly_joined_legs}")
      tx.rollback()
      not found.is_empty()
    })
  }
}

test "a promised crate is usable, and ready in time" {
  with_server(() => {
    _ = open_lane()
    _ = assign(book(3, "SYD", "LON", 5), add_crate(3, "SYD"))
    rule = "promised_crate_is_fit_and_ready"
    expect outcome("update crate set condition = 'damaged'").contains(rule)
    expect outcome("update crate set condition = 'retired'").contains(rule)
    expect outcome("update crate set ready_at = {march(5) + 1us}").contains(rule)
    expect outcome("update crate set condition = 'dirty', ready_at = {march(5)}") == "saved"
    expect outcome("update journey set departs_at = {march(4)}").contains(rule)
    expect outcome("update crate set ready_at = {march(4)}").contains("cleaning_is_never_cut_short")
  })
}

test "an overdue booking can be given a crate that became ready after it was due" {
  with_server(() => {
    _ = open_lane()
    id = book(3, "SYD", "LON", 2)
    skip_to(4)
    expect assign(id, add_crate(3, "SYD")).status() == 200
    expect record_departure(admin(), id, [1]).status() == 200
  })
}

fn depart_at(at: Moment) -> Text {
  outcome("""
    with left_at as (update journey set status = 'underway', departs_at = {at})
    update crate set city = null, journey_id = 1
    """)
}

fn arrive_in(city: Str, condition: Str, ready_at: Moment) -> Text {
  outcome("""
    with landed as (update journey set status = 'arrived')
    update crate set city = {city}, journey_id = null, condition = {condition}, ready_at = {ready_at}
    """)
}

test "a crate leaves only when it's clean and ready, and arrives needing the full time again" {
  with_server(() => {
    _ = open_lane()
    _ = assign(book(3, "SYD", "LON", 5), add_crate(3, "SYD"))
    expect outcome("update crate set condition = 'dirty', ready_at = {march(4)}") == "saved"
    expect depart_at(march(5)).contains("crate_leaves_clean")
    expect outcome("update crate set condition = 'clean'") == "saved"
    expect depart_at(march(4) - 1us).contains("crate_leaves_clean")
    expect depart_at(march(4)) == "saved"

    rule = "crate_arrives_needing_cleaning"
    expect arrive_in("LON", "clean", march(7)).contains(rule)
    expect arrive_in("LON", "dirty", march(7) - 1us).contains(rule)
    expect arrive_in("SYD", "dirty", march(7)).contains(rule)
    expect arrive_in("LON", "dirty", march(7)) == "saved"
  })
}

// A finished move, a nest that's traveling with a booking to follow, and an overdue booking whose
// crate became ready after it was due.
const first_release_rows: Sql = """
  insert into city select code, code, 24, array[1, 2, 3, 4, 5, 6] from unnest('\{LON,SYD\}'::text[]) code;
  insert into journey (kind, status, animal, size, origin, destination, departs_at, arrives_at) values
    ('booking', 'arrived', 'Rex', 3, 'LON', 'SYD', '2027-02-01', '2027-02-02'),
    ('shipment', 'underway', null, 1, 'SYD', 'LON', '2027-02-28', '2027-03-03'),
    ('booking', 'planned', 'Rex', 3, 'LON', 'SYD', '2027-03-09', '2027-03-10'),
    ('booking', 'planned', 'Rex', 3, 'LON', 'SYD', '2027-02-20', '2027-02-21');
  insert into crate (size, condition, city, ready_at) values
    (3, 'clean', 'SYD', '2027-02-04'), (2, 'clean', 'SYD', '2027-02-04'), (3, 'clean', 'LON', '2027-02-25');
  insert into leg (journey_id, crate_id, nest, freight_cents) values
    (1, 1, null, null), (2, 1, 0, 0), (2, 2, 0, 0), (3, 1, null, null), (4, 3, null, null);
  update crate set city = null, journey_id = 2 where id < 3
  """

test "the rules accept what the first release saved" {
  test_db.run(main.main, Migrations.steps[..11], inserts: [first_release_rows], () => {
    expect record_arrival(admin(), 2).int_at("released.size") == 0
    expect record_departure(admin(), 4, [3]).status() == 200
    expect correct(admin(), 1, 2).json_at("released") == `[{"crate_id":1,"journey_id":3}]`
  })
}
