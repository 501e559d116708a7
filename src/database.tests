// The database's own rules, tried with statements that no route should ever send.
import keys
import sql
import server/scenarios
import server/test_db
import ./scenes {
  add_city, add_crate, admin, assign, book, lane_terms, record_departure, ship, with_server,
}

with scenarios, Keys, keys.KeyChecks = scenes.fake_keys()

fn open_lane() {
  _ = (add_city("SYD"), add_city("LON"), admin().put("/lanes/SYD/LON", lane_terms()))
}

// Sends a statement, and returns why it was refused, or "saved".
fn outcome(statement: sql.Statement) -> Text {
  with db.Pool = db.new_pool(), db.Db = test_db.of_scene() {
    changed = db.execute(statement) catch e { return "{e}" }
    expect changed > 0
  }

  "saved"
}

test "a nested crate has to be smaller than each one around it" {
  with_server(() => {
    open_lane()
    for size in [5, 3, 3, 2] { _ = add_crate(size, "SYD") }
    expect ship([[1, 2], [3]]).status() == 201
    rule = "nested_crate_is_smaller"
    expect outcome("update leg set nest = 0").contains(rule)
    expect outcome("update crate set size = 5 where id = 2").contains(rule)
    expect outcome("update crate set size = 3 where id = 1").contains(rule)
    expect outcome("update leg set id = 99 where crate_id = 1").contains(rule)
    expect outcome(
      "insert into leg (journey_id, crate_id, nest, freight_cents) values (1, 4, 0, 0)"
    ) == "saved"
    expect outcome("update crate set size = 3 where id = 4").contains(rule)
  })
}

test "an animal's crate has no other inside it" {
  with_server(() => {
    open_lane()
    _ = (add_crate(3, "SYD"), add_crate(2, "SYD"), assign(book(1, "SYD", "LON", 5), 1))
    expect outcome(
      "insert into leg (journey_id, crate_id, nest, freight_cents) values (1, 2, 0, 0)"
    ).contains("only_empties_nest")
  })
}

test "a crate has to be where its next journey leaves from" {
  with_server(() => {
    open_lane()
    _ = (add_city("OSL"), add_crate(3, "SYD"), add_crate(3, "OSL"), ship([[1]]))
    onward = book(3, "LON", "SYD", 9)
    expect assign(onward, 1).status() == 200
    rule = "journey_starts_where_its_crate_is"
    expect outcome("update crate set city = 'OSL' where id = 1").contains(rule)
    expect outcome("update leg set crate_id = 2").contains(rule)
    expect outcome("update journey set destination = 'OSL' where id = 1").contains(rule)
    expect outcome("delete from leg where journey_id = 1").contains(rule)
    expect outcome("update journey set destination = 'OSL' where id = {onward}") == "saved"
  })
}

test "a journey leaves and arrives with all of its crates" {
  with_server(() => {
    open_lane()
    _ = (add_crate(3, "SYD"), add_crate(2, "SYD"), ship([[1, 2]]))
    rule = "crate_travels_with_its_journey"
    expect outcome("update journey set status = 'underway'").contains(rule)
    expect outcome("update crate set city = null, journey_id = 1 where id = 2") != "saved"
    expect record_departure(admin(), 1, [1, 2]).status() == 200
    expect outcome("update journey set status = 'arrived'").contains(rule)
    expect outcome("""
      update crate set city = 'LON', journey_id = null, condition = 'dirty',
        ready_at = '2028-01-01' where id = 2
      """)
      .contains(rule)
  })
}
