// The database's own rules, tried with statements that no route should ever send.
import keys
import sql
import server/scenarios
import server/test_db
import ./scenes { add_city, add_crate, admin, assign, book, lane_terms, ship, with_server }

with scenarios, Keys, keys.KeyChecks = scenes.fake_keys()

fn open_lane() {
  _ = (add_city("SYD"), add_city("LON"), admin().put("/lanes/SYD/LON", lane_terms()))
}

// Sends a statement, and returns why it was refused, or "saved".
fn outcome(statement: sql.Statement) -> Text {
  with db.Pool = db.new_pool(), db.Db = test_db.of_scene() {
    changed = db.execute(statement) catch e { return "{e}" }
    expect changed > 0
  }

  "saved"
}

test "a nested crate has to be smaller than each one around it" {
  with_server(() => {
    open_lane()
    for size in [5, 3, 3, 2] { _ = add_crate(size, "SYD") }
    expect ship([[1, 2], [3]]).status() == 201
    rule = "nested_crate_is_smaller"
    expect outcome("update leg set nest = 0").contains(rule)
    expect outcome("update crate set size = 5 where id = 2").contains(rule)
    expect outcome("update crate set size = 3 where id = 1").contains(rule)
    expect outcome("update leg set id = 99 where crate_id = 1").contains(rule)
    expect outcome(
      "insert into leg (journey_id, crate_id, nest, freight_cents) values (1, 4, 0, 0)"
    ) == "saved"
    expect outcome("update crate set size = 3 where id = 4").contains(rule)
  })
}

test "an animal's crate has no other inside it" {
  with_server(() => {
    open_lane()
    _ = (add_crate(3, "SYD"), add_crate(2, "SYD"), assign(book(1, "SYD", "LON", 5), 1))
    expect outcome(
      "insert into leg (journey_id, crate_id, nest, freight_cents) values (1, 2, 0, 0)"
    ).contains("only_empties_nest")
  })
}
