// Holds every reply's `released` to what its call did to the tables.
import json
import keys
import random
import server/scenarios { Reply }
import server/test_db
import ./scenes {
  accept, add_crate, admin, assign, book, care, correct, get_plan, just_miss, march, record_arrival,
  record_cancellation, record_delay, record_departure, set_city, ship, with_dublin,
}
import ./store/promises { Release }

with scenarios, Keys, keys.KeyChecks = scenes.fake_keys()

// Each route whose reply has `released`.
type Call =
  | departure
  | delay
  | arrival
  | cancellation
  | assignment
  | unassignment
  | booking_change
  | city_change
  | damage
  | correction
  | acceptance

// Crates 1 to 3 go to Dublin on journeys 1 to 3, come back around crate 4 on journey 4, and go out
// again on 5 to 7. Most have no time to spare, so noon on the 3rd breaks their promises.
fn any_tight_fleet(edit rng: random.Rng) {
  for size in [5, 4, 3] {
    (crate_id, day) = (add_crate(size, "LON"), 2 + rng.below(2))
    expect assign(book(2, "LON", "DUB", day), crate_id).status() == 200
    if rng.below(3) == 0 { _ = record_departure(admin(), crate_id, [crate_id]) }
  }

  expect ship([[1, 2, 3, add_crate(1, "DUB")]], "DUB", "LON", 5).status() == 201
  for crate_id in 1..=3 {
    expect assign(book(2, "LON", "DUB", 8), crate_id).status() == 200
  }

  _ = add_crate(3, "LON")
}

fn Call.make(self, edit rng: random.Rng) -> Reply {
  (id, size) = (1 + rng.below(3), 1 + rng.below(6))
  booking_id = id + 4 * rng.below(2)
  match self {
    :departure => record_departure(admin(), id, [id])
    :delay => record_delay(admin(), id, march(5))
    :arrival => record_arrival(admin(), id)
    :cancellation => record_cancellation(admin(), 1 + rng.below(7))
    :assignment => assign(booking_id, [id, 5][rng.below(2)])
    :unassignment => admin().delete("/bookings/{booking_id}/crate")
    :booking_change =>
      admin().patch("/bookings/{booking_id}", json.object().put("size", size).finish())
    :city_change => set_city("DUB", cleaning_hours: 21 + size)
    :damage => care(admin(), id, "damage")
    :correction => correct(admin(), [id, 4][rng.below(2)], size)
    :acceptance => accept(get_plan())
  }
}

// By the id of the leg, which is a new one if the promise is made again.
fn stored_promises() -> Map<Int, Release> {
  Map.of(test_db.rows("select id, crate_id, journey_id from leg"), row => {
    [id, crate_id, journey_id] = row.filter_map(it => it?.to_int()) else panic("they're ids")
    (id, Release { crate_id, journey_id })
  })
}

fn in_order(releases: [Release]) -> List<Release> {
  releases.sorted_by(it => (it.crate_id, it.journey_id))
}

test "a reply lists exactly the promises that its call released, even those that the clock broke" {
  set_time_limit(120s)
  call = each(Call.all)
  var rng = random.new(u64(each(0..6)))
  with_dublin(() => {
    any_tight_fleet(edit rng)
    just_miss(march(3))
    for _ in 0..4 {
      before = stored_promises()
      reply = call.make(edit rng)
      after = stored_promises()
      gone = before.filter_map((id, promise) => if after.has(id) { none } else { promise })
      listed = if reply.status() == 409 { "[]" } else { reply.json_at("released") }
      expect in_order(json.decode<List<Release>>(listed)) == in_order(gone)
    }
  })
}
