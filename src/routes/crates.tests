import keys
import tasks
import server/scenarios
import ../core/plan { Plan }
import ../scenes {
  accept, add_agent, add_city, add_crate, admin, assign, book, care, correct, get_plan, just_miss,
  march, record_arrival, record_cancellation, record_departure, refusal, set_city, ship, stored,
  time_at, with_cities, with_server,
}

with scenarios, Keys, keys.KeyChecks = scenes.fake_keys()

test "a crate's care is kept in its history" {
  with_server(() => {
    agent = add_city("LON")
    id = agent.post("/crates", `{"size":3,"city":"LON","is_clean":false}`).int_at("id")
    expect agent.get("/crates/{id}").text_at("ready_at").starts_with("2027-03-02T09:0")
    expect care(agent, id, "cleaning").status() == 200
    expect refusal(care(agent, id, "cleaning")) == "not_dirty"
    expect agent.post("/crates/{id}/events", `{"kind":"damage","note":"Bent door"}`).status() == 200
    expect agent.get("/crates?city=LON&condition=damaged").int_at("items.size") == 1
    expect agent.get("/crates?condition=clean").int_at("items.size") == 0

    events = agent.get("/crates/{id}/events")
    expect events.int_at("items.size") == 3 and events.text_at("items.2.note") == "Bent door"
    expect events.int_at("items.2.account_id") == 2
    expect agent.get("/crates/99/events").status() == 404
  })
}

test "an agent can't add or touch another city's crates" {
  with_server(() => {
    (_, sydney) = (add_city("LON"), add_city("SYD"))
    id = add_crate(3, "LON")
    expect sydney.post("/crates", `{"size":3,"city":"LON","is_clean":true}`).status() == 403
    for kind in ["cleaning", "damage", "repair", "retirement"] {
      expect care(sydney, id, kind).status() == 403
    }

    expect care(admin(), id, "retirement").status() == 200
  })
}

test "a crate that's registered dirty, or repaired, needs its own city's time for cleaning" {
  is_repaired = each(false, true)
  with_server(() => {
    _ = (add_city("LON"), add_city("SYD"), set_city("LON", cleaning_hours: 72))
    body = json.object().put("size", 3).put("city", "LON").put("is_clean", is_repaired).finish()
    id = admin().post("/crates", body).int_at("id")
    if is_repaired {
      _ = (care(admin(), id, "damage"), care(admin(), id, "repair"))
    }

    expect care(admin(), id, "cleaning").status() == 200
    expect refusal(assign(book(3, "LON", "SYD", 3), id)) == "not_ready"
    expect assign(book(3, "LON", "SYD", 4), id).status() == 200
  })
}

// Corrects a crate, and returns the journeys that this takes it off.
fn released_by_correcting(crate_id: Int, size: Int) -> List<Int> {
  reply = correct(admin(), crate_id, size)
  expect reply.status() == 200 and shown(crate_id).size == size
  released = json.decode<Released>(reply.body).released
  expect released.all(it => it.crate_id == crate_id)
  released.map(it => it.journey_id)
}

fn shown(id: Int) -> CrateView { json.decode<CrateView>(admin().get("/crates/{id}").body) }

fn history(id: Int) -> List<PastEvent> {
  json.decode<List<PastEvent>>(admin().get("/crates/{id}/events").json_at("items"))
}

test "a correction changes only the size, and is in the history once" {
  with_cities(() => {
    (agent, id) = (add_agent("LON"), add_crate(2, "LON"))
    before = shown(id)
    for _ in 0..2 {
      reply = agent.patch("/crates/{id}", `{"size":3,"note":"Measured"}`)
      expect reply.status() == 200 and reply.body == `{"released":[]}`
      expect shown(id) == CrateView { ..before, size: 3 }
      expect agent.get("/stock").body
        == `{"total":1,"items":[{"city":"LON","size":3,"condition":"clean","count":1}]}`
      expect history(id).map(it => it.kind) == [:registration, :correction]
    }

    entry = history(id)[1]
    expect entry.account_id == 2 and entry.city == "LON" and entry.note == "Measured"
    expect entry.old_size == 2 and entry.new_size == 3
    expect not agent.get("/crates/{id}/events").json_at("items.0").contains("_size")
  })
}

test "the plan goes by a corrected size" {
  with_cities(() => {
    (id, booking) = (add_crate(2, "LON"), book(3, "LON", "SYD", 2))
    expect get_plan().total_cents == 14_000
    expect released_by_correcting(id, 3) == []
    plan = get_plan()
    expect plan.assignments.map(it => (it.booking_id, it.crate_id)) == [(booking, id)]
    expect plan.total_cents == 0
    expect released_by_correcting(id, 1) == [] and get_plan().total_cents == 14_000
  })
}

// Promises crate 1, of size 4, to bookings 1 and 2, of size 3, with shipment 3 between them.
fn accept_a_round_trip() {
  _ = (add_crate(4, "LON"), book(3, "LON", "SYD", 2), book(3, "LON", "SYD", 12))
  expect accept(get_plan()).status() == 200 and shown(1).promised_to == [1, 3, 2]
}

test "a corrected crate keeps its promises, and its shipment keeps its price" {
  with_cities(() => {
    accept_a_round_trip()
    for size in [5, 3] {
      expect released_by_correcting(1, size) == [] and shown(1).promised_to == [1, 3, 2]
      expect admin().get("/shipments/3").int_at("freight_cents") == 6_000
      expect get_plan() == Plan {}
    }
  })
}

test "a crate that proves too small for an animal is released from that journey on" {
  with_cities(() => {
    accept_a_round_trip()
    expect admin().patch("/bookings/2", `{"size":4}`).status() == 200
    expect released_by_correcting(1, 3) == [2] and shown(1).promised_to == [1, 3]
    expect released_by_correcting(1, 2) == [1, 3] and shown(1).promised_to == []
    expect admin().get("/shipments/3").text_at("status") == "canceled"
    expect refusal(record_departure(admin(), 1, [1])) == "no_crate"
    expect get_plan().total_cents == 34_000
  })
}

test "a crate is corrected once it has arrived, and its journey stays on record" {
  size = each(3, 1)
  with_cities(() => {
    (sydney, id, booking) = (add_agent("SYD"), add_crate(2, "LON"), book(2, "LON", "SYD", 2))
    _ = (assign(booking, id), record_departure(admin(), booking, [id]))
    expect refusal(correct(admin(), id, size)) == "traveling"
    expect refusal(correct(admin(), id, 2)) == "traveling"
    expect correct(sydney, id, size).status() == 403

    expect record_arrival(sydney, booking).status() == 200
    made = sydney.get("/bookings/{booking}")
    expect correct(sydney, id, size).status() == 200
    expect shown(id).size == size and shown(id).condition == :dirty
    expect shown(id).ready_at == time_at(made, "arrives_at") + 24h
    expect sydney.get("/bookings/{booking}").body == made.body and made.int_at("crate_id") == id
  })
}

test "a nest that has arrived stays on record, even if its crates couldn't have nested" {
  with_cities(() => {
    crate_ids = [4, 2].map(size => add_crate(size, "SYD"))
    id = ship([crate_ids]).int_at("id")
    _ = (record_departure(admin(), id, crate_ids), record_arrival(admin(), id))
    made = admin().get("/shipments/{id}").body
    expect released_by_correcting(1, 1) == [] and released_by_correcting(2, 6) == []
    expect admin().get("/shipments/{id}").body == made
  })
}

test "a damaged crate can be corrected, and a retired one can't" {
  with_cities(() => {
    id = add_crate(2, "LON")
    _ = care(admin(), id, "damage")
    expect released_by_correcting(id, 3) == [] and shown(id).condition == :damaged
    _ = care(admin(), id, "retirement")
    expect refusal(correct(admin(), id, 4)) == "retired"
  })
}

test "a correction that's refused changes nothing" {
  with_cities(() => {
    (sydney, id) = (add_agent("SYD"), add_crate(2, "LON"))
    before = stored()
    expect correct(sydney, id, 3).status() == 403
    for body in [`{"size":0}`, `{"size":7}`, `{"note":"Measured"}`, `{"size":3,"city":"SYD"}`] {
      expect admin().patch("/crates/{id}", body).status() == 400
    }

    wordy = json.object().put("size", 3).put("note", "a".repeat(2_001)).finish()
    expect admin().patch("/crates/{id}", wordy).status() == 400
    expect correct(admin(), 99, 3).status() == 404
    expect stored() == before
  })
}

test "a corrected crate leaves a planned nest just when it no longer fits" {
  (id, least, most, rest) =
    each((1, 4, 6, "[[2,3],[4]]"), (2, 3, 4, "[[1,3],[4]]"), (3, 1, 2, "[[1,2],[4]]"))
  with_cities(() => {
    registered = [5, 3, 2, 3]
    for size in registered { _ = add_crate(size, "SYD") }
    for size in 1..=6 {
      shipment = ship([[1, 2, 3], [4]]).int_at("id")
      fits = least <= size <= most
      expect released_by_correcting(id, size) == if fits { [] } else { [shipment] }
      left = admin().get("/shipments/{shipment}")
      expect left.json_at("nests") == if fits { "[[1,2,3],[4]]" } else { rest }
      expect left.int_at("freight_cents") == if id == 1 and not fits { 10_000 } else { 13_000 }

      _ = record_cancellation(admin(), shipment)
      _ = correct(admin(), id, registered[id - 1])
    }
  })
}

test "a crate that leaves a nest keeps its earlier journeys, and loses all the later ones" {
  with_cities(() => {
    _ = (add_crate(4, "SYD"), add_crate(2, "SYD"), add_crate(3, "SYD"))
    nests: List<List<Int>> = [[1], [1, 2], [1, 3]]
    for i, nest in nests {
      expect ship([nest], departs_on: 2 + 10 * i).status() == 201
      expect assign(book(1 + i, "LON", "SYD", 8 + 10 * i), 1).status() == 200
    }

    expect released_by_correcting(1, 2) == [3, 4, 5, 6]
    expect [1, 2, 3].map(id => shown(id).promised_to) == [[1, 2], [3], [5]]
  })
}

test "a corrected crate isn't put out of a nest by one whose promise the clock has just broken" {
  with_cities(() => {
    (late, inner, out) = (add_crate(3, "LON"), add_crate(2, "SYD"), book(3, "LON", "SYD", 2))
    _ = (assign(out, late), record_departure(admin(), out, [late]))
    id = ship([[late, inner]], departs_on: 4).int_at("id")
    just_miss(march(3))
    expect shown(late).promised_to == [id]
    expect correct(admin(), inner, 4).json_at("released") == `[{"crate_id":1,"journey_id":2}]`
    left = admin().get("/shipments/{id}")
    expect left.json_at("nests") == "[[{inner}]]" and left.int_at("freight_cents") == 4_000
  })
}

test "a shipment can't leave if a correction shows that its city needs the crate" {
  (staying, shipped, corrected, size) = each((3, 3, 1, 2), (2, 2, 2, 3))
  with_cities(() => {
    _ = (add_crate(staying, "SYD"), add_crate(shipped, "SYD"), book(3, "SYD", "NYC", 9))
    id = ship([[2]]).int_at("id")
    expect released_by_correcting(corrected, size) == []
    expect get_plan().cancellations == [id]
    expect refusal(record_departure(admin(), id, [2])) == "shortage"
  })
}

test "corrections that race leave a nest that fits, and a history with no gap" {
  with_cities(() => {
    _ = (add_crate(5, "SYD"), add_crate(1, "SYD"), ship([[1, 2]]))
    asked = [(1, 3), (2, 4), (1, 2)]  // Any one alone would fit.
    statuses = tasks.map_index(3, i => correct(admin(), asked[i].0, asked[i].1).status())
    expect statuses == [200, 200, 200]
    expect shown(1).promised_to + shown(2).promised_to == [1]
    [first, second] = history(1).filter(it => it.kind is :correction)
      else panic("both of its corrections are recorded")
    expect first.old_size == 5 and second.old_size == first.new_size
    expect second.new_size == shown(1).size
  })
}

test "an animal doesn't leave in a crate that's found too small at the same moment" {
  with_cities(() => {
    _ = assign(book(3, "LON", "SYD", 2), add_crate(3, "LON"))
    statuses = tasks.map_index(2, i => if i == 0 {
      correct(admin(), 1, 2).status()
    } else {
      record_departure(admin(), 1, [1]).status()
    })

    expect statuses.sorted() == [200, 409]
    expect shown(1).size == if shown(1).city is none { 3 } else { 2 }
  })
}
