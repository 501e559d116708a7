import keys
import server/scenarios
import ../scenes {
  add_crate, admin, care, open_lane, record_arrival, record_departure, ship, with_lane_to_dublin,
  with_server,
}

with scenarios, Keys, keys.KeyChecks = scenes.fake_keys()

fn Stock.in_city(self, city: CityCode?) -> Int {
  @items.filter(item => item.city == city).sum(item => item.count)
}

// Returns how many crates are in Sydney, traveling, and in London.
fn counted() -> (Int, Int, Int) {
  stock = json.decode<Stock>(admin().get("/stock").body)
  (sydney, traveling, london) = (stock.in_city("SYD"), stock.in_city(none), stock.in_city("LON"))
  expect stock.total == sydney + traveling + london
  (sydney, traveling, london)
}

test "each nested crate is counted once, before, during and after its journey" {
  with_server(() => {
    (sydney, london) = open_lane()
    for size in [5, 3, 1, 2, 2] { _ = add_crate(size, "SYD") }
    id = ship([[1, 2, 3], [4]]).int_at("id")
    expect counted() == (5, 0, 0)
    expect admin().get("/crates/3").json_at("promised_to") == "[{id}]"

    _ = record_departure(sydney, id, [1, 2, 3, 4])
    expect counted() == (1, 4, 0)
    expect admin().get("/crates/3").int_at("inside") == 2
    expect admin().get("/crates/2").int_at("inside") == 1
    expect not admin().get("/crates/4").contains("inside")

    _ = record_arrival(london, id)
    expect counted() == (1, 0, 4) and not admin().get("/crates/3").contains("inside")
    _ = (care(london, 1, "damage"), care(london, 2, "retirement"))
    expect counted() == (1, 0, 3)
  })
}

test "a nested crate that's retired on the way stays out of the stock, and the others arrive" {
  with_lane_to_dublin(() => {
    crate_ids = [5, 3, 1].map(size => add_crate(size, "LON"))
    id = ship([crate_ids], "LON", "DUB").int_at("id")
    expect record_departure(admin(), id, crate_ids).status() == 200
    expect care(admin(), crate_ids[1], "retirement").status() == 200
    expect admin().get("/stock").int_at("total") == 2

    expect record_arrival(admin(), id).status() == 200
    small = Count { city: "DUB", journey_id: none, size: 1, condition: :dirty, count: 1 }
    expect json.decode<Stock>(admin().get("/stock").body)
      == Stock { total: 2, items: [small, Count { ..small, size: 5 }] }
    expect admin().get("/crates/{crate_ids[1]}").text_at("condition") == "retired"
  })
}
