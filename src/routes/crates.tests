import keys
import server/scenarios
import ../scenes {
  add_city, add_crate, admin, assign, book, care, city_terms, refusal, with_server,
}

with scenarios, Keys, keys.KeyChecks = scenes.fake_keys()

test "a crate's care is kept in its history" {
  with_server(() => {
    agent = add_city("LON")
    id = agent.post("/crates", `{"size":3,"city":"LON","is_clean":false}`).int_at("id")
    expect agent.get("/crates/{id}").text_at("ready_at").starts_with("2027-03-02T09:0")
    expect care(agent, id, "cleaning").status() == 200
    expect refusal(care(agent, id, "cleaning")) == "not_dirty"
    expect agent.post("/crates/{id}/events", `{"kind":"damage","note":"Bent door"}`).status() == 200
    expect agent.get("/crates?city=LON&condition=damaged").int_at("items.size") == 1
    expect agent.get("/crates?condition=clean").int_at("items.size") == 0

    events = agent.get("/crates/{id}/events")
    expect events.int_at("items.size") == 3 and events.text_at("items.2.note") == "Bent door"
    expect events.int_at("items.2.account_id") == 2
    expect agent.get("/crates/99/events").status() == 404
  })
}

test "an agent can't add or touch another city's crates" {
  with_server(() => {
    (_, sydney) = (add_city("LON"), add_city("SYD"))
    id = add_crate(3, "LON")
    expect sydney.post("/crates", `{"size":3,"city":"LON","is_clean":true}`).status() == 403
    for kind in ["cleaning", "damage", "repair", "retirement"] {
      expect care(sydney, id, kind).status() == 403
    }

    expect care(admin(), id, "retirement").status() == 200
  })
}

test "a crate that's registered dirty, or repaired, needs its own city's time for cleaning" {
  is_repaired = each(false, true)
  with_server(() => {
    _ = (add_city("LON"), add_city("SYD"), admin().put("/cities/LON", city_terms(72)))
    body = json.object().put("size", 3).put("city", "LON").put("is_clean", is_repaired).finish()
    id = admin().post("/crates", body).int_at("id")
    if is_repaired {
      _ = (care(admin(), id, "damage"), care(admin(), id, "repair"))
    }

    expect care(admin(), id, "cleaning").status() == 200
    expect refusal(assign(book(3, "LON", "SYD", 3), id)) == "not_ready"
    expect assign(book(3, "LON", "SYD", 4), id).status() == 200
  })
}
