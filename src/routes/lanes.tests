import keys
import server/scenarios
import ../scenes {
  add_city, add_crate, admin, hour, record_departure, set_lane, ship_at, time_at,
  with_lane_to_dublin, with_server,
}

with scenarios, Keys, keys.KeyChecks = scenes.fake_keys()

test "a coordinator opens, changes and closes a lane between two known cities" {
  with_server(() => {
    (agent, _) = (add_city("LON"), add_city("SYD"))
    expect set_lane("SYD", "LON", client: agent).status() == 403
    expect set_lane("SYD", "OSL").status() == 400
    expect set_lane("SYD", "SYD").status() == 400
    expect set_lane("SYD", "LON").status() == 204
    expect set_lane("SYD", "LON", transit_hours: 72).status() == 204
    expect agent.get("/lanes").int_at("items.0.transit_hours") == 72

    expect agent.delete("/lanes/SYD/LON").status() == 403
    expect admin().delete("/lanes/LON/SYD").status() == 404
    expect admin().delete("/lanes/SYD/LON").status() == 204
    expect agent.get("/lanes").int_at("items.size") == 0
  })
}

test "a planned shipment keeps its price and its times when its lane is changed or closed" {
  with_lane_to_dublin(() => {
    crate_id = add_crate(3, "LON")
    id = ship_at([[crate_id]], "LON", "DUB", hour(48)).int_at("id")
    planned = admin().get("/shipments/{id}")
    expect planned.text_at("status") == "planned" and planned.int_at("freight_cents") == 700
    expect time_at(planned, "arrives_at") == hour(60)

    expect set_lane("LON", "DUB", transit_hours: 99, freight: [9_999; 6]).status() == 204
    expect admin().get("/shipments/{id}").body == planned.body
    expect admin().delete("/lanes/LON/DUB").status() == 204
    expect admin().get("/shipments/{id}").body == planned.body
    expect record_departure(admin(), id, [crate_id]).status() == 200
  })
}
