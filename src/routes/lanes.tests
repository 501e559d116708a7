import keys
import server/scenarios
import ../scenes { add_city, admin, lane_terms, with_server }

with scenarios, Keys, keys.KeyChecks = scenes.fake_keys()

test "a coordinator opens, changes and closes a lane between two known cities" {
  with_server(() => {
    (agent, _) = (add_city("LON"), add_city("SYD"))
    expect agent.put("/lanes/SYD/LON", lane_terms()).status() == 403
    expect admin().put("/lanes/SYD/OSL", lane_terms()).status() == 400
    expect admin().put("/lanes/SYD/SYD", lane_terms()).status() == 400
    expect admin().put("/lanes/SYD/LON", lane_terms()).status() == 204
    expect admin().put("/lanes/SYD/LON", lane_terms(transit_hours: 72)).status() == 204
    expect agent.get("/lanes").int_at("items.0.transit_hours") == 72

    expect agent.delete("/lanes/SYD/LON").status() == 403
    expect admin().delete("/lanes/LON/SYD").status() == 404
    expect admin().delete("/lanes/SYD/LON").status() == 204
    expect agent.get("/lanes").int_at("items.size") == 0
  })
}
