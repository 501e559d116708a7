import keys
import server/scenarios { anonymous }
import ../scenes { add_city, admin, city_terms, with_server }

with scenarios, Keys, keys.KeyChecks = scenes.fake_keys()

test "only coordinators manage accounts and cities" {
  with_server(() => {
    agent = add_city("LON")
    expect agent.get("/cities").status() == 200 and anonymous().get("/cities").status() == 401
    expect agent.put("/cities/LON", city_terms()).status() == 403
    expect agent.get("/accounts").status() == 403
    expect agent.post("/accounts", `{"name":"me","role":"coordinator"}`).status() == 403
    expect agent.post("/accounts/1/token", "").status() == 403
    expect agent.delete("/accounts/1/token").status() == 403
    expect admin().get("/accounts").text_at("items.1.city") == "LON"
  })
}

test "a token stops working once it's replaced or revoked" {
  with_server(() => {
    (london, sydney) = (add_city("LON"), add_city("SYD"))
    expect admin().post("/accounts/2/token", "").status() == 201
    expect london.get("/cities").status() == 401 and sydney.get("/cities").status() == 200
    expect admin().delete("/accounts/3/token").status() == 204
    expect sydney.get("/cities").status() == 401
  })
}

test "an agent has a known city, and a coordinator has none" {
  with_server(() => {
    _ = add_city("LON")
    for body in [
      `{"name":"Ann","role":"agent"}`,
      `{"name":"Ann","role":"agent","city":"OSL"}`,
      `{"name":"Ann","role":"coordinator","city":"LON"}`,
    ] {
      expect admin().post("/accounts", body).status() == 400
    }
  })
}
