import keys
import tasks
import server/scenarios { anonymous, wait }
import ../scenes { add_city, admin, set_city, with_server, with_token }

with scenarios, Keys, keys.KeyChecks = scenes.fake_keys()

test "only coordinators manage accounts and cities" {
  with_server(() => {
    agent = add_city("LON")
    expect agent.get("/cities").status() == 200 and anonymous().get("/cities").status() == 401
    expect set_city("LON", client: agent).status() == 403
    expect agent.get("/accounts").status() == 403
    expect agent.post("/accounts", `{"name":"me","role":"coordinator"}`).status() == 403
    expect agent.post("/accounts/1/token", "").status() == 403
    expect agent.delete("/accounts/1/token").status() == 403
    expect admin().get("/accounts").text_at("items.1.city") == "LON"
  })
}

test "a token stops working once it's replaced or revoked" {
  with_server(() => {
    (london, sydney) = (add_city("LON"), add_city("SYD"))
    expect admin().post("/accounts/2/token", "").status() == 201
    expect london.get("/cities").status() == 401 and sydney.get("/cities").status() == 200
    expect admin().delete("/accounts/3/token").status() == 204
    expect sydney.get("/cities").status() == 401
  })
}

test "revoking the admin account's token leaves ADMIN_TOKEN working" {
  with_server(() => {
    holder = with_token("Eve", admin().post("/accounts/1/token", "").text_at("token"))
    expect holder.get("/plan").status() == 200
    expect admin().delete("/accounts/1/token").status() == 204
    expect holder.get("/plan").status() == 401
    expect admin().post("/accounts", `{"name":"Ann","role":"coordinator"}`).status() == 201
  })
}

test "a coordinator who is revoked partway through a request can't issue themselves a new token" {
  with_server(() => {
    id = admin().post("/accounts", `{"name":"Eve","role":"coordinator"}`).int_at("id")
    eve = with_token("Eve", admin().post("/accounts/{id}/token", "").text_at("token"))
    statuses = tasks.map_index(2, i => {
      if i == 0 {
        return eve.with_slow_body(2s).post("/accounts/{id}/token", `{ }`).status()
      }

      wait(1s)
      admin().delete("/accounts/{id}/token").status()
    })

    expect statuses == [401, 204]
  })
}

test "a coordinator manages agents, but only ADMIN_TOKEN manages coordinators" {
  own_id = each(1, 3)  // The admin account, and an ordinary one.
  with_server(() => {
    _ = add_city("LON")
    coordinator = `{"name":"Eve","role":"coordinator"}`
    for id in [3, 4] {
      expect admin().post("/accounts", coordinator).int_at("id") == id
    }

    holders = [1, 3, 4].map(id => {
      (id, with_token("{id}", admin().post("/accounts/{id}/token", "").text_at("token")))
    })

    eve = (holders.first_where(holder => holder.0 == own_id) else panic("it's listed")).1
    for (id, holder) in holders {
      expect eve.post("/accounts/{id}/token", "").status() == 403
      expect eve.delete("/accounts/{id}/token").status() == 403
      expect holder.get("/plan").status() == 200
    }

    expect eve.post("/accounts", coordinator).status() == 403
    expect eve.get("/accounts").int_at("items.size") == 4
    expect eve.post("/accounts/9/token", "").status() == 404
    expect eve.delete("/accounts/9/token").status() == 404

    expect eve.post("/accounts", `{"name":"Ann","role":"agent","city":"LON"}`).int_at("id") == 5
    ann = with_token("Ann", eve.post("/accounts/5/token", "").text_at("token"))
    expect ann.get("/cities").status() == 200
    expect eve.delete("/accounts/5/token").status() == 204 and ann.get("/cities").status() == 401
  })
}

test "an agent has a known city, and a coordinator has none" {
  with_server(() => {
    _ = add_city("LON")
    for body in [
      `{"name":"Ann","role":"agent"}`,
      `{"name":"Ann","role":"agent","city":"OSL"}`,
      `{"name":"Ann","role":"coordinator","city":"LON"}`,
    ] {
      expect admin().post("/accounts", body).status() == 400
    }
  })
}
