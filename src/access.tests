// Who may call each route.
import keys
import tasks
import server/scenarios { TestClient, anonymous, wait }
import server/test_db
import ./scenes { add_city, admin, with_server, with_token }

with scenarios, Keys, keys.KeyChecks = scenes.fake_keys()

const for_coordinators: List<Text> = [
  "GET /accounts",
  "POST /accounts",
  "POST /accounts/1/token",
  "DELETE /accounts/1/token",
  "PUT /cities/LON",
  "PUT /lanes/SYD/LON",
  "DELETE /lanes/SYD/LON",
  "POST /bookings",
  "PATCH /bookings/1",
  "PUT /bookings/1/crate",
  "DELETE /bookings/1/crate",
  "POST /shipments",
  "POST /journeys/1/cancellation",
  "GET /plan",
  "POST /plan/acceptance",
]

const for_agents_too: List<Text> = [
  "GET /cities",
  "GET /lanes",
  "GET /bookings",
  "GET /bookings/1",
  "GET /shipments",
  "GET /shipments/1",
  "GET /crates",
  "GET /crates/1",
  "GET /crates/1/events",
  "GET /stock",
  "GET /projection",
  "GET /dependencies",
  "POST /crates",
  "POST /crates/1/events",
  "PATCH /crates/1",
  "POST /journeys/1/departure",
  "POST /journeys/1/delay",
  "POST /journeys/1/arrival",
]

fn status_of(client: TestClient, route: Str) -> Int {
  (method, path) = route.cut(' ')
  client.call(method, path else panic("a route has a path"), `{ }`).status()
}

test "a stranger may call no route, and an agent none of the coordinators'" {
  with_server(() => {
    agent = add_city("LON")
    routes = for_coordinators + for_agents_too
    expect routes.filter(route => status_of(anonymous(), route) != 401) == []
    expect routes.filter(route => status_of(agent, route) == 403) == for_coordinators
  })
}

test "no route serves a request whose token was revoked or replaced while it was being sent" {
  ending = each("DELETE /accounts/2/token", "POST /accounts/2/token")
  with_server(() => {
    _ = admin().post("/accounts", `{"name":"Eve","role":"coordinator"}`)
    served = (for_coordinators + for_agents_too).filter(route => {
      eve = with_token("Eve", admin().post("/accounts/2/token", "").text_at("token"))
      statuses = tasks.map_index(2, i => {
        if i == 0 { return status_of(eve.with_slow_body(2s), route) }
        wait(1s)
        status_of(admin(), ending)
      })

      statuses[0] != 401
    })

    expect served == []
  })
}

type AccountId = Int where 1 <= it <= 6
type Try = add_agent | add_coordinator | issue(AccountId) | revoke(AccountId)
type Tries = List<Try> where it.size <= 10

test "with every token that they come by, a coordinator changes no coordinator's access" (
  tries: Tries,
  is_admin_account: Bool,
) {
  with_server(() => {
    _ = add_city("LON")
    for _ in 0..2 {
      _ = admin().post("/accounts", `{"name":"Eve","role":"coordinator"}`)
    }

    _ = admin().post("/accounts/4/token", "")
    own_token = if is_admin_account { "/accounts/1/token" } else { "/accounts/3/token" }
    var tokens: List<Text> = [admin().post(own_token, "").text_at("token")]
    before = coordinators()
    for attempt in tries {
      for token in copy tokens {
        eve = with_token("Eve", token)
        reply = match attempt {
          :add_agent => eve.post("/accounts", `{"name":"Eve","role":"agent","city":"LON"}`)
          :add_coordinator => eve.post("/accounts", `{"name":"Eve","role":"coordinator"}`)
          :issue(id) => eve.post("/accounts/{id}/token", "")
          :revoke(id) => eve.delete("/accounts/{id}/token")
        }

        if attempt is :issue(_) and reply.status() == 201 { tokens.push(reply.text_at("token")) }
      }
    }

    expect coordinators() == before
    expect admin().delete(own_token).status() == 204
    expect tokens.all(token => with_token("Eve", token).get("/accounts").status() is 401 | 403)
  })
}

fn coordinators() -> List<List<Text?>> {
  test_db.rows("select id, token_hash::text from account where role = 'coordinator' order by id")
}
