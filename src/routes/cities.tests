import keys
import server/scenarios { anonymous }
import server/test_db
import ../scenes { admin, city_terms, with_server }

with scenarios, Keys, keys.KeyChecks = scenes.fake_keys()

test "a city is added, and then replaced" {
  with_server(() => {
    expect anonymous().put("/cities/LON", city_terms()).status() == 401
    expect admin().put("/cities/LON", city_terms()).status() == 204
    expect admin().put("/cities/LON", city_terms(cleaning_hours: 6)).status() == 204
    expect test_db.rows("select cleaning_hours from city") == [["6"]]
  })
}

test "a city needs a proper code, time for cleaning, and an entry for each size" {
  with_server(() => {
    expect admin().put("/cities/london", city_terms()).status() == 404
    expect admin().put("/cities/LON", city_terms(cleaning_hours: 0)).status() == 400
    short = `{"name":"London","cleaning_hours":24,"crate_cents":[100,200]}`
    expect admin().put("/cities/LON", short).status() == 400
  })
}
