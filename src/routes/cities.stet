// Coordinators describe the cities.
import json { Json }
import server/db { Tx }
import server/http
import server/verbs { Verbs }
import ../access { Coordinator, Login, Worker }
import ../core/network { Cents, City, CityCode, Hours, size_count }
import ../store/journeys
import ../store/places
import ../store/promises
import ./common { Name, Released }

pub fn add_routes(edit router: http.Router<Login>) {
  router.query("GET /cities", list_cities)
  router.change("PUT /cities/:code", put_city)
}

data Cities is Json { items: List<City> }

fn list_cities(_: Worker, edit tx: Tx) -> Cities { Cities { items: places.cities(edit tx) } }

data CityTerms is Json { name: Name, cleaning_hours: Hours, crate_cents: [Cents?; size_count] }

fn put_city(coordinator: Coordinator, edit tx: Tx, code: CityCode, terms: CityTerms) -> Released {
  tx.execute("""
    insert into city (code, name, cleaning_hours, crate_cents)
    values ({code}, {terms.name}, {terms.cleaning_hours}, {terms.crate_cents}::bigint[])
    on conflict (code) do update set
      name = excluded.name,
      cleaning_hours = excluded.cleaning_hours,
      crate_cents = excluded.crate_cents
    """)

  // Slower cleaning may leave no time for what the crates that are coming here were to do next.
  crate_ids = journeys.crates_bound_for(edit tx, code)
  var act = common.act_of_coordinator(coordinator)
  promises.settle(edit tx, crate_ids, edit act)
  Released(act)
}
