// Coordinators say where empties can be shipped, and at what price.
import error
import json { Json }
import server/db { Tx }
import server/http
import server/verbs { Verbs }
import ../access { Coordinator, Login, Worker }
import ../core/network { Cents, CityCode, Hours, Lane, size_count }
import ../store/places

pub fn add_routes(edit router: http.Router<Login>) {
  router.query("GET /lanes", list_lanes)
  router.change("PUT /lanes/:origin/:destination", put_lane)
  router.change("DELETE /lanes/:origin/:destination", close_lane)
}

data Lanes is Json { items: List<Lane> }

fn list_lanes(_: Worker, edit tx: Tx) -> Lanes { Lanes { items: places.lanes(edit tx) } }

data LaneTerms is Json { transit_hours: Hours, freight_cents: [Cents; size_count] }

fn put_lane(
  _: Coordinator,
  edit tx: Tx,
  origin: CityCode,
  destination: CityCode,
  terms: LaneTerms,
) {
  _ = places.named_city(edit tx, "origin", origin)
  _ = places.named_city(edit tx, "destination", destination)
  if origin == destination { fail error.bad_request("a lane joins two different cities") }
  tx.execute("""
    insert into lane (origin, destination, transit_hours, freight_cents)
    values ({origin}, {destination}, {terms.transit_hours}, {terms.freight_cents}::bigint[])
    on conflict (origin, destination) do update set
      transit_hours = excluded.transit_hours,
      freight_cents = excluded.freight_cents
    """)
}

fn close_lane(_: Coordinator, edit tx: Tx, origin: CityCode, destination: CityCode) {
  tx.must_change("delete from lane where origin = {origin} and destination = {destination}")
}
