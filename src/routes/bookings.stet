// Coordinators enter upcoming moves, with the size of crate that each animal needs.
import error
import json { Json }
import sql { Row }
import server/db { Page, Tx }
import server/http { Created, SignedIn, Staff }
import server/row
import server/verbs { Verbs }
import ../core/journey { Status }
import ../core/network { CityCode, CrateSize }
import ../store/places
import ./common { Added, Name, Paging }

pub fn add_routes(edit router: http.Router<Text>) {
  router.query("GET /bookings", list_bookings)
  router.query("GET /bookings/:id", show_booking)
  router.change("POST /bookings", add_booking)
}

data Terms is Json, Row {
  animal: Name,
  size: CrateSize,
  origin: CityCode,
  destination: CityCode,
  departs_at: Moment,
  arrives_at: Moment,
}

data Booking is Json, Row {
  id: Int,
  status: Status,
  animal: Text,
  size: CrateSize,
  origin: CityCode,
  destination: CityCode,
  departs_at: Moment,
  arrives_at: Moment,
}

fn bookings() -> sql.Rows<Booking> {
  """
    select id, status, coalesce(animal, '') as animal, size, origin, destination, departs_at,
      arrives_at
    from journey where kind = 'booking'
    """
}

data Filter is http.Query { status: Status?, city: CityCode? }

fn list_bookings(_: SignedIn<Text>, edit tx: Tx, filter: Filter, paging: Paging) -> Page<Booking> {
  var rows = bookings()
  if filter.status is some(status) { rows = rows.where("status = {status}") }
  if filter.city is some(city) { rows = rows.where("{city} in (origin, destination)") }
  tx.page<Booking>(rows, "id", paging.page())
}

fn show_booking(_: SignedIn<Text>, edit tx: Tx, id: Int) -> Booking {
  error.found(tx.find<Booking>(bookings(), id))
}

fn add_booking(_: Staff<Text>, edit tx: Tx, terms: Terms) -> Created<Added> {
  common.check_upcoming("departs_at", terms.departs_at)
  check_terms(edit tx, terms)
  Created(row.required(tx.execute_one<Added>("""
    insert into journey (kind, animal, size, origin, destination, departs_at, arrives_at)
    values ('booking', {terms.animal}, {terms.size}, {terms.origin}, {terms.destination},
      {terms.departs_at}, {terms.arrives_at})
    returning id
    """)))
}

fn check_terms(edit tx: Tx, terms: Terms) {
  _ = places.named_city(edit tx, "origin", terms.origin)
  _ = places.named_city(edit tx, "destination", terms.destination)
  if terms.origin == terms.destination {
    fail common.bad_field("destination", "must differ from the origin")
  }

  if not (terms.departs_at < terms.arrives_at <= terms.departs_at + 24h * 365) {
    fail common.bad_field("arrives_at", "must be after departs_at, by a year at most")
  }
}
