// Coordinators enter upcoming moves, with the size of crate that each animal needs.
import error
import json { Json }
import sql { Row }
import server/db { Page, Tx }
import server/http { Created }
import server/row
import server/verbs { Verbs }
import ../access { Coordinator, Login, Worker }
import ../core/journey { Journey, Status }
import ../core/network { CityCode, CrateSize }
import ../store/journeys
import ../store/places
import ../store/promises
import ./common { Added, JourneyFilter, Name, Paging, Released }

pub fn add_routes(edit router: http.Router<Login>) {
  router.query("GET /bookings", list_bookings)
  router.query("GET /bookings/:id", show_booking)
  router.change("POST /bookings", add_booking)
  router.change("PATCH /bookings/:id", change_booking)
  router.change("PUT /bookings/:id/crate", assign_crate)
  router.change("DELETE /bookings/:id/crate", unassign_crate)
}

data Terms is Json, Row {
  animal: Name,
  size: CrateSize,
  origin: CityCode,
  destination: CityCode,
  departs_at: Moment,
  arrives_at: Moment,
}

data Booking is Json, Row {
  id: Int,
  status: Status,
  animal: Text,
  size: CrateSize,
  origin: CityCode,
  destination: CityCode,
  departs_at: Moment,
  arrives_at: Moment,
  crate_id: Int?,
}

fn bookings() -> sql.Rows<Booking> {
  """
    select id, status, coalesce(animal, '') as animal, size, origin, destination, departs_at,
      arrives_at, (select crate_id from leg where journey_id = journey.id) as crate_id
    from journey where kind = 'booking'
    """
}

fn list_bookings(_: Worker, edit tx: Tx, filter: JourneyFilter, paging: Paging) -> Page<Booking> {
  tx.page<Booking>(filter.applied_to(bookings()), "id", paging.page())
}

fn show_booking(_: Worker, edit tx: Tx, id: Int) -> Booking {
  error.found(tx.find<Booking>(bookings(), id))
}

fn add_booking(_: Coordinator, edit tx: Tx, terms: Terms) -> Created<Added> {
  common.check_upcoming("departs_at", terms.departs_at)
  check_terms(edit tx, terms)
  Created(row.required(tx.execute_one<Added>("""
    insert into journey (kind, animal, size, origin, destination, departs_at, arrives_at)
    values ('booking', {terms.animal}, {terms.size}, {terms.origin}, {terms.destination},
      {terms.departs_at}, {terms.arrives_at})
    returning id
    """)))
}

fn check_terms(edit tx: Tx, terms: Terms) {
  _ = places.named_city(edit tx, "origin", terms.origin)
  _ = places.named_city(edit tx, "destination", terms.destination)
  if terms.origin == terms.destination {
    fail common.bad_field("destination", "must differ from the origin")
  }

  if not (terms.departs_at < terms.arrives_at <= terms.departs_at + 24h * 365) {
    fail common.bad_field("arrives_at", "must be after departs_at, by a year at most")
  }
}

pub fn planned_booking(edit tx: Tx, id: Int) -> Journey {
  booking = journeys.find(edit tx, id)
  if booking.kind is not :booking { fail error.not_found() }
  common.check_status(booking, :planned)
  booking
}

fn change_booking(
  coordinator: Coordinator,
  edit tx: Tx,
  id: Int,
  patch: http.Patch<Terms>,
) -> Released {
  // The clock is read first, so that a new departure is never already overdue as it's settled.
  var act = common.act_of_coordinator(coordinator)
  _ = planned_booking(edit tx, id)
  before = row.required(tx.one<Terms>("select * from {bookings()} booking where id = {id}"))
  terms = patch.applied_to(before)
  if terms.departs_at != before.departs_at { common.check_upcoming("departs_at", terms.departs_at) }
  check_terms(edit tx, terms)
  tx.must_change("""
    update journey set animal = {terms.animal}, size = {terms.size}, origin = {terms.origin},
      destination = {terms.destination}, departs_at = {terms.departs_at},
      arrives_at = {terms.arrives_at}
    where id = {id}
    """)

  promises.settle(edit tx, journeys.crate_ids(edit tx, id), edit act)
  Released(act)
}

data Assignment is Json { crate_id: Int }

// Takes the place of any crate that the booking had.
fn assign_crate(coordinator: Coordinator, edit tx: Tx, id: Int, wanted: Assignment) -> Released {
  var act = common.act_of_coordinator(coordinator)
  booking = planned_booking(edit tx, id)
  found = promises.settle_and_load(edit tx, [wanted.crate_id], edit act)
  var tracked = error.check_field("crate_id", found.first(), "isn't a crate")
  if tracked.is_promised_to(id) { return Released(act) }

  promises.release_all(edit tx, id, edit act)
  promises.save(edit tx, [promises.make(edit tracked, booking, act)], act)
  Released(act)
}

fn unassign_crate(coordinator: Coordinator, edit tx: Tx, id: Int) -> Released {
  _ = planned_booking(edit tx, id)
  var act = common.act_of_coordinator(coordinator)
  promises.release_all(edit tx, id, edit act)
  Released(act)
}
