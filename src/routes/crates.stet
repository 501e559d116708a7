// Agents register crates, record their cleaning, damage and repair, and correct their sizes.
import error
import json { Json }
import sql { Row }
import server/db { Page, Tx }
import server/http { Created }
import server/row
import server/verbs { Verbs }
import ../access { Login, Worker }
import ../core/crate { Care, Condition }
import ../core/network { CityCode, CrateSize }
import ../store/crates { Event, EventKind }
import ../store/places
import ../store/promises
import ./common { Added, Paging, Released }

pub fn add_routes(edit router: http.Router<Login>) {
  router.query("GET /crates", list_crates)
  router.query("GET /crates/:id", show_crate)
  router.query("GET /crates/:id/events", list_events)
  router.change("POST /crates", register_crate)
  router.change("POST /crates/:id/events", record_care)
  router.change("PATCH /crates/:id", correct_size)
}

data CrateView is Json, Row {
  id: Int,
  size: CrateSize,
  condition: Condition,
  city: CityCode?,
  journey_id: Int?,
  inside: Int?,  // The crate that's directly around it, while it travels in a nest.
  ready_at: Moment,
  promised_to: List<Int>,
}

fn all_crates() -> sql.Rows<CrateView> {
  """
    select crate.*,
      (select around.crate_id from leg own join leg around using (journey_id, nest)
        where own.crate_id = crate.id and own.journey_id = crate.journey_id and around.id < own.id
        order by around.id desc limit 1) as inside,
      array(select leg.journey_id from leg join journey on journey.id = leg.journey_id
        where leg.crate_id = crate.id and status = 'planned' order by leg.id) as promised_to
    from crate
    """
}

data Filter is http.Query { city: CityCode?, condition: Condition? }

fn list_crates(_: Worker, edit tx: Tx, filter: Filter, paging: Paging) -> Page<CrateView> {
  var rows = all_crates()
  if filter.city is some(city) { rows = rows.where("city = {city}") }
  if filter.condition is some(condition) { rows = rows.where("condition = {condition}") }
  tx.page<CrateView>(rows, "id", paging.page())
}

fn show_crate(_: Worker, edit tx: Tx, id: Int) -> CrateView {
  error.found(tx.find<CrateView>(all_crates(), id))
}

data PastEvent is Json, Row {
  id: Int,
  at: Moment,
  kind: EventKind,
  account_id: Int?,
  city: CityCode?,
  journey_id: Int?,
  note: Text?,
  old_size: CrateSize?,
  new_size: CrateSize?,
}

fn list_events(_: Worker, edit tx: Tx, id: Int, paging: Paging) -> Page<PastEvent> {
  _ = crates.find(edit tx, id)
  events: sql.Rows<PastEvent> = "select * from crate_event where crate_id = {id}"
  tx.page<PastEvent>(events, "id", paging.page())
}

data NewCrate is Json { size: CrateSize, city: CityCode, is_clean: Bool }

fn register_crate(worker: Worker, edit tx: Tx, new: NewCrate) -> Created<Added> {
  worker.check_works_in(new.city)
  city = places.named_city(edit tx, "city", new.city)
  condition: Condition = if new.is_clean { :clean } else { :dirty }
  ready_at = Clock.now() + if new.is_clean { 0s } else { 1h * city.cleaning_hours }
  added = row.required(tx.execute_one<Added>("""
    insert into crate (size, condition, city, ready_at)
    values ({new.size}, {condition}, {new.city}, {ready_at}) returning id
    """))

  crates.record(edit tx, added.id, Event {
    kind: :registration,
    account_id: worker.id,
    city: new.city,
  })

  Created(added)
}

type Note = Text where it.char_count() <= 2_000
data NewCare is Json { kind: Care, note: Note? }

table event_of(care: Care) -> EventKind {
  :cleaning   => :cleaning
  :damage     => :damage
  :repair     => :repair
  :retirement => :retirement
}

fn record_care(worker: Worker, edit tx: Tx, id: Int, care: NewCare) -> Released {
  var act = common.act_of_worker(worker)
  var subject = crates.find(edit tx, id)
  city = subject.place.city()
  worker.check_works_in(city)

  // A traveling crate can't be repaired, so it needs no time for cleaning.
  hours = if city is some(code) {
    places.named_city(edit tx, "city", code).cleaning_hours
  } else {
    0
  }

  subject.receive(care.kind, act.now, 1h * hours) catch e { fail crates.refused(id, e) }
  crates.save(edit tx, subject)
  crates.record(edit tx, id, Event {
    kind: event_of(care.kind),
    account_id: worker.id,
    city,
    journey_id: subject.place.journey_id(),
    note: care.note,
  })

  promises.settle(edit tx, [id], edit act)
  Released(act)
}

data Correction is Json { size: CrateSize, note: Note? }

fn correct_size(worker: Worker, edit tx: Tx, id: Int, correction: Correction) -> Released {
  var act = common.act_of_worker(worker)
  subject = crates.find(edit tx, id)
  city = subject.place.city()
  worker.check_works_in(city)
  corrected = subject.corrected(correction.size) catch e { fail crates.refused(id, e) }
  if corrected == subject { return Released(act) }

  crates.record(edit tx, corrected.id, Event {
    kind: :correction,
    account_id: worker.id,
    city,
    note: correction.note,
    old_size: subject.size,
    new_size: corrected.size,
  })

  crates.save_size(edit tx, corrected)
  promises.settle_resized(edit tx, id, edit act)
  Released(act)
}
