// Departures, delays, arrivals and cancellations, which are the same for bookings and shipments.
import error
import json { Json }
import server/db { Tx }
import server/http
import server/verbs { Verbs }
import ../access { Coordinator, Login, Worker }
import ../store/crates { Event }
import ../store/journeys
import ../store/promises { Act }
import ./common { Released }
import ./shipments

pub fn add_routes(edit router: http.Router<Login>) {
  router.change("POST /journeys/:id/departure", depart)
  router.change("POST /journeys/:id/delay", delay)
  router.change("POST /journeys/:id/arrival", arrive)
  router.change("POST /journeys/:id/cancellation", cancel)
}

// The agent lists the crates that are leaving, since a promise may have been released since they
// last looked.
data Departure is Json { crate_ids: List<Int> }

fn depart(worker: Worker, edit tx: Tx, id: Int, counted: Departure) -> Released {
  var act = common.act_of_worker(worker)
  journey = journeys.find(edit tx, id)
  worker.check_works_in(journey.origin)
  common.check_status(journey, :planned)

  found = promises.settle_and_load(edit tx, journeys.crate_ids(edit tx, id), edit act)
  leaving = found.filter(tracked => tracked.is_promised_to(id))
  crate_ids = leaving.map(tracked => tracked.crate.id)
  if crate_ids.is_empty() {
    fail error.conflict("no crate is assigned", code: "no_crate")
  }

  if counted.crate_ids.sorted() != crate_ids {
    fail error.conflict("those aren't the crates that are assigned", code: "wrong_crates")
  }

  if journey.kind is :shipment { shipments.check_no_shortage(edit tx, journey, act.now) }
  for tracked in leaving {
    departed = tracked.departed(id, act.now) catch e { fail crates.refused(tracked.crate.id, e) }
    crates.save(edit tx, departed)
    event = Event { kind: :departure, account_id: worker.id, city: journey.origin, journey_id: id }
    crates.record(edit tx, departed.id, event)
  }

  tx.must_change("""
    update journey set status = 'underway', departs_at = {act.now},
      arrives_at = {journey.as_of(act.now).arrives_at}
    where id = {id}
    """)
  promises.settle(edit tx, crate_ids, edit act)
  Released(act)
}

data Delay is Json { arrives_at: Moment }

fn delay(worker: Worker, edit tx: Tx, id: Int, expected: Delay) -> Released {
  journey = journeys.find(edit tx, id)
  worker.check_works_in(journey.destination)
  common.check_status(journey, :underway)
  common.check_upcoming("arrives_at", expected.arrives_at)
  tx.must_change("update journey set arrives_at = {expected.arrives_at} where id = {id}")

  crate_ids = journeys.crate_ids(edit tx, id)
  var act = common.act_of_worker(worker)
  promises.settle(edit tx, crate_ids, edit act)
  Released(act)
}

fn arrive(worker: Worker, edit tx: Tx, id: Int) -> Released {
  var act = common.act_of_worker(worker)
  journey = journeys.find(edit tx, id)
  worker.check_works_in(journey.destination)
  common.check_status(journey, :underway)
  tx.must_change("update journey set status = 'arrived', arrives_at = {act.now} where id = {id}")

  crate_ids = journeys.crate_ids(edit tx, id)
  for crate_id in crate_ids {
    crates.save(edit tx, crates.find(edit tx, crate_id).arrived(journey, act.now))
    city = journey.destination
    crates.record(edit tx, crate_id, Event {
      kind: :arrival,
      account_id: worker.id,
      city,
      journey_id: id,
    })
  }

  promises.settle(edit tx, crate_ids, edit act)
  Released(act)
}

fn cancel(coordinator: Coordinator, edit tx: Tx, id: Int) -> Released {
  var act = common.act_of_coordinator(coordinator)
  cancel_journey(edit tx, id, edit act)
  Released(act)
}

pub fn cancel_journey(edit tx: Tx, id: Int, edit act: Act) {
  common.check_status(journeys.find(edit tx, id), :planned)
  tx.must_change("update journey set status = 'canceled' where id = {id}")
  promises.release_all(edit tx, id, edit act)
}
