// Makes a plan's cancellations and steps in one transaction. The steps are checked in memory and
// saved together, since a large plan has too many to load a city for each.
import error
import json { Json, RawJson }
import server/db { Tx }
import server/http
import server/verbs { Verbs }
import ../access { Coordinator, Login }
import ../core/fleet { Fleet }
import ../core/journey { Journey }
import ../core/steps { Assignment, NewShipment, Step }
import ../core/timetable { Forecast }
import ../core/tracked { Tracked }
import ../store/checks
import ../store/fleets
import ../store/journeys
import ../store/promises { Act, Promise, Release }
import ./bookings
import ./common
import ./movements
import ./shipments { Prepared }

pub fn add_routes(edit router: http.Router<Login>) {
  router.change("POST /plan/acceptance", accept_plan)
}

// The fields that are ignored are listed, so that a misspelled list isn't taken for an empty one.
data PostedPlan is Json {
  cancellations: List<Int> = [],
  shipments: List<PostedShipment> = [],
  assignments: List<Assignment> = [],
  purchases: RawJson?,
  unserved: RawJson?,
  blocked_shipments: RawJson?,
  total_cents: RawJson?,
  cents_without_shipping: RawJson?,
}

data PostedShipment is Json {
  step: Step,
  shipment: NewShipment,
  freight_cents: Int,
  waits_for: RawJson?,
  arrives_at: RawJson?,
  purchase_cents: RawJson?,
}

// A step's position in its list.
type Entry = shipment(Size) | assignment(Size)

fn Entry.field(self) -> Text {
  match self {
    :shipment(at) => "shipments[{at}]"
    :assignment(at) => "assignments[{at}]"
  }
}

// Puts the entry in front of any field that the single call would have named.
fn Entry.blamed_for(self, take refusal: error.Error) -> error.Error {
  inner = error.field_of(refusal)
  within = if inner.is_empty() { "" } else if self is :shipment(_) { ".shipment." } else { "." }
  field = "{@field()}{within}{inner}"
  error.with_field(refusal, field)
}

fn PostedPlan.steps_in_order(self) -> List<Entry> {
  var numbered = List<(Step, Entry)>()
  for at, posted in @shipments { numbered.push((posted.step, :shipment(at))) }
  for at, posted in @assignments { numbered.push((posted.step, :assignment(at))) }
  numbered.sort_by(it => it.0)
  for at in 1..numbered.size {
    (step, entry) = numbered[at]
    if step == numbered[at - 1].0 { fail common.bad_field("{entry.field()}.step", "is repeated") }
  }

  numbered.map(it => it.1)
}

data Accepted is Json { shipment_ids: List<Int>, released: List<Release> }

fn accept_plan(coordinator: Coordinator, edit tx: Tx, plan: PostedPlan) -> Accepted {
  var act = common.act_of_coordinator(coordinator)
  entries = plan.steps_in_order()
  for at, id in plan.cancellations {
    movements.cancel_journey(edit tx, id, edit act) catch error.Error(e) {
      fail error.with_field(e, "cancellations[{at}]")
    }
  }

  var work = Work(edit tx, plan, edit act), planned = List<(Entry, Journey)>()
  for entry in entries {
    {
      match entry {
        :shipment(at) => planned.push((entry, work.ship(edit tx, plan.shipments[at], act)))
        :assignment(at) => work.assign(edit tx, plan.assignments[at], act)
      }
    } catch error.Error(e) {
      fail entry.blamed_for(e)
    }
  }

  // A later step may have taken a crate that a shipment counted on.
  for (entry, shipment) in planned {
    work.check_not_blocked(shipment) catch e { fail entry.blamed_for(e) }
  }

  checks.run_early_if_many(edit tx, to_make: work.made.size, released: act.released.size)
  promises.save(edit tx, work.made, act)
  Accepted { shipment_ids: planned.map(it => it.1.id), released: act.released }
}

// The fleet as the steps so far have left it, and their promises.
type Work {
  crates: Map<Int, Tracked>,  // By id, for at least those that the steps name.
  waiting: Map<Int, Journey>,
  forecast: Forecast,
  made: List<Promise> = [],
}

fn Work.new(edit tx: Tx, plan: PostedPlan, edit act: Act) -> Work {
  // A booking is waiting if the clock has broken its promise, though that may still be stored.
  crate_ids = journeys.crates_of_any(edit tx, plan.assignments.map(it => it.booking_id))
    + plan.assignments.map(it => it.crate_id)
    + plan.shipments.flat_map(it => it.shipment.crate_ids())
  settled = promises.settle_and_load(edit tx, crate_ids, edit act)
  fleet = fleets.whole(edit tx, act.now)
  Work {
    crates: Map.of(settled, tracked => (tracked.crate.id, tracked)),
    waiting: Map.of(fleet.waiting, booking => (booking.id, booking)),
    forecast: Forecast(fleet),
  }
}

fn Work.ship(edit self, edit tx: Tx, posted: PostedShipment, act: Act) -> Journey {
  Prepared { shipment, made, freight_cents } =
    shipments.prepare(edit tx, posted.shipment, edit @crates, act)
  for promise in made { @forecast.add(promise.crate_id, shipment) }
  @made.extend(made)
  @check_not_blocked(shipment)
  if freight_cents > posted.freight_cents {
    fail error.conflict("its freight is now {freight_cents} cents", code: "price_changed")
  }

  shipment
}

fn Work.check_not_blocked(edit self, shipment: Journey) {
  shipments.refuse_if_any(@forecast.left_short_when_due(shipment))
}

fn Work.assign(edit self, edit tx: Tx, posted: Assignment, act: Act) {
  booking = @waiting.swap_remove(posted.booking_id) else {
    _ = bookings.planned_booking(edit tx, posted.booking_id)
    fail error.conflict("booking {posted.booking_id} has a crate", code: "already_assigned")
  }

  edit tracked =
    @crates.get(posted.crate_id) else fail common.bad_field("crate_id", "isn't a crate")
  @made.push(promises.make(edit tracked, booking, act))
  @forecast.add(posted.crate_id, booking)
}
