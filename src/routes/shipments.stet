// Coordinators plan shipments of empties, in nests.
import error
import json { Json }
import sql { Row }
import server/db { Page, Tx }
import server/http { Created }
import server/row
import server/verbs { Verbs }
import ../access { Coordinator, Login, Worker }
import ../core/journey { Journey, Status }
import ../core/nest_sizes { NestSizes }
import ../core/network { CityCode, Lane }
import ../core/steps { NewShipment }
import ../core/tracked { Tracked }
import ../store/fleets
import ../store/journeys
import ../store/promises { Act, Packing, Promise }
import ./common { Added, JourneyFilter, Paging }

pub fn add_routes(edit router: http.Router<Login>) {
  router.query("GET /shipments", list_shipments)
  router.query("GET /shipments/:id", show_shipment)
  router.change("POST /shipments", add_shipment)
}

fn add_shipment(coordinator: Coordinator, edit tx: Tx, new: NewShipment) -> Created<Added> {
  var act = common.act_of_coordinator(coordinator)
  found = promises.settle_and_load(edit tx, new.crate_ids(), edit act)
  var crates = Map.of(found, tracked => (tracked.crate.id, tracked))
  Prepared { shipment, made, .. } = prepare(edit tx, new, edit crates, act)
  promises.save(edit tx, made, act)
  check_not_blocked(edit tx, shipment, act.now)

  // This reply has no `released`. The call only releases what the clock had broken, as the minute's
  // check was about to, and the crates' histories show it.
  Created(Added { id: shipment.id })
}

pub data Prepared { shipment: Journey, made: List<Promise>, freight_cents: Int }

// Adds the journey, and promises it those of the settled `crates` that it lists. The caller has yet
// to save the promises, and to check for a shortage.
pub fn prepare(
  edit tx: Tx,
  new: NewShipment,
  edit crates: Map<Int, Tracked>,
  act: Act,
) -> Prepared {
  common.check_upcoming("departs_at", new.departs_at)
  lane = tx.one<Lane>(
    "select * from lane where origin = {new.origin} and destination = {new.destination}"
  ) else fail common.bad_field("destination", "has no lane from the origin")
  added = row.required(tx.execute_one<Added>("""
    insert into journey (kind, size, origin, destination, departs_at, arrives_at)
    values ('shipment', 1, {new.origin}, {new.destination}, {new.departs_at},
      {new.departs_at + lane.transit()})
    returning id
    """))

  shipment = journeys.find(edit tx, added.id)
  var listed = Set<Int>(), made = List<Promise>(), freight_cents = 0
  for nest, crate_ids in new.nests {
    var sizes = NestSizes()
    for crate_id in crate_ids {
      if listed.has(crate_id) { fail unknown_or_repeated(crate_id) }
      listed.add(crate_id)
      edit tracked = crates.get(crate_id) else fail unknown_or_repeated(crate_id)
      size = tracked.crate.size
      if sizes.inward.is_empty() { freight_cents += lane.freight(size) }
      if not sizes.put_inside(size) {
        fail error.conflict(
          "crate {crate_id} isn't smaller than the one around it",
          code: "does_not_nest",
        )
      }

      packing = Packing { nest, freight_cents: lane.freight(size) }
      made.push(promises.make(edit tracked, shipment, act, packing))
    }
  }

  Prepared { shipment, made, freight_cents }
}

fn unknown_or_repeated(crate_id: Int) -> error.Error {
  common.bad_field("nests", "has {crate_id}, which isn't a crate or is listed twice")
}

// A new shipment may count on crates that earlier ones will bring, unless those are blocked.
fn check_not_blocked(edit tx: Tx, shipment: Journey, now: Moment) {
  nearby = fleets.around(edit tx, shipment.origin, now)
  short = nearby.left_short_by(shipment)
  if short.is_empty() or not nearby.awaits_doubtful(shipment.origin) { return refuse_if_any(short) }

  // It hangs on what other cities can spare, which takes the whole fleet to tell.
  refuse_if_any(fleets.whole(edit tx, now).left_short_when_due(shipment))
}

// A shipment that's leaving counts on no other that hasn't left, since that could yet be blocked.
pub fn check_no_shortage(edit tx: Tx, shipment: Journey, now: Moment) {
  claim if succeeds {
    any fleets.around(_, city, at) returned nearby {
      city == shipment.origin and at == now and nearby.left_short_by(shipment, Set()).is_empty()
    }
  }

  refuse_if_any(fleets.around(edit tx, shipment.origin, now).left_short_by(shipment))
}

pub fn refuse_if_any(short: [Int]) {
  if short.first() is some(first) {
    fail error.conflict("it would leave booking {first} without a crate", code: "shortage")
  }
}

data Shipment is Json {
  id: Int,
  status: Status,
  origin: CityCode,
  destination: CityCode,
  departs_at: Moment,
  arrives_at: Moment,
  nests: List<List<Int>>,
  freight_cents: Int,
}

data Packed is Row { crate_id: Int, nest: Int, freight_cents: Int }

fn view(edit tx: Tx, shipment: Journey) -> Shipment {
  packed = tx.all<Packed>("""
    select crate_id, coalesce(nest, 0) as nest, coalesce(freight_cents, 0) as freight_cents
    from leg where journey_id = {shipment.id} order by id
    """)

  var nests = Map<Int, List<Int>>(), freight_cents = 0
  for item in packed {
    if not nests.has(item.nest) { freight_cents += item.freight_cents }
    nests.get_or_insert(item.nest, []).push(item.crate_id)
  }

  Journey { id, status, origin, destination, departs_at, arrives_at, .. } = shipment
  Shipment {
    id,
    status,
    origin,
    destination,
    departs_at,
    arrives_at,
    nests: nests.values(),
    freight_cents,
  }
}

fn shipments() -> sql.Rows<Journey> { journeys.rows().where("kind = 'shipment'") }

fn list_shipments(_: Worker, edit tx: Tx, filter: JourneyFilter, paging: Paging) -> Page<Shipment> {
  page = tx.page<Journey>(filter.applied_to(shipments()), "id", paging.page())
  Page { items: page.items.map(shipment => view(edit tx, shipment)), next: page.next }
}

fn show_shipment(_: Worker, edit tx: Tx, id: Int) -> Shipment {
  view(edit tx, error.found(tx.find<Journey>(shipments(), id)))
}
