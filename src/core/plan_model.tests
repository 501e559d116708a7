// Plain, slow ways to follow a plan, by which the planner's tests judge it. They mustn't call
// rehearsal.stet or timetable.stet, which do the same jobs for the planner.
import ./fleet { Fleet }
import ./journey { Journey }
import ./network { CityCode, city_of }
import ./plan { Plan, Purchase }
import ./samples { clean_crate, day, empties }
import ./steps { NewShipment }
import ./tracked { track }
import ./worlds { World }

// ## Where the crates go

// A plain model of a crate, which is written from the spec and shares no code with the planner.
data Whereabouts {
  size: Int,
  city: Text,
  clean_at: Moment,
  brought_by: Int? = none,
  is_stalled: Bool = false,
}

fn Whereabouts.travel(
  edit self,
  world: World,
  from: Str,
  to: CityCode,
  leaves: Moment,
  lands: Moment,
) {
  expect @city == from and @clean_at <= leaves and day(0) <= leaves
  expect not @is_stalled
  @city = to
  @brought_by = none
  @clean_at = lands + 1h * city_of(world.cities, to).cleaning_hours
}

fn Whereabouts.carry(edit self, world: World, booking_id: Int) {
  move = world.fleet.waiting.first_where(move => move.id == booking_id) else panic("it's waiting")
  expect @size >= move.size
  @travel(world, move.origin, move.destination, move.departs_at, move.arrives_at)
  @brought_by = booking_id
  @is_stalled = move.is_stalled
}

// Where each usable crate is once it has kept its promises, by id.
fn whereabouts_in(world: World) -> Map<Int, Whereabouts> {
  var model = Map<Int, Whereabouts>()
  for tracked in world.fleet.crates {
    if tracked.crate.condition is :damaged { continue }
    end = tracked.itinerary.end()
    last = tracked.itinerary.journeys.last() else tracked.itinerary.underway
    model[tracked.crate.id] = Whereabouts {
      size: tracked.crate.size,
      city: end.city,
      clean_at: end.ready_at,
      brought_by: if last?.kind == :booking { last?.id } else { none },
      is_stalled: tracked.itinerary.underway?.is_stalled == true
        or tracked.itinerary.journeys.any(it => it.is_stalled),
    }
  }

  model
}

pub data CarriedOut { served: List<Int>, cents: Int }

// Makes each of the plan's journeys, and fails the test at one that its crate can't make. The
// plan's cancellations have already been made in `world`.
pub fn carry_out(world: World, plan: Plan) -> CarriedOut {
  var model = whereabouts_in(world), served = List<Int>(), cents = 0
  expect plan.shipments.map(it => it.step).is_sorted()
  expect plan.assignments.map(it => it.step).is_sorted()
  for step in 1..=plan.shipments.size + plan.assignments.size {
    if plan.assignments.first_where(it => it.step == step) is some(made) {
      edit crate = model.get(made.crate_id) else panic("it's usable")
      crate.carry(world, made.booking_id)
      served.push(made.booking_id)
      continue
    }

    proposal = plan.shipments.first_where(it => it.step == step) else panic("no step is skipped")
    NewShipment { origin, destination, departs_at, nests } = proposal.shipment
    awaited = nests.flat_map(nest => nest).filter_map(id => model.get(id)?.brought_by)
    expect proposal.waits_for == awaited.sorted()
    way = world.lanes.first_where(way => way.origin == origin and way.destination == destination)
      else panic("there's a lane")
    for nest in nests {
      var room = 7
      for crate_id in nest {
        edit crate = model.get(crate_id) else panic("it's usable")
        expect crate.size < room
        if room == 7 { cents += way.freight_cents[crate.size - 1] }
        room = crate.size
        crate.travel(world, origin, destination, departs_at, departs_at + 1h * way.transit_hours)
      }
    }
  }

  for purchase in plan.purchases {
    cents += city_of(world.cities, purchase.city).crate_cents[purchase.size - 1]
      else panic("it's sold")
    var crate = Whereabouts {
      size: purchase.size,
      city: purchase.city,
      clean_at: purchase.needed_by,
    }

    for booking_id in purchase.booking_ids { crate.carry(world, booking_id) }
    served.extend(purchase.booking_ids)
  }

  CarriedOut { served, cents }
}

// ## Which shipments can leave, by the proved shortage check

// A proposed shipment, and the fleet just after it's been posted.
pub data Posted { shipment: Journey, fleet: Fleet }

// `assigned` is the fleet once all the steps have been made.
pub data Followed { posted: List<Posted>, assigned: Fleet }

pub fn follow_plan(today: World, plan: Plan) -> Followed {
  world = today.after_canceling(plan.cancellations)
  var crates = copy world.fleet.crates, posted = List<Posted>()
  for step in 1..=plan.shipments.size + plan.assignments.size {
    if plan.assignments.first_where(it => it.step == step) is some(made) {
      move = world.fleet.waiting.first_where(move => move.id == made.booking_id)
      crates[made.crate_id - 1].promise(move else panic("it's waiting"))
      continue
    }

    proposal = plan.shipments.first_where(it => it.step == step) else panic("no step is skipped")
    NewShipment { origin, destination, departs_at, nests } = proposal.shipment
    shipment = Journey {
      ..empties(1_000 + step, origin, destination, 0),
      departs_at,
      arrives_at: proposal.arrives_at,
      cleaning_hours: city_of(world.cities, destination).cleaning_hours,
    }

    for crate_id in nests.flat_map(nest => nest) {
      expect crates[crate_id - 1].itinerary.stalled() is none
      crates[crate_id - 1].promise(shipment)
    }

    posted.push(Posted { shipment, fleet: Fleet(day(0), crates, world.fleet.waiting) })
  }

  Followed { posted, assigned: Fleet(day(0), crates, world.fleet.waiting) }
}

// Registers the purchases, and if `are_assigned`, gives each its bookings.
pub fn with_purchases(fleet: Fleet, purchases: [Purchase], are_assigned: Bool) -> Fleet {
  var crates = copy fleet.crates
  for at, purchase in purchases {
    var bought = track(clean_crate(1_000 + at, purchase.size, purchase.city), [], day(0))
    for move in fleet.waiting {
      if are_assigned and purchase.booking_ids.has(move.id) { bought.promise(move) }
    }

    crates.push(bought)
  }

  Fleet(day(0), crates, fleet.waiting)
}

// Sends each shipment when it's due, if it has all of its crates and leaves nobody short. Returns
// the ids of those that left.
pub fn send_when_due(fleet: Fleet) -> Set<Int> {
  tours = fleet.crates.map(it => it.itinerary.journeys.filter(next => next.kind is :shipment))
  var sent = Set<Int>()
  for due in tours.flat_map(tour => tour).sorted_by(it => (it.departs_at, it.id)) {
    has_crates = tours.all(tour => {
      at = tour.find_where(it => it.id == due.id) else return true
      tour[..at].all(earlier => sent.has(earlier.id))
    })

    if has_crates and not sent.has(due.id) and fleet.left_short_by(due, sent).is_empty() {
      sent.add(due.id)
    }
  }

  sent
}

pub fn shipments_of(fleet: Fleet) -> List<Journey> {
  fleet.crates.flat_map(it => it.itinerary.journeys.filter(next => next.kind is :shipment))
}

pub fn stuck_shipments(fleet: Fleet) -> List<Int> {
  sent = send_when_due(fleet)
  shipments_of(fleet).map(shipment => shipment.id).filter(id => not sent.has(id))
}
