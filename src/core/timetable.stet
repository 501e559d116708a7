// A fleet's crates and bookings by city, each with the shipments that it waits for. This is for
// checking thousands of shipments in turn, where `Fleet.left_short_by` would go through the whole
// fleet for each. That has the proofs, and this is tested against it.
//
// Its two parts put the same index to other uses: choosing spare crates, and keeping up with an
// acceptance.
part spares, forecast

import json { Json }
import ./cover { Supply }
import ./fleet { Fleet }
import ./itinerary { Stop, stop_after }
import ./journey { Journey }
import ./network { CityCode, size_count }

// A shipment's place in the order that they leave in, or the place just after it.
data Turn { departs_at: Moment, id: Int, is_after: Bool = false }
Turn is Ordered

fn turn_of(shipment: Journey) -> Turn { Turn { departs_at: shipment.departs_at, id: shipment.id } }

fn first_turn_at(departs_at: Moment) -> Turn { Turn { departs_at, id: Int.min_value() } }

// What a crate has to get through first: a stalled journey, or its `last` planned shipment and the
// one before that. Any earlier ones have left by the time that those can.
data Wait { is_stalled: Bool, last: Turn? = none, previous: Turn? = none }

// Whether the wait is over, once those of `sent` that come before `turn` have left.
fn Wait.is_over(self, sent: Set<Int>, turn: Turn) -> Bool {
  not @is_stalled and has_left(@last, sent, turn)
}

// The first turn at which the wait could be over.
fn Wait.next_turn(self) -> Turn {
  last = @last else return first_turn_at(Moment.epoch())
  Turn { ..last, is_after: true }
}

fn has_left(awaited: Turn?, sent: Set<Int>, turn: Turn) -> Bool {
  earlier = awaited else return true
  earlier < turn and sent.has(earlier.id)
}

data Stock { supply: Supply, wait: Wait }

// `wait` is that of the booking's crate, if it has one.
data Need { booking: Journey, wait: Wait? = none }

// A crate that leaves at `turn` and comes back keeps the bookings that it's promised to.
fn Need.is_met(self, sent: Set<Int>, turn: Turn) -> Bool {
  wait = @wait else return false
  awaited = if wait.last == turn { wait.previous } else { wait.last }
  not wait.is_stalled and has_left(awaited, sent, turn)
}

// The usable crates that end up in a city, and its bookings in order of departure, both by id.
data Depot { free: Map<Int, Stock> = Map(), needs: Map<Int, Need> = Map() }

fn Depot.staying(self, sent: Set<Int>, turn: Turn) -> List<Supply> {
  @free.filter_map((_, stock) => if stock.wait.is_over(sent, turn) { stock.supply } else { none })
}

fn Depot.unmet(self, sent: Set<Int>, turn: Turn) -> List<Journey> {
  @needs.filter_map((_, need) => if need.is_met(sent, turn) { none } else { need.booking })
}

data Cargo { origin: CityCode, crates: List<Stock> = [] }

pub type Timetable {
  depots: Map<CityCode, Depot> = Map(),
  cargoes: Map<Int, Cargo> = Map(),  // By shipment id.
  turns: List<Turn> = [],            // In order.
}

pub fn Timetable.new(fleet: Fleet) -> Timetable {
  var timetable = Timetable {}, bookings = copy fleet.waiting
  for tracked in fleet.crates {
    bookings.extend(tracked.in_doubt(Set()).filter(journey => journey.kind is :booking))
  }

  bookings.sort_by(booking => (booking.departs_at, booking.id))
  for booking in bookings {
    timetable.depots.get_or_insert(booking.origin, Depot {}).needs[booking.id] = Need { booking }
  }

  for tracked in fleet.crates {
    if tracked.crate.unfitness() is not none { continue }
    (crate_id, start) = (tracked.crate.id, tracked.itinerary.start)
    timetable.depots.get_or_insert(start.city, Depot {}).free[crate_id] = Stock {
      supply: Supply { crate_id, size: tracked.crate.size, ready_at: start.ready_at },
      wait: Wait { is_stalled: tracked.itinerary.underway?.is_stalled == true },
    }

    for journey in tracked.itinerary.journeys { timetable.add(crate_id, journey) }
  }

  timetable
}

// Notes a promise that `Tracked.promise` has allowed.
fn Timetable.add(edit self, crate_id: Int, journey: Journey) {
  edit origin = @depots.get(journey.origin) else panic("the crate is there")
  var stock = origin.free.swap_remove(crate_id) else panic("the crate is there")
  match journey.kind {
    :booking => if edit origin.needs.get(journey.id) is some(need) { need.wait = stock.wait }
    :shipment => {
      turn = turn_of(journey)
      if not @cargoes.has(turn.id) { @turns.insert(@turns.partition_point(it => it < turn), turn) }
      @cargoes.get_or_insert(turn.id, Cargo { origin: journey.origin }).crates.push(stock)
      stock.wait = Wait { ..stock.wait, last: turn, previous: stock.wait.last }
    }
  }

  stock.supply.ready_at = stop_after(journey).ready_at
  if journey.is_stalled { stock.wait.is_stalled = true }
  @depots.get_or_insert(journey.destination, Depot {}).free[crate_id] = stock
}

fn Timetable.cargo(self, turn: Turn) -> read Cargo {
  @cargoes.get(turn.id) else panic("a planned shipment has a crate")
}

// The bookings that a shipment's crates could have served, and the crates that are left for them.
data Stakes { staying: List<Supply> = [], leaving: List<Supply> = [], needs: List<Journey> = [] }

fn Timetable.stakes(self, sent: Set<Int>, turn: Turn) -> Stakes {
  cargo = @cargo(turn)
  depot = @depots.get(cargo.origin) else panic("its crates were there")
  (leaving, needs) = (cargo.crates.map(stock => stock.supply), depot.unmet(sent, turn))
  if not needs.any(booking => leaving.any(crate => cover.suits(crate, booking))) {
    return Stakes {}
  }

  Stakes { staying: depot.staying(sent, turn), leaving, needs }
}

fn Stakes.left_short(self) -> List<Int> { cover.left_short(@staying, @leaving, @needs) }

fn Stakes.stand_ins(self) -> Map<Int, Int>? { cover.stand_ins(@staying, @leaving, @needs) }

// A shipment leaves whole, so one crate that's stuck elsewhere holds up the rest. A stalled one
// doesn't, since it's released when it runs out of time.
fn Timetable.has_its_crates(self, sent: Set<Int>, turn: Turn) -> Bool {
  @cargo(turn).crates.all(stock => has_left(stock.wait.last, sent, turn))
}

// A planned shipment that can't leave when it's due, and the bookings that it would leave short.
pub data Blocked is Json { shipment_id: Int, booking_ids: List<Int> }

// A shipment that only waits for a blocked one's crates is in neither.
pub data Departures { sent: Set<Int> = Set(), blocked: List<Blocked> = [] }

// Sends the shipments in turn, so that each counts only on those that could leave before it. It
// checks just those whose ids are `wanted`, and takes the others to leave nobody short.
pub fn Timetable.send_all(self, wanted: fn(Int) -> Bool) -> Departures {
  var found = Departures {}
  for turn in @turns {
    booking_ids = if wanted(turn.id) { @stakes(found.sent, turn).left_short() } else { [] }
    if not booking_ids.is_empty() {
      found.blocked.push(Blocked { shipment_id: turn.id, booking_ids })
    } else if @has_its_crates(found.sent, turn) {
      found.sent.add(turn.id)
    }
  }

  found
}

// A crate that a city needs for a booking, so that a shipment which is `due` then can leave.
pub data StandIn { booking_id: Int, crate_id: Int, due: Moment }

// Returns those of the shipments whose ids are `wanted`, in order of departure. Each counts on all
// earlier shipments, and has none if it leaves its city short even so.
pub fn Timetable.stand_ins(self, wanted: fn(Int) -> Bool) -> List<StandIn> {
  all = Set.of(@cargoes.keys())
  @turns.filter(turn => wanted(turn.id)).flat_map(turn => {
    crate_ids = @stakes(all, turn).stand_ins() else return List<StandIn>()
    crate_ids.map((booking_id, crate_id) => StandIn { booking_id, crate_id, due: turn.departs_at })
  })
}
