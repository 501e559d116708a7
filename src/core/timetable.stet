// A fleet's crates and bookings by city, each with the shipments that it waits for. This is for
// checking thousands of shipments in turn, where `Fleet.left_short_by` would go through the whole
// fleet for each. That has the proofs, and this is tested against it.
import json { Json }
import ./cover { Supply }
import ./fleet { Fleet }
import ./itinerary { Stop, stop_after }
import ./journey { Journey }
import ./network { CityCode, size_count }

// A shipment's place in the order that they leave in, or the place just after it.
data Turn { departs_at: Moment, id: Int, is_after: Bool = false }
Turn is Ordered

fn turn_of(shipment: Journey) -> Turn { Turn { departs_at: shipment.departs_at, id: shipment.id } }

fn first_turn_at(departs_at: Moment) -> Turn { Turn { departs_at, id: Int.min_value() } }

// What a crate has to get through first: a stalled journey, or its `last` planned shipment and the
// one before that. Any earlier ones have left by the time that those can.
data Wait { is_stalled: Bool, last: Turn? = none, previous: Turn? = none }

// Whether the wait is over, once those of `sent` that come before `turn` have left.
fn Wait.is_over(self, sent: Set<Int>, turn: Turn) -> Bool {
  not @is_stalled and has_left(@last, sent, turn)
}

// The first turn at which the wait could be over.
fn Wait.next_turn(self) -> Turn {
  last = @last else return first_turn_at(Moment.epoch())
  Turn { ..last, is_after: true }
}

fn has_left(awaited: Turn?, sent: Set<Int>, turn: Turn) -> Bool {
  earlier = awaited else return true
  earlier < turn and sent.has(earlier.id)
}

data Stock { supply: Supply, wait: Wait }

// `wait` is that of the booking's crate, if it has one.
data Need { booking: Journey, wait: Wait? = none }

// A crate that leaves at `turn` and comes back keeps the bookings that it's promised to.
fn Need.is_met(self, sent: Set<Int>, turn: Turn) -> Bool {
  wait = @wait else return false
  awaited = if wait.last == turn { wait.previous } else { wait.last }
  not wait.is_stalled and has_left(awaited, sent, turn)
}

// The usable crates that end up in a city, and its bookings in order of departure, both by id.
data Depot { free: Map<Int, Stock> = Map(), needs: Map<Int, Need> = Map() }

fn Depot.staying(self, sent: Set<Int>, turn: Turn) -> List<Supply> {
  @free.filter_map((_, stock) => if stock.wait.is_over(sent, turn) { stock.supply } else { none })
}

fn Depot.unmet(self, sent: Set<Int>, turn: Turn) -> List<Journey> {
  @needs.filter_map((_, need) => if need.is_met(sent, turn) { none } else { need.booking })
}

data Cargo { origin: CityCode, crates: List<Stock> = [] }

pub type Timetable {
  depots: Map<CityCode, Depot> = Map(),
  cargoes: Map<Int, Cargo> = Map(),  // By shipment id.
  turns: List<Turn> = [],            // In order.
}

pub fn Timetable.new(fleet: Fleet) -> Timetable {
  var timetable = Timetable {}, bookings = copy fleet.waiting
  for tracked in fleet.crates {
    bookings.extend(tracked.in_doubt(Set()).filter(journey => journey.kind is :booking))
  }

  bookings.sort_by(booking => (booking.departs_at, booking.id))
  for booking in bookings {
    timetable.depots.get_or_insert(booking.origin, Depot {}).needs[booking.id] = Need { booking }
  }

  for tracked in fleet.crates {
    if tracked.crate.unfitness() is not none { continue }
    (crate_id, start) = (tracked.crate.id, tracked.itinerary.start)
    timetable.depots.get_or_insert(start.city, Depot {}).free[crate_id] = Stock {
      supply: Supply { crate_id, size: tracked.crate.size, ready_at: start.ready_at },
      wait: Wait { is_stalled: tracked.itinerary.underway?.is_stalled == true },
    }

    for journey in tracked.itinerary.journeys { timetable.add(crate_id, journey) }
  }

  timetable
}

// Notes a promise that `Tracked.promise` has allowed.
fn Timetable.add(edit self, crate_id: Int, journey: Journey) {
  edit origin = @depots.get(journey.origin) else panic("the crate is there")
  var stock = origin.free.swap_remove(crate_id) else panic("the crate is there")
  match journey.kind {
    :booking => if edit origin.needs.get(journey.id) is some(need) { need.wait = stock.wait }
    :shipment => {
      turn = turn_of(journey)
      if not @cargoes.has(turn.id) { @turns.insert(@turns.partition_point(it => it < turn), turn) }
      @cargoes.get_or_insert(turn.id, Cargo { origin: journey.origin }).crates.push(stock)
      stock.wait = Wait { ..stock.wait, last: turn, previous: stock.wait.last }
    }
  }

  stock.supply.ready_at = stop_after(journey).ready_at
  if journey.is_stalled { stock.wait.is_stalled = true }
  @depots.get_or_insert(journey.destination, Depot {}).free[crate_id] = stock
}

fn Timetable.cargo(self, turn: Turn) -> read Cargo {
  @cargoes.get(turn.id) else panic("a planned shipment has a crate")
}

// The bookings that a shipment's crates could have served, and the crates that are left for them.
data Sharing { staying: List<Supply> = [], leaving: List<Supply> = [], needs: List<Journey> = [] }

fn Timetable.sharing(self, sent: Set<Int>, turn: Turn) -> Sharing {
  cargo = @cargo(turn)
  depot = @depots.get(cargo.origin) else panic("its crates were there")
  (leaving, needs) = (cargo.crates.map(stock => stock.supply), depot.unmet(sent, turn))
  if not needs.any(booking => leaving.any(crate => cover.suits(crate, booking))) {
    return Sharing {}
  }

  Sharing { staying: depot.staying(sent, turn), leaving, needs }
}

fn Sharing.left_short(self) -> List<Int> { cover.left_short(@staying, @leaving, @needs) }

fn Sharing.stand_ins(self) -> Map<Int, Int>? { cover.stand_ins(@staying, @leaving, @needs) }

// A shipment leaves whole, so one crate that's stuck elsewhere holds up the rest. A stalled one
// doesn't, since it's released when it runs out of time.
fn Timetable.has_its_crates(self, sent: Set<Int>, turn: Turn) -> Bool {
  @cargo(turn).crates.all(stock => has_left(stock.wait.last, sent, turn))
}

// A planned shipment that can't leave when it's due, and the bookings that it would leave short.
pub data Blocked is Json { shipment_id: Int, booking_ids: List<Int> }

// A shipment that only waits for a blocked one's crates is in neither.
pub data Departures { sent: Set<Int> = Set(), blocked: List<Blocked> = [] }

// Sends the shipments in turn, so that each counts only on those that could leave before it. It
// checks just those whose ids are `wanted`, and takes the others to leave nobody short.
pub fn Timetable.send_all(self, wanted: fn(Int) -> Bool) -> Departures {
  var found = Departures {}
  for turn in @turns {
    booking_ids = if wanted(turn.id) { @sharing(found.sent, turn).left_short() } else { [] }
    if not booking_ids.is_empty() {
      found.blocked.push(Blocked { shipment_id: turn.id, booking_ids })
    } else if @has_its_crates(found.sent, turn) {
      found.sent.add(turn.id)
    }
  }

  found
}

// A crate that a city needs for a booking, so that a shipment which is `due` then can leave.
pub data StandIn { booking_id: Int, crate_id: Int, due: Moment }

// Returns those of the shipments whose ids are `wanted`, in order of departure. Each counts on all
// earlier shipments, and has none if it leaves its city short even so.
pub fn Timetable.stand_ins(self, wanted: fn(Int) -> Bool) -> List<StandIn> {
  all = Set.of(@cargoes.keys())
  @turns.filter(turn => wanted(turn.id)).flat_map(turn => {
    crate_ids = @sharing(all, turn).stand_ins() else return List<StandIn>()
    crate_ids.map((booking_id, crate_id) => StandIn { booking_id, crate_id, due: turn.departs_at })
  })
}

// The crates that a city can ship as soon as they're ready, all of them or any, without blocking a
// shipment. `sent` are those that can leave. The city keeps what it would fall back on, counting on
// no shipment that's due after the crate's own last one.
pub fn Timetable.spare_in(self, city: Str, sent: Set<Int>) -> List<Supply> {
  depot = @depots.get(city) else return []
  var by_turn = Map<Turn, List<Supply>>()
  for _, stock in depot.free {
    turn = stock.wait.next_turn()
    if stock.wait.is_over(sent, turn) { by_turn.get_or_insert(turn, []).push(stock.supply) }
  }

  var kept = List<Supply>(), spare = List<Supply>()
  for turn in by_turn.keys().sorted() {
    crates = by_turn.get(turn) else panic("it's a key")
    needed = needed_of(crates, kept, depot.unmet(sent, turn))
    for crate in crates {
      if needed.has(crate.crate_id) { kept.push(crate) } else { spare.push(crate) }
    }
  }

  spare
}

// The ids of the `crates` that have to stay, along with those that are `kept`, to leave nobody
// short.
fn needed_of(crates: [Supply], kept: [Supply], needs: [Journey]) -> Set<Int> {
  if cover.left_short(kept, crates, needs).is_empty() { return Set() }
  all = kept + crates
  Set.of(cover.cover(all, needs).filter_map(pick => all[try pick].crate_id))
}

// The largest size of crate that the city would have no use for, from when it's ready there, or 0.
// This counts on those of `sent` that are due before then.
pub fn Timetable.spare_up_to(self, stop: Stop, sent: Set<Int>) -> Int {
  depot = @depots.get(stop.city) else return size_count
  turn = first_turn_at(stop.ready_at)
  var largest = size_count
  for _, need in depot.needs {
    Journey { size, departs_at, .. } = need.booking
    if size <= largest and departs_at >= stop.ready_at and not need.is_met(sent, turn) {
      largest = size - 1
    }
  }

  largest
}

// A timetable that's asked about each shipment as it's planned. It remembers which ones can leave,
// since a new promise only blocks a shipment by taking one of its stand-ins, or an earlier one's.
pub type Forecast {
  timetable: Timetable,
  sent: Set<Int> = Set(),  // These can leave, if all that are `shaken` still can. So may others.
  relying_on: Map<Int, Set<Turn>> = Map(),  // By the id of a stand-in.
  shaken: Set<Turn> = Set(),  // Those that have lost a stand-in.
}

pub fn Forecast.new(fleet: Fleet) -> Forecast { Forecast { timetable: Timetable(fleet) } }

// Notes a promise to a waiting booking, or to a shipment that hasn't been asked about yet.
pub fn Forecast.add(edit self, crate_id: Int, journey: Journey) {
  @timetable.add(crate_id, journey)
  if @relying_on.swap_remove(crate_id) is some(turns) { @shaken.add_all(turns) }
}

// Returns the bookings that `send_all` would list for this shipment, as things now stand.
pub fn Forecast.left_short_when_due(edit self, shipment: Journey) -> List<Int> {
  for turn in replace(edit @shaken, Set()) {
    if @sent.has(turn.id) and not @try_sending(turn) { @sent.clear() }
  }

  due = turn_of(shipment)
  if @sent.has(due.id) or @try_sending(due) { return [] }
  for turn in @timetable.turns.filter(it => it < due and not @sent.has(it.id)) {
    _ = @try_sending(turn)
  }

  @timetable.sharing(@sent, due).left_short()
}

fn Forecast.try_sending(edit self, turn: Turn) -> Bool {
  if not @timetable.has_its_crates(@sent, turn) { return false }
  stand_ins = @timetable.sharing(@sent, turn).stand_ins() else return false
  for _, crate_id in stand_ins { @relying_on.get_or_insert(crate_id, Set()).add(turn) }
  @sent.add(turn.id)
  true
}
