// Crates as they stand at one moment, and the bookings that are still waiting for one.
import ./cover { Supply, covered, is_in_order, is_sharing }
import ./itinerary { Stop }
import ./journey { Journey }
import ./network { CityCode }
import ./timetable { Blocked, Forecast, Timetable }
import ./tracked { Tracked, gets_through }

pub type Fleet {
  pub readonly now: Moment,
  pub readonly crates: List<Tracked>,
  pub readonly waiting: List<Journey>,
}
  claim is_in_order(@waiting)

spec fn has_crate(crates: [Tracked], booking: Journey) -> Bool {
  any tracked in crates {
    any journey in tracked.itinerary.journeys { journey.id == booking.id }
  }
}

// `bookings` are planned, and may have crates or not.
pub fn Fleet.new(now: Moment, take crates: List<Tracked>, bookings: [Journey]) -> Fleet {
  claim result.now == now and result.crates == old crates

  // Each booking with no crate is waiting, once, and no other is.
  claim is_permutation(
    result.waiting,
    bookings.filter(booking => not has_crate(result.crates, booking)).map(it => it.as_of(now)),
  )

  served = Set.of(crates.flat_map(tracked => tracked.itinerary.journeys.map(journey => journey.id)))
  prove every booking in bookings { served.has(booking.id) == has_crate(crates, booking) }
  waiting = bookings
    .filter(booking => not served.has(booking.id))
    .map(booking => booking.as_of(now))
    .sorted_by(booking => (booking.departs_at, booking.id))
  Fleet { now, crates, waiting }
}

// Its crates, promises and waiting bookings, which is about how much work it is to go through.
pub fn Fleet.size(self) -> Int {
  @crates.sum(tracked => 1 + tracked.itinerary.journeys.size) + @waiting.size
}

// Returns the fleet with these crates added, in place of any that have the same ids. A booking that
// this leaves with no crate is waiting again.
pub fn Fleet.with_crates(self, take changed: List<Tracked>) -> Fleet {
  var unplaced = Map<Int, Tracked>(), bookings = copy @waiting
  for tracked in take changed { unplaced[tracked.crate.id] = tracked }

  var crates = List<Tracked>()
  for tracked in @crates {
    if unplaced.swap_remove(tracked.crate.id) is some(replacement) {
      bookings.extend(tracked.itinerary.journeys.filter(journey => journey.kind is :booking))
      crates.push(replacement)
    } else {
      crates.push(tracked)
    }
  }

  Fleet(@now, crates + unplaced.values(), bookings)
}

// Returns the fleet with more journeys promised, by crate id. Each crate has to be able to make
// them.
pub fn Fleet.with_promises(self, journeys: Map<Int, List<Journey>>) -> Fleet {
  var crates = copy @crates
  for edit tracked in crates {
    added = journeys.get(tracked.crate.id) else continue
    for journey in added {
      tracked.promise(journey) catch _ { panic("only a crate that suits a journey is picked") }
    }
  }

  Fleet(@now, crates, @waiting)
}

// The fleet as it would be if these planned shipments were canceled.
pub fn Fleet.without(self, shipment_ids: Set<Int>) -> Fleet {
  shipped = @crates.filter(tracked => tracked.first_of(shipment_ids) is not none)
  @with_crates(shipped.map(tracked => tracked.without(shipment_ids)))
}

// Has only what bears on one city: the crates that are there or will be, and its own bookings.
pub fn Fleet.around(self, city: Str) -> Fleet {
  crates = @crates.filter(tracked => {
    tracked.itinerary.start.city == city
      or tracked.itinerary.journeys.any(journey => journey.destination == city)
  })

  Fleet(@now, crates, @waiting_in(city))
}

pub fn Fleet.waiting_in(self, city: Str) -> List<Journey> {
  @waiting.filter(booking => booking.origin == city)
}

fn supply_at(tracked: Tracked, stop: Stop) -> Supply {
  Supply { crate_id: tracked.crate.id, size: tracked.crate.size, ready_at: stop.ready_at }
}

// Whether the crate is usable, and will be in the city once it has kept its promises.
fn is_free_in(tracked: Tracked, city: Str) -> Bool {
  tracked.crate.unfitness() is none and tracked.itinerary.ends_in(city)
}

// The usable crates with no stalled journey to finish, by the city that they'll be free in.
pub fn Fleet.free_by_city(self) -> Map<CityCode, List<Supply>> {
  var free = Map<CityCode, List<Supply>>()
  for tracked in @crates {
    if tracked.crate.unfitness() is not none or tracked.itinerary.stalled() is not none { continue }
    end = tracked.itinerary.end()
    free.get_or_insert(end.city, []).push(supply_at(tracked, end))
  }

  free
}

spec fn stays(tracked: Tracked, city: Str, sent: Set<Int>) -> Bool {
  tracked.crate.condition is :clean | :dirty
    and tracked.itinerary.end().city == city
    and gets_through(tracked, tracked.itinerary.journeys.size, sent)
}

spec fn at_its_end(tracked: Tracked) -> Supply {
  Supply {
    crate_id: tracked.crate.id,
    size: tracked.crate.size,
    ready_at: tracked.itinerary.end().ready_at,
  }
}

// The free crates that the city can count on, if no planned shipment leaves but those in `sent`.
// That leaves out any with a stalled journey to finish.
pub fn Fleet.sure_in(self, city: Str, sent: Set<Int>) -> List<Supply> {
  claim result == @crates.filter(tracked => stays(tracked, city, sent)).map(it => at_its_end(it))

  @crates
    .filter(tracked => is_free_in(tracked, city) and tracked.is_sure(sent))
    .map(tracked => supply_at(tracked, tracked.itinerary.end()))
}

// The city's bookings that would then have no crate, in order of departure.
pub fn Fleet.needs_in(self, city: Str, sent: Set<Int>) -> List<Journey> {
  claim is_in_order(result)
  claim is_permutation(
    result,
    @waiting.filter(booking => booking.origin == city)
      + @crates.flat_map(tracked => tracked.in_doubt(sent).filter(it => is_need(it, city))),
  )

  in_doubt = @crates.flat_map(tracked => {
    tracked.in_doubt(sent).filter(next => next.kind is :booking and next.origin == city)
  })

  (@waiting_in(city) + in_doubt).sorted_by(booking => (booking.departs_at, booking.id))
}

spec fn is_need(journey: Journey, city: Str) -> Bool {
  journey.kind is not :shipment and journey.origin == city
}

fn Fleet.leaving_on(self, shipment_id: Int) -> List<Supply> {
  claim result.size == @crates.count(tracked => tracked.is_promised_to(shipment_id))
  claim every tracked in @crates {
    if tracked.itinerary.stop_before(shipment_id) is some(stop) {
      result.has(Supply {
        crate_id: tracked.crate.id,
        size: tracked.crate.size,
        ready_at: stop.ready_at,
      })
    }
  }

  @crates.filter_map(tracked => supply_at(tracked, try tracked.itinerary.stop_before(shipment_id)))
}

// Returns the bookings in a planned shipment's sending city that would have a crate but for it.
// `sent` are the other planned shipments that are taken to have left. A crate that's due to come
// back later doesn't count as staying, but it does keep the bookings that it's promised to.
pub fn Fleet.left_short_by(self, shipment: Journey, sent: Set<Int> = Set()) -> List<Int> {
  // If nobody is short, the crates that stay cover as many bookings as any sharing of them all.
  spec staying = @sure_in(shipment.origin, sent)
  spec leaving = @leaving_on(shipment.id)
  spec needs = @needs_in(shipment.origin, including(sent, shipment.id))
  claim every other: List<Size?> {
    if result.is_empty() and is_sharing(other, staying + leaving, needs) {
      covered(cover.cover(staying, needs)) >= covered(other)
    }
  } by {
    cover.sparing_costs_nothing(staying, leaving, needs, other)
  }

  // And if they cover every booking, nobody is.
  claim if every pick in cover.cover(staying, needs) { pick is not none } { result.is_empty() }

  cover.left_short(
    @sure_in(shipment.origin, sent),
    @leaving_on(shipment.id),
    @needs_in(shipment.origin, including(sent, shipment.id)),
  )
}

fn including(ids: Set<Int>, added: Int) -> Set<Int> {
  claim every id: Int { result.has(id) == (ids.has(id) or id == added) }

  var more = copy ids
  more.add(added)
  more
}

pub fn Fleet.blocked_shipments(self) -> List<Blocked> {
  Timetable(self).send_all(_ => true).blocked.sorted_by(blocked => blocked.shipment_id)
}

// Returns the bookings that `blocked_shipments` lists for this one.
pub fn Fleet.left_short_when_due(self, shipment: Journey) -> List<Int> {
  var forecast = Forecast(self)
  forecast.left_short_when_due(shipment)
}

// Whether the shipment would leave its city short, even if all those that are due before it left.
pub fn Fleet.is_short_in_turn(self, shipment: Journey) -> Bool {
  earlier =
    @planned_shipments().filter(it => (it.departs_at, it.id) < (shipment.departs_at, shipment.id))
  not @left_short_by(shipment, Set.of(earlier.map(it => it.id))).is_empty()
}

// In order of departure.
pub fn Fleet.planned_shipments(self) -> List<Journey> {
  var planned = Map<Int, Journey>()
  for tracked in @crates {
    for journey in tracked.itinerary.journeys {
      if journey.kind is :shipment { planned[journey.id] = journey }
    }
  }

  planned.values().sorted_by(shipment => (shipment.departs_at, shipment.id))
}

// Whether a planned shipment or a stalled journey stands between some crate and the city.
pub fn Fleet.awaits_doubtful(self, city: Str) -> Bool {
  @crates.any(tracked => {
    tracked.in_doubt(Set()).any(next => next.destination == city)
      or tracked.itinerary.stalled()?.destination == city
  })
}
