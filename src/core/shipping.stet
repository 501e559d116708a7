// Ships spare crates in place of the purchases that they undercut, and for the bookings that can't
// buy.
import ./fleet { Fleet }
import ./itinerary { Stop, stop_after }
import ./journey { Journey }
import ./nesting { Nest, Want }
import ./network { Cents, City, CityCode, Lane, city_of }
import ./outlook { Outlook }
import ./proposed_ids { is_stored, proposed_id }
import ./steps { Load }
import ./timetable { Timetable }

// A shipment is dated to arrive this much earlier than it has to, if it can.
const margin = 24h

// Bookings that one crate, which a city lacks, would take in turn.
data Gap { want: Want, bookings: List<Journey> }

// Returns the fleet with new shipments and the bookings that they serve, or none if nothing is
// worth shipping, and adds their `loads`. `rest` is what the waiting bookings would get otherwise.
//
// No free crate may suit a waiting booking. Then no assignment will ever take a crate that stands
// in for a shipped one, so a shipment that can leave now always can, and new ones needn't be
// checked.
pub fn ship_spares(
  fleet: Fleet,
  rest: Outlook,
  cities: Map<CityCode, City>,
  lanes: [Lane],
  edit loads: Map<Int, List<Load>>,
) -> Fleet? {
  timetable = Timetable(fleet)
  sent = timetable.send_all(is_stored).sent
  spares = Map.of(cities.keys(), code => (code, timetable.spare_in(code, sent)))
  gaps = find_gaps(rest, cities, end => timetable.spare_up_to(end, sent))
  first_departure = (fleet.now + 1h).round_up(1h)
  busy = Set.of(fleet.crates.filter_map(it => if it.is_idle() { none } else { it.crate.id }))
  nests = nesting.pack(lanes, gaps.map(gap => gap.want), spares, busy, first_departure)
  if nests.is_empty() { return none }

  var journeys = Map<Int, List<Journey>>()
  first_id = loads.keys().max().map(id => id + 1) else proposed_id(0)
  for at, batch in batches(nests) {
    lane = lanes[batch.nests[0].lane]
    shipment = batch.journey(first_id + at, lane, city_of(cities, lane.destination))
    loads[shipment.id] = batch.nests.map(nest => load(nest, lane, gaps))
    for item in batch.nests.flat_map(nest => nest.items()) {
      journeys.get_or_insert(item.crate.crate_id, []).extend([shipment] + gaps[item.want].bookings)
    }
  }

  fleet.with_promises(journeys)
}

fn find_gaps(
  outlook: Outlook,
  cities: Map<CityCode, City>,
  spare_up_to: fn(Stop) -> Int,
) -> List<Gap> {
  var gaps = outlook.unserved.map(booking => Gap([booking], cities, none, spare_up_to))
  for tour in outlook.tours {
    :bought(cents) = tour.source else continue
    gaps.push(Gap(tour.itinerary.journeys, cities, cents, spare_up_to))
  }

  gaps.sorted_by(gap => (gap.want.city[..], gap.want.arrive_by))
}

fn Gap.new(
  bookings: [Journey],
  cities: Map<CityCode, City>,
  cents: Cents?,
  spare_up_to: fn(Stop) -> Int,
) -> Gap {
  (first, end) = (bookings[0], stop_after(bookings[bookings.size - 1]))
  size = bookings.map(booking => booking.size).max() else panic("a gap has a booking")
  arrive_by = first.departs_at - 1h * city_of(cities, first.origin).cleaning_hours
  want = Want { city: first.origin, size, arrive_by, cents, spare_up_to: spare_up_to(end), end }
  Gap { want, bookings }
}

// Nests that leave together on one lane.
data Batch { departs_at: Moment, nests: List<Nest> }

// The most pressing nest sets a date, and later ones go with it if they may leave by then.
fn batches(nests: [Nest]) -> List<Batch> {
  var found = List<Batch>()
  for nest in nests.sorted_by(nest => (nest.lane, nest.latest)) {
    if found.last() is some(open)
        and open.nests[0].lane == nest.lane
        and nest.not_before() <= open.departs_at {
      found[found.size - 1].nests.push(nest)
    } else {
      found.push(Batch { departs_at: max(nest.not_before(), nest.latest - margin), nests: [nest] })
    }
  }

  found.sorted_by(batch => batch.departs_at)
}

fn load(nest: Nest, lane: Lane, gaps: [Gap]) -> Load {
  Load {
    crate_ids: nest.items().map(item => item.crate.crate_id),
    not_before: nest.not_before(),
    freight_cents: lane.freight(nest.outer_size()),
    prices: nest.items().map(item => gaps[item.want].want.cents),
  }
}

fn Batch.journey(self, id: Int, lane: Lane, destination: City) -> Journey {
  Journey {
    id,
    kind: :shipment,
    status: :planned,
    size: 1,
    origin: lane.origin,
    destination: lane.destination,
    departs_at: @departs_at,
    arrives_at: @departs_at + lane.transit(),
    cleaning_hours: destination.cleaning_hours,
  }
}

// As `batches` does within a round, this has a proposed shipment go with the one before it on its
// lane, if all of it may leave by then. It leaves those that are `fixed` alone. Spare crates can
// leave as soon as they're ready, so this blocks nothing.
pub fn combine(fleet: Fleet, fixed: Set<Int>, edit loads: Map<Int, List<Load>>) -> Fleet {
  var open = Map<(CityCode, CityCode), Journey>(), joined = Map<Int, Journey>()
  for shipment in fleet.planned_shipments() {
    if fixed.has(shipment.id) { continue }
    nests = loads.get(shipment.id) else continue
    lane = (shipment.origin, shipment.destination)
    if open.get(lane) is some(earlier) and nests.all(it => it.not_before <= earlier.departs_at) {
      loads.get_or_insert(earlier.id, []).extend(nests)
      _ = loads.swap_remove(shipment.id)
      joined[shipment.id] = earlier
    } else {
      open[lane] = shipment
    }
  }

  var journeys = Map<Int, List<Journey>>()
  for tracked in fleet.crates {
    all = tracked.itinerary.journeys
    first = all.find_where(journey => joined.has(journey.id)) else continue
    journeys[tracked.crate.id] = all[first..].map(journey => joined.get(journey.id) else journey)
  }

  fleet.without(Set.of(joined.keys())).with_promises(journeys)
}
