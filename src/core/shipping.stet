// Ships spare crates in place of the purchases that they undercut, and for the bookings that can't
// buy.
import ./fleet { Fleet }
import ./itinerary { Stop, stop_after }
import ./journey { Journey }
import ./network { Cents, City, CityCode, Lane, city_of }
import ./outlook { Outlook }
import ./packer { Want }
import ./proposed_ids { is_stored, proposed_id }
import ./proposed_nest { Nest }
import ./steps { Load }
import ./timetable { Timetable }

// A shipment is dated to arrive this much earlier than it has to, if it can.
const margin = 24h

// Bookings that one crate, which a city lacks, would take in turn.
data Gap { want: Want, bookings: List<Journey> }

// Returns the fleet with new shipments and the bookings that they serve, or none if nothing is
// worth shipping, and adds their `loads`. `rest` is what the waiting bookings would get otherwise.
//
// No free crate may suit a waiting booking. Then no assignment will ever take a crate that stands
// in for a shipped one, so a shipment that can leave now always can, and new ones needn't be
// checked.
pub fn ship_spares(
  fleet: Fleet,
  rest: Outlook,
  cities: Map<CityCode, City>,
  lanes: [Lane],
  edit loads: Map<Int, List<Load>>,
) -> Fleet? {
  timetable = Timetable(fleet)
  sent = timetable.send_all(is_stored).sent
  spares = Map.of(cities.keys(), code => (code, timetable.spare_in(code, sent)))
  gaps = find_gaps(rest, cities, end => timetable.spare_up_to(end, sent))
  first_departure = (fleet.now + 1h).round_up(1h)
  busy = Set.of(fleet.crates.filter_map(it => if it.is_idle() { none } else { it.crate.id }))
  nests = packer.pack(lanes, gaps.map(gap => gap.want), spares, busy, first_departure)
  if nests.is_empty() { return none }

  var journeys = Map<Int, List<Journey>>()
  first_id = loads.keys().max().map(id => id + 1) else proposed_id(0)
  for at, Group { departs_at, members } in group_nests(nests, lanes) {
    lane = lanes[members[0].lane]
    shipment = new_shipment(first_id + at, lane, departs_at, city_of(cities, lane.destination))
    loads[shipment.id] = members.map(nest => load(nest, lane, gaps))
    for item in members.flat_map(nest => nest.items()) {
      journeys.get_or_insert(item.crate.crate_id, []).extend([shipment] + gaps[item.want].bookings)
    }
  }

  fleet.with_promises(journeys)
}

fn find_gaps(
  outlook: Outlook,
  cities: Map<CityCode, City>,
  spare_up_to: fn(Stop) -> Int,
) -> List<Gap> {
  var gaps = outlook.unserved.map(booking => Gap([booking], cities, none, spare_up_to))
  for tour in outlook.tours {
    :bought(cents) = tour.source else continue
    gaps.push(Gap(tour.itinerary.journeys, cities, cents, spare_up_to))
  }

  gaps.sorted_by(gap => (gap.want.city[..], gap.want.arrive_by))
}

fn Gap.new(
  bookings: [Journey],
  cities: Map<CityCode, City>,
  cents: Cents?,
  spare_up_to: fn(Stop) -> Int,
) -> Gap {
  (first, end) = (bookings[0], stop_after(bookings[bookings.size - 1]))
  size = bookings.map(booking => booking.size).max() else panic("a gap has a booking")
  arrive_by = first.departs_at - 1h * city_of(cities, first.origin).cleaning_hours
  want = Want { city: first.origin, size, arrive_by, cents, spare_up_to: spare_up_to(end), end }
  Gap { want, bookings }
}

fn new_shipment(id: Int, lane: Lane, departs_at: Moment, destination: City) -> Journey {
  Journey {
    id,
    kind: :shipment,
    status: :planned,
    size: 1,
    origin: lane.origin,
    destination: lane.destination,
    departs_at,
    arrives_at: departs_at + lane.transit(),
    cleaning_hours: destination.cleaning_hours,
  }
}

fn load(nest: Nest, lane: Lane, gaps: [Gap]) -> Load {
  Load {
    crate_ids: nest.items().map(item => item.crate.crate_id),
    not_before: nest.not_before(),
    freight_cents: lane.freight(nest.outer_size()),
    prices: nest.items().map(item => gaps[item.want].want.cents),
  }
}

// When some freight may leave at the soonest, and when it would leave if it went alone.
data Timing { lane: (CityCode, CityCode), not_before: Moment, alone_at: Moment }

data Group<T> { departs_at: Moment, members: List<T> }

// Takes the freight in the order given. Each piece joins the last group on its lane if it may leave
// by that one's date, and otherwise starts a group, whose date it sets.
fn leaving_together<T: Copy>(freight: [T], timing_of: fn(T) -> Timing) -> List<Group<T>> {
  var groups = List<Group<T>>(), last_on = Map<(CityCode, CityCode), Size>()
  for piece in freight {
    Timing { lane, not_before, alone_at } = timing_of(piece)
    if last_on.get(lane) is some(last) and not_before <= groups[last].departs_at {
      groups[last].members.push(piece)
    } else {
      last_on[lane] = groups.size
      groups.push(Group { departs_at: alone_at, members: [piece] })
    }
  }

  groups
}

// Makes shipments of one round's nests, in order of departure. The most pressing nest sets a date.
fn group_nests(nests: [Nest], lanes: [Lane]) -> List<Group<Nest>> {
  groups = leaving_together(nests.sorted_by(nest => (nest.lane, nest.latest)), nest => Timing {
    lane: (lanes[nest.lane].origin, lanes[nest.lane].destination),
    not_before: nest.not_before(),
    alone_at: max(nest.not_before(), nest.latest - margin),
  })

  groups.sorted_by(group => group.departs_at)
}

// Has the shipments that different rounds proposed leave together where they can, but for those
// that are `fixed`. Spare crates can leave as soon as they're ready, so this blocks nothing.
pub fn combine(fleet: Fleet, fixed: Set<Int>, edit loads: Map<Int, List<Load>>) -> Fleet {
  movable = fleet.planned_shipments().filter(it => loads.has(it.id) and not fixed.has(it.id))
  groups = leaving_together(movable, shipment => Timing {
    lane: (shipment.origin, shipment.destination),
    not_before: loads.get(shipment.id)?.map(it => it.not_before).max() else panic("it has a load"),
    alone_at: shipment.departs_at,
  })

  var joined = Map<Int, Journey>()
  for Group { members, .. } in groups {
    for later in members[1..] {
      moved = loads.swap_remove(later.id) else panic("it has a load")
      loads.get_or_insert(members[0].id, []).append(moved)
      joined[later.id] = members[0]
    }
  }

  var journeys = Map<Int, List<Journey>>()
  for tracked in fleet.crates {
    all = tracked.itinerary.journeys
    first = all.find_where(journey => joined.has(journey.id)) else continue
    journeys[tracked.crate.id] = all[first..].map(journey => joined.get(journey.id) else journey)
  }

  fleet.without(Set.of(joined.keys())).with_promises(journeys)
}
