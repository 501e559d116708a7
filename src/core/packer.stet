// Chooses which spare crates to ship, and how to nest them. It's greedy, so it may miss the very
// cheapest choice. But each nest either saves money, or serves a booking that can't buy a crate.
import ./cover { Supply }
import ./itinerary { Stop }
import ./network { Cents, CityCode, CrateSize, Lane, size_count }
import ./proposed_nest { Item, Nest }

// A crate that a city lacks.
pub data Want {
  city: CityCode,
  size: CrateSize,
  arrive_by: Moment,  // Any later leaves no time for cleaning.
  cents: Cents?,      // The price of buying it there, or none if it isn't sold.
  end: Stop,          // Where its bookings leave the crate.
  spare_up_to: Int,   // The largest size that's of no use there, or 0.
}

fn Want.worth(self) -> Int { @cents else Int.max_value() }

// A city's spare crates by size, with those that are ready first at the end.
type Shelves = [List<Supply>; size_count]

type Packer {
  lanes: [Lane],
  wants: [Want],
  first_departure: Moment,
  shelves: List<Shelves>,  // For each city.
  shelves_of: Map<CityCode, Size>,
  shelves_of_lane: List<Size>,
  is_served: List<Bool>,
  busy: Set<Int>,
}

// How far along the list of wants to look for others that can share a nest.
const reach = 20

// `wants` are in order of city, and then of time. Nothing leaves before `first_departure`. `busy`
// has the ids of the crates that have a journey to finish.
pub fn pack(
  lanes: [Lane],
  wants: [Want],
  spares: Map<CityCode, List<Supply>>,
  take busy: Set<Int>,
  first_departure: Moment,
) -> List<Nest> {
  var packer = Packer(lanes, wants, spares, busy, first_departure), nests = List<Nest>()
  var lanes_into = Map<CityCode, List<Size>>()
  for at, lane in lanes { lanes_into.get_or_insert(lane.destination, []).push(at) }

  // Wants that can't be bought have first call on the spare crates.
  by_time = List.filled_by(wants.size, at => Size(at)).sorted_by(at => wants[at].arrive_by)
  for is_urgent in [true, false] {
    for edit nest in nests {
      nest = packer.grown(nest, packer.neighbors(nest.lead, false)).nest
      packer.commit(nest)
    }

    for lead in by_time {
      if packer.is_served[lead] or (wants[lead].cents is none) != is_urgent { continue }
      neighbors = packer.neighbors(lead, is_urgent)
      best = lanes_into.get_or_insert(wants[lead].city, [])
          .filter_map(lane => packer.grown(try packer.started(lane, lead), neighbors))
          .min_by(option => option.net_cents)
        else continue
      if best.net_cents < wants[lead].worth() {
        packer.commit(best.nest)
        nests.push(best.nest)
      }
    }
  }

  nests
}

fn Packer.new(
  lanes: [Lane],
  wants: [Want],
  spares: Map<CityCode, List<Supply>>,
  take busy: Set<Int>,
  first_departure: Moment,
) -> Packer {
  var shelves = List<Shelves>(), shelves_of = Map<CityCode, Size>()
  for city, crates in spares {
    var stocked: Shelves = [[], [], [], [], [], []]
    for crate in reverse crates.sorted_by(crate => crate.ready_at) {
      stocked[crate.size - 1].push(crate)
    }

    shelves_of[city] = shelves.size
    shelves.push(stocked)
  }

  shelves_of_lane = lanes.map(lane => shelves_of.get(lane.origin) else panic("each city is listed"))
  is_served = List.filled(wants.size, false)
  Packer { lanes, wants, first_departure, shelves, shelves_of, shelves_of_lane, is_served, busy }
}

fn Packer.shelf(self, lane: Size, size: CrateSize) -> [Supply] {
  @shelves[@shelves_of_lane[lane]][size - 1]
}

// The unserved wants of the lead's city that are near it in time, with the dearest first.
fn Packer.neighbors(self, lead: Size, only_urgent: Bool) -> List<Size> {
  var found = List<Size>()
  for at in max(lead - reach, 0)..min(lead + reach, @wants.size) {
    if @is_served[at] or @wants[at].city != @wants[lead].city { continue }
    if @wants[at].cents is none or not only_urgent { found.push(at) }
  }

  found.sorted_by(at => -@wants[at].worth())
}

// Returns the nest with a spare crate of that size added for the want, if it can get there in time.
fn Packer.added(self, nest: Nest, size: CrateSize, want: Size) -> Nest? {
  if size < @wants[want].size { return none }
  crate = try @shelf(nest.lane, size).last()
  earliest = max(nest.earliest, crate.ready_at.round_up(1h))
  latest = min(nest.latest, @wants[want].arrive_by - @lanes[nest.lane].transit())
  if earliest > latest { return none }

  is_idle = nest.is_idle and not @busy.has(crate.crate_id)
  var larger = Nest { ..nest, earliest, latest, is_idle }
  larger.by_size[size - 1] = Item { crate, want }
  larger
}

// Returns a nest of the smallest crate that the lane can bring for the want.
fn Packer.started(self, lane: Size, lead: Size) -> Nest? {
  empty = Nest { lane, lead, earliest: @first_departure, latest: @wants[lead].arrive_by }
  for size in 1..=size_count {
    if @added(empty, size, lead) is some(nest) { return nest }
  }

  none
}

// A nest's freight, less what its added crates would otherwise have cost.
data Option { nest: Nest, net_cents: Int }

// Adds crates inside the nest, which is free, and around it if that pays.
fn Packer.grown(self, nest: Nest, neighbors: [Size]) -> Option {
  lane = @lanes[nest.lane]
  var best = Option { nest, net_cents: lane.freight(nest.outer_size()) }, trial = nest, saved = 0
  for size in 1..=size_count {
    if trial.by_size[size - 1] is not none or @shelf(nest.lane, size).is_empty() { continue }
    for want in neighbors {
      if trial.by_size.any(item => item?.want == want) { continue }
      larger = @added(trial, size, want) else continue
      saved += @cost_apart(trial, want)
      trial = larger
      net_cents = lane.freight(trial.outer_size()) - saved
      if net_cents < best.net_cents { best = Option { nest: trial, net_cents } }
      break
    }
  }

  best
}

// About what the want would cost outside the nest: its price, or its own freight on the same lane.
fn Packer.cost_apart(self, nest: Nest, want: Size) -> Int {
  var cents = @wants[want].worth()
  for size in @wants[want].size..=size_count {
    shelf = @shelf(nest.lane, size)
    if not shelf.is_empty() and (shelf.size > 1 or nest.by_size[size - 1] is none) {
      cents = min(cents, @lanes[nest.lane].freight(size))
    }
  }

  cents
}

// Takes the nest's new crates off their shelves.
fn Packer.commit(edit self, nest: Nest) {
  for item in nest.items() {
    if @is_served[item.want] { continue }
    @is_served[item.want] = true
    _ = @shelves[@shelves_of_lane[nest.lane]][item.crate.size - 1].pop()
    @busy.add(item.crate.crate_id)
    @shelve_again(item)
  }
}

// A crate that's spare again after its bookings can be sent for a later want.
fn Packer.shelve_again(edit self, item: Item) {
  want = @wants[item.want]
  if item.crate.size > want.spare_up_to { return }
  crate = Supply { ..item.crate, ready_at: want.end.ready_at }
  city = @shelves_of.get(want.end.city) else panic("each city is listed")
  edit shelf = @shelves[city][crate.size - 1]
  shelf.insert(shelf.partition_point(other => other.ready_at > crate.ready_at), crate)
}
