// A plain model of a shortage, for tests of the whole server. It reads the tables for itself, and
// shares no code with the check that it judges.
import sql { Row }
import server/db
import server/scenarios { Reply, checkpoint }
import server/test_db
import ./scenes { admin, record_departure, ship }

data StoredCrate is Row { id: Int, size: Int, city: Text?, ready_at: Moment }

data Trip is Row {
  id: Int,
  kind: Text,
  status: Text,
  size: Int,
  origin: Text,
  destination: Text,
  departs_at: Moment,
  arrives_at: Moment,
  cleaning_hours: Int,
  crate_id: Int?,
}

// The usable crates, and a row for each unfinished journey and each crate of it.
data Tables { now: Moment, crates: List<StoredCrate>, trips: List<Trip> }

fn read_tables() -> Tables {
  with db.Pool = db.new_pool(), db.Db = test_db.of_scene() {
    Tables {
      now: Moment.from_ms(checkpoint().at),
      crates: db.all<StoredCrate>("select * from crate where condition in ('clean', 'dirty')"),
      trips: db.all<Trip>("""
        select journey.*, city.cleaning_hours, leg.crate_id
        from journey join city on city.code = destination left join leg on journey_id = journey.id
        where status in ('planned', 'underway') order by leg.id
        """),
    }
  }
}

// A crate's size and when it's ready, or an animal's size and when it leaves.
data Slot { size: Int, at: Moment }

// Gives the animal a crate, moving others to different crates if it has to.
fn seat(
  animal: Int,
  animals: [Slot],
  crates: [Slot],
  edit holders: List<Int?>,
  edit tried: Set<Int>,
) -> Bool {
  for i, crate in crates {
    if tried.has(i) or crate.size < animals[animal].size or crate.at > animals[animal].at {
      continue
    }

    tried.add(i)
    if holders[i] is some(other) and not seat(other, animals, crates, edit holders, edit tried) {
      continue
    }

    holders[i] = animal
    return true
  }

  false
}

fn most_served(animals: [Slot], crates: [Slot]) -> Int {
  var holders: List<Int?> = List.filled(crates.size, none)
  for animal in 0..animals.size {
    var tried = Set<Int>()
    _ = seat(animal, animals, crates, edit holders, edit tried)
  }

  holders.count(holder => holder is not none)
}

// Whether the city can serve fewer animals without the shipment's crates. If `others_leave`, every
// other planned shipment is taken to leave, and otherwise none is. A journey has stalled once it's
// overdue by more than `patience`.
fn Tables.is_short(
  self,
  city: Str,
  shipment_id: Int,
  others_leave: Bool,
  patience: Duration = 24h,
) -> Bool {
  var staying = List<Slot>(), leaving = List<Slot>(), served = Set<Int>()
  for crate in @crates {
    var place = crate.city, ready = crate.ready_at, is_sure = true, is_leaving = false
    for trip in @trips.filter(trip => trip.crate_id == crate.id) {
      var lands = max(trip.arrives_at, @now)
      if trip.status == "planned" {
        leaves = max(trip.departs_at, @now)
        if leaves < ready { break }  // The clock has broken this promise.
        lands = leaves + (trip.arrives_at - trip.departs_at)
        if trip.id == shipment_id {
          leaving.push(Slot { size: crate.size, at: ready })
          is_leaving = true
        } else if trip.kind == "shipment" and not others_leave {
          is_sure = false
        }

        if is_sure { served.add(trip.id) }
        if trip.kind == "booking" and @now - trip.departs_at > patience { is_sure = false }
      } else if @now - trip.arrives_at > patience {
        is_sure = false
      }

      place = trip.destination
      ready = lands + 1h * trip.cleaning_hours
    }

    if is_sure and not is_leaving and place == city {
      staying.push(Slot { size: crate.size, at: ready })
    }
  }

  animals = @trips
    .filter(trip => trip.kind == "booking" and trip.status == "planned")
    .filter(trip => trip.origin == city and not served.has(trip.id))
    .map(trip => Slot { size: trip.size, at: max(trip.departs_at, @now) })
  most_served(animals, staying) < most_served(animals, staying + leaving)
}

fn is_shortage(reply: Reply) -> Bool {
  reply.status() == 409 and reply.text_at("code") == "shortage"
}

// What became of the shipments, so that a test can tell that it has met each case.
pub type Seen = planned | refused | departed | held | held_for_another | held_for_stalled

// Records a journey's departure, with the crates that it has.
pub fn checked_departure(journey_id: Int, edit seen: Set<Seen>) -> Reply {
  tables = read_tables()
  legs = tables.trips.filter(trip => trip.id == journey_id)
  reply = record_departure(admin(), journey_id, legs.filter_map(leg => leg.crate_id))
  shipment = legs.first_where(leg => leg.kind == "shipment") else {
    expect not is_shortage(reply)
    return reply
  }

  if reply.status() == 200 or is_shortage(reply) {
    expect is_shortage(reply) == tables.is_short(shipment.origin, journey_id, others_leave: false)
    seen.add(
      if reply.status() == 200 {
        :departed
      } else if not tables.is_short(shipment.origin, journey_id, false, patience: 24h * 365) {
        :held_for_stalled
      } else if tables.is_short(shipment.origin, journey_id, others_leave: true) {
        :held
      } else {
        :held_for_another
      }
    )
  }

  reply
}

// Plans a shipment. The model doesn't say which others it may count on, so it has to be accepted if
// it needs none of them, and refused if all of them aren't enough.
pub fn checked_shipment(
  nests: List<List<Int>>,
  origin: Str,
  destination: Str,
  departs_on: Int,
  edit seen: Set<Seen>,
) -> Reply {
  var tables = read_tables()
  reply = ship(nests, origin, destination, departs_on)
  if reply.status() == 201 {
    expect not read_tables().is_short(origin, reply.int_at("id"), others_leave: true)
    seen.add(:planned)
  } else if is_shortage(reply) {
    for crate_id in nests.flat_map(nest => nest) {
      at = scenes.march(departs_on)
      tables.trips.push(Trip {
        id: 0,
        kind: "shipment",
        status: "planned",
        size: 1,
        origin,
        destination,
        departs_at: at,
        arrives_at: at,
        cleaning_hours: 1,
        crate_id,
      })
    }

    expect tables.is_short(origin, 0, others_leave: false)
    seen.add(:refused)
  }

  reply
}
