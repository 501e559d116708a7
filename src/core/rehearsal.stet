// Follows a plan on a copy of the fleet, to see what becomes of the planned shipments.
import ./crate { Crate }
import ./fleet { Fleet }
import ./outlook { Tour }
import ./plan { Purchase }
import ./tracked { Tracked, track }

// What the plan proposes has no id yet. So its shipments and purchases are numbered from here,
// which puts them after the stored ones.
pub const first_new_id = 1 << 62

// The fleet once the tours' shipments have been posted, and their assignments made.
pub fn with_tours(fleet: Fleet, tours: [Tour]) -> Fleet {
  var tour_of = Map<Int, Size>(), changed = List<Tracked>()
  for at, tour in tours {
    if tour.source is :owned(id) and not tour.proposed().is_empty() { tour_of[id] = at }
  }

  for tracked in fleet.crates {
    at = tour_of.get(tracked.crate.id) else continue
    var promised = copy tracked
    for journey in tours[at].proposed() {
      promised.promise(journey) catch _ { panic("a tour is one that its crate can make") }
    }

    changed.push(promised)
  }

  fleet.with_crates(changed)
}

// The purchases as they are once they've been registered, which doesn't assign them.
pub fn bought(purchases: [Purchase], now: Moment) -> List<Tracked> {
  List.filled_by(purchases.size, at => {
    Purchase { size, city, .. } = purchases[at]
    id = first_new_id + at
    track(Crate { id, size, condition: :clean, place: :in_city(city), ready_at: now }, [], now)
  })
}

// Leaves out the proposed shipments, which only take crates that their cities can do without.
pub fn blocked_ids(followed: Fleet) -> List<Int> {
  followed.blocked_shipments().map(blocked => blocked.shipment_id).filter(id => id < first_new_id)
}

// A purchase that frees a shipment is needed by the time that's due.
pub fn bring_forward(edit purchases: List<Purchase>, followed: Fleet) {
  buyers = Set.of(purchases.map(purchase => purchase.city))
  for stand_in in followed.stand_ins(it => it.id < first_new_id and buyers.has(it.origin)) {
    if stand_in.crate_id < first_new_id { continue }
    edit purchase = purchases[stand_in.crate_id - first_new_id]
    purchase.needed_by = min(purchase.needed_by, stand_in.due)
  }
}
