// Chooses the crates that a city can spare, for the plan to ship.
part of timetable

// The crates that a city can ship as soon as they're ready, all of them or any, without blocking a
// shipment. `sent` are those that can leave. The city keeps what it would fall back on, counting on
// no shipment that's due after the crate's own last one.
pub fn Timetable.spare_in(self, city: Str, sent: Set<Int>) -> List<Supply> {
  depot = @depots.get(city) else return []
  var by_turn = Map<Turn, List<Supply>>()
  for _, stock in depot.free {
    turn = stock.wait.next_turn()
    if stock.wait.is_over(sent, turn) { by_turn.get_or_insert(turn, []).push(stock.supply) }
  }

  var kept = List<Supply>(), spare = List<Supply>()
  for turn in by_turn.keys().sorted() {
    crates = by_turn.get(turn) else panic("it's a key")
    needed = needed_of(crates, kept, depot.unmet(sent, turn))
    for crate in crates {
      if needed.has(crate.crate_id) { kept.push(crate) } else { spare.push(crate) }
    }
  }

  spare
}

// The ids of the `crates` that have to stay, along with those that are `kept`, to leave nobody
// short.
fn needed_of(crates: [Supply], kept: [Supply], needs: [Journey]) -> Set<Int> {
  if cover.left_short(kept, crates, needs).is_empty() { return Set() }
  all = kept + crates
  Set.of(cover.cover(all, needs).filter_map(pick => all[try pick].crate_id))
}

// The largest size of crate that the city would have no use for, from when it's ready there, or 0.
// This counts on those of `sent` that are due before then.
pub fn Timetable.spare_up_to(self, stop: Stop, sent: Set<Int>) -> Int {
  depot = @depots.get(stop.city) else return size_count
  turn = first_turn_at(stop.ready_at)
  var largest = size_count
  for _, need in depot.needs {
    Journey { size, departs_at, .. } = need.booking
    if size <= largest and departs_at >= stop.ready_at and not need.is_met(sent, turn) {
      largest = size - 1
    }
  }

  largest
}
