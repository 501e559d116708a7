// Checks an acceptance's shipments one by one, without starting afresh for each.
part of timetable

// A timetable that's asked about each shipment as it's planned. It remembers which ones can leave,
// since a new promise only blocks a shipment by taking one of its stand-ins, or an earlier one's.
pub type Forecast {
  timetable: Timetable,
  sent: Set<Int> = Set(),  // These can leave, if all that are `shaken` still can. So may others.
  relying_on: Map<Int, Set<Turn>> = Map(),  // By the id of a stand-in.
  shaken: Set<Turn> = Set(),  // Those that have lost a stand-in.
}

pub fn Forecast.new(fleet: Fleet) -> Forecast { Forecast { timetable: Timetable(fleet) } }

// Notes a promise to a waiting booking, or to a shipment that hasn't been asked about yet.
pub fn Forecast.add(edit self, crate_id: Int, journey: Journey) {
  @timetable.add(crate_id, journey)
  if @relying_on.swap_remove(crate_id) is some(turns) { @shaken.add_all(turns) }
}

// Returns the bookings that `send_all` would list for this shipment, as things now stand.
pub fn Forecast.left_short_when_due(edit self, shipment: Journey) -> List<Int> {
  for turn in replace(edit @shaken, Set()) {
    if @sent.has(turn.id) and not @try_sending(turn) { @sent.clear() }
  }

  due = turn_of(shipment)
  if @sent.has(due.id) or @try_sending(due) { return [] }
  for turn in @timetable.turns.filter(it => it < due and not @sent.has(it.id)) {
    _ = @try_sending(turn)
  }

  @timetable.stakes(@sent, due).left_short()
}

fn Forecast.try_sending(edit self, turn: Turn) -> Bool {
  if not @timetable.has_its_crates(@sent, turn) { return false }
  stand_ins = @timetable.stakes(@sent, turn).stand_ins() else return false
  for _, crate_id in stand_ins { @relying_on.get_or_insert(crate_id, Set()).add(turn) }
  @sent.add(turn.id)
  true
}
