// Loads and saves crates, and keeps each one's history.
import error
import json { Json }
import sql { Row }
import server/db { Tx }
import ../core/crate { Condition, Crate, Place, Refusal }
import ../core/network { CityCode, CrateSize }

pub data CrateRow is Row {
  id: Int,
  size: CrateSize,
  condition: Condition,
  city: CityCode?,
  journey_id: Int?,
  ready_at: Moment,
}

pub fn CrateRow.crate(self) -> Crate {
  place: Place = match (@city, @journey_id) {
    (some(city), none) => :in_city(city)
    (none, some(journey_id)) => :on_journey(journey_id)
    else => panic("the database keeps each crate in one place")
  }

  Crate { id: @id, size: @size, condition: @condition, place, ready_at: @ready_at }
}

pub fn find(edit tx: Tx, id: Int) -> Crate {
  error.found(tx.one<CrateRow>("select * from crate where id = {id}")).crate()
}

// Saves all but the size, which only `save_size` changes.
pub fn save(edit tx: Tx, saved: Crate) {
  (city, journey_id) = (saved.place.city(), saved.place.journey_id())
  tx.must_change("""
    update crate set condition = {saved.condition}, city = {city}, journey_id = {journey_id},
      ready_at = {saved.ready_at}
    where id = {saved.id}
    """)
}

pub fn save_size(edit tx: Tx, saved: Crate) {
  tx.must_change("update crate set size = {saved.size} where id = {saved.id}")
}

pub fn refused(crate_id: Int, refusal: Refusal) -> error.Error {
  error.conflict("crate {crate_id} {refusal.message}", code: "{refusal}")
}

pub type EventKind =
  | registration
  | cleaning
  | damage
  | repair
  | retirement
  | correction
  | assignment
  | release
  | departure
  | arrival

pub EventKind is Json
pub EventKind is Row

pub data Event {
  kind: EventKind,
  account_id: Int?,
  city: CityCode? = none,
  journey_id: Int? = none,
  note: Text? = none,
  old_size: CrateSize? = none,  // Only a correction has these two.
  new_size: CrateSize? = none,
}

pub fn record(edit tx: Tx, crate_id: Int, event: Event) {
  tx.execute("""
    insert into crate_event (crate_id, kind, account_id, city, journey_id, note, old_size,
      new_size, at)
    values ({crate_id}, {event.kind}, {event.account_id}, {event.city}, {event.journey_id},
      {event.note}, {event.old_size}, {event.new_size}, {Clock.now()})
    """)
}

// Records, in order, that each crate was promised to the journey in the same position, or was
// released from it.
pub fn record_promises(
  edit tx: Tx,
  kind: EventKind,
  crate_ids: [Int],
  journey_ids: [Int],
  account_id: Int?,
) {
  proved require kind is :assignment | :release  // Any other needs `record`, and its claims.

  tx.execute("""
    insert into crate_event (crate_id, kind, account_id, journey_id, at)
    select crate_id, {kind}::text, {account_id}::bigint, journey_id, {Clock.now()}::timestamptz
    from unnest({crate_ids}::bigint[], {journey_ids}::bigint[])
      with ordinality made (crate_id, journey_id, turn)
    order by turn
    """)
}
