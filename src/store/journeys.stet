// Loads journeys. A leg is one crate's part in one journey.
import error
import sql
import server/db { Tx }
import ../core/journey { Journey }

pub fn rows() -> sql.Rows<Journey> {
  """
    select journey.id, kind, status, size, origin, destination, departs_at, arrives_at,
      city.cleaning_hours
    from journey join city on city.code = journey.destination
    """
}

pub fn find(edit tx: Tx, id: Int) -> Journey { error.found(tx.find<Journey>(rows(), id)) }

pub fn crate_ids(edit tx: Tx, journey_id: Int) -> List<Int> {
  tx.all<Int>("select crate_id from leg where journey_id = {journey_id} order by crate_id")
}

pub fn crates_of_any(edit tx: Tx, journey_ids: [Int]) -> List<Int> {
  tx.all<Int>("select distinct crate_id from leg where journey_id = any({journey_ids})")
}

// The crates that are traveling to the city, or are promised to a journey there.
pub fn crates_bound_for(edit tx: Tx, city: Str) -> List<Int> {
  tx.all<Int>("""
    select distinct crate_id from leg join journey on journey.id = leg.journey_id
    where destination = {city} and status in ('planned', 'underway')
    """)
}
