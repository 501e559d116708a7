// Keeps the stored promises true. Whatever changes a crate or a journey ends by calling `settle`,
// which releases the promises that can no longer be kept.
import json { Json }
import sql { Row }
import server/db { Tx }
import ../core/journey { Journey }
import ../core/tracked { Tracked, track }
import ./checks
import ./crates { CrateRow }
import ./journeys

// Who is making a change, and when.
pub data Act { account_id: Int?, now: Moment }

// A crate that's no longer promised to a journey.
pub data Release is Json { crate_id: Int, journey_id: Int }

data Leg is Row { crate_id: Int, journey: Journey }

// Returns the crates as they stand, and the stored promises that they can't keep.
fn load(edit tx: Tx, crate_ids: [Int], now: Moment) -> (List<Tracked>, List<Release>) {
  legs = tx.all<Leg>("""
    select leg.crate_id, journey.* from leg join {journeys.rows()} journey on journey.id = journey_id
    where leg.crate_id = any({crate_ids}) and journey.status in ('planned', 'underway')
    order by leg.id
    """)

  var promised = Map<Int, List<Journey>>()
  for leg in legs { promised.get_or_insert(leg.crate_id, []).push(leg.journey) }

  var found = List<Tracked>(), broken = List<Release>()
  for row in tx.all<CrateRow>("select * from crate where id = any({crate_ids}) order by id") {
    unfinished = promised.get_or_insert(row.id, [])
    tracked = track(row.crate(), unfinished, now)
    planned = unfinished.filter(journey => journey.status is :planned)
    for journey in planned[tracked.itinerary.journeys.size..] {
      broken.push(Release { crate_id: row.id, journey_id: journey.id })
    }

    found.push(tracked)
  }

  (found, broken)
}

// Returns the crates with only the promises that they can keep, and saves nothing.
pub fn standing(edit tx: Tx, crate_ids: [Int], now: Moment) -> List<Tracked> {
  load(edit tx, crate_ids, now).0
}

// Returns the crates that exist, in order of id, once their stored promises have been settled, and
// the promises that this released.
pub fn settled(edit tx: Tx, crate_ids: [Int], act: Act) -> (List<Tracked>, List<Release>) {
  (found, broken) = load(edit tx, crate_ids, act.now)
  remove(edit tx, broken, act)
  (found, broken)
}

pub fn settle(edit tx: Tx, crate_ids: [Int], act: Act) -> List<Release> {
  settled(edit tx, crate_ids, act).1
}

// Settles a crate whose size has changed. It's also taken off the first planned shipment whose nest
// it no longer fits, and off whatever it was to do after that.
pub fn settle_resized(edit tx: Tx, crate_id: Int, act: Act) -> List<Release> {
  var released = settle(edit tx, [crate_id], act)
  for misfit in misfits(edit tx, crate_id) {
    // The other crate isn't in the way if the clock has broken its promise.
    (other, broken) = settled(edit tx, [misfit.other_id], act)
    released += broken
    if other.any(it => it.is_promised_to(misfit.journey_id)) {
      release = Release { crate_id, journey_id: misfit.journey_id }
      remove(edit tx, [release], act)
      return [release] + settle(edit tx, [crate_id], act) + released
    }
  }

  released
}

data Misfit is Row { journey_id: Int, other_id: Int }

// The crates that are to go around this one and aren't larger, or inside it and aren't smaller, in
// the order of its journeys.
fn misfits(edit tx: Tx, crate_id: Int) -> List<Misfit> {
  tx.all<Misfit>("""
    select own.journey_id, other.id as other_id
    from leg own join leg beside using (journey_id, nest)
      join journey on journey.id = own.journey_id
      join crate on crate.id = own.crate_id
      join crate other on other.id = beside.crate_id
    where own.crate_id = {crate_id} and journey.status = 'planned'
      and ((beside.id < own.id and other.size <= crate.size)
        or (beside.id > own.id and other.size >= crate.size))
    order by own.id, beside.id
    """)
}

// Takes the crates off a planned journey, and off whatever they were to do after it.
pub fn release_all(edit tx: Tx, journey_id: Int, act: Act) -> List<Release> {
  crate_ids = journeys.crate_ids(edit tx, journey_id)
  releases = crate_ids.map(crate_id => Release { crate_id, journey_id })
  remove(edit tx, releases, act)
  releases + settle(edit tx, crate_ids, act)
}

fn remove(edit tx: Tx, releases: [Release], act: Act) {
  if releases.is_empty() { return }
  (crate_ids, journey_ids) = (releases.map(it => it.crate_id), releases.map(it => it.journey_id))
  count = tx.execute_and_count("""
    delete from leg where (crate_id, journey_id) in (
      select * from unnest({crate_ids}::bigint[], {journey_ids}::bigint[]))
    """)
  if count != releases.size { panic("only a stored promise is released, and only once") }
  crates.record_promises(edit tx, :release, crate_ids, journey_ids, act.account_id)
  tx.execute("""
    update journey set status = 'canceled'
    where id = any({journey_ids}) and kind = 'shipment'
      and not exists (select 1 from leg where leg.journey_id = journey.id)
    """)
}

// A crate's place in a shipment. A nest's crates are added from the outermost inward.
pub data Packing { nest: Int, freight_cents: Int }

// One that has been allowed, and is yet to be saved. Only `make` returns these.
pub type Promise { pub readonly crate_id: Int, journey_id: Int, packing: Packing? }

// `tracked` has to be from `settled`.
pub fn make(
  edit tracked: Tracked,
  journey: Journey,
  act: Act,
  packing: Packing? = none,
) -> Promise {
  crate_id = tracked.crate.id
  tracked.promise(journey.as_of(act.now)) catch e { fail crates.refused(crate_id, e) }
  Promise { crate_id, journey_id: journey.id, packing }
}

// The only way that a promise is stored. The legs' ids keep the order that they were made in.
pub fn save(edit tx: Tx, made: [Promise], act: Act) {
  (crate_ids, journey_ids) = (made.map(it => it.crate_id), made.map(it => it.journey_id))
  (nests, cents) = (made.map(it => it.packing?.nest), made.map(it => it.packing?.freight_cents))
  tx.execute("""
    insert into leg (crate_id, journey_id, nest, freight_cents, promised_at)
    select crate_id, journey_id, nest, freight_cents, {act.now}::timestamptz
    from unnest({crate_ids}::bigint[], {journey_ids}::bigint[], {nests}::bigint[], {cents}::bigint[])
      with ordinality made (crate_id, journey_id, nest, freight_cents, turn)
    order by turn
    """)
  crates.record_promises(edit tx, :assignment, crate_ids, journey_ids, act.account_id)
  if made.size >= checks.many { checks.count_rows(edit tx) }
}
