// Keeps the stored promises true. Whatever changes a crate or a journey ends by calling `settle`,
// which releases the promises that can no longer be kept. Every release is noted in the change's
// `Act`, so no caller has to pass it on.
import json { Json }
import sql { Row }
import server/db { Tx }
import ../core/journey { Journey }
import ../core/tracked { Tracked, track }
import ./checks
import ./crates { CrateRow }
import ./journeys

// Who is making a change, when, and what it has released so far. A copy could lose a release.
pub unique type Act {
  account_id: Int?,
  pub readonly now: Moment,
  pub readonly released: List<Release> = [],
}

pub fn Act.new(account_id: Int?, now: Moment) -> Act { Act { account_id, now } }

// A crate that's no longer promised to a journey.
pub data Release is Json { crate_id: Int, journey_id: Int }

data Leg is Row { crate_id: Int, journey: Journey }

// Crates as they stand, in order of id, and the stored promises that they can't keep.
data Loaded { found: List<Tracked>, broken: List<Release> }

fn load(edit tx: Tx, crate_ids: [Int], now: Moment) -> Loaded {
  legs = tx.all<Leg>("""
    select leg.crate_id, journey.* from leg join {journeys.rows()} journey on journey.id = journey_id
    where leg.crate_id = any({crate_ids}) and journey.status in ('planned', 'underway')
    order by leg.id
    """)

  var promised = Map<Int, List<Journey>>()
  for leg in legs { promised.get_or_insert(leg.crate_id, []).push(leg.journey) }

  var found = List<Tracked>(), broken = List<Release>()
  for row in tx.all<CrateRow>("select * from crate where id = any({crate_ids}) order by id") {
    unfinished = promised.get_or_insert(row.id, [])
    tracked = track(row.crate(), unfinished, now)
    planned = unfinished.filter(journey => journey.status is :planned)
    for journey in planned[tracked.itinerary.journeys.size..] {
      broken.push(Release { crate_id: row.id, journey_id: journey.id })
    }

    found.push(tracked)
  }

  Loaded { found, broken }
}

// Returns the crates with only the promises that they can keep, and saves nothing.
pub fn standing(edit tx: Tx, crate_ids: [Int], now: Moment) -> List<Tracked> {
  load(edit tx, crate_ids, now).found
}

// Settles the crates, and returns those that exist, in order of id.
pub fn settle_and_load(edit tx: Tx, crate_ids: [Int], edit act: Act) -> List<Tracked> {
  Loaded { found, broken } = load(edit tx, crate_ids, act.now)
  remove(edit tx, broken, edit act)
  found
}

pub fn settle(edit tx: Tx, crate_ids: [Int], edit act: Act) {
  _ = settle_and_load(edit tx, crate_ids, edit act)
}

// Settles a crate whose size has changed. It's also taken off the first planned shipment whose nest
// it no longer fits, and off whatever it was to do after that.
pub fn settle_resized(edit tx: Tx, crate_id: Int, edit act: Act) {
  settle(edit tx, [crate_id], edit act)
  for misfit in misfits(edit tx, crate_id) {
    // The other crate isn't in the way if the clock has broken its promise.
    other = settle_and_load(edit tx, [misfit.other_id], edit act)
    if not other.any(it => it.is_promised_to(misfit.journey_id)) { continue }

    // These journeys come before any that the crate has already lost, so they're listed first.
    already = replace(edit act.released, [])
    remove(edit tx, [Release { crate_id, journey_id: misfit.journey_id }], edit act)
    settle(edit tx, [crate_id], edit act)
    act.released += already
    return
  }
}

data Misfit is Row { journey_id: Int, other_id: Int }

// The crates that are to go around this one and aren't larger, or inside it and aren't smaller, in
// the order of its journeys.
fn misfits(edit tx: Tx, crate_id: Int) -> List<Misfit> {
  tx.all<Misfit>("""
    select own.journey_id, other.id as other_id
    from leg own join leg beside using (journey_id, nest)
      join journey on journey.id = own.journey_id
      join crate on crate.id = own.crate_id
      join crate other on other.id = beside.crate_id
    where own.crate_id = {crate_id} and journey.status = 'planned'
      and ((beside.id < own.id and other.size <= crate.size)
        or (beside.id > own.id and other.size >= crate.size))
    order by own.id, beside.id
    """)
}

// Takes the crates off a planned journey, and off whatever they were to do after it.
pub fn release_all(edit tx: Tx, journey_id: Int, edit act: Act) {
  crate_ids = journeys.crate_ids(edit tx, journey_id)
  remove(edit tx, crate_ids.map(crate_id => Release { crate_id, journey_id }), edit act)
  settle(edit tx, crate_ids, edit act)
}

fn remove(edit tx: Tx, releases: [Release], edit act: Act) {
  if releases.is_empty() { return }
  act.released.extend(releases)
  (crate_ids, journey_ids) = (releases.map(it => it.crate_id), releases.map(it => it.journey_id))
  count = tx.execute_and_count("""
    delete from leg where (crate_id, journey_id) in (
      select * from unnest({crate_ids}::bigint[], {journey_ids}::bigint[]))
    """)
  if count != releases.size { panic("only a stored promise is released, and only once") }
  crates.record_promises(edit tx, :release, crate_ids, journey_ids, act.account_id)
  tx.execute("""
    update journey set status = 'canceled'
    where id = any({journey_ids}) and kind = 'shipment'
      and not exists (select 1 from leg where leg.journey_id = journey.id)
    """)
}

// A crate's place in a shipment. A nest's crates are added from the outermost inward.
pub data Packing { nest: Int, freight_cents: Int }

// One that has been allowed, and is yet to be saved. Only `make` returns these.
pub type Promise { pub readonly crate_id: Int, journey_id: Int, packing: Packing? }

// `tracked` has to be from `settle_and_load`.
pub fn make(
  edit tracked: Tracked,
  journey: Journey,
  act: Act,
  packing: Packing? = none,
) -> Promise {
  crate_id = tracked.crate.id
  tracked.promise(journey.as_of(act.now)) catch e { fail crates.refused(crate_id, e) }
  Promise { crate_id, journey_id: journey.id, packing }
}

// The only way that a promise is stored. The legs' ids keep the order that they were made in.
pub fn save(edit tx: Tx, made: [Promise], act: Act) {
  (crate_ids, journey_ids) = (made.map(it => it.crate_id), made.map(it => it.journey_id))
  (nests, cents) = (made.map(it => it.packing?.nest), made.map(it => it.packing?.freight_cents))
  tx.execute("""
    insert into leg (crate_id, journey_id, nest, freight_cents, promised_at)
    select crate_id, journey_id, nest, freight_cents, {act.now}::timestamptz
    from unnest({crate_ids}::bigint[], {journey_ids}::bigint[], {nests}::bigint[], {cents}::bigint[])
      with ordinality made (crate_id, journey_id, nest, freight_cents, turn)
    order by turn
    """)
  crates.record_promises(edit tx, :assignment, crate_ids, journey_ids, act.account_id)
  checks.refresh_statistics_if_many(edit tx, made.size)
}
