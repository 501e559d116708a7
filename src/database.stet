// The tables, and the rules that Postgres keeps about them. The steps are a history, so four of
// them add a rule that a later one drops. Besides the tables' own constraints, these bind today:
//
// Of every leg:
// - crate_is_big_enough_until_arrival
// - nested_crate_is_smaller_until_arrival
// - only_empties_nest
//
// Of every crate:
// - journey_starts_where_its_crate_is_v2
// - cleaning_fits_between_journeys_v2
// - crate_travels_with_its_journey
// - promised_crate_is_fit_and_ready
//
// Of every change to a crate:
// - crate_leaves_clean
// - crate_arrives_needing_cleaning
// - cleaning_is_never_cut_short
import server/db
import server/db_rules
import server/idempotency_sql
import server/jobs_sql
import ./access

pub type Migrations {}

// At startup the server runs any of these that it hasn't run before. To change a table, add a step
// at the end, and never edit one that has run.
pub Migrations is db.Schema {
  steps = [
    // Another app has another id, so neither starts on the other's database.
    db.app_id("99eb59b85ae7f044"),
    idempotency_sql.create_table,
    db.step(
      "create_city",
      """
        create table city (
          code text primary key,
          name text not null,
          cleaning_hours bigint not null,
          crate_cents bigint[] not null)
        """,
    ),
    db.step(
      "create_account",
      """
        create table account (
          id bigserial primary key,
          name text not null,
          role text not null,
          city text references city,
          token_hash bytea unique,
          constraint only_agents_have_a_city check ((role = 'agent') = (city is not null)));
        insert into account (name, role) values ('admin', 'coordinator')
        """,
    ),
    db.step(
      "create_lane",
      """
        create table lane (
          origin text not null references city,
          destination text not null references city,
          transit_hours bigint not null,
          freight_cents bigint[] not null,
          primary key (origin, destination),
          check (origin <> destination))
        """,
    ),
    db.step(
      "create_journey",
      """
        create table journey (
          id bigserial primary key,
          kind text not null,
          status text not null default 'planned',
          animal text,
          size bigint not null,
          origin text not null references city,
          destination text not null references city,
          departs_at timestamptz not null,
          arrives_at timestamptz not null,
          check (origin <> destination),
          check (departs_at <= arrives_at),
          constraint only_bookings_have_an_animal check ((kind = 'booking') = (animal is not null)));
        create index journey_by_status on journey (status, id)
        """,
    ),
    db.step(
      "create_crate",
      """
        create table crate (
          id bigserial primary key,
          size bigint not null,
          condition text not null,
          city text references city,
          journey_id bigint references journey,
          ready_at timestamptz not null,
          constraint crate_in_one_place check ((city is null) <> (journey_id is null)));
        create index crate_by_city on crate (city, id);
        create table crate_event (
          id bigserial primary key,
          crate_id bigint not null references crate,
          kind text not null,
          account_id bigint,
          city text references city,
          journey_id bigint references journey,
          note text,
          at timestamptz not null);
        create index crate_event_by_crate on crate_event (crate_id, id)
        """,
    ),
    db.step(
      "create_leg",
      """
        create table leg (
          id bigserial primary key,
          journey_id bigint not null references journey,
          crate_id bigint not null references crate,
          nest bigint,  -- Which of a shipment's nests the crate is in, or null on a booking.
          unique (journey_id, crate_id));
        create index leg_by_crate on leg (crate_id);
        create unique index one_crate_for_a_booking on leg (journey_id) where nest is null;
        alter table crate add constraint travels_on_its_own_leg
          foreign key (journey_id, id) references leg (journey_id, crate_id)
        """,
    ),
    // Dropped below, for crate_is_big_enough_until_arrival.
    db_rules.always(
      "crate_is_big_enough",
      "leg",
      """
        (select size from crate where crate.id = leg.crate_id)
          >= (select size from journey where journey.id = leg.journey_id)
        """,
    ),
    jobs_sql.create_calls_table,
    db.step(
      "add_freight",
      """
        -- What the nest costs if this crate is its outermost, at the prices when it was planned.
        alter table leg add column freight_cents bigint,
          add check ((nest is null) = (freight_cents is null))
        """,
    ),
    db.step("index_leg_by_nest", "create index leg_by_nest on leg (journey_id, nest)"),
    // Dropped below, for nested_crate_is_smaller_until_arrival.
    db_rules.always(
      "nested_crate_is_smaller",
      "leg",
      """
        not exists (
          select 1 from leg around join crate outer_crate on outer_crate.id = around.crate_id
          where around.journey_id = leg.journey_id and around.nest = leg.nest and around.id < leg.id
            and outer_crate.size <= (select size from crate where crate.id = leg.crate_id))
        """,
    ),
    // Without this, a booking could have a second crate by calling it nested.
    db_rules.always(
      "only_empties_nest",
      "leg",
      "(nest is null) = (select kind = 'booking' from journey where journey.id = leg.journey_id)",
    ),
    // Dropped below, for journey_starts_where_its_crate_is_v2.
    db_rules.always(
      "journey_starts_where_its_crate_is",
      "crate",
      """
        not exists (
          select 1 from leg join journey on journey.id = leg.journey_id
          where leg.crate_id = crate.id and journey.status = 'planned'
            and journey.origin is distinct from coalesce(
              (select earlier.destination
                from leg earlier_leg join journey earlier on earlier.id = earlier_leg.journey_id
                where earlier_leg.crate_id = crate.id and earlier_leg.id < leg.id
                  and earlier.status in ('planned', 'underway')
                order by earlier_leg.id desc limit 1),
              crate.city))
        """,
    ),
    // So no nested crate is left behind in a city, or on a journey that has arrived.
    db_rules.always(
      "crate_travels_with_its_journey",
      "crate",
      """
        not exists (
          select 1 from leg join journey on journey.id = leg.journey_id
          where leg.crate_id = crate.id
            and (journey.status = 'underway') <> (journey.id is not distinct from crate.journey_id))
        """,
    ),
    // Without this, the rules look for a crate's earlier legs among everyone's.
    db.step(
      "index_leg_by_crate_in_order",
      "create index leg_by_crate_in_order on leg (crate_id, id); drop index leg_by_crate",
    ),
    // An overdue journey may be given a crate that wasn't ready when it was due, and a rule can't
    // read the clock. Older legs get the time of this step, which is after they were promised.
    db.step(
      "add_promised_at",
      "alter table leg add column promised_at timestamptz not null default now()",
    ),
    db.step(
      "index_journey_by_destination",
      "create index journey_by_destination on journey (destination)",
    ),
    db_rules.always(
      "promised_crate_is_fit_and_ready",
      "crate",
      """
        not exists (
          select 1 from leg join journey on journey.id = leg.journey_id
          where leg.crate_id = crate.id and journey.status = 'planned'
            and (crate.condition not in ('clean', 'dirty')
              or crate.ready_at > greatest(journey.departs_at, leg.promised_at)))
        """,
    ),
    // Dropped below, for cleaning_fits_between_journeys_v2.
    db_rules.always(
      "cleaning_fits_between_journeys",
      "crate",
      """
        not exists (
          select 1 from leg
            join journey on journey.id = leg.journey_id
            join leg earlier_leg on earlier_leg.crate_id = crate.id
            join journey earlier on earlier.id = earlier_leg.journey_id
            join city on city.code = earlier.destination
          where leg.crate_id = crate.id and earlier_leg.id < leg.id
            and journey.status in ('planned', 'underway')
            and earlier.status in ('planned', 'underway')
            and journey.departs_at < earlier.arrives_at + city.cleaning_hours * interval '1 hour')
        """,
    ),
    db_rules.on_update(
      "crate_leaves_clean",
      "crate",
      """
        new.journey_id is null or new.journey_id is not distinct from old.journey_id
          or (old.condition = 'clean' and exists (
            select 1 from journey where journey.id = new.journey_id
              and journey.origin = old.city and journey.departs_at >= old.ready_at))
        """,
    ),
    db_rules.on_update(
      "crate_arrives_needing_cleaning",
      "crate",
      """
        old.journey_id is null or new.journey_id is not null
          or (new.condition <> 'clean' and exists (
            select 1 from journey join city on city.code = journey.destination
            where journey.id = old.journey_id and city.code = new.city
              and new.ready_at >= journey.arrives_at + city.cleaning_hours * interval '1 hour'))
        """,
    ),
    db_rules.on_update("cleaning_is_never_cut_short", "crate", "new.ready_at >= old.ready_at"),
    // A crate's size can be corrected, and the journeys that it has made stay on record.
    db_rules.always(
      "crate_is_big_enough_until_arrival",
      "leg",
      """
        (select journey.status = 'arrived'
            or journey.size <= (select size from crate where crate.id = leg.crate_id)
          from journey where journey.id = leg.journey_id)
        """,
    ),
    db_rules.drop("crate_is_big_enough"),
    // A nest's legs are in order of id, from the outermost inward.
    db_rules.always(
      "nested_crate_is_smaller_until_arrival",
      "leg",
      """
        (select status = 'arrived' from journey where journey.id = leg.journey_id) or not exists (
          select 1 from leg around join crate outer_crate on outer_crate.id = around.crate_id
          where around.journey_id = leg.journey_id and around.nest = leg.nest and around.id < leg.id
            and outer_crate.size <= (select size from crate where crate.id = leg.crate_id))
        """,
    ),
    db_rules.drop("nested_crate_is_smaller"),
    db.step(
      "add_corrected_sizes",
      """
        alter table crate_event add column old_size bigint, add column new_size bigint,
          add constraint correction_says_who_and_what check (case kind
            when 'correction' then num_nulls(account_id, old_size, new_size) = 0
            else num_nonnulls(old_size, new_size) = 0 end)
        """,
    ),
    // These two say what their first versions did, in one pass through a crate's legs. Those are in
    // order of id too, and each starts where the one before it ends.
    db_rules.always(
      "journey_starts_where_its_crate_is_v2",
      "crate",
      """
        not exists (
          select 1 from (
            select journey.status, journey.origin,
              lag(journey.destination) over (order by leg.id) as brought_to
            from leg join journey on journey.id = leg.journey_id
            where leg.crate_id = crate.id and journey.status in ('planned', 'underway')) trip
          where trip.status = 'planned'
            and trip.origin is distinct from coalesce(trip.brought_to, crate.city))
        """,
    ),
    db_rules.drop("journey_starts_where_its_crate_is"),
    db_rules.always(
      "cleaning_fits_between_journeys_v2",
      "crate",
      """
        not exists (
          select 1 from (
            select journey.departs_at,
              max(journey.arrives_at + city.cleaning_hours * interval '1 hour')
                over (order by leg.id rows between unbounded preceding and 1 preceding) as clean_at
            from leg join journey on journey.id = leg.journey_id
              join city on city.code = journey.destination
            where leg.crate_id = crate.id and journey.status in ('planned', 'underway')) trip
          where trip.departs_at < trip.clean_at)
        """,
    ),
    db_rules.drop("cleaning_fits_between_journeys"),
  ]

  plain = access.plain_tables
}
