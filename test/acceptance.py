#!/usr/bin/env python3
"""Has the built server accept plans whose crates go round many times."""
from server import accept_whole, print_times, run_sql, running

SHORT_HAUL = [500, 600, 700, 800, 900, 1000]


def cities(codes, cleaning_hours):
    return f"""
    insert into city select code, code, {cleaning_hours}, array[6000, 9000, 14000, 20000, 32000, 50000]
      from unnest(array{codes}) code;"""


def lanes(origins, destinations, transit_hours, freight_cents):
    return f"""
    insert into lane select origin, destination, {transit_hours}, array{freight_cents}
      from unnest(array{origins}) origin, unnest(array{destinations}) destination
      where origin <> destination;"""


def crates(count, size, city):
    """`size` is SQL, in which i counts from 0."""
    return f"""
    insert into crate (size, condition, city, ready_at)
      select {size}, 'clean', '{city}', now() from generate_series(0, {count} - 1) i;"""


def bookings(count, size, origin, destination, hour, hours_taken):
    """`size`, `destination` and `hour` are SQL, in which i counts from 0."""
    return f"""
    insert into journey (kind, animal, size, origin, destination, departs_at, arrives_at)
      select 'booking', 'Rex', {size}, '{origin}', {destination}, at, at + '{hours_taken} hours'
      from generate_series(0, {count} - 1) i,
        date_trunc('hour', now() + ({hour}) * interval '1 hour') at;"""


FIVE = ["C0", "C1", "C2", "C3", "C4"]

FLEETS = {
    "weekly fleet": cities(["LON", "SYD"], 24)
    + lanes(["SYD"], ["LON"], 48, [8000, 11000, 16000, 22000, 30000, 42000])
    + crates(60, "1 + i % 6", "LON")
    + bookings(3120, "1 + i % 6", "LON", "'SYD'", "48 + i / 60 * 168", 24),
    "lone crate": cities(["LON", "DUB"], 4)
    + lanes(["DUB"], ["LON"], 12, SHORT_HAUL)
    + crates(1, "3", "LON")
    + bookings(150, "3", "LON", "'DUB'", "48 + 48 * i", 3),
    "five-city fleet": cities(FIVE, 24)
    + lanes(FIVE, FIVE, 48, [3000, 4000, 5000, 6000, 8000, 10000])
    + crates(1000, "1 + i % 6", "C0")
    + bookings(10000, "1 + i % 6", "C0", "'C' || 1 + i / 6 % 4", "48 + i * 8760 / 10000", 24),
}

NEW_DATABASE = "set client_min_messages = warning; drop schema public cascade; create schema public"

# Postgres counts the tables while nothing is planned, and doesn't get round to it again.
OLD_STATISTICS = (
    cities(["AAA", "BBB"], 1)
    + bookings(3000, "3", "AAA", "'BBB'", "i", 1)
    + "update journey set status = 'canceled'; analyze crate, journey, leg;"
    + "".join(f"alter table {it} set (autovacuum_enabled = off);" for it in ["crate", "journey", "leg"])
)

WAITING = """
select count(*) from journey
where status = 'planned' and not exists (select 1 from leg where journey_id = journey.id)
"""

# Unlike a time, this doesn't depend on how fast or busy the machine is. A connection reports what
# it has read as it closes, which takes a moment.
ROWS_READ = """
select pg_sleep(0.2);
select (select sum(seq_tup_read) from pg_stat_user_tables)
  + (select sum(idx_tup_read) from pg_stat_user_indexes)
"""

# For each promise and journey. To find one row in a table of a few hundred, Postgres reads them all.
MOST_ROWS_READ = 500


def accept_in_turn(name, *changes):
    """On a new database, accepts the plan after each change. Returns the plans."""
    run_sql(NEW_DATABASE)
    plans = []
    for change in changes:
        with running():
            run_sql(change)
            before = int(run_sql(ROWS_READ))
            plans.append(accept_whole(name))

        size = int(run_sql("select (select count(*) from journey) + (select count(*) from leg)"))
        rows = (int(run_sql(ROWS_READ)) - before) // size
        assert rows < MOST_ROWS_READ, f"{name}: {rows} rows were read for each promise and journey"
    return plans


def accept_a_shuttle(crate_count, rounds, past):
    """Books the crates' rounds, then as many again, and then has the far city take the crates."""
    def season(first):
        hour = f"48 + 8 * ({first} + i / {crate_count})"
        return bookings(crate_count * rounds, size, "LON", "'DUB'", hour, 1)

    size = f"1 + i % {crate_count} % 6"
    fleet = cities(["LON", "DUB"], 1) + lanes(["DUB"], ["LON"], 1, SHORT_HAUL)
    shortage = "update city set crate_cents = array_fill(null::bigint, array[6]) where code = 'DUB';"
    first, second, third = accept_in_turn(
        f"{crate_count}-crate shuttle",
        past + fleet + crates(crate_count, size, "LON") + season(0),
        season(rounds),
        shortage + bookings(crate_count, size, "DUB", "'LON'", "50", 1),
    )
    assert len(first["assignments"]) == len(second["assignments"]) == crate_count * rounds
    assert third["cancellations"] and run_sql(WAITING) == "0"


for name, fleet in FLEETS.items():
    accept_in_turn(name, fleet)
    assert run_sql(WAITING) == "0"

# The work has to go by the number of promises, however they're shared among the crates.
for crate_count, past in [(1, ""), (3, OLD_STATISTICS), (30, ""), (300, OLD_STATISTICS)]:
    accept_a_shuttle(crate_count, 900 // crate_count, past)

# This plan makes few promises, among many bookings.
accept_in_turn(
    "short fleet",
    OLD_STATISTICS
    + cities(["LON", "DUB"], 24)
    + crates(900, "3", "LON")
    + bookings(10000, "3", "LON", "'DUB'", "48 + i", 24),
)
print_times()
