#!/usr/bin/env python3
"""Has the built server accept plans whose crates go round many times."""
from server import accept_whole, print_times, run_sql, running

SHORT_HAUL = [500, 600, 700, 800, 900, 1000]


def cities(codes, cleaning_hours):
    return f"""
    insert into city select code, code, {cleaning_hours}, array[6000, 9000, 14000, 20000, 32000, 50000]
      from unnest(array{codes}) code;"""


def lanes(origins, destinations, transit_hours, freight_cents):
    return f"""
    insert into lane select origin, destination, {transit_hours}, array{freight_cents}
      from unnest(array{origins}) origin, unnest(array{destinations}) destination
      where origin <> destination;"""


def crates(count, size, city):
    """`size` is SQL, in which i counts from 0."""
    return f"""
    insert into crate (size, condition, city, ready_at)
      select {size}, 'clean', '{city}', now() from generate_series(0, {count} - 1) i;"""


def bookings(count, size, origin, destination, hour, hours_taken):
    """`size`, `destination` and `hour` are SQL, in which i counts from 0."""
    return f"""
    insert into journey (kind, animal, size, origin, destination, departs_at, arrives_at)
      select 'booking', 'Rex', {size}, '{origin}', {destination}, at, at + '{hours_taken} hours'
      from generate_series(0, {count} - 1) i,
        date_trunc('hour', now() + ({hour}) * interval '1 hour') at;"""


FIVE = ["C0", "C1", "C2", "C3", "C4"]

FLEETS = {
    "weekly fleet": cities(["LON", "SYD"], 24)
    + lanes(["SYD"], ["LON"], 48, [8000, 11000, 16000, 22000, 30000, 42000])
    + crates(60, "1 + i % 6", "LON")
    + bookings(3120, "1 + i % 6", "LON", "'SYD'", "48 + i / 60 * 168", 24),
    "lone crate": cities(["LON", "DUB"], 4)
    + lanes(["DUB"], ["LON"], 12, SHORT_HAUL)
    + crates(1, "3", "LON")
    + bookings(150, "3", "LON", "'DUB'", "48 + 48 * i", 3),
    "five-city fleet": cities(FIVE, 24)
    + lanes(FIVE, FIVE, 48, [3000, 4000, 5000, 6000, 8000, 10000])
    + crates(1000, "1 + i % 6", "C0")
    + bookings(10000, "1 + i % 6", "C0", "'C' || 1 + i / 6 % 4", "48 + i * 8760 / 10000", 24),
}

NEW_DATABASE = "set client_min_messages = warning; drop schema public cascade; create schema public"

WAITING = """
select count(*) from journey
where status = 'planned' and not exists (select 1 from leg where journey_id = journey.id)
"""


def accept_on_a_new_database(name, fleet):
    run_sql(NEW_DATABASE)
    with running():
        run_sql(fleet)
        accept_whole(name)
    assert run_sql(WAITING) == "0"


for name, fleet in FLEETS.items():
    accept_on_a_new_database(name, fleet)
print_times()
