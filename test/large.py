#!/usr/bin/env python3
"""Runs the built server on a large, lopsided fleet, and follows its plan."""
import collections
import time

from server import accept_whole, call, get, print_times, run_sql, running

# 100 cities with every lane, 20,000 crates and 10,000 bookings. Crates pile up in the first
# cities, and moves leave from the last ones. The busiest have a fifth of each.
FLEET = """
select setseed(0.5);
insert into city select 'C' || n, 'City ' || n, 24, array[60, 90, 140, 200, 320, 500]
  from generate_series(0, 99) n;
insert into lane select a.code, b.code, 24 + floor(random() * 200),
    array(select (40 + floor(random() * 40)) * size from generate_series(1, 6) size where a <> b)
  from city a, city b where a.code <> b.code;
insert into crate (size, condition, city, ready_at)
  select 1 + floor(random() * 6), 'clean', 'C' || floor(random() ^ 3 * 100), now()
  from generate_series(1, 20000);
insert into journey (kind, animal, size, origin, destination, departs_at, arrives_at)
  select 'booking', 'Rex', size, 'C' || origin, 'C' || (origin + hop) % 100, at, at + '1 day'
  from (select 1 + floor(random() * 6) size, 99 - floor(random() ^ 3 * 100)::int origin,
      1 + floor(random() * 99)::int hop, now() + '1 day' + random() * interval '180 days' as at
    from generate_series(1, 10000)) moves;
"""

ANALYZE = "analyze city, lane, crate, journey;"

# Two more for each city, which block some of the shipments that have been planned.
LATE_BOOKINGS = """
insert into journey (kind, animal, size, origin, destination, departs_at, arrives_at)
  select 'booking', 'Rex', 1 + n % 6, 'C' || n % 100, 'C' || (n + 1) % 100, now() + '170 days',
    now() + '171 days'
  from generate_series(1, 200) n;
"""

# With few crates and cheap freight, each goes round many times.
SCARCITY = """
delete from crate where id % 13 > 0;
update lane set freight_cents = array(select cents / 4 from unnest(freight_cents) cents);
"""

CLEAR = """
delete from crate_event;
delete from leg;
delete from crate;
delete from journey;
delete from lane;
delete from city;
"""

# Gathers the idle crates in the busiest city, and plans 300 shipments from it of one crate each.
HUB = """
update crate set city = 'C99' where city is not null and id not in (select crate_id from leg);
with planned as (
  insert into journey (kind, size, origin, destination, departs_at, arrives_at)
  select 'shipment', 1, 'C99', 'C1', now() + '1 day', now() + '3 days' from generate_series(1, 300)
  returning id)
insert into leg (journey_id, crate_id, nest, freight_cents)
  select planned.id, idle.id, 0, 0
  from (select id, row_number() over () as n from planned) planned
    join (select id, row_number() over () as n from crate
      where city = 'C99' and id not in (select crate_id from leg)) idle using (n);
"""

# The hub stops selling crates, and gets 30 bookings that only its last 100 shipments' crates fit.
SHORT_HUB = """
update city set crate_cents = array_fill(null::bigint, array[6]) where code = 'C99';
update crate set condition = 'damaged' where city = 'C99' and size = 6 and id not in (
  select crate_id from leg join journey on journey.id = journey_id where status = 'planned');
update crate set size = case when n <= 100 then 6 else 1 end
  from (select crate_id, rank() over (order by journey_id desc) as n
    from leg where freight_cents = 0) shipped
  where crate_id = id;
update journey set size = 5 where origin = 'C99' and size = 6;
insert into journey (kind, animal, size, origin, destination, departs_at, arrives_at)
  select 'booking', 'Rex', 6, 'C99', 'C2', now() + '30 hours', now() + '2 days'
  from generate_series(1, 30);
"""

# 100 more cities that sell nothing. Each has a booking, and ships its one crate to the next.
LONG_RELAY = """
insert into city select 'R' || n, 'Relay ' || n, 24, array_fill(null::bigint, array[6])
  from generate_series(0, 100) n;
insert into crate (size, condition, city, ready_at)
  select 3, 'clean', 'R' || n, now() from generate_series(0, 99) n;
insert into journey (kind, animal, size, origin, destination, departs_at, arrives_at)
  select 'booking', 'Rex', 3, 'R' || n, 'R100', now() + '9 days', now() + '10 days'
  from generate_series(0, 99) n;
with planned as (
  insert into journey (kind, size, origin, destination, departs_at, arrives_at)
  select 'shipment', 1, 'R' || n, 'R' || n + 1, now() + '1 day', now() + '2 days'
  from generate_series(0, 99) n order by n
  returning id, origin)
insert into leg (journey_id, crate_id, nest, freight_cents)
  select planned.id, crate.id, 0, 1 from planned join crate on crate.city = origin;
"""


def send_and_receive(shipment_id, nests):
    crate_ids = [crate_id for nest in nests for crate_id in nest]
    call("departure", "POST", f"/journeys/{shipment_id}/departure", {"crate_ids": crate_ids})
    assert get("/stock")["total"] == 20000
    call("arrival", "POST", f"/journeys/{shipment_id}/arrival")


def correct(crate_id, size):
    return call("correction", "PATCH", f"/crates/{crate_id}", {"size": size})["released"]


def correct_the_busiest(plan):
    """Gives every size to the crates that an accepted plan sends round most often."""
    busiest = collections.Counter(made["crate_id"] for made in plan["assignments"]).most_common(10)
    assert sum(len(correct(id, size)) for id, _ in busiest for size in range(6, 0, -1)) > 50


def accept_plans():
    """The fleet has just been entered, so Postgres has no statistics for it."""
    run_sql(FLEET)
    assert len(accept_whole("whole fleet")["assignments"]) > 9900
    run_sql(LATE_BOOKINGS)
    accept_whole("changed fleet")
    run_sql(CLEAR + FLEET + SCARCITY)
    plan = accept_whole("scarce fleet")
    assert sum(1 for it in plan["shipments"] if it["waits_for"]) > 1000
    correct_the_busiest(plan)
    run_sql(CLEAR)


def with_idle_crates_only(plan):
    """The plan's shipments, without the crates that an earlier step has to bring."""
    first_step = {made["crate_id"]: made["step"] for made in reversed(plan["assignments"])}
    for proposal in plan["shipments"]:
        nests = [
            [crate_id for crate_id in nest if first_step[crate_id] > proposal["step"]]
            for nest in proposal["shipment"]["nests"]
        ]
        if any(nests):
            yield {**proposal["shipment"], "nests": [nest for nest in nests if nest]}


def follow_the_plan():
    plan = get("/plan")
    assert not plan["unserved"] and plan["total_cents"] < plan["cents_without_shipping"]
    shipments = sorted(with_idle_crates_only(plan), key=lambda it: -len(it["nests"]))[:100]
    ids = [call("shipment", "POST", "/shipments", shipment)["id"] for shipment in shipments]
    send_and_receive(ids[0], shipments[0]["nests"])

    plan = get("/plan")
    assert not plan["blocked_shipments"]
    assert get("/dependencies")["items"]
    assert len(get("/projection?days=366")["items"]) == 100
    for path in ["/crates", "/bookings", "/shipments", "/lanes"]:
        assert get(path)["items"]


def empty_a_warehouse():
    """Ships 2,000 crates at once, from the city that has the most to spare."""
    nests, after = [], ""
    while len(nests) < 2000:
        page = call("/crates", "GET", f"/crates?city=C0&after={after}")
        nests += [[crate["id"]] for crate in page["items"] if not crate["promised_to"]]
        after = page["next"]

    nests = nests[:2000]
    departs_at = time.strftime("%Y-%m-%dT%H:%M:%SZ", time.gmtime(time.time() + 3600))
    shipment = {"origin": "C0", "destination": "C99", "departs_at": departs_at, "nests": nests}
    shipment_id = call("shipment", "POST", "/shipments", shipment)["id"]
    assert correct(nests[0][0], 1) + correct(nests[0][0], 6) == []
    send_and_receive(shipment_id, nests)


def relay_a_crate():
    """Ships a city's one crate, because another is coming. Planning that reads the whole fleet."""
    def in_days(days):
        return time.strftime("%Y-%m-%dT%H:%M:%SZ", time.gmtime(time.time() + days * 86400))

    for code in ["AAA", "BBB"]:
        terms = {"name": code, "cleaning_hours": 24, "crate_cents": [None] * 6}
        call("city", "PUT", f"/cities/{code}", terms)
    move = {"origin": "BBB", "destination": "C0", "departs_at": in_days(9), "arrives_at": in_days(10)}
    call("booking", "POST", "/bookings", {"animal": "Rex", "size": 3, **move})

    planned = []
    for origin, destination in [("AAA", "BBB"), ("BBB", "C0")]:
        lane = {"transit_hours": 24, "freight_cents": [1] * 6}
        call("lane", "PUT", f"/lanes/{origin}/{destination}", lane)
        crate_id = call("crate", "POST", "/crates", {"size": 3, "city": origin, "is_clean": True})["id"]
        shipment = {"origin": origin, "destination": destination, "departs_at": in_days(1)}
        added = call("relay", "POST", "/shipments", {**shipment, "nests": [[crate_id]]})
        planned.append((added["id"], crate_id))
    for shipment_id, crate_id in planned:
        call("departure", "POST", f"/journeys/{shipment_id}/departure", {"crate_ids": [crate_id]})

    # The database checks every crate that has been bound for the city.
    call("city", "PUT", "/cities/C99", {**terms, "name": "City 99", "cleaning_hours": 48})


def cancel_a_long_relay():
    """Each shipment is blocked for want of the one before it."""
    run_sql(LONG_RELAY)
    cancellations = call("long relay's plan", "GET", "/plan")["cancellations"]
    assert len(cancellations) == 100
    for shipment_id in cancellations:
        call("cancellation", "POST", f"/journeys/{shipment_id}/cancellation")

    # The hub is about to take these cities' crates.
    run_sql("update journey set status = 'canceled' where destination = 'R100'")


def plan_for_a_hub():
    """The plan runs the shortage check for each planned shipment, over all of its city's crates."""
    run_sql(HUB)
    assert not call("hub's plan", "GET", "/plan")["unserved"]


def cancel_for_a_hub():
    """All 100 are blocked, and the plan has to find that canceling 30 frees the rest."""
    run_sql(SHORT_HUB)
    plan = call("short hub's plan", "GET", "/plan")
    latest = [blocked["shipment_id"] for blocked in plan["blocked_shipments"][-100:]]
    assert latest == list(range(latest[0], latest[0] + 100))
    assert len(set(latest) & set(plan["cancellations"])) == 30


with running():
    accept_plans()
    run_sql(FLEET + ANALYZE)
    follow_the_plan()
    empty_a_warehouse()
    relay_a_crate()
    cancel_a_long_relay()
    plan_for_a_hub()
    cancel_for_a_hub()
print_times()
