# Empty pet crates abroad

An HTTP service for a pet mover whose travel crates pile up where it has no bookings. Agents record departures, arrivals, cleaning and damage, and coordinators enter upcoming moves. The service projects each city's stock, weighs buying against shipping nested empties, proposes dated shipments, and shows which bookings wait on a traveling crate. Its data is in Postgres 14 or later.

## Running it

    stet build
    export ADMIN_TOKEN=$(openssl rand -hex 16)
    kit/bin/with-database tmp/main &

That serves http://127.0.0.1:8080 on a development database. In production, set `DATABASE_URL` and run the program itself. `HOST`, `PORT` and `HOSTS` say where it listens and which names it answers to. Several copies can share a database.

Here Sydney has two idle crates, and London has two animals to move:

    api() { curl -sS -X "$1" "127.0.0.1:8080$2" -H "Authorization: Bearer $ADMIN_TOKEN" ${3:+--json "$3"}; echo; }
    in_days() { date -u -d "+$1 days" +%FT12:00:00Z; }
    for city in LON SYD; do
      api PUT /cities/$city '{"name":"'$city'","cleaning_hours":24,"crate_cents":[6000,9000,14000,20000,32000,null]}'
    done
    api PUT /lanes/SYD/LON '{"transit_hours":96,"freight_cents":[8000,11000,16000,22000,30000,42000]}'
    for size in 2 4; do
      api POST /crates '{"size":'$size',"city":"SYD","is_clean":true}'
      api POST /bookings '{"animal":"Rex","size":'$size',"origin":"LON","destination":"SYD",
        "departs_at":"'$(in_days 14)'","arrives_at":"'$(in_days 15)'"}'
    done
    api GET /plan

Neither crate is worth shipping alone, but nested they cost 220.00 against 290.00 for new ones, so the plan proposes a shipment with `"nests":[[2,1]]`. To accept it:

    api POST /plan/acceptance "$(api GET /plan)"

## The API
Bodies are JSON, and callers send a bearer token. `ADMIN_TOKEN` is the first coordinator's. Sizes run from 1, the smallest, to 6, and a list of prices or counts has an entry for each. Money is in cents of one currency, and times are RFC 3339. A *journey* is a booking or a shipment, and the two share one series of ids.

| Coordinators | Body |
|-|-|
| `PUT /cities/:code` | `name`, `cleaning_hours`, and `crate_cents`, with null for a size that isn't sold |
| `PUT`, `DELETE /lanes/:origin/:destination` | `transit_hours`, and `freight_cents` for a nest, by its outermost size |
| `GET`, `POST /accounts` | `name`, `role` (`agent` or `coordinator`), and an agent's `city` |
| `POST`, `DELETE /accounts/:id/token` | None. Issues or revokes the account's token |
| `POST /bookings`, `PATCH /bookings/:id` | `animal`, `size`, `origin`, `destination`, `departs_at`, `arrives_at` |
| `PUT`, `DELETE /bookings/:id/crate` | `crate_id` |
| `POST /shipments` | `origin`, `destination`, `departs_at`, and `nests`, each a list of crate ids from the outermost inward |
| `POST /journeys/:id/cancellation` | None |
| `GET /plan` | See below |
| `POST /plan/acceptance` | A plan, perhaps with entries struck out |

| That city's agents, and coordinators | Body |
|-|-|
| `POST /crates` | `size`, `city`, `is_clean`. This is also how a purchase is recorded |
| `POST /crates/:id/events` | `kind` (`cleaning`, `damage`, `repair` or `retirement`), and an optional `note` |
| `PATCH /crates/:id` | The true `size`, and an optional `note` |
| `POST /journeys/:id/departure` | `crate_ids`: every crate that's leaving, nested ones too |
| `POST /journeys/:id/delay` | The new `arrives_at`, from the destination |
| `POST /journeys/:id/arrival` | None |

| Anyone who's signed in | Shows |
|-|-|
| `GET /cities`, `/lanes` | All of them |
| `GET /bookings`, `/shipments` | Those that match `?status=` and `?city=`. Add `/:id` for one |
| `GET /crates` | Those that match `?condition=` and `?city=`. Add `/:id` for one, or `/:id/events` for its history |
| `GET /stock` | Today's count, by city or journey, size and condition |
| `GET /projection?city=&days=30` | Each day's `crates` and `ready` crates, and the bookings that are `short`, if no more shipments are planned and shortages are bought for |
| `GET /dependencies` | Bookings whose crate has a journey to finish first, with the `spare_hours` at the crate's tightest connection on the way, and `is_stalled` if one of those journeys has stalled |

Only a caller with `ADMIN_TOKEN` itself may add a coordinator, or issue or revoke a coordinator's token. Other coordinators get 403, even for their own account, and a token that's issued for the admin account is an ordinary coordinator's. Every coordinator lists accounts and manages agents. Agents' tokens outlast the coordinator who issued them, so when a coordinator leaves, replace any that they may have kept.

Long lists come in pages, so pass a reply's `next` as `?after=`. A write with an `idempotency-key` header is safe to repeat, except for issuing a token. A broken rule gets 409 with a `code`, such as `too_small`, `not_ready`, `does_not_nest` or `shortage`.

A journey is *stalled* if it's underway and more than 24 hours past its expected arrival, or if it's a booking that hasn't left more than 24 hours after its departure time. The shortage check doesn't count on a crate that has a stalled journey to finish first, even one that's assigned to the booking, until that journey leaves, arrives or gets a new time. The plan, the projection and the dependencies give such a crate no further booking, even if it's the plan that gives it the stalled one, and the projection leaves it out of `crates` and `ready`. Stalling itself releases no promise, and the crate is still in the stock, and can still be assigned by hand or in an acceptance.

When damage, a delay or a change means that a crate can't make a journey, it's taken off that one and all later ones. The reply lists them under `released`, and the next plan covers those bookings again. That list has each promise that the call released, including any that the clock had already broken, and none that the minute's check released first.

**A correction** changes a crate's size, and adds a `correction` to its history, with `old_size` and `new_size`. Giving the size that it has records nothing. A dirty or damaged crate can be corrected, but a `traveling` or `retired` one is refused. It keeps its promises up to the first booking that it's now too small for, or planned nest that it no longer fits, and is `released` from there on. Once one has been recorded, a build from before corrections can't list that crate's history.

**The plan** saves nothing. To follow it, make its `cancellations`, then its `shipments` and `assignments` in order of `step`, and register the `purchases` once they're bought. A crate may go round many times, so a shipment's `waits_for` lists the bookings that have yet to bring its crates. A nest whose crates have a journey to finish waits for half of its slack, up to a day, in case that runs late. `total_cents` is its cost, beside `cents_without_shipping`, and `unserved` lists bookings that it found no crate for. The planner is greedy, so it can miss a cheaper plan, or a way to serve a booking or to keep a shipment.

**Buy each crate only as its `needed_by` nears, and ask again once it's registered.** The plan ships no crate that's still to be bought, and a booking holds a crate however far off it is. So a plan may list 19 purchases, and the next one none, once the first has been made.

It plans in rounds, so that asking again straight after accepting it finds no way to serve more bookings, or as many for less. The rounds are limited to 5,000,000 divided by the fleet's size, which is its crates, their promises and its waiting bookings. That never cuts short a fleet of size 2,200 or less. One of 20,000 crates and 10,000 bookings gets 167 rounds, and the one in test/large.py needs under 10.

**An acceptance** makes a plan's cancellations and steps, under the rules of the single calls, and answers with `shipment_ids` in step order and the promises that it `released`. It buys nothing. A shipment needs its `step`, `shipment` and `freight_cents`, and an assignment its `step`, `booking_id` and `crate_id`. The plan's other fields are ignored, and a list that's left out is empty. Steps may have gaps, but a missing or repeated one gets 400. The body may have up to 16 MiB.

At the first entry that fails, nothing is saved. The reply is the single call's, with a `field` that begins with the entry, such as `assignments[2]`. It also refuses with 409 and:
- `already_assigned`, if a booking has any crate when its step comes.
- `price_changed`, if a shipment would now cost more than its `freight_cents`.
- `shortage`, for the first of its shipments that would be blocked once all the steps were done.

`blocked_shipments` lists the planned shipments that, as things stand today, can't leave when they're due unless their city gets another crate. `cancellations` has the ids of those that the plan gives up, because they'd be blocked even once it had been followed and its purchases made. The rest of the plan, costs too, is as if they had been canceled, so it may ship some of their crates again. A purchase is `needed_by` its first booking's departure, or that of an earlier shipment which it frees.

## What's proved, and what's tested
Proved, about the rules in src/core:
- A crate is only promised to an animal that it's big enough for. Each of its journeys leaves from where it will be, after the time for cleaning, so no two overlap. A damaged or retired crate keeps no promises.
- A promise that meets those rules is accepted. When a crate's promises are looked at again, it keeps them all, up to the first that doesn't.
- A crate may depart exactly when it's in the city, the journey is its next, it's recorded as clean, and its time for cleaning is over. It never arrives clean.
- A crate can be corrected exactly when it's in a city and isn't retired. It gets the size that was given, and keeps its id, city, condition and `ready_at`.
- A crate goes in a posted shipment's nest exactly when it's smaller than all those around it.
- A shipment passes the shortage check only if the crates that stay can serve as many of the city's bookings as they could with the shipped ones too. It always passes if the check finds a crate that stays for every booking.
- That check never counts on a crate that has a stalled journey to finish. The bookings that such a crate is promised to afterward are taken to need another.
- The wait that's worked out for a nest is half of its slack in whole hours, or a day at most, so it never makes the nest late. Finding that slack, and which nests have to wait, and dating the plan's shipments by it are only tested.

The shortage check doesn't consider swapping crates that are already assigned. It counts on crates that planned bookings will bring, and on dirty ones being cleaned in time, however long they've been dirty. So a booking can still be left without a crate, as REVIEWS.md shows.

Proved, about every route:
- A crate is only saved as having left if the rule for departures allowed it. A shipment also has to pass the shortage check as it leaves, counting on no other shipment that hasn't left.
- Only a coordinator, or an agent of the city that the entry names, can put a registration, cleaning, damage, repair, retirement, correction, departure or arrival in a crate's history. That it names the right city is only tested.
- A corrected size is only saved along with an entry in the crate's history, which has both sizes and who made the change. That nothing else changes a size isn't proved.

Apart from those three, it's only tested that the routes follow the rules in src/core. That includes the plan: its proposals are held to the first rule above, but the steps, nests and purchases that it lists are only tested. No proof covers what the SQL loads or saves, or who signed in.

Checked by the database at each commit, whoever writes:
- Each crate is in one city or on one journey, and it's on a journey exactly while that's underway. A booking has at most one crate.
- Until a journey has arrived, an animal's crate is big enough, and a nested crate is smaller than each one around it.
- A correction in a crate's history has its account and both sizes, and no other entry has a size.
- A promised crate is usable, and will be where the journey starts, with time for cleaning. This goes by the recorded times, so releasing a promise that only the clock has broken is only tested.
- A crate leaves only when it's clean and its time for cleaning is over. It arrives needing that city's full time, which nothing can shorten.

The database has no rule about shortages, and doesn't stop another program from changing a size without recording it.

Only tested:
- That the shortage check loads the right crates and bookings, and refuses no more than it has to. Random calls to the whole server, some with journeys left to stall, are judged by a plain model that reads the tables itself.
- The check as a shipment is planned or accepted, and the plan's `blocked_shipments`. These go by an index of the fleet, which is compared with the proved check on generated fleets.
- That an acceptance is saved whole or not at all, with callers racing, crashes and lost replies. On random days, a plan that's posted straight back is accepted, and none of its shipments is blocked.
- That the routes accept valid requests and save the results, with callers racing, crashes and lost replies. Who may call what, apart from the above, and that each route turns away a token that was revoked while the request was arriving. The time for cleaning that a newly registered or repaired crate is given.
- That a reply's `released` has exactly the promises that its call released. Random calls to each route that has one are compared with the tables, just after the clock has broken promises.
- That a corrected crate leaves a planned nest only if it no longer fits, and that finished journeys and planned prices stay as they were. What's released is also checked on random days, and with callers racing.
- That no coordinator can add another, or change a coordinator's token, with any token that they come by. Generated calls to the account routes try it.
- The stock, projection and dependencies. `spare_hours` is checked against generated delays, and what they do with stalled crates on generated fleets.
- The planner, against a plain model on generated fleets: a plan can be carried out step by step, it proposes no crate that has a stalled journey to finish, no nest leaves before its share of the slack, the shipments that it proposes can leave when they're due with nothing bought, asking again finds nothing better, and it costs more than buying only if it serves more bookings. No other sharing of a city's own crates serves more of its bookings, or leaves less to pay for the rest.
- The plan's cancellations, on the same fleets. Once a plan has been followed, every shipment can leave, with just the purchases that are needed by then. The planner also rehearses each plan, and returns one only when no planned shipment is blocked. It cancels nothing if nothing is blocked today, and no shipment that could have left unless the plan that kept it would be blocked.
- Size. With 100 cities, 20,000 crates and 10,000 bookings, each request took under a second, except that accepting the whole plan took about 4 s (test/large.py). Planning, sending or receiving 2,000 crates as one shipment took 0.6 s. Measured by hand, a correction that released 300 promises took 0.15 s. With the idle crates all in the city that has a fifth of the bookings, and 300 shipments planned from it, the plan took about 1 s, having also to cancel dozens elsewhere, and 2.5 s with 100 of those 300 blocked too. Canceling a relay through 100 cities took about 1 s. With only 1,500 crates, the plan has about 2,100 shipments, and took 4 s to accept. Measured by hand, the next one took 8 s once new bookings had blocked 750 of those, and the hub's plan took 3 s with all 300 blocked. Canceling one shipment of 20,000 crates took 4 s.
- Crates that go round many times (test/acceptance.py, which also limits the rows that an acceptance reads for each promise). Accepting a year of weekly bookings for 60 crates took about 1 s, and 10,000 bookings for 1,000 crates took 4 s. Other changes to crates and journeys wait meanwhile. Measured by hand, sending one crate round 10,000 times took 7 s to accept. Other calls that release thousands of promises are slow in a fleet of three crates or fewer: with one crate, releasing 4,000 took 5 s, and 20,000 ran out of the 30 s that a request has.
