# Empty pet crates abroad

A pet mover sends each animal abroad in a travel crate, and the crate stays where the animal lands. So crates pile up in cities that have no bookings, while other cities buy new ones.

This HTTP service keeps track of the crates, and works out when it's cheaper to ship empty ones back, nested inside one another, than to buy. *Agents* record departures, arrivals, cleaning and damage in their own city. *Coordinators* enter upcoming moves, and ask for a plan. The service also projects each city's stock, and shows which bookings depend on a crate that's still traveling. It keeps its data in Postgres 14 or later.

## A first plan
Build the server, start it on a new development database, and wait until it answers:

    stet build
    export ADMIN_TOKEN=$(openssl rand -hex 16)
    DATA=$(mktemp -d) kit/bin/with-database tmp/main > server.log 2>&1 &
    curl -s -o /dev/null --retry 30 --retry-delay 1 --retry-connrefused 127.0.0.1:8080/healthz

In this example, Sydney has two idle crates, of sizes 2 and 4, and London has two animals of those sizes to move in two weeks. Sizes run from 1, the smallest, to 6, and a list of prices has an entry for each, in cents. A *lane* is a way to ship empty crates from one city to another.

    api() { curl -sS -X "$1" "127.0.0.1:8080$2" -H "Authorization: Bearer $ADMIN_TOKEN" ${3:+--json "$3"}; echo; }
    in_days() { date -u -d "+$1 days" +%FT12:00:00Z; }
    for city in LON SYD; do
      api PUT /cities/$city '{"name":"'$city'","cleaning_hours":24,"crate_cents":[6000,9000,14000,20000,32000,null]}'
    done
    api PUT /lanes/SYD/LON '{"transit_hours":96,"freight_cents":[8000,11000,16000,22000,30000,42000]}'
    for size in 2 4; do
      api POST /crates '{"size":'$size',"city":"SYD","is_clean":true}'
      api POST /bookings '{"animal":"Rex","size":'$size',"origin":"LON","destination":"SYD",
        "departs_at":"'$(in_days 14)'","arrives_at":"'$(in_days 15)'"}'
    done
    api GET /plan

The last call prints the plan. It's laid out here for reading, and its dates are those of a run on 8 January 2027.

    {"cancellations":[],
     "shipments":[
       {"step":1,
        "shipment":{"origin":"SYD","destination":"LON","departs_at":"2027-01-16T12:00:00.000Z","nests":[[2,1]]},
        "waits_for":[],"arrives_at":"2027-01-20T12:00:00.000Z","freight_cents":22000,"purchase_cents":29000}],
     "purchases":[],
     "assignments":[{"step":2,"booking_id":1,"crate_id":1},{"step":3,"booking_id":2,"crate_id":2}],
     "unserved":[],
     "blocked_shipments":[],
     "total_cents":22000,
     "cents_without_shipping":29000}

Step 1 ships crate 2 from Sydney with crate 1 inside it, which is what `"nests":[[2,1]]` means. They arrive two days before the animals leave, which allows a day for cleaning and a day to spare. Steps 2 and 3 give each booking its crate.

Neither crate is worth shipping alone, but together they pay only the larger one's freight. So the plan costs 220.00, where two new crates would cost 290.00. The empty lists mean that there's nothing to cancel or to buy, and that every booking has a crate.

Asking for a plan saves nothing. To accept it, post it back:

    api POST /plan/acceptance "$(api GET /plan)"

That answers `{"shipment_ids":[3],"released":[]}`. Sydney's agent would later record the departure of journey 3, and London's would record its arrival and the cleaning of each crate. When you've finished, stop the server with `kill $!`.

In production, set `DATABASE_URL` and `ADMIN_TOKEN`, and run the program itself. `HOST`, `PORT` and `HOSTS` say where it listens and which names it answers to. Several copies can share a database.

## Terms
- A **journey** is either a *booking*, which moves one animal in one crate, or a *shipment* of empty crates. The two share one series of ids. A journey is *planned* until it leaves, and *underway* until it arrives.
- A **nest** is a set of empty crates that are packed like dolls. Each holds one other directly, of any smaller size, and the nest pays the freight of its outermost crate. A shipment has one or more nests.
- A **promise** sets a crate aside for a planned journey. You make one by assigning the crate to a booking, or by putting it in a shipment. A crate can have many, and each new one has to start where the last one ends, with time for cleaning between them.
- A promise is **released** when damage, a delay or a change means that the crate can't make that journey. The crate is taken off its later journeys too, and the next plan covers those bookings again. The clock alone can break a promise, as when an overdue crate no longer has time for cleaning. A check each minute releases those.
- A shipment causes a **shortage** if its city's crates, there or on their way, could have covered an upcoming booking, and no longer can. That counts however far off the booking is, and even where crates are sold. Such a shipment is refused, both when it's planned and when it leaves.
- A planned shipment is **blocked** if, as things stand today, it would be refused for a shortage when it's due. A new booking in its city can block it, and another crate there can free it.
- A journey is **stalled** if it's underway and more than 24 hours past its expected arrival, or if it's a booking that hasn't left more than 24 hours after its departure time. It stays so until it leaves, arrives or gets a new time. A *stalled crate* is one that has such a journey to finish.

## Following a plan
| Field | What it holds |
|-|-|
| `cancellations` | The ids of the planned shipments that the plan gives up, because they'd be blocked even once it had been followed and its purchases made |
| `shipments` | The new shipments. A crate may go round many times, so `waits_for` lists the bookings that have yet to bring a shipment's crates |
| `assignments` | The crate that each booking is to get |
| `purchases` | The crates to buy. Each is `needed_by` its first booking's departure, or that of an earlier shipment which it frees |
| `unserved` | The bookings that it found no crate for |
| `blocked_shipments` | The planned shipments that are blocked today, whether or not the plan frees them |
| `total_cents` | Its cost, to compare with `cents_without_shipping` |

Make the cancellations first, and then the shipments and assignments in order of `step`. An acceptance does all of that at once, or you can use the single calls below. Register the purchases once they're bought.

**Buy each crate only as its `needed_by` nears, and ask again once it's registered.** The plan ships no crate that's still to be bought, and a booking holds a crate however far off it is. So a plan may list 19 purchases, and the next one none, once the first has been made.

The rest of a plan, costs too, is as if its cancellations had been made, so it may ship some of their crates again. The planner works in rounds, so that asking again straight after accepting a plan finds no way to serve more bookings, or as many for less. NOTES.md says how it chooses crates and dates.

## The API
Bodies are JSON, and callers send a bearer token. `ADMIN_TOKEN` is the first coordinator's. A list of prices or counts has an entry for each of the six sizes. Money is in cents of one currency, and times are RFC 3339.

| Coordinators | Body |
|-|-|
| `PUT /cities/:code` | `name`, `cleaning_hours`, and `crate_cents`, with null for a size that isn't sold |
| `PUT`, `DELETE /lanes/:origin/:destination` | `transit_hours`, and `freight_cents` for a nest, by its outermost size |
| `GET`, `POST /accounts` | `name`, `role` (`agent` or `coordinator`), and an agent's `city` |
| `POST`, `DELETE /accounts/:id/token` | None. Issues or revokes the account's token |
| `POST /bookings`, `PATCH /bookings/:id` | `animal`, `size`, `origin`, `destination`, `departs_at`, `arrives_at` |
| `PUT`, `DELETE /bookings/:id/crate` | `crate_id` |
| `POST /shipments` | `origin`, `destination`, `departs_at`, and `nests`, each a list of crate ids from the outermost inward |
| `POST /journeys/:id/cancellation` | None |
| `GET /plan` | See below |
| `POST /plan/acceptance` | A plan, perhaps with entries struck out |

| That city's agents, and coordinators | Body |
|-|-|
| `POST /crates` | `size`, `city`, `is_clean`. This is also how a purchase is recorded |
| `POST /crates/:id/events` | `kind` (`cleaning`, `damage`, `repair` or `retirement`), and an optional `note` |
| `PATCH /crates/:id` | The true `size`, and an optional `note` |
| `POST /journeys/:id/departure` | `crate_ids`: every crate that's leaving, nested ones too |
| `POST /journeys/:id/delay` | The new `arrives_at`, from the destination |
| `POST /journeys/:id/arrival` | None |

| Anyone who's signed in | Shows |
|-|-|
| `GET /cities`, `/lanes` | All of them |
| `GET /bookings`, `/shipments` | Those that match `?status=` and `?city=`. Add `/:id` for one |
| `GET /crates` | Those that match `?condition=` and `?city=`. Add `/:id` for one, or `/:id/events` for its history |
| `GET /stock` | Today's count, by city or journey, size and condition |
| `GET /projection?city=&days=30` | Each day's `crates` and `ready` crates, and the bookings that are `short`, if no more shipments are planned and shortages are bought for |
| `GET /dependencies` | Bookings whose crate has a journey to finish first, with the `spare_hours` at the crate's tightest connection on the way, and `is_stalled` if one of those journeys has stalled |

Long lists come in pages, so pass a reply's `next` as `?after=`. A write with an `idempotency-key` header is safe to repeat, except for issuing a token. A broken rule gets 409 with a `code`, such as `too_small`, `not_ready`, `does_not_nest` or `shortage`.

**Accounts.** Only a caller with `ADMIN_TOKEN` itself may add a coordinator, or issue or revoke a coordinator's token. Other coordinators get 403, even for their own account, and a token that's issued for the admin account is an ordinary coordinator's. Every coordinator lists accounts and manages agents. Agents' tokens outlast the coordinator who issued them, and `GET /accounts` doesn't show who that was. So when a coordinator leaves, replace any that they may have kept.

**Releases.** A reply's `released` lists each promise that the call released. That includes any that the clock had already broken, but none that the minute's check released first. That check and `POST /shipments` report no releases, so theirs are recorded only in the crates' histories.

**Stalled crates.** The shortage check doesn't count on a stalled crate, even one that's assigned to the booking. The plan, the projection and the dependencies give it no further booking, even if it's the plan that gives it the stalled one, and the projection leaves it out of `crates` and `ready`. Stalling itself releases no promise. The crate is still in the stock, and can still be assigned by hand or in an acceptance.

**A correction** changes a crate's size, and adds a `correction` to its history, with `old_size` and `new_size`. Giving the size that it has records nothing. A dirty or damaged crate can be corrected, but a `traveling` or `retired` one is refused. It keeps its promises up to the first booking that it's now too small for, or planned nest that it no longer fits, and is `released` from there on. Once one has been recorded, a build from before corrections can't list that crate's history.

**An acceptance** makes a plan's cancellations and steps, under the rules of the single calls, and answers with `shipment_ids` in step order and the promises that it `released`. It buys nothing. A shipment needs its `step`, `shipment` and `freight_cents`, and an assignment its `step`, `booking_id` and `crate_id`. The plan's other fields are ignored, and a list that's left out is empty. Steps may have gaps, but a missing or repeated one gets 400. The body may have up to 16 MiB.

At the first entry that fails, nothing is saved. The reply is the single call's, with a `field` that begins with the entry, such as `assignments[2]`. It also refuses with 409 and:
- `already_assigned`, if a booking has any crate when its step comes.
- `price_changed`, if a shipment would now cost more than its `freight_cents`.
- `shortage`, for the first of its shipments that would be blocked once all the steps were done.

## Limits
These are the cases to watch for:
- The planner is greedy, so it can miss a cheaper plan, or a way to serve a booking or to keep a shipment. Since it ships no crate that's still to be bought, a booking can be `unserved` although a nearby city sells its size.
- Neither the shortage check nor the plan swaps crates that are already assigned. So a distant booking keeps its crate even if a nearer one is `unserved`, and nothing suggests unassigning it.
- The shortage check and the projection count on a dirty crate being cleaned in time, however long it has been dirty.
- A city may ship its last crate because a planned booking will bring another. If that booking is then canceled or changed, the reply gives no warning of the shortage.
- A booking that waits for a crate to be bought in another city shows only in the plan's `purchases`. It isn't in the dependencies, or in its own city's `short`.
- One dirty crate holds up its whole shipment, which can't be edited. Either record the cleaning, or cancel the shipment and plan another.

The service is tested with 100 cities, 20,000 crates and 10,000 bookings. A request may take 30 s.
- At that size, most requests take under a second. Accepting a whole plan takes about 4 to 7 s, and other changes to crates and journeys wait meanwhile. Planning again after many new bookings has taken up to 12 s.
- A plan's rounds are limited to 5,000,000 divided by the fleet's size, which counts its crates, their promises and the bookings that have no crate. That never cuts short a fleet of size 2,200 or less. The tested one gets 167 rounds, and needs under 10.
- In a fleet of three crates or fewer, a call other than an acceptance is slow if it releases thousands of promises. With one crate, releasing 4,000 took 5 s, and 20,000 ran out of time.

## What's proved, checked and tested
### Proved
These are proved about the rules in src/core:
- A crate is only promised to an animal that it's big enough for. Each of its journeys leaves from where it will be, after the time for cleaning, so no two overlap. A damaged or retired crate keeps no promises.
- A promise that meets those rules is accepted. When a crate's promises are looked at again, it keeps them all, up to the first that doesn't.
- A crate may depart exactly when it's in the city, the journey is its next, it's recorded as clean, and its time for cleaning is over. It never arrives clean.
- A crate can be corrected exactly when it's in a city and isn't retired. It gets the size that was given, and keeps its id, city, condition and `ready_at`.
- A crate goes in a posted shipment's nest exactly when it's smaller than all those around it.
- A shipment passes the shortage check only if the crates that stay can serve as many of the city's bookings as they could with the shipped ones too. It always passes if the check finds a crate that stays for every booking.
- That check never counts on a crate that has a stalled journey to finish. The bookings that such a crate is promised to afterward are taken to need another.
- A proposed nest's *slack* is the time between the soonest and the latest that it could leave. The wait that's worked out for it, in case its crates come late, is half of that in whole hours, or a day at most, so it never makes the nest late. Finding that slack, and which nests have to wait, and dating the plan's shipments by it are only tested.

These are proved about every route:
- A crate is only saved as having left if the rule for departures allowed it. A shipment also has to pass the shortage check as it leaves, counting on no other shipment that hasn't left.
- Only a coordinator, or an agent of the city that the entry names, can put a registration, cleaning, damage, repair, retirement, correction, departure or arrival in a crate's history. That it names the right city is only tested.
- A corrected size is only saved along with an entry in the crate's history, which has both sizes and who made the change. That nothing else changes a size isn't proved.

Apart from those three, it's only tested that the routes follow the rules in src/core. That includes the plan: its proposals are held to the first rule above, but the steps, nests and purchases that it lists are only tested. No proof covers what the SQL loads or saves, or who signed in.

### Checked by the database
The database checks these at each commit, whoever writes:
- Each crate is in one city or on one journey, and it's on a journey exactly while that's underway. A booking has at most one crate.
- Until a journey has arrived, an animal's crate is big enough, and a nested crate is smaller than each one around it.
- A correction in a crate's history has its account and both sizes, and no other entry has a size.
- A promised crate is usable, and will be where the journey starts, with time for cleaning. This goes by the recorded times, so releasing a promise that only the clock has broken is only tested.
- A crate leaves only when it's clean and its time for cleaning is over. It arrives needing that city's full time, which nothing can shorten.

The database has no rule about shortages, and doesn't stop another program from changing a size without recording it.

### Only tested
- The shortage check loads the right crates and bookings, and refuses no more than it has to. Random calls to the whole server, some with journeys left to stall, are judged by a plain model that reads the tables itself.
- The check as a shipment is planned or accepted, and the plan's `blocked_shipments`, go by an index of the fleet. That's compared with the proved check on generated fleets.
- An acceptance is saved whole or not at all, with callers racing, crashes and lost replies. On random days, a plan that's posted straight back is accepted, and none of its shipments is blocked.
- The routes accept valid requests and save the results, with callers racing, crashes and lost replies. A newly registered or repaired crate is given the right time for cleaning.
- Each route admits only the callers that it should, and turns away a token that was revoked while the request was arriving. No coordinator can add another, or change a coordinator's token, with any token that they come by. Generated calls to the account routes try that.
- A reply's `released` has exactly the promises that its call released. Random calls to each route that has one are compared with the tables, just after the clock has broken promises.
- A corrected crate leaves a planned nest only if it no longer fits, and finished journeys and planned prices stay as they were. What's released is also checked on random days, and with callers racing.
- The stock, the projection and the dependencies are tested by examples. `spare_hours` is also checked against generated delays, and the treatment of stalled crates on generated fleets.
- The planner is judged by a plain model on generated fleets. A plan can be carried out step by step, it proposes no crate that has a stalled journey to finish, and no nest leaves before its share of the slack. The shipments that it proposes can leave when they're due with nothing bought, asking again finds nothing better, and it costs more than buying only if it serves more bookings. No other sharing of a city's own crates serves more of its bookings, or leaves less to pay for the rest.
- The plan's cancellations are tested on the same fleets. Once a plan has been followed, every shipment can leave, with just the purchases that are needed by then. The planner also rehearses each plan, and returns one only when no planned shipment is blocked. It cancels nothing if nothing is blocked today, and no shipment that could have left unless the plan that kept it would be blocked.
- test/large.py runs the built server at the size given under Limits. test/acceptance.py has it accept plans whose crates go round many times, and limits the rows that it reads for each promise.

AGENTS.md is a programmer's guide to the code.
