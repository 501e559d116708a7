# Reviews
Each review describes the build that it names. All three bugs below have since been fixed, and so have gaps 6 and 7. The owner has decided that the other gaps stay as built.

## January 2027, after corrections (738a14a)
I ran the built server on Postgres, and found one bug.

### Bug: a small fleet's plan can't be accepted if a crate goes round many times
**Input.** Start on a new database, and enter this through the API:
- LON and DUB, each with `cleaning_hours` 4 and `crate_cents` `[6000,9000,14000,20000,32000,50000]`.
- A lane from DUB to LON, with `transit_hours` 12 and `freight_cents` `[500,600,700,800,900,1000]`.
- One clean crate of size 3 in LON.
- 150 bookings of size 3 from LON to DUB, one every 48 hours from two days ahead, each taking 3 hours.

`GET /plan` answers in 0.01 s, with 149 shipments and 150 assignments (42 KB). Post that straight to `/plan/acceptance`.

**The right answer** is 200, within seconds. Rule 13 in NOTES.md says that a plan that's posted straight back is accepted, and README.md gives 4 s for a fleet of 20,000 crates.

**The program** answered 503 after 31 s, with "it may have been done, so check before you try again", and saved nothing. A retry 45 s later did the same. Meanwhile another caller's `POST /crates` waited 28 s, though `GET /stock` didn't wait. The same plan could be followed by single calls, in 19 s altogether.

A year of daily bookings on that route got 503 too, with two crates or three, and took 19 s with four. The times vary with the database's past: on one that had been through earlier trials, the two crates' plan was accepted in 14 s.

### Gaps for the owner to decide
The first three follow README.md or NOTES.md, and yet leave an animal without a crate after an empty one was shipped away.
1. **Assigned crates aren't swapped.** SYD sells none, and has crates of sizes 2 and 5, and bookings of sizes 2 and 5. The small animal has been given the large crate. Shipping the size 2 away was allowed, when planned and when it left, though a swap would have served both animals. The plan doesn't propose the swap, and lists the large animal as `unserved`.
2. **A dirty crate is counted on, however long it has been dirty.** A city had one clean crate, and one whose cleaning had gone unrecorded for 60 days. The projection showed both as `ready`, and the clean one was allowed to leave. A booking that was due in two hours then got 409 `dirty` at its departure.
3. **A city may ship its last crate on the strength of a planned booking that brings another.** Canceling that booking left the city's own booking unserved. The cancellation's reply listed the released crate, and gave no warning of the shortage.
4. **A departure that's recorded by mistake can't be undone.** One that was 300 days early was accepted, and the crate was then traveling, with its expected arrival unchanged.

### Tried, with no bug found
- Odd input: notes with NUL, emoji, lone surrogates, and 2,000 or 2,001 characters. Repeated JSON keys, and odd ids, pages, dates and time zones.
- Strangers, agents of another city, a revoked token, and repeats with an `idempotency-key`.
- Callers at once: 20 assignments of one crate, 20 corrections of one crate, 5 acceptances, and 8 shipments of a city's spare.
- Killing the server during an acceptance, which saved nothing. Repeating an acceptance or a correction after a restart, which was made once.
- Correcting nested crates, and losing a crate in transit.
- 153 random runs of 90 steps in 2 to 4 cities, with time passing, and about 1,000 corrections and 1,000 acceptances. They checked rules 1, 4, 7, 11, 13, 14, 16 and 17, the plans' costs, and that no reply was a 5xx.

## January 2027, a second look (de9b8e7)
I ran the built server on Postgres, and looked where the review above didn't. I found a larger case of its open bug, and one small new one. Where days had to pass, I moved the stored times back. Prices are `[6000,9000,14000,20000,32000,50000]` wherever crates are sold.

### Bug: a plan can't be accepted even where crates average ten bookings each
This may be the bug above, but check a fix against both inputs.

**Input.** Start on a new database, and enter this through the API:
- Cities C0 to C4, which sell crates and have `cleaning_hours` 24.
- Every lane between them, with `transit_hours` 48 and `freight_cents` `[3000,4000,5000,6000,8000,10000]`.
- 1,000 clean crates in C0. Counting from 0, crate `i` has size `1 + i % 6`.
- 10,000 bookings from C0, each taking 24 hours. Booking `i` has size `1 + i % 6`, goes to city `1 + i / 6 % 4`, and leaves `48 + i * 8760 / 10000` hours after the current whole hour. Divisions round down.

`GET /plan` answers in 0.04 s, with 993 shipments and 10,000 assignments. Post that straight to `/plan/acceptance`.

**The right answer** is 200, by rule 13 in NOTES.md. README.md gives 4 to 5 s for as many bookings, and warns only of a crate that goes round 150 times.

**The program** answered 503 after 31 s, on each of two new databases. With the same bookings spread over 20 cities, it took 14 s.

### Bug: a late departure takes a crate from another booking, and replies that it released nothing
**Input.** LON and SYD have `cleaning_hours` 24, and LON has one clean crate of size 3. Booking A, from LON to SYD, leaves in 3 seconds and takes 24 hours. Booking B, from SYD to LON, leaves 48 hours after A does. Assign the crate to both, wait 5 seconds, and have LON's agent record A's departure.

**The right answer** lists B under `released`. README.md says that the reply lists what a delay takes a crate off, and a late arrival's reply does.

**The program** answered 200 with `{"released":[]}`. B had the crate just before the call and none after it, and the crate's history says that this agent released it. A return shipment that was canceled in this way went unreported too. It only happens until the minute's check for overdue promises has run, but see gap 6.

### Gaps for the owner to decide
These follow README.md or NOTES.md, and are numbered on from those above.

5. **One distant booking can idle a crate for most of a year.** LON has one crate, and 20 weekly bookings to DUB, all of size 3. The plan ships it back each time, for 13,300 in all. Add one booking from DUB in 300 days, and the plan leaves the crate there and buys 19, for 266,000. If LON sells none, 19 animals are `unserved`. DUB sells crates, and yet shipping it back by hand gets 409 `shortage`.
6. **The plan leaves no slack for a crate that an animal brings.** It dated a return shipment for the very second that the cleaning ended, with a day to spare at the other end. Recording the animal's departure or arrival 5 seconds late canceled the shipment, and took the crate from its next booking. When the minute's check makes such a release, no reply tells anyone.
7. **The plan counts on a crate that's long lost.** One was 60 days overdue in DUB, which sells none. The plan gave it to a booking there, and left a spare in LON unshipped. The projection showed it as `ready`, and the dependencies gave 115 `spare_hours`. None of the three said that it had stalled.
8. **The plan never ships a crate that it would buy.** With no crates and gap 5's 20 bookings, it buys 20 for 280,000, where buying one and asking again costs 27,300 in all. It also lists a booking as `unserved` when a city 12 hours away sells the crate, with a month to spare.
9. **An accepted distant booking keeps its crate from a nearer one.** A city's only crate was assigned to a booking in 300 days, so a new one next week was `unserved`. Once I unassigned it by hand, the plan served both for 500. Nothing suggests doing that.
10. **A booking that waits on another city's purchase isn't flagged in its own city.** DUB's booking needed a crate to be bought in LON and to arrive just in time. It wasn't in the dependencies or in DUB's `short`, so only coordinators could see it, in the plan's `purchases`.
11. **One dirty crate holds up a whole shipment.** Leaving with it got 409 `dirty`, and leaving without it got 409 `wrong_crates`. No call takes just that crate off.
12. **A coordinator who has left can still act as an agent.** With an agent's token that they had issued, a revoked coordinator retired a crate, which is final, and the history named the agent. `GET /accounts` doesn't show who issued a token.

### Tried, with no bug found
- Living through 681 random accepted plans in 2 to 4 cities, with every purchase, departure, arrival and cleaning made when due. None of about 5,300 departures was refused, and nothing was released. The stock at each day's end matched the projection, leaving aside plans that buy early to free a shipment.
- Planning again after new bookings, with 10 to 2,000 crates and up to 12,000 bookings. The slowest plan took 12 s, with 1,000 crates in 5 cities.
- Years of history, up to 300 finished journeys for a crate and 400,000 in all. The slowest call was changing a city's `cleaning_hours`, at 2.4 s.
- Sixty days with nothing recorded. The minute's check released about 9,000 promises on its next run.
- 24 callers working at once, and cleanings during a large acceptance, which waited up to 3.5 s.
- Two copies on one database, racing to ship a city's spares and repeating an `idempotency-key`. One key used by two accounts, and by a revoked one. Cutting the database's connections.
- Odd changes to a booking, and losing a nest's outer crate in transit.
