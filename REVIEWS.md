# Reviews

## January 2027, after corrections (738a14a)
I ran the built server on Postgres, and found one bug.

### Bug: a small fleet's plan can't be accepted if a crate goes round many times
**Input.** Start on a new database, and enter this through the API:
- LON and DUB, each with `cleaning_hours` 4 and `crate_cents` `[6000,9000,14000,20000,32000,50000]`.
- A lane from DUB to LON, with `transit_hours` 12 and `freight_cents` `[500,600,700,800,900,1000]`.
- One clean crate of size 3 in LON.
- 150 bookings of size 3 from LON to DUB, one every 48 hours from two days ahead, each taking 3 hours.

`GET /plan` answers in 0.01 s, with 149 shipments and 150 assignments (42 KB). Post that straight to `/plan/acceptance`.

**The right answer** is 200, within seconds. Rule 13 in NOTES.md says that a plan that's posted straight back is accepted, and README.md gives 4 s for a fleet of 20,000 crates.

**The program** answered 503 after 31 s, with "it may have been done, so check before you try again", and saved nothing. A retry 45 s later did the same. Meanwhile another caller's `POST /crates` waited 28 s, though `GET /stock` didn't wait. The same plan could be followed by single calls, in 19 s altogether.

A year of daily bookings on that route got 503 too, with two crates or three, and took 19 s with four. The times vary with the database's past: on one that had been through earlier trials, the two crates' plan was accepted in 14 s.

### Gaps for the owner to decide
The first three follow README.md or NOTES.md, and yet leave an animal without a crate after an empty one was shipped away.
1. **Assigned crates aren't swapped.** SYD sells none, and has crates of sizes 2 and 5, and bookings of sizes 2 and 5. The small animal has been given the large crate. Shipping the size 2 away was allowed, when planned and when it left, though a swap would have served both animals. The plan doesn't propose the swap, and lists the large animal as `unserved`.
2. **A dirty crate is counted on, however long it has been dirty.** A city had one clean crate, and one whose cleaning had gone unrecorded for 60 days. The projection showed both as `ready`, and the clean one was allowed to leave. A booking that was due in two hours then got 409 `dirty` at its departure.
3. **A city may ship its last crate on the strength of a planned booking that brings another.** Canceling that booking left the city's own booking unserved. The cancellation's reply listed the released crate, and gave no warning of the shortage.
4. **A departure that's recorded by mistake can't be undone.** One that was 300 days early was accepted, and the crate was then traveling, with its expected arrival unchanged.

### Tried, with no bug found
- Odd input: notes with NUL, emoji, lone surrogates, and 2,000 or 2,001 characters. Repeated JSON keys, and odd ids, pages, dates and time zones.
- Strangers, agents of another city, a revoked token, and repeats with an `idempotency-key`.
- Callers at once: 20 assignments of one crate, 20 corrections of one crate, 5 acceptances, and 8 shipments of a city's spare.
- Killing the server during an acceptance, which saved nothing. Repeating an acceptance or a correction after a restart, which was made once.
- Correcting nested crates, and losing a crate in transit.
- 153 random runs of 90 steps in 2 to 4 cities, with time passing, and about 1,000 corrections and 1,000 acceptances. They checked rules 1, 4, 7, 11, 13, 14, 16 and 17, the plans' costs, and that no reply was a 5xx.
