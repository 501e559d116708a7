# Notes
README.md explains the terms, and has the rules that aren't here.

## Rules that must always hold
1. An animal is never assigned a crate smaller than it needs.
2. An animal is never assigned a crate that hasn't had time for cleaning, and never leaves in one that's dirty or damaged.
3. Shipping empties never creates a shortage in the sending city.
4. Every crate, nested or not, is counted individually, in exactly one place.
5. A crate is never promised to two journeys that it can't both make.
6. An agent records only what happens in their own city.
7. A nested crate is smaller than each one around it.
8. A token that has been revoked or replaced does nothing more, even in a request that had begun to arrive.
9. Nobody gets a coordinator's token except from the holder of `ADMIN_TOKEN`.
10. A city never ships away a crate that it needs on the strength of a stalled one.
11. Once a plan has been followed and its purchases made, no planned shipment is blocked.
12. A plan is accepted whole or not at all, even with other callers racing, and breaks no rule that the single calls keep.
13. A plan that's posted straight back, with nothing changed, is accepted, however often its crates go round. Its cancellations and steps can also be made by single calls.
14. No shipment that an acceptance plans is blocked when it answers, even before anything is bought.
15. An acceptance never replaces a booking's crate.
16. Straight after a whole plan is accepted, the next one finds no way to serve more bookings, or as many for less. README.md gives the limit for a very large fleet.
17. A correction never moves a crate, cleans it, or changes how many crates there are.
18. Every change of a crate's size is in its history, with who made it.
19. The plan never proposes a crate that has a stalled journey to finish first.
20. A reply's `released` lists exactly the promises that its call released.

## Other rules that a user would notice
### Cleaning and care
- Every arrival is followed by cleaning, even for an empty crate, and so is a repair. A crate can be assigned meanwhile, if there's time. It doesn't leave, even empty, until its cleaning is recorded and the city's `cleaning_hours` have passed. Recording it early doesn't shorten that time.
- New `cleaning_hours` apply to crates that arrive afterward.
- Only a coordinator can record damage to a traveling crate, or retire one, as when it's lost. Retirement is final, and takes the crate out of the stock.
- A correction stands even if it leaves a planned shipment blocked, or shows that the crate couldn't have made a finished journey, which stays on record. Correcting a crate back restores no promise. A traveling or retired crate's correction is refused even if it gives the size that the crate has.

### Journeys
- A departure has to be in the next ten years, and a booking can take 365 days at most.
- Departures and arrivals take effect when they're recorded, however early that is, and can't be backdated or undone. A late departure makes the expected arrival later by as much, and an early one leaves it alone.
- An overdue departure or arrival is expected at any moment. No decision counts on a promise that this breaks, even before the minute's check has released it.
- A released crate drops out of its nest, and the others stay. A shipment with no crates left is canceled.
- A shipment keeps the transit time and the prices that its lane had when it was planned, and prices each crate at the size that it had then.

### Shortages
- A crate that's promised to a journey into a city in time counts as that city's own, unless it's one of those that the shipment takes away.
- A shipment that's leaving doesn't count on a crate that another planned shipment has yet to take, even one that's assigned to the booking, so it has to wait until that one has left. One that's being planned counts on those that are due no later and aren't blocked.
- A shipment that only waits for crates from a blocked one isn't itself blocked. The plan proposes no such shipment, but neither `POST /shipments` nor an acceptance refuses one.
- A stalled crate still serves the booking that has stalled. A later booking that has been assigned it isn't `short` or `unserved`, and the plan finds that one no other crate until it's unassigned or released. A shipment that it's promised to still counts as taking it away, and its other crates aren't put in doubt.

### Which crates the plan uses
- The plan uses a city's own crates first, then those that earlier moves bring, and then ships or buys. A city's own crates go to the bookings that can't buy one, then to those that would pay most, and then to the earliest. Bookings that can't buy also have first call on spare crates, and a tie in price means buying. It puts no value on a spare crate, and uses only direct lanes.
- If that sharing would block a shipment that isn't blocked today, the bookings that its crates could have served get crates that the city is sure of.
- The plan ships a crate on from wherever its journeys leave it, as often as that pays or serves a booking. It ships none that waits for a shipment that's blocked until something is bought, and none that its city would fall back on if a stalled crate or a planned shipment didn't come. But a crate that itself waits for a shipment may count on that one, and on others that are due before it's ready.
- Rarely, giving an idle crate to a booking would cost more or serve fewer than leaving it to a larger crate that's to be bought. The plan then stops short of that, but the next one proposes it, since it uses a city's own crates first. If that would block a shipment, the first plan already deals with it.

### The plan's dates and steps
- A proposed nest is dated to arrive a day early if it can, and later nests on its lane go with it if they may leave by then. The soonest that one may leave is a whole hour, at least an hour from now. If any of its crates has a journey to finish first, and not just cleaning, it also waits for half of its slack, rounded down to whole hours, and 24 hours at most.
- Buying takes no time, so a purchase that frees an overdue shipment is needed now.
- A plan's shipments are in order of departure, and each assignment comes as early among the steps as it can, even if its booking is much later. A shipment may count on any earlier step, so striking one out can get it refused.

### The plan's cancellations
- A purchase is made once it's registered, and may be given its bookings much later. So the plan gives up a shipment if only a crate that's bought in another city, and brought by an animal, would free it.
- The plan buys no extra crate just to keep a shipment. If a booking has been assigned a stalled crate, or is to get one that another shipment brings too late to stand in, it cancels the shipment that this blocks, even where crates are sold.
- Where canceling some of a city's blocked shipments frees the rest, the plan keeps those whose crates go on to take the most bookings, and then the earliest. In a fleet of thousands of crates or promises it searches less, and may give up one that a longer search would have kept.
- A shipment that only waits for one that the plan gives up is kept, if the plan can buy what that would have brought. Blocked shipments that go round in a ring are given up together.
- A shipment that loses all of its crates to the plan's earlier cancellations is canceled along with them, and isn't listed.

### Acceptances
- An acceptance goes by `step`, whatever order its lists are in. A `step` under 1 gets 400, and so does a field that no plan has. Its `cancellations` may name any planned journey, as the single call may.
- An accepted assignment is refused first for its booking, which includes `already_assigned`, and then for its crate. A shipment gets `price_changed` only if the single call would have allowed it. A promise that the clock has broken doesn't make a booking `already_assigned`.

### The projection and the dependencies
- They suppose that every planned shipment leaves, even one that the plan gives up. They share out a city's crates in the plan's usual way, even if that would block a shipment.
- The projection's days are in UTC.

### Running the server
- Revoking the admin account's token doesn't affect `ADMIN_TOKEN`, which is changed by restarting with another.
- `/healthz` answers 200 even while the database is down.
