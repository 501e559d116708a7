# Notes

## Open questions about the spec
- **What is a shortage?** Taken to be an upcoming booking that the city's own crates, there or on their way, could have covered, and no longer can. It counts however far off the booking is, and even if the city sells crates.
- **How do crates nest?** Taken to be like dolls: a crate holds one other directly, of any smaller size, and a nest pays the freight of its outermost crate.
- **How long does buying take?** Taken to be no time: a crate that a city sells is on the shelf.

## Rules that must always hold
1. An animal is never assigned a crate smaller than it needs.
2. An animal is never assigned a crate that hasn't had time for cleaning, and never leaves in one that's dirty or damaged.
3. Shipping empties never creates a shortage in the sending city.
4. Every crate, nested or not, is counted individually, in exactly one place.
5. A crate is never promised to two journeys that it can't both make.
6. An agent records only what happens in their own city.
