// Shares one city's free crates among the bookings there that have none, and says whether any of
// the crates can be spared.
import ./journey { Journey }
import ./network { CrateSize, size_count }

// A crate that will be free in the city, once it has kept its promises and had time for cleaning.
pub data Supply { crate_id: Int, size: CrateSize, ready_at: Moment }

pub fn suits(supply: Supply, booking: Journey) -> Bool {
  supply.size >= booking.size and supply.ready_at <= booking.departs_at
}

// A sharing has an entry for each booking, which is the position of its crate if it has one. Each
// crate is big enough, ready in time, and used once.
pub spec fn is_sharing(picks: [Size?], supplies: [Supply], bookings: [Journey]) -> Bool {
  picks.size == bookings.size and every i in 0..picks.size {
    if picks[i] is some(at) {
      at < supplies.size
        and supplies[at].size >= bookings[i].size
        and supplies[at].ready_at <= bookings[i].departs_at
        and every j in 0..i { picks[j] != picks[i] }
    }
  }
}

// Each booking in turn has the smallest crate that was left for it.
spec fn is_thrifty(picks: [Size?], supplies: [Supply], bookings: [Journey]) -> Bool {
  every i in 0..picks.size {
    every other in 0..supplies.size {
      if suits(supplies[other], bookings[i]) and every j in 0..i { picks[j] != some(other) } {
        picks[i] is some(at) and supplies[at].size <= supplies[other].size
      }
    }
  }
}

// A shelf has the position of each crate of one size, in the order that they're ready.
spec fn is_shelf(shelf: [Size], size: Int, supplies: [Supply]) -> Bool {
  every at in shelf { at < supplies.size and supplies[at].size == size }
    and every at in 0..supplies.size {
      if supplies[at].size == size { shelf.has(at) }
    }
    and every j in 0..shelf.size {
      every i in 0..j {
        shelf[i] != shelf[j] and supplies[shelf[i]].ready_at <= supplies[shelf[j]].ready_at
      }
    }
}

fn shelf_of(size: Int, supplies: [Supply]) -> List<Size> {
  claim is_shelf(result, size, supplies)

  List
    .filled_by(supplies.size, at => Size(at))
    .filter(at => supplies[at].size == size)
    .sorted_by(at => supplies[at].ready_at)
}

// `used` is how many have been taken from the front of each shelf. Returns the shelf of the
// smallest crate that's left and suits the booking.
fn smallest_free(
  shelves: [List<Size>],
  used: [Size; size_count],
  supplies: [Supply],
  booking: Journey,
) -> Size? {
  proved require shelves.size == size_count
  proved require every i in 0..size_count { is_shelf(shelves[i], i + 1, supplies) }
  claim if result is some(i) {
    i < size_count and used[i] < shelves[i].size and suits(supplies[shelves[i][used[i]]], booking)
  }

  claim every other in 0..size_count {
    every k in used[other]..shelves[other].size {
      if suits(supplies[shelves[other][k]], booking) { result is some(i) and i <= other }
    }
  }

  for i in 0..size_count {
    if shelves[i].get(used[i]) is some(at) and suits(supplies[at], booking) { return i }
  }

  none
}

// If the bookings are in order of departure, no other sharing covers more of them.
pub fn cover(supplies: [Supply], bookings: [Journey]) -> List<Size?> {
  claim is_sharing(result, supplies, bookings)
  claim is_thrifty(result, supplies, bookings)

  shelves = List.filled_by(size_count, i => shelf_of(i + 1, supplies))
  var picks = List<Size?>(), used: [Size; size_count] = [0; size_count]
  for done, booking in bookings {
    invariant every i in 0..size_count {
      every k in 0..shelves[i].size {
        (k < used[i]) == any j in 0..done { picks[j] == some(shelves[i][k]) }
      }
    }

    if smallest_free(shelves, used, supplies, booking) is some(i) {
      picks.push(shelves[i][used[i]])
      used[i] += 1
    } else {
      picks.push(none)
    }
  }

  picks
}

// Returns the ids of the bookings that would have a crate if `leaving` stayed, and won't if it
// goes. `bookings` are in order of departure.
pub fn left_short(staying: [Supply], leaving: [Supply], bookings: [Journey]) -> List<Int> {
  claim if result.is_empty() {
    covered(cover(staying, bookings)) >= covered(cover(staying + leaving, bookings))
  }

  // It only names a booking that the crates which stay don't cover.
  claim every id in result {
    any i in 0..bookings.size { bookings[i].id == id and cover(staying, bookings)[i] is none }
  }

  (together, after) = (staying + leaving, cover(staying, bookings))
  if after.all(pick => pick is not none) { return [] }

  before = cover(together, bookings)
  var short = List<Int>()
  for i, booking in bookings {
    if before[i] is not none and after[i] is none { short.push(booking.id) }
  }

  short
}

// Returns the bookings that `leaving` could have covered, each with the id of the crate that stands
// in for those. That goes on to any booking that a stand-in could have covered, so the city needs
// no other crates to let `leaving` go. It's none if a booking is left short.
pub fn stand_ins(staying: [Supply], leaving: [Supply], bookings: [Journey]) -> Map<Int, Int>? {
  picks = cover(staying, bookings)
  var soonest = Map<CrateSize, Supply>(), found = Map<Int, Int>()
  for crate in leaving { keep_soonest(edit soonest, crate) }

  // Going back in time, it only takes another round when a larger crate turns up.
  loop {
    count = found.size
    for i, booking in reverse bookings {
      if found.has(booking.id) or not soonest.any((_, crate) => suits(crate, booking)) { continue }
      stand_in = staying[try picks[i]]
      found[booking.id] = stand_in.crate_id
      keep_soonest(edit soonest, stand_in)
    }

    if found.size == count { return found }
  }
}

fn keep_soonest(edit soonest: Map<CrateSize, Supply>, crate: Supply) {
  edit kept = soonest.get_or_insert(crate.size, crate)
  if crate.ready_at < kept.ready_at { kept = crate }
}

pub spec fn covered(picks: [Size?]) -> Int { picks.count(pick => pick is not none) }

pub spec fn is_in_order(bookings: [Journey]) -> Bool {
  every j in 0..bookings.size {
    every i in 0..j { bookings[i].departs_at <= bookings[j].departs_at }
  }
}

// If nobody is left short, then however the city might have shared out all of its crates, it covers
// at least as many bookings with those that stay.
pub proof fn sparing_costs_nothing(
  staying: [Supply],
  leaving: [Supply],
  bookings: [Journey],
  other: [Size?],
) {
  require is_in_order(bookings), is_sharing(other, staying + leaving, bookings)
  require (staying + leaving).size <= 1 << 48
  claim if left_short(staying, leaving, bookings).is_empty() {
    covered(cover(staying, bookings)) >= covered(other)
  }

  thrift_is_best(staying + leaving, bookings, cover(staying + leaving, bookings), other, 0)
}

spec fn with_pick(picks: [Size?], at: Int, pick: Size?) -> [Size?] {
  require 0 <= at < picks.size
  claim result.size == picks.size
  claim every i in 0..picks.size {
    result[i] == if i == at { pick } else { picks[i] }
  }

  claim covered(result) + covered([picks[at]]) == covered(picks) + covered([pick])

  picks[..at] + [pick] + picks[at + 1..]
}

// Turns `other` into `thrifty` a booking at a time, and never covers fewer.
proof fn thrift_is_best(
  supplies: [Supply],
  bookings: [Journey],
  thrifty: [Size?],
  other: [Size?],
  done: Size,
) {
  require is_in_order(bookings)
  require is_sharing(thrifty, supplies, bookings), is_thrifty(thrifty, supplies, bookings)
  require is_sharing(other, supplies, bookings)
  require done <= bookings.size, every i in 0..done { other[i] == thrifty[i] }
  decreases bookings.size - done
  claim covered(other) <= covered(thrifty)

  if done == bookings.size {
    prove other == thrifty  // Nothing is left to change.
  } else if other[done] == thrifty[done] {
    thrift_is_best(supplies, bookings, thrifty, other, done + 1)
  } else {
    prove thrifty[done] is not none

    // A later booking that had that crate can take this one's instead, which is no smaller.
    traded = if other.find(thrifty[done]) is some(later) {
      with_pick(other, later, other[done])
    } else {
      other
    }

    next = with_pick(traded, done, thrifty[done])
    prove is_sharing(next, supplies, bookings)
    thrift_is_best(supplies, bookings, thrifty, next, done + 1)
  }
}
