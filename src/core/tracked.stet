// A crate as it stands at one moment, with the promises that it can still keep.
import ./crate { Crate, Refusal }
import ./itinerary { Itinerary, Stop, is_certain, stop_after }
import ./journey { Journey }

pub type Tracked { pub readonly crate: Crate, pub readonly itinerary: Itinerary }
  claim @itinerary.size == @crate.size
  claim @crate.condition is :clean | :dirty or @itinerary.journeys.is_empty()

  // The itinerary starts where the crate is, or where it's going.
  claim match @crate.place {
    :in_city(city) => @itinerary.underway is none
      and @itinerary.start == Stop { city, ready_at: @crate.ready_at }
    :on_journey(id) => @itinerary.underway is some(journey)
      and journey.id == id
      and @itinerary.start == stop_after(journey)
  }

spec fn can_take(tracked: Tracked, journey: Journey) -> Bool {
  tracked.crate.condition is :clean | :dirty
    and journey.size <= tracked.crate.size
    and journey.origin == tracked.itinerary.end().city
    and journey.departs_at >= tracked.itinerary.end().ready_at
}

// `journeys` are the crate's unfinished ones, in the order that they were promised. The first
// promise that can't be kept is left out, and so is every later one.
pub fn track(take crate: Crate, journeys: [Journey], now: Moment) -> Tracked {
  claim result.crate == old crate
  claim if result.itinerary.underway is some(underway) {
    any journey in journeys { underway == journey.as_of(now) }
  }

  // It makes up no promise, and drops none before the first that the crate can't keep.
  spec planned = journeys.filter(journey => journey.status is :planned)
  claim result.itinerary.journeys.size <= planned.size
  claim every i, kept in result.itinerary.journeys { kept == planned[i].as_of(now) }
  claim if planned.get(result.itinerary.journeys.size) is some(dropped) {
    not can_take(result, dropped.as_of(now))
  }

  var tracked = match copy crate.place {
    :in_city(city) => {
      itinerary = Itinerary(crate.size, Stop { city, ready_at: crate.ready_at })
      Tracked { crate, itinerary }
    }
    :on_journey(id) => {
      recorded = journeys.first_where(journey => journey.id == id)
        else panic("a traveling crate is on one of its journeys")
      underway = recorded.as_of(now)
      itinerary = Itinerary(crate.size, stop_after(underway), underway)
      Tracked { crate, itinerary }
    }
  }

  for journey in journeys.filter(journey => journey.status is :planned) {
    tracked.promise(journey.as_of(now)) catch _ { break }
  }

  tracked
}

pub fn Tracked.promise(edit self, journey: Journey) {
  claim succeeds == can_take(old self, journey)
  claim @crate == old @crate and @itinerary.underway == old @itinerary.underway
  claim if succeeds { @itinerary.journeys == old @itinerary.journeys + [journey] }
  claim if fails { self == old self }

  if @crate.unfitness() is some(refusal) { fail refusal }
  @itinerary.add(journey)
}

// Whether it has no journey to finish.
pub fn Tracked.is_idle(self) -> Bool {
  @itinerary.underway is none and @itinerary.journeys.is_empty()
}

pub fn Tracked.is_promised_to(self, journey_id: Int) -> Bool {
  @itinerary.journeys.any(journey => journey.id == journey_id)
}

// The first of these journeys that the crate is promised to.
pub fn Tracked.first_of(self, journey_ids: Set<Int>) -> read Journey? {
  @itinerary.journeys.first_where(journey => journey_ids.has(journey.id))
}

// Returns the crate as it is once it's been taken off these journeys, and so off all later ones.
pub fn Tracked.without(self, journey_ids: Set<Int>) -> Tracked {
  var kept = Tracked {
    ..self,
    itinerary: Itinerary(@crate.size, @itinerary.start, @itinerary.underway),
  }

  for journey in @itinerary.journeys {
    if journey_ids.has(journey.id) { break }
    kept.promise(journey) catch _ { panic("it could keep this promise before") }
  }

  kept
}

// Whether the crate can be counted on to get through the first `count` journeys of its itinerary,
// if no planned shipment leaves but those in `sent`.
pub spec fn gets_through(tracked: Tracked, count: Int, sent: Set<Int>) -> Bool {
  (if tracked.itinerary.underway is some(journey) { not journey.is_stalled })
    and every i, journey in tracked.itinerary.journeys {
      if i < count { is_certain(journey, sent) and not journey.is_stalled }
    }
}

// The promises that can't be counted on: a planned shipment that isn't taken to be `sent`, and
// whatever comes after that or a stalled journey. A stalled booking still has its own crate.
pub fn Tracked.in_doubt(self, sent: Set<Int>) -> [Journey] {
  spec journeys = @itinerary.journeys
  claim result.size <= journeys.size and result == journeys[journeys.size - result.size..]
  claim every i, journey in journeys {
    (i < journeys.size - result.size) == (gets_through(self, i, sent) and is_certain(journey, sent))
  }

  all = @itinerary.journeys[..]
  held_up = @itinerary.held_up(sent)
  stalled_from = @itinerary.stalled_from else return held_up
  all[min(stalled_from, all.size - held_up.size)..]
}

// Whether the crate can be counted on to reach the end of its itinerary.
pub fn Tracked.is_sure(self, sent: Set<Int>) -> Bool {
  claim result == gets_through(self, @itinerary.journeys.size, sent)

  @itinerary.stalled() is none and @itinerary.held_up(sent).is_empty()
}

// Returns the crate as it is once it has left on the journey.
pub fn Tracked.departed(self, journey_id: Int, now: Moment) -> Crate {
  claim if succeeds { @crate.condition is :clean and @crate.ready_at <= now }
  claim if succeeds {
    any journey in @itinerary.journeys {
      journey.id == journey_id
        and journey.size <= @crate.size
        and @crate.place == :in_city(journey.origin)
    }
  }

  claim if succeeds { result == Crate { ..@crate, place: :on_journey(journey_id) } }

  // A fit crate may leave on its next journey, and on no other.
  claim succeeds
    == (@crate.place is :in_city(_)
      and @crate.condition is :clean
      and @crate.ready_at <= now
      and @itinerary.journeys.first()?.id == journey_id)

  is_next = @itinerary.journeys.first() is some(next) and next.id == journey_id
  if @itinerary.underway is not none or not is_next { fail Refusal.earlier_journey }
  if @crate.condition is not :clean { fail Refusal.dirty }
  if now < @crate.ready_at { fail Refusal.not_ready }
  Crate { ..@crate, place: :on_journey(journey_id) }
}
