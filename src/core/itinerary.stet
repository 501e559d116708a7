// The journeys that a crate is promised to, one after another. Assignments, shipments and the
// planner's proposals all go through this type, so its claims hold for all of them.
import ./crate { Refusal }
import ./journey { Journey }
import ./network { CityCode, CrateSize }

// Where a crate will be, and when it will have had time for cleaning there.
pub data Stop { city: CityCode, ready_at: Moment }

pub fn stop_after(journey: Journey) -> Stop {
  claim result.city == journey.destination
  claim result.ready_at == journey.arrives_at + 1h * journey.cleaning_hours

  Stop { city: journey.destination, ready_at: journey.arrives_at + 1h * journey.cleaning_hours }
}

pub type Itinerary {
  pub readonly size: CrateSize,
  pub readonly underway: Journey?,  // The journey that's taking the crate to `start`, if any.
  pub readonly start: Stop,
  pub readonly journeys: List<Journey> = [],

  // The position just after the first stalled journey, which is 0 if that's underway. It's stored,
  // since the planner asks after each journey that it adds.
  pub readonly stalled_from: Size?,
}
  // No animal is in a crate that's too small.
  claim every journey in @journeys { journey.size <= @size }

  // Each journey leaves from where the crate is by then, and after it has had time for cleaning.
  claim if @journeys.first() is some(first) {
    first.origin == @start.city and first.departs_at >= @start.ready_at
  }
  claim every i in 1..@journeys.size {
    @journeys[i].origin == @journeys[i - 1].destination
      and @journeys[i].departs_at
        >= @journeys[i - 1].arrives_at + 1h * @journeys[i - 1].cleaning_hours
  }

  // `stalled_from` follows a stalled journey, and there is none before that one.
  claim (@stalled_from == 0) == (@underway is some(journey) and journey.is_stalled)
  claim if @stalled_from is some(from) and from > 0 {
    from <= @journeys.size and @journeys[from - 1].is_stalled
  }
  claim every i, journey in @journeys {
    if journey.is_stalled { @stalled_from is some(from) and from <= i + 1 }
  }

pub fn Itinerary.new(
  size: CrateSize,
  take start: Stop,
  take underway: Journey? = none,
) -> Itinerary {
  stalled_from: Size? = if underway?.is_stalled == true { 0 } else { none }
  Itinerary { size, underway, start, stalled_from }
}

// The journey that brings the crate for the one at this position, unless it's already there.
pub fn Itinerary.inbound(self, at: Size) -> read Journey? {
  require at <= @journeys.size

  if at == 0 { @underway } else { @journeys[at - 1] }
}

// The first stalled journey that the crate has to finish, if there is one.
pub fn Itinerary.stalled(self) -> read Journey? { @inbound(try @stalled_from) }

// Whether it has one to finish before the journey at this position.
pub fn Itinerary.is_stalled_before(self, at: Size) -> Bool {
  @stalled_from is some(from) and from <= at
}

// Where the crate is free for another journey. Moves are one way, so it isn't free any earlier.
pub fn Itinerary.end(self) -> Stop {
  claim if @journeys.is_empty() { result == @start }
  claim if @journeys.size > 0 { result == stop_after(@journeys[@journeys.size - 1]) }

  if @journeys.last() is some(last) { stop_after(last) } else { @start }
}

pub fn Itinerary.ends_in(self, city: Str) -> Bool {
  claim result == (@end().city == city)

  if @journeys.last() is some(last) { last.destination == city } else { @start.city == city }
}

// Where the crate waits for the journey, or none if it isn't promised to it.
pub fn Itinerary.stop_before(self, journey_id: Int) -> Stop? {
  claim (result is none) == every journey in @journeys { journey.id != journey_id }
  claim if @journeys.find_where(journey => journey.id == journey_id) is some(at) {
    result == if at == 0 { @start } else { stop_after(@journeys[at - 1]) }
  }

  at = try @journeys.find_where(journey => journey.id == journey_id)
  if at == 0 { @start } else { stop_after(@journeys[at - 1]) }
}

// No shortage can hold up a booking, or a shipment that has left.
pub spec fn is_certain(journey: Journey, sent: Set<Int>) -> Bool {
  journey.kind is :booking or sent.has(journey.id)
}

// A planned shipment is refused as it leaves if its own city needs the crate by then. So this
// returns the first one that isn't taken to be `sent`, and all the journeys after it.
pub fn Itinerary.held_up(self, sent: Set<Int>) -> [Journey] {
  claim result.size <= @journeys.size and result == @journeys[@journeys.size - result.size..]
  claim every journey in @journeys[..@journeys.size - result.size] { is_certain(journey, sent) }
  claim if result.first() is some(first) { not is_certain(first, sent) }

  first = @journeys.find_where(journey => journey.kind is :shipment and not sent.has(journey.id))
  @journeys[(first else @journeys.size)..]
}

pub fn Itinerary.refusal(self, journey: Journey) -> Refusal? {
  end = @end()
  if journey.size > @size { return :too_small }
  if journey.origin != end.city { return :elsewhere }
  if journey.departs_at < end.ready_at { return :not_ready }
  none
}

pub fn Itinerary.add(edit self, journey: Journey) {
  claim succeeds
    == (journey.size <= @size
      and journey.origin == (old self).end().city
      and journey.departs_at >= (old self).end().ready_at)
  claim @journeys == if succeeds { old @journeys + [journey] } else { old @journeys }
  claim @size == old @size and @underway == old @underway and @start == old @start

  if @refusal(journey) is some(refusal) { fail refusal }
  @journeys.push(journey)
  if journey.is_stalled and @stalled_from is none { @stalled_from = @journeys.size }
}

// The harm that the type's claims are meant to rule out, said without them: a crate is never needed
// for two journeys at once, or within an hour of coming back from one.
pub proof fn never_double_booked(itinerary: Itinerary, earlier: Size, later: Size) {
  require earlier < later < itinerary.journeys.size
  require every journey in itinerary.journeys {
    journey.departs_at <= journey.arrives_at < Moment.from_seconds(1 << 38)
  }

  claim itinerary.journeys[later].departs_at - itinerary.journeys[earlier].arrives_at >= 1h

  if earlier + 1 < later { never_double_booked(itinerary, earlier, later - 1) }
}
