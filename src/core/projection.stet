// Each city's stock, day by day, if the outlook comes true.
import json { Json }
import time { Date }
import ./itinerary { Stop, stop_after }
import ./journey { Journey }
import ./network { CityCode, CrateSize, size_count }
import ./outlook { Outlook, Tour }

type BySize = [Int; size_count]

// The counts are of usable crates at the end of the day, in UTC. They leave out any that has a
// stalled journey to finish.
pub data Day is Json {
  date: Date,
  crates: BySize = [0; size_count],
  ready: BySize = [0; size_count],  // Those that have had time for cleaning.
  short: List<Int> = [],  // That day's bookings that need a crate to be bought or shipped in.
}

pub type DayCount = Int where 1 <= it <= 366

pub data CityDays is Json { city: CityCode, days: List<Day> }

type Calendar { start: Moment, days: Map<CityCode, List<Day>> }

pub fn project(
  outlook: Outlook,
  cities: [CityCode],
  now: Moment,
  day_count: DayCount,
) -> List<CityDays> {
  start = time.date(now).start_of_day()
  blank = List.filled_by(day_count, i => Day { date: time.date(start + 24h * i) })
  var calendar = Calendar { start, days: Map.of(cities, city => (city, blank)) }
  for tour in outlook.tours { calendar.add_tour(tour) }
  for booking in outlook.unserved { calendar.add_shortage(booking) }
  calendar.days.map((city, days) => CityDays { city, days })
}

fn Calendar.add_tour(edit self, tour: Tour) {
  journeys = tour.itinerary.journeys
  var since = tour.itinerary.underway?.arrives_at else @start
  if tour.source is :bought(_) {
    @add_shortage(journeys[0])
    since = journeys[0].departs_at
  }

  if tour.itinerary.stalled() is not none { return }
  var stop = tour.itinerary.start
  for journey in journeys {
    @add_stay(tour.itinerary.size, stop, since, journey.departs_at)
    stop = stop_after(journey)
    since = journey.arrives_at
  }

  @add_stay(tour.itinerary.size, stop, since, none)
}

fn Calendar.day_of(self, at: Moment) -> Int { (at - @start) / 24h }

fn Calendar.add_stay(edit self, size: CrateSize, stop: Stop, since: Moment, until: Moment?) {
  (first, ready) = (@day_of(since), @day_of(stop.ready_at))
  gone = until.map(at => @day_of(at)) else Int.max_value()
  edit days = @days.get(stop.city) else return
  for i in first..min(gone, days.size) {
    days[i].crates[size - 1] += 1
    if i >= ready { days[i].ready[size - 1] += 1 }
  }
}

fn Calendar.add_shortage(edit self, booking: Journey) {
  i = @day_of(booking.departs_at)
  edit days = @days.get(booking.origin) else return
  if i < days.size { days[i].short.push(booking.id) }
}
