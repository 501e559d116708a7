// One crate: where it is, what state it's in, and how those change.
import json { Json }
import sql { Row }
import ./journey { Journey }
import ./network { CityCode, CrateSize }

pub type Condition = clean | dirty | damaged | retired
pub Condition is Json
pub Condition is Row

// A crate inside another is on the same journey, in its own right.
pub type Place = in_city(CityCode) | on_journey(Int)

pub fn Place.city(self) -> CityCode? {
  if self is :in_city(city) { city } else { none }
}

pub fn Place.journey_id(self) -> Int? {
  if self is :on_journey(id) { id } else { none }
}

pub data Crate {
  id: Int,
  size: CrateSize,
  condition: Condition,
  place: Place,
  ready_at: Moment,  // When the time for its latest cleaning is over.
}

// Why a crate can't do what was asked. The name is the error's code in the API.
pub table Refusal | message: Literal {
  not_dirty       | "isn't waiting to be cleaned"
  not_damaged     | "isn't damaged"
  retired         | "has been retired"
  traveling       | "is traveling"
  damaged         | "is damaged"
  dirty           | "hasn't been cleaned"
  earlier_journey | "has another journey to finish first"
  too_small       | "is smaller than the animal needs"
  elsewhere       | "won't be in the city that the journey leaves from"
  not_ready       | "won't have had time for cleaning"
}

// Returns why the crate is out of use, if it is.
pub fn Crate.unfitness(self) -> Refusal? {
  match @condition {
    :clean | :dirty => none
    :damaged => :damaged
    :retired => :retired
  }
}

// Every journey ends with cleaning, even an empty one.
pub fn Crate.arrived(self, journey: Journey, now: Moment) -> Crate {
  require @place == :on_journey(journey.id)
  claim result.id == @id and result.size == @size and result.place == :in_city(journey.destination)
  claim result.ready_at == now + 1h * journey.cleaning_hours
  claim result.condition is not :clean
  claim result.unfitness() == @unfitness()

  Crate {
    ..self,
    condition: if @condition is :clean { :dirty } else { @condition },
    place: :in_city(journey.destination),
    ready_at: now + 1h * journey.cleaning_hours,
  }
}

pub type Care = cleaning | damage | repair | retirement
pub Care is Json

table refusal_of_care(care: Care, condition: Condition, is_traveling: Bool) -> Refusal? {
  _                      | :retired | _    => :retired
  :damage or :retirement | _        | _    => none
  _                      | _        | true => :traveling
  :cleaning              | :dirty   | _    => none
  :cleaning              | _        | _    => :not_dirty
  :repair                | :damaged | _    => none
  :repair                | _        | _    => :not_damaged
}

// `cleaning` is how long that takes in the crate's city, since a repaired crate needs it.
pub fn Crate.receive(edit self, care: Care, now: Moment, cleaning: Duration) {
  claim if fails { self == old self }
  claim @id == old @id and @size == old @size and @place == old @place
  claim @ready_at >= old @ready_at

  // Only cleaning makes a crate clean, and only a repair undoes damage.
  claim if succeeds and @condition is :clean { care is :cleaning and old @condition == :dirty }
  claim if succeeds and @condition is :dirty { care is :repair and @ready_at >= now + cleaning }
  claim if old @condition == :retired { fails }

  // Damage and retirement are recorded wherever the crate is, and work on it is done in a city.
  claim if old @condition != :retired {
    match care {
      :damage => succeeds and @condition is :damaged
      :retirement => succeeds and @condition is :retired
      :cleaning => if old @condition == :dirty and @place is :in_city(_) {
        succeeds and @condition is :clean and @ready_at == old @ready_at
      } else {
        fails
      }
      :repair => if old @condition == :damaged and @place is :in_city(_) {
        succeeds and @condition is :dirty
      } else {
        fails
      }
    }
  }

  if refusal_of_care(care, @condition, @place is :on_journey(_)) is some(refusal) { fail refusal }
  match care {
    :cleaning => @condition = :clean
    :damage => @condition = :damaged
    :retirement => @condition = :retired
    :repair => {
      @condition = :dirty
      @ready_at = max(@ready_at, now + cleaning)
    }
  }
}

// Gives the crate the size that it was measured to have.
pub fn Crate.corrected(self, size: CrateSize) -> Crate {
  claim succeeds == (@place is :in_city(_) and @condition is not :retired)
  claim if succeeds { result.size == size }

  // It's the same crate, and hasn't been moved or cleaned.
  claim if succeeds { result.id == @id and result.place == @place }
  claim if succeeds {
    result.condition == @condition and result.ready_at == @ready_at
  }

  if @condition is :retired { fail Refusal.retired }
  if @place is :on_journey(_) { fail Refusal.traveling }
  Crate { ..self, size }
}
