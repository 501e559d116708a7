// A journey takes crates from one city to another. It's a booking, which moves one animal in one
// crate, or a shipment of empties.
import json { Json }
import sql { Row }
import ./network { CityCode, CrateSize, Hours }

pub type Kind = booking | shipment
pub Kind is Json
pub Kind is Row

pub type Status = planned | underway | arrived | canceled
pub Status is Json
pub Status is Row

pub data Journey {
  id: Int,
  kind: Kind,
  status: Status,
  size: CrateSize,  // The smallest crate that will do, which is 1 for a shipment.
  origin: CityCode,
  destination: CityCode,
  departs_at: Moment,
  arrives_at: Moment,
  cleaning_hours: Hours,     // How long the destination takes to clean a crate.
  is_stalled: Bool = false,  // Set by `as_of`, whose new times hide how overdue the journey is.
}

pub Journey is Row { skip is_stalled }

// A journey has stalled once it's overdue by more than this.
const patience = 24h

// A shipment that hasn't left never stalls, since it's in doubt for as long as it's planned.
fn Journey.stalls_by(self, now: Moment) -> Bool {
  match @status {
    :planned => @kind is :booking and now - @departs_at > patience
    :underway => now - @arrives_at > patience
    :arrived | :canceled => false
  }
}

// Returns the journey with the times that can still be hoped for. What hasn't been recorded by now
// hasn't happened, so an overdue departure or arrival is taken to be now.
pub fn Journey.as_of(self, now: Moment) -> Journey {
  claim result == Journey {
    ..self,
    departs_at: result.departs_at,
    arrives_at: result.arrives_at,
    is_stalled: result.is_stalled,
  }

  claim result.departs_at == if @status is :planned { max(@departs_at, now) } else { @departs_at }
  claim result.arrives_at >= @arrives_at
  claim if @status is :planned {
    result.arrives_at == @arrives_at + (result.departs_at - @departs_at)
  }

  claim if @status is :underway { result.arrives_at == max(@arrives_at, now) }
  claim result.is_stalled
    == (@is_stalled
      or (@status is :underway and now - @arrives_at > 24h)
      or (@status is :planned and @kind is :booking and now - @departs_at > 24h))

  is_stalled = @is_stalled or @stalls_by(now)
  match @status {
    :planned if @departs_at < now => Journey {
      ..self,
      departs_at: now,
      arrives_at: @arrives_at + (now - @departs_at),
      is_stalled,
    }
    :underway => Journey { ..self, arrives_at: max(@arrives_at, now), is_stalled }
    else => self
  }
}
