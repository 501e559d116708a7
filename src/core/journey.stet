// A journey takes crates from one city to another. It's a booking, which moves one animal in one
// crate, or a shipment of empties.
import json { Json }
import sql { Row }
import ./network { CityCode, CrateSize, Hours }

pub type Kind = booking | shipment
pub Kind is Json
pub Kind is Row

pub type Status = planned | underway | arrived | canceled
pub Status is Json
pub Status is Row

pub data Journey is Row {
  id: Int,
  kind: Kind,
  status: Status,
  size: CrateSize,  // The smallest crate that will do, which is 1 for a shipment.
  origin: CityCode,
  destination: CityCode,
  departs_at: Moment,
  arrives_at: Moment,
  cleaning_hours: Hours,  // How long the destination takes to clean a crate.
}

// Returns the journey with the times that can still be hoped for. What hasn't been recorded by now
// hasn't happened, so an overdue departure or arrival is taken to be now.
pub fn Journey.as_of(self, now: Moment) -> Journey {
  claim result == Journey { ..self, departs_at: result.departs_at, arrives_at: result.arrives_at }
  claim result.departs_at == if @status is :planned { max(@departs_at, now) } else { @departs_at }
  claim result.arrives_at >= @arrives_at
  claim if @status is :planned {
    result.arrives_at == @arrives_at + (result.departs_at - @departs_at)
  }

  claim if @status is :underway { result.arrives_at == max(@arrives_at, now) }

  match @status {
    :planned if @departs_at < now => Journey {
      ..self,
      departs_at: now,
      arrives_at: @arrives_at + (now - @departs_at),
    }
    :underway => Journey { ..self, arrives_at: max(@arrives_at, now) }
    else => self
  }
}
