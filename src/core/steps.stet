// Puts what a plan proposes in an order in which single calls can make it.
import json { Json }
import ./fleet { Fleet }
import ./journey { Journey }
import ./network { Cents, CityCode }

// The ids of crates, from the outermost inward. A crate that travels alone is a nest of one.
pub type NestIds = List<Int> where not it.is_empty(), "can't be empty"
pub type Nests = List<NestIds> where not it.is_empty(), "can't be empty"

pub data NewShipment is Json {
  origin: CityCode,
  destination: CityCode,
  departs_at: Moment,
  nests: Nests,
}

pub fn NewShipment.crate_ids(self) -> List<Int> { @nests.flat_map(nest => nest) }

// Steps count from 1, across a plan's shipments and assignments.
pub type Step = Int where it >= 1

pub data Proposal is Json {
  step: Step,
  shipment: NewShipment,
  waits_for: List<Int>,  // The bookings that have yet to bring its crates.
  arrives_at: Moment,
  freight_cents: Int,
  purchase_cents: Int?,  // What buying would cost instead, or none if some of it isn't sold.
}

pub data Assignment is Json { step: Step, booking_id: Int, crate_id: Int }

// A proposed nest. `prices` has what would be paid in place of each crate, if that's sold.
pub data Load { crate_ids: NestIds, not_before: Moment, freight_cents: Int, prices: List<Cents?> }

pub data Steps { shipments: List<Proposal> = [], assignments: List<Assignment> = [] }

data Pairing { booking: Journey, crate_id: Int }

// Returns the steps that turn `fleet` into `followed`. `loads` has each new shipment's, by its id.
//
// Shipments come in order of departure, and each assignment comes as soon as it can, even if its
// booking is much later. A shipment may count on the crate that such a booking brings.
pub fn between(fleet: Fleet, followed: Fleet, loads: Map<Int, List<Load>>) -> Steps {
  waiting = Set.of(fleet.waiting.map(booking => booking.id))
  var after = Map<Int?, List<Pairing>>(), waits_for = Map<Int, List<Int>>()
  for tracked in followed.crates {
    var shipment_id: Int? = none
    for at, journey in tracked.itinerary.journeys {
      if loads.has(journey.id) {
        shipment_id = journey.id
        inbound = tracked.itinerary.inbound(at) else continue
        if inbound.kind is :booking { waits_for.get_or_insert(journey.id, []).push(inbound.id) }
      } else if waiting.has(journey.id) {
        pairing = Pairing { booking: journey, crate_id: tracked.crate.id }
        after.get_or_insert(shipment_id, []).push(pairing)
      }
    }
  }

  var steps = Steps {}
  steps.assign(after.get_or_insert(none, []))
  for shipment in followed.planned_shipments() {
    steps.ship(
      shipment,
      loads.get(shipment.id) else continue,
      waits_for.get_or_insert(shipment.id, []),
    )
    steps.assign(after.get_or_insert(shipment.id, []))
  }

  steps
}

fn Steps.next(self) -> Step { @shipments.size + @assignments.size + 1 }

fn Steps.assign(edit self, pairings: [Pairing]) {
  for Pairing { booking, crate_id } in pairings.sorted_by(it => it.booking.departs_at) {
    @assignments.push(Assignment { step: @next(), booking_id: booking.id, crate_id })
  }
}

fn Steps.ship(edit self, shipment: Journey, loads: [Load], waits_for: [Int]) {
  Journey { origin, destination, departs_at, arrives_at, .. } = shipment
  prices = loads.flat_map(load => load.prices)
  @shipments.push(Proposal {
    step: @next(),
    shipment: NewShipment { origin, destination, departs_at, nests: loads.map(it => it.crate_ids) },
    waits_for: waits_for.sorted(),
    arrives_at,
    freight_cents: loads.sum(load => load.freight_cents),
    purchase_cents: if prices.has(none) {
      none
    } else {
      prices.filter_map(cents => cents).sum(cents => Int(cents))
    },
  })
}
