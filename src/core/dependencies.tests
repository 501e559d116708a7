import random
import ./crate { Crate }
import ./fleet { Fleet }
import ./journey { Journey }
import ./outlook { foresee }
import ./samples { booking, cities, clean_crate, day }
import ./tracked { track }

// Up to five bookings and shipments in a row, of which the first may have left.
fn any_travels(seed: u64) -> (Crate, List<Journey>) {
  var rng = random.new(seed), journeys = List<Journey>(), departs_at = day(1)
  codes = cities().keys()
  for id in 0..=rng.below(5) {
    journeys.push(Journey {
      ..booking(id, 1, codes[id % 3], codes[(id + 1) % 3], 0),
      kind: if rng.below(2) == 0 { :booking } else { :shipment },
      departs_at,
      arrives_at: departs_at + 24h,
    })

    departs_at += 48h + 30m * rng.below(100)
  }

  var crate = clean_crate(1, 3, codes[0])
  if rng.below(2) == 0 {
    journeys[0].status = :underway
    crate.place = :on_journey(0)
  }

  (crate, journeys)
}

test "each booking after a journey is listed, with the longest delay that can't cost it its crate" (
  seed: u64,
) {
  (crate, journeys) = any_travels(seed)
  listed = dependencies(foresee(Fleet(day(0), [track(crate, journeys, day(0))], []), cities()))
  expect listed.map(it => it.booking_id)
    == journeys[1..].filter(it => it.kind is :booking).map(it => it.id)
  for Dependency { booking_id, spare_hours, .. } in listed {
    expect survives_any_delay(crate, journeys, booking_id, 1h * spare_hours)
    expect not survives_any_delay(crate, journeys, booking_id, 1h * (spare_hours + 1))
  }
}

fn survives_any_delay(crate: Crate, journeys: [Journey], booking_id: Int, delay: Duration) -> Bool {
  for late in 0..booking_id {
    var delayed = copy journeys
    delayed[late].arrives_at += delay
    if not track(crate, delayed, day(0)).is_promised_to(booking_id) { return false }
  }

  true
}
