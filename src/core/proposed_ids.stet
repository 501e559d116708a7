// A shipment or a purchase that a plan only proposes has no id yet, and needs one to go in a fleet.
// It gets one that comes after every stored id, as its real one would.

const first = 1 << 62

// Shipments and purchases are counted separately, each from 0.
pub fn proposed_id(position: Size) -> Int { first + position }

// The inverse of `proposed_id`, which is none for a stored id.
pub fn proposed_position(id: Int) -> Int? {
  if is_stored(id) { none } else { id - first }
}

pub fn is_stored(id: Int) -> Bool { id < first }
