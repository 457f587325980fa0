// An order as it was before it had times. It has no lines, so Stet prints, logs and saves it just
// as it did that one.

import pairing { Point }

pub data Order { id: u64, pickup: Point, dropoff: Point, max_detour: u32 }

pub fn order(new: pairing.Order) -> Order {
  Order { id: new.id, pickup: new.pickup, dropoff: new.dropoff, max_detour: new.max_detour }
}
