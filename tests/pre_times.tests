// An order as it was in the pre-times version, before it had times. It says nothing about how it is
// printed, logged or saved, so Stet does those just as it did for that one.

import pairing { Point }

pub data Order { id: u64, pickup: Point, dropoff: Point, max_detour: u32 }

pub fn order(new: pairing.Order) -> Order {
  Order { id: new.id, pickup: new.pickup, dropoff: new.dropoff, max_detour: new.max_detour }
}
