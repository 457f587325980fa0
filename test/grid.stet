// The orders that the large tests fill a table with. They lie on a grid, 1,000 to a row.

import pairing { Order, Point }

// The places are 100 apart, so with this radius an order can only pair with one at the same place.
pub const radius: u32 = 99

// The order at this place, which is also its id. It has no times, and its trip is 900 long.
pub fn order_at(place: Int) -> Order {
  (x, y) = (i32(place % 1000 * 100), i32(place / 1000 * 100))
  Order { id: u64(place), pickup: Point { x, y }, dropoff: Point { x: x + 900, y }, max_detour: 50 }
}
