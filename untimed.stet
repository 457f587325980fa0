// An order without its times, which are clock readings that can't leave the program.

must not panic

import ./routes { Point }

// Apps know this as UntimedOrder. A host in another language sees the name that it has here, so
// that has to stay Order.
pub data Order { id: u64, pickup: Point, dropoff: Point, max_detour: u32 }

// The same order, with no ready time and no promise.
pub fn Order.to_order(self) -> routes.Order {
  claim result.id == @id and result.max_detour == @max_detour
  claim result.pickup == @pickup and result.dropoff == @dropoff
  claim result.ready is none and result.promised is none

  routes.Order { id: @id, pickup: @pickup, dropoff: @dropoff, max_detour: @max_detour }
}
