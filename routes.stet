// Orders, grid distances, and the shortest way for one rider to carry two orders.

must not panic

// A place on the map, in any one unit, such as meters.
pub data Point { x: i32, y: i32 }

// `max_detour` is how much further than its direct trip the order may travel on board.
pub data Order { id: u64, pickup: Point, dropoff: Point, max_detour: u32 }

// Whether the order that was picked up first is also dropped off first.
pub type Unloading = first_in_first_out | last_in_first_out

pub type Action = pick_up | drop_off
pub data Stop { action: Action, id: u64, at: Point }

// Two orders on one route. The rider picks up `first`, then `second`, and then drops both off.
pub type Pairing {
  pub readonly first: Order,
  pub readonly second: Order,
  pub readonly unloading: Unloading,
  // How much shorter the route is than the two direct trips together.
  pub readonly saving: Int,
}
  claim keeps_limits(@first, @second, @unloading)
  claim @saving == saved(@first, @second, @unloading) and @saving > 0

Pairing is Equal

// The distance along a street grid.
pub fn distance(from: Point, to: Point) -> Int {
  claim result == blocks(from, to)

  (Int(from.x) - Int(to.x)).abs() + (Int(from.y) - Int(to.y)).abs()
}

// Such an order can't be part of a route that saves anything, as `best_pairing` claims.
pub fn Order.goes_nowhere(self) -> Bool { @pickup == @dropoff }

// The four stops, in the order that the rider makes them.
pub fn Pairing.stops(self) -> [Stop; 4] {
  claim result[0] == Stop { action: :pick_up, id: @first.id, at: @first.pickup }
  claim result[1] == Stop { action: :pick_up, id: @second.id, at: @second.pickup }
  claim every order in [@first, @second] {
    any at in 2..4 {
      result[at] == Stop { action: :drop_off, id: order.id, at: order.dropoff }
    }
  }

  claim every at in 0..4 { result[at].at == path(@first, @second, @unloading)[at] }

  (early, late) = match @unloading {
    :first_in_first_out => (@first, @second)
    :last_in_first_out => (@second, @first)
  }

  [
    Stop { action: :pick_up, id: @first.id, at: @first.pickup },
    Stop { action: :pick_up, id: @second.id, at: @second.pickup },
    Stop { action: :drop_off, id: early.id, at: early.dropoff },
    Stop { action: :drop_off, id: late.id, at: late.dropoff },
  ]
}

// Returns the shortest route that keeps both detour limits, or none if no such route saves any
// distance. Of equal routes it prefers to pick up `a` first, and then to drop off in pickup order.
//
// Only four of the six stop sequences are tried. The other two finish one order before they start
// the other, which can't save anything.
pub fn best_pairing(a: Order, b: Order) -> Pairing? {
  claim if result is some(pairing) {
    (pairing.first == a and pairing.second == b) or (pairing.first == b and pairing.second == a)
  }

  claim every unloading: Unloading {
    if keeps_limits(a, b, unloading) { saved(a, b, unloading) <= (result?.saving else 0) }
  }

  claim every unloading: Unloading {
    if keeps_limits(b, a, unloading) { saved(b, a, unloading) <= (result?.saving else 0) }
  }

  claim if a.goes_nowhere() or b.goes_nowhere() { result is none }

  (a_saving, a_unloading) = best_unloading(a, b)
  (b_saving, b_unloading) = best_unloading(b, a)
  if max(a_saving, b_saving) <= 0 { return none }

  if b_saving > a_saving {
    Pairing { first: b, second: a, unloading: b_unloading, saving: b_saving }
  } else {
    Pairing { first: a, second: b, unloading: a_unloading, saving: a_saving }
  }
}

// Returns the better way to finish a route that picks up `first` and then `second`, and what it
// saves. A route that breaks a limit counts as saving 0.
inline fn best_unloading(first: Order, second: Order) -> (Int, Unloading) {
  first_trip = distance(first.pickup, first.dropoff)
  second_trip = distance(second.pickup, second.dropoff)
  pickups = distance(first.pickup, second.pickup)
  dropoffs = distance(first.dropoff, second.dropoff)
  crossing = distance(second.pickup, first.dropoff)

  // Whether a limit holds is hard to predict, so `&` tests both without a branch between them.
  fifo_fits = (pickups + crossing - first_trip <= first.max_detour)
    & (crossing + dropoffs - second_trip <= second.max_detour)
  fifo_saving = first_trip + second_trip - (pickups + crossing + dropoffs)

  // Here the second order goes direct, inside the first one's trip.
  lifo_fits = pickups + second_trip + dropoffs - first_trip <= first.max_detour
  lifo_saving = first_trip - (pickups + dropoffs)

  fifo = if fifo_fits { fifo_saving } else { 0 }
  lifo = if lifo_fits { lifo_saving } else { 0 }
  if lifo > fifo { (lifo, :last_in_first_out) } else { (fifo, :first_in_first_out) }
}

// The claims measure a route by walking it stop by stop, and share no arithmetic with the code.

pub spec fn blocks(from: Point, to: Point) -> Int {
  max(from.x, to.x) - min(from.x, to.x) + max(from.y, to.y) - min(from.y, to.y)
}

spec fn path(first: Order, second: Order, unloading: Unloading) -> [Point; 4] {
  match unloading {
    :first_in_first_out => [first.pickup, second.pickup, first.dropoff, second.dropoff]
    :last_in_first_out => [first.pickup, second.pickup, second.dropoff, first.dropoff]
  }
}

// How far the rider has gone on reaching the stop with this index.
spec fn odometer(points: [Point; 4], stop: Int) -> Int {
  (if stop >= 1 { blocks(points[0], points[1]) } else { 0 })
    + (if stop >= 2 { blocks(points[1], points[2]) } else { 0 })
    + (if stop >= 3 { blocks(points[2], points[3]) } else { 0 })
}

spec fn direct(order: Order) -> Int { blocks(order.pickup, order.dropoff) }

spec fn saved(first: Order, second: Order, unloading: Unloading) -> Int {
  direct(first) + direct(second) - odometer(path(first, second, unloading), 3)
}

spec fn keeps_limits(first: Order, second: Order, unloading: Unloading) -> Bool {
  points = path(first, second, unloading)
  (first_off, second_off) = if unloading is :first_in_first_out { (2, 3) } else { (3, 2) }
  odometer(points, first_off) <= direct(first) + first.max_detour
    and odometer(points, second_off) - odometer(points, 1) <= direct(second) + second.max_detour
}
