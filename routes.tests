fn at(x: i32, y: i32) -> Point { Point { x, y } }

fn order(id: u64, pickup: Point, dropoff: Point, max_detour: u32 = 0) -> Order {
  Order { id, pickup, dropoff, max_detour }
}

const instant = Timing { rider: Rider { pace: 0s, stop_time: 0s }, not_before: clock_zero }

// Shows the best route as, for example, "+1 +2 -1 -2 saves 8".
fn route(a: Order, b: Order, radius: u32 = u32.max_value()) -> Text {
  offer = best_offer(a, b, radius, instant)
  if offer.saving() <= 0 { return "apart" }
  pairing = pair_up(a, b, offer, instant)
  stops = pairing.stops().map(stop => "{if stop.action is :pick_up { "+" } else { "-" }}{stop.id}")
  "{stops.join(" ")} saves {pairing.saving}"
}

test "each of the four stop sequences can be the best" {
  a = order(1, at(0, 0), at(10, 0))
  expect route(a, order(2, at(2, 0), at(12, 0))) == "+1 +2 -1 -2 saves 8"
  expect route(a, order(2, at(2, 0), at(9, 0))) == "+1 +2 -2 -1 saves 7"
  expect route(a, order(2, at(-2, 0), at(9, 0))) == "+2 +1 -2 -1 saves 9"
  expect route(a, order(2, at(-2, 0), at(12, 0))) == "+2 +1 -1 -2 saves 10"
}

test "of equal routes, the first order is picked up first and dropped off first" {
  expect route(order(7, at(0, 0), at(5, 5)), order(3, at(0, 0), at(5, 5))) == "+7 +3 -7 -3 saves 10"
}

test "a detour may reach its limit, but not pass it" {
  // The trips run side by side, 3 apart. Either one order goes 6 out of its way, or both do.
  expect route(order(1, at(0, 0), at(20, 0), 5), order(2, at(0, 3), at(20, 3), 5)) == "apart"
  expect route(order(1, at(0, 0), at(20, 0), 6), order(2, at(0, 3), at(20, 3), 5))
    == "+1 +2 -2 -1 saves 14"
  expect route(order(1, at(0, 0), at(20, 0), 5), order(2, at(0, 3), at(20, 3), 6))
    == "+2 +1 -1 -2 saves 14"
}

test "a longer route is taken when the shortest breaks a limit" {
  b = order(2, at(2, 1), at(18, 1), 99)
  expect route(order(1, at(0, 0), at(20, 0), 2), b) == "+1 +2 -2 -1 saves 14"
  expect route(order(1, at(0, 0), at(20, 0), 1), b) == "+2 +1 -1 -2 saves 10"
}

test "orders stay apart unless sharing saves distance" {
  a = order(1, at(0, 0), at(10, 0), 99)
  expect route(a, order(2, at(10, 0), at(0, 0), 99)) == "apart"
  expect route(a, order(2, at(10, 0), at(20, 0), 99)) == "apart"
  expect route(a, order(2, at(5, 0), at(5, 0), 99)) == "apart"
  expect route(a, order(2, at(9, 0), at(20, 0), 99)) == "+1 +2 -1 -2 saves 1"
}

test "a route that breaks a limit isn't chosen over one that wastes distance" {
  expect route(order(1, at(1, 0), at(0, 0), 2), order(2, at(0, 1), at(0, 1), 2)) == "apart"
}

test "the pickups and the drop-offs may each be as far apart as the radius" {
  a = order(1, at(0, 0), at(20, 0))
  b = each(order(2, at(3, 0), at(20, 0)), order(2, at(0, 0), at(23, 0)))
  expect route(a, b, radius: 3) != "apart" and route(a, b, radius: 2) == "apart"
}

test "a trip can cross the whole map" {
  low = at(i32.min_value(), i32.min_value())
  high = at(i32.max_value(), i32.max_value())
  expect route(order(1, low, high), order(2, low, high)) == "+1 +2 -1 -2 saves 8589934590"
}
