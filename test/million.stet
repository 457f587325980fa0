// Fills a table with a million orders, and sees each one out by the way that was planned for it.

import pairing { Order, Point, Settings, Table }

const count = 1_000_000

// The pickups are 100 apart, so an order can only pair with another at the same place.
fn order_at(place: Int, id: Int) -> Order {
  (x, y) = (i32(place % 1000 * 100), i32(place / 1000 * 100))
  Order { id: u64(id), pickup: Point { x, y }, dropoff: Point { x: x + 900, y }, max_detour: 50 }
}

fn insist(holds: Bool, rule: Str) {
  if not holds { panic("expected that {rule}") }
}

fn main() {
  var waiting = Table.new(Settings { capacity: count, radius: 99, hold: 60s })
  start = Clock.monotonic()
  for place in 0..count {
    insist(waiting.add(order_at(place, place), start + place * 1us) == :held, "each order is held")
  }

  now = start + 1s
  insist(waiting.add(order_at(count, count), now) == :alone, "the table is full")

  for place in 0..count by 3 {
    outcome = waiting.add(order_at(place, count + place), now)
    insist(outcome is :paired(pair) and pair.first == order_at(place, place), "twins pair")
  }

  for place in 1..count by 3 {
    insist(waiting.cancel(u64(place)) == order_at(place, place), "a waiting order can be canceled")
  }

  for place in 2..count by 3 {
    insist(waiting.release_due(now + 60s) == order_at(place, place), "the rest go, oldest first")
  }

  insist(waiting.size() == 0 and waiting.release_oldest() is none, "no order is left")
}
