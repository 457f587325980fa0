// Loads waiting orders into a table with the times that they were placed, as an app does after a
// restart. They needn't come in order of time.

import pairing { Order, Point, Settings, Table }
import random

const count = 100_000

// This is over ten times what a load should take, so that a slow machine passes.
const time_limit = 5s

// The pickups are 100 apart, so no two orders pair.
fn order_at(place: Int) -> Order {
  (x, y) = (i32(place % 1000 * 100), i32(place / 1000 * 100))
  Order { id: u64(place), pickup: Point { x, y }, dropoff: Point { x: x + 900, y }, max_detour: 50 }
}

fn main() {
  var times = List.filled_by(count, n => n * 1ms), rng = random.new(1)
  rng.shuffle(edit times)

  var waiting = Table.new(Settings { capacity: count, radius: 99, hold: 3m })
  start = Clock.monotonic()
  for place, time in times {
    if waiting.add(order_at(place), start + time) != :held { panic("each order is held") }
    if Clock.monotonic() - start > time_limit {
      panic("only {place} of {count} orders were loaded in {time_limit}")
    }
  }
}
