// Fills a table with a million orders, and sees each one out by the way that was planned for it.

import pairing { Order, Settings, Table }
import ./grid { order_at, radius }

const count = 1_000_000

fn insist(holds: Bool, rule: Str) {
  if not holds { panic("expected that {rule}") }
}

fn main() {
  var waiting = Table.new(Settings { capacity: count, radius, hold: 60s })
  start = Clock.monotonic()
  for place in 0..count {
    insist(waiting.add(order_at(place), start + place * 1us) == :held, "each order is held")
  }

  now = start + 1s
  insist(waiting.add(order_at(count), now) == :alone, "the table is full")

  for place in 0..count by 3 {
    outcome = waiting.add(Order { ..order_at(place), id: u64(count + place) }, now)
    insist(outcome is :paired(pair) and pair.first == order_at(place), "twins pair")
  }

  for place in 1..count by 3 {
    insist(waiting.cancel(u64(place)) == order_at(place), "a waiting order can be canceled")
  }

  for place in 2..count by 3 {
    insist(waiting.release_due(now + 60s) == order_at(place), "the rest go, oldest first")
  }

  insist(waiting.size() == 0 and waiting.release_oldest() is none, "no order is left")
}
