// Fills a large table with orders that all have times, or that are all put off. However their due
// times are arranged, it has to be quick, and the orders have to come out earliest due first, with
// ties to the longest wait.

import pairing { Order, Settings, Table }
import random { Rng }
import ./grid { order_at, radius }

const count = 500_000

// This is over ten times what the slowest load takes, so that a slow machine passes. A scan of the
// waiting orders in each call would take many minutes.
const time_limit = 15s

type Arrangement = rising | falling | shuffled | zigzag | few_values | all_equal

// The longest is under an hour.
fn delay(arrangement: Arrangement, id: Int, edit rng: Rng) -> Duration {
  1ms * match arrangement {
    :rising => id
    :falling => count - id
    :shuffled => rng.below(count)
    :zigzag => if id % 2 == 0 { count + id } else { count - id }
    :few_values => rng.below(3)
    :all_equal => 0
  }
}

// An order that's to be put off has no times, so it's first due when its hold is over. Of the rest,
// one in three is due when it's ready. The others are due at their last start, which comes before
// their hold is over, and 910 s before their promise.
fn order_for(id: Int, start: MonotonicTime, due: MonotonicTime, puts_off: Bool) -> Order {
  order = order_at(id)
  if puts_off { return order }
  if id % 3 == 0 { return Order { ..order, ready: due, promised: due + 1h } }
  Order { ..order, ready: start, promised: due + 910s }
}

// Returns what went wrong, if anything did.
fn fault_in(arrangement: Arrangement, puts_off: Bool, edit rng: Rng) -> Text? {
  var waiting = Table.new(Settings { capacity: count, radius, hold: 1h, pace: 1s, stop_time: 10s })
  start = Clock.monotonic()
  dues = List.filled_by(count, id => {
    start + (if puts_off or id % 3 == 0 { 2h } else { 1m }) + delay(arrangement, id, edit rng)
  })

  for id, due in dues {
    now = start + id / 10 * 1us
    if waiting.add(order_for(id, start, due, puts_off), now) != :held {
      return "order {id} wasn't held"
    }

    if Clock.monotonic() - start > time_limit { return "only {id} were added in {time_limit}" }
  }

  // The first round turns the order of due times around, and the second makes up the rest.
  if puts_off {
    halfway = List.filled_by(count, id => {
      waiting.put_off(u64(id), (count - id) * 1us) else panic("it was held")
    })

    for id, due in dues {
      if waiting.put_off(u64(id), due - halfway[id]) != due { return "order {id} wasn't put off" }
      if Clock.monotonic() - start > time_limit { return "they weren't put off in {time_limit}" }
    }
  }

  for id in 0..count by 7 {
    if waiting.cancel(u64(id)) is none { return "order {id} couldn't be canceled" }
  }

  // The sort is stable, so orders that are due together stay in the order that they were added.
  for id in List.filled_by(count, id => id).filter(id => id % 7 != 0).sorted_by(id => dues[id]) {
    due = dues[id]
    if waiting.next_due() != due
        or waiting.release_due(due) != order_for(id, start, due, puts_off) {
      return "order {id} didn't leave in its turn"
    }

    if Clock.monotonic() - start > time_limit { return "they weren't released in {time_limit}" }
  }

  if waiting.size() == 0 { none } else { "some orders are left" }
}

fn main() -> u8 {
  var rng = random.new(1), faults = 0
  for arrangement in Arrangement.all {
    for puts_off in [false, true] {
      if fault_in(arrangement, puts_off, edit rng) is some(fault) {
        Console.print("{arrangement}{if puts_off { ", put off" } else { "" }}: {fault}")
        faults += 1
      }
    }
  }

  u8(faults > 0)
}
