// Loads waiting orders into a table with the times that they were placed, as an app does after a
// restart. However those times are arranged, it has to be quick, and the orders have to come out
// from the longest wait to the shortest.

import pairing { Settings, Table }
import random { Rng }
import ./grid { order_at, radius }

const count = 100_000

// This is about ten times what the slowest load takes, so that a slow machine passes. Walking the
// whole queue for each order takes over a minute.
const time_limit = 15s

// How the times are arranged within one source, such as a log or a database's shard.
type Sorting = oldest_first | newest_first | shuffled

data Load {
  sorting: Sorting,
  sources: Int,
  // Whether the sources take turns, each with its own span of time. If not, they're read one after
  // another, and all cover the same span.
  takes_turns: Bool,
  // How many orders of a source share each time.
  ties: Int,
  // Whether the table has been filled before, so that it hands out its slots in no order.
  is_used: Bool,
}

fn times_for(load: Load, edit rng: Rng) -> List<Duration> {
  length = count.ceil_div(load.sources)
  var steps = List.filled_by(length, n => n / load.ties)
  match load.sorting {
    :oldest_first => {}
    :newest_first => steps.reverse()
    :shuffled => rng.shuffle(edit steps)
  }

  List.filled_by(count, n => if load.takes_turns {
    (steps[n / load.sources] + n % load.sources * length) * 1ms
  } else {
    steps[n % length] * 1ms
  })
}

fn hold(edit waiting: Table, id: Int, now: MonotonicTime) {
  if waiting.add(order_at(id), now) != :held { panic("each order is held") }
}

// Returns what went wrong, if anything did.
fn fault_in(load: Load, edit rng: Rng) -> Text? {
  var waiting = Table.new(Settings { capacity: count, radius, hold: 3m })
  var ids = List.filled_by(count, id => id)
  if load.is_used {
    for id in ids { hold(edit waiting, id, Clock.monotonic()) }
    for id in rng.sample(ids, count) { _ = waiting.cancel(u64(id)) }
  }

  times = times_for(load, edit rng)
  start = Clock.monotonic()
  for id, time in times {
    hold(edit waiting, id, start + time)
    if Clock.monotonic() - start > time_limit { return "only {id} were loaded in {time_limit}" }
  }

  // The sort is stable, so orders with the same time stay in the order that they were added.
  ids.sort_by(id => times[id])
  for id in ids {
    if waiting.release_oldest()?.id != u64(id) { return "order {id} didn't leave in its turn" }
  }

  none
}

fn draw_loads(edit rng: Rng) -> List<Load> {
  var loads = List<Load>()
  for sorting in Sorting.all {
    for is_used in [false, true] {
      (few, many) = (rng.between(2, 8), rng.between(9, 64))
      for (sources, takes_turns) in [(1, false), (few, true), (many, false), (many, true)] {
        loads.push(Load {
          sorting,
          sources,
          takes_turns,
          ties: [1, 10, 1000][rng.below(3)],
          is_used,
        })
      }

      // Times that were saved to the minute have only a few values.
      loads.push(Load { sorting, sources: 1, takes_turns: false, ties: count / 3, is_used })
    }
  }

  loads
}

fn main() -> u8 {
  var rng = random.new(1), faults = 0
  for load in draw_loads(edit rng) {
    if fault_in(load, edit rng) is some(fault) {
      Console.print("{load}: {fault}")
      faults += 1
    }
  }

  u8(faults > 0)
}
