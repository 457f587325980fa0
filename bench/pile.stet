// Times the slowest kind of load: a pile of orders in one spot, none of which can pair. Each `add`
// has to weigh every order that's waiting.

import pairing { Order, Point, Settings, Table }

const count = 47_000

// The time for an `add` is the mean of this many of the last ones.
const last_few = 100

type Pile = short_trips | tight_promises

fn order_in(pile: Pile, id: Int, now: MonotonicTime) -> Order {
  match pile {
    // Each trip is one unit long, and no two start at the same place.
    :short_trips => {
      (x, y) = (i32(id % 220), i32(id / 220))
      Order { id: u64(id), pickup: Point { x, y }, dropoff: Point { x: x + 1, y }, max_detour: 0 }
    }
    // All make the same trip, which takes 1,010 s. Sharing would add 10 s, and they have 5 to
    // spare.
    :tight_promises => Order {
      id: u64(id),
      pickup: Point { x: 0, y: 0 },
      dropoff: Point { x: 1000, y: 0 },
      max_detour: 1000,
      promised: now + 1015s,
    }
  }
}

fn run(pile: Pile) {
  var waiting =
    Table.new(Settings { capacity: count, radius: 500, hold: 100s, pace: 1s, stop_time: 10s })
  start = Clock.monotonic()
  var nearly_full = start
  for id in 0..count {
    if id == count - last_few { nearly_full = Clock.monotonic() }
    if waiting.add(order_in(pile, id, start), start) != :held { panic("each order is held") }
  }

  end = Clock.monotonic()
  Console.print(
    "{pile}: {(end - nearly_full).micros() / last_few} us for each of the last adds, "
      + "{(end - start).seconds()} s to fill the table"
  )
}

fn main() {
  for pile in Pile.all { run(pile) }
}
