// Replays a few minutes of a delivery app's orders, and prints what each rider is told to do.
// Distances are in meters.

import pairing { Order, Pairing, Point, Settings, Table }

type Event = place(Order) | cancel(u64)

fn order(id: u64, from: (i32, i32), to: (i32, i32), max_detour: u32) -> Order {
  Order {
    id,
    pickup: Point { x: from.0, y: from.1 },
    dropoff: Point { x: to.0, y: to.1 },
    max_detour,
  }
}

const events: List<(Duration, Event)> = [
  (0s, :place(order(1, (0, 0), (2000, 1500), max_detour: 600))),
  (10s, :place(order(2, (100, 0), (-1800, 400), max_detour: 600))),
  (25s, :place(order(3, (5000, 5000), (6500, 5200), max_detour: 300))),
  (40s, :place(order(4, (200, 100), (2100, 1300), max_detour: 400))),
  (55s, :cancel(3)),
  (70s, :cancel(1)),
  (150s, :place(order(5, (150, 50), (-1700, 500), max_detour: 600))),
]

fn main() {
  var waiting = Table.new(Settings { capacity: 10_000, radius: 500, hold: 2m })

  // A live app would pass `Clock.monotonic()` to each call, and set a timer for `next_due()`.
  start = Clock.monotonic()
  for (elapsed, event) in events {
    now = start + elapsed
    release_until(edit waiting, now, start)
    report(elapsed, match event {
      :place(placed) => place(edit waiting, placed, now)
      :cancel(id) => match waiting.cancel(id) {
        some(_) => "order {id} is canceled"
        none => "order {id} has already left, so it can't be canceled"
      }
    })
  }

  release_until(edit waiting, MonotonicTime.distant_future(), start)
}

fn place(edit waiting: Table, placed: Order, now: MonotonicTime) -> Text {
  match waiting.add(placed, now) {
    :paired(pair) => directions(pair)
    :held => "order {placed.id} waits for a partner"
    :alone => "order {placed.id} goes alone, since the table is full"
  }
}

fn release_until(edit waiting: Table, now: MonotonicTime, start: MonotonicTime) {
  while waiting.next_due() is some(due) and waiting.release_due(now) is some(lone) {
    report(due - start, "order {lone.id} goes alone")
  }
}

fn directions(pair: Pairing) -> Text {
  stops = pair.stops().map(stop => match stop.action {
    :pick_up => "pick up {stop.id}"
    :drop_off => "drop off {stop.id}"
  })

  "one rider saves {pair.saving} m: {stops.join(", ")}"
}

fn report(elapsed: Duration, news: Str) {
  Console.print("{elapsed.seconds() / 60}:{(elapsed.seconds() % 60).zero_pad(2)}  {news}")
}
