// The orders, table and helpers for the worked cases in times.tests and putting_off.tests. Times
// are in seconds.

import pairing { Capacity, Order, Point, Settings, Span, Table }

pub const first_time = MonotonicTime.distant_past()
pub const last_time = MonotonicTime.distant_future()

// Second 0 is well after the clock's first time, so that a last start can come before it.
pub fn second(n: Int) -> MonotonicTime { first_time + 1000h + n * 1s }

pub fn new_table(capacity: Capacity = 10, pace: Span = 1s, stop_time: Span = 10s) -> Table {
  Table.new(Settings { capacity, radius: 500, hold: 100s, pace, stop_time })
}

// An order that's named by a letter, and goes along the street at `y`.
pub fn lettered(name: u8, from: i32, to: i32, y: i32 = 0) -> Order {
  Order { id: name, pickup: Point { x: from, y }, dropoff: Point { x: to, y }, max_detour: 1000 }
}

pub const a = lettered('A', 0, 1000)
pub const b = lettered('B', 100, 1100)
pub const c = lettered('C', 100, 900)
pub const d = lettered('D', 550, 1550)
pub const e = lettered('E', 0, 1000)

// These are too far apart to pair with each other.
pub const p = lettered('P', 0, 1000)
pub const q = lettered('Q', 0, 1000, y: 5000)
pub const r = lettered('R', 0, 1000, y: 10_000)
pub const s = lettered('S', 0, 1000, y: 15_000)

pub fn ready(order: Order, at: Int) -> Order { Order { ..order, ready: second(at) } }

pub fn promised(order: Order, at: Int) -> Order { Order { ..order, promised: second(at) } }

// Adds an order, and describes the answer. In a pairing, "+A 20" means to pick up A at 20.
pub fn add(edit waiting: Table, order: Order, at: Int) -> Text {
  match waiting.add(order, second(at)) {
    :paired(pair) => {
      stops = List.filled_by(4, n => {
        stop = pair.stops()[n]
        sign = if stop.action is :pick_up { "+" } else { "-" }
        "{sign}{Char(u8(stop.id))} {(pair.times()[n] - second(0)).seconds()}"
      })

      "saves {pair.saving}: {stops.join(", ")}"
    }
    :held => "held"
    :alone => "alone"
  }
}

// Releases each order when it's due, and lists them with those times.
pub fn release_all(edit waiting: Table) -> Text {
  var released = List<Text>()
  while waiting.next_due() is some(due) {
    expect waiting.release_due(due - 1us) is none
    order = waiting.release_due(due) else panic("an order is due")
    released.push("{Char(u8(order.id))} {(due - second(0)).seconds()}")
  }

  released.join(", ")
}

pub fn holding(order: Order, at: Int = 0) -> Table {
  var waiting = new_table()
  expect add(edit waiting, order, at) == "held"
  waiting
}

// Adds these orders at 0, 10, 20 and so on.
pub fn holding_all(orders: [Order]) -> Table {
  var waiting = new_table()
  for n, order in orders { expect add(edit waiting, order, 10 * n) == "held" }
  waiting
}
