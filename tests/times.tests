// Worked cases about ready times and promises. Times are in seconds.

import pairing { Order, Pairing, Point, Settings, Table }
import ./cases {
  a, add, b, c, d, e, first_time, holding, holding_all, last_time, lettered, new_table, p, promised,
  q, r, ready, release_all, s, second,
}

test "each stop is reached after a stop time and a ride" {
  var waiting = holding(a)
  expect add(edit waiting, c, 20) == "saves 800: +A 20, +C 130, -C 940, -A 1050"
}

test "with no pace or stop time, every stop is reached at the start" {
  var waiting = Table.new(Settings { capacity: 10, radius: 500, hold: 100s })
  expect add(edit waiting, a, 0) == "held"
  expect add(edit waiting, b, 20) == "saves 900: +A 20, +B 20, -A 20, -B 20"
}

fn a_with_b(b_at: Int) -> Pairing {
  var waiting = holding(a)
  :paired(pair) = waiting.add(b, second(b_at)) else panic("they should pair")
  pair
}

test "two pairings are equal only if their timetables are too" {
  expect a_with_b(20) == a_with_b(20)
  expect a_with_b(21).stops() == a_with_b(20).stops() and a_with_b(21) != a_with_b(20)
}

test "a route starts late enough to reach the second pickup when it's ready" {
  var waiting = holding(a)
  expect add(edit waiting, ready(b, 500), 20) == "saves 900: +A 390, +B 500, -A 1410, -B 1520"
}

test "a route doesn't start before either order was added" {
  var waiting = holding(b, at: 200)
  expect add(edit waiting, a, 20) == "saves 900: +A 200, +B 310, -A 1220, -B 1330"
}

test "a stop that's beyond the clock's range is given its last time" {
  var waiting = new_table(pace: Duration.from_ms(Int.max_value()))
  expect add(edit waiting, a, 0) == "held"
  :paired(pair) = waiting.add(ready(b, 500), second(20)) else panic("they should pair")
  expect pair.times() == [second(20), last_time, last_time, last_time]
}

test "a drop-off may be exactly on time, but no later" {
  var on_time = holding(promised(a, 1040)), late = holding(promised(a, 1039))
  expect add(edit on_time, b, 20) == "saves 900: +A 20, +B 130, -A 1040, -B 1150"
  expect add(edit late, b, 20) == "held"
  expect late.size() == 2 and late.next_due() == second(29)
}

test "a longer route is taken when the shortest breaks a promise" {
  var waiting = holding(promised(a, 1040))
  expect add(edit waiting, c, 20) == "saves 700: +A 20, +C 130, -A 1040, -C 1150"
}

test "of equal routes, one that keeps the new order's promise is taken" {
  (promise, answer) = each(
    (1050, "saves 1000: +A 20, +E 30, -A 1040, -E 1050"),
    (1049, "saves 1000: +A 20, +E 30, -E 1040, -A 1050"),
    (1040, "saves 1000: +A 20, +E 30, -E 1040, -A 1050"),
  )

  var waiting = holding(a)
  expect add(edit waiting, promised(e, promise), 20) == answer
}

test "a new order is held if only sharing would make it late" {
  var waiting = holding(a)
  expect add(edit waiting, promised(e, 1039), 20) == "held"
  expect release_all(edit waiting) == "E 29, A 100"
}

test "a new order whose promise no route can keep leaves alone, and takes no partner" {
  var waiting = holding(a)
  expect add(edit waiting, promised(b, 500), 20) == "alone"
  expect release_all(edit waiting) == "A 100"
}

test "a partner that saves less is taken when the best would be late" {
  var waiting = holding(promised(a, 1039))
  expect add(edit waiting, d, 0) == "held"
  expect add(edit waiting, b, 20) == "saves 550: +B 20, +D 480, -B 1040, -D 1500"
  expect waiting.get('A') == promised(a, 1039) and waiting.size() == 1
}

test "an order isn't made late by its partner's cooking" {
  var waiting = holding(promised(a, 1409))
  expect add(edit waiting, ready(b, 500), 20) == "held"
  expect release_all(edit waiting) == "A 100, B 500"
}

test "a new order isn't made late by a partner that was added with a later time" {
  var on_time = holding(b, at: 200), late = holding(b, at: 200)
  expect add(edit on_time, promised(a, 1220), 20) == "saves 900: +A 200, +B 310, -A 1220, -B 1330"
  expect add(edit late, promised(a, 1219), 20) == "held"
  expect release_all(edit late) == "A 120, B 300"
}

// At 1,024 units, the ride takes the clock's whole range, which is also the longest Duration.
test "a promise is judged exactly, however long the ride" {
  (length, is_on_time) = each((i32(1024), true), (i32(1025), false), (i32.max_value(), false))
  var waiting = new_table(pace: (last_time - first_time) / 1024, stop_time: 0s)
  expect waiting.add(lettered('A', 0, length), first_time) == :held
  outcome = waiting.add(Order { ..lettered('B', 0, length), promised: last_time }, first_time)
  expect (outcome is :paired(_)) == is_on_time
}

test "any order with a promise has a last start, whether it's waiting or not" {
  waiting = holding(promised(a, 1040))
  expect waiting.last_start(promised(a, 1040)) == second(30)
  expect waiting.last_start(promised(ready(c, 900), 100)) == second(-710)
  expect waiting.last_start(ready(a, 5)) is none
}

test "an order with no time to wait leaves alone, and one with any is held" {
  var waiting = new_table()
  expect waiting.last_start(promised(a, 1010)) == second(0)
  expect add(edit waiting, each(promised(a, 1010), promised(ready(a, 50), 1059)), 0) == "alone"
  expect waiting.size() == 0 and waiting.next_due() is none

  (order, due) = each((promised(a, 1011), 1), (promised(ready(a, 50), 1060), 50))
  expect add(edit waiting, order, 0) == "held" and waiting.next_due() == second(due)
}

test "an order with no time to wait looks for a partner first" {
  var waiting = new_table(stop_time: 0s)
  expect add(edit waiting, b, 0) == "held"
  expect add(edit waiting, promised(a, 1020), 20) == "saves 900: +A 20, +B 120, -A 1020, -B 1120"
}

test "an id that's waiting is refused, even with no time to wait" {
  var waiting = holding(a)
  expect waiting.add(promised(a, 0), second(0)) fails pairing.AlreadyWaiting { .. }
}

test "an `add` that's repeated after its order has paired isn't refused" {
  var waiting = holding(a)
  expect add(edit waiting, b, 20) == "saves 900: +A 20, +B 130, -A 1040, -B 1150"
  expect add(edit waiting, b, 21) == "held"
  expect release_all(edit waiting) == "B 121"
}

test "an order that's due isn't pushed out of a full table" {
  var waiting = new_table(capacity: 1)
  expect add(edit waiting, a, 0) == "held"
  expect add(edit waiting, b, 100) == "alone"
  expect release_all(edit waiting) == "A 100"
  expect add(edit waiting, b, 100) == "held"
}

test "a last start that's before the clock's range is given as its first time" {
  var waiting = new_table(pace: 365 * 24h)
  (low, high) = (i32.min_value(), i32.max_value())
  order = Order {
    ..a,
    pickup: Point { x: low, y: low },
    dropoff: Point { x: high, y: high },
    promised: last_time,
  }

  expect add(edit waiting, order, 0) == "alone" and waiting.last_start(order) == first_time
}

test "an order that's cooking can pair until it's ready, and not from then on" {
  var in_time = holding(ready(a, 300)), too_late = holding(ready(a, 300))
  expect in_time.release_due(second(299)) is none
  expect add(edit in_time, b, 299) == "saves 900: +A 300, +B 410, -A 1320, -B 1430"
  expect add(edit too_late, b, 300) == "held" and too_late.size() == 2
}

// With no stop time, a pairing at its last start would still be on time.
test "an order can't pair from its last start on" {
  var waiting = new_table(stop_time: 0s)
  expect add(edit waiting, promised(a, 1020), 0) == "held"
  expect add(edit waiting, b, 20) == "held"
}

// They're due at 100, 50, 300 and 100.
const mixed_dues = [p, promised(q, 1060), ready(r, 300), promised(s, 1110)]

test "the order that's due earliest is released first, with ties to the longest wait" {
  var waiting = holding_all(mixed_dues)
  expect waiting.next_due() == second(50) and waiting.release_due(second(49)) is none
  for name in "QPS".bytes { expect waiting.release_due(second(100))?.id == u64(name) }
  expect waiting.release_due(second(100)) is none and waiting.next_due() == second(300)
}

test "canceling the order that's due first moves the next due time" {
  var waiting = holding_all(mixed_dues)
  expect waiting.cancel('Q') is not none
  expect release_all(edit waiting) == "P 100, S 100, R 300"
}

test "shutting down takes the longest wait, whatever is due" {
  var waiting = holding_all(mixed_dues)
  for name in "PQRS".bytes { expect waiting.release_oldest()?.id == u64(name) }
  expect waiting.release_oldest() is none
}

test "orders with no times aren't stuck behind one that's cooking" {
  var waiting = new_table()
  for n, name in "PQR".bytes {
    expect add(edit waiting, lettered(name, 0, 1000, y: i32(5000 * (n + 1))), 10 + n) == "held"
  }

  expect add(edit waiting, ready(a, 900), each(0, 10, 11)) == "held"
  expect release_all(edit waiting) == "P 110, Q 111, R 112, A 900"
}
