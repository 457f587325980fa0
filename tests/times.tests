// Worked cases about ready times, promises and putting off. Times are in seconds.

import pairing { Capacity, Order, Pairing, Point, Settings, Span, Table }

const first_time = MonotonicTime.distant_past()
const last_time = MonotonicTime.distant_future()

fn second(n: Int) -> MonotonicTime { first_time + 1000h + n * 1s }

fn new_table(capacity: Capacity = 10, pace: Span = 1s, stop_time: Span = 10s) -> Table {
  Table.new(Settings { capacity, radius: 500, hold: 100s, pace, stop_time })
}

// An order that's named by a letter, and goes along the street at `y`.
fn trip(name: u8, from: i32, to: i32, y: i32 = 0) -> Order {
  Order { id: name, pickup: Point { x: from, y }, dropoff: Point { x: to, y }, max_detour: 1000 }
}

const a = trip('A', 0, 1000)
const b = trip('B', 100, 1100)
const c = trip('C', 100, 900)
const d = trip('D', 550, 1550)
const e = trip('E', 0, 1000)

fn ready(order: Order, at: Int) -> Order { Order { ..order, ready: second(at) } }

fn promised(order: Order, at: Int) -> Order { Order { ..order, promised: second(at) } }

// Adds an order, and describes the answer. In a pairing, "+A 20" means to pick up A at 20.
fn add(edit waiting: Table, order: Order, at: Int) -> Text {
  match waiting.add(order, second(at)) {
    :paired(pair) => {
      stops = List.filled_by(4, n => {
        stop = pair.stops()[n]
        sign = if stop.action is :pick_up { "+" } else { "-" }
        "{sign}{Char(u8(stop.id))} {(pair.times()[n] - second(0)).seconds()}"
      })

      "saves {pair.saving}: {stops.join(", ")}"
    }
    :held => "held"
    :alone => "alone"
  }
}

// Releases each order when it's due, and lists them with those times.
fn release_all(edit waiting: Table) -> Text {
  var released = List<Text>()
  while waiting.next_due() is some(due) {
    expect waiting.release_due(due - 1us) is none
    order = waiting.release_due(due) else panic("an order is due")
    released.push("{Char(u8(order.id))} {(due - second(0)).seconds()}")
  }

  released.join(", ")
}

fn holding(order: Order, at: Int = 0) -> Table {
  var waiting = new_table()
  expect add(edit waiting, order, at) == "held"
  waiting
}

test "each stop is reached after a stop time and a ride" {
  var waiting = holding(a)
  expect add(edit waiting, c, 20) == "saves 800: +A 20, +C 130, -C 940, -A 1050"
}

test "with no pace or stop time, every stop is reached at the start" {
  var waiting = Table.new(Settings { capacity: 10, radius: 500, hold: 100s })
  expect add(edit waiting, a, 0) == "held"
  expect add(edit waiting, b, 20) == "saves 900: +A 20, +B 20, -A 20, -B 20"
}

fn a_with_b(b_at: Int) -> Pairing {
  var waiting = holding(a)
  :paired(pair) = waiting.add(b, second(b_at)) else panic("they should pair")
  pair
}

test "two pairings are equal only if their timetables are too" {
  expect a_with_b(20) == a_with_b(20)
  expect a_with_b(21).stops() == a_with_b(20).stops() and a_with_b(21) != a_with_b(20)
}

test "a route starts late enough to reach the second pickup when it's ready" {
  var waiting = holding(a)
  expect add(edit waiting, ready(b, 500), 20) == "saves 900: +A 390, +B 500, -A 1410, -B 1520"
}

test "a route doesn't start before either order was added" {
  var waiting = holding(b, at: 200)
  expect add(edit waiting, a, 20) == "saves 900: +A 200, +B 310, -A 1220, -B 1330"
}

test "a stop that's beyond the clock's range is given its last time" {
  var waiting = new_table(pace: Duration.from_ms(Int.max_value()))
  expect add(edit waiting, a, 0) == "held"
  :paired(pair) = waiting.add(ready(b, 500), second(20)) else panic("they should pair")
  expect pair.times() == [second(20), last_time, last_time, last_time]
}

test "a drop-off may be exactly on time, but no later" {
  var on_time = holding(promised(a, 1040)), late = holding(promised(a, 1039))
  expect add(edit on_time, b, 20) == "saves 900: +A 20, +B 130, -A 1040, -B 1150"
  expect add(edit late, b, 20) == "held"
  expect late.size() == 2 and late.next_due() == second(29)
}

test "a longer route is taken when the shortest breaks a promise" {
  var waiting = holding(promised(a, 1040))
  expect add(edit waiting, c, 20) == "saves 700: +A 20, +C 130, -A 1040, -C 1150"
}

test "of equal routes, one that keeps the new order's promise is taken" {
  (promise, answer) = each(
    (1050, "saves 1000: +A 20, +E 30, -A 1040, -E 1050"),
    (1049, "saves 1000: +A 20, +E 30, -E 1040, -A 1050"),
    (1040, "saves 1000: +A 20, +E 30, -E 1040, -A 1050"),
  )

  var waiting = holding(a)
  expect add(edit waiting, promised(e, promise), 20) == answer
}

test "a new order is held if only sharing would make it late" {
  var waiting = holding(a)
  expect add(edit waiting, promised(e, 1039), 20) == "held"
  expect release_all(edit waiting) == "E 29, A 100"
}

test "a new order whose promise no route can keep leaves alone, and takes no partner" {
  var waiting = holding(a)
  expect add(edit waiting, promised(b, 500), 20) == "alone"
  expect release_all(edit waiting) == "A 100"
}

test "a partner that saves less is taken when the best would be late" {
  var waiting = holding(promised(a, 1039))
  expect add(edit waiting, d, 0) == "held"
  expect add(edit waiting, b, 20) == "saves 550: +B 20, +D 480, -B 1040, -D 1500"
  expect waiting.get('A') == promised(a, 1039) and waiting.size() == 1
}

test "an order isn't made late by its partner's cooking" {
  var waiting = holding(promised(a, 1409))
  expect add(edit waiting, ready(b, 500), 20) == "held"
  expect release_all(edit waiting) == "A 100, B 500"
}

test "a new order isn't made late by a partner that was added with a later time" {
  var on_time = holding(b, at: 200), late = holding(b, at: 200)
  expect add(edit on_time, promised(a, 1220), 20) == "saves 900: +A 200, +B 310, -A 1220, -B 1330"
  expect add(edit late, promised(a, 1219), 20) == "held"
  expect release_all(edit late) == "A 120, B 300"
}

// At 1,024 units, the ride takes the clock's whole range, which is also the longest Duration.
test "a promise is judged exactly, however long the ride" {
  (length, is_on_time) = each((i32(1024), true), (i32(1025), false), (i32.max_value(), false))
  var waiting = new_table(pace: (last_time - first_time) / 1024, stop_time: 0s)
  expect waiting.add(trip('A', 0, length), first_time) == :held
  outcome = waiting.add(Order { ..trip('B', 0, length), promised: last_time }, first_time)
  expect (outcome is :paired(_)) == is_on_time
}

test "any order with a promise has a last start, whether it's waiting or not" {
  waiting = holding(promised(a, 1040))
  expect waiting.last_start(promised(a, 1040)) == second(30)
  expect waiting.last_start(promised(ready(c, 900), 100)) == second(-710)
  expect waiting.last_start(ready(a, 5)) is none
}

test "an order with no time to wait leaves alone, and one with any is held" {
  var waiting = new_table()
  expect waiting.last_start(promised(a, 1010)) == second(0)
  expect add(edit waiting, each(promised(a, 1010), promised(ready(a, 50), 1059)), 0) == "alone"
  expect waiting.size() == 0 and waiting.next_due() is none

  (order, due) = each((promised(a, 1011), 1), (promised(ready(a, 50), 1060), 50))
  expect add(edit waiting, order, 0) == "held" and waiting.next_due() == second(due)
}

test "an order with no time to wait looks for a partner first" {
  var waiting = new_table(stop_time: 0s)
  expect add(edit waiting, b, 0) == "held"
  expect add(edit waiting, promised(a, 1020), 20) == "saves 900: +A 20, +B 120, -A 1020, -B 1120"
}

test "an id that's waiting is refused, even with no time to wait" {
  var waiting = holding(a)
  expect waiting.add(promised(a, 0), second(0)) fails pairing.AlreadyWaiting { .. }
}

test "an `add` that's repeated after its order has paired isn't refused" {
  var waiting = holding(a)
  expect add(edit waiting, b, 20) == "saves 900: +A 20, +B 130, -A 1040, -B 1150"
  expect add(edit waiting, b, 21) == "held"
  expect release_all(edit waiting) == "B 121"
}

test "an order that's due isn't pushed out of a full table" {
  var waiting = new_table(capacity: 1)
  expect add(edit waiting, a, 0) == "held"
  expect add(edit waiting, b, 100) == "alone"
  expect release_all(edit waiting) == "A 100"
  expect add(edit waiting, b, 100) == "held"
}

test "a last start that's before the clock's range is given as its first time" {
  var waiting = new_table(pace: 365 * 24h)
  (low, high) = (i32.min_value(), i32.max_value())
  order = Order {
    ..a,
    pickup: Point { x: low, y: low },
    dropoff: Point { x: high, y: high },
    promised: last_time,
  }

  expect add(edit waiting, order, 0) == "alone" and waiting.last_start(order) == first_time
}

test "an order that's cooking can pair until it's ready, and not from then on" {
  var in_time = holding(ready(a, 300)), too_late = holding(ready(a, 300))
  expect in_time.release_due(second(299)) is none
  expect add(edit in_time, b, 299) == "saves 900: +A 300, +B 410, -A 1320, -B 1430"
  expect add(edit too_late, b, 300) == "held" and too_late.size() == 2
}

// With no stop time, a pairing at its last start would still be on time.
test "an order can't pair from its last start on" {
  var waiting = new_table(stop_time: 0s)
  expect add(edit waiting, promised(a, 1020), 0) == "held"
  expect add(edit waiting, b, 20) == "held"
}

fn four_far_apart() -> Table {
  var waiting = holding(trip('P', 0, 1000))
  expect add(edit waiting, promised(trip('Q', 0, 1000, y: 5000), 1060), 10) == "held"
  expect add(edit waiting, ready(trip('R', 0, 1000, y: 10_000), 300), 20) == "held"
  expect add(edit waiting, promised(trip('S', 0, 1000, y: 15_000), 1110), 30) == "held"
  waiting
}

test "the order that's due earliest is released first, with ties to the longest wait" {
  var waiting = four_far_apart()
  expect waiting.next_due() == second(50) and waiting.release_due(second(49)) is none
  for name in "QPS".bytes { expect waiting.release_due(second(100))?.id == u64(name) }
  expect waiting.release_due(second(100)) is none and waiting.next_due() == second(300)
}

test "canceling the order that's due first moves the next due time" {
  var waiting = four_far_apart()
  expect waiting.cancel('Q') is not none
  expect release_all(edit waiting) == "P 100, S 100, R 300"
}

test "shutting down takes the longest wait, whatever is due" {
  var waiting = four_far_apart()
  for name in "PQRS".bytes { expect waiting.release_oldest()?.id == u64(name) }
  expect waiting.release_oldest() is none
}

test "orders with no times aren't stuck behind one that's cooking" {
  var waiting = new_table()
  for n, name in "PQR".bytes {
    expect add(edit waiting, trip(name, 0, 1000, y: i32(5000 * (n + 1))), 10 + n) == "held"
  }

  expect add(edit waiting, ready(a, 900), each(0, 10, 11)) == "held"
  expect release_all(edit waiting) == "P 110, Q 111, R 112, A 900"
}

const longest = Duration.from_ms(Int.max_value())

// P, Q and R are added at 0, 10 and 20.
fn far_apart(names: Str) -> Table {
  var waiting = new_table()
  for n, name in names.bytes {
    expect add(edit waiting, trip(name, 0, 1000, y: i32(5000 * n)), 10 * n) == "held"
  }

  waiting
}

test "an order that's put off is due later by that length" {
  var waiting = holding(a)
  expect waiting.put_off('A', 0s) == second(100)
  expect waiting.put_off('A', 50s) == second(150) and waiting.next_due() == second(150)
  expect waiting.release_due(second(149)) is none
  expect waiting.release_due(second(150)) == a
}

test "the lengths add up, and the order can pair until its new due time" {
  var waiting = holding(a)
  expect waiting.put_off('A', 30s) == second(130)
  expect waiting.put_off('A', 20s) == second(150)
  (at, answer) = each((149, "saves 900: +A 149, +B 259, -A 1169, -B 1279"), (150, "held"))
  expect add(edit waiting, b, at) == answer
}

test "an order that's put off can pair in a full table, when it would have been due" {
  var waiting = new_table(capacity: 1)
  expect add(edit waiting, a, 0) == "held"
  expect waiting.put_off('A', 1s) == second(101)
  expect add(edit waiting, b, 100) == "saves 900: +A 100, +B 210, -A 1120, -B 1230"
}

test "releasing goes by the new due time, with ties to the longest wait" {
  (length, released) = each((20s, "QPR"), (21s, "QR"))
  var waiting = far_apart("PQR")
  expect waiting.put_off('P', length) == second(100) + length
  expect waiting.next_due() == second(110)
  for name in released.bytes { expect waiting.release_due(second(120))?.id == u64(name) }
  expect waiting.release_due(second(120)) is none
}

test "an order that's put off keeps its place for shutting down" {
  var waiting = far_apart("PQR")
  expect waiting.put_off('P', each(20s, 21s)) is not none
  for name in "PQR".bytes { expect waiting.release_oldest()?.id == u64(name) }
}

test "an overdue order that's put off can pair again, and wins a tie, but looks for no partner" {
  var waiting = holding(a)
  expect add(edit waiting, b, 120) == "held"
  expect waiting.put_off('A', 50s) == second(150)
  expect waiting.get('A') == a and waiting.get('B') == b
  expect add(edit waiting, c, 130) == "saves 800: +A 130, +C 240, -C 1050, -A 1160"
}

test "an order that's cooking is put off from its ready time, and comes back unchanged" {
  order = promised(ready(a, 300), 2000)
  var waiting = holding(order)
  expect waiting.put_off('A', 60s) == second(360)
  expect waiting.release_due(second(360)) == order
}

test "the extra time is forgotten once the order has left" {
  var waiting = holding(a)
  expect waiting.put_off('A', 500s) == second(600)
  expect waiting.cancel('A') == a
  expect waiting.put_off('A', 500s) is none and waiting.next_due() is none
  expect add(edit waiting, a, 10) == "held" and waiting.next_due() == second(110)
}

test "putting off ends at the clock's last time" {
  var waiting = far_apart("PQ")
  for _ in 0..2 { expect waiting.put_off('P', longest) == last_time }
  expect waiting.next_due() == second(110)
}

// A's last start is 990.
test "putting off stops at the last start, so it can't make an order late" {
  (length, due) = each((889s, 989), (890s, 990), (891s, 990), (longest, 990))
  var waiting = holding(promised(a, 2000))
  expect waiting.put_off('A', length) == second(due)
  expect waiting.put_off('A', 1s) == second(990)
  expect release_all(edit waiting) == "A 990"
}

test "an order that's due at its last start stays due then" {
  var waiting = holding(promised(a, 1040))
  expect waiting.put_off('A', 50s) == second(30)
  expect release_all(edit waiting) == "A 30"
}

test "putting off an order that was due early moves only that one" {
  var waiting = far_apart("PQR")
  expect waiting.put_off('P', 100s) == second(200)
  (length, released) = each((50s, "R 120, Q 160, P 200"), (100s, "R 120, P 200, Q 210"))
  expect waiting.put_off('Q', length) == second(110) + length
  expect release_all(edit waiting) == released
}

test "a negative length counts as zero, and undoes no earlier putting off" {
  var waiting = holding(a)
  expect waiting.put_off('A', -10s) == second(100)
  expect waiting.put_off('A', 30s) == second(130)
  expect waiting.put_off('A', -10s) == second(130)
  expect waiting.put_off('A', first_time - last_time) == second(130)
  expect waiting.release_due(second(129)) is none
  expect waiting.release_due(second(130)) == a
  expect waiting.put_off('A', -10s) is none
}

test "a negative length doesn't move an order from its last start" {
  var waiting = holding(promised(a, 1060))
  for length in [60s, -60s, 60s] { expect waiting.put_off('A', length) == second(50) }
}
