// These tests start at the clock's very first time.
fn clock_at(seconds: Int) -> MonotonicTime { MonotonicTime.distant_past() + seconds * 1s }

fn small_table(capacity: Capacity = 8, hold: Hold = 60s) -> Table {
  Table.new(Settings { capacity, radius: 10, hold })
}

// An order that goes along the street at `y`.
fn trip(id: u64, from: i32, to: i32, y: i32 = 0, max_detour: u32 = 0) -> Order {
  Order { id, pickup: Point { x: from, y }, dropoff: Point { x: to, y }, max_detour }
}

fn Table.hold(edit self, order: Order, at: Int = 0) { expect @add(order, clock_at(at)) == :held }

// Adds an order, and returns the id of its partner.
fn Table.partner(edit self, order: Order, at: Int = 0) -> u64? {
  :paired(pairing) = @add(order, clock_at(at)) else return none
  if pairing.first == order { pairing.second.id } else { pairing.first.id }
}

test "two orders that go the same way leave together" {
  var waiting = small_table()
  waiting.hold(trip(1, 0, 100))
  :paired(pairing) = waiting.add(trip(2, 5, 105), clock_at(1)) else panic("they should pair")
  expect pairing.first == trip(1, 0, 100) and pairing.second == trip(2, 5, 105)
  expect pairing.saving == 95
  expect waiting.size() == 0 and waiting.release_oldest() is none
  waiting.hold(trip(3, 0, 100))
}

test "both ends have to be within the radius" {
  var waiting = small_table()
  waiting.hold(trip(1, 0, 100))
  waiting.hold(trip(2, 11, 100))
  waiting.hold(trip(3, 0, 111))
  expect waiting.partner(trip(4, -10, 90)) == 1
}

test "the largest saving wins, over a longer wait and a nearer pickup" {
  var waiting = small_table()
  waiting.hold(trip(1, 3, 100))
  waiting.hold(trip(2, -9, 100), at: 1)
  expect waiting.partner(trip(3, 0, 100), at: 2) == 2
}

test "a partner that would break a detour limit is passed over" {
  var waiting = small_table()
  waiting.hold(trip(1, 0, 100, y: 1))
  waiting.hold(trip(2, 9, 91))
  expect waiting.partner(trip(3, 0, 100)) == 2
}

test "a tie goes to the longest wait, and then to the order that was added first" {
  side = each(i32(-6), 6)
  (first_at, second_at, winner) = each((1, 2, u64(1)), (2, 1, u64(2)), (1, 1, u64(1)))
  var waiting = small_table()
  waiting.hold(trip(1, 0, 100, y: side), at: first_at)
  waiting.hold(trip(2, 0, 100, y: -side), at: second_at)
  expect waiting.partner(trip(3, 0, 100, max_detour: 12), at: 3) == winner
}

test "a tie in time is settled afresh, in slots that earlier ties have used" {
  var waiting = small_table()
  for id in 1..=3 { waiting.hold(trip(u64(id), 0, 100, y: i32(100 * id))) }
  for id in each([u64(1), 2, 3], [u64(3), 2, 1]) { expect waiting.cancel(id) is not none }

  side = each(i32(-6), 6)
  waiting.hold(trip(4, 0, 100, y: side), at: 1)
  waiting.hold(trip(5, 0, 100, y: 900), at: 2)
  waiting.hold(trip(6, 0, 100, y: -side), at: 1)
  expect waiting.partner(trip(7, 0, 100, max_detour: 12), at: 3) == 4
}

test "an order is released once, when its hold is over" {
  var waiting = small_table()
  expect waiting.next_due() is none
  waiting.hold(trip(1, 0, 100), at: 5)
  expect waiting.next_due() == clock_at(65)
  expect waiting.release_due(clock_at(65) - 1us) is none
  expect waiting.release_due(clock_at(65)) == trip(1, 0, 100)
  expect waiting.release_due(clock_at(65)) is none and waiting.next_due() is none
}

test "an order that's due doesn't pair, even before it's released" {
  var waiting = small_table()
  waiting.hold(trip(1, 0, 100))
  waiting.hold(trip(2, 0, 100), at: 60)
  expect waiting.partner(trip(3, 0, 100), at: 119) == 2
  expect waiting.release_due(clock_at(119))?.id == 1
}

test "an order with a time far in the future doesn't hold up the others" {
  var waiting = small_table()
  waiting.hold(trip(1, 0, 100), at: 1_000_000_000)
  waiting.hold(trip(2, 100, 0), at: 7)
  waiting.hold(trip(3, 0, 500), at: 5)
  expect waiting.release_due(clock_at(67))?.id == 3
  expect waiting.release_due(clock_at(67))?.id == 2
  expect waiting.release_due(clock_at(67)) is none
  expect waiting.release_oldest()?.id == 1
}

test "a hold may be nothing, or longer than the clock can count" {
  var hasty = small_table(hold: 0s), patient = small_table(hold: Duration.from_ms(Int.max_value()))
  hasty.hold(trip(1, 0, 100))
  expect hasty.release_due(clock_at(0))?.id == 1

  patient.hold(trip(1, 0, 100), at: 9)
  expect patient.release_due(MonotonicTime.distant_future() - 1us) is none
  expect patient.next_due() == MonotonicTime.distant_future()
  expect patient.release_due(MonotonicTime.distant_future())?.id == 1
}

test "a full table still pairs, and sends any other order alone" {
  var waiting = small_table(capacity: 1)
  waiting.hold(trip(1, 0, 100))
  expect waiting.add(trip(2, 100, 0), clock_at(0)) == :alone
  expect waiting.partner(trip(3, 0, 100)) == 1
  waiting.hold(trip(4, 100, 0))
}

test "orders that go nowhere are held like any other, but no search visits them" {
  var waiting = small_table(), visits = 0
  waiting.hold(trip(1, 0, 5))
  waiting.hold(trip(2, 0, 0))
  waiting.hold(trip(3, 0, 0))
  origin = Point { x: 0, y: 0 }
  _ = waiting.cells.each_near(origin, origin, slot => {
    visits += Int(waiting.queue.order(slot).id != 1)
  })

  expect visits == 0
  expect waiting.cancel(2) == trip(2, 0, 0)
  expect waiting.partner(trip(4, 0, 5)) == 1
  expect waiting.release_due(clock_at(60)) == trip(3, 0, 0)
}

// The orders on the first street are too short to pair, and pile up in one bucket's overflow.
test "every order can still be paired or canceled after the index has grown" {
  capacity = each(112, 113, 800)
  var waiting = Table.new(Settings { capacity, radius: 1000, hold: 60s })
  orders = List.filled_by(capacity, n => match n % 4 {
    0 => trip(u64(n), i32(n), i32(n + 1))
    1 => trip(u64(n), 7, 7)
    else => trip(u64(n), 0, 100, y: i32(n * 300))
  })

  for order in orders { waiting.hold(order) }
  for order in orders {
    if order.goes_nowhere() {
      expect waiting.cancel(order.id) == order
    } else {
      expect waiting.partner(Order { ..order, id: 9999 }) == order.id
    }
  }

  expect waiting.size() == 0
}

test "a canceled order is neither paired nor released" {
  var waiting = small_table()
  waiting.hold(trip(1, 0, 100))
  expect waiting.cancel(1) == trip(1, 0, 100)
  expect waiting.cancel(1) is none and waiting.get(1) is none
  waiting.hold(trip(2, 0, 100))
  expect waiting.release_oldest()?.id == 2 and waiting.release_oldest() is none
}

test "canceling too late doesn't touch the order that took the slot" {
  var waiting = small_table(capacity: 1)
  waiting.hold(trip(1, 0, 100))
  expect waiting.partner(trip(2, 0, 100)) == 1
  waiting.hold(trip(3, 0, 100))
  expect waiting.cancel(1) is none and waiting.cancel(2) is none
  expect waiting.get(3) == trip(3, 0, 100)
}

test "an id is refused while its order waits, and is free once it has left" {
  var waiting = small_table()
  id = each(0, u64.max_value())
  waiting.hold(trip(id, 0, 100))
  expect waiting.add(trip(id, 1, 100), clock_at(1)) fails AlreadyWaiting { .. }
  expect waiting.size() == 1 and waiting.release_due(clock_at(60)) == trip(id, 0, 100)
  waiting.hold(trip(id, 1, 100), at: 60)
}

test "an order comes back with the times that it was given" {
  order = Order {
    ..trip(1, 0, 100),
    ready: each(none, some(clock_at(0)), some(clock_at(30))),
    promised: each(none, some(clock_at(500)), some(MonotonicTime.distant_future())),
  }

  var waiting = small_table(capacity: 1)
  waiting.hold(order)
  expect waiting.get(1) == order and waiting.cancel(1) == order
  waiting.hold(order)
  expect waiting.release_due(clock_at(60)) == order
  waiting.hold(order)
  expect waiting.add(trip(2, 0, 100), clock_at(0)) is :paired(pair) and pair.first == order

  // The slot's next order doesn't inherit them.
  waiting.hold(trip(3, 0, 100))
  expect waiting.release_oldest() == trip(3, 0, 100)
}

expect "{AlreadyWaiting { id: 7 }}" == "order 7 is already waiting"
