// How long a ride takes, when it can start, whether it's on time, and how long an order can wait.
//
// A ride can take far longer than a Duration holds. So times are worked out as microseconds from
// `clock_zero`, in an i128, and are only fitted to the clock's range when they're reported.

must not panic

import ./routes { Order, Point, blocks, distance }

// The middle of the clock's range, whose bits are all zero.
pub const clock_zero =
  MonotonicTime.distant_past() + (MonotonicTime.distant_future() - MonotonicTime.distant_past()) / 2

// A length of time. pairing.stet says why its Hold is defined apart from this.
pub type Span = Duration where it >= 0s

pub data Rider { pace: Span, stop_time: Span }

// Who rides a route, and the later of the times that its two orders were added with.
pub data Timing { rider: Rider, not_before: MonotonicTime }

pub inline fn to_micros(time: MonotonicTime) -> i128 {
  claim result == exact(time)

  (time - clock_zero).micros()
}

pub inline fn nearest_time(micros: i128) -> MonotonicTime {
  claim reports(result, micros)

  (first, last) = (MonotonicTime.distant_past(), MonotonicTime.distant_future())
  clock_zero + Int(micros.clamp(to_micros(first), to_micros(last))) * 1us
}

// The time from reaching one stop to reaching the next.
pub inline fn Rider.leg(self, from: Point, to: Point) -> i128 {
  claim result == @exact_leg(from, to) and 0 <= result < 1 << 94

  @stop_time.micros() + i128(distance(from, to)) * @pace.micros()
}

// When the rider reaches the first pickup. It's late enough that nobody has to wait at the second.
pub inline fn Timing.start(self, first: Order, second: Order) -> MonotonicTime {
  claim exact(result) == @exact_start(first, second)

  start = max(@not_before, first.ready else @not_before)
  ready = second.ready else return start
  max(start, nearest_time(to_micros(ready) - @rider.leg(first.pickup, second.pickup)))
}

pub inline fn is_on_time(order: Order, dropped_off: i128) -> Bool {
  claim result == keeps_promise(order, dropped_off)

  dropped_off <= to_micros(order.promised else return true)
}

// The latest that an order can be picked up alone, and still be on time.
pub inline fn Rider.last_start(self, order: Order) -> MonotonicTime? {
  claim (result is none) == (order.promised is none)
  claim if result is some(time) and order.promised is some(promised) {
    reports(time, exact(promised) - @exact_leg(order.pickup, order.dropoff))
  }

  nearest_time(to_micros(try order.promised) - @leg(order.pickup, order.dropoff))
}

pub inline fn Rider.can_wait(self, order: Order, now: MonotonicTime) -> Bool {
  claim result == @has_time_to_wait(order, now)

  last_start = @last_start(order) else return true
  last_start > now and last_start >= (order.ready else now)
}

// When a waiting order has to go alone, if it's been put off by `extra`.
pub inline fn Rider.due(self, order: Order, hold_end: MonotonicTime, extra: Span) -> MonotonicTime {
  claim result == @due_time(order, hold_end, extra)

  wait_end = max(hold_end, order.ready else hold_end) + extra
  min(wait_end, @last_start(order) else wait_end)
}

// The claims count time in microseconds, with no limit.

pub spec fn exact(time: MonotonicTime) -> Int { (time - clock_zero).micros() }

// Whether this is the exact time, or else the nearer end of the clock's range.
pub spec fn reports(time: MonotonicTime, micros: Int) -> Bool {
  (first, last) = (exact(MonotonicTime.distant_past()), exact(MonotonicTime.distant_future()))
  exact(time) == max(first, min(micros, last))
}

pub spec fn Rider.exact_leg(self, from: Point, to: Point) -> Int {
  claim result >= 0

  @stop_time.micros() + blocks(from, to) * @pace.micros()
}

pub spec fn is_ready_by(order: Order, micros: Int) -> Bool {
  if order.ready is some(ready) { exact(ready) <= micros } else { true }
}

pub spec fn keeps_promise(order: Order, dropped_off: Int) -> Bool {
  if order.promised is some(promised) { dropped_off <= exact(promised) } else { true }
}

// Whether an order would be on time if it went alone, at this time or as soon after as it's ready.
pub spec fn Rider.is_on_time_alone(self, order: Order, micros: Int) -> Bool {
  start = if order.ready is some(ready) { max(micros, exact(ready)) } else { micros }
  keeps_promise(order, start + @exact_leg(order.pickup, order.dropoff))
}

// Whether it would still be on time a moment from now.
pub spec fn Rider.has_time_to_wait(self, order: Order, now: MonotonicTime) -> Bool {
  @is_on_time_alone(order, exact(now) + 1)
}

pub spec fn Rider.due_time(
  self,
  order: Order,
  hold_end: MonotonicTime,
  extra: Span,
) -> MonotonicTime {
  opaque

  claim if order.ready is none and order.promised is none { result == hold_end + extra }

  wait_end = (if order.ready is some(ready) { max(hold_end, ready) } else { hold_end }) + extra
  promised = order.promised else return wait_end

  // Subtracting the longest Duration from any time gives the clock's first.
  min(wait_end, promised - min(@exact_leg(order.pickup, order.dropoff), 1 << 60) * 1us)
}

// Whether a route may start at this time.
pub spec fn Timing.allows(self, first: Order, second: Order, start: Int) -> Bool {
  exact(@not_before) <= start
    and is_ready_by(first, start)
    and is_ready_by(second, start + @rider.exact_leg(first.pickup, second.pickup))
}

pub spec fn Timing.exact_start(self, first: Order, second: Order) -> Int {
  claim @allows(first, second, result) and not @allows(first, second, result - 1)

  max(
    exact(@not_before),
    max(
      exact(first.ready else @not_before),
      exact(second.ready else @not_before) - @rider.exact_leg(first.pickup, second.pickup),
    ),
  )
}
