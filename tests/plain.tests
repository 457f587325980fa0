// A slow, plain table to check the real one against. It's written from the package's rules, and
// uses only the package's data types. It scans every order, and walks every stop sequence. It
// counts time in microseconds from the clock's first, in numbers too wide to overflow.

import pairing { Order, Point, Settings, Stop }

pub data Route { stops: List<Stop>, times: List<MonotonicTime>, saving: Int }
pub type Answer = paired(Route) | held | alone | refused

// `moved_to` is when it's due, if it has been put off.
pub data Waiting { order: Order, since: MonotonicTime, moved_to: MonotonicTime? = none }

// The orders are in the order they were added.
pub data PlainTable { settings: Settings, waiting: List<Waiting> = [] }

// Orders 0 and 1 each appear twice, first for the pickup. Earlier rows win ties.
const sequences = [
  [0, 1, 0, 1],
  [0, 1, 1, 0],
  [1, 0, 1, 0],
  [1, 0, 0, 1],
  [0, 0, 1, 1],
  [1, 1, 0, 0],
]

fn gap(a: Point, b: Point) -> Int { (Int(a.x) - Int(b.x)).abs() + (Int(a.y) - Int(b.y)).abs() }

pub fn direct(order: Order) -> Int { gap(order.pickup, order.dropoff) }

pub fn length(stops: [Stop]) -> Int {
  var total = 0
  for at in 1..stops.size { total += gap(stops[at - 1].at, stops[at].at) }
  total
}

pub fn keeps_limit(stops: [Stop], order: Order) -> Bool {
  on = stops.find(Stop { action: :pick_up, id: order.id, at: order.pickup }) else return false
  off = stops.find(Stop { action: :drop_off, id: order.id, at: order.dropoff }) else return false
  on < off and length(stops[on..off + 1]) - direct(order) <= order.max_detour
}

fn micros(time: MonotonicTime) -> i128 { (time - MonotonicTime.distant_past()).micros() }

fn reported(time: i128) -> MonotonicTime {
  MonotonicTime.distant_past() + Int(time.clamp(0, micros(MonotonicTime.distant_future()))) * 1us
}

fn PlainTable.ride(self, stops: Int, distance: Int) -> i128 {
  i128(stops) * @settings.stop_time.micros() + i128(distance) * @settings.pace.micros()
}

fn PlainTable.timetable(self, stops: [Stop], pair: [Waiting; 2]) -> List<i128> {
  offsets = List.filled_by(4, at => @ride(at, length(stops[..at + 1])))
  var start = micros(max(pair[0].since, pair[1].since))
  for at, stop in stops {
    for Waiting { order, .. } in pair {
      if stop.action is :pick_up and stop.id == order.id and order.ready is some(ready) {
        start = max(start, micros(ready) - offsets[at])
      }
    }
  }

  offsets.map(offset => start + offset)
}

fn is_on_time(stops: [Stop], times: [i128], order: Order) -> Bool {
  promised = order.promised else return true
  off = stops.find(Stop { action: :drop_off, id: order.id, at: order.dropoff }) else return false
  times[off] <= micros(promised)
}

fn PlainTable.best_route(self, pair: [Waiting; 2]) -> Route? {
  orders = [pair[0].order, pair[1].order]
  var best: Route? = none
  for sequence in sequences {
    stops = List.filled_by(4, step => {
      order = orders[sequence[step]]
      if sequence[..step].has(sequence[step]) {
        Stop { action: :drop_off, id: order.id, at: order.dropoff }
      } else {
        Stop { action: :pick_up, id: order.id, at: order.pickup }
      }
    })

    saving = orders.sum(order => direct(order)) - length(stops)
    times = @timetable(stops, pair)
    is_allowed = orders.all(order => keeps_limit(stops, order) and is_on_time(stops, times, order))
    if saving > (best?.saving else 0) and is_allowed {
      best = Route { stops, times: times.map(time => reported(time)), saving }
    }
  }

  best
}

fn PlainTable.exact_last_start(self, order: Order) -> i128? {
  micros(try order.promised) - @ride(1, direct(order))
}

pub fn PlainTable.last_start(self, order: Order) -> MonotonicTime? {
  reported(try @exact_last_start(order))
}

fn PlainTable.due(self, entry: Waiting) -> MonotonicTime {
  if entry.moved_to is some(time) { return time }
  var due = entry.since + @settings.hold
  if entry.order.ready is some(ready) and ready > due { due = ready }
  if @last_start(entry.order) is some(last_start) and last_start < due { due = last_start }
  due
}

// Whether an order would be on time alone, if it left at this time or as soon after as it's ready.
pub fn PlainTable.is_on_time_alone(self, order: Order, now: MonotonicTime) -> Bool {
  promised = order.promised else return true
  micros(max(now, order.ready else now)) + @ride(1, direct(order)) <= micros(promised)
}

pub fn PlainTable.add(edit self, order: Order, now: MonotonicTime) -> Answer {
  if @waiting.any(other => other.order.id == order.id) { return :refused }

  var offers = List<(Int, Route)>()
  for at, other in @waiting {
    if now >= @due(other) { continue }
    if gap(order.pickup, other.order.pickup) > @settings.radius { continue }
    if gap(order.dropoff, other.order.dropoff) > @settings.radius { continue }
    if @best_route([other, Waiting { order, since: now }]) is some(route) {
      offers.push((at, route))
    }
  }

  offers.sort_by(((at, route)) => (-route.saving, @waiting[at].since, at))
  if offers.first() is some((at, route)) {
    _ = @waiting.remove(at)
    return :paired(route)
  }

  if @exact_last_start(order) is some(last_start) {
    if last_start <= micros(now) { return :alone }
    if order.ready is some(ready) and last_start < micros(ready) { return :alone }
  }

  if @waiting.size == @settings.capacity { return :alone }
  @waiting.push(Waiting { order, since: now })
  :held
}

pub fn PlainTable.cancel(edit self, id: u64) -> Order? {
  @waiting.remove(try @waiting.find_where(other => other.order.id == id)).order
}

pub fn PlainTable.put_off(edit self, id: u64, length: Duration) -> MonotonicTime? {
  at = try @waiting.find_where(other => other.order.id == id)
  var due = micros(@due(@waiting[at]))
  if length > 0s { due += length.micros() }
  if @exact_last_start(@waiting[at].order) is some(last_start) { due = min(due, last_start) }
  @waiting[at].moved_to = reported(due)
  reported(due)
}

pub fn PlainTable.next_due(self) -> MonotonicTime? { @waiting.map(other => @due(other)).min() }

pub fn PlainTable.release_due(edit self, now: MonotonicTime) -> Order? {
  at = try @waiting.find_min_by(other => (@due(other), other.since))
  if now >= @due(@waiting[at]) { @waiting.remove(at).order } else { none }
}

pub fn PlainTable.release_oldest(edit self) -> Order? {
  @waiting.remove(try @waiting.find_min_by(other => other.since)).order
}
