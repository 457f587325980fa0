// Makes the same calls on the real table and the plain one. Apart from comparing them, it keeps a
// ledger of the orders that are inside, and measures each route that comes out.

import pairing { Order, Pairing, Point, Settings, Table }
import random
import ./plain { Answer, PlainTable, Route }

type Trial {
  real: Table,
  model: PlainTable,
  inside: Map<u64, Order> = Map(),
  now: MonotonicTime = MonotonicTime.distant_past() + 1000h,
  pairs: Int = 0,
}

fn Trial.new(settings: Settings) -> Trial {
  Trial { real: Table.new(settings), model: PlainTable { settings } }
}

// An order can only leave if it's inside, and has to come out as it went in.
fn Trial.leave(edit self, order: Order?) {
  if order is some(leaving) { expect @inside.swap_remove(leaving.id) == leaving }
}

fn Trial.leave_together(edit self, pair: Pairing) {
  stops = pair.stops()
  expect plain.length(stops) < plain.direct(pair.first) + plain.direct(pair.second)
  for at, order in [pair.first, pair.second] {
    expect plain.keeps_limit(stops, order)
    if order.ready is some(ready) { expect ready <= pair.times()[at] }
    for n, stop in stops {
      if stop.id == order.id and order.promised is some(promised) {
        expect pair.times()[n] <= promised
      }
    }

    @leave(order)
  }

  @pairs += 1
}

fn Trial.add(edit self, order: Order) {
  expect @real.last_start(order) == @model.last_start(order)
  expected = @model.add(order, @now)
  outcome = @real.add(order, @now) catch e {
    expect expected == :refused and e.id == order.id
    return
  }

  expect not @inside.has(order.id)
  @inside[order.id] = order
  match outcome {
    :paired(pair) => {
      (stops, times) = (copy pair.stops()[..], copy pair.times()[..])
      expect expected == :paired(Route { stops, times, saving: pair.saving })
      @leave_together(pair)
    }
    :held => expect expected == :held
    :alone => {
      expect expected == :alone
      @leave(order)
    }
  }
}

type Call =
  | add(Order)
  | cancel(u64)
  | put_off(u64, Duration)
  | release_due
  | release_oldest
  | wait(Duration)

fn Trial.make(edit self, call: Call) {
  match call {
    :add(order) => @add(order)
    :cancel(id) => {
      expect @real.get(id) == @inside.get(id)
      @both_release(@real.cancel(id), @model.cancel(id))
    }
    :put_off(id, length) => {
      expect @real.put_off(id, length) == @model.put_off(id, length)
      expect @real.get(id) == @inside.get(id)
    }
    :release_due => {
      (due, released) = (@real.next_due(), @real.release_due(@now))
      if released is some(order) {
        expect due is some(at) and @model.is_on_time_alone(order, at)
      }

      @both_release(released, @model.release_due(@now))
    }
    :release_oldest => @both_release(@real.release_oldest(), @model.release_oldest())
    :wait(time) => @now += time
  }

  expect @real.size() == @inside.size
  expect @real.next_due() == @model.next_due()
}

fn Trial.both_release(edit self, actual: Order?, expected: Order?) {
  expect actual == expected
  @leave(actual)
}

// Puts off one of the orders that are inside, since an id that's drawn blindly seldom is.
fn Trial.put_off_any(edit self, edit rng: random.Rng, length: Duration) {
  if rng.choice(@inside.keys()) is some(id) { @make(:put_off(id, length)) }
}

// Once every order is due, none may be left behind.
fn Trial.finish(edit self) {
  @now = MonotonicTime.distant_future()
  for _ in 0..=@inside.size { @make(:release_due) }
  expect @inside.is_empty()
}

// In a world this small, steps often share an id, a time or a place.
type Few = Int where 0 <= it <= 5

type Step =
  | add(Few, [Few; 4], Few)
  | cancel(Few)
  // A few whole seconds make due times tie, which a length that's drawn freely almost never does.
  | put_off_briefly(Few, Few)
  // A free one may be negative, or reach the clock's last time.
  | put_off_freely(Few, Duration)
  | release_due
  | release_oldest
  | wait(Few)

test "any steps in a small world" (capacity: Few, radius: Few, hold: Few, steps: List<Step>) {
  var trial = Trial.new(Settings { capacity: capacity + 1, radius: u32(radius), hold: hold * 1s })
  for step in steps {
    trial.make(match step {
      :add(id, place, limit) => :add(Order {
        id: u64(id),
        pickup: Point { x: i32(place[0] - 2), y: i32(place[1] - 2) },
        dropoff: Point { x: i32(place[2] + 2), y: i32(place[3] - 2) },
        max_detour: u32(limit),
      })
      :cancel(id) => :cancel(u64(id))
      :put_off_briefly(id, seconds) => :put_off(u64(id), seconds * 1s)
      :put_off_freely(id, length) => :put_off(u64(id), length)
      :release_due => :release_due
      :release_oldest => :release_oldest
      :wait(seconds) => :wait((seconds - 2) * 1s)  // Time may also go back.
    })
  }

  trial.finish()
}

test "any orders and any radius" (radius: u32, orders: List<Order>) {
  var trial = Trial.new(Settings { capacity: 16, radius, hold: 1s })
  for order in orders { trial.make(:add(order)) }
  trial.finish()
}

// Generated steps are few, so a long day of calls fills a larger table, where orders compete for
// partners.
data Day {
  // On both axes, the pickups are within `spread` of `from`, and the drop-offs of `to`.
  from: Int,
  to: Int,
  spread: Int,
  most_detour: Int,
  // Of 100 calls, this many add and this many release what's due. Another 10 cancel, one releases
  // the oldest order, and the rest wait.
  adds: Int,
  releases: Int,
  // The chance that an order has a ready time, and also that it has a promise.
  timed_percent: Int = 0,
  // The chance that an order is put off after a call.
  put_off_percent: Int = 0,
}

fn Day.order(self, edit rng: random.Rng, id: u64, now: MonotonicTime) -> Order {
  Order {
    id,
    pickup: near(edit rng, @from, @spread),
    dropoff: near(edit rng, @to, @spread),
    max_detour: u32(rng.below(@most_detour + 1)),
    ready: maybe(edit rng, @timed_percent, now - 10s, 70),
    promised: maybe(edit rng, @timed_percent, now + 10s, 100),
  }
}

fn Day.call(self, edit rng: random.Rng, now: MonotonicTime) -> Call {
  id = u64(rng.below(400))
  roll = rng.below(100)
  if roll < @adds { return :add(@order(edit rng, id, now)) }
  if roll < @adds + 10 { return :cancel(id) }
  if roll < @adds + 10 + @releases { return :release_due }
  if roll == @adds + 10 + @releases { :release_oldest } else { :wait(rng.between(-2, 6) * 1s) }
}

fn Trial.run(edit self, day: Day, seed: Int) {
  var rng = random.new(seed)
  for _ in 0..1500 {
    @make(day.call(edit rng, @now))
    if day.put_off_percent > 0 and rng.below(100) < day.put_off_percent {
      @put_off_any(edit rng, rng.between(-15, 59) * 1s)
    }
  }
}

// It's run at the middle of the map and in two of its corners.
test "a long, crowded day" {
  (radius, spread, capacity) =
    each((0, 1, 20), (3, 4, 100), (8, 6, 30), (8, 20, 100), (50, 20, 100))
  center = each(0, Int(i32.min_value()) + 50, Int(i32.max_value()) - 50)
  day = Day {
    from: center - 3,
    to: center + 3,
    spread,
    most_detour: spread,
    adds: 65,
    releases: 15,
  }

  var trial = Trial.new(Settings { capacity, radius: u32(radius), hold: 60s })
  trial.run(day, seed: center + spread)
  expect trial.pairs >= 10
  trial.finish()
}

// Times are whole seconds, so many tie or fall just on a promise. Some orders have neither time.
// On half of the days, orders are put off too.
test "a long, crowded day with times" {
  (pace, stop_time, capacity) = each((1s, 2s, 100), (1s, 0s, 12), (0s, 3s, 100), (0s, 0s, 40))
  (timed_percent, put_off_percent) = each((5, 0), (50, 0), (100, 0), (0, 30), (5, 1), (50, 30))
  day = Day { from: -6, to: 6, spread: 8, most_detour: 11, adds: 55, releases: 20 }
  var trial = Trial.new(Settings { capacity, radius: 8, hold: 40s, pace, stop_time })
  trial.run(Day { ..day, timed_percent, put_off_percent }, seed: capacity + timed_percent)
  expect trial.pairs >= 50
  trial.finish()
}

// Orders that are bunched as real ones are. The widest radius puts them all in a few pairs of
// cells.
test "a rush from a few kitchens" {
  (radius, most_detour) = each((500, 1000), (1500, 1000), (20_000, 0))
  var trial = Trial.new(Settings { capacity: 300, radius: u32(radius), hold: 3m })
  var rng = random.new(radius)
  kitchens = List.filled_by(12, n => near(edit rng, n % 3 * 2000, 300))
  for id in 0..1200 {
    trial.make(:wait(rng.below(500) * 1ms))
    while trial.real.next_due() is some(due) and due <= trial.now { trial.make(:release_due) }
    trial.make(:add(Order {
      id: u64(id),
      pickup: kitchens[rng.below(1 + rng.below(kitchens.size))],
      dropoff: near(edit rng, 2000, 5000),
      max_detour: u32(rng.between(most_detour * 3 / 10, most_detour)),
    }))

    if id % 20 == 19 { trial.make(:cancel(u64(id - 10))) }
  }

  expect trial.pairs >= 100
  trial.finish()
}

// The times are at or near the ends and the middle of the clock's range, and so are rides that
// start from them. Orders are put off by lengths like those, of either sign.
test "times and rides that fill the clock's range" {
  (first, range) = (MonotonicTime.distant_past(), (1 << 60) * 1us)
  spans = [0s, 1us, range / 8, range / 2, range]
  times = [0s, 1us, range / 2, range - 1us, range].map(span => first + span)
  (pace, stop_time) = (spans[each(0..5)], spans[each(0..5)])
  puts_off = each(false, true)
  var trial = Trial.new(Settings { capacity: 8, radius: 3, hold: range / 2, pace, stop_time })
  var rng = random.new(pace.micros() + stop_time.micros() / 3)
  for id in 0..200 {
    trial.now = times[rng.below(times.size)]
    trial.make(:add(Order {
      id: u64(id),
      pickup: near(edit rng, 0, 1),
      dropoff: near(edit rng, 1, 1),
      max_detour: 4,
      ready: times.get(rng.below(8)),
      promised: times.get(rng.below(8)),
    }))

    if puts_off {
      for sign in [1, -1] {
        trial.put_off_any(edit rng, spans[rng.below(spans.size)] * sign)
      }
    }

    if id % 2 == 0 { trial.make(:release_due) }
  }

  trial.finish()
}

// Each wave piles up orders that overflow their bucket, and cancels some to free those blocks. Then
// it spreads out enough orders to double the cell index. At the end, each one's twin comes for it.
test "piles come and go while the table grows" (seed: u8) {
  var trial = Trial.new(Settings { capacity: 500, radius: 1000, hold: 1h })
  var rng = random.new(seed), id = u64(0)
  for wave, peak in [120, 230, 460] {
    pile = 32 + rng.below(30)
    for n in 0..pile {
      trial.make(:add(short_trip(id, n, -5000 * (wave + 1))))
      id += 1
    }

    for back in 1..=pile {
      if rng.below(4) > 0 { trial.make(:cancel(id - u64(back))) }
    }

    while trial.real.size() < peak {
      trial.make(:add(short_trip(id, rng.below(1_000_000), 3000 * Int(id))))
      id += 1
    }
  }

  for order in trial.inside.values() { trial.make(:add(Order { ..order, id: id + order.id })) }
  expect trial.inside.is_empty()
}

// Such an order can only pair with its twin.
fn short_trip(id: u64, x: Int, y: Int) -> Order {
  pickup = Point { x: i32(x), y: i32(y) }
  Order { id, pickup, dropoff: Point { ..pickup, x: pickup.x + 1 }, max_detour: 0 }
}

fn maybe(edit rng: random.Rng, percent: Int, from: MonotonicTime, seconds: Int) -> MonotonicTime? {
  if rng.below(100) < percent { from + rng.below(seconds) * 1s } else { none }
}

fn near(edit rng: random.Rng, center: Int, spread: Int) -> Point {
  Point {
    x: i32(center + rng.between(-spread, spread)),
    y: i32(center + rng.between(-spread, spread)),
  }
}
