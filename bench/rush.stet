// Times a delivery app's dinner rush, in meters. Pickups are bunched on high streets, and about
// half of all new orders find a partner waiting.
//
// With no arguments it runs one city and then twenty, each with two radii, first without times and
// then with them. `rush CITIES RADIUS` runs one load, and `rush CITIES RADIUS times` gives it
// times. The checksum covers every answer.

import math { tau }
import pairing { Order, Point, Settings, Table }
import random { Rng }

const order_count = 10_000_000
const orders_per_second = 50  // In each city.
const city_width = 20_000
const streets_per_city = 100
const kitchens_per_city = 3000
const pace = 200ms
const stop_time = 1m

// Orders are made a batch at a time, off the clock. With small batches, much of the time would go
// to bringing the table back into the processor's cache.
const batch_size = 1_000_000

// `popularity` is a running total, which ends with this kitchen's share of the orders.
data Kitchen { at: Point, popularity: F64 }

fn moved(from: Point, east: F64, north: F64) -> Point {
  Point {
    x: from.x + i32(east.to_int() else panic("a move is finite")),
    y: from.y + i32(north.to_int() else panic("a move is finite")),
  }
}

fn make_kitchens(edit rng: Rng, cities: Int) -> List<Kitchen> {
  var kitchens = List<Kitchen>(), popularity = 0.0
  for city in 0..cities {
    streets = List.filled_by(streets_per_city, _ => Point {
      x: i32(city % 5 * 100_000 + rng.below(city_width)),
      y: i32(city / 5 * 100_000 + rng.below(city_width)),
    })

    for n in 0..kitchens_per_city {
      popularity += (1.2 * rng.normal()).exp()
      at = moved(streets[n % streets_per_city], 150.0 * rng.normal(), 150.0 * rng.normal())
      kitchens.push(Kitchen { at, popularity })
    }
  }

  kitchens
}

fn make_order(edit rng: Rng, kitchens: [Kitchen], id: Int) -> Order {
  draw = rng.float() * kitchens[kitchens.size - 1].popularity
  pickup = kitchens[kitchens.partition_point(kitchen => kitchen.popularity < draw)].at
  reach = 2100.0 * (0.5 * rng.normal()).exp()
  angle = tau * rng.float()
  Order {
    id: u64(id),
    pickup,
    dropoff: moved(pickup, reach * angle.cos(), reach * angle.sin()),
    max_detour: u32(rng.between(300, 1000)),
  }
}

// The food takes up to a quarter of an hour, and the promise leaves up to as long again to spare.
fn with_times(edit rng: Rng, order: Order, now: MonotonicTime) -> Order {
  Order { pickup, dropoff, .. } = order
  length = Int(pickup.x - dropoff.x).abs() + Int(pickup.y - dropoff.y).abs()
  ready = now + rng.below(900) * 1s
  Order { ..order, ready, promised: ready + stop_time + length * pace + rng.below(900) * 1s }
}

type Tally { paired: Int = 0, alone: Int = 0, canceled: Int = 0, peak: Int = 0, checksum: u64 = 0 }

fn Tally.note(edit self, n: u64) { @checksum = @checksum.rotate_left(7) +% n }

fn Tally.place(edit self, edit waiting: Table, order: Order, now: MonotonicTime) {
  while waiting.release_due(now) is some(lone) {
    @alone += 1
    @note(lone.id)
  }

  match waiting.add(order, now) {
    :paired(pair) => {
      @paired += 2
      @note(u64(pair.saving))
      for stop in pair.stops() { @note(stop.id +% u64.wrap(Int(stop.at.x) + stop.at.y)) }
      if order.promised is not none {
        for time in pair.times() { @note(u64((time - now).micros())) }
      }
    }
    :held => @peak = max(@peak, waiting.size())
    :alone => @alone += 1
  }
}

fn run(cities: Int, radius: u32, has_times: Bool) {
  var rng = random.new(1)
  kitchens = make_kitchens(edit rng, cities)
  capacity = if cities == 1 { 20_000 } else { cities * 10_000 }
  untimed = Settings { capacity, radius, hold: 3m }
  timed = Settings { ..untimed, capacity: cities * 20_000, pace, stop_time }
  var waiting = Table.new(if has_times { timed } else { untimed })
  var tally = Tally {}, batch = List<Order>(), spent = 0s, now = Clock.monotonic()

  // One order in twenty is canceled, about five seconds after it's placed.
  gap = 1s / (cities * orders_per_second)
  regret = u64(5s / gap)
  for first in 0..order_count by batch_size {
    batch.clear()
    for id in first..first + batch_size {
      order = make_order(edit rng, kitchens, id)
      placed = now + (id - first + 1) * gap
      batch.push(if has_times { with_times(edit rng, order, placed) } else { order })
    }

    start = Clock.monotonic()
    for order in batch {
      now += gap
      tally.place(edit waiting, order, now)
      if order.id % 20 == 0
          and order.id >= regret
          and waiting.cancel(order.id - regret) is some(gone) {
        tally.canceled += 1
        tally.note(gone.id)
      }
    }

    spent += Clock.monotonic() - start
  }

  if tally.paired + tally.alone + tally.canceled + waiting.size() != order_count {
    panic("every order leaves exactly once")
  }

  nanoseconds = F64(spent.micros()) * 1000.0 / F64(order_count)
  Console.print(
    "{cities.with_noun("city", "cities").pad_end(9)} radius {"{radius}".pad_start(4)}"
      + (if has_times { " with times: " } else { ": " })
      + "{tally.peak.with_commas().pad_start(6)} waiting at most, "
      + "{100 * tally.paired / order_count}% paired, checksum {tally.checksum.hex(16)}, "
      + "{nanoseconds.to_fixed(1)} ns an order"
  )
}

fn main() {
  if Env.args() is [cities, radius, ..] {
    run(
      cities.to_int() else panic("CITIES is a number"),
      u32(radius.to_int() else panic("RADIUS is a number")),
      has_times: Env.args() is [_, _, "times"],
    )
    return
  }

  for has_times in [false, true] {
    for cities in [1, 20] {
      for radius in [u32(500), 1500] { run(cities, radius, has_times) }
    }
  }
}
