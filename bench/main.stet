// Times a steady stream of orders, on tables of several sizes. Each order is added, one in twenty
// is canceled soon after, and those that are due are released.

import pairing { Order, Point, Settings, Table }
import random

const order_count = 4_000_000

// Distances are in meters. An order comes each millisecond, so a hold lasts for `capacity` orders.
// A drop-off is up to `reach` from its pickup on each axis.
data Load { name: Text, capacity: pairing.Capacity, width: Int, reach: Int, radius: u32 }

const loads: List<Load> = [
  Load { name: "town", capacity: 1000, width: 8000, reach: 3000, radius: 500 },
  Load { name: "city", capacity: 20_000, width: 30_000, reach: 4000, radius: 500 },
  Load { name: "city, wide search", capacity: 20_000, width: 30_000, reach: 4000, radius: 1100 },
  Load { name: "region", capacity: 1_000_000, width: 200_000, reach: 4000, radius: 500 },
  Load { name: "piles", capacity: 2000, width: 2000, reach: 20, radius: 500 },
  Load { name: "tiny", capacity: 4, width: 2000, reach: 2000, radius: 500 },
  Load { name: "one address", capacity: 1_000_000, width: 1, reach: 0, radius: 500 },
]

fn orders_for(load: Load) -> List<Order> {
  var rng = random.new(1)
  List.filled_by(order_count, id => {
    (x, y) = (rng.below(load.width), rng.below(load.width))
    east = rng.between(-load.reach, load.reach)
    north = rng.between(-load.reach, load.reach)
    Order {
      id: u64(id),
      pickup: Point { x: i32(x), y: i32(y) },
      dropoff: Point { x: i32(x + east), y: i32(y + north) },
      max_detour: u32(rng.between(200, 800)),
    }
  })
}

fn run(load: Load) {
  orders = orders_for(load)
  hold = load.capacity * 1ms
  var waiting = Table.new(Settings { capacity: load.capacity, radius: load.radius, hold })
  var paired = 0, alone = 0, canceled = 0, peak = 0

  start = Clock.monotonic()
  for at, order in orders {
    now = start + at * 1ms
    while waiting.release_due(now) is not none { alone += 1 }
    match waiting.add(order, now) {
      :paired(_) => paired += 2
      :held => {}
      :alone => alone += 1
    }

    if at % 20 == 19 and waiting.cancel(orders[at - 10].id) is not none { canceled += 1 }
    peak = max(peak, waiting.size())
  }

  nanoseconds = (Clock.monotonic() - start).micros() * 1000 / orders.size
  while waiting.release_oldest() is not none { alone += 1 }
  if paired + alone + canceled != orders.size { panic("every order leaves exactly once") }

  Console.print(
    "{load.name.pad_end(20)} {peak.with_commas().pad_start(9)} waiting at most, "
      + "{100 * paired / orders.size}% paired, {nanoseconds} ns an order"
  )
}

fn main() {
  for load in loads { run(load) }
}
