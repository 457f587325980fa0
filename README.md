# pairing
A table of waiting deliveries that finds two orders one rider can carry together, without scanning
the city. A new order is paired with the waiting one that saves the most distance. If there's none,
it's held for a while, and then released alone.

Add the package with `stet add PATH/TO/THIS/FOLDER delivery/pairing`, and then:

```stet
import delivery/pairing { Order, Point, Settings, Table }

fn main() {
  var waiting = Table.new(Settings { capacity: 10_000, radius: 500, hold: 2m })
  for id, x in [i32(0), 200, 9000] {
    order = Order {
      id: u64(id),
      pickup: Point { x, y: 0 },
      dropoff: Point { x: x + 2000, y: 1500 },
      max_detour: 400,
    }

    match waiting.add(order, Clock.monotonic()) {
      :paired(pair) => Console.print("{pair.first.id} and {pair.second.id} save {pair.saving} m")
      :held => {}
      :alone => Console.print("{order.id} goes alone, since the table is full")
    }
  }

  // A real app does this on a timer. Here we skip ahead by two minutes.
  while waiting.release_due(Clock.monotonic() + 2m) is some(order) {
    Console.print("{order.id} goes alone")
  }
}
```

That prints `0 and 1 save 3300 m` and `2 goes alone`. demo/main.stet is a longer example, which you
can build and run with `stet build demo/main.stet -o tmp/demo && tmp/demo`.

| Call | What it does |
|-|-|
| `Table.new(settings)` | Reserves all the memory that the table will use: 90 to 110 bytes for each order of its capacity. In a large table, most of that isn't touched until so many orders are waiting at once. If the system won't reserve that much, the program stops. |
| `add(order, now)` | Returns `:paired(pair)`, `:held`, or `:alone` if there's no partner and no room. It fails with `AlreadyWaiting` if that id is in the table. An id is forgotten once its order has left, so repeating an `add` that paired hands that order out twice. |
| `cancel(id)` | Takes an order out and returns it, or returns none if it isn't there. |
| `release_due(now)` | Takes out the longest-waiting order, if its hold is over. Call it until it returns none, and do that before you add, since an overdue order takes up room until it's released. |
| `next_due()` | Says when to call `release_due` next. |
| `release_oldest()` | Takes out the longest-waiting order even if it isn't due, as when shutting down. |
| `get(id)`, `size()` | Look up a waiting order, and count them. |
| `pair.stops()` | Lists the rider's four stops, in order. |

## Who can pair
Coordinates are whole numbers in any one unit, such as meters, and a distance is `|dx| + |dy|`. A
waiting order is a possible partner for a new one if:
- its hold isn't over,
- their pickups are at most `radius` apart, and so are their drop-offs, and
- some route for both is shorter than their two direct trips together, and carries neither more than
  its `max_detour` further than its direct trip.

The largest saving wins, and a tie goes to the longest wait.

## Speed
A search probes 16 pairs of map cells, each about twice `radius` wide. It compares each one's hash
bucket with vector instructions, and reads only the orders that are close to the radius or inside it.
The other calls take constant time on average. Some things are slower:
- `add` slows down if many orders that can't pair start and end close together, as when the radius is
  much longer than the trips, or overdue orders aren't released. With 47,000 in one spot, it takes
  most of a millisecond.
- If some waiting orders have a later time than `now`, it searches for the new one's turn, in about
  the square root of the most orders ever waiting. Loading 88,000 orders with shuffled times takes a
  quarter of a second, but 870,000 take most of a minute, so sort a load of that size first.
- Each time the most orders ever waiting has doubled, one `add` rebuilds the index of cells. That
  takes a millisecond or two at 60,000 orders.
- Ids that count up are quickest. Random ones take about a tenth longer, or up to three quarters
  longer in a large table.
- Don't let strangers choose ids. They're hashed by a prime that follows from the capacity, and a
  call steps past every waiting id with the same remainder. Adding 88,000 such ids takes 6 s.

These times are from one core of a shared AMD EPYC, where the large tables vary by up to twice. They
cover adding an order and its later leaving. The dinner rush is bench/rush.stet, and the rest are
from bench/main.stet.

| Load | Waiting orders | Radius | Paired | Time for an order | Memory in use |
|-|-:|-:|-:|-:|-:|
| Dinner rush, 1 city | 4,600 | 500 m | 63% | 53 ns | 0.5 MB |
| | 1,100 | 1,500 m | 93% | 64 ns | 0.2 MB |
| Dinner rush, 20 cities | 88,000 | 500 m | 63% | 95 ns | 9 MB |
| | 20,000 | 1,500 m | 93% | 90 ns | 4 MB |
| Evenly spread | 900 | 500 m | 14% | 40 ns | |
| | 870,000 | 500 m | 12% | 260 ns | |
| Piles of 20 m trips | 1,700 | 500 m | 15% | 3,000 ns | |

## What's proved
These hold of the real table, with its hash tables and lists, for any settings and any calls, even
with times out of order.
- **Every order leaves exactly once.** After any calls and then a shutdown, the orders that came out
  are just those that were accepted, unchanged. Each call adds or takes out only the order that it
  reports, and leaves the other waiting orders, their times and their turns as they were.
- **The best partner wins.** `add` pairs an order whenever it has a possible partner, as defined
  above. It takes the one that saves the most, and of those the one that has waited longest. That
  partner was waiting, is within the radius, isn't overdue, and has left the table afterward.
- **No pairing exceeds either order's detour limit,** measured along the stops that it lists. Its
  saving is exact, and more than zero. Of all six stop sequences, its route is the shortest that
  keeps both limits. Of equally short ones, it picks up the waiting order first if it can, and then
  drops off in pickup order if it can.
- **An order is held for its whole hold.** `release_due` returns the longest-waiting order exactly
  when its time plus the hold has come, and returns none only if no order is due. `next_due` gives
  that time. `release_oldest` returns the same order, due or not, unless the table is empty.
- An order with no partner is sent alone only if the table is full, and is otherwise held.
- An id is refused exactly while its order is in the table, which is also when `get` and `cancel`
  find it.
- A refused `add`, an order that's sent alone, and a cancel or release that returns none all leave
  the table as it was.
- Once a table is made, every call ends and none panics. So no index is out of range, and the
  reserved overflow blocks never run out. The one exception is a 64-bit count of ties in time, whose
  overflow is checked at run time.
- Adding, canceling and releasing never allocate memory.

The claims are in pairing.stet, and are about the list `Table.waiting()`. They measure routes by the
spec functions at the end of routes.stet. proved.stet has the law about a series of calls, and
proofs/ ties the links and buckets to that list. An app that imports the package proves some of this
again, which adds most of a minute to its first `stet prove`.

## What's only tested
`Table.new` isn't proved to return. It searches for a prime, and that search alone is tested at the
largest capacity, whose table would need about 400 GB.

No claim limits a call's time, so the speeds and sizes above are only measured.

tests/ compares every call with a plain table that scans all orders and walks all six stop
sequences. test/million.stet takes a million orders through a full table, and test/reload.stet puts
a time limit on loading orders whose times aren't sorted.
