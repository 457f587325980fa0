# pairing
A delivery app saves a trip when one rider carries two orders that start near each other and end
near each other. This package is a table of waiting orders that finds such pairs without scanning
the city.

You add each new order to the table. It's paired with the waiting order that saves the most
distance. If it has no partner, the table holds it for a while, and then you release it to go alone.
An order may say when its food is ready and when it's promised for, and then neither waiting nor
sharing makes it late.

## Pairing and releasing orders
Add the package to your app with `stet add PATH/TO/THIS/FOLDER delivery/pairing`. This program adds
three orders. The first two go the same way, and the third is far from them.

```stet
import delivery/pairing { Order, Point, Settings, Table }

fn main() {
  var waiting = Table.new(Settings { capacity: 10_000, radius: 500, hold: 2m })
  for id, x in [i32(0), 200, 9000] {
    order = Order {
      id: u64(id),
      pickup: Point { x, y: 0 },
      dropoff: Point { x: x + 2000, y: 1500 },
      max_detour: 400,
    }

    match waiting.add(order, Clock.monotonic()) {
      :paired(pair) => Console.print("{pair.first.id} and {pair.second.id} save {pair.saving} m")
      :held => {}
      :alone => Console.print("{order.id} goes alone now")
    }
  }

  // A real app does this on a timer. Here we skip ahead by two minutes.
  while waiting.release_due(Clock.monotonic() + 2m) is some(order) {
    Console.print("{order.id} goes alone")
  }
}
```

That prints:

```text
0 and 1 save 3300 m
2 goes alone
```

The settings say that up to 10,000 orders can wait, that partners have to be within 500 m at both
ends, and that an order is held for two minutes. After that it's *due*, and `release_due` hands it
back. The table never reads a clock, so you give it the time.

demo/main.stet is a longer example, which you can build and run with
`stet build demo/main.stet -o tmp/demo && tmp/demo`.

## Who can pair
Coordinates are whole numbers in any one unit, such as meters, and a distance is `|dx| + |dy|`. A
waiting order is a possible partner for a new one if:
- it isn't due yet,
- their pickups are at most `radius` apart, and so are their drop-offs, and
- some route for both is shorter than their two direct trips together, carries neither more than
  its `max_detour` further than its direct trip, and reaches each drop-off by that order's promise.
  Exactly on time counts.

The largest saving wins, and a tie goes to the longest wait.

If the table is full, a new order may still pair. One that finds no partner then leaves alone at
once, and no waiting order is pushed out, even one that's due.

## The calls
- **`Table.new(settings)`** makes a table, and reserves all the memory that it will use. If the
  system won't reserve that much, the program stops.
- **`add(order, now)`** returns `:paired(pair)` or `:held`. It returns `:alone` if there's no
  partner, and either no room or no time to wait. It fails with `AlreadyWaiting` if that id is in
  the table. An id is forgotten once its order has left, so repeating an `add` that paired hands
  that order out twice.
- **`pair.stops()`** lists the rider's four stops in order, and **`pair.times()`** says when each is
  reached.
- **`release_due(now)`** takes out the order that's due earliest, if its time has come. A tie goes
  to the longest wait. Call it until it returns none, and do that before you add, since an overdue
  order takes up room until it's released.
- **`next_due()`** says when to call `release_due` next.
- **`release_oldest()`** takes out the longest-waiting order even if it isn't due, as when you're
  shutting down.
- **`cancel(id)`** takes an order out and returns it, or returns none if it isn't there.
- **`put_off(id, length)`** makes a waiting order due later, and returns when it's now due. It
  returns none if the order isn't there.
- **`get(id)`** looks up a waiting order, and **`size()`** counts them.
- **`last_start(order)`** says how late any order, waiting or not, can be picked up alone and still
  be on time. It returns none if the order has no promise.

## Ready times and promises
An order may have a `ready` time, a `promised` time, both or neither. They're on the same clock as
`now`. In the settings, `pace` is the time to ride one unit of distance, and `stop_time` is spent at
each stop before riding on. Both are zero if they're left out.

```stet
import delivery/pairing { Order, Point, Settings, Table }

fn trip(id: u64, from: i32, to: i32) -> Order {
  Order { id, pickup: Point { x: from, y: 0 }, dropoff: Point { x: to, y: 0 }, max_detour: 400 }
}

fn main() {
  var waiting =
    Table.new(Settings { capacity: 10_000, radius: 500, hold: 2m, pace: 200ms, stop_time: 1m })
  now = Clock.monotonic()
  for order in [
    Order { ..trip(1, 0, 3000), ready: now + 5m, promised: now + 25m },
    Order { ..trip(2, 300, 3300), ready: now + 10m, promised: now + 30m },
    Order { ..trip(3, 9000, 6000), promised: now + 12m },
    Order { ..trip(4, 5000, 8000), promised: now + 11m },
  ] {
    match waiting.add(order, now) {
      :paired(pair) => for at, stop in pair.stops() {
        Console.print("{stop.action} {stop.id} at minute {(pair.times()[at] - now) / 1m}")
      }
      :held => {}
      :alone => Console.print("{order.id} goes alone now")
    }
  }

  // A real app sets a timer for `next_due()`.
  while waiting.next_due() is some(due) and waiting.release_due(due) is some(order) {
    Console.print("{order.id} goes alone at minute {(due - now) / 1m}")
  }
}
```

That prints:

```text
pick_up 1 at minute 8
pick_up 2 at minute 10
drop_off 1 at minute 20
drop_off 2 at minute 22
4 goes alone now
3 goes alone at minute 1
```

- **A route's timetable** starts at the first pickup, at the earliest time that isn't before either
  order was added, and that reaches neither pickup before it's ready. Each later stop is reached
  after one stop time, plus that leg's distance times the pace.
- **An order's last start** is its promise, less one stop time and its direct ride.
- **A waiting order is due** at the end of its hold or at its ready time, whichever is later, plus
  all that it's been put off by, but at its last start if that comes sooner. Releasing it any later
  than that can make it late.
- **A new order has no time to wait** if its last start is at or before `now`, or is before its
  ready time. It still looks for a partner first.
- Promises are judged exactly, however long the ride. A time that's reported, and lies beyond the
  clock's range, is given as the nearer end of that range.

## Putting an order off
When no rider is free, an order that's due can't leave anyway. Put it off before `release_due` hands
it back, and it stays open to a partner without losing its place.

```stet
import delivery/pairing { Order, Point, Settings, Table }

fn main() {
  var waiting = Table.new(Settings { capacity: 10_000, radius: 500, hold: 2m, pace: 200ms })
  now = Clock.monotonic()
  (pickup, dropoff) = (Point { x: 0, y: 0 }, Point { x: 3000, y: 0 })
  _ = waiting.add(Order { id: 1, pickup, dropoff, max_detour: 400, promised: now + 20m }, now)

  for id in [u64(1), 1, 1, 2] {
    match waiting.put_off(id, 3m) {
      some(due) => Console.print("{id} is due at minute {(due - now) / 1m}")
      none => Console.print("{id} isn't waiting")
    }
  }
}
```

That prints:

```text
1 is due at minute 5
1 is due at minute 8
1 is due at minute 10
2 isn't waiting
```

- **The length counts from when the order was due,** and not from now. Lengths add up, as far as the
  clock's last time. A negative length counts as zero, so the due time stays where it was.
- **An order is never put off past its last start,** which would make it late. Above, that's minute
  10. So go by the answer, which may be sooner than you asked for, or may already have passed.
- It works on an order that's due and hasn't been released, which can then pair again until its new
  due time. Putting off doesn't itself look for a partner, so two orders that could share may both
  wait. To avoid that, put off the orders that are due before you add new ones.
- The order keeps its time of adding, for ties, for timetables and for shutting down. It comes back
  unchanged, and the extra time is forgotten once it has left.

## Saving orders
An `Order` can be saved as JSON or bytes, by itself, in a list or in a type of your own, where its
JSON may be flattened or tagged. **A saved order leaves out its times,** and is read back with none,
since a reading of the monotonic clock means nothing after a reboot. Save wall-clock times too.

Since an `Order` skips its times, Stet refuses to build an app that keeps one:
- anywhere in a store,
- in a `json.AsText` that's saved in a database row or as bytes,
- in a saved `Set`, or in a saved `Map`'s keys, or
- flattened beside a `json.Unknown` or a flattened `Map`.

The error speaks of a field that's skipped. In those places, use an `UntimedOrder`, which has just
`id`, `pickup`, `dropoff` and `max_detour`. An order's `untimed()` gives one, and its `to_order()`
gives an order with no times.

## Calling it from other languages
A clock's reading can't be passed to or from C, JavaScript or Wasm, so neither can an `Order`. A
wrapper for those languages passes an `UntimedOrder` in its place, and the host knows that type as
`Order`. test/wrappers.sh has a whole wrapper, with a host in each language.

## Speed and memory
A table reserves 150 to 170 bytes for each order of its capacity. In a large table, most of that
isn't touched until so many orders are waiting at once, and about 60 bytes of it never are unless
orders have times or are put off.

A search probes 16 pairs of map cells, each about twice `radius` wide. It compares each one's hash
bucket with vector instructions, and reads only the orders that are close to the radius or inside
it. Until an order has times or is put off, the other calls take constant time on average. From then
on, filing, moving or removing a due time takes up to the logarithm of the capacity, however the due
times are arranged, and finding the next one takes constant time. Putting off a random order takes
about 65 ns with 5,000 waiting, and 600 ns with 500,000. Some things are slower:
- `add` slows down if many orders that can't pair start and end close together, as when the radius
  is much longer than the trips, their promises keep them apart, or overdue orders aren't released.
  bench/pile.stet puts 47,000 in one spot. If their trips are too short to share, the last `add`
  takes about 0.6 ms, and filling the table takes 13 s. If their promises keep them apart, the last
  `add` takes about 1.8 ms, and filling the table takes 45 s.
- If some waiting orders were added with a later time than `now`, it searches for the new one's
  place by length of wait, in about the square root of the most orders ever waiting. Loading 88,000
  orders whose times of adding are shuffled takes a quarter of a second, but 870,000 take most of a
  minute, so sort a load of that size first.
- Each time the most orders ever waiting has doubled, one `add` rebuilds the index of cells. That
  takes a millisecond or two at 60,000 orders.
- Ids that count up are quickest. Random ones take about a tenth longer, or up to three quarters
  longer in a large table.
- Don't let strangers choose ids. They're hashed by a prime that follows from the capacity, and a
  call steps past every waiting id with the same remainder. Adding 88,000 such ids takes 6 s.

The times below are the best of several runs on one core of a shared AMD EPYC, where times vary by
up to twice. They cover adding an order and its later leaving. The dinner rush is bench/rush.stet,
and the rest are from bench/main.stet. In the rush with times, every order takes up to 15 minutes to
cook, and its promise has up to 15 to spare. Huge pages can add several MB to a large table.

| Load | Waiting orders | Radius | Paired | Time for an order | Memory in use |
|-|-:|-:|-:|-:|-:|
| Dinner rush, 1 city | 4,600 | 500 m | 63% | 56 ns | 0.7 MB |
| | 1,100 | 1,500 m | 93% | 63 ns | 0.4 MB |
| Dinner rush, 20 cities | 88,000 | 500 m | 63% | 115 ns | 9 MB |
| | 20,000 | 1,500 m | 93% | 78 ns | 4 MB |
| Dinner rush with times, 1 city | 9,600 | 500 m | 63% | 190 ns | 1.5 MB |
| | 3,400 | 1,500 m | 86% | 340 ns | 0.7 MB |
| Dinner rush with times, 20 cities | 187,000 | 500 m | 62% | 750 ns | 26 MB |
| | 63,000 | 1,500 m | 86% | 700 ns | 11 MB |
| Evenly spread | 900 | 500 m | 14% | 46 ns | |
| | 870,000 | 500 m | 12% | 200 ns | |
| Piles of 20 m trips | 1,700 | 500 m | 15% | 2,400 ns | |

## What's proved
These hold of the real table, with its hash tables and lists, for any settings and any calls, even
with times out of order.
- **Every order leaves exactly once.** After any calls and then a shutdown, the orders that came out
  are just those that were accepted, unchanged. An order that's added again after it has left counts
  as a new one. No call adds, takes out or changes any order but those that it's given or returns.
- **The best partner wins.** `add` pairs an order whenever it has a possible partner, as defined
  above. It takes the one that saves the most, and of those the one that has waited longest. That
  partner was waiting, is within the radius, wasn't due yet, and has left the table afterward.
- **No pairing exceeds either order's detour limit,** measured along the stops that it lists. Its
  saving is exact, and more than zero. Of all six stop sequences, its route is the shortest that
  keeps both limits and both promises. Of equally short ones, it picks up the waiting order first if
  it can, and then drops off in pickup order if it can.
- **Neither waiting nor sharing makes an order late.** A pairing's timetable reaches each drop-off
  by that order's promise. An order that's held is on time alone, if it's released when it's due.
- **No timetable picks an order up before it's ready.** `pair.times()` and `last_start` are just as
  defined above, or else the nearer end of the clock's range.
- **No order is released early, and none that's due is stuck behind one that isn't.** `release_due`
  returns the order that's due earliest, with ties to the longest wait, exactly when its time has
  come. `next_due` gives that time. `release_oldest` returns the longest-waiting order, due or not,
  unless the table is empty.
- **Putting off moves one due time, and nothing else.** It moves later by the length given, or by
  nothing if that's negative, but stops at the order's last start or the clock's last time. No
  length makes an order due sooner. The answer is the new due time, and the order is still on time
  alone if it's released then. Every order keeps its place among the longest waits and its time of
  adding. An order that's added starts with no extra time.
- An order with no partner is sent alone if the table is full or it has no time to wait, and is
  otherwise held.
- An id is refused exactly while its order is in the table, which is also when `get`, `cancel` and
  `put_off` find it.
- A refused `add`, an order that's sent alone, and a `cancel`, `put_off` or release that returns
  none all leave the table as it was.
- `untimed()` and then `to_order()` give the same order back, but with no times.
- Neither JSON nor bytes is told that saving an `Order` loses nothing.
- Once a table is made, every call ends, and only adding 2^63 orders to it can make one panic.
- Adding, canceling, putting off and releasing never allocate memory. The compiler checks this in
  the package's own build, and never for JavaScript. To have it checked in your app, put
  `claim never allocates` on a function that makes those calls.

"On time" goes by the pace and stop time in the settings. It takes for granted that a rider is at
the first pickup when the timetable starts, or when a lone order is due.

The claims are in pairing.stet, and are about the list `Table.waiting()`. They measure routes by the
spec functions at the end of routes.stet, and times by those at the end of times.stet. proved.stet
has the laws about a series of calls, about any length and about saving, and proofs/ ties the links,
buckets and due index to that list. An app that imports the package proves some of this again, which
adds about half a minute to its first `stet prove`.

## What's only tested
- `Table.new` isn't proved to return. It searches for a prime, and that search alone is tested at
  the largest capacity, whose table would need about 600 GB.
- No claim limits a call's time, so the speeds and sizes above are only measured. test/reload.stet
  puts a time limit on loading orders whose times of adding aren't sorted. test/due_times.stet puts
  one on half a million due times, in six arrangements, whether they come from the orders' own times
  or from putting them off.
- How orders are printed, logged and saved is only tested, and so is reading what earlier versions
  saved. tests/printing.tests and tests/saving.tests compare those with small copies of the earlier
  versions' orders.
- Upgrading is only tested, with such copies too. test/places.sh restarts a server that has orders
  in each kind of place in its store, test/saving.sh upgrades apps that are refused, and
  test/backlog.sh upgrades one that needs no edit. A database row is built and its JSON is compared,
  but no database is run.
- Passing orders to and from C, JavaScript and Wasm is only tested, by test/wrappers.sh.

The proved rules are tested as well. tests/against_plain.tests compares every call with a plain
table that scans all orders and walks all six stop sequences, and test/million.stet takes a million
orders through a full table. test/readme.sh runs this page's examples.

## Upgrading from an earlier version
A new app can skip this section. It speaks of three earlier versions, which you can tell apart by
your app's deps/delivery.pairing/routes.stet before you upgrade:
- In the **pre-times version,** an order had no `ready` or `promised` field.
- The **first-times version** added those, and its file says `skip ready`. Today's version says that
  too, and saves orders in the same way.
- The **stand-in version** came next, and its file says `Order is StandIn`. It's the only one that
  had times and let a store hold an `Order`.

An order is written just as the pre-times version wrote it. If your app builds, it reads all the
orders that any earlier version could read. Take whichever of these steps apply, in this order.

### 1. If a pattern lists every field
An `Order`, `Settings` and a `Pairing` have more fields than in the pre-times version, so add `..`
to the pattern.

### 2. If the app is refused for a skipped field
It keeps an `Order` in one of the places that [Saving orders](#saving-orders) lists. Use an
`UntimedOrder` there. That reads what the app saved, and has the same JSON and bytes as a pre-times
order:

```diff
-import delivery/pairing { Order }
+import delivery/pairing { Order, UntimedOrder }

-data Job { orders: List<Order>, rider: Int }
+data Job { orders: List<UntimedOrder>, rider: Int }

 type State {
-  orders: store.Table<u64, Order> = store.Table(),
+  orders: store.Table<u64, UntimedOrder> = store.Table(),
   jobs: store.Table<u64, Job> = store.Table(),
 }

 fn assign(edit state: State, order: Order, rider: Int) {
-  state.orders.put(order.id, order)
-  state.jobs.put(order.id, Job { orders: [order], rider })
+  state.orders.put(order.id, order.untimed())
+  state.jobs.put(order.id, Job { orders: [order.untimed()], rider })
 }

-fn find(state: State, id: u64) -> Order? { state.orders.get(id) }
+fn find(state: State, id: u64) -> Order? { (try state.orders.get(id)).to_order() }
```

### 3. If a wrapper passes an Order to another language
A wrapper from the pre-times version changes like this:

```diff
-import delivery/pairing { AlreadyWaiting, Order, Table }
+import delivery/pairing { AlreadyWaiting, Table, UntimedOrder }

 pub type City { waiting: Table }

-export fn City.add(edit self, order: Order) -> Bool fails AlreadyWaiting {
-  @waiting.add(order, Clock.monotonic()) is :paired(_)
+export fn City.add(edit self, order: UntimedOrder) -> Bool fails AlreadyWaiting {
+  @waiting.add(order.to_order(), Clock.monotonic()) is :paired(_)
 }

-export fn City.cancel(edit self, id: u64) -> Order? { @waiting.cancel(id) }
+export fn City.cancel(edit self, id: u64) -> UntimedOrder? { (try @waiting.cancel(id)).untimed() }
```

The host's own code doesn't change, since the type is still called `Order` there.

### 4. If the app has recorded its types in saved/
An app from the pre-times version that needed step 2 makes that change first, and then confirms it
once:

```sh
stet accept src/main.stet \
  from_deps/delivery_pairing/routes.Order=from_deps/delivery_pairing/untimed.Order
```

An app from the stand-in version has other words to confirm, even if it needs no edit. `stet check`
prints them. Put them all in one command, with `:same` and never `:lost`. The first command here is
for step 2's server, and the second is for an app that saves a list of orders in a `Backlog`:

```sh
stet accept src/main.stet src/main.State:same src/main.Job:same
stet accept src/main.stet src/main.Backlog:same \
  from_deps/delivery_pairing/untimed.Order=from_deps/delivery_pairing/routes.Order
```

No other app has anything to confirm, though a release may ask for a plain `stet accept`, which just
records the package's new code.
