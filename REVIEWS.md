# Reviews

## 2027-01-09, at f09d263
**No bug found.**

What I tried, from an app that imports the package:
- 1.7 million random calls on 3,000 tables, against a separate model that scans every order and
  walks all six stop sequences. Every answer matched, in an optimized build and a development one.
  They covered full tables, many ties, times out of order, repeated ids, putting off, the map's
  corners, the clock's ends, radii from 0 to the largest, and the longest hold, pace and length.
- About 350 timed loads of up to 200,000 orders: grids, lines and mirrored trips at many steps and
  radii, one shared drop-off, and ids in steps such as 1,000 and 2^32. None was slow.
- README.md's three examples, its memory for each order (149 to 167 bytes), its times for shuffled
  loads and colliding ids, and printing and saving orders and settings. All are as it says.

### For the owner to decide
These are known gaps, and not bugs. I ran each one. The first three use the ticket's settings, its
orders A and B, and seconds.
1. **Putting off stops at the last start** (the open question in NOTES.md). A, promised for 1060, is
   added at 0 and put off by 60, twice. Both answers are 50, where the ticket's words give 110 and
   170. An app that puts orders off until `next_due()` is in the future would loop forever, unless
   it reads the answer. Lifting this limit alone wouldn't let A pair after 50, since every route
   would break its promise.
2. **A saved order loses its promise, with no warning.** That A, saved as JSON, read back and added
   at 0, pairs with B at 90 and is dropped off at 1110, which is 50 late. A `promised` key in the
   JSON is ignored too. You accepted this rule, and README.md says to save wall-clock times as well.
3. **Two orders that could share may both leave alone.** A is added at 0, and B at 120, before A is
   released. A is then put off by 500. They'd save 900, but they never pair. The ticket asks for
   this. An app avoids it by putting off due orders before it adds new ones.
4. **A pile of promised orders is three or four times slower than README.md says.** With 47,000 on
   one trip, whose promises keep them apart, an `add` takes 2.9 ms, and filling the table takes
   71 s. README.md gives "most of a millisecond", which holds for a pile with no times (0.9 ms). You
   accepted the limit for piles before orders had promises.

## 2027-01-09, second review, at 3c3926d
**Four bugs, all in apps that give no times.** The ticket about times (1398c6a) says that those
"build unchanged and get today's answers". NOTES.md says that such an app builds as it did, but for
a pattern that lists every field of an Order or of Settings. So the right answer in each case is
what the app got before orders had times. I ran each against the package as it was then (055e7d6)
and as it is now. I found no wrong pairing or due time, and no lost order.

### Bugs, worst first
1. **An app can't keep an Order in its store, or as JSON in a SQL row.**
   ```stet
   import server/store
   import delivery/pairing { Order }

   type State { orders: store.Table<u64, Order> = store.Table() }
   State is store.Tables

   fn main() { Console.print("{State {}.orders.size()}") }
   ```
   This printed 0. Now it doesn't build: "The field `orders` can't be saved, because it contains a
   type whose line skips a field". An Order inside a row of the app's own is refused too. I gave the
   starter server such a row, saved an order and read it back after a restart. With today's package
   that server doesn't build, so it can't open its data. Likewise, `data B is Json { o: Order }` and
   a `sql.Row` record with a `json.AsText<B>` field built then, and are now refused: "Its JSON skips
   a field".
2. **An app can't pass an Order to or from C, JavaScript or Wasm.** A file that imports Order and
   has `export fn id_of(order: Order) -> u64 { order.id }` built with `stet build --lib c`, and with
   `js` and `wasm`. Now all three fail as `not-exportable`: "`delivery/pairing.Order` contains
   `MonotonicTime`". So does an export that returns an Order. With the old package, node added two
   orders through a wrapper around a table, and they paired.
3. **An app can't save a Set of orders, or a Map whose keys are orders.**
   `data W is Json { m: Set<Order> }` was written as `{"m":[{"id":1,…}]}`. Now it doesn't build:
   "This has a Set or a Map whose key leaves out a field with `skip`". The same goes for that Set
   with `is Bytes`, and for `Map<Order, Int>` in JSON.
4. **A pattern that lists every field of a Pairing doesn't build.** The line
   `Pairing { first, second, unloading, saving } = pair` worked, and now fails as `fields-left`.
   It's small, since the error says to add `..`, but NOTES.md excepts only Order and Settings.

### What else I tried
- About 20 other ways for an old app to print, compare and save orders, pairings and settings.
  Settings that were saved as bytes still read back.
- 1.8 million random calls, built for JavaScript and for Wasm, with the map's corners, the clock's
  ends, and ids and times past 2^53. Both gave the native build's answers.
- Four cores adding, canceling, putting off and releasing 2 million orders in one table, through a
  `locked port`. Each order left exactly once.
- 100 million orders through one table, in surges and lulls, with promises and putting off. As many
  left as were added, and the last ones were as quick as the first.
- 20 million orders waiting at once, each with one known partner. All paired with it. The slowest
  `add` while filling that table took 1.6 s.
- The one-city dinner rush with no times, then and now. The answers are the same, and the best of 12
  runs went from 53 to 60 ns an order. `stet release` of the package passes.
- I couldn't try TOML or YAML, which this kit lacks.

### For the owner to decide
1. **A log now puts quotes around an order.** `Log.line("order {order} left")` gave
   `order Order { id: 1, … } left`, and now gives `order "Order { id: 1, … }" left`, even with no
   times. So does a failure that holds an order. That could break a search of the logs, and NOTES.md
   doesn't mention it.
2. **A negative length for `put_off` can lose every waiting order.** README.md says that it panics.
   If the table is shared through a `locked port`, that ends the whole process, even inside
   `tasks.isolated`. I got it from `put_off(id, rider_free - due)`, with a rider who was free 10 s
   before the order was due. The ticket only allows lengths of zero or more.
