# Notes

## Open questions about the spec
Each line says what the package does today.
- **Are stores, rows and sets worth three new exceptions?** They refuse an order that skips its
  times, so it's now saved through a stand-in, and Stet has no way that suits every app. The worst
  cost is that **a list of orders that any earlier version saved as bytes, or in a store, only opens
  as a list of UntimedOrder.** The other two are listed with it below. They also hit apps with
  times, which the ticket wants unchanged. The other choice is to skip the times again, and have
  stores, rows and sets use UntimedOrder, which fails the ticket's cases 1, 2 and 6.

## Rules that must always hold
1. Every order that the table accepts leaves exactly once: paired, alone or canceled.
2. Sharing a rider never takes my order further out of its way than its detour limit.
3. If any waiting order within the search radius can share with mine, I get the one that saves the
   most distance. Of those that save the same, I get the one that has waited longest.
4. Orders are paired only if that's shorter than carrying them apart.
5. Once my order is held, it stays until it's due, unless it pairs or the caller takes it out early,
   and can go alone from then on. It's due at the end of its hold or at its ready time, whichever is
   later, plus all that it's been put off by, but at its last start if that comes sooner.
6. A call that's refused changes nothing.
7. Neither waiting nor sharing makes my order late. If it could be on time when it was added, it's
   on time by its pairing's timetable, or alone, if the app releases it when it's due.
8. No timetable picks my order up before it's ready.
9. No order that's due is stuck behind one that isn't.
10. An order that's put off keeps its place among the longest waits.
11. No length that I put an order off by stops the program, makes the order due sooner, or changes
    another order's due time.
12. An app that gives no times builds, prints, logs and saves as it did before orders had them, and
    opens what it saved then, but for the exceptions below.

## Other rules
- An `add` that's repeated is refused only while the order is waiting. Once it has left, its id is
  forgotten, so an app that retries an `add` which had paired gets that order out a second time.
- A detour limit measures the extra distance that an order travels on board, over its direct trip.
  The rider's way to the second pickup isn't counted against the second order's limit.
- The search radius is a distance. The two pickups must be within it, and so must the two drop-offs,
  so no answer depends on where a cell's edge falls.
- An order can't pair once it's due, even if the caller hasn't released it yet.
- If the table is full, a new order may still pair. If it can't, it leaves alone at once, and no
  waiting order is pushed out, even one that's due.
- An order with an old time can pair with a much later one. Only the waiting order's due time is
  tested, and only against the time that `add` is given. So a log that's replayed out of order can
  give other pairs.
- Of orders added with the same time, the one that was added first has waited longest.
- A hold that would run past the last time that the clock can give ends at that time.
- A route starts at the earliest time that isn't before either order's time of adding, and that
  reaches neither pickup before its ready time. Each later stop is reached after one stop time and
  that leg's ride.
- A route is allowed only if it reaches each drop-off by that order's promise. Exactly on time
  counts.
- An order's last start is its promise, less one stop time and its direct ride. A new order with no
  partner leaves alone at once if that's at or before its time of adding, or before its ready time.
- Orders that are due are released earliest due first, with ties to the longest wait. The release
  for shutting down takes the longest wait.
- Promises are judged exactly, however long the ride. A time that's reported, and lies beyond the
  clock's range, is given as the nearer end of that range.
- An order prints only the times that it has, as the clock's readings. It's logged just as it
  prints, with no quotes, also inside a failure.
- A saved order leaves out its times, since they're readings of a clock that means nothing after a
  reboot. That goes for stores and databases too.
- A set or a map with two keys that differ only in their times is refused: by a store as it's saved,
  and by any other format as it's read.
- These are the exceptions to rule 12:
  - A pattern that lists every field of an Order, of Settings or of a Pairing needs `..`.
  - Settings print and are saved with their pace and stop time, and two pairings are equal only if
    their timetables are too.
  - A wrapper for another language passes an UntimedOrder in place of an Order.
  - A List, array or Deque of orders has other bytes, in a store too. The old ones are read and
    written only if its items are UntimedOrders.
  - JSON that flattens an order, or puts a case's tag among its fields, needs an UntimedOrder.
  - An app that has recorded its saved types confirms the change once, with `stet accept`.
  - It can't be proved that every Order reads back as it was saved, since one with times doesn't.
- Putting off counts from when the order was due, and a negative length counts as zero. Lengths add
  up, and a due time that would pass the clock's last time ends there. If no order with that id is
  waiting, the answer says so.
- Putting off stops at the order's last start, since it may not make the order late. The answer
  gives that time, which may already have passed.
- An order that's due and hasn't been released can be put off, and can then pair again until its new
  due time. Putting off doesn't look for a partner, so two orders that could share may both wait.
- An order that's put off keeps its time of adding, and comes back unchanged. The extra time is
  forgotten once it has left.
