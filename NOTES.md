# Notes

## Open questions about the spec
None.

## Rules that must always hold
1. Every order that the table accepts leaves exactly once: paired, alone or canceled.
2. Sharing a rider never takes my order further out of its way than its detour limit.
3. If any waiting order within the search radius can share with mine, I get the one that saves the
   most distance. Of those that save the same, I get the one that has waited longest.
4. Orders are paired only if that's shorter than carrying them apart.
5. Once my order is held, it stays until it's due, unless it pairs or the caller takes it out early,
   and can go alone from then on. It's due at the end of its hold or at its ready time, whichever is
   later, plus all that it's been put off by, but at its last start if that comes sooner.
6. A call that's refused changes nothing.
7. Neither waiting nor sharing makes my order late. If it could be on time when it was added, it's
   on time by its pairing's timetable, or alone, if the app releases it when it's due.
8. No timetable picks my order up before it's ready.
9. No order that's due is stuck behind one that isn't.
10. An order that's put off keeps its place among the longest waits.
11. No length that I put an order off by stops the program, makes the order due sooner, or changes
    another order's due time.
12. An app that gives no times builds, prints, logs and saves as it did before orders had them, but
    for the exceptions below. No exception stops it reading its data once it builds.
13. If my app builds with this package, it reads the orders that it saved with an earlier one.

## Other rules
- An `add` that's repeated is refused only while the order is waiting. Once it has left, its id is
  forgotten, so an app that retries an `add` which had paired gets that order out a second time.
- A detour limit measures the extra distance that an order travels on board, over its direct trip.
  The rider's way to the second pickup isn't counted against the second order's limit.
- The search radius is a distance. The two pickups must be within it, and so must the two drop-offs,
  so no answer depends on where a cell's edge falls.
- An order can't pair once it's due, even if the caller hasn't released it yet.
- If the table is full, a new order may still pair. If it can't, it leaves alone at once, and no
  waiting order is pushed out, even one that's due.
- An order with an old time can pair with a much later one. Only the waiting order's due time is
  tested, and only against the time that `add` is given. So a log that's replayed out of order can
  give other pairs.
- Of orders added with the same time, the one that was added first has waited longest.
- A hold that would run past the last time that the clock can give ends at that time.
- A route starts at the earliest time that isn't before either order's time of adding, and that
  reaches neither pickup before its ready time. Each later stop is reached after one stop time and
  that leg's ride.
- A route is allowed only if it reaches each drop-off by that order's promise. Exactly on time
  counts.
- An order's last start is its promise, less one stop time and its direct ride. A new order with no
  partner leaves alone at once if that's at or before its time of adding, or before its ready time.
- Orders that are due are released earliest due first, with ties to the longest wait. The release
  for shutting down takes the longest wait.
- Promises are judged exactly, however long the ride. A time that's reported, and lies beyond the
  clock's range, is given as the nearer end of that range.
- An order prints only the times that it has, as the clock's readings. It's logged just as it
  prints, with no quotes, also inside a failure.
- A saved order leaves out its times, since they're readings of a clock that means nothing after a
  reboot. So nothing in the package may declare that saving one loses nothing.
- These are the exceptions to rule 12:
  - A pattern that lists every field of an Order, of Settings or of a Pairing needs `..`.
  - Settings print and are saved with their pace and stop time, and two pairings are equal only if
    their timetables are too.
  - A wrapper for another language passes an UntimedOrder in place of an Order.
  - An app is refused when it's built if it keeps an Order in a store, in a database row, in a saved
    set or in a saved map's keys. So is one that keeps it as JSON text inside bytes, or flattens it
    beside a `json.Unknown` or a flattened Map. It uses an UntimedOrder there, and confirms that
    once if it has recorded its saved types.
  - An app that recorded its saved types with the one version that had times and let a store hold an
    Order confirms them once, even if it needs no edit. Any other may have to record them again
    before a release, with a plain `stet accept`, but has nothing to confirm.
  - It can't be proved that every Order reads back as it was saved, since one with times doesn't.
- Putting off counts from when the order was due, and a negative length counts as zero. Lengths add
  up, and a due time that would pass the clock's last time ends there. If no order with that id is
  waiting, the answer says so.
- Putting off stops at the order's last start, since it may not make the order late. The answer
  gives that time, which may already have passed.
- An order that's due and hasn't been released can be put off, and can then pair again until its new
  due time. Putting off doesn't look for a partner, so two orders that could share may both wait.
- An order that's put off keeps its time of adding, and comes back unchanged. The extra time is
  forgotten once it has left.
