# Notes

## Open questions about the spec
None.

## Rules that must always hold
1. Every order that the table accepts leaves exactly once: paired, alone or canceled.
2. Orders are paired only if that's shorter than carrying them apart, and sharing a rider never
   takes my order further out of its way than its detour limit.
3. If any waiting order within the search radius can share with mine, I get the one that saves the
   most distance. Of those that save the same, I get the one that has waited longest.
4. Once my order is held, it stays until it's due, unless it pairs or the caller takes it out. From
   then on it can go alone, and is never stuck behind an order that isn't due. It's due at the end
   of its hold or at its ready time, whichever is later, plus all that it's been put off by, but at
   its last start if that comes sooner.
5. Neither waiting nor sharing makes my order late. If it could be on time when it was added, it's
   on time by its pairing's timetable, or alone, if the app releases it when it's due.
6. No timetable picks my order up before it's ready.
7. An order that's put off keeps its place among the longest waits. No length that I put it off by
   stops the program, makes it due sooner, or changes another order's due time.
8. A call that's refused changes nothing.
9. If my app builds with this package, it reads the orders that it saved with any earlier version.
   If it gives no times, it also builds, prints, logs and saves as it did before orders had them,
   with these exceptions, none of which stops it reading its data once it builds:
   - A pattern that lists every field of an Order, of Settings or of a Pairing needs `..`.
   - Settings print and are saved with their pace and stop time, and two pairings are equal only if
     their timetables are too.
   - A wrapper for another language passes an UntimedOrder in place of an Order.
   - An app is refused when it's built if it keeps an Order in a store, in a database row, in a
     saved set or in a saved map's keys. So is one that keeps it as JSON text inside bytes, or
     flattens it beside a `json.Unknown` or a flattened Map. It uses an UntimedOrder there, and
     confirms that once if it has recorded its saved types.
   - An app that recorded its saved types with the stand-in version, which had times and let a store
     hold an Order, confirms them once, even if it needs no edit. Any other may have to record them
     again before a release, with a plain `stet accept`, but has nothing to confirm.
   - It can't be proved that every Order reads back as it was saved, since one with times doesn't.
     So nothing in the package may declare that saving one loses nothing.

## Other rules
- A detour limit counts only the distance that an order travels on board. So the rider's way to the
  second pickup isn't counted against the second order's limit.
- An order with an old time can pair with a much later one. Only the waiting order's due time is
  tested, and only against the time that `add` is given. So a log that's replayed out of order can
  give other pairs.
- Of orders added with the same time, the one that was added first has waited longest.
- A hold that would run past the last time that the clock can give ends at that time.
- An order prints only the times that it has, as the clock's readings. It's logged just as it
  prints, with no quotes, also inside a failure.
