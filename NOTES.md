# Notes

## Open questions about the spec
SPEC.md leaves these open. Each line says what the package does today.
- **Does "exactly once" cover an `add` that's repeated?** Only while the order is waiting. Once it
  has left, its id is forgotten, so an app that retries an `add` which had paired gets that order
  out a second time. To refuse it, the table would have to remember ids for some set time.
- **What does a detour limit measure?** The extra distance that an order travels on board, over its
  direct trip. The rider's way to the second pickup isn't counted against the second order, though
  it does delay it. The search radius bounds that leg.
- **Is the search radius a distance or a number of cells?** A distance. The two pickups must be
  within it, and so must the two drop-offs, so no answer depends on where a cell's edge falls.
- **Can an order pair once its hold is over, if the caller hasn't released it yet?** No.
- **What if the fixed array is full?** A new order may still pair. If it can't, it leaves alone at
  once, and no waiting order is pushed out, even one whose hold is over. So a caller that's slow to
  release orders can lose pairings. `add` could hand back an overdue order to make room.
- **Can an order with an old time pair with a much later one?** Yes. Only the waiting order's hold
  is tested, and only against the time that `add` is given. So an order from five hours ago pairs
  with one from now, and a log that's replayed out of order can give other pairs.

## Rules that must always hold
1. Every order that the table accepts leaves exactly once: paired, alone or canceled.
2. Sharing a rider never takes my order further out of its way than its detour limit.
3. If any waiting order within the search radius can share with mine, I get the one that saves the
   most distance. Of those that save the same, I get the one that has waited longest.
4. Orders are paired only if that's shorter than carrying them apart.
5. Once my order is held, it stays for the whole hold time, unless it pairs or the caller takes it
   out early, and is ready to go alone from then on.
6. A call that's refused changes nothing.

## Other rules
- Of orders added with the same time, the one that was added first has waited longest.
- A hold that would run past the last time that the clock can give ends at that time.
