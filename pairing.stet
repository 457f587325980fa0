// A table of waiting deliveries that finds two orders one rider can carry together.
//
// `add` pairs a new order with the best one that's waiting, or else holds it. `release_due` hands
// back the orders that are due. The table reserves all of its memory when it's made, and never
// reads a clock, so calls that need the time are given it.

pub module

part proofs/table

import ./cells { CellIndex, Trip }
import ./dues { DueIndex }
import ./ids { IdIndex }
import ./queue { Queue, joins, none_overtakes_without_times_or_extras }
import ./routes { Offer, are_near, best_offer, best_saving, follows, pair_up, wins_ties }
import ./slots { Slot, no_slot }
import ./times { Rider, Timing, exact, reports }
import ./untimed

pub type Point = routes.Point
pub type Order = routes.Order
pub type UntimedOrder = untimed.Order
pub type Pairing = routes.Pairing
pub type Unloading = routes.Unloading
pub type Stop = routes.Stop
pub type Action = routes.Action
pub type Capacity = slots.Capacity
pub type Span = times.Span
pub type Waiting = queue.Waiting

// This is the same as a Span, and either can be passed for the other. But neither may become an
// alias: apps record their saved types by name, and would have to confirm the change. A wrapper for
// Python or Rust can also pass only a type that's defined here.
pub type Hold = Duration where it >= 0s

pub data Settings {
  // The most orders that can wait at once.
  capacity: Capacity,
  // Two orders are only considered if their pickups are at most this far apart, and so are their
  // drop-offs.
  radius: u32,
  // How long an order waits for a partner. It waits longer if it isn't ready, and less if that
  // would make it late.
  hold: Hold,
  // The time to ride one unit of distance.
  pace: Span = 0s,
  // The time that's spent at each stop before riding on.
  stop_time: Span = 0s,
}

fn Settings.rider(self) -> Rider {
  claim result.pace == @pace and result.stop_time == @stop_time

  Rider { pace: @pace, stop_time: @stop_time }
}

// `since` and `now` are the times that the two orders were added with.
fn Settings.timing(self, since: MonotonicTime, now: MonotonicTime) -> Timing {
  claim result.rider == @rider()
  claim result.not_before == if since < now { now } else { since }

  Timing { rider: @rider(), not_before: max(since, now) }
}

pub type Outcome =
  // The order has left, and so has its partner.
  | paired(Pairing)
  // The order is waiting in the table.
  | held
  // The order has left alone, since it has no partner, and either it has no time to wait or the
  // table is full.
  | alone

// An order with this id is in the table. Adding it again could pair it with itself.
pub data AlreadyWaiting { id: u64 }

AlreadyWaiting is Shown {
  fn text(self) -> LogLine { "order {@id} is already waiting" }
}

// It's unique because a copy would hand out each waiting order a second time.
pub unique type Table {
  pub readonly settings: Settings,
  queue: Queue,
  cells: CellIndex,
  ids: IdIndex,
  // Has every order that overtakes, which means that it's due before the one just ahead of it in
  // the queue. So whichever order is due first is either the oldest or in here. It's empty if no
  // order has times or is put off.
  dues: DueIndex,
}
  // No id is in the table twice, and its orders are in order of time.
  claim @waiting().all_distinct(entry => entry.order.id)
  claim every later in 0..@waiting().size {
    every earlier in 0..later { @waiting()[earlier].since <= @waiting()[later].since }
  }
  // Each order would be on time alone, if it left when it's due.
  claim every entry in @waiting() {
    @settings.rider().is_on_time_alone(entry.order, exact(@due_time(entry)))
  }
  claim @fits_settings()
  claim has_every_id(@ids, @queue)
  claim has_trips_below(@cells, @queue, @settings.capacity + 1)
  claim has_overtakers(@dues, @queue)
  claim every pub method { @settings == old @settings }

// The orders in the table, from the longest wait to the shortest. The claims of each call say just
// what it does to this list, so an order is here from when it's held until one call hands it back.
pub spec fn Table.waiting(self) -> [Waiting] { @queue.waiting() }

pub spec fn Table.due_time(self, entry: Waiting) -> MonotonicTime {
  @settings.rider().due_time(entry.order, entry.since + @settings.hold, entry.extra)
}

// Whether the order at this place is due first, and before any that has waited longer.
pub spec fn Table.is_due_first(self, at: Int) -> Bool {
  require 0 <= at < @waiting().size

  due = @due_time(@waiting()[at])
  every other, entry in @waiting() {
    if other < at { due < @due_time(entry) } else { due <= @due_time(entry) }
  }
}

// What a new order would save with a waiting one, or 0 if they can't pair.
pub spec fn Table.saving(self, entry: Waiting, order: Order, now: MonotonicTime) -> Int {
  if now < @due_time(entry) {
    best_saving(entry.order, order, @settings.radius, @settings.timing(entry.since, now))
  } else {
    0
  }
}

// Whether the order at this place saves the most, and more than any that has waited longer.
pub spec fn Table.is_best_partner(self, at: Int, order: Order, now: MonotonicTime) -> Bool {
  require 0 <= at < @waiting().size

  most = @saving(@waiting()[at], order, now)
  most > 0 and every other, entry in @waiting() {
    if other < at { @saving(entry, order, now) < most } else { @saving(entry, order, now) <= most }
  }
}

pub spec fn Table.has_no_partner(self, order: Order, now: MonotonicTime) -> Bool {
  every entry in @waiting() { @saving(entry, order, now) == 0 }
}

// Whether this is the order that had waited longest, and it's the only one to have gone.
pub spec fn Table.has_released(self, before: Table, order: Order?) -> Bool {
  before.waiting().first() is some(oldest)
    and oldest.order == order
    and @waiting() == before.waiting()[1..]
}

pub spec fn is_pair_of(pair: Pairing, a: Order, b: Order) -> Bool {
  (pair.first == a and pair.second == b) or (pair.first == b and pair.second == a)
}

pub fn Table.new(settings: Settings) -> Table {
  claim result.waiting().is_empty() and result.settings == settings

  Table {
    settings,
    queue: Queue.new(settings.capacity, settings.hold, settings.rider()),
    cells: CellIndex.new(settings.capacity, settings.radius),
    ids: IdIndex.new(settings.capacity),
    dues: DueIndex.new(settings.capacity),
  }
}

// The number of orders in the table, including any that are due but haven't been released.
pub fn Table.size(self) -> Size {
  claim never panics
  claim terminates
  claim result == @waiting().size

  @queue.size
}

// Returns the order with this id, if it's in the table.
pub fn Table.get(self, id: u64) -> Order? {
  claim never panics
  claim terminates
  claim if result is some(order) {
    order.id == id and any entry in @waiting() { entry.order == order }
  } else {
    every entry in @waiting() { entry.order.id != id }
  }

  @queue.order(try @find(id))
}

// The latest that an order can be picked up alone and still be on time, or none if it has no
// promise. It needn't be in the table. A time before the clock's range is given as its first.
pub fn Table.last_start(self, order: Order) -> MonotonicTime? {
  claim never allocates
  claim never panics
  claim terminates
  claim (result is none) == (order.promised is none)
  claim if result is some(time) and order.promised is some(promised) {
    reports(time, exact(promised) - @settings.rider().exact_leg(order.pickup, order.dropoff))
  }

  @settings.rider().last_start(order)
}

// Pairs the order with the waiting one that saves the most distance, or else holds it if it has
// time to wait. A tie goes to the longest wait. An order that's due is no longer a partner.
pub simd fn Table.add(edit self, order: Order, now: MonotonicTime) -> Outcome fails AlreadyWaiting {
  spec before = old self
  spec can_wait = before.settings.rider().has_time_to_wait(order, now)

  claim never allocates
  claim never panics except [queue.too_many_ties]
  claim terminates
  claim fails == any entry in before.waiting() { entry.order.id == order.id }
  claim if fails { identical(self, old self) }
  claim if succeeds {
    match result {
      :paired(pair) => any at, partner in before.waiting() {
        timing = @settings.timing(partner.since, now)
        before.is_best_partner(at, order, now)
          and is_pair_of(pair, partner.order, order)
          and pair.saving == before.saving(partner, order, now)
          and wins_ties(pair.first, pair.second, pair.unloading, partner.order, timing)
          and follows(pair, timing)
          and @waiting() == before.waiting().without(at)
      }
      :held => before.has_no_partner(order, now) and can_wait and any at in 0..@waiting().size {
        joins(@waiting(), before.waiting(), at, Waiting { order, since: now })
      }
      :alone => before.has_no_partner(order, now)
        and (@size() == @settings.capacity or not can_wait)
        and identical(self, old self)
    }
  }

  claim if succeeds and result is :held { @get(order.id) == order }

  // No order is paired with itself or with one that's far away, or is still here once it's paired.
  claim if succeeds and result is :paired(pair) {
    pair.first.id != pair.second.id
      and are_near(pair.first, pair.second, @settings.radius)
      and every entry in @waiting() {
        entry.order.id != pair.first.id and entry.order.id != pair.second.id
      }
  }

  // The search changes nothing, and has the longest waits for memory, so it goes first.
  (partner, offer) = @best_partner(order, now)
  if @find(order.id) is not none { fail AlreadyWaiting { id: order.id } }
  if offer.saving() > 0 {
    timing = @settings.timing(@queue.since(partner), now)
    return :paired(pair_up(@remove(partner), order, offer, timing))
  }

  if @settings.rider().can_wait(order, now) and @insert(order, now) { :held } else { :alone }
}

// Takes out the order with this id. It returns none if there isn't one, as when it has already
// left.
pub simd fn Table.cancel(edit self, id: u64) -> Order? {
  claim never allocates
  claim never panics
  claim terminates
  claim result == (old self).get(id) and @get(id) is none
  claim if result is some(order) {
    any at, entry in (old self).waiting() {
      entry.order == order and @waiting() == (old self).waiting().without(at)
    }
  } else {
    identical(self, old self)
  }

  @remove(try @find(id))
}

// Makes the order with this id due later by this length, counted from when it was due, and returns
// when it's now due. That's never past its last start, since waiting longer would make it late. A
// negative length counts as zero. It returns none if no such order is in the table.
pub fn Table.put_off(edit self, id: u64, length: Duration) -> MonotonicTime? {
  spec before = old self
  spec counted = if length < 0s { 0s } else { length }

  claim never allocates
  claim never panics
  claim terminates
  claim (result is none) == (before.get(id) is none)
  claim if result is some(due) {
    any at, entry in before.waiting() {
      later = Waiting { ..entry, extra: entry.extra + counted }
      wanted = before.due_time(entry) + counted
      entry.order.id == id
        and @waiting() == before.waiting().with_item_at(at, later)
        and due == @due_time(later)
        and due == min(wanted, @last_start(entry.order) else wanted)
    }
  } else {
    identical(self, old self)
  }

  // Every order keeps its place, none is due sooner, and no other is due later.
  claim @waiting().size == before.waiting().size and every at, was in before.waiting() {
    entry = @waiting()[at]
    entry.order == was.order
      and entry.since == was.since
      and @due_time(entry) >= before.due_time(was)
      and (was.order.id == id or @due_time(entry) == before.due_time(was))
  }

  // Putting off doesn't make an order late, if it's released at the time that's given.
  claim if result is some(due) {
    @get(id) is some(order) and @settings.rider().is_on_time_alone(order, exact(due))
  }

  slot = try @find(id)
  @queue.put_off(slot, max(length, 0s))
  new_due = @queue.due(slot)
  update_dues(edit @dues, @queue, :put_off, slot, @queue.newer(slot))
  new_due
}

// Takes out the order that's due first, if its time has come. A tie goes to the longest wait. Call
// it until it returns none.
pub inline fn Table.release_due(edit self, now: MonotonicTime) -> Order? {
  spec before = old self

  claim never allocates
  claim never panics
  claim terminates
  claim (result is not none) == (before.next_due() is some(due) and due <= now)

  // No order goes early, and none that's due is stuck behind another.
  claim if result is some(order) {
    any at, entry in before.waiting() {
      entry.order == order
        and before.is_due_first(at)
        and before.due_time(entry) <= now
        and @waiting() == before.waiting().without(at)
    }
  } else {
    identical(self, old self) and every entry in @waiting() { now < @due_time(entry) }
  }

  // Waiting doesn't make an order late, if it's released when it's due.
  claim if result is some(order) and before.next_due() == now {
    @settings.rider().is_on_time_alone(order, exact(now))
  }

  (slot, due) = try @first_due()
  if now < due { none } else { @release(slot) }
}

// Takes out the order that has waited longest, even if it isn't due, as when shutting down.
pub inline fn Table.release_oldest(edit self) -> Order? {
  claim never allocates
  claim never panics
  claim terminates
  claim (result is none) == (old self).waiting().is_empty()
  claim if result is none { identical(self, old self) } else { @has_released(old self, result) }

  @release(try @queue.oldest())
}

// When `release_due` will next have an order, or none if the table is empty.
pub fn Table.next_due(self) -> MonotonicTime? {
  claim never panics
  claim terminates
  claim if result is some(due) {
    (any entry in @waiting() { @due_time(entry) == due })
      and every entry in @waiting() { due <= @due_time(entry) }
  } else {
    @waiting().is_empty()
  }

  (try @first_due()).1
}

// The rest of this file is private.

// The order that's due first, and when.
inline fn Table.first_due(self) -> (Slot, MonotonicTime)? {
  claim never panics
  claim terminates
  claim if result is some((slot, due)) {
    @queue.has(slot)
      and @is_due_first(@queue.place(slot))
      and due == @due_time(@waiting()[@queue.place(slot)])
  } else {
    @waiting().is_empty()
  }

  var first = try @queue.oldest(), first_due = @queue.oldest_due
  if @queue.has_times_or_extras and @dues.first() is some((slot, due)) and due < first_due {
    (first, first_due) = (slot, due)
  }

  proof queue.reads_line(@queue, 0)
  proof queue.reads_line(@queue, @queue.place(first))
  prove every at, entry in @waiting() {
    first_due <= @due_time(entry) and if at < @queue.place(first) { first_due < @due_time(entry) }
  } by {
    none_is_due_before(self, first, at)
  }

  (first, first_due)
}

inline fn Table.find(self, id: u64) -> Slot? {
  claim never panics
  claim terminates
  claim if result is some(slot) {
    @queue.has(slot) and @queue.order_in(slot).id == id
  } else {
    every entry in @waiting() { entry.order.id != id }
  }

  @ids.find(id, slot => @queue.order(slot).id)
}

// If there's no partner, the offer saves nothing.
inline fn Table.best_partner(self, order: Order, now: MonotonicTime) -> (Slot, Offer) {
  claim never panics
  claim terminates
  claim @is_offer_of(result.0, result.1, order, now)
  claim if result.1.saving() > 0 {
    @is_best_partner(@queue.place(result.0), order, now)
  } else {
    @has_no_partner(order, now)
  }

  var partner = no_slot, best = Offer.apart()
  spec var seen = List<Slot>()
  _visited = @cells.each_near(order.pickup, order.dropoff, slot => {
    invariant @is_offer_of(partner, best, order, now)
    invariant every other in seen { @is_no_better(other, partner, best, order, now) }

    spec seen = seen + [slot]
    prove @queue.has(slot)
    @queue.prefetch(slot)
    (partner, best) = @better_of(slot, partner, best, order, now)
  })

  prove _visited == seen
  proof best_seen_is_best(self, seen, partner, best, order, now)
  (partner, best)
}

// Returns this slot and its offer if they beat the best partner so far, and otherwise that partner.
inline fn Table.better_of(
  self,
  slot: Slot,
  partner: Slot,
  best: Offer,
  order: Order,
  now: MonotonicTime,
) -> (Slot, Offer) {
  // A `proved require` would have to be met inside the cell index's search, which can't see this.
  claim if @queue.has(slot) and @is_offer_of(partner, best, order, now) {
    @is_offer_of(result.0, result.1, order, now)
      and @is_no_better(slot, result.0, result.1, order, now)
      and @is_no_better(partner, result.0, result.1, order, now)
  }

  if @queue.is_due(slot, now) { return (partner, best) }

  timing = @settings.timing(@queue.since(slot), now)
  offer = best_offer(@queue.order(slot), order, @settings.radius, timing)
  is_tie = offer.saving() == best.saving() and partner != no_slot
  if is_tie and @queue.has_waited_longer(slot, partner) { return (slot, offer) }

  // Ties are rare, but this is hard to predict, so it's written to need no branch.
  is_better = offer.saving() > best.saving()
  (if is_better { slot } else { partner }, if is_better { offer } else { best })
}

// Every order that's held comes in through here, so that no index misses it. It returns false if
// the table is full.
inline fn Table.insert(edit self, order: Order, now: MonotonicTime) -> Bool {
  proved require every entry in @waiting() { entry.order.id != order.id }
  proved require @settings.rider().has_time_to_wait(order, now)
  claim never panics except [queue.too_many_ties]
  claim terminates
  claim @settings == old @settings
  claim if result {
    any at in 0..@waiting().size {
      joins(@waiting(), (old self).waiting(), at, Waiting { order, since: now })
    }
  } else {
    @size() == @settings.capacity and identical(self, old self)
  }

  slot = @queue.push(order, now) else return false
  @ids.insert(slot, order.id)
  update_dues(edit @dues, @queue, :added, slot, @queue.newer(slot))
  if slot > @cells.room() { grow_cells(edit @cells, edit @queue, slot) }
  index_trip(edit @cells, edit @queue, slot, order)
  true
}

// Every waiting order leaves through here, so that no index is left pointing at it.
inline fn Table.remove(edit self, slot: Slot) -> Order {
  proved require @queue.has(slot)
  claim never panics
  claim terminates
  claim result == (old @queue).order_in(slot) and @settings == old @settings
  claim @waiting() == (old self).waiting().without((old @queue).place(slot))

  (order, block, newer) = (@queue.order(slot), @queue.block(slot), @queue.newer(slot))
  @queue.remove(slot)
  update_dues(edit @dues, @queue, :removed, slot, newer)
  @ids.remove(slot, order.id)
  if not order.goes_nowhere() and @cells.remove(slot, block) is some(moved) {
    @queue.set_block(moved, block)
  }

  order
}

// Removes an order that goes alone, and gets ready for the next.
simd fn Table.release(edit self, slot: Slot) -> Order {
  proved require @queue.has(slot)
  claim never panics
  claim terminates
  claim result == (old @queue).order_in(slot) and @settings == old @settings
  claim @waiting() == (old self).waiting().without((old @queue).place(slot))

  order = @remove(slot)

  // In a large table, the next orders to go have long since left the processor's cache.
  if @queue.oldest() is some(next) {
    @queue.prefetch_after(next)
    @cells.prefetch(@queue.block(next))
  }

  order
}

type QueueChange = added | put_off | removed

// Brings the due index up to date with a change to the order in this slot. The only other order
// that can have begun to overtake is the one that is, or was, just behind it.
inline fn update_dues(
  edit dues: DueIndex,
  queue: Queue,
  change: QueueChange,
  slot: Slot,
  behind: Slot,
) {
  proved require dues.is_valid(), dues.capacity() == queue.capacity(), 1 <= slot <= dues.capacity()
  proved require queue.has(slot) == (change is not :removed), behind == no_slot or queue.has(behind)
  proved require change is not :added or dues.turn(slot) is none
  proved require has_overtakers_except(dues, queue, slot, behind)
  claim never panics
  claim terminates
  claim dues.is_valid() and dues.capacity() == queue.capacity() and has_overtakers(dues, queue)

  // Until an order has times or is put off, there's nothing to file.
  proof none_overtakes_without_times_or_extras(queue)
  if not queue.has_times_or_extras { return }
  if change is not :added { dues.remove(slot) }
  if change is not :removed { file_if_overtaking(edit dues, queue, slot) }
  file_if_overtaking(edit dues, queue, behind)
}

inline fn file_if_overtaking(edit dues: DueIndex, queue: Queue, slot: Slot) {
  proved require dues.is_valid(), dues.capacity() == queue.capacity()
  proved require slot == no_slot or queue.has(slot)
  claim never panics
  claim terminates
  claim dues.is_valid() and dues.capacity() == queue.capacity()
  claim every other: Slot {
    was = (old dues).turn(other)
    is_new = other == slot and was is none and queue.is_overtaking(slot)
    dues.turn(other) == if is_new { queue.turn_of(slot) } else { was }
  }

  if queue.overtakes(slot) and not dues.has(slot) { dues.insert(slot, queue.turn(slot)) }
}

// Orders on one route normally pair off. Those that go nowhere never do, so if an app gave many of
// them one placeholder address, every search near it would have to step through them all.
inline fn index_trip(edit cells: CellIndex, edit queue: Queue, slot: Slot, order: Order) {
  proved require cells.is_valid(), cells.capacity() == queue.capacity(), cells.trip(slot) is none
  proved require queue.has(slot), queue.order_in(slot) == order
  claim never panics
  claim cells.is_valid() and cells.is_shaped_like(old cells) and queue.has_same_orders(old queue)
  claim cells.trip(slot) == trip_in(queue, slot)
  claim every other: Slot {
    if other != slot {
      cells.trip(other) == (old cells).trip(other)
        and trip_in(queue, other) == trip_in(old queue, other)
    }
  }

  if not order.goes_nowhere() {
    queue.set_block(slot, cells.insert(slot, order.pickup, order.dropoff))
  }
}

// Doubles the cell index, and files the orders that were there before the newest one.
simd fn grow_cells(edit cells: CellIndex, edit queue: Queue, newest: Slot) {
  proved require cells.is_valid(), cells.capacity() == queue.capacity()
  proved require cells.room() < newest <= queue.capacity(),
    every slot in 1..newest { queue.has(slot) }
  claim never panics
  claim terminates
  claim cells.is_valid()
    and cells.capacity() == queue.capacity()
    and cells.radius() == (old cells).radius()
  claim cells.room() == 2 * (old cells).room() and queue.has_same_orders(old queue)
  claim has_trips_below(cells, queue, newest)

  cells.clear_and_double()
  spec empty = cells
  for slot in 1..newest {
    invariant cells.is_valid() and cells.is_shaped_like(empty) and queue.has_same_orders(old queue)
    invariant has_trips_below(cells, queue, slot)

    index_trip(edit cells, edit queue, Slot(slot), queue.order(Slot(slot)))
  }
}
