// A table of waiting deliveries that finds two orders one rider can carry together.
//
// `add` pairs a new order with the best one that's waiting, or else holds it. `release_due` hands
// back the orders whose hold is over. The table reserves all of its memory when it's made, and
// never reads a clock, so calls that need the time are given it.

pub module

import ./cells { CellIndex }
import ./ids { IdIndex }
import ./queue { Queue }
import ./routes { Offer, best_offer, pair_up }
import ./slots { Slot, no_slot }

pub type Point = routes.Point
pub type Order = routes.Order
pub type Pairing = routes.Pairing
pub type Unloading = routes.Unloading
pub type Stop = routes.Stop
pub type Action = routes.Action
pub type Capacity = slots.Capacity

pub type Hold = Duration where it >= 0s

pub data Settings {
  // The most orders that can wait at once.
  capacity: Capacity,
  // Two orders are only considered if their pickups are at most this far apart, and so are their
  // drop-offs.
  radius: u32,
  // How long an order waits for a partner.
  hold: Hold,
}

pub type Outcome =
  // The order has left, and so has its partner.
  | paired(Pairing)
  // The order is waiting in the table.
  | held
  // The order has left alone, since it has no partner and the table is full.
  | alone

// An order with this id is in the table. Adding it again could pair it with itself.
pub data AlreadyWaiting { id: u64 }

AlreadyWaiting is Shown {
  fn text(self) -> LogLine { "order {@id} is already waiting" }
}

// It's unique because a copy would hand out each waiting order a second time.
pub unique type Table {
  pub readonly settings: Settings,
  queue: Queue,
  cells: CellIndex,
  ids: IdIndex,
}

pub fn Table.new(settings: Settings) -> Table {
  Table {
    settings,
    queue: Queue.new(settings.capacity, settings.hold),
    cells: CellIndex.new(settings.capacity, settings.radius),
    ids: IdIndex.new(settings.capacity),
  }
}

// The number of orders in the table, including any that are due but haven't been released.
pub fn Table.size(self) -> Size { @queue.size }

// Returns the order with this id, if it's in the table.
pub fn Table.get(self, id: u64) -> Order? { @queue.order(try @find(id)) }

// Pairs the order with the waiting one that saves the most distance, or else holds it. A tie goes
// to the longest wait. An order whose hold is over is no longer a partner.
pub simd fn Table.add(edit self, order: Order, now: MonotonicTime) -> Outcome fails AlreadyWaiting {
  claim never allocates
  claim fails == ((old self).find(order.id) is not none)
  claim if fails { identical(self, old self) }
  claim if succeeds {
    match result {
      :paired(pair) => (pair.first == order or pair.second == order) and @size() == old @size() - 1
      :held => @get(order.id) == order and @size() == old @size() + 1
      :alone => identical(self, old self)
    }
  }

  // The search changes nothing, and has the longest waits for memory, so it goes first.
  (partner, offer) = @best_partner(order, now)
  if @find(order.id) is not none { fail AlreadyWaiting { id: order.id } }
  if offer.saving() > 0 { return :paired(pair_up(@remove(partner), order, offer)) }

  slot = @queue.push(order, now) else return :alone
  @ids.insert(slot, order.id)
  if slot > @cells.room() { @grow_cells(slot) }
  @index_trip(slot, order)
  :held
}

// Takes out the order with this id. It returns none if there isn't one, as when it has already
// left.
pub simd fn Table.cancel(edit self, id: u64) -> Order? {
  claim never allocates
  claim result == (old self).get(id)
  claim if result is none { identical(self, old self) } else { @size() == old @size() - 1 }

  @remove(try @find(id))
}

// Takes out the order that has waited longest, if its hold is over. Call it until it returns none.
pub inline fn Table.release_due(edit self, now: MonotonicTime) -> Order? {
  claim never allocates
  claim (result is not none) == ((old self).next_due() is some(due) and due <= now)
  claim if result is none { identical(self, old self) } else { @size() == old @size() - 1 }

  if now < @queue.first_due { none } else { @release_oldest() }
}

// Takes out the order that has waited longest, even if it isn't due, as when shutting down.
pub simd fn Table.release_oldest(edit self) -> Order? {
  claim never allocates
  claim if result is none { identical(self, old self) } else { @size() == old @size() - 1 }

  order = @remove(try @queue.oldest())

  // In a large table, the next orders to go have long since left the processor's cache.
  if @queue.oldest() is some(next) {
    @queue.prefetch_after(next)
    @cells.prefetch(@queue.block(next))
  }

  order
}

// When `release_due` will next have an order, or none if the table is empty.
pub fn Table.next_due(self) -> MonotonicTime? {
  if @queue.oldest() is none { none } else { @queue.first_due }
}

inline fn Table.find(self, id: u64) -> Slot? { @ids.find(id, slot => @queue.order(slot).id) }

// If there's no partner, the offer saves nothing.
inline fn Table.best_partner(self, order: Order, now: MonotonicTime) -> (Slot, Offer) {
  claim if result.1.saving() > 0 { result.1.is_route_for(@queue.order(result.0), order) }

  var partner = no_slot, best = Offer.apart()
  @cells.each_near(order.pickup, order.dropoff, slot => {
    @queue.prefetch(slot)
    if @queue.is_due(slot, now) { return }

    offer = best_offer(@queue.order(slot), order, @settings.radius)
    is_tie = offer.saving() == best.saving() and partner != no_slot
    if is_tie and @queue.has_waited_longer(slot, partner) { (partner, best) = (slot, offer) }

    // Ties are rare, but this is hard to predict, so it's written to need no branch.
    is_better = offer.saving() > best.saving()
    partner = if is_better { slot } else { partner }
    best = if is_better { offer } else { best }
  })

  (partner, best)
}

// Orders on one route normally pair off. Those that go nowhere never do, so if an app gave many of
// them one placeholder address, every search near it would have to step through them all.
inline fn Table.index_trip(edit self, slot: Slot, order: Order) {
  if not order.goes_nowhere() {
    @queue.set_block(slot, @cells.insert(slot, order.pickup, order.dropoff))
  }
}

// The queue has just used this slot for the first time, so every slot before it holds an order.
simd fn Table.grow_cells(edit self, newest: Slot) {
  @cells.clear_and_double()
  for slot in 1..newest { @index_trip(Slot(slot), @queue.order(Slot(slot))) }
}

// Every waiting order leaves through here, so that no index is left pointing at it.
inline fn Table.remove(edit self, slot: Slot) -> Order {
  (order, block) = (@queue.order(slot), @queue.block(slot))
  @queue.remove(slot)
  @ids.remove(slot, order.id)
  if not order.goes_nowhere() and @cells.remove(slot, block) is some(moved) {
    @queue.set_block(moved, block)
  }

  order
}
