// The waiting orders, in a fixed array, linked from the longest wait to the shortest.

part proofs/queue

import ./dues { Turn }
import ./routes { Order, Point }
import ./slots { Block, Capacity, Slot, no_slot }
import ./times { Rider, Span, clock_zero }

// The order's fields are spelled out, so that `block` can take the place of its padding.
type Entry {
  id: u64,
  pickup: Point,
  dropoff: Point,
  max_detour: u32,
  // Where the cell index has this order. It's kept here so that one cache miss finds both.
  block: Block,
  // The time that the order was added with.
  since: MonotonicTime,
  // In a free slot, this is `no_slot`.
  older: Slot,
  // In a free slot, this is the next free one.
  newer: Slot,
}

// An unused entry is all zeros, even in its time. So its page takes no memory until it's used.
const unused = Entry {
  id: 0,
  pickup: Point { x: 0, y: 0 },
  dropoff: Point { x: 0, y: 0 },
  max_detour: 0,
  block: 0,
  since: clock_zero,
  older: no_slot,
  newer: no_slot,
}

// The rest of an order. It's kept apart from the entry, so that an app that gives no times doesn't
// pay for them in memory or cache.
type Times { ready: MonotonicTime?, promised: MonotonicTime? }

const no_times = Times { ready: none, promised: none }

// This many entries take 1.5 MB.
const large_size = 1 << 15

// A step has to wait for memory, and a guess doesn't. With more than this, it was no faster.
const guesses_per_step = 4

// The golden ratio's fraction, in 32 bits. Any run of its multiples is spread evenly.
const golden_fraction: u32 = 0x9e37_79b9

// An order in the table, the time that it was added with, and all that it's been put off by.
pub spec data Waiting { order: Order, since: MonotonicTime, extra: Span = 0s }

pub type Queue {
  pub readonly hold: Duration,
  pub readonly rider: Rider,
  // The list is a ring through entry 0, whose `newer` is the oldest order and `older` the newest.
  entries: List<Entry>,
  // Among orders that were added with the same time, this rises in the order they were pushed. It's
  // only written for such a tie, and the first of them keeps whatever its slot had.
  ranks: List<Int>,
  times: List<Times>,
  // Whether any order has ever had a time or been put off. Until then, `times` isn't touched, and
  // each order is due at the end of its hold, so none overtakes another.
  pub readonly has_times_or_extras: Bool,
  // How long each order has been put off by. It isn't touched until one has been.
  extras: List<Span>,
  has_extras: Bool,
  first_free: Slot,
  pub readonly size: Size,
  // The most orders that have ever waited at once, which is also the highest slot used so far.
  pub readonly peak: Slot,
  // When the oldest order is due, or the distant future if there's none.
  pub readonly oldest_due: MonotonicTime,
  // What the links stand for.
  layout: ProofOnly<Layout>,
}
  claim @has_sizes()
  claim @is_listed()
  claim @is_linked()
  claim @is_ranked()
  claim @has_free_list()
  claim @has_times_or_extras or every stored in @times { stored == no_times }
  claim if @has_extras {
    @has_times_or_extras
  } else {
    every extra in @extras { extra == 0s }
  }
  claim @oldest_due
    == if @size == 0 { MonotonicTime.distant_future() } else { @due_time(@waiting()[0]) }

// The orders, from the longest wait to the shortest.
pub spec fn Queue.waiting(self) -> [Waiting] { @layout.waiting }

// The slot of each of those.
pub spec fn Queue.line(self) -> [Slot] { @layout.line }

// Where a slot's order is among them, or a negative number if it has none.
pub spec fn Queue.place(self, slot: Int) -> Int { @layout.places.get(slot) else -1 }

pub spec fn Queue.has(self, slot: Int) -> Bool { @place(slot) >= 0 }

// These are `order` and `block`, but have a value for any slot.
pub spec fn Queue.order_in(self, slot: Int) -> Order {
  (@entries.get(slot) else unused).order(@times.get(slot) else no_times)
}

pub spec fn Queue.block_of(self, slot: Int) -> Block { (@entries.get(slot) else unused).block }

pub spec fn Queue.due_time(self, entry: Waiting) -> MonotonicTime {
  @rider.due_time(entry.order, entry.since + @hold, entry.extra)
}

pub spec fn Queue.turn_of(self, slot: Int) -> Turn {
  since = (@entries.get(slot) else unused).since
  extra = @extras.get(slot) else 0s
  due = @due_time(Waiting { order: @order_in(slot), since, extra })
  Turn { due, since, rank: @ranks.get(slot) else 0 }
}

// The slot that's just ahead of this one in the line, or `no_slot`.
pub spec fn Queue.older_of(self, slot: Int) -> Slot { (@entries.get(slot) else unused).older }

// The one that's just behind it.
pub spec fn Queue.newer_of(self, slot: Int) -> Slot { @line().get(@place(slot) + 1) else no_slot }

// This is `overtakes`, but has a value for any slot.
pub spec fn Queue.is_overtaking(self, slot: Int) -> Bool {
  @has(slot) and @older_of(slot) != no_slot and @turn_of(slot).due < @turn_of(@older_of(slot)).due
}

pub spec fn Queue.capacity(self) -> Int { @entries.size - 1 }

// Whether nothing but the orders' blocks can differ.
pub spec fn Queue.has_same_orders(self, before: Queue) -> Bool {
  identical(@layout, before.layout)
    and @size == before.size
    and @peak == before.peak
    and @capacity() == before.capacity()
    and @hold == before.hold
    and @rider == before.rider
    and @has_times_or_extras == before.has_times_or_extras
    and every slot: Slot {
      if @has(slot) {
        @order_in(slot) == before.order_in(slot)
          and @turn_of(slot) == before.turn_of(slot)
          and @older_of(slot) == before.older_of(slot)
      }
    }
}

// Whether all slots but one hold the orders that they did before, with the same blocks and turns.
pub spec fn Queue.keeps_others(self, before: Queue, changed: Int) -> Bool {
  @capacity() == before.capacity()
    and @hold == before.hold
    and @rider == before.rider
    and every slot: Slot {
      if slot != changed {
        @has(slot) == before.has(slot)
          and if @has(slot) {
            @order_in(slot) == before.order_in(slot)
              and @block_of(slot) == before.block_of(slot)
              and @turn_of(slot) == before.turn_of(slot)
          }
      }
    }
}

// Whether every order but these two has the same one just ahead of it as before.
pub spec fn Queue.keeps_links(self, before: Queue, a: Slot, b: Slot) -> Bool {
  every slot: Slot {
    if @has(slot) and slot != a and slot != b {
      older = @older_of(slot)
      older == before.older_of(slot) and (older == no_slot or (older != a and @has(older)))
    }
  }
}

pub fn Queue.new(capacity: Capacity, hold: Duration, rider: Rider) -> Queue {
  claim result.size == 0 and result.peak == 0 and not result.has_times_or_extras
  claim result.capacity() == capacity and result.hold == hold and result.rider == rider

  Queue {
    hold,
    rider,
    entries: List.filled(capacity + 1, unused),
    ranks: List.filled(capacity + 1, 0),
    times: List.filled(capacity + 1, no_times),
    has_times_or_extras: false,
    extras: List.filled(capacity + 1, Span(0s)),
    has_extras: false,
    first_free: no_slot,
    size: 0,
    peak: 0,
    oldest_due: MonotonicTime.distant_future(),
    layout: proof_only(Layout.empty(capacity)),
  }
}

pub inline fn Queue.order(self, slot: Slot) -> Order {
  Entry { id, pickup, dropoff, max_detour, .. } = @entries[slot]
  Times { ready, promised } = if @has_times_or_extras { @times[slot] } else { no_times }
  Order { id, pickup, dropoff, max_detour, ready, promised }
}

pub inline fn Queue.since(self, slot: Slot) -> MonotonicTime {
  claim if @has(slot) { result == @waiting()[@place(slot)].since }

  @entries[slot].since
}

pub inline fn Queue.due(self, slot: Slot) -> MonotonicTime {
  claim result == @turn_of(slot).due

  // The shortcut spares an app that gives no times all the work for them.
  since = @entries[slot].since
  if not @has_times_or_extras { return since + @hold }
  @due_from(@order(slot), since, if @has_extras { @extras[slot] } else { 0s })
}

// Works out a due time from its parts, which needn't be stored yet.
inline fn Queue.due_from(self, order: Order, since: MonotonicTime, extra: Span) -> MonotonicTime {
  claim result == @due_time(Waiting { order, since, extra })

  @rider.due(order, since + @hold, extra)
}

pub inline fn Queue.turn(self, slot: Slot) -> Turn {
  proved require @has(slot)
  claim never panics
  claim result == @turn_of(slot)

  Turn { due: @due(slot), since: @entries[slot].since, rank: @ranks[slot] }
}

// An order overtakes if it's due before the one that's just ahead of it.
pub inline fn Queue.overtakes(self, slot: Slot) -> Bool {
  proved require slot == no_slot or @has(slot)
  claim never panics
  claim result == @is_overtaking(slot)

  older = @entries[slot].older
  slot != no_slot and older != no_slot and @due(slot) < @due(older)
}

pub inline fn Queue.newer(self, slot: Slot) -> Slot {
  proved require @has(slot)
  claim never panics
  claim result == @newer_of(slot) and (result == no_slot or @has(result))

  @entries[slot].newer
}

pub inline fn Queue.block(self, slot: Slot) -> Block { @entries[slot].block }

pub inline fn Queue.set_block(edit self, slot: Slot, block: Block) {
  proved require @has(slot)
  claim @has_same_orders(old self) and @keeps_others(old self, slot) and @block_of(slot) == block

  @entries[slot].block = block
}

pub inline fn Queue.oldest(self) -> Slot? {
  claim result == @line().first()

  slot = @entries[no_slot].newer
  if slot == no_slot { none } else { slot }
}

// Starts to load an entry, which may lie across two cache lines.
//
// A large queue outgrows a core's own cache, and other programs push its entries out of the shared
// one while they wait. Loading the next few as well costs no more delay, and saves a later one.
pub inline fn Queue.prefetch(self, slot: Slot) {
  @entries.prefetch(slot)
  if @size > large_size {
    for step in 1..5 { @entries.prefetch(Int(slot) + 2 * step) }
  }
}

pub inline fn Queue.prefetch_after(self, slot: Slot) { @prefetch(@entries[slot].newer) }

// Without times or extras, the oldest order is due first. Most callers release what's due before
// they add, so then there's no need to read the entry.
pub inline fn Queue.is_due(self, slot: Slot, now: MonotonicTime) -> Bool {
  claim if @has(slot) { result == (now >= @due_time(@waiting()[@place(slot)])) }

  (@has_times_or_extras or now >= @oldest_due) and now >= @due(slot)
}

pub inline fn Queue.has_waited_longer(self, slot: Slot, other: Slot) -> Bool {
  claim if @has(slot) and @has(other) { result == (@place(slot) < @place(other)) }

  (since, other_since) = (@entries[slot].since, @entries[other].since)
  since < other_since or (since == other_since and @ranks[slot] < @ranks[other])
}

// Stores an order and returns its slot, or returns none if the array is full. Slots are used in
// order, and a new one is only taken when all those before it are in use.
pub inline fn Queue.push(edit self, order: Order, since: MonotonicTime) -> Slot? {
  claim never panics except [too_many_ties]
  claim terminates
  claim (result is none) == (old @size == @capacity())
  claim if result is none { identical(self, old self) }
  claim if result is some(slot) {
    not (old self).has(slot)
      and @has(slot)
      and @order_in(slot) == order
      and @keeps_others(old self, slot)
      and @keeps_links(old self, slot, @newer_of(slot))
      and (@has_times_or_extras or not old @has_times_or_extras)
      and joins(@waiting(), (old self).waiting(), @place(slot), Waiting { order, since })
  }

  claim if result is some(slot) {
    @peak == max(old @peak, slot)
      and if slot > old @peak {
        slot == @size and every earlier in 1..slot { @has(earlier) }
      }
  }

  if @size + 1 == @entries.size { return none }

  var older = @entries[no_slot].older, newer = no_slot
  if older != no_slot and @entries[older].since > since {
    newer = @first_after(since)
    older = @entries[newer].older
  }

  spec at = if newer == no_slot { @size } else { @place(newer) }
  if older == no_slot { @oldest_due = @due_from(order, since, extra: 0s) }

  var slot = @first_free
  if slot != no_slot {
    @first_free = @entries[slot].newer
  } else {
    @peak += 1
    slot = @peak
  }

  if older != no_slot and @entries[older].since == since {
    @ranks[slot] = @ranks[older].checked_add(1) else too_many_ties()
  }

  Order { id, pickup, dropoff, max_detour, ready, promised } = order
  if ready is not none or promised is not none { @has_times_or_extras = true }
  if @has_times_or_extras { @times[slot] = Times { ready, promised } }
  if @has_extras { @extras[slot] = 0s }
  @entries[slot] = Entry { id, pickup, dropoff, max_detour, block: 0, since, older, newer }
  @entries[older].newer = slot
  @entries[newer].older = slot
  @size += 1
  @layout = proof_only(@layout.with_order(at, slot, Waiting { order, since }))
  slot
}

// Finds the longest-waiting order of those that were added with a later time than this.
//
// It walks back from the newest, which is quick for a caller that read the clock and then waited
// for a lock. But an app that reloads its orders may give their times in any order. So each step
// also tries a few slots from all over the array, and jumps to any that's further along the way.
// After k guesses about `peak / k` steps are left, so the work grows as the square root of `peak`.
fn Queue.first_after(self, time: MonotonicTime) -> Slot {
  proved require @waiting().last() is some(newest) and newest.since > time
  claim never panics
  claim terminates
  claim @has(result)
    and every at, other in @waiting() { (at < @place(result)) == (other.since <= time) }

  oldest = @entries[no_slot].newer
  if @entries[oldest].since > time { return oldest }

  var first = @entries[no_slot].older, fraction = u32(0)
  while @entries[@entries[first].older].since > time {
    invariant @place(first) > 0 and @entries[first].since > time
    decreases @place(first)

    first = @entries[first].older
    spec stepped = first
    for _ in 0..guesses_per_step {
      invariant 0 < @place(first) <= @place(stepped) and @entries[first].since > time

      fraction +%= golden_fraction
      guess = Slot(1 + ((u64(fraction) * @peak) >> 32))
      Entry { since, older, .. } = @entries[guess]
      is_between = time < since <= @entries[first].since
      if is_between and older != no_slot and @has_waited_longer(guess, first) { first = guess }
    }
  }

  first
}

// Each tie raises the highest rank by one at most, so this takes 2^63 orders.
fn too_many_ties() -> never { panic("a table sees fewer than 2^63 orders") }

// Whether `after` is `before` with one more order at this place, which is behind all that came no
// later than it did, and ahead of the rest.
pub spec fn joins(after: [Waiting], before: [Waiting], at: Int, new: Waiting) -> Bool {
  0 <= at <= before.size
    and after == before[..at] + [new] + before[at..]
    and every i, other in before { (i < at) == (other.since <= new.since) }
}

// Adds to an order's extra time. The sum stops at the longest Duration, which is enough to reach
// the clock's last time from any other.
pub inline fn Queue.put_off(edit self, slot: Slot, length: Span) {
  proved require @has(slot)

  spec at = (old self).place(slot)
  spec was = (old self).waiting()[at]

  claim never panics
  claim @waiting()
    == (old self).waiting().with_item_at(at, Waiting { ..was, extra: was.extra + length })
  claim @line() == (old self).line()
    and @place(slot) == at
    and @peak == old @peak
    and @has_times_or_extras
  claim @order_in(slot) == (old self).order_in(slot)
    and @block_of(slot) == (old self).block_of(slot)
  claim @keeps_others(old self, slot) and @keeps_links(old self, slot, @newer_of(slot))

  Entry { since, older, .. } = @entries[slot]
  extra = @extras[slot] + length
  if older == no_slot { @oldest_due = @due_from(@order(slot), since, extra) }

  @has_times_or_extras = true
  @has_extras = true
  @extras[slot] = extra
  @layout = proof_only(@layout.with_extra(slot, extra))
}

// Frees a slot that's in use.
pub inline fn Queue.remove(edit self, slot: Slot) {
  proved require @has(slot)
  claim never panics
  claim @waiting() == (old self).waiting().without((old self).place(slot))
  claim not @has(slot) and @keeps_others(old self, slot) and @peak == old @peak
  claim @keeps_links(old self, slot, (old self).newer_of(slot))
    and @has_times_or_extras == old @has_times_or_extras

  Entry { older, newer, .. } = @entries[slot]
  var oldest_due = @oldest_due
  if older == no_slot {
    oldest_due = if newer == no_slot { MonotonicTime.distant_future() } else { @due(newer) }
  }

  @entries[older].newer = newer
  @entries[newer].older = older
  @entries[slot].older = no_slot
  @entries[slot].newer = replace(edit @first_free, slot)
  @size -= 1
  @layout = proof_only(@layout.without(slot))
  @oldest_due = oldest_due
}
