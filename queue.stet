// The waiting orders, in a fixed array, linked from the longest wait to the shortest.

import ./routes { Order, Point }
import ./slots { Block, Capacity, Slot, no_slot }

// The order's fields are spelled out, so that `block` can take the place of its padding.
type Entry {
  id: u64,
  pickup: Point,
  dropoff: Point,
  max_detour: u32,
  // Where the cell index has this order. It's kept here so that one cache miss finds both.
  block: Block,
  arrived: MonotonicTime,
  older: Slot,
  // In a free slot, this is the next free one.
  newer: Slot,
}

// An unused entry is all zeros, even in its time. So its page takes no memory until it's used.
const unused = Entry {
  id: 0,
  pickup: Point { x: 0, y: 0 },
  dropoff: Point { x: 0, y: 0 },
  max_detour: 0,
  block: 0,
  arrived: MonotonicTime.distant_past()
    + (MonotonicTime.distant_future() - MonotonicTime.distant_past()) / 2,
  older: no_slot,
  newer: no_slot,
}

// This many entries take 1.5 MB.
const large_size = 1 << 15

pub type Queue {
  hold: Duration,
  // The list is a ring through entry 0, whose `newer` is the oldest order and `older` the newest.
  entries: List<Entry>,
  // Among orders that arrived at the same time, this rises in the order they were pushed. It's only
  // written for such a tie, and the first of them keeps whatever its slot had.
  ranks: List<Int>,
  first_free: Slot,
  pub readonly size: Size,
  // When the oldest order's hold is over, or the distant future if there's none.
  pub readonly first_due: MonotonicTime,
}

pub fn Queue.new(capacity: Capacity, hold: Duration) -> Queue {
  Queue {
    hold,
    entries: List.filled(capacity + 1, unused),
    ranks: List.filled(capacity + 1, 0),
    first_free: no_slot,
    size: 0,
    first_due: MonotonicTime.distant_future(),
  }
}

pub inline fn Queue.order(self, slot: Slot) -> Order {
  Entry { id, pickup, dropoff, max_detour, .. } = @entries[slot]
  Order { id, pickup, dropoff, max_detour }
}

pub inline fn Queue.block(self, slot: Slot) -> Block { @entries[slot].block }

pub inline fn Queue.set_block(edit self, slot: Slot, block: Block) { @entries[slot].block = block }

pub inline fn Queue.oldest(self) -> Slot? {
  slot = @entries[no_slot].newer
  if slot == no_slot { none } else { slot }
}

// Starts to load an entry, which may lie across two cache lines.
//
// A large queue outgrows a core's own cache, and other programs push its entries out of the shared
// one while they wait. Loading the next few as well costs no more delay, and saves a later one.
pub inline fn Queue.prefetch(self, slot: Slot) {
  @entries.prefetch(slot)
  if @size > large_size {
    for step in 1..5 { @entries.prefetch(Int(slot) + 2 * step) }
  }
}

pub inline fn Queue.prefetch_after(self, slot: Slot) { @prefetch(@entries[slot].newer) }

// Most callers release what's due before they add, and then the first test is all that's needed.
pub inline fn Queue.is_due(self, slot: Slot, now: MonotonicTime) -> Bool {
  now >= @first_due and now >= @entries[slot].arrived + @hold
}

pub inline fn Queue.has_waited_longer(self, slot: Slot, other: Slot) -> Bool {
  (arrived, other_arrived) = (@entries[slot].arrived, @entries[other].arrived)
  arrived < other_arrived or (arrived == other_arrived and @ranks[slot] < @ranks[other])
}

// Stores an order and returns its slot, or returns none if the array is full. Slots are used in
// order, and a new one is only taken when all those before it are in use.
pub inline fn Queue.push(edit self, order: Order, arrived: MonotonicTime) -> Slot? {
  var slot = @first_free
  if slot != no_slot {
    @first_free = @entries[slot].newer
  } else if @size + 1 < @entries.size {
    slot = Slot(@size + 1)
  } else {
    return none
  }

  var older = @entries[no_slot].older, newer = no_slot
  if older == no_slot or @entries[older].arrived >= arrived {
    // Callers that read the clock and then wait for a lock can come slightly out of order.
    while older != no_slot and @entries[older].arrived > arrived {
      (older, newer) = (@entries[older].older, older)
    }

    if older == no_slot {
      @first_due = arrived + @hold
    } else if @entries[older].arrived == arrived {
      @ranks[slot] = @ranks[older] + 1
    }
  }

  Order { id, pickup, dropoff, max_detour } = order
  @entries[slot] = Entry { id, pickup, dropoff, max_detour, block: 0, arrived, older, newer }
  @entries[older].newer = slot
  @entries[newer].older = slot
  @size += 1
  slot
}

// Frees a slot that's in use.
pub inline fn Queue.remove(edit self, slot: Slot) {
  Entry { older, newer, .. } = @entries[slot]
  @entries[older].newer = newer
  @entries[newer].older = older
  @entries[slot].newer = replace(edit @first_free, slot)
  @size -= 1
  if older == no_slot {
    @first_due = if newer == no_slot {
      MonotonicTime.distant_future()
    } else {
      @entries[newer].arrived + @hold
    }
  }
}
