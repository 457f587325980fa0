// The waiting orders, in a fixed array, linked from the longest wait to the shortest.

import ./routes { Order, Point }
import ./slots { Capacity, Slot, no_slot }

pub type Entry {
  pub readonly order: Order,
  pub readonly arrived: MonotonicTime,
  // Counts the orders that were pushed before this one, to rank those that arrived together.
  serial: Int,
  older: Slot,
  // In a free slot, this is the next free one.
  newer: Slot,
}

// The list is a ring through entry 0, whose `newer` is the oldest order and `older` the newest.
pub type Queue { entries: List<Entry>, first_free: Slot, pushed: Int, pub readonly size: Size }

pub fn Queue.new(capacity: Capacity) -> Queue {
  origin = Point { x: 0, y: 0 }
  entries = List.filled_by(capacity + 1, slot => Entry {
    order: Order { id: 0, pickup: origin, dropoff: origin, max_detour: 0 },
    arrived: MonotonicTime.distant_past(),
    serial: 0,
    older: no_slot,
    newer: if 0 < slot < capacity { Slot(slot + 1) } else { no_slot },
  })

  Queue { entries, first_free: 1, pushed: 0, size: 0 }
}

pub fn Queue.at(self, slot: Slot) -> read Entry { @entries[slot] }

pub fn Queue.oldest(self) -> Slot? {
  slot = @entries[no_slot].newer
  if slot == no_slot { none } else { slot }
}

pub inline fn Entry.has_waited_longer(self, other: Entry) -> Bool {
  (@arrived, @serial) < (other.arrived, other.serial)
}

// Stores an order and returns its slot, or returns none if the array is full. Slots are used in
// order, and a new one is only taken when all those before it are in use.
pub fn Queue.push(edit self, order: Order, arrived: MonotonicTime) -> Slot? {
  slot = @first_free
  if slot == no_slot { return none }
  @first_free = @entries[slot].newer

  // Callers that read the clock and then wait for a lock can come slightly out of order.
  var older = @entries[no_slot].older, newer = no_slot
  while older != no_slot and @entries[older].arrived > arrived {
    (older, newer) = (@entries[older].older, older)
  }

  @entries[slot] = Entry { order, arrived, serial: @pushed, older, newer }
  @entries[older].newer = slot
  @entries[newer].older = slot
  @pushed += 1
  @size += 1
  slot
}

// Frees a slot that's in use, and returns its order.
pub fn Queue.remove(edit self, slot: Slot) -> Order {
  Entry { order, older, newer, .. } = @entries[slot]
  @entries[older].newer = newer
  @entries[newer].older = older
  @entries[slot].newer = replace(edit @first_free, slot)
  @size -= 1
  order
}
