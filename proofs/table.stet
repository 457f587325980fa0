// The rules that tie the table's three indexes to its queue.

part of pairing

spec fn Table.fits_settings(self) -> Bool {
  @queue.capacity() == @settings.capacity
    and @queue.hold == @settings.hold
    and @queue.rider == @settings.rider()
    and @dues.is_valid()
    and @dues.capacity() == @settings.capacity
    and @ids.is_valid()
    and @ids.capacity() == @settings.capacity
    and @cells.is_valid()
    and @cells.capacity() == @settings.capacity
    and @cells.radius() == @settings.radius
    and @queue.peak <= @cells.room()
}

spec fn has_every_id(ids: IdIndex, queue: Queue) -> Bool {
  every slot: Slot {
    ids.id(slot) == if queue.has(slot) { queue.order_in(slot).id } else { none }
  }
}

// The due index has only waiting orders, each under its present turn, and has all that overtake.
spec fn has_overtakers(dues: DueIndex, queue: Queue) -> Bool {
  every slot: Slot {
    if dues.turn(slot) is some(turn) {
      queue.has_times_or_extras and queue.has(slot) and turn == queue.turn_of(slot)
    } else {
      not queue.is_overtaking(slot)
    }
  }
}

// The same, until the index catches up with a change to one order. That order's turn may be out of
// date, and both it and the one behind it may be missing.
spec fn has_overtakers_except(dues: DueIndex, queue: Queue, changed: Slot, behind: Slot) -> Bool {
  every slot: Slot {
    if dues.turn(slot) is some(turn) {
      queue.has_times_or_extras
        and (slot == changed or (queue.has(slot) and turn == queue.turn_of(slot)))
    } else {
      slot == changed or slot == behind or not queue.is_overtaking(slot)
    }
  }
}

// What the cell index should have for a slot.
spec fn trip_in(queue: Queue, slot: Slot) -> Trip? {
  if not queue.has(slot) { return none }
  Order { pickup, dropoff, .. } = queue.order_in(slot)
  if pickup == dropoff { none } else { Trip { pickup, dropoff, block: queue.block_of(slot) } }
}

spec fn has_trips_below(cells: CellIndex, queue: Queue, end: Int) -> Bool {
  every slot: Slot {
    cells.trip(slot) == if slot < end { trip_in(queue, slot) } else { none }
  }
}

spec fn Table.saving_with(self, slot: Slot, order: Order, now: MonotonicTime) -> Int {
  if @waiting().get(@queue.place(slot)) is some(entry) { @saving(entry, order, now) } else { 0 }
}

// Either the offer is the best route with this slot's order, or there's no partner yet.
spec fn Table.is_offer_of(
  self,
  slot: Slot,
  offer: Offer,
  order: Order,
  now: MonotonicTime,
) -> Bool {
  offer.saving() == @saving_with(slot, order, now)
    and (slot == no_slot) == (offer.saving() == 0)
    and if slot != no_slot {
      @waiting().get(@queue.place(slot)) is some(entry)
        and offer.is_route_for(entry.order, order, @settings.timing(entry.since, now))
    }
}

spec fn Table.is_no_better(
  self,
  slot: Slot,
  partner: Slot,
  best: Offer,
  order: Order,
  now: MonotonicTime,
) -> Bool {
  saving = @saving_with(slot, order, now)
  saving <= best.saving()
    and if saving == best.saving() and saving > 0 { @queue.place(partner) <= @queue.place(slot) }
}

// An order that the search didn't visit is too far away, or goes nowhere, so it saves nothing.
proof fn best_seen_is_best(
  waiting: Table,
  seen: [Slot],
  partner: Slot,
  best: Offer,
  order: Order,
  now: MonotonicTime,
) {
  require waiting.is_offer_of(partner, best, order, now)
  require every slot in seen { waiting.is_no_better(slot, partner, best, order, now) }
  require every slot: Slot {
    if waiting.cells.trip(slot) is some(trip)
        and trip.is_within(waiting.cells.radius(), order.pickup, order.dropoff) {
      seen.has(slot)
    }
  }

  claim if best.saving() > 0 {
    waiting.is_best_partner(waiting.queue.place(partner), order, now)
  } else {
    waiting.has_no_partner(order, now)
  }

  prove every at, slot in waiting.queue.line() {
    waiting.queue.place(slot) == at and waiting.is_no_better(slot, partner, best, order, now)
  }

  prove every at, entry in waiting.waiting() {
    waiting.saving(entry, order, now) == waiting.saving_with(waiting.queue.line()[at], order, now)
  }
}

// An order that isn't in the due index is due no sooner than the one ahead of it. So following the
// line forward leads to the oldest order, or to one in the index, that's due no later.
proof fn none_is_due_before(waiting: Table, first: Slot, at: Int) {
  spec turn = waiting.queue.turn_of(first)

  require waiting.queue.has(first), 0 <= at < waiting.queue.size
  require waiting.queue.place(first) == 0 or turn.due < waiting.queue.oldest_due
  require turn.due <= waiting.queue.oldest_due
  require every slot: Slot {
    if waiting.dues.turn(slot) is some(other) {
      if waiting.queue.place(first) == 0 {
        turn.due <= other.due
      } else {
        not other.is_before(turn)
      }
    }
  }

  claim turn.due <= waiting.due_time(waiting.waiting()[at])
  claim if at < waiting.queue.place(first) { turn.due < waiting.due_time(waiting.waiting()[at]) }

  decreases at

  queue.reads_line(waiting.queue, at)
  if at < waiting.queue.place(first) {
    queue.turns_follow_line(waiting.queue, waiting.queue.line()[at], first)
  }

  if at > 0 {
    queue.reads_line(waiting.queue, at - 1)
    none_is_due_before(waiting, first, at - 1)
  }
}
