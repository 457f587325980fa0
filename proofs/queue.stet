// What the queue's links stand for, and the rules that tie them to it.

part of queue

spec type Layout {
  waiting: List<Waiting>,
  line: List<Slot>,
  // The free slots, with the next one to be taken last.
  free: List<Slot>,
  // Each slot's index in `line`, or -1.
  places: List<Int>,
}

spec fn Layout.empty(capacity: Int) -> Layout {
  Layout { waiting: [], line: [], free: [], places: range_list(0, capacity + 1).map(_ => -1) }
}

// The ring is closed by `no_slot`, which is both before the line and after it.
spec fn Layout.slot_at(self, at: Int) -> Slot { @line.get(at) else no_slot }

spec fn Layout.with_order(self, at: Int, slot: Slot, new: Waiting) -> Layout {
  require 0 <= at <= @line.size, at <= @waiting.size, slot < @places.size

  Layout {
    waiting: @waiting[..at] + [new] + @waiting[at..],
    line: @line[..at] + [slot] + @line[at..],
    free: @free[..max(@free.size - 1, 0)],
    places: @places
      .map(place => if place >= at { place + 1 } else { place })
      .with_item_at(slot, at),
  }
}

spec fn Layout.without(self, slot: Slot) -> Layout {
  require slot < @places.size, 0 <= @places[slot] < min(@line.size, @waiting.size)

  at = @places[slot]
  Layout {
    waiting: @waiting.without(at),
    line: @line.without(at),
    free: @free + [slot],
    places: @places.map(place => if place > at { place - 1 } else { place }).with_item_at(slot, -1),
  }
}

spec fn Layout.with_extra(self, slot: Slot, extra: Span) -> Layout {
  require slot < @places.size, 0 <= @places[slot] < @waiting.size

  at = @places[slot]
  Layout { ..self, waiting: @waiting.with_item_at(at, Waiting { ..@waiting[at], extra }) }
}

spec fn Entry.order(self, times: Times) -> Order {
  Entry { id, pickup, dropoff, max_detour, .. } = self
  Times { ready, promised } = times
  Order { id, pickup, dropoff, max_detour, ready, promised }
}

spec fn Entry.waiting(self, times: Times, extra: Span) -> Waiting {
  Waiting { order: @order(times), since: @since, extra }
}

spec fn Queue.has_sizes(self) -> Bool {
  @peak <= @capacity() <= u32.max_value()
    and @peak == @size + @layout.free.size
    and @ranks.size == @entries.size
    and @times.size == @entries.size
    and @extras.size == @entries.size
    and @layout.places.size == @entries.size
    and @line().size == @size
    and @waiting().size == @size
}

// `line` and `places` undo each other, and `waiting` is what those slots hold.
spec fn Queue.is_listed(self) -> Bool {
  @has_sizes()
    and (every at, slot in @line() { 1 <= slot <= @peak and @layout.places[slot] == at })
    and every slot, at in @layout.places {
      if at >= 0 {
        at < @size
          and @line()[at] == slot
          and @waiting()[at] == @entries[slot].waiting(@times[slot], @extras[slot])
      }
    }
}

spec fn Queue.is_linked(self) -> Bool {
  opaque
  @has_sizes()
    and @entries[no_slot].newer == @layout.slot_at(0)
    and @entries[no_slot].older == @layout.slot_at(@size - 1)
    and every slot, at in @layout.places {
      if at >= 0 {
        @entries[slot].older == @layout.slot_at(at - 1)
          and @entries[slot].newer == @layout.slot_at(at + 1)
      }
    }
}

// The line is in order of time, and then of rank.
spec fn Queue.is_ranked(self) -> Bool {
  opaque
  @has_sizes() and every a, a_at in @layout.places {
    every b, b_at in @layout.places {
      if 0 <= a_at < b_at {
        @entries[a].since < @entries[b].since
          or (@entries[a].since == @entries[b].since and @ranks[a] < @ranks[b])
      }
    }
  }
}

spec fn Queue.has_free_list(self) -> Bool {
  opaque
  free = @layout.free
  @has_sizes()
    and @first_free == (free.last() else no_slot)
    and free.all_distinct(slot => slot)
    and (every at, slot in free {
      1 <= slot <= @peak
        and not @has(slot)
        and @entries[slot].older == no_slot
        and @entries[slot].newer == (free.get(at - 1) else no_slot)
    })
    and every slot in 1..@peak + 1 { @has(slot) or free.has(Slot(slot)) }
}

// Of two orders, the one that's ahead in the line has the earlier turn, if they're due together.
pub proof fn turns_follow_line(queue: Queue, slot: Slot, other: Slot) {
  require queue.has(slot), queue.has(other), queue.place(slot) < queue.place(other)
  claim if queue.turn_of(slot).due <= queue.turn_of(other).due {
    queue.turn_of(slot).is_before(queue.turn_of(other))
  }
}

// Says what `turn_of` and `older_of` are for a place in the line.
pub proof fn reads_line(queue: Queue, at: Int) {
  require 0 <= at < queue.size
  claim queue.place(queue.line()[at]) == at
  claim queue.turn_of(queue.line()[at]).due == queue.due_time(queue.waiting()[at])
  claim if at > 0 {
    queue.older_of(queue.line()[at]) == queue.line()[at - 1] and queue.line()[at - 1] != no_slot
  }
}

pub proof fn none_overtakes_without_times_or_extras(queue: Queue) {
  claim queue.has_times_or_extras or every slot: Slot { not queue.is_overtaking(slot) }
}
