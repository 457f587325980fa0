// What the id index's lists stand for, and the rules that tie them to it.

part of ids

spec type Layout {
  ids: List<u64?>,
  // When each slot was filed. A slot joins the front of its list, so these fall along a list.
  stamps: List<Int>,
  next_stamp: Int,
}

spec fn Layout.empty(capacity: Int) -> Layout {
  slots = range_list(0, capacity + 1)
  Layout { ids: slots.map(_ => none), stamps: slots.map(_ => 0), next_stamp: 0 }
}

spec fn Layout.with_id(self, slot: Slot, id: u64) -> Layout {
  require slot < @ids.size, slot < @stamps.size

  Layout {
    ids: @ids.with_item_at(slot, id),
    stamps: @stamps.with_item_at(slot, @next_stamp),
    next_stamp: @next_stamp + 1,
  }
}

spec fn Layout.without(self, slot: Slot) -> Layout {
  require slot < @ids.size

  Layout { ..self, ids: @ids.with_item_at(slot, none) }
}

spec fn IdIndex.stamp(self, slot: Int) -> Int { @layout.stamps.get(slot) else 0 }

spec fn IdIndex.is_in(self, slot: Int, bucket: Int) -> Bool {
  @id(slot) is some(id) and id % @prime == bucket
}

spec fn has_mark(marks: [u64], bucket: Int, flag: Flag) -> Bool {
  opaque
  0 <= bucket < 32 * marks.size
    and has_bit(marks[bucket / 32], 2 * (bucket % 32) + Int(flag == crowded))
}

spec fn IdIndex.has_mark(self, bucket: Int, flag: Flag) -> Bool { has_mark(@marks, bucket, flag) }

// Whether one mark has been given this value, and the rest are as they were.
spec fn sets_mark(marks: [u64], before: [u64], bucket: Int, flag: Flag, value: Bool) -> Bool {
  marks.size == before.size and every other in 0..32 * marks.size {
    has_mark(marks, other, taken)
        == (if other == bucket and flag == taken { value } else { has_mark(before, other, taken) })
      and has_mark(marks, other, crowded)
        == (if other == bucket and flag == crowded {
          value
        } else {
          has_mark(before, other, crowded)
        })
  }
}

spec fn IdIndex.has_sizes(self) -> Bool {
  @heads.size == @prime
    and @prime <= buckets_per_word * @marks.size
    and @layout.ids.size == @next.size
    and @layout.stamps.size == @next.size
    and @layout.next_stamp >= 0
    and @id(no_slot) is none
}

spec fn IdIndex.has_heads(self) -> Bool {
  require @has_sizes()

  every bucket, head in @heads {
    if @has_mark(bucket, taken) {
      @is_in(head, bucket) and @has_mark(bucket, crowded) == (@next[head] != no_slot)
    } else {
      not @has_mark(bucket, crowded)
    }
  }
}

spec fn IdIndex.has_links(self) -> Bool {
  require @has_sizes()

  every slot, next in @next {
    if @id(slot) is some(id) {
      bucket = id % @prime
      0 <= @stamp(slot) < @layout.next_stamp
        and @has_mark(bucket, taken)
        and (slot == @heads[bucket] or @stamp(slot) < @stamp(@heads[bucket]))
        and (next == no_slot or (@is_in(next, bucket) and @stamp(next) < @stamp(slot)))
    } else {
      next == no_slot
    }
  }
}

// No link skips over a slot of its bucket.
spec fn IdIndex.reaches_all(self) -> Bool {
  require @has_sizes()

  every slot, next in @next {
    every other in 0..@next.size {
      if @id(slot) is some(id) and @is_in(other, id % @prime) and @stamp(other) <= @stamp(slot) {
        other == slot or other == next or (next != no_slot and @stamp(other) < @stamp(next))
      }
    }
  }
}
