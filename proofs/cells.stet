// What the cell index's blocks stand for, and the rules that tie them to it.

part of cells

spec type Layout {
  radius: u32,
  buckets: Int,
  // The index can grow to 2 to this power of buckets.
  most_bits: Int,
  // For each slot, its trip, that trip's lane, and its key.
  trips: List<Trip?>,
  lanes: List<Int>,
  keys: List<Key>,
  // For each block, the bucket whose chain it's in, or `no_owner` if it's free.
  owners: List<Int>,
  // For each block, how many follow it in its chain or in the free list.
  heights: List<Int>,
}

const no_owner = -1

spec fn Layout.empty(capacity: Int, radius: u32, most_bits: Int, buckets: Int) -> Layout {
  require 0 <= most_bits < 32

  slots = range_list(0, capacity + 1)
  blocks = range_list(0, (1 << most_bits) + capacity / lanes)
  Layout {
    radius,
    buckets,
    most_bits,
    trips: slots.map(_ => none),
    lanes: slots.map(_ => 0),
    keys: slots.map(_ => Key { hash: 0, tag: 0 }),
    owners: blocks,
    heights: blocks.map(_ => 0),
  }
}

spec fn Layout.with_trip(self, slot: Slot, trip: Trip, lane: Int, key: Key) -> Layout {
  require slot < @trips.size, slot < @lanes.size, slot < @keys.size

  Layout {
    ..self,
    trips: @trips.with_item_at(slot, trip),
    lanes: @lanes.with_item_at(slot, lane),
    keys: @keys.with_item_at(slot, key),
  }
}

spec fn Layout.with_move(self, slot: Slot, block: Block, lane: Int) -> Layout {
  require slot < @trips.size, slot < @lanes.size

  trip = @trips[slot] else return self
  Layout {
    ..self,
    trips: @trips.with_item_at(slot, Trip { ..trip, block }),
    lanes: @lanes.with_item_at(slot, lane),
  }
}

spec fn Layout.without(self, slot: Slot) -> Layout {
  require slot < @trips.size

  Layout { ..self, trips: @trips.with_item_at(slot, none) }
}

spec fn Layout.with_overflow(self, bucket: Block, block: Block) -> Layout {
  require bucket < block < @heights.size, block < @owners.size

  height = @heights[bucket]
  Layout {
    ..self,
    owners: @owners.with_item_at(block, bucket),
    heights: @heights.with_item_at(block, height).with_item_at(bucket, height + 1),
  }
}

spec fn Layout.with_free(self, bucket: Block, block: Block, next_free: Block) -> Layout {
  require bucket < block < @heights.size, block < @owners.size, next_free < @heights.size

  height = if next_free == no_block { 0 } else { @heights[next_free] + 1 }
  Layout {
    ..self,
    owners: @owners.with_item_at(block, no_owner),
    heights: @heights.with_item_at(block, height).with_item_at(bucket, @heights[block]),
  }
}

spec fn is_full(tags: Row) -> Bool {
  opaque
  every lane in 0..lanes { tags[lane] != 0 }
}

spec fn is_empty(tags: Row) -> Bool {
  opaque
  every lane in 0..lanes { tags[lane] == 0 }
}

spec fn CellIndex.next(self, block: Int) -> Int {
  require 0 <= block < @tags.size

  @tags[block][link] / 2
}

spec fn CellIndex.owner(self, block: Int) -> Int { @layout.owners.get(block) else no_owner }

spec fn CellIndex.height(self, block: Int) -> Int { @layout.heights.get(block) else 0 }

spec fn CellIndex.is_in_chain(self, block: Int, bucket: Int) -> Bool {
  0 <= block < @first_unused and bucket >= 0 and @owner(block) == bucket
}

// Partway through a change, one overflow block may be empty.
spec fn CellIndex.is_valid_except(self, empty: Block) -> Bool {
  @has_sizes() and @has_chains() and @has_trips() and @has_keys() and @is_packed(empty)
}

spec fn CellIndex.has_sizes(self) -> Bool {
  most_bits = @layout.most_bits
  32 - @hash_shift <= most_bits <= 30
    and @layout.buckets == 1 << (32 - @hash_shift)
    and 1 <= @capacity() <= min(trips_per_bucket << most_bits, u32.max_value())
    and @tags.size == (1 << most_bits) + @capacity() / lanes
    and 2 <= @layout.buckets <= 1 << most_bits <= 1 << 30
    and @layout.buckets <= @first_unused <= @tags.size
    and @slots.size == @tags.size
    and @layout.owners.size == @tags.size
    and @layout.heights.size == @tags.size
    and @layout.lanes.size == @layout.trips.size
    and @layout.keys.size == @layout.trips.size
}

// The blocks that have been used make one chain for each bucket, and one list of free blocks.
spec fn CellIndex.has_chains(self) -> Bool {
  opaque
  @has_sizes()
    and (@first_free == no_block
      or (@layout.buckets <= @first_free < @first_unused and @owner(@first_free) == no_owner))
    and (every block in 0..@first_unused { @is_linked(block) })
    and (every block in @first_unused..@tags.size { @tags[block][link] == 0 })
    and every a in 0..@first_unused {
      every b in 0..@first_unused {
        if @owner(a) == @owner(b) and @height(a) == @height(b) { a == b }
      }
    }
}

spec fn CellIndex.is_linked(self, block: Int) -> Bool {
  require @has_sizes(), 0 <= block < @first_unused

  (next, owner, height) = (@next(block), @owner(block), @height(block))
  is_placed = if block < @layout.buckets {
    owner == block
  } else if owner == no_owner {
    @first_free != no_block and height <= @height(@first_free)
  } else {
    0 <= owner < @layout.buckets and @slots[block][link] == owner and height < @height(owner)
  }

  is_placed
    and if next == no_block {
      height == 0
    } else {
      @tags[block][link] % 2 == 1
        and @layout.buckets <= next < @first_unused
        and @owner(next) == owner
        and @height(next) == height - 1
        and height > 0
    }
}

// Each trip has a lane in its bucket's chain, and each lane that's in use has a trip.
spec fn CellIndex.has_trips(self) -> Bool {
  opaque
  @has_sizes()
    and @trip(no_slot) is none
    and (every slot, filed in @layout.trips {
      if filed is some(trip) {
        (lane, key) = (@layout.lanes[slot], @layout.keys[slot])
        @is_in_chain(trip.block, key.hash >> @hash_shift)
          and 0 <= lane < lanes
          and @slots[trip.block][lane] == slot
          and @tags[trip.block][lane] == key.tag
          and key.tag != 0
      }
    })
    and every block in 0..@tags.size {
      every lane in 0..lanes {
        slot = @slots[block][lane]
        if slot == no_slot {
          @tags[block][lane] == 0
        } else {
          @trip(slot) is some(trip) and trip.block == block and @layout.lanes[slot] == lane
        }
      }
    }
}

spec fn CellIndex.has_keys(self) -> Bool {
  opaque
  @scale * @radius() <= reach and every slot, filed in @layout.trips {
    if filed is some(trip) {
      @layout.keys.get(slot) == key_of(trip.pickup, trip.dropoff, @scale, 0)
    }
  }
}

// Every block of a chain is full, but for the first one after the bucket, which isn't empty.
spec fn CellIndex.is_packed(self, empty: Block) -> Bool {
  opaque
  @has_sizes() and every block in 0..@first_unused {
    if block < @layout.buckets {
      @height(block) == 0 or is_full(@tags[block])
    } else if @owner(block) != no_owner {
      if @height(block) + 1 == @height(@owner(block)) {
        block == empty or not is_empty(@tags[block])
      } else {
        is_full(@tags[block])
      }
    }
  }
}

// The reserved blocks never run out. Each overflow block in use has a full block of its own, and a
// chain that needs one more has a full block to spare.
// No slot is in two lanes, so there can't be more such blocks than `capacity / lanes`.
proof fn has_a_spare_block(index: CellIndex, bucket: Block) {
  require index.is_valid(), index.first_free == no_block, bucket < index.layout.buckets
  require is_full(index.tags[index.last_filled(bucket)])
  claim index.first_unused < index.tags.size

  (first, end) = (index.layout.buckets, index.first_unused)
  full = range_list(first, end + 1).map(block => index.full_block_for(block, bucket))

  // These blocks are all full, and all different.
  prove (every block in full { 0 <= block < end and is_full(index.tags[block]) }),
    full.all_distinct(block => block)
  full_blocks_fit(index, full)
}

// The block of this bucket's chain that took trips last: its first overflow block, or else itself.
spec fn CellIndex.last_filled(self, bucket: Int) -> Int {
  require 0 <= bucket < @tags.size

  if @next(bucket) == no_block { bucket } else { @next(bucket) }
}

// The full block that's counted for an overflow block. One that comes first in its chain needn't be
// full, so it gets its bucket. The one that the `growing` bucket is about to take, `first_unused`,
// gets the block that has just filled up.
spec fn CellIndex.full_block_for(self, block: Int, growing: Int) -> Int {
  require 0 <= growing < @tags.size

  if block == @first_unused { return @last_filled(growing) }
  if @height(block) + 1 == @height(@owner(block)) { @owner(block) } else { block }
}

proof fn full_blocks_fit(index: CellIndex, full: [Int]) {
  require index.has_trips(), full.all_distinct(block => block)
  require every block in full { 0 <= block < index.tags.size and is_full(index.tags[block]) }
  claim lanes * full.size <= index.capacity()

  held = range_list(0, lanes * full.size).map(at => index.slot_in(full, at))

  // Each slot has one block and one lane, so none comes up twice.
  prove held.all_distinct(slot => slot)
  pigeonhole_in_range(held, slot => slot, 1, index.capacity() + 1)
}

// Counts along the lanes of these blocks.
spec fn CellIndex.slot_in(self, blocks: [Int], at: Int) -> Int {
  if at >= 0 and blocks.get(at / lanes) is some(block) and 0 <= block < @slots.size {
    @slots[block][at % lanes]
  } else {
    0
  }
}
