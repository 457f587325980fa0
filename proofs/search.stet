// Why a search of the cell index visits every near trip, and only slots that have one.

part of cells

// Whether each lane of this block whose tag is near has been visited.
spec fn CellIndex.has_seen(self, visited: [Slot], block: Int, high: u32) -> Bool {
  0 <= block < min(@tags.size, @slots.size) and every lane in 0..lanes {
    if is_near(@tags[block], lane, high) { visited.has(@slots[block][lane]) }
  }
}

// The same, for a bucket's overflow blocks, apart from the last `left` of them.
spec fn CellIndex.has_seen_chain(self, visited: [Slot], bucket: Int, left: Int, high: u32) -> Bool {
  every block in @layout.buckets..@first_unused {
    if @owner(block) == bucket and @height(block) >= left { @has_seen(visited, block, high) }
  }
}

// The same, for all the buckets that a search from this corner probes.
spec fn CellIndex.has_seen_buckets(self, visited: [Slot], corner: Key) -> Bool {
  every probe in 0..16 {
    @has_seen(visited, @probed(corner, probe), corner.tag +% low_to_high)
  }
}

// The same, for all of their overflow blocks.
spec fn CellIndex.has_seen_overflow(self, visited: [Slot], corner: Key) -> Bool {
  every probe in 0..16 {
    @has_seen_chain(visited, @probed(corner, probe), 0, corner.tag +% low_to_high)
  }
}

proof fn near_lane_has_a_trip(index: CellIndex, block: Block, lane: Lane16, high: u32) {
  require index.is_valid(), block < index.tags.size, lane < lanes
  require high & 1 == 1, is_near(index.tags[block], lane, high)
  claim index.trip(index.slots[block][lane]) is not none
}

proof fn starts_a_chain(index: CellIndex, bucket: Block) {
  require index.is_valid(), bucket < index.layout.buckets
  claim index.is_in_chain(bucket, bucket)
  claim index.tags[bucket][link] % 2 == 1 or index.height(bucket) == 0
  claim every block in index.layout.buckets..index.first_unused {
    if index.owner(block) == bucket { 0 <= index.height(block) < index.height(bucket) }
  }
}

proof fn follows_a_link(index: CellIndex, bucket: Block, block: Block) {
  require index.is_valid(), index.is_in_chain(block, bucket)
  claim index.is_linked(block)
  claim every other in 0..index.first_unused {
    if index.owner(other) == bucket and index.height(other) == index.height(block) {
      other == block
    }
  }
}

proof fn misses_nothing(index: CellIndex, visited: [Slot], pickup: Point, dropoff: Point) {
  spec corner = key_of(pickup, dropoff, index.scale, reach)
  spec high = corner.tag +% low_to_high

  require index.is_valid()
  require index.has_seen_buckets(visited, corner), index.has_seen_overflow(visited, corner)

  claim every slot: Slot {
    if index.trip(slot) is some(trip) and trip.is_within(index.radius(), pickup, dropoff) {
      visited.has(slot)
    }
  } by {
    if index.trip(slot) is some(trip) {
      (key, lane) = (index.layout.keys[slot], index.layout.lanes[slot])
      prove key == key_of(trip.pickup, trip.dropoff, index.scale, 0)
      near_trip_is_covered(pickup, dropoff, trip.pickup, trip.dropoff, index.scale, index.radius())
      prove covers(corner, key)
      prove 0 <= lane < lanes
        and index.tags[trip.block][lane] == key.tag
        and index.slots[trip.block][lane] == slot
      prove is_near(index.tags[trip.block], lane, high)
      bucket = index.bucket_of(key.hash)
      prove index.is_in_chain(trip.block, bucket)
      prove any probe in 0..16 { index.probed(corner, probe) == bucket }
    }
  }
}
