// A hash table of trips, keyed by the pair of map cells where each one starts and ends.
//
// The cells are squares in the coordinates x + y and x - y. There, the points within a grid
// distance of a place form a square too, so cells fit the search area with half as much waste at
// each end. Each of the four axes is measured in ticks, 32 to a cell, and a tick is chosen so that
// a search is also 32 ticks wide. So it touches two cells on each axis, and 16 pairs in all.
//
// A bucket is one cache line of tags. A tag packs a trip's four ticks into 32 bits, so that two
// vector instructions tell which trips of a bucket are near, without reading any of them.

part proofs/cells, proofs/keys, proofs/search

import masks { Lane16, bitmask_x16, clear_first_set_bit, first_set_bit }
import ./routes { Point }
import ./slots { Block, Capacity, Slot, no_slot }

type Axis = Int where 0 <= it < 4

const cell_bits = 5
const cell_ticks = 1 << cell_bits
const fraction_bits = 26

// How far a search reaches to each side, in ticks with a fraction. Rounding takes up the last tick.
const reach = (cell_ticks - 1) << (fraction_bits - 1)

// A cell pair's hash is the sum of its four coordinates, each times one of these odd numbers. So a
// neighbor's hash is one addition away.
const strides: [u32; 4] = [0x9e37_79b9, 0xc2b2_ae3d, 0xd6e8_feb9, 0xa076_1d65]
const neighbors: [u32; 16] = neighbor_strides()

// A tag is an odd number that has a trip's ticks added in, 8 bits apart. Subtract it from the tag
// of a search's high corner, and a trip inside leaves four numbers below 32, with none of the far
// bits set. An empty lane is 0, which leaves an odd number.
const low_to_high: u32 = 0x1f1f_1f1f << 1
const far_bits = ~low_to_high

// Trips are kept in blocks, one to a lane. The first blocks are the buckets, and the rest are for
// their overflow.
type Row = [u32; 16]

const no_block: Block = 0
const lanes = 15

// The index starts small and doubles as it fills, so that it takes no more of the processor's cache
// than it needs. Trips come in clumps, so if the buckets were any fuller, many would overflow.
const first_bucket_bits = 4
const trips_per_bucket = 7

// The last lane has a link in place of a trip. Among the tags, it names the next block of the
// bucket's chain. Among the slots of an overflow block, it's the bucket that the chain starts at.
//
// Every block of a chain is full, but for the first one after the bucket, which is never empty.
const link = 15
const trip_lanes: u64 = (1 << lanes) - 1

// A link is odd, or 0 at the end of a chain. So a search that tests only its lowest bit finds that
// a bucket has overflowed at no extra cost.
fn link_to(block: Block) -> u32 { 2 * block + 1 }

inline fn next_block(tags: Row) -> Block { tags[link] >> 1 }

type Key { hash: u32, tag: u32 }

// The ticks in a unit of distance, with a fraction.
type Scale = Int where 0 <= it <= 2 * reach

// How far a search's corner is before its center, on every axis.
type Back = Int where 0 <= it <= reach

pub type CellIndex {
  scale: Scale,
  // A hash's top bits choose its bucket. With its low bits, trips whose tags are alike by chance
  // would tend to share a bucket too.
  hash_shift: Int where 0 < it < 32,
  tags: List<Row>,
  slots: List<Row>,
  // Overflow blocks are taken from a list of those that were freed, and then in order.
  first_free: Block,
  first_unused: Block,
  // What the blocks stand for.
  layout: ProofOnly<Layout>,
}

pub spec data Trip { pickup: Point, dropoff: Point, block: Block }

pub spec fn Trip.is_within(self, radius: u32, pickup: Point, dropoff: Point) -> Bool {
  routes.blocks(@pickup, pickup) <= radius and routes.blocks(@dropoff, dropoff) <= radius
}

// The trip that's filed under a slot, if there is one.
pub spec fn CellIndex.trip(self, slot: Int) -> Trip? { @layout.trips.get(slot) else none }

pub spec fn CellIndex.capacity(self) -> Int { @layout.trips.size - 1 }

pub spec fn CellIndex.radius(self) -> u32 { @layout.radius }

// Each trip is in one lane of its bucket's chain, and the lanes hold nothing else.
pub spec fn CellIndex.is_valid(self) -> Bool {
  opaque
  @is_valid_except(no_block)
}

pub spec fn CellIndex.is_shaped_like(self, other: CellIndex) -> Bool {
  @capacity() == other.capacity() and @radius() == other.radius() and @room() == other.room()
}

pub fn CellIndex.new(capacity: Capacity, radius: u32) -> CellIndex {
  claim never panics
  claim result.is_valid() and result.capacity() == capacity and result.radius() == radius
  claim every slot: Slot { result.trip(slot) is none }

  most_bits = max(u64((capacity - 1) / trips_per_bucket).bit_width(), 1)
  bits = min(most_bits, first_bucket_bits)
  blocks = (1 << most_bits) + capacity / lanes
  CellIndex {
    scale: scale_for(radius),
    hash_shift: 32 - bits,
    tags: List.filled(blocks, [u32(0); 16]),
    slots: List.filled(blocks, [u32(0); 16]),
    first_free: no_block,
    first_unused: Block(1 << bits),
    layout: proof_only(Layout.empty(capacity, radius, most_bits, 1 << bits)),
  }
}

// How many trips the index is meant to hold at its present size.
pub fn CellIndex.room(self) -> Int { @buckets() * trips_per_bucket }

// Forgets every trip, and doubles the room.
pub fn CellIndex.clear_and_double(edit self) {
  proved require @is_valid(), @room() < @capacity()
  claim never panics
  claim @is_valid() and @capacity() == (old self).capacity() and @radius() == (old self).radius()
  claim @room() == 2 * (old self).room()
  claim every slot: Slot { @trip(slot) is none }

  @tags[..@first_unused].fill([u32(0); 16])
  @slots[..@first_unused].fill([u32(0); 16])
  @hash_shift -= 1
  @first_free = no_block
  @first_unused = Block(@buckets())
  @layout = proof_only(Layout.empty(@capacity(), @radius(), @layout.most_bits, @buckets()))
}

// Returns the block that now has the slot.
pub inline fn CellIndex.insert(edit self, slot: Slot, pickup: Point, dropoff: Point) -> Block {
  proved require @is_valid(), 1 <= slot <= @capacity(), @trip(slot) is none
  claim never panics
  claim @is_valid() and @is_shaped_like(old self)
  claim @trip(slot) == Trip { pickup, dropoff, block: result }
  claim every other: Slot { other == slot or @trip(other) == (old self).trip(other) }

  Key { hash, tag } = key_of(pickup, dropoff, @scale, 0)
  var block = @bucket_of(hash), free = lanes_with(@tags[block], 0)
  if free == 0 {
    block = @overflow_with_room(block)
    free = lanes_with(@tags[block], 0)
  }

  lane = first_set_bit(free)
  prove @is_valid_except(block) and @is_in_chain(block, @bucket_of(hash))
  prove 0 <= lane < lanes and @tags[block][lane] == 0
  @tags[block][lane] = tag
  @slots[block][lane] = slot
  @layout =
    proof_only(@layout.with_trip(slot, Trip { pickup, dropoff, block }, lane, Key { hash, tag }))
  prove @has_sizes()
  prove @has_chains()
  prove @has_trips()
  prove @has_keys()
  prove @is_packed(no_block)
  block
}

// Takes a slot out of its block. If another slot moves to that block to fill the gap, it's
// returned.
pub inline fn CellIndex.remove(edit self, slot: Slot, block: Block) -> Slot? {
  proved require @is_valid(), @trip(slot)?.block == block
  claim never panics
  claim terminates
  claim @is_valid() and @is_shaped_like(old self) and @has_removed(old self, slot, block, result)

  lane = first_set_bit(lanes_with(@slots[block], slot))
  prove lane == @layout.lanes[slot]
  if block >= @buckets() or next_block(@tags[block]) != no_block {
    return @remove_from_chain(block, lane)
  }

  prove block < @layout.buckets and @height(block) == 0
  @tags[block][lane] = 0
  @slots[block][lane] = no_slot
  @layout = proof_only(@layout.without(slot))
  prove @has_chains()
  prove @has_trips()
  prove @has_keys()
  prove @is_packed(no_block)
  none
}

// Whether just this slot's trip has gone, and the rest are where they were, but for one that has
// moved to its block.
pub spec fn CellIndex.has_removed(
  self,
  before: CellIndex,
  slot: Slot,
  block: Block,
  moved: Slot?,
) -> Bool {
  @trip(slot) is none
    and (if moved is some(other) {
      before.trip(other) is some(trip) and @trip(other) == Trip { ..trip, block }
    })
    and every other: Slot {
      other == slot or other == moved or @trip(other) == before.trip(other)
    }
}

// Starts to load what `remove` will read.
pub inline fn CellIndex.prefetch(self, block: Block) {
  @tags.prefetch(block)
  @slots.prefetch(block)
}

// Visits every trip that both starts and ends within the radius of this one, in no particular
// order. It also visits a few that don't, and visits a trip more than once if several of the probed
// cell pairs share its bucket. The result lists the slots that it visited.
pub inline fn CellIndex.each_near(
  self,
  pickup: Point,
  dropoff: Point,
  visit: fn(Slot),
) -> ProofOnly<List<Slot>> {
  proved require @is_valid()
  claim every slot: Slot {
    if @trip(slot) is some(trip) and trip.is_within(@radius(), pickup, dropoff) { result.has(slot) }
  }

  corner = key_of(pickup, dropoff, @scale, reach)
  (in_buckets, has_overflow) = @search_buckets(corner, visit)
  visited = if has_overflow { @search_overflow(corner, in_buckets, visit) } else { in_buckets }
  proof misses_nothing(self, visited, pickup, dropoff)
  visited
}

// Visits the near trips in the 16 buckets that are probed from this corner. It returns the slots
// that it visited, and whether any of those buckets has overflowed.
inline fn CellIndex.search_buckets(
  self,
  corner: Key,
  visit: fn(Slot),
) -> (ProofOnly<List<Slot>>, Bool) {
  proved require @is_valid(), corner.tag & 1 == 1
  claim @has_seen_buckets(result.0, corner)
  claim result.1 or @has_seen_overflow(result.0, corner)

  high = corner.tag +% low_to_high
  prove @has_sizes() and @buckets() == @layout.buckets and high & 1 == 1
  var found = @probe(corner)
  spec hits = found
  spec var visited = List<Slot>()

  // A lane is busy until each probe that hit it has been visited. One loop takes all of those,
  // since the end of each loop is a branch that can't be predicted.
  hit_lanes = u64(bitmask_x16(lane => found[lane] != 0))
  var busy = hit_lanes & trip_lanes
  prove every lane in 0..64 { has_bit(hit_lanes, lane) == (lane < 16 and found[lane] != 0) }
  while busy != 0 {
    invariant every lane in 0..64 { has_bit(busy, lane) == (lane < lanes and found[lane] != 0) }
    invariant every lane in 0..lanes {
      every probe in 0..64 {
        if has_bit(found[lane], probe) { has_bit(hits[lane], probe) }
      }
    }

    invariant every lane in 0..lanes {
      every probe in 0..16 {
        if has_bit(hits[lane], probe) {
          has_bit(found[lane], probe) or visited.has(@slots[@probed(corner, probe)][lane])
        }
      }
    }

    decreases found.sum()

    lane = first_set_bit(busy)
    probes = u64(found[lane])
    rest = clear_first_set_bit(probes)
    found[lane] = u32(rest)
    busy = clear_first_set_bit_if(busy, rest == 0)
    prove first_set_bit(probes) < 16 and has_bit(hits[lane], first_set_bit(probes))
    slot = @slots[@probed(corner, first_set_bit(probes))][lane]
    prove @trip(slot) is not none by {
      near_lane_has_a_trip(self, @probed(corner, first_set_bit(probes)), lane, high)
    }

    visit(slot)
    spec visited = visited + [slot]
  }

  prove @has_seen_buckets(visited, corner)
  has_overflow = hit_lanes >> link != 0
  if not has_overflow {
    prove every probe in 0..16 { @tags[@probed(corner, probe)][link] % 2 == 0 } by {
      prove not has_bit(hits[link], probe)
      prove not is_near(@tags[@probed(corner, probe)], link, high)
    }

    prove every probe in 0..16 { @has_seen_chain(visited, @probed(corner, probe), 0, high) } by {
      starts_a_chain(self, @probed(corner, probe))
    }
  }

  (proof_only(visited), has_overflow)
}

// Visits the near trips in those buckets' overflow blocks, and adds their slots to the list.
inline fn CellIndex.search_overflow(
  self,
  corner: Key,
  in_buckets: ProofOnly<List<Slot>>,
  visit: fn(Slot),
) -> ProofOnly<List<Slot>> {
  proved require @is_valid(), corner.tag & 1 == 1, @has_seen_buckets(in_buckets, corner)
  claim @has_seen_buckets(result, corner) and @has_seen_overflow(result, corner)

  high = corner.tag +% low_to_high
  spec var visited: List<Slot> = in_buckets
  for probe in 0..16 {
    // The list only grows, so what was seen in the buckets stays seen.
    invariant @has_seen_buckets(visited, corner)
    invariant every done in 0..probe { @has_seen_chain(visited, @probed(corner, done), 0, high) }

    bucket = @probed(corner, probe)
    spec start = visited
    spec var left = @height(bucket)
    var block = next_block(@tags[bucket])
    proof starts_a_chain(self, bucket)
    proof follows_a_link(self, bucket, bucket)
    while block != no_block {
      // So does what was seen in the earlier chains.
      invariant every slot in start { visited.has(slot) }
      invariant if block == no_block {
        left == 0
      } else {
        @is_in_chain(block, bucket) and left == @height(block) + 1 and left > 0
      }

      invariant @has_seen_chain(visited, bucket, left, high)
      decreases left

      row = @tags[block]
      spec earlier = visited
      var near = near_lanes(row, high)
      while near != 0 {
        invariant every slot in earlier { visited.has(slot) }
        invariant every lane in 0..64 {
          if has_bit(near, lane) { lane < lanes and is_near(row, lane, high) }
        }

        invariant every lane in 0..lanes {
          if is_near(row, lane, high) { has_bit(near, lane) or visited.has(@slots[block][lane]) }
        }

        decreases near

        slot = @slots[block][first_set_bit(near)]
        prove @trip(slot) is not none by {
          near_lane_has_a_trip(self, block, first_set_bit(near), high)
        }

        visit(slot)
        spec visited = visited + [slot]
        near = clear_first_set_bit(near)
      }

      proof follows_a_link(self, bucket, block)
      block = next_block(row)
      spec left -= 1
    }
  }

  proof_only(visited)
}

// This needs no branch. Subtracting 1 borrows from the first set bit, so the `&` clears just that
// one, and subtracting 0 leaves them all.
inline fn clear_first_set_bit_if(bits: u64, should_clear: Bool) -> u64 {
  proved require bits != 0
  claim never panics
  claim result == if should_clear { clear_first_set_bit(bits) } else { bits }

  bits & (bits - u64(should_clear))
}

// For each lane, the result has a bit for each probe that found a near trip there.
inline fn CellIndex.probe(self, corner: Key) -> [u32; 16] {
  proved require @has_sizes()
  claim never panics
  claim every lane in 0..16 {
    every probe in 0..64 {
      has_bit(result[lane], probe)
        == (probe < 16 and is_near(@tags[@probed(corner, probe)], lane, corner.tag +% low_to_high))
    }
  }

  high = corner.tag +% low_to_high
  buckets = @tags[..@buckets()]
  var found = [u32(0); 16]
  for probe in 0..16 {
    invariant every lane in 0..16 {
      every bit in 0..64 {
        has_bit(found[lane], bit)
          == (bit < probe and is_near(@tags[@probed(corner, bit)], lane, high))
      }
    }

    row = buckets[@probed(corner, probe)]
    for lane in 0..16 {
      found[lane] |= if is_near(row, lane, high) { u32(1) << probe } else { 0 }
    }
  }

  found
}

inline fn CellIndex.probed(self, corner: Key, probe: Lane16) -> Block {
  claim result < @buckets()

  @bucket_of(corner.hash +% neighbors[probe])
}

inline fn near_lanes(tags: Row, high: u32) -> u64 {
  claim every lane in 0..64 {
    has_bit(result, lane) == (lane < lanes and is_near(tags, lane, high))
  }

  u64(bitmask_x16(lane => is_near(tags, lane, high))) & trip_lanes
}

inline fn lanes_with(row: Row, value: u32) -> u64 {
  claim every lane in 0..64 {
    has_bit(result, lane) == (lane < lanes and row[lane] == value)
  }

  claim (result == 0) == every lane in 0..lanes { row[lane] != value }

  u64(bitmask_x16(lane => row[lane] == value)) & trip_lanes
}

inline fn is_near(tags: Row, lane: Lane16, high: u32) -> Bool {
  (high -% tags[lane]) & (if lane == link { 1 } else { far_bits }) == 0
}

// Returns the block after a full bucket, and first adds a new one there if that has no free lane.
fn CellIndex.overflow_with_room(edit self, bucket: Block) -> Block {
  proved require @is_valid(), bucket < @layout.buckets, is_full(@tags[bucket])
  claim never panics
  claim @is_valid_except(result)
    and @is_shaped_like(old self)
    and @layout.trips == old @layout.trips
  claim @hash_shift == old @hash_shift and @scale == old @scale
  claim @is_in_chain(result, bucket) and not is_full(@tags[result])

  next = next_block(@tags[bucket])
  if next != no_block and lanes_with(@tags[next], 0) != 0 { return next }

  var block = @first_free
  if block == no_block {
    proof has_a_spare_block(self, bucket)
    block = @first_unused
    @first_unused += 1
  } else {
    @first_free = next_block(@tags[block])
  }

  @tags[block][link] = replace(edit @tags[bucket][link], link_to(block))
  @slots[block][link] = bucket
  @layout = proof_only(@layout.with_overflow(bucket, block))
  prove @has_sizes()
  prove @has_chains()
  prove @has_trips()
  block
}

// Fills the gap with a trip from the one block of the chain that needn't be full.
fn CellIndex.remove_from_chain(edit self, block: Block, lane: Int) -> Slot? {
  proved require @is_valid(), block < @slots.size, 0 <= lane < lanes, @slots[block][lane] != no_slot
  proved require block >= @layout.buckets or @next(block) != no_block
  claim never panics
  claim terminates
  claim @is_valid() and @is_shaped_like(old self)
  claim @has_removed(old self, old @slots[block][lane], block, result)

  bucket = if block < @buckets() { block } else { @slots[block][link] }
  donor = next_block(@tags[bucket])
  prove @is_in_chain(block, bucket) and @is_in_chain(donor, bucket) and donor >= @layout.buckets
  used = used_lanes(@tags[donor])
  from = first_set_bit(used)
  prove from < lanes and @tags[donor][from] != 0
  moved = @slots[donor][from]
  @move_trip(donor, from, block, lane)

  prove every k in 0..lanes {
    has_bit(clear_first_set_bit(used), k) == (@tags[donor][k] != 0)
  }

  prove (clear_first_set_bit(used) == 0) == is_empty(@tags[donor])
  if clear_first_set_bit(used) == 0 { @free_overflow(bucket, donor) }
  if block == donor { none } else { moved }
}

inline fn used_lanes(tags: Row) -> u64 {
  claim every lane in 0..64 { has_bit(result, lane) == (lane < lanes and tags[lane] != 0) }

  ~lanes_with(tags, 0) & trip_lanes
}

// Moves a trip from the block after a bucket, over another trip of that chain.
inline fn CellIndex.move_trip(edit self, donor: Block, from: Int, block: Block, lane: Int) {
  proved require @is_valid(), donor != no_block, 0 <= from < lanes, 0 <= lane < lanes
  proved require @is_in_chain(block, @owner(block)), donor == @next(@owner(block))
  proved require @tags[donor][from] != 0, @slots[block][lane] != no_slot
  claim never panics
  claim @is_valid_except(donor) and @is_shaped_like(old self) and @hash_shift == old @hash_shift
  claim @has_removed(
    old self,
    old @slots[block][lane],
    block,
    if block == donor { none } else { old @slots[donor][from] },
  )
  claim every k in 0..lanes {
    (@tags[donor][k] != 0) == (k != from and old @tags[donor][k] != 0)
  }

  claim @next((old self).owner(block)) == donor

  spec gone = @slots[block][lane]
  moved = @slots[donor][from]
  prove @trip(moved)?.block == donor and @trip(gone)?.block == block
  @tags[block][lane] = @tags[donor][from]
  @slots[block][lane] = moved
  @tags[donor][from] = 0
  @slots[donor][from] = no_slot
  @layout = proof_only(@layout.with_move(moved, block, lane).without(gone))
  prove @has_sizes()
  prove @has_chains()
  prove @has_trips()
  prove @has_keys()
  prove @is_packed(donor)
}

// Moves the empty block that follows a bucket to the list of free ones.
inline fn CellIndex.free_overflow(edit self, bucket: Block, block: Block) {
  proved require @is_valid_except(block), bucket < @layout.buckets
  proved require block != no_block, block == @next(bucket), is_empty(@tags[block])
  claim never panics
  claim @is_valid() and @is_shaped_like(old self) and @layout.trips == old @layout.trips

  @layout = proof_only(@layout.with_free(bucket, block, @first_free))
  @tags[bucket][link] = replace(edit @tags[block][link], link_to(@first_free))
  @first_free = block
  prove @has_sizes()
  prove @has_chains()
  prove @has_trips()
  prove @has_keys()
  prove @is_packed(no_block)
}

inline fn CellIndex.bucket_of(self, hash: u32) -> Block { hash >> @hash_shift }

inline fn CellIndex.buckets(self) -> Int { Int(@bucket_of(u32.max_value())) + 1 }

fn scale_for(radius: u32) -> Scale {
  claim result * radius <= reach

  2 * reach / max(2 * Int(radius), 1)
}

// Returns the key of the place that's `back` ticks before this trip on every axis.
inline fn key_of(pickup: Point, dropoff: Point, scale: Scale, back: Back) -> Key {
  claim never panics
  claim result.tag & 1 == 1

  // As a loop over the axes, this becomes vector code that takes several times as long to answer.
  (a, b) = ticks(pickup, scale, back)
  (c, d) = ticks(dropoff, scale, back)
  pack(a, b, c, d)
}

inline fn pack(a: Int, b: Int, c: Int, d: Int) -> Key {
  Key {
    hash: hash_of(a, 0) +% hash_of(b, 1) +% (hash_of(c, 2) +% hash_of(d, 3)),
    tag: 1 +% tag_of(a, 0) +% tag_of(b, 1) +% (tag_of(c, 2) +% tag_of(d, 3)),
  }
}

inline fn hash_of(tick: Int, axis: Axis) -> u32 { u32.wrap(tick >> cell_bits) *% strides[axis] }

inline fn tag_of(tick: Int, axis: Axis) -> u32 { u32.wrap(tick) <<% (8 * axis + 1) }

inline fn ticks(at: Point, scale: Scale, back: Back) -> (Int, Int) {
  (x, y) = (Int(at.x) * scale - back, Int(at.y) * scale)
  ((x + y) >> fraction_bits, (x - y) >> fraction_bits)
}

fn neighbor_strides() -> [u32; 16] {
  var sums = [u32(0); 16]
  for axis in 0..4 {
    for at in 0..1 << axis { sums[(1 << axis) + at] = sums[at] +% strides[axis] }
  }

  sums
}
