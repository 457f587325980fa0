// A hash table of trips, keyed by the pair of map cells where each one starts and ends.
//
// The cells are squares in the coordinates x + y and x - y. There, the points within a grid
// distance of a place form a square too, so cells fit the search area with half as much waste at
// each end. A cell is at least as wide as that area, so a search touches one or two cells on each
// of the four axes, and at most 16 pairs.

import ./routes { Point, distance }
import ./slots { Capacity, Slot, bucket_bits, no_slot }

const max_probes = 16

// A search mostly probes cell pairs that hold nothing, and is quick if their buckets are empty too.
const buckets_per_slot = 4

// A cell pair's hash is the sum of its four coordinates, each times one of these odd numbers. So a
// neighbor's hash is one addition away.
const strides: [u64; 4] = [
  0x9e37_79b9_7f4a_7c15,
  0xc2b2_ae3d_27d4_eb4f,
  0xd6e8_feb8_6659_fd93,
  0xa076_1d64_78bd_642f,
]

// This has only what a search reads, so that as many as possible fit in the processor's cache.
type Node { pickup: Point, dropoff: Point, next: Slot, previous: Slot }

pub type CellIndex {
  radius: u32,
  // A cell is 2^cell_bits wide.
  cell_bits: Int where 0 <= it <= 33,
  // A hash's top bits choose its bucket.
  hash_shift: Int where 0 <= it <= 63,
  // The first slot of each bucket's doubly linked list.
  heads: List<Slot>,
  nodes: List<Node>,
}

pub fn CellIndex.new(capacity: Capacity, radius: u32) -> CellIndex {
  bits = bucket_bits(capacity, buckets_per_slot)
  origin = Point { x: 0, y: 0 }
  unused = Node { pickup: origin, dropoff: origin, next: no_slot, previous: no_slot }
  CellIndex {
    radius,
    cell_bits: if radius == 0 { 0 } else { (2 * u64(radius) - 1).bit_width() },
    hash_shift: 64 - bits,
    heads: List.filled(1 << bits, no_slot),
    nodes: List.filled(capacity + 1, unused),
  }
}

// The slot must not be in the index already.
pub fn CellIndex.insert(edit self, slot: Slot, pickup: Point, dropoff: Point) {
  next = replace(edit @heads[@bucket_of(pickup, dropoff)], slot)
  @nodes[slot] = Node { pickup, dropoff, next, previous: no_slot }
  @nodes[next].previous = slot
}

// The slot must be in the index.
pub fn CellIndex.remove(edit self, slot: Slot) {
  Node { pickup, dropoff, next, previous } = @nodes[slot]
  @nodes[next].previous = previous
  if previous == no_slot {
    @heads[@bucket_of(pickup, dropoff)] = next
  } else {
    @nodes[previous].next = next
  }
}

// Starts to load what `remove` will read first.
pub fn CellIndex.prefetch_slot(self, slot: Slot) { @nodes.prefetch(slot) }

// Visits every trip that both starts and ends within the radius of this one, in no particular
// order. A trip is visited more than once if several of the probed cell pairs share its bucket.
pub fn CellIndex.each_near(self, pickup: Point, dropoff: Point, visit: fn(Slot)) {
  (hashes, probes) = @hashes_near(pickup, dropoff)

  // The lists are walked side by side, through a ring that has the next slot of each. That lets
  // their cache misses overlap, and the end of a list costs no branch.
  var ring = [no_slot; max_probes], front = 0, back = 0
  for hash in hashes[..probes] {
    head = @heads[Int(hash >> @hash_shift)]
    @nodes.prefetch(head)
    ring[back % max_probes] = head
    back += Int(head != no_slot)
  }

  while front < back {
    slot = ring[front % max_probes]
    front += 1
    node = @nodes[slot]
    ring[back % max_probes] = node.next
    back += Int(node.next != no_slot)
    if max(distance(pickup, node.pickup), distance(dropoff, node.dropoff)) <= @radius {
      visit(slot)
    }
  }
}

// Returns the hashes of the cell pairs that a search has to probe, and how many there are.
inline fn CellIndex.hashes_near(self, pickup: Point, dropoff: Point) -> ([u64; max_probes], Int) {
  place = axes(pickup, dropoff)
  var hashes = [u64(0); max_probes], count = 1
  for axis in 0..4 {
    hashes[0] +%= u64.wrap((place[axis] - @radius) >> @cell_bits) *% strides[axis]
  }

  // An axis on which the search crosses a cell's edge doubles the list. The copies are written
  // either way, and only counted if it does.
  for axis in 0..4 {
    for at in reverse 0..1 << axis { hashes[count + at] = hashes[at] +% strides[axis] }
    crosses = (place[axis] - @radius) >> @cell_bits != (place[axis] + @radius) >> @cell_bits
    count <<= Int(crosses)
  }

  (hashes, count)
}

fn CellIndex.bucket_of(self, pickup: Point, dropoff: Point) -> Int {
  place = axes(pickup, dropoff)
  var hash: u64 = 0
  for axis in 0..4 {
    hash +%= u64.wrap(place[axis] >> @cell_bits) *% strides[axis]
  }

  Int(hash >> @hash_shift)
}

fn axes(pickup: Point, dropoff: Point) -> [Int; 4] {
  [
    Int(pickup.x) + pickup.y,
    Int(pickup.x) - pickup.y,
    Int(dropoff.x) + dropoff.y,
    Int(dropoff.x) - dropoff.y,
  ]
}
