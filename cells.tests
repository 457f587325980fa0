import random
import ./routes { distance }

fn at(x: Int, y: Int) -> Point { Point { x: i32(x), y: i32(y) } }

// An index, and the trips that it should hold.
type Trips {
  index: CellIndex,
  radius: u32,
  ends: Map<Slot, (Point, Point)> = Map(),
  blocks: Map<Slot, Block> = Map(),
}

fn Trips.new(capacity: Capacity, radius: u32) -> Trips {
  var index = CellIndex.new(capacity, radius)
  while index.room() < capacity { index.clear_and_double() }
  Trips { index, radius }
}

fn Trips.insert(edit self, slot: Slot, pickup: Point, dropoff: Point) {
  @blocks[slot] = @index.insert(slot, pickup, dropoff)
  @ends[slot] = (pickup, dropoff)
}

fn Trips.remove(edit self, slot: Slot) {
  block = @blocks.swap_remove(slot) else panic("only a trip that's in the index is removed")
  if @index.remove(slot, block) is some(moved) { @blocks[moved] = block }
  _ = @ends.swap_remove(slot)
}

fn Trips.visited(self, pickup: Point, dropoff: Point) -> Set<Slot> {
  var found = Set<Slot>()
  _ = @index.each_near(pickup, dropoff, slot => { found.add(slot) })
  found
}

// Measures each trip that a search visits, as the table does.
fn Trips.near(self, pickup: Point, dropoff: Point) -> Set<Slot> {
  var found = Set<Slot>()
  for slot in @visited(pickup, dropoff) {
    (from, to) = @ends.get(slot) else panic("only a trip that's in the index is visited")
    if max(distance(from, pickup), distance(to, dropoff)) <= @radius { found.add(slot) }
  }

  found
}

test "a trip is found only if both of its ends are within the radius" {
  var trips = Trips.new(4, 10)
  trips.insert(1, at(4, 6), at(100, -10))
  trips.insert(2, at(5, 6), at(100, 0))
  trips.insert(3, at(0, 0), at(94, -5))
  trips.insert(4, at(100, 0), at(0, 0))
  expect trips.visited(at(0, 0), at(100, 0)) == Set.of([Slot(1)])
}

test "a trip can be removed from the front, the middle or the end of its bucket" {
  var trips = Trips.new(3, 0), left = Set.of([Slot(1), 2, 3])
  for slot in left { trips.insert(slot, at(1, 2), at(3, 4)) }
  for slot in each([Slot(1), 2, 3], [Slot(2), 1, 3], [Slot(2), 3, 1], [Slot(3), 2, 1]) {
    trips.remove(slot)
    _ = left.swap_remove(slot)
    expect trips.visited(at(1, 2), at(3, 4)) == left
  }
}

// The capacities lie on both sides of a whole number of blocks, so that none is to spare.
test "piles of trips overflow their buckets, and give the blocks back" {
  capacity = each(15, 16, 30, 31, 100)
  piles = each(1, 3)
  var trips = Trips.new(capacity, 5), rng = random.new(capacity)
  var slots = List.filled_by(capacity, n => Slot(n + 1))
  for round in 0..6 {
    for slot in slots {
      if not trips.ends.has(slot) {
        trips.insert(slot, at((round + slot) % piles * 1000, 0), at(0, 0))
      }
    }

    rng.shuffle(edit slots)
    for slot in slots[..if round % 2 == 0 { capacity } else { capacity / 2 }] {
      trips.remove(slot)
      pickup = at(rng.below(piles) * 1000, 0)
      expect trips.near(pickup, at(0, 0))
        == Set.of(trips.ends.filter_map((id, ends) => if ends.0 == pickup { id } else { none }))
    }
  }
}

test "the largest radius works at the corners of the map" {
  (low, high) = (Int(i32.min_value()), Int(i32.max_value()))
  var trips = Trips.new(3, u32.max_value())
  trips.insert(1, at(high, low), at(low, high))
  trips.insert(2, at(high, low + 1), at(high, high))
  trips.insert(3, at(low, low), at(high, high))
  expect trips.near(at(low, low), at(high, high)) == Set.of([Slot(1), 3])
}

type Shift = Int where 0 <= it < 32
type Sign = Int where -1 <= it <= 1

test "a trip just on the radius is found, wherever it is" (
  radius: u32,
  shift: Shift,
  place: [i32; 4],
  steps: [Sign; 2],
  is_east: [Bool; 2],
) {
  reach = Int(radius) >> shift
  ends = [0, 1].map(end => {
    (x, y) = (Int(place[2 * end]), Int(place[2 * end + 1]))
    (east, north) = if is_east[end] { (steps[end] * reach, 0) } else { (0, steps[end] * reach) }
    (at(x, y), Point { x: i32.of(x + east) else i32(x), y: i32.of(y + north) else i32(y) })
  })

  var trips = Trips.new(5000, u32(reach))
  trips.insert(1, ends[0].0, ends[1].0)
  expect trips.visited(ends[0].1, ends[1].1) == Set.of([Slot(1)])
}

// The radii lie on both sides of where a tick is one unit. A small index has many collisions, and a
// large one doesn't find a trip by luck when it probes the wrong cell pair.
test "a search finds just what a scan of every trip does" {
  radius = each(0, 1, 2, 3, 4, 5, 8, 9, 15, 16, 500)
  var trips = Trips.new(each(60, 5000), u32(radius)), rng = random.new(radius)
  var places = List<[Int; 4]>()
  for slot in 1..=60 {
    trip = [0; 4].map(_ => rng.between(-radius - 1, radius + 1))
    trips.insert(Slot(slot), at(trip[0], trip[1]), at(trip[2], trip[3]))
    places.push([trip[0], trip[1], trip[2], trip[3]])
  }

  for _ in 0..300 {
    probe = [0; 4].map(_ => rng.between(-radius - 1, radius + 1))
    var expected = Set<Slot>()
    for position, trip in places {
      gaps = List.filled_by(4, axis => (trip[axis] - probe[axis]).abs())
      if gaps[0] + gaps[1] <= radius and gaps[2] + gaps[3] <= radius {
        expected.add(Slot(position + 1))
      }
    }

    expect trips.near(at(probe[0], probe[1]), at(probe[2], probe[3])) == expected
  }
}

// The freed block's number belongs to a bucket once the index has doubled.
test "blocks that were freed before the index grew aren't used after it" {
  var trips = Trips { index: CellIndex.new(500, 5), radius: 5 }
  for slot in 1..=50 { trips.insert(Slot(slot), at(0, 0), at(0, 0)) }
  for slot in 1..=50 { trips.remove(Slot(slot)) }
  expect trips.index.first_free != no_block

  trips.index.clear_and_double()
  pickups = List.filled_by(200, n => at(if n < 150 { 1000 * (n + 1) } else { 0 }, 0))
  for n, pickup in pickups { trips.insert(Slot(n + 1), pickup, at(0, 0)) }
  for n, pickup in pickups {
    expect trips.near(pickup, at(0, 0)).has(Slot(n + 1))
    trips.remove(Slot(n + 1))
  }
}
