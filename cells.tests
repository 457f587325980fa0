import random

fn at(x: Int, y: Int) -> Point { Point { x: i32(x), y: i32(y) } }

fn CellIndex.near(self, pickup: Point, dropoff: Point) -> Set<Slot> {
  var found = Set<Slot>()
  @each_near(pickup, dropoff, slot => { found.add(slot) })
  found
}

test "a trip is found only if both of its ends are within the radius" {
  var index = CellIndex.new(4, 10)
  index.insert(1, at(4, 6), at(100, -10))
  index.insert(2, at(5, 6), at(100, 0))
  index.insert(3, at(0, 0), at(94, -5))
  index.insert(4, at(100, 0), at(0, 0))
  expect index.near(at(0, 0), at(100, 0)) == Set.of([Slot(1)])
}

test "a trip can be removed from the front, the middle or the end of its list" {
  var index = CellIndex.new(3, 0), left = Set.of([Slot(1), 2, 3])
  for slot in left { index.insert(slot, at(1, 2), at(3, 4)) }
  for slot in each([Slot(1), 2, 3], [Slot(2), 1, 3], [Slot(2), 3, 1], [Slot(3), 2, 1]) {
    index.remove(slot)
    _ = left.swap_remove(slot)
    expect index.near(at(1, 2), at(3, 4)) == left
  }
}

test "the largest radius works at the corners of the map" {
  (low, high) = (Int(i32.min_value()), Int(i32.max_value()))
  var index = CellIndex.new(3, u32.max_value())
  index.insert(1, at(high, low), at(low, high))
  index.insert(2, at(high, low + 1), at(high, high))
  index.insert(3, at(low, low), at(high, high))
  expect index.near(at(low, low), at(high, high)) == Set.of([Slot(1), 3])
}

// The radii lie on both sides of the powers of two, where the cell size changes. A small index has
// many collisions, and a large one doesn't find a trip by luck when it probes the wrong cell pair.
test "a search finds just what a scan of every trip does" {
  radius = each(0, 1, 2, 3, 4, 5, 8, 9)
  var index = CellIndex.new(each(60, 5000), u32(radius)), rng = random.new(radius)
  var trips = List<[Int; 4]>()
  for slot in 1..=60 {
    trip = [0; 4].map(_ => rng.between(-radius - 1, radius + 1))
    index.insert(Slot(slot), at(trip[0], trip[1]), at(trip[2], trip[3]))
    trips.push([trip[0], trip[1], trip[2], trip[3]])
  }

  for _ in 0..300 {
    probe = [0; 4].map(_ => rng.between(-radius - 1, radius + 1))
    var expected = Set<Slot>()
    for position, trip in trips {
      gaps = List.filled_by(4, axis => (trip[axis] - probe[axis]).abs())
      if gaps[0] + gaps[1] <= radius and gaps[2] + gaps[3] <= radius {
        expected.add(Slot(position + 1))
      }
    }

    expect index.near(at(probe[0], probe[1]), at(probe[2], probe[3])) == expected
  }
}
