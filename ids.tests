test "ids that share a bucket can be removed in any order" {
  var index = IdIndex.new(3)
  ids = List.filled_by(4, n => 7 + u64(n) * index.prime)

  // The second round finds anything that the first one left behind.
  order = each([Slot(1), 2, 3], [Slot(2), 1, 3], [Slot(2), 3, 1], [Slot(3), 2, 1])
  for added in [[Slot(1), 2, 3], [Slot(3), 2, 1]] {
    var left = Set.of(added)
    for slot in added { index.insert(slot, ids[slot]) }
    for removed in order {
      index.remove(removed, ids[removed])
      _ = left.swap_remove(removed)
      for at, id in ids {
        expect index.find(id, slot => ids[slot]) == if left.has(Slot(at)) { Slot(at) } else { none }
      }
    }
  }
}

type Few = Int where 0 <= it < 4

// The buckets are neighbors, at the end of one word of marks and the start of the next.
test "an id is found just while it's in the index" (steps: List<(Few, Few)>) {
  var index = IdIndex.new(16)
  ids = List.filled_by(17, n => u64(30 + n % 4) + u64(n / 4) * index.prime)
  var inside = Set<Slot>()
  for (bucket, turn) in steps {
    slot = Slot(1 + bucket + 4 * turn)
    if inside.has(slot) {
      index.remove(slot, ids[slot])
      _ = inside.swap_remove(slot)
    } else {
      index.insert(slot, ids[slot])
      inside.add(slot)
    }

    for at, id in ids {
      expect index.find(id, other => ids[other])
        == if inside.has(Slot(at)) { Slot(at) } else { none }
    }
  }
}

test "ids in a regular pattern spread over the buckets" {
  // The last two are a Fibonacci number, and the first prime after the capacity.
  step = each(u64(1), 1000, 1 << 22, 1 << 50, 102_334_155, 1031)
  index = IdIndex.new(1024)
  buckets = Set.of(List.filled_by(1024, n => index.bucket_of(u64(n) * step)))
  expect buckets.size == 1024
}

expect [first_prime(41), first_prime(48), first_prime(114), first_prime(1 << 32)]
  == [41, 53, 127, 4_294_967_311]

// That this search ends isn't proved. No smaller capacity can make it go further.
test "the largest capacity has a prime that fits" {
  expect prime_for(Int(u32.max_value())) < 1 << 33
}
