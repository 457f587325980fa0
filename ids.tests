test "ids that share a bucket can be removed in any order" {
  var index = IdIndex.new(3), ids = List<u64>(), id: u64 = 0
  while ids.size < 4 {
    if index.bucket_of(id) == 0 { ids.push(id) }
    id += 1
  }

  var left = Set.of([Slot(1), 2, 3])
  for slot in left { index.insert(slot, ids[slot]) }
  for removed in each([Slot(1), 2, 3], [Slot(2), 1, 3], [Slot(2), 3, 1], [Slot(3), 2, 1]) {
    index.remove(removed)
    _ = left.swap_remove(removed)
    for at, each_id in ids {
      expect index.find(each_id) == if left.has(Slot(at)) { Slot(at) } else { none }
    }
  }
}

test "ids in a regular pattern spread over the buckets" {
  step = each(u64(1), 1000, 1 << 22, 1 << 50, 102_334_155)  // The last is a Fibonacci number.
  index = IdIndex.new(1024)
  buckets = Set.of(List.filled_by(1024, n => index.bucket_of(u64(n) * step)))
  expect buckets.size > 850
}
