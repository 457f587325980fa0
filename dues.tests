import random

fn turn(due: Int, since: Int = 0, rank: Int = 0) -> Turn {
  Turn { due: clock_zero + due * 1s, since: clock_zero + since * 1s, rank }
}

test "the earliest due time comes first, then the longest wait, and then the lowest rank" {
  var index = DueIndex.new(4)
  for at, filed in [turn(6), turn(5, 2, 1), turn(5, 1, 9), turn(5, 2, 0)] {
    index.insert(Slot(at + 1), filed)
  }

  for slot in [Slot(3), 4, 2, 1] {
    expect index.first()?.0 == slot
    index.remove(slot)
  }

  expect index.first() is none
}

// The leaves are on two levels unless their number is a power of two.
test "the first is just what a scan finds, at any capacity" {
  capacity = each(1..=18)
  var index = DueIndex.new(capacity), filed = List<(Slot, Turn)>(), rng = random.new(capacity)
  for rank in 0..300 {
    slot = Slot(1 + rng.below(capacity))
    expect index.has(slot) == filed.any(entry => entry.0 == slot)
    if index.has(slot) or rng.below(4) == 0 {
      index.remove(slot)
      filed.retain(entry => entry.0 != slot)
    } else {
      new = turn(rng.below(5), rng.below(3), rank)
      index.insert(slot, new)
      filed.push((slot, new))
    }

    first = filed.min_by(((_, turn)) => (turn.due, turn.since, turn.rank))
    expect index.first() == first.map(entry => (entry.0, entry.1.due))
  }
}
