// Finds which of a set of orders is due first.
//
// It's a knockout tournament with a fixed leaf for each slot. Node n holds the winner of nodes 2n
// and 2n + 1, so node 1 holds the winner of all. A change replays the matches above one leaf, and
// stops at the first whose winner is the same as before.

part proofs/dues

import ./slots { Capacity, Slot, no_slot }
import ./times { clock_zero }

// Where an order stands among those to be released. The last two fields settle ties by the longest
// wait.
pub data Turn { due: MonotonicTime, since: MonotonicTime, rank: Int }

pub inline fn Turn.is_before(self, other: Turn) -> Bool {
  if @due != other.due { return @due < other.due }
  @since < other.since or (@since == other.since and @rank < other.rank)
}

// Both lists start as all zeros, so their pages take no memory until they're used.
pub type DueIndex {
  // A slot's turn means nothing unless the slot is in the index.
  turns: List<Turn>,
  // The second half is the leaves, each of which has its own slot or `no_slot`.
  winners: List<Slot>,
}

// The turn that a slot is filed under, if it's in the index.
pub spec fn DueIndex.turn(self, slot: Int) -> Turn? {
  is_filed = 0 < slot < @turns.size and (@winners.get(@turns.size + slot) else no_slot) != no_slot
  if is_filed { @turns[slot] } else { none }
}

pub spec fn DueIndex.capacity(self) -> Int { @turns.size - 1 }

// Each leaf has its own slot or none, and each match has the right winner.
pub spec fn DueIndex.is_valid(self) -> Bool {
  opaque
  @is_valid_except(0)
}

pub fn DueIndex.new(capacity: Capacity) -> DueIndex {
  claim result.is_valid() and result.capacity() == capacity
  claim every slot: Slot { result.turn(slot) is none }

  DueIndex {
    turns: List.filled(capacity + 1, Turn { due: clock_zero, since: clock_zero, rank: 0 }),
    winners: List.filled(2 * (capacity + 1), no_slot),
  }
}

// The slot whose turn comes first, and when it's due.
pub inline fn DueIndex.first(self) -> (Slot, MonotonicTime)? {
  proved require @is_valid()
  claim never panics
  claim if result is some((slot, due)) {
    @turn(slot) is some(first) and first.due == due and every other: Slot {
      if @turn(other) is some(turn) { not turn.is_before(first) }
    }
  } else {
    every slot: Slot { @turn(slot) is none }
  }

  proof winner_is_filed(self, 1)
  prove every leaf in @turns.size..@winners.size { @is_no_later(@winners[1], @winners[leaf]) } by {
    first_is_no_later(self, leaf)
  }

  slot = @winners[1]
  if slot == no_slot { none } else { (slot, @turns[slot].due) }
}

pub inline fn DueIndex.has(self, slot: Slot) -> Bool {
  proved require @is_valid(), slot <= @capacity()
  claim never panics
  claim result == (@turn(slot) is not none)

  @winners[@turns.size + slot] != no_slot
}

pub fn DueIndex.insert(edit self, slot: Slot, turn: Turn) {
  proved require @is_valid(), 1 <= slot <= @capacity(), @turn(slot) is none
  claim never panics
  claim terminates
  claim @is_valid() and @capacity() == (old self).capacity()
  claim every other: Slot {
    @turn(other) == if other == slot { turn } else { (old self).turn(other) }
  }

  // No match was settled by the turn that this slot had before.
  prove every node in 1..@winners.size { @winners[node] != slot } by { winner_is_filed(self, node) }
  @turns[slot] = turn
  @set_leaf(slot, slot)
}

// The slot needn't be in the index.
pub fn DueIndex.remove(edit self, slot: Slot) {
  proved require @is_valid(), 1 <= slot <= @capacity()
  claim never panics
  claim terminates
  claim @is_valid() and @capacity() == (old self).capacity()
  claim every other: Slot {
    @turn(other) == if other == slot { none } else { (old self).turn(other) }
  }

  @set_leaf(slot, no_slot)
}

inline fn DueIndex.set_leaf(edit self, slot: Slot, entrant: Slot) {
  proved require @is_valid(), 1 <= slot <= @capacity(), entrant == slot or entrant == no_slot
  claim never panics
  claim terminates
  claim @is_valid() and @has_set_leaf(old self, slot, entrant)

  var node = @turns.size + slot, winner = entrant
  while @winners[node] != winner {
    invariant @is_valid_except(node) and @turns == old @turns
    invariant if node >= @turns.size {
      node == @turns.size + slot and winner == entrant and @winners == old @winners
    } else {
      node >= 1 and @wins_match(node, winner) and @has_set_leaf(old self, slot, entrant)
    }

    decreases node

    @winners[node] = winner
    if node == 1 { return }

    node /= 2
    winner = @play(node)
  }
}

inline fn DueIndex.play(self, node: Int) -> Slot {
  proved require @has_sizes(), 1 <= node < @turns.size
  claim never panics
  claim @wins_match(node, result)

  (left, right) = (@winners[2 * node], @winners[2 * node + 1])
  if left == no_slot { return right }
  if right != no_slot and @turns[right].is_before(@turns[left]) { right } else { left }
}
