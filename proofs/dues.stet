// Why the tournament's winner is the slot whose turn comes first.

part of dues

spec fn DueIndex.has_sizes(self) -> Bool {
  2 <= @turns.size <= 1 << 32
    and @winners.size == 2 * @turns.size
    and (every winner in @winners { winner < @turns.size })
    and every leaf in @turns.size..@winners.size {
      @winners[leaf] == no_slot or @winners[leaf] == leaf - @turns.size
    }
}

// Whether this slot beats or equals that one. Any slot beats `no_slot`.
spec fn DueIndex.is_no_later(self, slot: Slot, other: Slot) -> Bool {
  require slot < @turns.size, other < @turns.size

  other == no_slot or (slot != no_slot and not @turns[other].is_before(@turns[slot]))
}

spec fn DueIndex.wins_match(self, node: Int, winner: Slot) -> Bool {
  require @has_sizes(), 1 <= node < @turns.size

  (left, right) = (@winners[2 * node], @winners[2 * node + 1])
  (winner == left and @is_no_later(left, right)) or (winner == right and @is_no_later(right, left))
}

spec fn DueIndex.is_valid_except(self, stale: Int) -> Bool {
  @has_sizes()
    and every node in 1..@turns.size { node == stale or @wins_match(node, @winners[node]) }
}

// Whether this slot's leaf has the entrant, and the other leaves and all turns are as they were.
spec fn DueIndex.has_set_leaf(self, before: DueIndex, slot: Slot, entrant: Slot) -> Bool {
  @turns == before.turns
    and @winners.size == before.winners.size
    and every leaf in @turns.size..@winners.size {
      @winners[leaf] == if leaf == @turns.size + slot { entrant } else { before.winners[leaf] }
    }
}

// Each winner came up from its own leaf.
proof fn winner_is_filed(index: DueIndex, node: Int) {
  require index.is_valid_except(0), 1 <= node < index.winners.size
  claim index.winners[node] == no_slot or index.turn(index.winners[node]) is not none
  decreases index.winners.size - node

  if node < index.turns.size {
    winner_is_filed(index, 2 * node)
    winner_is_filed(index, 2 * node + 1)
  }
}

proof fn first_is_no_later(index: DueIndex, node: Int) {
  require index.is_valid_except(0), 1 <= node < index.winners.size
  claim index.is_no_later(index.winners[1], index.winners[node])
  decreases node

  if node > 1 { first_is_no_later(index, node / 2) }
}
