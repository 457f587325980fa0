// Why the tournament's winner is the slot whose turn comes first.

part of dues

spec fn DueIndex.has_sizes(self) -> Bool {
  2 <= @turns.size <= 1 << 32
    and @winners.size == 2 * @turns.size
    and (every winner in @winners { winner < @turns.size })
    and every leaf in @turns.size..@winners.size {
      @winners[leaf] == no_slot or @winners[leaf] == leaf - @turns.size
    }
}

// Whether this slot beats or equals that one. Any slot beats `no_slot`.
spec fn DueIndex.is_no_later(self, slot: Slot, other: Slot) -> Bool {
  require slot < @turns.size, other < @turns.size

  other == no_slot or (slot != no_slot and not @turns[other].is_before(@turns[slot]))
}

spec fn DueIndex.wins_match(self, node: Int, winner: Slot) -> Bool {
  require @has_sizes(), 1 <= node < @turns.size

  (left, right) = (@winners[2 * node], @winners[2 * node + 1])
  (winner == left and @is_no_later(left, right)) or (winner == right and @is_no_later(right, left))
}

spec fn DueIndex.is_valid_except(self, stale: Int) -> Bool {
  @has_sizes()
    and every node in 1..@turns.size { node == stale or @wins_match(node, @winners[node]) }
}
