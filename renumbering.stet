// Applies the renumbering that made room among siblings.

part of findingaid

// New keys for some adjacent siblings. moves[0] is for the sibling at position start, and so on,
// and a sibling may happen to keep its key.
pub type Renumbering {
  pub readonly start: Size,
  pub readonly moves: List<Move>,
  // The lowest and the highest key that one of these siblings may have, before or after.
  lowest: Key,
  highest: Key,
}
  claim @lowest.parent() == @highest.parent() and @lowest <= @highest
  claim every move in @moves { @spans(move.from) and @spans(move.to) }
  claim every i, move in @moves {
    every j in 0..i { @moves[j].from < move.from and @moves[j].to < move.to }
  }

// Returns the range that has every key that changes, both before and after.
pub fn Renumbering.range(self) -> Range { Range { first: @lowest, last: @highest.range().last } }

// Returns what any key from before the renumbering becomes, so that descendants follow their
// sibling. It fails for a key in the range that's under none of the siblings, as when a box was
// deleted and its folders weren't. Leaving that key alone could put it inside some other box.
pub fn Renumbering.new_key(self, key: Key) -> Key fails Problem {
  claim fails == (@range().has(key) and every move in @moves { not move.from.range().has(key) })
  claim if fails problem { problem == :unlisted_sibling(key) }
  claim if succeeds {
    if @range().has(key) { @range().has(result) } else { result == key }
  }

  claim every move in @moves {
    if move.from.range().has(key) { succeeds and is_carried(key, move, result) }
  }

  if not @range().has(key) { return key }

  move = move_over(@moves, key) else fail :unlisted_sibling(key)
  move.carry(key)
}

spec fn Renumbering.spans(self, key: Key) -> Bool {
  key.parent() == @lowest.parent() and @lowest <= key <= @highest
}

// Whether this moves just the siblings in its range, and leaves key between the two around at.
pub spec fn Renumbering.makes_room(self, parent: Key?, siblings: [Key], at: Int, key: Key) -> Bool {
  @start <= at <= @start + @moves.size <= siblings.size
    and key.parent() == parent
    and @spans(key)
    and (every i, move in @moves {
      move.from == siblings[@start + i]
        and if @start + i < at { move.to < key } else { key < move.to }
    })
    and (every i in 0..@start { siblings[i] < @lowest })
    and (every i in @start + @moves.size..siblings.size { @highest < siblings[i] })
}
