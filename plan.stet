// Applies the plan that place_run made.

part of findingaid

// The keys that a run gets, and what becomes of the stored ones. It's applied once to each of
// those.
pub type Plan {
  // The key of each item, in the run's order.
  pub readonly keys: List<Key>,
  // The run's existing components, sorted by their old keys.
  internal readonly moved: List<Move>,
  // The new keys of those components, in order.
  internal readonly landings: List<Key>,
  // This is of the staying children alone, though its range may hold some that are moved.
  internal readonly renumbering: Renumbering?,
}
  claim are_in_order(@moved)
  claim every move in @moved { move.from.level() == move.to.level() }
  claim ascend_at_one_level(@landings)
  claim every move in @moved {
    every key in @landings { key.level() == move.from.level() }
  }

  claim if @renumbering is some(renumbering) {
    every move in @moved { move.from.level() == renumbering.lowest.level() }
  }

// Returns the old and new key of each component that's moved, and then of each sibling that's
// renumbered. One may happen to keep its key.
pub fn Plan.moves(self) -> List<Move> {
  if @renumbering is some(renumbering) { @moved + renumbering.moves } else { @moved }
}

// Returns the ranges of stored keys to rewrite or to refuse, in order and not overlapping.
pub fn Plan.ranges(self) -> List<Range> {
  claim are_apart(result)
  claim every key: Key { result.any(range => range.has(key)) == @rewrites(key) }

  renumbered =
    @renumbering?.range() else return ranges_of(@moved.map(move => move.from) + @landings)

  ranges = @moved.map(move => move.from.range())
  prove are_apart(ranges)
  prove every key: Key {
    ranges.any(range => range.has(key)) == any move in @moved { move.from.range().has(key) }
  }

  // The run lands in the renumbered siblings' range, and some of it may come from there too.
  prove every move in @moved { move.from.range().is_inside_or_apart_from(renumbered) }
  around(ranges, renumbered)
}

// Returns what any key from before the plan becomes. It fails for a key that's under no given
// component, if that's among the renumbered siblings or where a moved component lands. Leaving such
// a key alone would put it inside that component, which may bring the same key along.
pub fn Plan.new_key(self, key: Key) -> Key fails Problem {
  claim if fails problem { problem == :unlisted_sibling(key) }

  if move_over(@moved, key) is some(move) { return move.carry(key) }

  // A renumbering's range holds all the landings, and it knows which siblings are there now.
  if @renumbering is some(renumbering) { return renumbering.new_key(key) }
  if @lands_on(key) { fail :unlisted_sibling(key) }
  key
}

fn Plan.lands_on(self, key: Key) -> Bool {
  claim result == is_under(@landings, key)

  index = @landings.partition_point(landing => landing <= key)
  @landings.get(index - 1) is some(landing) and landing.range().has(key)
}

// Whether key is under a component that's moved, before or after, or among the renumbered siblings.
pub spec fn Plan.rewrites(self, key: Key) -> Bool {
  (any move in @moved { move.from.range().has(key) })
    or if @renumbering is some(renumbering) {
      renumbering.range().has(key)
    } else {
      is_under(@landings, key)
    }
}

pub spec fn is_under(components: [Key], key: Key) -> Bool {
  any component in components { component.range().has(key) }
}

spec fn ascend_at_one_level(keys: [Key]) -> Bool {
  every i, key in keys {
    every j in 0..i { keys[j].level() == key.level() and keys[j] < key }
  }
}
