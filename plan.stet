// Applies the plan that place_run made.

part of findingaid

// The keys that a run gets, and what becomes of the stored ones. It's applied once to each of
// those.
pub type Plan {
  // The key of each item, in the run's order.
  pub readonly keys: List<Key>,
  // The run's existing components, sorted by their old keys.
  internal readonly moved: List<Move>,
  // The new keys in moved, in order. Speed needs both lists, since new_key makes a binary search of
  // the old keys for what to carry, and of the new ones for what to refuse. This one is empty if
  // there's a renumbering, whose range holds the whole run and which refuses the strays there.
  landings: List<Key>,
  // This is of the staying children alone, though its range may hold some that are moved.
  internal readonly renumbering: Renumbering?,
}
  claim are_in_order(@moved)
  claim every move in @moved { move.from.level() == move.to.level() }
  claim ascend_at_one_level(@landings)
  claim if @renumbering is some(renumbering) {
    @landings.is_empty()
      and every move in @moved { move.from.level() == renumbering.lowest.level() }
  } else {
    is_permutation(@landings, @moved.map(move => move.to))
  }

// Returns the old and new key of each component that's moved, and then of each sibling that's
// renumbered. One may happen to keep its key.
pub fn Plan.moves(self) -> List<Move> {
  if @renumbering is some(renumbering) { @moved + renumbering.moves } else { @moved }
}

// Returns the ranges of stored keys to rewrite or to refuse, in order and not overlapping.
pub fn Plan.ranges(self) -> List<Range> {
  claim are_apart(result)
  claim every key: Key { result.any(range => range.has(key)) == @rewrites(key) }

  merge_old_ranges(@moved, @landing_ranges())
}

// Returns where the moved components land, which is in the renumbering's range if there is one.
fn Plan.landing_ranges(self) -> List<Range> {
  claim are_apart(result) and are_inside_or_apart(@moved, result)
  claim every key: Key { covers(result, key) == @is_in_the_way(key) }

  if @renumbering is some(renumbering) { return [renumbering.range()] }

  ranges = @landings.map(key => key.range())
  proof ranges_of_one_level_are_apart(@landings, ranges)
  prove every move in @moved {
    every key in @landings { key.level() == move.from.level() }
  }

  prove every move in @moved {
    every key in @landings { move.from.range().is_inside_or_apart_from(key.range()) }
  }

  prove every key: Key { is_under(@landings, key) == @is_in_the_way(key) }
  ranges
}

// Returns what any key from before the plan becomes. It fails for a key that's under no given
// component, if that's among the renumbered siblings or where a moved component lands. Leaving such
// a key alone would put it inside that component, which may bring the same key along.
pub fn Plan.new_key(self, key: Key) -> Key fails Problem {
  claim if fails problem { problem == :unlisted_sibling(key) }

  if move_over(@moved, key) is some(move) { return move.carry(key) }
  if @renumbering is some(renumbering) { return renumbering.new_key(key) }
  if item_over(@landings, landing => landing, key) is not none { fail :unlisted_sibling(key) }
  key
}

// Whether key is under a component that's moved, before or after, or among the renumbered siblings.
pub spec fn Plan.rewrites(self, key: Key) -> Bool { is_moved(@moved, key) or @is_in_the_way(key) }

// Whether key is where a moved component lands, or among the renumbered siblings.
spec fn Plan.is_in_the_way(self, key: Key) -> Bool {
  if @renumbering is some(renumbering) {
    renumbering.range().has(key)
  } else {
    any move in @moved { move.to.range().has(key) }
  }
}

pub spec fn is_under(components: [Key], key: Key) -> Bool {
  any component in components { component.range().has(key) }
}
