// The laws of a renumbering, and of an insertion that needs one.

part of proved

// This covers keys that don't move too, and so no two keys ever become one.
pub proof fn renumbering_keeps_the_order(renumbering: Renumbering, a: Key, b: Key) {
  claim if renumbering.new_key(a) returns new_a and renumbering.new_key(b) returns new_b {
    (new_a < new_b) == (a < b)
  }

  if move_over(renumbering.moves, a) is some(one)
      and move_over(renumbering.moves, b) is some(other) {
    prove one == other
      or (one.from < other.from and one.to < other.to)
      or (other.from < one.from and other.to < one.to)
    if one.from < other.from {
      sibling_ranges_are_apart(one.from, other.from, a)
      sibling_ranges_are_apart(one.to, other.to, a)
    } else if other.from < one.from {
      // This is the same case, with the two siblings swapped.
      sibling_ranges_are_apart(other.from, one.from, a)
      sibling_ranges_are_apart(other.to, one.to, a)
    }
  }
}

pub proof fn renumbering_keeps_each_parent(renumbering: Renumbering, key: Key) {
  claim if renumbering.new_key(key) returns new_key {
    new_key.level() == key.level()
      and if key.parent() is some(parent) { new_key.parent() == renumbering.new_key(parent) }
  }

  parent = key.parent() else return
  if not renumbering.range().has(key) {
    prove not renumbering.range().has(parent)
  } else if move_over(renumbering.moves, key) is some(move) {
    if key == move.from {
      prove renumbering.new_key(key) == move.to
    } else {
      a_range_holds_its_descendants_parents(move.from, key, parent)
      carrying_keeps_the_parent(
        move,
        key,
        parent,
        renumbering.new_key(key),
        renumbering.new_key(parent),
      )
    }
  }
}

// Each sibling and descendant gets a key, on the same side of the new component's range as the
// sibling is of its position.
pub proof fn a_renumbered_insertion_lands_at_its_position(
  parent: Key?,
  siblings: [Key],
  at: Int,
  index: Int,
  old_key: Key,
) {
  require 0 <= index < siblings.size, siblings[index].range().has(old_key)

  claim if insert(parent, siblings, at) returns :needs_renumbering(key, renumbering) {
    if index < at {
      renumbering.new_key(old_key) < key
    } else {
      key.range().last < renumbering.new_key(old_key)
    }
  } by {
    if insert(parent, siblings, at) returns :needs_renumbering(key, renumbering) {
      lands_on_its_side(renumbering, parent, siblings, at, key, index, old_key)
    }
  }
}

// Finding a box never changes the key of its subseries, or of anything outside that.
pub proof fn a_renumbering_stays_inside_the_parent(
  parent: Key,
  siblings: [Key],
  at: Int,
  other: Key,
) {
  require other == parent or not parent.range().has(other)

  claim if insert(parent, siblings, at) returns :needs_renumbering(_, renumbering) {
    not renumbering.range().has(other) and renumbering.new_key(other) == other
  }
}

// No stored key becomes the new component's or lands inside it, even one that the caller didn't
// list.
pub proof fn a_renumbered_insertion_starts_empty(
  parent: Key?,
  siblings: [Key],
  at: Int,
  old_key: Key,
) {
  claim if insert(parent, siblings, at) returns :needs_renumbering(key, renumbering)
      and renumbering.new_key(old_key) returns new_key {
    not key.range().has(new_key)
  } by {
    if insert(parent, siblings, at) returns :needs_renumbering(key, renumbering) {
      lands_outside(renumbering, parent, siblings, at, key, old_key)
    }
  }
}

// ---- Lemmas

proof fn carrying_keeps_the_parent(
  move: Move,
  key: Key,
  parent: Key,
  new_key: Key,
  new_parent: Key,
) {
  require key.parent() == parent,
    is_carried(key, move, new_key),
    is_carried(parent, move, new_parent)

  claim new_key.parent() == new_parent
}

proof fn lands_on_its_side(
  renumbering: Renumbering,
  parent: Key?,
  siblings: [Key],
  at: Int,
  key: Key,
  index: Int,
  old_key: Key,
) {
  require renumbering.makes_room(parent, siblings, at, key)
  require 0 <= index < siblings.size,
    siblings[index].range().has(old_key),
    siblings[index].parent() == parent

  claim if index < at {
    renumbering.new_key(old_key) < key
  } else {
    key.range().last < renumbering.new_key(old_key)
  }

  sibling = siblings[index]
  if renumbering.moves.get(index - renumbering.start) is some(move) {
    prove move.from == sibling and move.to.parent() == parent
    prove move.to.range().has(renumbering.new_key(old_key))
    if index < at {
      sibling_ranges_are_apart(move.to, key, key)
    } else {
      sibling_ranges_are_apart(key, move.to, key)
    }
  } else {
    prove not renumbering.range().has(old_key)
  }
}

proof fn lands_outside(
  renumbering: Renumbering,
  parent: Key?,
  siblings: [Key],
  at: Int,
  key: Key,
  old_key: Key,
) {
  require renumbering.makes_room(parent, siblings, at, key)

  claim if renumbering.new_key(old_key) returns new_key { not key.range().has(new_key) }

  if move_over(renumbering.moves, old_key) is some(move) {
    prove move.to.parent() == parent and move.to != key
    new_key = renumbering.new_key(old_key)
    prove move.to.range().has(new_key)
    if move.to < key {
      sibling_ranges_are_apart(move.to, key, new_key)
    } else {
      sibling_ranges_are_apart(key, move.to, new_key)
    }
  }
}
