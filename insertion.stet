// Issues keys for new components. A parent of none stands for the top, where the collections are.

part of findingaid

// Returns keys for all the children of a parent that has none yet, in order and evenly spaced.
// It takes about 24 bytes for each, so a count that's within the limits can still use up the
// memory.
pub fn first_keys(parent: Key?, count: Int) -> List<Key> fails Problem {
  claim succeeds == (can_have_children(parent) and 0 <= count <= max_children(parent))
  claim if succeeds { result.size == count and are_children(parent, result) }
  claim if succeeds {
    every i, key in result {
      key.number() == (i + 1) * (max_children(parent) + 1) / (count + 1)
    }
  }

  claim if fails problem { problem.is_true_of_count(parent, count) }

  family = Family.of(parent)
  if count < 0 { fail :negative_count(count) }
  if count > family.level.max_number { fail :too_many_siblings(family.level) }
  numbering.spread(0, family.limit(), count).map(number => family.child(number))
}

// Returns a key for a new child of parent, or none if its neighbors leave no room. Pass none for
// the neighbor that a first or last child lacks. The neighbors have to be adjacent, or the key may
// be one that a sibling between them has.
pub fn between(parent: Key?, left: Key?, right: Key?) -> Key? fails Problem {
  claim succeeds == are_neighbors(parent, left, right)
  claim if succeeds and result is some(key) { fits_between(key, parent, left, right) }
  claim if succeeds and result is none {
    every key: Key { not fits_between(key, parent, left, right) }
  }

  claim if fails problem { problem.is_true_of_neighbors(parent, left, right) }

  family = Family.of(parent)
  low = if left is some(key) { family.number_of(key) } else { 0 }
  high = if right is some(key) { family.number_of(key) } else { family.limit() }
  if right is some(key) and high <= low { fail :out_of_order(key) }

  gap = Gap { low, high, limit: family.limit() }
  if gap.has_room_for(1) { family.child(gap.pick(0, 1)) } else { none }
}

// The new component's key. If it comes with a renumbering, it's only right once that's applied.
pub type Insertion = fits(Key) | needs_renumbering(Key, Renumbering)

// Finds a key for a new child of parent, which will be at position at among its siblings. siblings
// has the keys of all the parent's children, in order.
pub fn insert(parent: Key?, siblings: [Key], at: Int) -> Insertion fails Problem {
  spec left = siblings.get(at - 1)
  spec right = siblings.get(at)

  claim succeeds
    == (are_children(parent, siblings) and 0 <= at <= siblings.size < max_children(parent))

  claim if succeeds and result is :fits(key) {
    fits_between(key, parent, left, right) and between(parent, left, right) == key
  }

  claim if succeeds and result is :needs_renumbering(key, renumbering) {
    renumbering.makes_room(parent, siblings, at, key)
      and every other: Key { not fits_between(other, parent, left, right) }
  }

  claim if fails problem {
    problem.is_true_of_position(parent, siblings, at)
      or problem.is_true_of_count(parent, siblings.size + 1)
  }

  family = Family.checked(parent, siblings, at)
  if siblings.size >= family.level.max_number { fail :too_many_siblings(family.level) }

  match family.find_room(siblings, at, 1) {
    (keys, none) => :fits(keys[0])
    (keys, some(renumbering)) => :needs_renumbering(keys[0], renumbering)
  }
}

pub spec fn are_neighbors(parent: Key?, left: Key?, right: Key?) -> Bool {
  can_have_children(parent)
    and (if left is some(key) { key.parent() == parent })
    and (if right is some(key) { key.parent() == parent })
    and (if left is some(a) and right is some(b) { a < b })
}

pub spec fn fits_between(key: Key, parent: Key?, left: Key?, right: Key?) -> Bool {
  key.parent() == parent
    and (if left is some(neighbor) { neighbor < key })
    and (if right is some(neighbor) { key < neighbor })
}

pub spec fn Problem.is_true_of_neighbors(self, parent: Key?, left: Key?, right: Key?) -> Bool {
  match self {
    :inside_folder(key) => key == parent and key.level() == :folder
    :not_a_child(key) => (key == left or key == right) and key.parent() != parent
    :out_of_order(key) => key == right and left is some(before) and key <= before
    else => false
  }
}
