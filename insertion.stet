// Issues keys for new components. A parent of none stands for the top, where the collections are.

part of findingaid

// Returns keys for all the children of a parent that has none yet, in order and evenly spaced.
// It takes about 24 bytes for each, so a count that's within the limits can still use up the
// memory.
pub fn first_keys(parent: Key?, count: Int) -> List<Key> fails Problem {
  claim succeeds == (can_have_children(parent) and 0 <= count <= max_children(parent))
  claim if succeeds { result.size == count and are_children(parent, result) }
  claim if succeeds {
    every i, key in result {
      key.number() == (i + 1) * (max_children(parent) + 1) / (count + 1)
    }
  }

  claim if fails problem { problem.is_true_of_count(parent, count) }

  family = Family.of(parent)
  if count < 0 { fail :negative_count(count) }
  if count > family.level.max_number { fail :too_many_siblings(family.level) }
  numbering.spread(0, family.limit(), count).map(number => family.child(number))
}

// Returns a key for a new child of parent, or none if its neighbors leave no room. Pass none for
// the neighbor that a first or last child lacks. The neighbors have to be adjacent, or the key may
// be one that a sibling between them has.
pub fn between(parent: Key?, left: Key?, right: Key?) -> Key? fails Problem {
  claim succeeds == are_neighbors(parent, left, right)
  claim if succeeds and result is some(key) { fits_between(key, parent, left, right) }
  claim if succeeds and result is none {
    every key: Key { not fits_between(key, parent, left, right) }
  }

  claim if fails problem { problem.is_true_of_neighbors(parent, left, right) }

  family = Family.of(parent)
  low = if left is some(key) { family.number_of(key) } else { 0 }
  high = if right is some(key) { family.number_of(key) } else { family.limit() }
  if right is some(key) and high <= low { fail :out_of_order(key) }

  family.child(try numbering.pick(low, high, family.limit()))
}

// The keys that one parent's children can have. level is theirs.
type Family { parent: Key?, level: Level }
  where Int(level) == if parent is some(key) { key.level().depth } else { 0 }

fn Family.of(parent: Key?) -> Family {
  key = parent else return Family { parent, level: :collection }
  level = Level.all.get(key.level().depth) else fail Problem.inside_folder(key)
  Family { parent, level }
}

fn Family.limit(self) -> numbering.Limit { @level.max_number + 1 }

fn Family.child(self, number: Int) -> Key {
  require 0 < number < @limit()
  claim result.parent() == @parent and result.number() == number

  Key { bits: with_digit(@parent?.bits else u128.zero, @level, number) }
}

fn Family.number_of(self, key: Key) -> Int {
  claim succeeds == (key.parent() == @parent)
  claim if succeeds { result == key.number() and 0 < result < @limit() }
  claim if fails problem { problem == :not_a_child(key) }

  if key.parent() != @parent { fail Problem.not_a_child(key) }
  key.number()
}

pub spec fn can_have_children(parent: Key?) -> Bool { parent?.level() != :folder }

pub spec fn max_children(parent: Key?) -> Int {
  Level.all.get(place_of(parent).size)?.max_number else 0
}

// Whether these are children of parent, in order and with no key twice.
pub spec fn are_children(parent: Key?, keys: [Key]) -> Bool {
  every i, key in keys {
    key.parent() == parent and every j in 0..i { keys[j] < key }
  }
}

pub spec fn are_neighbors(parent: Key?, left: Key?, right: Key?) -> Bool {
  can_have_children(parent)
    and (if left is some(key) { key.parent() == parent })
    and (if right is some(key) { key.parent() == parent })
    and (if left is some(a) and right is some(b) { a < b })
}

pub spec fn fits_between(key: Key, parent: Key?, left: Key?, right: Key?) -> Bool {
  key.parent() == parent
    and (if left is some(neighbor) { neighbor < key })
    and (if right is some(neighbor) { key < neighbor })
}

// Whether this says why parent can't have count children.
pub spec fn Problem.is_true_of_count(self, parent: Key?, count: Int) -> Bool {
  match self {
    :inside_folder(key) => key == parent and key.level() == :folder
    :too_many_siblings(level) =>
      level.depth == place_of(parent).size + 1 and count > level.max_number
    :negative_count(given) => given == count and count < 0
    else => false
  }
}

pub spec fn Problem.is_true_of_neighbors(self, parent: Key?, left: Key?, right: Key?) -> Bool {
  match self {
    :inside_folder(key) => key == parent and key.level() == :folder
    :not_a_child(key) => (key == left or key == right) and key.parent() != parent
    :out_of_order(key) => key == right and left is some(before) and key <= before
    else => false
  }
}
