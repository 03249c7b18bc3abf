// Checks one parent's children, and finds room among them. A parent of none stands for the top,
// where the collections are.

part of findingaid

// The keys that one parent's children can have. level is theirs.
type Family { parent: Key?, level: Level }
  where Int(level) == if parent is some(key) { key.level().depth } else { 0 }

fn Family.of(parent: Key?) -> Family {
  key = parent else return Family { parent, level: :collection }
  level = Level.all.get(key.level().depth) else fail Problem.inside_folder(key)
  Family { parent, level }
}

// Returns parent's family, if these are its children in order and at is a position among them.
fn Family.checked(parent: Key?, children: [Key], at: Int) -> Family {
  claim succeeds
    == (can_have_children(parent) and are_children(parent, children) and 0 <= at <= children.size)

  claim if succeeds { result.parent == parent }
  claim if fails problem { problem.is_true_of_position(parent, children, at) }

  family = Family.of(parent)
  var previous = 0
  for index, key in children {
    invariant are_children(parent, children[..index])
    invariant previous == (children.get(index - 1)?.number() else 0)

    number = family.number_of(key)
    if number <= previous { fail Problem.out_of_order(key) }
    previous = number
  }

  if not 0 <= at <= children.size { fail Problem.no_such_position(at) }
  family
}

fn Family.limit(self) -> numbering.Limit { @level.max_number + 1 }

fn Family.child(self, number: Int) -> Key {
  require 0 < number < @limit()
  claim result.parent() == @parent and result.number() == number

  Key { bits: with_digit(@parent?.bits else u128.zero, @level, number) }
}

fn Family.number_of(self, key: Key) -> Int {
  claim succeeds == (key.parent() == @parent)
  claim if succeeds { result == key.number() and 0 < result < @limit() }
  claim if fails problem { problem == :not_a_child(key) }

  if key.parent() != @parent { fail Problem.not_a_child(key) }
  key.number()
}

// Returns keys for count more children at a position, with a renumbering if too few are free there.
// It's inline so that an insertion doesn't allocate a list for its one key.
inline fn Family.find_room(
  self,
  siblings: [Key],
  at: Size,
  count: Size,
) -> (List<Key>, Renumbering?) {
  require at <= siblings.size, 1 <= count < @limit() - siblings.size
  proved require are_children(@parent, siblings)
  claim result.0.size == count and are_children(@parent, result.0)
  claim every key in result.0 { has_room(@parent, siblings, at, key, result.1) }

  low = siblings.get(at - 1)?.number() else 0
  high = siblings.get(at)?.number() else @limit()
  gap = Gap { low, high, limit: @limit() }
  if gap.has_room_for(count) {
    return (List.filled_by(count, index => @child(gap.pick(index, count))), none)
  }

  (keys, renumbering) = @make_room(siblings, at, count)
  (keys, renumbering)
}

// Spreads out the siblings around a position, and returns keys for count more children there.
fn Family.make_room(self, siblings: [Key], at: Size, count: Size) -> (List<Key>, Renumbering) {
  require at <= siblings.size, 1 <= count < @limit() - siblings.size
  proved require are_children(@parent, siblings)
  claim result.0.size == count and are_children(@parent, result.0)
  claim every key in result.0 { result.1.makes_room(@parent, siblings, at, key) }

  Window { start, end, low, high } =
    numbering.window_around(siblings, key => key.number(), at, count, @limit())
  fresh = numbering.spread(low, high, end - start + count)
  moves = List.filled_by(end - start, index => Move {
    from: siblings[start + index],
    to: @child(fresh[if start + index < at { index } else { index + count }]),
  })

  keys = List.filled_by(count, index => @child(fresh[at - start + index]))
  lowest = @child(low + 1)
  highest = @child(high - 1)

  // The window's siblings lie between the two that are just outside it.
  prove every i in start..end { low < siblings[i].number() < high }
  prove every i in start..end {
    siblings[i].parent() == @parent and lowest <= siblings[i] <= highest
  }

  (keys, Renumbering { start, moves, lowest, highest })
}

pub spec fn can_have_children(parent: Key?) -> Bool { parent?.level() != :folder }

pub spec fn max_children(parent: Key?) -> Int {
  Level.all.get(place_of(parent).size)?.max_number else 0
}

// Whether these are children of parent, in order and with no key twice.
pub spec fn are_children(parent: Key?, keys: [Key]) -> Bool {
  every i, key in keys {
    key.parent() == parent and every j in 0..i { keys[j] < key }
  }
}

// Whether key comes at this position among the siblings, after any renumbering.
pub spec fn has_room(
  parent: Key?,
  siblings: [Key],
  at: Int,
  key: Key,
  renumbering: Renumbering?,
) -> Bool {
  if renumbering is some(needed) {
    needed.makes_room(parent, siblings, at, key)
  } else {
    every i, sibling in siblings {
      if i < at { sibling < key } else { key < sibling }
    }
  }
}

// Whether this says why at isn't a position among parent's children, as they're given.
pub spec fn Problem.is_true_of_position(self, parent: Key?, children: [Key], at: Int) -> Bool {
  match self {
    :inside_folder(key) => key == parent and key.level() == :folder
    :no_such_position(position) => position == at and not 0 <= at <= children.size
    else => @is_true_of_siblings(parent, children)
  }
}

// Whether this names the first of the siblings that's at fault, and says what's wrong with it.
pub spec fn Problem.is_true_of_siblings(self, parent: Key?, siblings: [Key]) -> Bool {
  any i, sibling in siblings {
    are_children(parent, siblings[..i]) and match self {
      :not_a_child(key) => key == sibling and key.parent() != parent
      :out_of_order(key) =>
        key == sibling and key.parent() == parent and i > 0 and key <= siblings[i - 1]
      else => false
    }
  }
}

// Whether this says why parent can't have count children.
pub spec fn Problem.is_true_of_count(self, parent: Key?, count: Int) -> Bool {
  match self {
    :inside_folder(key) => key == parent and key.level() == :folder
    :too_many_siblings(level) =>
      level.depth == place_of(parent).size + 1 and count > level.max_number
    :negative_count(given) => given == count and count < 0
    else => false
  }
}
