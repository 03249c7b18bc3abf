// The laws of the keys that are issued where there is room.

part of proved

// Nothing that's later put inside a new component can sort among its neighbors' contents, or
// outside its parent.
pub proof fn an_issued_key_has_a_range_to_itself(parent: Key?, left: Key?, right: Key?) {
  claim if between(parent, left, right) returns some(key) {
    (if left is some(neighbor) { neighbor.range().last < key })
      and (if right is some(neighbor) { key.range().last < neighbor })
      and (if parent is some(outer) { outer < key and key.range().last <= outer.range().last })
  }
}

pub proof fn a_new_key_goes_halfway_or_a_stride_away(parent: Key?, left: Key?, right: Key?) {
  claim if between(parent, left, right) returns some(key) {
    key.number() == spaced_number(key.level(), left, right)
  }
}

// Each sibling and descendant is on the same side of the new component's range as the sibling is of
// its position.
pub proof fn a_fitting_insertion_lands_at_its_position(
  parent: Key?,
  siblings: [Key],
  at: Int,
  index: Int,
  old_key: Key,
) {
  require 0 <= index < siblings.size, siblings[index].range().has(old_key)

  claim if insert(parent, siblings, at) returns :fits(key) {
    if index < at { old_key < key } else { key.range().last < old_key }
  }

  if insert(parent, siblings, at) returns :fits(key) {
    sibling = siblings[index]
    prove sibling.parent() == parent and key.parent() == parent
    if index < at {
      sibling_ranges_are_apart(sibling, key, old_key)
    } else {
      sibling_ranges_are_apart(key, sibling, old_key)
    }
  }
}

// A gap at each of count + 1 positions takes 2 * count + 1 numbers, so no spacing could do this for
// a larger count.
pub proof fn first_keys_leave_room_at_every_position(parent: Key?, count: Size, at: Int) {
  require 2 * count < max_children(parent), 0 <= at <= count

  claim between(parent, first_keys(parent, count).get(at - 1), first_keys(parent, count).get(at))
    is not none
}

// ---- The terms that these laws use

// The strides are written out again here, so that a slip in the code's can't change these too.
spec fn stride_at(level: Level) -> Int {
  match level {
    :collection | :series | :subseries => 256
    :box | :folder => 65_536
  }
}

// The number of a new child, whose parent's numbers lie between 0 and limit.
spec fn spaced_number(level: Level, left: Key?, right: Key?) -> Int {
  limit = level.max_number + 1
  match (left, right) {
    (none, none) => limit / 2
    (some(a), some(b)) => (a.number() + b.number()) / 2
    (some(last), none) => last.number() + min(stride_at(level), (limit - last.number()) / 2)
    (none, some(first)) => first.number() - min(stride_at(level), first.number() / 2)
  }
}
