// The laws that compare several keys or calls. This file is only here for its proofs.

// The same line in findingaid.stet doesn't reach this file.
must be proved

import codec
import u128 { U128 }
import ./findingaid {
  Key, Level, pack, Move, Range, Renumbering, between, first_keys, insert, is_carried, max_children,
  move_over, Plan, RunItem, place_run, staying_of, has_room, are_children,
}

// Finding-aid order: a component comes before its contents, and siblings go by their numbers.
spec fn comes_before(a: [Int], b: [Int]) -> Bool {
  if b.is_empty() { return false }
  if a.is_empty() { return true }
  if a[0] != b[0] { a[0] < b[0] } else { comes_before(a[1..], b[1..]) }
}

pub proof fn keys_sort_in_finding_aid_order(a: Key, b: Key) {
  claim (a < b) == comes_before(a.place(), b.place())
  claim (a == b) == (a.place() == b.place())
  claim (a < b) == (a.bits.value() < b.bits.value())
}

// Stored keys depend on the layout and the limits, so these two laws have their own copy of the
// README's table, and don't read Level's.
pub proof fn keys_have_the_documented_layout(key: Key) {
  spec place = key.place()

  claim key.bits.value()
    == (place[0] << 104)
      + ((place.get(1) else 0) << 84)
      + ((place.get(2) else 0) << 64)
      + ((place.get(3) else 0) << 32)
      + (place.get(4) else 0)

  claim key.level() == [Level.collection, :series, :subseries, :box, :folder][place.size - 1]
  claim key.level().depth == place.size
}

pub proof fn places_have_the_documented_limits(place: [Int]) {
  spec limits = [16_777_215, 1_048_575, 1_048_575, 4_294_967_295, 4_294_967_295]

  claim (pack(place) succeeds)
    == (1 <= place.size <= 5 and every i, number in place { 1 <= number <= limits[i] })
}

pub proof fn a_range_holds_just_its_descendants(ancestor: Key, key: Key) {
  claim ancestor.range().has(key) == ancestor.place().is_prefix_of(key.place())
}

pub proof fn a_range_lies_inside_its_parents(parent: Key, child: Key, key: Key) {
  require child.parent() == parent, child.range().has(key)

  claim parent < key and parent.range().has(key)

  // The key's place begins with the child's, and so with the parent's.
  a_range_holds_just_its_descendants(child, key)
}

pub proof fn sibling_ranges_are_apart(a: Key, b: Key, key: Key) {
  require a.parent() == b.parent(), a < b

  claim a.range().last < b.range().first
  claim not (a.range().has(key) and b.range().has(key))
}

// Nothing that's later put inside a new component can sort among its neighbors' contents, or
// outside its parent.
pub proof fn an_issued_key_has_a_range_to_itself(parent: Key?, left: Key?, right: Key?) {
  claim if between(parent, left, right) returns some(key) {
    (if left is some(neighbor) { neighbor.range().last < key })
      and (if right is some(neighbor) { key.range().last < neighbor })
      and (if parent is some(outer) { outer < key and key.range().last <= outer.range().last })
  }
}

// The strides are written out again here, so that a slip in the code's can't change these too.
spec fn stride_at(level: Level) -> Int {
  match level {
    :collection | :series | :subseries => 256
    :box | :folder => 65_536
  }
}

// The number of a new child, whose parent's numbers lie between 0 and limit.
spec fn spaced_number(level: Level, left: Key?, right: Key?) -> Int {
  limit = level.max_number + 1
  match (left, right) {
    (none, none) => limit / 2
    (some(a), some(b)) => (a.number() + b.number()) / 2
    (some(last), none) => last.number() + min(stride_at(level), (limit - last.number()) / 2)
    (none, some(first)) => first.number() - min(stride_at(level), first.number() / 2)
  }
}

pub proof fn a_new_key_goes_halfway_or_a_stride_away(parent: Key?, left: Key?, right: Key?) {
  claim if between(parent, left, right) returns some(key) {
    key.number() == spaced_number(key.level(), left, right)
  }
}

// A gap at each of count + 1 positions takes 2 * count + 1 numbers, so no spacing could do this for
// a larger count.
pub proof fn first_keys_leave_room_at_every_position(parent: Key?, count: Size, at: Int) {
  require 2 * count < max_children(parent), 0 <= at <= count

  claim between(parent, first_keys(parent, count).get(at - 1), first_keys(parent, count).get(at))
    is not none
}

// This covers keys that don't move too, and so no two keys ever become one.
pub proof fn renumbering_keeps_the_order(renumbering: Renumbering, a: Key, b: Key) {
  claim if renumbering.new_key(a) returns new_a and renumbering.new_key(b) returns new_b {
    (new_a < new_b) == (a < b)
  }

  if move_over(renumbering.moves, a) is some(one)
      and move_over(renumbering.moves, b) is some(other) {
    prove one == other
      or (one.from < other.from and one.to < other.to)
      or (other.from < one.from and other.to < one.to)
    if one.from < other.from {
      sibling_ranges_are_apart(one.from, other.from, a)
      sibling_ranges_are_apart(one.to, other.to, a)
    } else if other.from < one.from {
      // This is the same case, with the two siblings swapped.
      sibling_ranges_are_apart(other.from, one.from, a)
      sibling_ranges_are_apart(other.to, one.to, a)
    }
  }
}

pub proof fn renumbering_stays_in_its_range(renumbering: Renumbering, key: Key) {
  claim if renumbering.new_key(key) returns new_key {
    new_key == key or (renumbering.range().has(key) and renumbering.range().has(new_key))
  }
}

pub proof fn renumbering_keeps_each_parent(renumbering: Renumbering, key: Key) {
  claim if renumbering.new_key(key) returns new_key {
    new_key.level() == key.level()
      and if key.parent() is some(parent) { new_key.parent() == renumbering.new_key(parent) }
  }

  parent = key.parent() else return
  if not renumbering.range().has(key) {
    prove not renumbering.range().has(parent)
  } else if move_over(renumbering.moves, key) is some(move) {
    if key == move.from {
      prove renumbering.new_key(key) == move.to
    } else {
      a_range_holds_its_descendants_parents(move.from, key, parent)
      carrying_keeps_the_parent(
        move,
        key,
        parent,
        renumbering.new_key(key),
        renumbering.new_key(parent),
      )
    }
  }
}

proof fn a_range_holds_its_descendants_parents(ancestor: Key, key: Key, parent: Key) {
  require ancestor.range().has(key), key != ancestor, key.parent() == parent

  claim ancestor.range().has(parent)
}

proof fn a_range_holds_its_descendants_children(ancestor: Key, key: Key, parent: Key) {
  require key.parent() == parent

  claim if ancestor.range().has(parent) { ancestor.range().has(key) }
}

proof fn carrying_keeps_the_parent(
  move: Move,
  key: Key,
  parent: Key,
  new_key: Key,
  new_parent: Key,
) {
  require key.parent() == parent,
    is_carried(key, move, new_key),
    is_carried(parent, move, new_parent)

  claim new_key.parent() == new_parent
}

// Each sibling and descendant gets a key, on the same side of the new component's range as the
// sibling is of its position.
pub proof fn a_renumbered_insertion_lands_at_its_position(
  parent: Key?,
  siblings: [Key],
  at: Int,
  index: Int,
  old_key: Key,
) {
  require 0 <= index < siblings.size, siblings[index].range().has(old_key)

  claim if insert(parent, siblings, at) returns :needs_renumbering(key, renumbering) {
    if index < at {
      renumbering.new_key(old_key) < key
    } else {
      key.range().last < renumbering.new_key(old_key)
    }
  } by {
    if insert(parent, siblings, at) returns :needs_renumbering(key, renumbering) {
      lands_on_its_side(renumbering, parent, siblings, at, key, index, old_key)
    }
  }
}

proof fn lands_on_its_side(
  renumbering: Renumbering,
  parent: Key?,
  siblings: [Key],
  at: Int,
  key: Key,
  index: Int,
  old_key: Key,
) {
  require renumbering.makes_room(parent, siblings, at, key)
  require 0 <= index < siblings.size,
    siblings[index].range().has(old_key),
    siblings[index].parent() == parent

  claim if index < at {
    renumbering.new_key(old_key) < key
  } else {
    key.range().last < renumbering.new_key(old_key)
  }

  sibling = siblings[index]
  if renumbering.moves.get(index - renumbering.start) is some(move) {
    prove move.from == sibling and move.to.parent() == parent
    prove move.to.range().has(renumbering.new_key(old_key))
    if index < at {
      sibling_ranges_are_apart(move.to, key, key)
    } else {
      sibling_ranges_are_apart(key, move.to, key)
    }
  } else {
    prove not renumbering.range().has(old_key)
  }
}

// Finding a box never changes the key of its subseries, or of anything outside that.
pub proof fn a_renumbering_stays_inside_the_parent(
  parent: Key,
  siblings: [Key],
  at: Int,
  other: Key,
) {
  require other == parent or not parent.range().has(other)

  claim if insert(parent, siblings, at) returns :needs_renumbering(_, renumbering) {
    not renumbering.range().has(other) and renumbering.new_key(other) == other
  }
}

// No stored key becomes the new component's or lands inside it, even one that the caller didn't
// list.
pub proof fn a_renumbered_insertion_starts_empty(
  parent: Key?,
  siblings: [Key],
  at: Int,
  old_key: Key,
) {
  claim if insert(parent, siblings, at) returns :needs_renumbering(key, renumbering)
      and renumbering.new_key(old_key) returns new_key {
    not key.range().has(new_key)
  } by {
    if insert(parent, siblings, at) returns :needs_renumbering(key, renumbering) {
      lands_outside(renumbering, parent, siblings, at, key, old_key)
    }
  }
}

proof fn lands_outside(
  renumbering: Renumbering,
  parent: Key?,
  siblings: [Key],
  at: Int,
  key: Key,
  old_key: Key,
) {
  require renumbering.makes_room(parent, siblings, at, key)

  claim if renumbering.new_key(old_key) returns new_key { not key.range().has(new_key) }

  if move_over(renumbering.moves, old_key) is some(move) {
    prove move.to.parent() == parent and move.to != key
    new_key = renumbering.new_key(old_key)
    prove move.to.range().has(new_key)
    if move.to < key {
      sibling_ranges_are_apart(move.to, key, new_key)
    } else {
      sibling_ranges_are_apart(key, move.to, new_key)
    }
  }
}

// The same as a_renumbered_insertion_lands_at_its_position, for an insertion that has room.
pub proof fn a_fitting_insertion_lands_at_its_position(
  parent: Key?,
  siblings: [Key],
  at: Int,
  index: Int,
  old_key: Key,
) {
  require 0 <= index < siblings.size, siblings[index].range().has(old_key)

  claim if insert(parent, siblings, at) returns :fits(key) {
    if index < at { old_key < key } else { key.range().last < old_key }
  }

  if insert(parent, siblings, at) returns :fits(key) {
    sibling = siblings[index]
    prove sibling.parent() == parent and key.parent() == parent
    if index < at {
      sibling_ranges_are_apart(sibling, key, old_key)
    } else {
      sibling_ranges_are_apart(key, sibling, old_key)
    }
  }
}

// The laws that require `plan.places(…)` hold for each plan that place_run returns, since it claims
// just that.

// Whether key is this item's old key, or is inside it.
spec fn holds(item: RunItem, key: Key) -> Bool { item is :existing(from) and from.range().has(key) }

spec fn is_in_run(run: [RunItem], key: Key) -> Bool {
  any item in run { holds(item, key) }
}

spec fn is_inside(parent: Key?, key: Key) -> Bool {
  if parent is some(outer) { outer < key <= outer.range().last } else { true }
}

// Whether a catalog can hold this key, if these are all of parent's children.
spec fn can_be_stored(parent: Key?, children: [Key], key: Key) -> Bool {
  not is_inside(parent, key) or any child in children { child.range().has(key) }
}

// Whether the old finding aid has this key ahead of the position.
spec fn is_ahead(parent: Key?, children: [Key], at: Int, key: Key) -> Bool {
  (parent is some(outer) and key <= outer)
    or (children.get(at - 1) is some(child) and key <= child.range().last)
}

pub proof fn a_moved_component_takes_its_contents(
  plan: Plan,
  parent: Key?,
  children: [Key],
  at: Int,
  run: [RunItem],
  index: Int,
  from: Key,
  key: Key,
) {
  require plan.places(parent, children, at, run)
  require run.get(index) == :existing(from), from.range().has(key)

  claim is_carried(key, Move { from, to: plan.keys[index] }, plan.new_key(key))
  claim plan.new_key(key).place() == plan.keys[index].place() + key.place()[from.level().depth..]

  move = Move { from, to: plan.keys[index] }
  if plan.moved.is_empty() {
    prove move.to == from and plan.new_key(key) == key
  } else {
    prove plan.moved.has(move)
  }

  prove is_carried(key, move, plan.new_key(key))
  carrying_keeps_the_numbers_below(move, key, plan.new_key(key))
}

proof fn carrying_keeps_the_numbers_below(move: Move, key: Key, new_key: Key) {
  require move.from.level() == move.to.level(),
    move.from.range().has(key),
    is_carried(key, move, new_key)

  claim new_key.place() == move.to.place() + key.place()[move.from.level().depth..]
}

// Outside the run, a plan is its renumbering. If it has none, it refuses a key where a moved
// component lands, and leaves any other alone.
proof fn the_rest_is_renumbered_or_refused(
  plan: Plan,
  parent: Key?,
  children: [Key],
  at: Int,
  run: [RunItem],
  key: Key,
) {
  require plan.places(parent, children, at, run), not is_in_run(run, key)

  claim every move in plan.moved { not move.from.range().has(key) }
  claim if plan.renumbering is some(renumbering) {
    if renumbering.new_key(key) returns new_key {
      plan.new_key(key) == new_key
    } else {
      plan.new_key(key) fails
    }
  } else if plan.moved.any(move => move.to.range().has(key)) {
    plan.new_key(key) fails
  } else {
    plan.new_key(key) == key
  }

  prove move_over(plan.moved, key) is none
}

pub proof fn a_plan_keeps_the_rest_in_order(
  plan: Plan,
  parent: Key?,
  children: [Key],
  at: Int,
  run: [RunItem],
  a: Key,
  b: Key,
) {
  require plan.places(parent, children, at, run), not is_in_run(run, a), not is_in_run(run, b)

  claim if plan.new_key(a) returns new_a and plan.new_key(b) returns new_b {
    (new_a < new_b) == (a < b)
  }

  the_rest_is_renumbered_or_refused(plan, parent, children, at, run, a)
  the_rest_is_renumbered_or_refused(plan, parent, children, at, run, b)
  if plan.renumbering is some(renumbering) { renumbering_keeps_the_order(renumbering, a, b) }
}

pub proof fn a_plan_leaves_other_parents_alone(
  plan: Plan,
  parent: Key?,
  children: [Key],
  at: Int,
  run: [RunItem],
  key: Key,
) {
  require plan.places(parent, children, at, run),
    not is_in_run(run, key),
    not is_inside(parent, key)

  claim plan.new_key(key) == key and not plan.rewrites(key)

  the_rest_is_renumbered_or_refused(plan, parent, children, at, run, key)
  if plan.renumbering is some(renumbering) {
    prove renumbering.makes_room(
      parent,
      staying_of(children, run),
      staying_of(children[..at], run).size,
      plan.keys[0],
    )
    prove not renumbering.range().has(key)
  } else {
    prove every move in plan.moved { plan.keys.has(move.to) and move.to.parent() == parent }
    prove every move in plan.moved { not move.to.range().has(key) }
  }
}

pub proof fn a_run_lands_at_its_position(
  plan: Plan,
  parent: Key?,
  children: [Key],
  at: Int,
  run: [RunItem],
  placed: Key,
  key: Key,
) {
  require plan.places(parent, children, at, run), plan.keys.has(placed)
  require can_be_stored(parent, children, key), not is_in_run(run, key)

  claim if is_ahead(parent, children, at, key) {
    plan.new_key(key) < placed
  } else {
    placed.range().last < plan.new_key(key)
  }

  prove placed.parent() == parent

  if children.find_where(child => child.range().has(key)) is some(index) {
    child = children[index]
    is_ahead_if_its_child_is(parent, children, at, index, key)
    staying = staying_of(children, run)
    position = staying_of(children[..at], run).size
    staying_index = staying_of(children[..index], run).size
    a_staying_child_keeps_its_side(children, at, run, index)
    the_rest_is_renumbered_or_refused(plan, parent, children, at, run, key)
    prove has_room(parent, staying, position, placed, plan.renumbering)
    if plan.renumbering is some(renumbering) {
      lands_on_its_side(renumbering, parent, staying, position, placed, staying_index, key)
    } else {
      nothing_lands_on_a_staying_child(plan, parent, children, at, run, child, key)
      if index < at {
        sibling_ranges_are_apart(child, placed, key)
      } else {
        sibling_ranges_are_apart(placed, child, key)
      }
    }
  } else {
    a_plan_leaves_other_parents_alone(plan, parent, children, at, run, key)
    if parent is some(outer) {
      a_range_lies_inside_its_parents(outer, placed, placed)
      a_range_lies_inside_its_parents(outer, placed, placed.range().last)
      if children.get(at - 1) is some(child) {
        a_range_lies_inside_its_parents(outer, child, child.range().last)
      }
    }
  }
}

proof fn nothing_lands_on_a_staying_child(
  plan: Plan,
  parent: Key?,
  children: [Key],
  at: Int,
  run: [RunItem],
  child: Key,
  key: Key,
) {
  require plan.places(parent, children, at, run), plan.renumbering is none
  require staying_of(children, run).has(child), child.parent() == parent, child.range().has(key)

  claim every move in plan.moved { not move.to.range().has(key) }

  move = plan.moved.first_where(move => move.to.range().has(key)) else return
  prove plan.keys.has(move.to)
  prove move.to.parent() == parent and move.to != child
}

proof fn is_ahead_if_its_child_is(parent: Key?, children: [Key], at: Int, index: Int, key: Key) {
  require are_children(parent, children), 0 <= at <= children.size, 0 <= index < children.size
  require children[index].range().has(key)

  claim is_ahead(parent, children, at, key) == (index < at)

  if parent is some(outer) { a_range_lies_inside_its_parents(outer, children[index], key) }
  if at > 0 and index < at - 1 {
    sibling_ranges_are_apart(children[index], children[at - 1], key)
  }

  if at > 0 and index >= at {
    // A later child's contents come after all of the last one that's ahead.
    sibling_ranges_are_apart(children[at - 1], children[index], key)
  }
}

proof fn a_staying_child_keeps_its_side(children: [Key], at: Int, run: [RunItem], index: Int) {
  spec staying_index = staying_of(children[..index], run).size

  require 0 <= at <= children.size,
    0 <= index < children.size,
    not run.has(:existing(children[index]))

  claim staying_of(children, run).get(staying_index) == children[index]
  claim (staying_index < staying_of(children[..at], run).size) == (index < at)
}

// This is of any two keys, so it holds whatever a catalog has left behind.
pub proof fn a_plan_gives_no_key_twice(
  plan: Plan,
  parent: Key?,
  children: [Key],
  at: Int,
  run: [RunItem],
  a: Key,
  b: Key,
) {
  require plan.places(parent, children, at, run), a != b

  claim if plan.new_key(a) returns new_a and plan.new_key(b) returns new_b { new_a != new_b }

  if plan.new_key(a) fails or plan.new_key(b) fails { return }
  if is_in_run(run, a) or is_in_run(run, b) {
    index = run.find_where(item => holds(item, a) or holds(item, b)) else return
    only_an_items_contents_land_in_it(plan, parent, children, at, run, index, a)
    only_an_items_contents_land_in_it(plan, parent, children, at, run, index, b)
    if run[index] is :existing(from) and from.range().has(a) and from.range().has(b) {
      a_moved_component_takes_its_contents(plan, parent, children, at, run, index, from, a)
      a_moved_component_takes_its_contents(plan, parent, children, at, run, index, from, b)
    }
  } else {
    a_plan_keeps_the_rest_in_order(plan, parent, children, at, run, a, b)
    a_plan_keeps_the_rest_in_order(plan, parent, children, at, run, b, a)
  }
}

// So a new component starts with nothing in it, and a moved one gains nothing that was left behind.
pub proof fn only_an_items_contents_land_in_it(
  plan: Plan,
  parent: Key?,
  children: [Key],
  at: Int,
  run: [RunItem],
  index: Int,
  key: Key,
) {
  require plan.places(parent, children, at, run), 0 <= index < run.size
  require can_be_stored(parent, children, key)
    or (run[index] != :new and plan.new_key(key) succeeds)

  claim plan.keys[index].range().has(plan.new_key(key)) == holds(run[index], key)

  if run.find_where(item => holds(item, key)) is some(own) and run[own] is :existing(from) {
    a_moved_component_takes_its_contents(plan, parent, children, at, run, own, from, key)
    if own < index {
      sibling_ranges_are_apart(plan.keys[own], plan.keys[index], plan.new_key(key))
    } else if index < own {
      sibling_ranges_are_apart(plan.keys[index], plan.keys[own], plan.new_key(key))
    }

    if run[index] is :existing(other) and other.range().has(key) {
      a_moved_component_takes_its_contents(plan, parent, children, at, run, index, other, key)
    }
  } else if can_be_stored(parent, children, key) {
    a_run_lands_at_its_position(plan, parent, children, at, run, plan.keys[index], key)
  } else {
    a_plan_refuses_just_the_strays_in_its_way(plan, parent, children, at, run, key)
  }
}

// A stray is inside the parent, but under none of its given children. Outside the parent, a plan
// refuses nothing.
pub proof fn a_plan_refuses_just_the_strays_in_its_way(
  plan: Plan,
  parent: Key?,
  children: [Key],
  at: Int,
  run: [RunItem],
  stray: Key,
) {
  spec is_in_the_way = (plan.renumbering is some(renumbering) and renumbering.range().has(stray))
    or any i, item in run { item != :new and plan.keys[i].range().has(stray) }

  require plan.places(parent, children, at, run)
  require not can_be_stored(parent, children, stray), not is_in_run(run, stray)

  claim if is_in_the_way { plan.new_key(stray) fails } else { plan.new_key(stray) == stray }
  claim plan.ranges().any(range => range.has(stray)) == is_in_the_way

  the_rest_is_renumbered_or_refused(plan, parent, children, at, run, stray)
  if plan.renumbering is some(renumbering) {
    staying = staying_of(children, run)
    position = staying_of(children[..at], run).size
    prove every key in plan.keys { renumbering.makes_room(parent, staying, position, key) }
    prove renumbering.makes_room(parent, staying, position, plan.keys[0])
    prove every move in renumbering.moves { not move.from.range().has(stray) }
    prove every key in plan.keys {
      if key.range().has(stray) { renumbering.range().has(stray) }
    }
  } else {
    prove is_in_the_way == any move in plan.moved { move.to.range().has(stray) }
  }

  prove plan.rewrites(stray) == is_in_the_way
}

pub proof fn a_plan_accepts_each_stored_key(
  plan: Plan,
  parent: Key?,
  children: [Key],
  at: Int,
  run: [RunItem],
  key: Key,
) {
  require plan.places(parent, children, at, run), can_be_stored(parent, children, key)

  claim plan.new_key(key) succeeds

  if run.find_where(item => holds(item, key)) is some(index) and run[index] is :existing(from) {
    a_moved_component_takes_its_contents(plan, parent, children, at, run, index, from, key)
  } else if run.size > 0 {
    a_run_lands_at_its_position(plan, parent, children, at, run, plan.keys[0], key)
  }
}

// A key's new parent is what its old parent becomes, unless it's one of the run's items.
pub proof fn only_the_runs_items_change_parent(
  plan: Plan,
  parent: Key?,
  children: [Key],
  at: Int,
  run: [RunItem],
  key: Key,
) {
  require plan.places(parent, children, at, run), not run.has(:existing(key))

  claim if plan.new_key(key) returns new_key {
    new_key.level() == key.level()
      and if key.parent() is some(outer) { new_key.parent() == plan.new_key(outer) }
  }

  if run.find_where(item => holds(item, key)) is some(index) and run[index] is :existing(from) {
    a_moved_component_takes_its_contents(plan, parent, children, at, run, index, from, key)
    outer = key.parent() else return
    a_range_holds_its_descendants_parents(from, key, outer)
    a_moved_component_takes_its_contents(plan, parent, children, at, run, index, from, outer)
    carrying_keeps_the_parent(
      Move { from, to: plan.keys[index] },
      key,
      outer,
      plan.new_key(key),
      plan.new_key(outer),
    )
  } else {
    the_rest_is_renumbered_or_refused(plan, parent, children, at, run, key)
    if plan.renumbering is some(renumbering) { renumbering_keeps_each_parent(renumbering, key) }
    outer = key.parent() else return
    prove every move in plan.moved {
      if move.to.range().has(outer) { move.to.range().has(key) }
    } by {
      a_range_holds_its_descendants_children(move.to, key, outer)
    }

    prove every item in run { not holds(item, outer) } by {
      if item is :existing(from) { a_range_holds_its_descendants_children(from, key, outer) }
    }

    the_rest_is_renumbered_or_refused(plan, parent, children, at, run, outer)
  }
}

// What a plan lists is all that it does. It refuses just the other keys that are in its ranges.
pub proof fn a_plan_rewrites_just_what_it_lists(plan: Plan, key: Key) {
  spec is_listed = any move in plan.moves() { move.from.range().has(key) }
  spec is_in_ranges = plan.ranges().any(range => range.has(key))

  claim if is_listed { is_in_ranges and plan.new_key(key) succeeds }
  claim if not is_in_ranges { plan.new_key(key) == key }
  claim if is_in_ranges and not is_listed { plan.new_key(key) fails }
}

pub proof fn each_listed_move_is_what_a_plan_does(
  plan: Plan,
  parent: Key?,
  children: [Key],
  at: Int,
  run: [RunItem],
  move: Move,
) {
  require plan.places(parent, children, at, run), plan.moves().has(move)

  claim run.has(:existing(move.from)) or children.has(move.from)
  claim plan.new_key(move.from) == move.to and move.to.parent() == parent

  if plan.moved.has(move) {
    prove plan.keys.has(move.to) and move_over(plan.moved, move.from) == move
  } else if plan.renumbering is some(renumbering) {
    staying = staying_of(children, run)
    prove renumbering.makes_room(
      parent,
      staying,
      staying_of(children[..at], run).size,
      plan.keys[0],
    )
    prove renumbering.moves.has(move) and staying.has(move.from) and move.to.parent() == parent
    prove move.from.parent() == parent and not run.has(:existing(move.from))
    the_rest_is_renumbered_or_refused(plan, parent, children, at, run, move.from)
    prove is_carried(move.from, move, renumbering.new_key(move.from))
  }

  prove is_carried(move.from, move, plan.new_key(move.from))
}

pub proof fn a_keys_text_reads_back(key: Key) {
  claim Key.read(key.text()) == key
  claim key.text().size == 32 and every c in key.text().bytes { c is '0'..='9' | 'a'..='f' }

  codec.hex_digits_match_bytes(key.bits.be_bytes())
}

// A damaged text is refused or is some other key's, and is never taken for one that it doesn't
// spell.
pub proof fn only_a_keys_text_reads_as_it(text: Str, key: Key) {
  claim (Key.read(text) == key)
    == (codec.from_hex(text) is some(bytes) and bytes[..] == key.bits.be_bytes()[..])
}

pub proof fn stored_bytes_sort_as_keys_do(a: Key, b: Key) {
  claim a.bits.be_bytes().less(b.bits.be_bytes()) == (a < b)
}

pub proof fn stored_text_sorts_as_keys_do(a: Key, b: Key) {
  claim (a.text() < b.text()) == (a < b)

  stored_bytes_sort_as_keys_do(a, b)
  codec.hex_digits_match_bytes(a.bits.be_bytes())
  codec.hex_digits_match_bytes(b.bits.be_bytes())
  hex_keeps_the_order(a.bits.be_bytes(), b.bits.be_bytes(), a.text(), b.text())
}

spec fn hex_digit(value: Int) -> Int {
  if value < 10 { 48 + value } else { 87 + value }
}

spec fn is_hex_of(text: [u8], bytes: [u8]) -> Bool {
  text.size == 2 * bytes.size and every i, byte in bytes {
    text[2 * i] == hex_digit(byte / 16) and text[2 * i + 1] == hex_digit(byte % 16)
  }
}

proof fn hex_keeps_the_order(a: [u8], b: [u8], a_text: [u8], b_text: [u8]) {
  require a.size == b.size, is_hex_of(a_text, a), is_hex_of(b_text, b)
  decreases a.size

  claim a_text.less(b_text) == a.less(b)

  if a.is_empty() { return }
  if a[0] == b[0] {
    // The first byte that differs decides, and its digits sort as it does.
    hex_keeps_the_order(a[1..], b[1..], a_text[2..], b_text[2..])
  }
}

// Stored columns depend on these sums, which are the README's. So the first depends on nothing
// below the subseries, and the second on nothing above the box.
pub proof fn columns_are_the_documented_numbers(key: Key) {
  spec place = key.place()

  claim key.columns().0
    == (place[0] << 40) + ((place.get(1) else 0) << 20) + (place.get(2) else 0) - (1 << 63)

  claim key.columns().1 == ((place.get(3) else 0) << 32) + (place.get(4) else 0) - (1 << 63)
}

// Damaged numbers are refused or are some other key's.
pub proof fn just_a_keys_columns_read_as_it(first: Int, second: Int, key: Key) {
  claim (Key.from_columns(first, second) == key) == (key.columns() == (first, second))
}

pub proof fn stored_columns_sort_as_keys_do(a: Key, b: Key) {
  claim (a.columns() < b.columns()) == (a < b)
}

// A catalog that looks up a range by its columns misses no row, and rewrites or removes no other.
pub proof fn columns_find_just_whats_in_a_range(range: Range, key: Key) {
  claim (range.first.columns() <= key.columns() <= range.last.columns()) == range.has(key)
}

// A `require` or a ranged parameter panics in the caller, which the package's `must not panic`
// doesn't cover. So this plays a catalog that passes on whatever it's given, unchecked.
pub fn no_argument_makes_a_caller_panic(
  place: [Int],
  number: Int,
  other_number: Int,
  text: Str,
  bits: U128,
  key: Key,
  parent: Key?,
  left: Key?,
  right: Key?,
  siblings: [Key],
  range: Range,
  renumbering: Renumbering,
  run: [RunItem],
  plan: Plan,
) {
  claim never panics

  _ = pack(place) catch _ {}
  _ = first_keys(parent, number) catch _ {}
  _ = between(parent, left, right) catch _ {}
  _ = insert(parent, siblings, number) catch _ {}
  _ = renumbering.new_key(key) catch _ {}
  _ = place_run(parent, siblings, number, run) catch _ {}
  _ = plan.new_key(key) catch _ {}
  _ = (plan.moves(), plan.ranges())
  _ = (renumbering.range(), key.range(), range.has(key))
  _ = (key.place(), key.level(), key.number(), key.parent())
  _ = (key.text(), Key.read(text), Key.from_bits(bits))
  _ = (key.columns(), Key.from_columns(number, other_number))
}
