// The laws of a plan.

part of proved

// The laws that require `plan.places(…)` hold for each plan that place_run returns, since it claims
// just that.

pub proof fn a_run_lands_at_its_position(
  plan: Plan,
  parent: Key?,
  children: [Key],
  at: Int,
  run: [RunItem],
  placed: Key,
  key: Key,
) {
  require plan.places(parent, children, at, run), plan.keys.has(placed)
  require can_be_stored(parent, children, key), not is_in_run(run, key)

  claim if is_ahead(parent, children, at, key) {
    plan.new_key(key) < placed
  } else {
    placed.range().last < plan.new_key(key)
  }

  prove placed.parent() == parent

  if children.find_where(child => child.range().has(key)) is some(index) {
    child = children[index]
    is_ahead_if_its_child_is(parent, children, at, index, key)
    staying = staying_of(children, run)
    position = staying_of(children[..at], run).size
    staying_index = staying_of(children[..index], run).size
    a_staying_child_keeps_its_side(children, at, run, index)
    the_rest_is_renumbered_or_refused(plan, parent, children, at, run, key)
    prove has_room(parent, staying, position, placed, plan.renumbering)
    if plan.renumbering is some(renumbering) {
      lands_on_its_side(renumbering, parent, staying, position, placed, staying_index, key)
    } else {
      nothing_lands_on_a_staying_child(plan, parent, children, at, run, child, key)
      if index < at {
        sibling_ranges_are_apart(child, placed, key)
      } else {
        sibling_ranges_are_apart(placed, child, key)
      }
    }
  } else {
    a_plan_leaves_other_parents_alone(plan, parent, children, at, run, key)
    if parent is some(outer) {
      a_range_lies_inside_its_parents(outer, placed, placed)
      a_range_lies_inside_its_parents(outer, placed, placed.range().last)
      if children.get(at - 1) is some(child) {
        a_range_lies_inside_its_parents(outer, child, child.range().last)
      }
    }
  }
}

pub proof fn a_plan_keeps_the_rest_in_order(
  plan: Plan,
  parent: Key?,
  children: [Key],
  at: Int,
  run: [RunItem],
  a: Key,
  b: Key,
) {
  require plan.places(parent, children, at, run), not is_in_run(run, a), not is_in_run(run, b)

  claim if plan.new_key(a) returns new_a and plan.new_key(b) returns new_b {
    (new_a < new_b) == (a < b)
  }

  the_rest_is_renumbered_or_refused(plan, parent, children, at, run, a)
  the_rest_is_renumbered_or_refused(plan, parent, children, at, run, b)
  if plan.renumbering is some(renumbering) { renumbering_keeps_the_order(renumbering, a, b) }
}

pub proof fn a_moved_component_takes_its_contents(
  plan: Plan,
  parent: Key?,
  children: [Key],
  at: Int,
  run: [RunItem],
  index: Int,
  from: Key,
  key: Key,
) {
  require plan.places(parent, children, at, run)
  require run.get(index) == :existing(from), from.range().has(key)

  claim is_carried(key, Move { from, to: plan.keys[index] }, plan.new_key(key))
  claim plan.new_key(key).place() == plan.keys[index].place() + key.place()[from.level().depth..]

  move = Move { from, to: plan.keys[index] }
  if plan.moved.is_empty() {
    prove move.to == from and plan.new_key(key) == key
  } else {
    prove plan.moved.has(move)
  }

  prove is_carried(key, move, plan.new_key(key))
  carrying_keeps_the_numbers_below(move, key, plan.new_key(key))
}

// So a new component starts with nothing in it, and a moved one gains nothing that was left behind.
pub proof fn only_an_items_contents_land_in_it(
  plan: Plan,
  parent: Key?,
  children: [Key],
  at: Int,
  run: [RunItem],
  index: Int,
  key: Key,
) {
  require plan.places(parent, children, at, run), 0 <= index < run.size
  require can_be_stored(parent, children, key)
    or (run[index] != :new and plan.new_key(key) succeeds)

  claim plan.keys[index].range().has(plan.new_key(key)) == holds(run[index], key)

  if run.find_where(item => holds(item, key)) is some(own) and run[own] is :existing(from) {
    a_moved_component_takes_its_contents(plan, parent, children, at, run, own, from, key)
    if own < index {
      sibling_ranges_are_apart(plan.keys[own], plan.keys[index], plan.new_key(key))
    } else if index < own {
      sibling_ranges_are_apart(plan.keys[index], plan.keys[own], plan.new_key(key))
    }

    if run[index] is :existing(other) and other.range().has(key) {
      a_moved_component_takes_its_contents(plan, parent, children, at, run, index, other, key)
    }
  } else if can_be_stored(parent, children, key) {
    a_run_lands_at_its_position(plan, parent, children, at, run, plan.keys[index], key)
  } else {
    a_plan_refuses_just_the_strays_in_its_way(plan, parent, children, at, run, key)
  }
}

// A key's new parent is what its old parent becomes, unless it's one of the run's items.
pub proof fn only_the_runs_items_change_parent(
  plan: Plan,
  parent: Key?,
  children: [Key],
  at: Int,
  run: [RunItem],
  key: Key,
) {
  require plan.places(parent, children, at, run), not run.has(:existing(key))

  claim if plan.new_key(key) returns new_key {
    new_key.level() == key.level()
      and if key.parent() is some(outer) { new_key.parent() == plan.new_key(outer) }
  }

  if run.find_where(item => holds(item, key)) is some(index) and run[index] is :existing(from) {
    a_moved_component_takes_its_contents(plan, parent, children, at, run, index, from, key)
    outer = key.parent() else return
    a_range_holds_its_descendants_parents(from, key, outer)
    a_moved_component_takes_its_contents(plan, parent, children, at, run, index, from, outer)
    carrying_keeps_the_parent(
      Move { from, to: plan.keys[index] },
      key,
      outer,
      plan.new_key(key),
      plan.new_key(outer),
    )
  } else {
    the_rest_is_renumbered_or_refused(plan, parent, children, at, run, key)
    if plan.renumbering is some(renumbering) { renumbering_keeps_each_parent(renumbering, key) }
    outer = key.parent() else return
    prove every move in plan.moved {
      if move.to.range().has(outer) { move.to.range().has(key) }
    } by {
      a_range_holds_its_descendants_children(move.to, key, outer)
    }

    prove every item in run { not holds(item, outer) } by {
      if item is :existing(from) { a_range_holds_its_descendants_children(from, key, outer) }
    }

    the_rest_is_renumbered_or_refused(plan, parent, children, at, run, outer)
  }
}

pub proof fn a_plan_leaves_other_parents_alone(
  plan: Plan,
  parent: Key?,
  children: [Key],
  at: Int,
  run: [RunItem],
  key: Key,
) {
  require plan.places(parent, children, at, run),
    not is_in_run(run, key),
    not is_inside(parent, key)

  claim plan.new_key(key) == key and not plan.rewrites(key)

  the_rest_is_renumbered_or_refused(plan, parent, children, at, run, key)
  if plan.renumbering is some(renumbering) {
    prove renumbering.makes_room(
      parent,
      staying_of(children, run),
      staying_of(children[..at], run).size,
      plan.keys[0],
    )
    prove not renumbering.range().has(key)
  } else {
    prove every move in plan.moved { plan.keys.has(move.to) and move.to.parent() == parent }
    prove every move in plan.moved { not move.to.range().has(key) }
  }
}

pub proof fn a_plan_accepts_each_stored_key(
  plan: Plan,
  parent: Key?,
  children: [Key],
  at: Int,
  run: [RunItem],
  key: Key,
) {
  require plan.places(parent, children, at, run), can_be_stored(parent, children, key)

  claim plan.new_key(key) succeeds

  if run.find_where(item => holds(item, key)) is some(index) and run[index] is :existing(from) {
    a_moved_component_takes_its_contents(plan, parent, children, at, run, index, from, key)
  } else if run.size > 0 {
    a_run_lands_at_its_position(plan, parent, children, at, run, plan.keys[0], key)
  }
}

// This is of any two keys, so it holds whatever a catalog has left behind.
pub proof fn a_plan_gives_no_key_twice(
  plan: Plan,
  parent: Key?,
  children: [Key],
  at: Int,
  run: [RunItem],
  a: Key,
  b: Key,
) {
  require plan.places(parent, children, at, run), a != b

  claim if plan.new_key(a) returns new_a and plan.new_key(b) returns new_b { new_a != new_b }

  if plan.new_key(a) fails or plan.new_key(b) fails { return }
  if is_in_run(run, a) or is_in_run(run, b) {
    index = run.find_where(item => holds(item, a) or holds(item, b)) else return
    only_an_items_contents_land_in_it(plan, parent, children, at, run, index, a)
    only_an_items_contents_land_in_it(plan, parent, children, at, run, index, b)
    if run[index] is :existing(from) and from.range().has(a) and from.range().has(b) {
      a_moved_component_takes_its_contents(plan, parent, children, at, run, index, from, a)
      a_moved_component_takes_its_contents(plan, parent, children, at, run, index, from, b)
    }
  } else {
    a_plan_keeps_the_rest_in_order(plan, parent, children, at, run, a, b)
    a_plan_keeps_the_rest_in_order(plan, parent, children, at, run, b, a)
  }
}

// A stray is inside the parent, but under none of its given children. Outside the parent, a plan
// refuses nothing.
pub proof fn a_plan_refuses_just_the_strays_in_its_way(
  plan: Plan,
  parent: Key?,
  children: [Key],
  at: Int,
  run: [RunItem],
  stray: Key,
) {
  spec is_in_the_way = (plan.renumbering is some(renumbering) and renumbering.range().has(stray))
    or any i, item in run { item != :new and plan.keys[i].range().has(stray) }

  require plan.places(parent, children, at, run)
  require not can_be_stored(parent, children, stray), not is_in_run(run, stray)

  claim if is_in_the_way { plan.new_key(stray) fails } else { plan.new_key(stray) == stray }
  claim plan.ranges().any(range => range.has(stray)) == is_in_the_way

  the_rest_is_renumbered_or_refused(plan, parent, children, at, run, stray)
  if plan.renumbering is some(renumbering) {
    staying = staying_of(children, run)
    position = staying_of(children[..at], run).size
    prove every key in plan.keys { renumbering.makes_room(parent, staying, position, key) }
    prove renumbering.makes_room(parent, staying, position, plan.keys[0])
    prove every move in renumbering.moves { not move.from.range().has(stray) }
    prove every key in plan.keys {
      if key.range().has(stray) { renumbering.range().has(stray) }
    }
  } else {
    prove is_in_the_way == any move in plan.moved { move.to.range().has(stray) }
  }

  prove plan.rewrites(stray) == is_in_the_way
}

// What a plan lists is all that it does. It refuses just the other keys that are in its ranges.
pub proof fn a_plan_rewrites_just_what_it_lists(plan: Plan, key: Key) {
  spec is_listed = any move in plan.moves() { move.from.range().has(key) }
  spec is_in_ranges = plan.ranges().any(range => range.has(key))

  claim if is_listed { is_in_ranges and plan.new_key(key) succeeds }
  claim if not is_in_ranges { plan.new_key(key) == key }
  claim if is_in_ranges and not is_listed { plan.new_key(key) fails }
}

pub proof fn each_listed_move_is_what_a_plan_does(
  plan: Plan,
  parent: Key?,
  children: [Key],
  at: Int,
  run: [RunItem],
  move: Move,
) {
  require plan.places(parent, children, at, run), plan.moves().has(move)

  claim run.has(:existing(move.from)) or children.has(move.from)
  claim plan.new_key(move.from) == move.to and move.to.parent() == parent

  if plan.moved.has(move) {
    prove plan.keys.has(move.to) and move_over(plan.moved, move.from) == move
  } else if plan.renumbering is some(renumbering) {
    staying = staying_of(children, run)
    prove renumbering.makes_room(
      parent,
      staying,
      staying_of(children[..at], run).size,
      plan.keys[0],
    )
    prove renumbering.moves.has(move) and staying.has(move.from) and move.to.parent() == parent
    prove move.from.parent() == parent and not run.has(:existing(move.from))
    the_rest_is_renumbered_or_refused(plan, parent, children, at, run, move.from)
    prove is_carried(move.from, move, renumbering.new_key(move.from))
  }

  prove is_carried(move.from, move, plan.new_key(move.from))
}

// ---- The terms that these laws use

// Whether key is this item's old key, or is inside it.
spec fn holds(item: RunItem, key: Key) -> Bool { item is :existing(from) and from.range().has(key) }

spec fn is_in_run(run: [RunItem], key: Key) -> Bool {
  any item in run { holds(item, key) }
}

spec fn is_inside(parent: Key?, key: Key) -> Bool {
  if parent is some(outer) { outer < key <= outer.range().last } else { true }
}

// Whether a catalog can hold this key, if these are all of parent's children.
spec fn can_be_stored(parent: Key?, children: [Key], key: Key) -> Bool {
  not is_inside(parent, key) or any child in children { child.range().has(key) }
}

// Whether the old finding aid has this key ahead of the position.
spec fn is_ahead(parent: Key?, children: [Key], at: Int, key: Key) -> Bool {
  (parent is some(outer) and key <= outer)
    or (children.get(at - 1) is some(child) and key <= child.range().last)
}

// ---- Lemmas

// Outside the run, a plan is its renumbering. If it has none, it refuses a key where a moved
// component lands, and leaves any other alone.
proof fn the_rest_is_renumbered_or_refused(
  plan: Plan,
  parent: Key?,
  children: [Key],
  at: Int,
  run: [RunItem],
  key: Key,
) {
  require plan.places(parent, children, at, run), not is_in_run(run, key)

  claim every move in plan.moved { not move.from.range().has(key) }
  claim if plan.renumbering is some(renumbering) {
    if renumbering.new_key(key) returns new_key {
      plan.new_key(key) == new_key
    } else {
      plan.new_key(key) fails
    }
  } else if plan.moved.any(move => move.to.range().has(key)) {
    plan.new_key(key) fails
  } else {
    plan.new_key(key) == key
  }

  prove move_over(plan.moved, key) is none
}

proof fn carrying_keeps_the_numbers_below(move: Move, key: Key, new_key: Key) {
  require move.from.level() == move.to.level(),
    move.from.range().has(key),
    is_carried(key, move, new_key)

  claim new_key.place() == move.to.place() + key.place()[move.from.level().depth..]
}

proof fn nothing_lands_on_a_staying_child(
  plan: Plan,
  parent: Key?,
  children: [Key],
  at: Int,
  run: [RunItem],
  child: Key,
  key: Key,
) {
  require plan.places(parent, children, at, run), plan.renumbering is none
  require staying_of(children, run).has(child), child.parent() == parent, child.range().has(key)

  claim every move in plan.moved { not move.to.range().has(key) }

  move = plan.moved.first_where(move => move.to.range().has(key)) else return
  prove plan.keys.has(move.to)
  prove move.to.parent() == parent and move.to != child
}

proof fn is_ahead_if_its_child_is(parent: Key?, children: [Key], at: Int, index: Int, key: Key) {
  require are_children(parent, children), 0 <= at <= children.size, 0 <= index < children.size
  require children[index].range().has(key)

  claim is_ahead(parent, children, at, key) == (index < at)

  if parent is some(outer) { a_range_lies_inside_its_parents(outer, children[index], key) }
  if at > 0 and index < at - 1 {
    sibling_ranges_are_apart(children[index], children[at - 1], key)
  }

  if at > 0 and index >= at {
    // A later child's contents come after all of the last one that's ahead.
    sibling_ranges_are_apart(children[at - 1], children[index], key)
  }
}

proof fn a_staying_child_keeps_its_side(children: [Key], at: Int, run: [RunItem], index: Int) {
  spec staying_index = staying_of(children[..index], run).size

  require 0 <= at <= children.size,
    0 <= index < children.size,
    not run.has(:existing(children[index]))

  claim staying_of(children, run).get(staying_index) == children[index]
  claim (staying_index < staying_of(children[..at], run).size) == (index < at)
}
