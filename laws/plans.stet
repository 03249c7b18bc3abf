// The laws of a plan.

part of proved

// The arguments of a call to place_run.
pub data Call { parent: Key?, children: [Key], at: Int, run: [RunItem] }

// So the laws that require `call.is_answered_by(plan)` hold for each plan that place_run returns.
pub proof fn place_run_answers_its_call(call: Call) {
  claim if place_run(call.parent, call.children, call.at, call.run) returns plan {
    call.is_answered_by(plan)
  }
}

pub proof fn a_run_lands_at_its_position(plan: Plan, call: Call, placed: Key, key: Key) {
  require call.is_answered_by(plan), plan.keys.has(placed)
  require call.can_be_stored(key), not call.is_in_run(key)

  claim if call.is_ahead(key) {
    plan.new_key(key) < placed
  } else {
    placed.range().last < plan.new_key(key)
  }

  prove placed.parent() == call.parent

  if call.children.find_where(child => child.range().has(key)) is some(index) {
    child = call.children[index]
    is_ahead_if_its_child_is(call, index, key)
    staying_index = call.staying_before(index)
    a_staying_child_keeps_its_side(call, index)
    the_rest_is_renumbered_or_refused(plan, call, key)
    prove call.has_room(plan, placed)
    if plan.renumbering is some(renumbering) {
      lands_on_its_side(
        renumbering,
        call.parent,
        call.staying(),
        call.position(),
        placed,
        staying_index,
        key,
      )
    } else {
      nothing_lands_on_a_staying_child(plan, call, child, key)
      if index < call.at {
        sibling_ranges_are_apart(child, placed, key)
      } else {
        sibling_ranges_are_apart(placed, child, key)
      }
    }
  } else {
    a_plan_leaves_other_parents_alone(plan, call, key)
    if call.parent is some(outer) {
      a_range_lies_inside_its_parents(outer, placed, placed)
      a_range_lies_inside_its_parents(outer, placed, placed.range().last)
      if call.children.get(call.at - 1) is some(child) {
        a_range_lies_inside_its_parents(outer, child, child.range().last)
      }
    }
  }
}

pub proof fn a_plan_keeps_the_rest_in_order(plan: Plan, call: Call, a: Key, b: Key) {
  require call.is_answered_by(plan), not call.is_in_run(a), not call.is_in_run(b)

  claim if plan.new_key(a) returns new_a and plan.new_key(b) returns new_b {
    (new_a < new_b) == (a < b)
  }

  the_rest_is_renumbered_or_refused(plan, call, a)
  the_rest_is_renumbered_or_refused(plan, call, b)
  if plan.renumbering is some(renumbering) { renumbering_keeps_the_order(renumbering, a, b) }
}

pub proof fn a_moved_component_takes_its_contents(
  plan: Plan,
  call: Call,
  index: Int,
  from: Key,
  key: Key,
) {
  require call.is_answered_by(plan)
  require call.run.get(index) == :existing(from), from.range().has(key)

  claim is_carried(key, Move { from, to: plan.keys[index] }, plan.new_key(key))
  claim plan.new_key(key).place() == plan.keys[index].place() + key.place()[from.level().depth..]

  move = Move { from, to: plan.keys[index] }
  if plan.moved.is_empty() {
    prove move.to == from and plan.new_key(key) == key
  } else {
    prove plan.moved.has(move)
  }

  prove is_carried(key, move, plan.new_key(key))
  carrying_keeps_the_numbers_below(move, key, plan.new_key(key))
}

// So a new component starts with nothing in it, and a moved one gains nothing that was left behind.
pub proof fn only_an_items_contents_land_in_it(plan: Plan, call: Call, index: Int, key: Key) {
  require call.is_answered_by(plan), 0 <= index < call.run.size
  require call.can_be_stored(key) or (call.run[index] != :new and plan.new_key(key) succeeds)

  claim plan.keys[index].range().has(plan.new_key(key)) == holds(call.run[index], key)

  if call.run.find_where(item => holds(item, key)) is some(own)
      and call.run[own] is :existing(from) {
    a_moved_component_takes_its_contents(plan, call, own, from, key)
    if own < index {
      sibling_ranges_are_apart(plan.keys[own], plan.keys[index], plan.new_key(key))
    } else if index < own {
      sibling_ranges_are_apart(plan.keys[index], plan.keys[own], plan.new_key(key))
    }

    if call.run[index] is :existing(other) and other.range().has(key) {
      a_moved_component_takes_its_contents(plan, call, index, other, key)
    }
  } else if call.can_be_stored(key) {
    a_run_lands_at_its_position(plan, call, plan.keys[index], key)
  } else {
    a_plan_refuses_just_the_strays_in_its_way(plan, call, key)
  }
}

// A key's new parent is what its old parent becomes, unless it's one of the run's items.
pub proof fn only_the_runs_items_change_parent(plan: Plan, call: Call, key: Key) {
  require call.is_answered_by(plan), not call.run.has(:existing(key))

  claim if plan.new_key(key) returns new_key {
    new_key.level() == key.level()
      and if key.parent() is some(outer) { new_key.parent() == plan.new_key(outer) }
  }

  if call.run.find_where(item => holds(item, key)) is some(index)
      and call.run[index] is :existing(from) {
    a_moved_component_takes_its_contents(plan, call, index, from, key)
    outer = key.parent() else return
    a_range_holds_its_descendants_parents(from, key, outer)
    a_moved_component_takes_its_contents(plan, call, index, from, outer)
    carrying_keeps_the_parent(
      Move { from, to: plan.keys[index] },
      key,
      outer,
      plan.new_key(key),
      plan.new_key(outer),
    )
  } else {
    the_rest_is_renumbered_or_refused(plan, call, key)
    if plan.renumbering is some(renumbering) { renumbering_keeps_each_parent(renumbering, key) }
    outer = key.parent() else return
    prove every move in plan.moved {
      if move.to.range().has(outer) { move.to.range().has(key) }
    } by {
      a_range_holds_its_descendants_children(move.to, key, outer)
    }

    prove every item in call.run { not holds(item, outer) } by {
      if item is :existing(from) { a_range_holds_its_descendants_children(from, key, outer) }
    }

    the_rest_is_renumbered_or_refused(plan, call, outer)
  }
}

pub proof fn a_plan_leaves_other_parents_alone(plan: Plan, call: Call, key: Key) {
  require call.is_answered_by(plan), not call.is_in_run(key), not call.is_inside(key)

  claim plan.new_key(key) == key and not plan.rewrites(key)

  the_rest_is_renumbered_or_refused(plan, call, key)
  if plan.renumbering is some(renumbering) {
    prove call.has_room(plan, plan.keys[0])
    prove not renumbering.range().has(key)
  } else {
    prove every move in plan.moved { plan.keys.has(move.to) and move.to.parent() == call.parent }
    prove every move in plan.moved { not move.to.range().has(key) }
  }
}

pub proof fn a_plan_accepts_each_stored_key(plan: Plan, call: Call, key: Key) {
  require call.is_answered_by(plan), call.can_be_stored(key)

  claim plan.new_key(key) succeeds

  if call.run.find_where(item => holds(item, key)) is some(index)
      and call.run[index] is :existing(from) {
    a_moved_component_takes_its_contents(plan, call, index, from, key)
  } else if call.run.size > 0 {
    a_run_lands_at_its_position(plan, call, plan.keys[0], key)
  }
}

// This is of any two keys, so it holds whatever a catalog has left behind.
pub proof fn a_plan_gives_no_key_twice(plan: Plan, call: Call, a: Key, b: Key) {
  require call.is_answered_by(plan), a != b

  claim if plan.new_key(a) returns new_a and plan.new_key(b) returns new_b { new_a != new_b }

  if plan.new_key(a) fails or plan.new_key(b) fails { return }
  if call.is_in_run(a) or call.is_in_run(b) {
    index = call.run.find_where(item => holds(item, a) or holds(item, b)) else return
    only_an_items_contents_land_in_it(plan, call, index, a)
    only_an_items_contents_land_in_it(plan, call, index, b)
    if call.run[index] is :existing(from) and from.range().has(a) and from.range().has(b) {
      a_moved_component_takes_its_contents(plan, call, index, from, a)
      a_moved_component_takes_its_contents(plan, call, index, from, b)
    }
  } else {
    a_plan_keeps_the_rest_in_order(plan, call, a, b)
    a_plan_keeps_the_rest_in_order(plan, call, b, a)
  }
}

// A stray is inside the parent, but under none of its given children. Outside the parent, a plan
// refuses nothing.
pub proof fn a_plan_refuses_just_the_strays_in_its_way(plan: Plan, call: Call, stray: Key) {
  spec is_in_the_way = (plan.renumbering is some(renumbering) and renumbering.range().has(stray))
    or any i, item in call.run { item != :new and plan.keys[i].range().has(stray) }

  require call.is_answered_by(plan)
  require not call.can_be_stored(stray), not call.is_in_run(stray)

  claim if is_in_the_way { plan.new_key(stray) fails } else { plan.new_key(stray) == stray }
  claim plan.ranges().any(range => range.has(stray)) == is_in_the_way

  the_rest_is_renumbered_or_refused(plan, call, stray)
  if plan.renumbering is some(renumbering) {
    prove call.has_room(plan, plan.keys[0])
    prove every move in renumbering.moves { not move.from.range().has(stray) }
    prove every key in plan.keys {
      if key.range().has(stray) { renumbering.range().has(stray) }
    }
  }
}

// What a plan lists is all that it does. It refuses just the other keys that are in its ranges.
pub proof fn a_plan_rewrites_just_what_it_lists(plan: Plan, key: Key) {
  spec is_listed = any move in plan.moves() { move.from.range().has(key) }
  spec is_in_ranges = plan.ranges().any(range => range.has(key))

  claim if is_listed { is_in_ranges and plan.new_key(key) succeeds }
  claim if not is_in_ranges { plan.new_key(key) == key }
  claim if is_in_ranges and not is_listed { plan.new_key(key) fails }
}

pub proof fn each_listed_move_is_what_a_plan_does(plan: Plan, call: Call, move: Move) {
  require call.is_answered_by(plan), plan.moves().has(move)

  claim call.run.has(:existing(move.from)) or call.children.has(move.from)
  claim plan.new_key(move.from) == move.to and move.to.parent() == call.parent

  if plan.moved.has(move) {
    prove plan.keys.has(move.to) and move_over(plan.moved, move.from) == move
  } else if plan.renumbering is some(renumbering) {
    prove call.has_room(plan, plan.keys[0])
    prove renumbering.moves.has(move)
      and call.staying().has(move.from)
      and move.to.parent() == call.parent
    prove move.from.parent() == call.parent and not call.run.has(:existing(move.from))
    the_rest_is_renumbered_or_refused(plan, call, move.from)
    prove is_carried(move.from, move, renumbering.new_key(move.from))
  }

  prove is_carried(move.from, move, plan.new_key(move.from))
}

// ---- The terms that these laws use

spec fn Call.is_answered_by(self, plan: Plan) -> Bool { plan.places(@parent, @children, @at, @run) }

// The children that aren't in the run.
spec fn Call.staying(self) -> [Key] { staying_of(@children, @run) }

spec fn Call.staying_before(self, index: Int) -> Int {
  require 0 <= index <= @children.size

  staying_of(@children[..index], @run).size
}

// The run's position among the staying children.
spec fn Call.position(self) -> Int {
  require 0 <= @at <= @children.size

  @staying_before(@at)
}

// Whether key comes at that position, after any renumbering.
spec fn Call.has_room(self, plan: Plan, key: Key) -> Bool {
  0 <= @at <= @children.size and has_room(@parent, @staying(), @position(), key, plan.renumbering)
}

// Whether key is this item's old key, or is inside it.
spec fn holds(item: RunItem, key: Key) -> Bool { item is :existing(from) and from.range().has(key) }

spec fn Call.is_in_run(self, key: Key) -> Bool {
  any item in @run { holds(item, key) }
}

spec fn Call.is_inside(self, key: Key) -> Bool {
  if @parent is some(outer) { outer < key <= outer.range().last } else { true }
}

// Whether a catalog can hold this key, if these are all of the parent's children.
spec fn Call.can_be_stored(self, key: Key) -> Bool {
  not @is_inside(key) or any child in @children { child.range().has(key) }
}

// Whether the old finding aid has this key ahead of the position.
spec fn Call.is_ahead(self, key: Key) -> Bool {
  (@parent is some(outer) and key <= outer)
    or (@children.get(@at - 1) is some(child) and key <= child.range().last)
}

// ---- Lemmas

// Outside the run, a plan is its renumbering. If it has none, it refuses a key where a moved
// component lands, and leaves any other alone.
proof fn the_rest_is_renumbered_or_refused(plan: Plan, call: Call, key: Key) {
  require call.is_answered_by(plan), not call.is_in_run(key)

  claim every move in plan.moved { not move.from.range().has(key) }
  claim if plan.renumbering is some(renumbering) {
    if renumbering.new_key(key) returns new_key {
      plan.new_key(key) == new_key
    } else {
      plan.new_key(key) fails
    }
  } else if plan.moved.any(move => move.to.range().has(key)) {
    plan.new_key(key) fails
  } else {
    plan.new_key(key) == key
  }

  prove move_over(plan.moved, key) is none
}

proof fn carrying_keeps_the_numbers_below(move: Move, key: Key, new_key: Key) {
  require move.from.level() == move.to.level(),
    move.from.range().has(key),
    is_carried(key, move, new_key)

  claim new_key.place() == move.to.place() + key.place()[move.from.level().depth..]
}

proof fn nothing_lands_on_a_staying_child(plan: Plan, call: Call, child: Key, key: Key) {
  require call.is_answered_by(plan), plan.renumbering is none
  require call.staying().has(child), child.parent() == call.parent, child.range().has(key)

  claim every move in plan.moved { not move.to.range().has(key) }

  move = plan.moved.first_where(move => move.to.range().has(key)) else return
  prove plan.keys.has(move.to)
  prove move.to.parent() == call.parent and move.to != child
}

proof fn is_ahead_if_its_child_is(call: Call, index: Int, key: Key) {
  require are_children(call.parent, call.children),
    0 <= call.at <= call.children.size,
    0 <= index < call.children.size
  require call.children[index].range().has(key)

  claim call.is_ahead(key) == (index < call.at)

  if call.parent is some(outer) {
    a_range_lies_inside_its_parents(outer, call.children[index], key)
  }

  if call.at > 0 and index < call.at - 1 {
    sibling_ranges_are_apart(call.children[index], call.children[call.at - 1], key)
  }

  if call.at > 0 and index >= call.at {
    // A later child's contents come after all of the last one that's ahead.
    sibling_ranges_are_apart(call.children[call.at - 1], call.children[index], key)
  }
}

proof fn a_staying_child_keeps_its_side(call: Call, index: Int) {
  spec staying_index = call.staying_before(index)

  require 0 <= call.at <= call.children.size,
    0 <= index < call.children.size,
    not call.run.has(:existing(call.children[index]))

  claim call.staying().get(staying_index) == call.children[index]
  claim (staying_index < call.position()) == (index < call.at)
}
