// Plans where a run goes, and what has to move to make room for it.

part of findingaid

// Plans to put a run among parent's children, after the staying ones that are before position at.
// children has the keys of them all in order, including any in the run, and at counts those too.
pub fn place_run(parent: Key?, children: [Key], at: Int, run: [RunItem]) -> Plan fails Problem {
  spec size_after = staying_of(children, run).size + run.size

  claim succeeds
    == (can_have_children(parent)
      and are_children(parent, children)
      and 0 <= at <= children.size
      and is_run_for(parent, children, run)
      and size_after <= max_children(parent))

  claim if succeeds { result.places(parent, children, at, run) }
  claim if fails problem {
    problem.is_true_of_position(parent, children, at)
      or problem.is_true_of_count(parent, size_after)
      or problem.is_true_of_run(parent, children, run)
  }

  family = Family.checked(parent, children, at)
  leaving = existing_keys(family, children, run)
  before = children[..at].filter(key => not leaving.has(key))
  staying = before + children[at..].filter(key => not leaving.has(key))
  prove before == staying_of(children[..at], run)
  prove staying == staying_of(children, run)
  if staying.size + run.size > family.level.max_number { fail :too_many_siblings(family.level) }

  if children.slice(before.size, before.size + run.size) is some(there) and is_run_of(run, there) {
    proof a_run_in_place_has_room(parent, children, before.size, run)
    return Plan { keys: there, moved: [], landings: [], renumbering: none }
  }

  (keys, renumbering) = family.find_room(staying, before.size, run.size)
  Plan.of(run, keys, renumbering)
}

fn is_run_of(run: [RunItem], keys: [Key]) -> Bool { run == keys.map(key => RunItem.existing(key)) }

// Returns the plan that gives each item the key at its position.
fn Plan.of(run: [RunItem], take keys: List<Key>, take renumbering: Renumbering?) -> Plan {
  require run.size == keys.size
  proved require has_no_repeats(run), ascend_at_one_level(keys)
  proved require every i, item in run {
    if item is :existing(from) { from.level() == keys[i].level() }
  }

  proved require if renumbering is some(needed) {
    every key in keys { needed.spans(key) }
  }

  claim result.keys == old keys and result.renumbering == old renumbering
  claim are_moves_of(result.moved, run, result.keys)

  var moved = List<Move>()
  for index, item in run {
    invariant are_moves_of(moved, run[..index], keys)
    invariant every move in moved {
      every i in index..keys.size { move.to < keys[i] }
    }

    invariant every i, move in moved {
      every j in 0..i { moved[j].from != move.from and moved[j].to < move.to }
    }

    if item is :existing(from) { moved.push(Move { from, to: keys[index] }) }
  }

  // The moves are still in the run's order, which is that of their new keys.
  landings: List<Key> = if renumbering is none { moved.map(move => move.to) } else { [] }
  moved.sort_by(move => move.from)
  Plan { keys, moved, landings, renumbering }
}

// Whether this puts the run at position at, and leaves the staying children in order around it.
pub spec fn Plan.places(self, parent: Key?, children: [Key], at: Int, run: [RunItem]) -> Bool {
  if not (0 <= at <= children.size and @keys.size == run.size) { return false }

  staying = staying_of(children, run)
  position = staying_of(children[..at], run).size
  is_in_place = @moved.is_empty()
    and @renumbering is none
    and every i, item in run { item == :existing(@keys[i]) }

  are_children(parent, children)
    and is_run_for(parent, children, run)
    and are_children(parent, @keys)
    and (is_in_place or are_moves_of(@moved, run, @keys))
    and (@renumbering is none or run.size > 0)
    and every key in @keys { has_room(parent, staying, position, key, @renumbering) }
}

pub spec fn staying_of(children: [Key], run: [RunItem]) -> [Key] {
  children.filter(key => not run.has(:existing(key)))
}

// Whether these take each existing item to the key at its position, and move nothing else.
spec fn are_moves_of(moves: [Move], run: [RunItem], keys: [Key]) -> Bool {
  run.size <= keys.size
    and (every i, item in run {
      if item is :existing(from) { moves.has(Move { from, to: keys[i] }) }
    })
    and (every move in moves {
      any i, item in run { item == :existing(move.from) and move.to == keys[i] }
    })
}

proof fn a_run_in_place_has_room(parent: Key?, children: [Key], start: Int, run: [RunItem]) {
  spec end = start + run.size

  require are_children(parent, children), 0 <= start <= end <= children.size
  require every i, item in run { item == :existing(children[start + i]) }

  claim every key in children[start..end] {
    has_room(parent, staying_of(children, run), start, key, none)
  }

  // The staying children are just those on either side of the run.
  prove staying_of(children[..start], run) == children[..start]
  prove staying_of(children[start..end], run).is_empty()
  prove staying_of(children[end..], run) == children[end..]
}
