// Plans where a run goes, and what has to move to make room for it.

part of findingaid

// Plans to put a run among parent's children, after the staying ones that are before position at.
// children has the keys of them all in order, including any in the run, and at counts those too.
pub fn place_run(parent: Key?, children: [Key], at: Int, run: [RunItem]) -> Plan fails Problem {
  spec size_after = staying_of(children, run).size + run.size

  claim succeeds
    == (can_have_children(parent)
      and are_children(parent, children)
      and 0 <= at <= children.size
      and is_run_for(parent, children, run)
      and size_after <= max_children(parent))

  claim if succeeds { result.places(parent, children, at, run) }
  claim if fails problem {
    problem.is_true_of_position(parent, children, at)
      or problem.is_true_of_count(parent, size_after)
      or problem.is_true_of_run(parent, children, run)
  }

  family = Family.checked(parent, children, at)
  leaving = existing_keys(family, children, run)
  before = children[..at].filter(key => not leaving.has(key))
  staying = before + children[at..].filter(key => not leaving.has(key))
  prove before == staying_of(children[..at], run)
  prove staying == staying_of(children, run)
  if staying.size + run.size > family.level.max_number { fail :too_many_siblings(family.level) }

  if children.slice(before.size, before.size + run.size) is some(there) and is_run_of(run, there) {
    proof a_run_in_place_has_room(parent, children, before.size, run)
    return Plan { keys: there, moved: [], landings: [], renumbering: none }
  }

  (keys, renumbering) = family.find_room(staying, before.size, run.size)
  Plan { keys, moved: moves_of(run, keys), landings: landings_of(run, keys), renumbering }
}

fn is_run_of(run: [RunItem], keys: [Key]) -> Bool { run == keys.map(key => RunItem.existing(key)) }

fn moves_of(run: [RunItem], keys: [Key]) -> List<Move> {
  require run.size == keys.size
  proved require has_no_repeats(run)
  claim are_moves_of(result, run, keys)
  claim every i, move in result {
    every j in 0..i { result[j].from < move.from }
  }

  var moves = List<Move>()
  for index, item in run {
    invariant are_moves_of(moves, run[..index], keys)
    invariant every i, move in moves {
      every j in 0..i { moves[j].from != move.from }
    }

    if item is :existing(from) { moves.push(Move { from, to: keys[index] }) }
  }

  moves.sort_by(move => move.from)
  moves
}

fn landings_of(run: [RunItem], keys: [Key]) -> List<Key> {
  require run.size == keys.size
  proved require ascend_at_one_level(keys)
  claim are_landings_of(result, run, keys) and ascend_at_one_level(result)

  var landings = List<Key>()
  for index, item in run {
    if item is :existing(_) { landings.push(keys[index]) }
  }

  landings
}

// Whether this puts the run at position at, and leaves the staying children in order around it.
pub spec fn Plan.places(self, parent: Key?, children: [Key], at: Int, run: [RunItem]) -> Bool {
  if not (0 <= at <= children.size and @keys.size == run.size) { return false }

  staying = staying_of(children, run)
  position = staying_of(children[..at], run).size
  is_in_place = @moved.is_empty()
    and @landings.is_empty()
    and @renumbering is none
    and every i, item in run { item == :existing(@keys[i]) }

  are_children(parent, children)
    and is_run_for(parent, children, run)
    and are_children(parent, @keys)
    and (is_in_place
      or (are_moves_of(@moved, run, @keys) and are_landings_of(@landings, run, @keys)))
    and (@renumbering is none or run.size > 0)
    and every key in @keys { has_room(parent, staying, position, key, @renumbering) }
}

pub spec fn staying_of(children: [Key], run: [RunItem]) -> [Key] {
  children.filter(key => not run.has(:existing(key)))
}

// Whether these take each existing item to the key at its position, and move nothing else.
spec fn are_moves_of(moves: [Move], run: [RunItem], keys: [Key]) -> Bool {
  run.size <= keys.size
    and (every i, item in run {
      if item is :existing(from) { moves.has(Move { from, to: keys[i] }) }
    })
    and (every move in moves {
      any i, item in run { item == :existing(move.from) and move.to == keys[i] }
    })
}

// Whether these are the keys at the positions of the existing items, and no others.
spec fn are_landings_of(landings: [Key], run: [RunItem], keys: [Key]) -> Bool {
  run.size <= keys.size
    and (every i, item in run { item == :new or landings.has(keys[i]) })
    and (every key in landings {
      any i, item in run { item != :new and key == keys[i] }
    })
}

proof fn a_run_in_place_has_room(parent: Key?, children: [Key], start: Int, run: [RunItem]) {
  spec end = start + run.size

  require are_children(parent, children), 0 <= start <= end <= children.size
  require every i, item in run { item == :existing(children[start + i]) }

  claim every key in children[start..end] {
    has_room(parent, staying_of(children, run), start, key, none)
  }

  // The staying children are just those on either side of the run.
  prove staying_of(children[..start], run) == children[..start]
  prove staying_of(children[start..end], run).is_empty()
  prove staying_of(children[end..], run) == children[end..]
}
