// Places a run of components, moved or new, in one step.

part of findingaid

pub type RunItem = new | existing(Key)

// The keys that a run gets, and what becomes of the stored ones. It's applied once to each of
// those.
pub type Plan {
  // The key of each item, in the run's order.
  pub readonly keys: List<Key>,
  // The run's existing components, sorted by their old keys.
  internal readonly moved: List<Move>,
  // The new keys of those components, in order.
  internal readonly landings: List<Key>,
  // This is of the staying children alone, though its range may hold some that are moved.
  internal readonly renumbering: Renumbering?,
}
  claim are_in_order(@moved)
  claim every move in @moved { move.from.level() == move.to.level() }
  claim ascend_at_one_level(@landings)
  claim every move in @moved {
    every key in @landings { key.level() == move.from.level() }
  }

  claim if @renumbering is some(renumbering) {
    every move in @moved { move.from.level() == renumbering.lowest.level() }
  }

// Plans to put a run among parent's children, after the staying ones that are before position at.
// children has the keys of them all in order, including any in the run, and at counts those too.
pub fn place_run(parent: Key?, children: [Key], at: Int, run: [RunItem]) -> Plan fails Problem {
  spec size_after = staying_of(children, run).size + run.size

  claim succeeds
    == (can_have_children(parent)
      and are_children(parent, children)
      and 0 <= at <= children.size
      and is_run_for(parent, children, run)
      and size_after <= max_children(parent))

  claim if succeeds { result.places(parent, children, at, run) }
  claim if fails problem {
    problem.is_true_of_position(parent, children, at)
      or problem.is_true_of_count(parent, size_after)
      or problem.is_true_of_run(parent, children, run)
  }

  family = Family.checked(parent, children, at)
  leaving = existing_keys(family, children, run)
  before = children[..at].filter(key => not leaving.has(key))
  staying = before + children[at..].filter(key => not leaving.has(key))
  prove before == staying_of(children[..at], run)
  prove staying == staying_of(children, run)
  if staying.size + run.size > family.level.max_number { fail :too_many_siblings(family.level) }

  if children.slice(before.size, before.size + run.size) is some(there) and is_run_of(run, there) {
    proof a_run_in_place_has_room(parent, children, before.size, run)
    return Plan { keys: there, moved: [], landings: [], renumbering: none }
  }

  (keys, renumbering) = family.find_room(staying, before.size, run.size)
  Plan { keys, moved: moves_of(run, keys), landings: landings_of(run, keys), renumbering }
}

// Returns the keys of the run's existing components, and fails at the first that can't go here.
fn existing_keys(family: Family, children: [Key], run: [RunItem]) -> Set<Key> {
  proved require are_children(family.parent, children)
  claim succeeds == is_run_for(family.parent, children, run)
  claim if succeeds {
    every key: Key { result.has(key) == run.has(:existing(key)) }
  }

  claim if fails problem { problem.is_true_of_run(family.parent, children, run) }

  var keys = Set<Key>()
  for index, item in run {
    invariant is_run_for(family.parent, children, run[..index])
    invariant every key: Key { keys.has(key) == run[..index].has(:existing(key)) }

    :existing(key) = item else continue
    if key.level() != family.level { fail Problem.wrong_level(key) }
    if keys.has(key) { fail Problem.repeated_item(key) }
    if key.parent() == family.parent and not is_among(children, key) {
      fail Problem.not_among_children(key)
    }

    keys.add(key)
  }

  keys
}

fn is_among(sorted_keys: [Key], key: Key) -> Bool {
  proved require every i, other in sorted_keys {
    every j in 0..i { sorted_keys[j] < other }
  }

  claim result == sorted_keys.has(key)

  sorted_keys.get(sorted_keys.partition_point(other => other < key)) == key
}

fn is_run_of(run: [RunItem], keys: [Key]) -> Bool { run == keys.map(key => RunItem.existing(key)) }

fn moves_of(run: [RunItem], keys: [Key]) -> List<Move> {
  require run.size == keys.size
  proved require has_no_repeats(run)
  claim are_moves_of(result, run, keys)
  claim every i, move in result {
    every j in 0..i { result[j].from < move.from }
  }

  var moves = List<Move>()
  for index, item in run {
    invariant are_moves_of(moves, run[..index], keys)
    invariant every i, move in moves {
      every j in 0..i { moves[j].from != move.from }
    }

    if item is :existing(from) { moves.push(Move { from, to: keys[index] }) }
  }

  moves.sort_by(move => move.from)
  moves
}

fn landings_of(run: [RunItem], keys: [Key]) -> List<Key> {
  require run.size == keys.size
  proved require ascend_at_one_level(keys)
  claim are_landings_of(result, run, keys) and ascend_at_one_level(result)

  var landings = List<Key>()
  for index, item in run {
    if item is :existing(_) { landings.push(keys[index]) }
  }

  landings
}

// Returns the old and new key of each component that's moved, and then of each sibling that's
// renumbered. One may happen to keep its key.
pub fn Plan.moves(self) -> List<Move> {
  if @renumbering is some(renumbering) { @moved + renumbering.moves } else { @moved }
}

// Returns the ranges of stored keys to rewrite or to refuse, in order and not overlapping.
pub fn Plan.ranges(self) -> List<Range> {
  claim are_apart(result)
  claim every key: Key { result.any(range => range.has(key)) == @rewrites(key) }

  renumbered =
    @renumbering?.range() else return ranges_of(@moved.map(move => move.from) + @landings)

  ranges = @moved.map(move => move.from.range())
  prove are_apart(ranges)
  prove every key: Key {
    ranges.any(range => range.has(key)) == any move in @moved { move.from.range().has(key) }
  }

  // The run lands in the renumbered siblings' range, and some of it may come from there too.
  prove every move in @moved { move.from.range().is_inside_or_apart_from(renumbered) }
  around(ranges, renumbered)
}

// Returns the ranges of components of one level, in order and with none twice.
fn ranges_of(keys: [Key]) -> List<Range> {
  proved require every a in keys {
    every b in keys { a.level() == b.level() }
  }

  claim are_apart(result)
  claim every key: Key { result.any(range => range.has(key)) == is_under(keys, key) }

  var sorted = keys.sorted()
  sorted.dedup()
  prove every key in sorted { keys.has(key) }
  prove every key in keys { sorted.has(key) }
  prove ascend_at_one_level(sorted)
  ranges = sorted.map(key => key.range())
  proof ranges_of_one_level_are_apart(sorted, ranges)
  prove every key: Key { is_under(sorted, key) == is_under(keys, key) }
  ranges
}

// Returns these ranges with one more in its place, and without those that are inside it.
fn around(ranges: [Range], outer: Range) -> List<Range> {
  proved require are_apart(ranges), outer.first <= outer.last
  proved require every range in ranges { range.is_inside_or_apart_from(outer) }
  claim are_apart(result)
  claim every key: Key {
    result.any(range => range.has(key)) == (outer.has(key) or ranges.any(range => range.has(key)))
  }

  ranges.filter(range => range.last < outer.first)
    + [outer]
    + ranges.filter(range => outer.last < range.first)
}

// Returns what any key from before the plan becomes. It fails for a key that's under no given
// component, if that's among the renumbered siblings or where a moved component lands. Leaving such
// a key alone would put it inside that component, which may bring the same key along.
pub fn Plan.new_key(self, key: Key) -> Key fails Problem {
  claim if fails problem { problem == :unlisted_sibling(key) }

  if move_over(@moved, key) is some(move) { return move.carry(key) }

  // A renumbering's range holds all the landings, and it knows which siblings are there now.
  if @renumbering is some(renumbering) { return renumbering.new_key(key) }
  if @lands_on(key) { fail :unlisted_sibling(key) }
  key
}

fn Plan.lands_on(self, key: Key) -> Bool {
  claim result == is_under(@landings, key)

  index = @landings.partition_point(landing => landing <= key)
  @landings.get(index - 1) is some(landing) and landing.range().has(key)
}

// Whether this puts the run at position at, and leaves the staying children in order around it.
pub spec fn Plan.places(self, parent: Key?, children: [Key], at: Int, run: [RunItem]) -> Bool {
  if not (0 <= at <= children.size and @keys.size == run.size) { return false }

  staying = staying_of(children, run)
  position = staying_of(children[..at], run).size
  is_in_place = @moved.is_empty()
    and @landings.is_empty()
    and @renumbering is none
    and every i, item in run { item == :existing(@keys[i]) }

  are_children(parent, children)
    and is_run_for(parent, children, run)
    and are_children(parent, @keys)
    and (is_in_place
      or (are_moves_of(@moved, run, @keys) and are_landings_of(@landings, run, @keys)))
    and (@renumbering is none or run.size > 0)
    and every key in @keys { has_room(parent, staying, position, key, @renumbering) }
}

// Whether key is under a component that's moved, before or after, or among the renumbered siblings.
pub spec fn Plan.rewrites(self, key: Key) -> Bool {
  (any move in @moved { move.from.range().has(key) })
    or if @renumbering is some(renumbering) {
      renumbering.range().has(key)
    } else {
      is_under(@landings, key)
    }
}

pub spec fn is_under(components: [Key], key: Key) -> Bool {
  any component in components { component.range().has(key) }
}

spec fn ascend_at_one_level(keys: [Key]) -> Bool {
  every i, key in keys {
    every j in 0..i { keys[j].level() == key.level() and keys[j] < key }
  }
}

// Whether these are in order, and don't overlap.
pub spec fn are_apart(ranges: [Range]) -> Bool {
  every i, range in ranges {
    range.first <= range.last and every j in 0..i { ranges[j].last < range.first }
  }
}

spec fn Range.is_inside_or_apart_from(self, outer: Range) -> Bool {
  @last < outer.first or outer.last < @first or (outer.first <= @first and @last <= outer.last)
}

pub spec fn staying_of(children: [Key], run: [RunItem]) -> [Key] {
  children.filter(key => not run.has(:existing(key)))
}

// Whether each existing item is given once, is at the level of parent's children, and is among
// those that are given if it's one of them.
pub spec fn is_run_for(parent: Key?, children: [Key], run: [RunItem]) -> Bool {
  has_no_repeats(run) and every item in run {
    if item is :existing(key) {
      key.level().depth == place_of(parent).size + 1
        and if key.parent() == parent { children.has(key) }
    }
  }
}

spec fn has_no_repeats(run: [RunItem]) -> Bool {
  every i, item in run {
    every j in 0..i { item == :new or run[j] != item }
  }
}

// Whether these take each existing item to the key at its position, and move nothing else.
spec fn are_moves_of(moves: [Move], run: [RunItem], keys: [Key]) -> Bool {
  run.size <= keys.size
    and (every i, item in run {
      if item is :existing(from) { moves.has(Move { from, to: keys[i] }) }
    })
    and (every move in moves {
      any i, item in run { item == :existing(move.from) and move.to == keys[i] }
    })
}

// Whether these are the keys at the positions of the existing items, and no others.
spec fn are_landings_of(landings: [Key], run: [RunItem], keys: [Key]) -> Bool {
  run.size <= keys.size
    and (every i, item in run { item == :new or landings.has(keys[i]) })
    and (every key in landings {
      any i, item in run { item != :new and key == keys[i] }
    })
}

// Whether this names the first of the items that's at fault, and says what's wrong with it.
pub spec fn Problem.is_true_of_run(self, parent: Key?, children: [Key], run: [RunItem]) -> Bool {
  any i, item in run {
    is_run_for(parent, children, run[..i]) and match self {
      :wrong_level(key) => item == :existing(key) and key.level().depth != place_of(parent).size + 1
      :repeated_item(key) => item == :existing(key) and run[..i].has(item)
      :not_among_children(key) =>
        item == :existing(key) and key.parent() == parent and not children.has(key)
      else => false
    }
  }
}

proof fn ranges_of_one_level_are_apart(keys: [Key], ranges: [Range]) {
  require ascend_at_one_level(keys), ranges.size == keys.size
  require every i, range in ranges { range == keys[i].range() }

  claim are_apart(ranges)
  claim every key: Key { ranges.any(range => range.has(key)) == is_under(keys, key) }
}

proof fn a_run_in_place_has_room(parent: Key?, children: [Key], start: Int, run: [RunItem]) {
  spec end = start + run.size

  require are_children(parent, children), 0 <= start <= end <= children.size
  require every i, item in run { item == :existing(children[start + i]) }

  claim every key in children[start..end] {
    has_room(parent, staying_of(children, run), start, key, none)
  }

  // The staying children are just those on either side of the run.
  prove staying_of(children[..start], run) == children[..start]
  prove staying_of(children[start..end], run).is_empty()
  prove staying_of(children[end..], run) == children[end..]
}
