// Places a run of components, moved or new, in one step.

part of findingaid

pub type RunItem = new | existing(Key)

// The keys that a run gets, and what becomes of the stored ones. It's applied once to each of
// those.
pub type Plan {
  // The key of each item, in the run's order.
  pub readonly keys: List<Key>,
  // The run's existing components, sorted by their old keys.
  moved: List<Move>,
  // This is of the staying children alone, though its range may hold some that are moved.
  renumbering: Renumbering?,
}

// Plans to put a run among parent's children, after the staying ones that are before position at.
// children has the keys of them all in order, including any in the run, and at counts those too.
pub fn place_run(parent: Key?, children: [Key], at: Int, run: [RunItem]) -> Plan fails Problem {
  family = Family.of(parent)
  _ = family.numbers_of(children)
  if not 0 <= at <= children.size { fail :no_such_position(at) }

  leaving = family.existing_keys(children, run)
  before = children[..at].filter(key => not leaving.has(key))
  staying = before + children[at..].filter(key => not leaving.has(key))
  if staying.size + run.size > family.level.max_number { fail :too_many_siblings(family.level) }

  if children.slice(before.size, before.size + run.size) is some(there) and is_run_of(run, there) {
    return Plan { keys: there, moved: [], renumbering: none }
  }

  (keys, renumbering) = family.find_room(staying, before.size, run.size)
  Plan { keys, moved: moves_of(run, keys), renumbering }
}

// Returns the keys of the run's existing components, and fails at the first that can't go here.
fn Family.existing_keys(self, children: [Key], run: [RunItem]) -> Set<Key> {
  var keys = Set<Key>()
  for item in run {
    :existing(key) = item else continue
    if key.level() != @level { fail Problem.wrong_level(key) }
    if keys.has(key) { fail Problem.repeated_item(key) }
    if key.parent() == @parent and not is_among(children, key) {
      fail Problem.not_among_children(key)
    }

    keys.add(key)
  }

  keys
}

fn is_among(sorted_keys: [Key], key: Key) -> Bool {
  sorted_keys.get(sorted_keys.partition_point(other => other < key)) == key
}

fn is_run_of(run: [RunItem], keys: [Key]) -> Bool { run == keys.map(key => RunItem.existing(key)) }

fn moves_of(run: [RunItem], keys: [Key]) -> List<Move> {
  var moves = List<Move>()
  for index, item in run {
    if item is :existing(from) { moves.push(Move { from, to: keys[index] }) }
  }

  moves.sort_by(move => move.from)
  moves
}

// Returns keys for count more children at a position, with a renumbering if too few are free there.
fn Family.find_room(self, siblings: [Key], at: Size, count: Size) -> (List<Key>, Renumbering?) {
  low = siblings.get(at - 1)?.number() else 0
  high = siblings.get(at)?.number() else @limit()
  if numbering.pick_run(low, high, count, @limit()) is some(free) {
    return (free.map(number => @child(number)), none)
  }

  (keys, renumbering) = @make_room(siblings, siblings.map(key => key.number()), at, count)
  (keys, renumbering)
}

// Returns the old and new key of each component that's moved, and then of each sibling that's
// renumbered. One may happen to keep its key.
pub fn Plan.moves(self) -> List<Move> {
  if @renumbering is some(renumbering) { @moved + renumbering.moves } else { @moved }
}

// Returns the ranges of stored keys to rewrite, in order and not overlapping.
pub fn Plan.ranges(self) -> List<Range> {
  ranges = @moved.map(move => move.from.range())
  renumbered = @renumbering?.range() else return ranges

  // A component that's moved from among the renumbered siblings is in their range already.
  ranges.filter(range => range.last < renumbered.first)
    + [renumbered]
    + ranges.filter(range => renumbered.last < range.first)
}

// Returns what any key from before the plan becomes. Like a renumbering, it fails for a key among
// the renumbered siblings that's under no given component.
pub fn Plan.new_key(self, key: Key) -> Key fails Problem {
  if move_over(@moved, key) is some(move) { return move.carry(key) }

  renumbering = @renumbering else return key
  renumbering.new_key(key)
}
