// Places a run of components in one step.

part of findingaid

pub type RunItem = | new

// The keys that a run gets, and what becomes of the stored ones. It's applied once to each of
// those.
pub type Plan {
  // The key of each item, in the run's order.
  pub readonly keys: List<Key>,
  renumbering: Renumbering?,
}

// Plans to put a run among parent's children, at position at. children has all their keys, in
// order.
pub fn place_run(parent: Key?, children: [Key], at: Int, run: [RunItem]) -> Plan fails Problem {
  family = Family.of(parent)
  numbers = family.numbers_of(children)
  if not 0 <= at <= children.size { fail :no_such_position(at) }
  if children.size + run.size > family.level.max_number { fail :too_many_siblings(family.level) }

  (keys, renumbering) = family.find_room(children, numbers, at, run.size)
  Plan { keys, renumbering }
}

// Returns keys for count more children at a position, with a renumbering if too few are free there.
fn Family.find_room(
  self,
  siblings: [Key],
  numbers: [Int],
  at: Size,
  count: Size,
) -> (List<Key>, Renumbering?) {
  low = numbers.get(at - 1) else 0
  high = numbers.get(at) else @limit()
  if numbering.pick_run(low, high, count, @limit()) is some(free) {
    return (free.map(number => @child(number)), none)
  }

  (keys, renumbering) = @make_room(siblings, numbers, at, count)
  (keys, renumbering)
}

// Returns the old and new key of each sibling that's renumbered.
pub fn Plan.moves(self) -> List<Move> { @renumbering?.moves else [] }

// Returns what any key from before the plan becomes. Like a renumbering, it fails for a key among
// the renumbered siblings that's under no given component.
pub fn Plan.new_key(self, key: Key) -> Key fails Problem {
  renumbering = @renumbering else return key
  renumbering.new_key(key)
}
