// Checks a run, which is a list of components, moved or new, that are to go side by side.

part of findingaid

pub type RunItem = new | existing(Key)

// Returns the keys of the run's existing components, and fails at the first that can't go here.
fn existing_keys(family: Family, children: [Key], run: [RunItem]) -> Set<Key> {
  proved require are_children(family.parent, children)
  claim succeeds == is_run_for(family.parent, children, run)
  claim if succeeds {
    every key: Key { result.has(key) == run.has(:existing(key)) }
  }

  claim if fails problem { problem.is_true_of_run(family.parent, children, run) }

  var keys = Set<Key>()
  for index, item in run {
    invariant is_run_for(family.parent, children, run[..index])
    invariant every key: Key { keys.has(key) == run[..index].has(:existing(key)) }

    :existing(key) = item else continue
    if key.level() != family.level { fail Problem.wrong_level(key) }
    if keys.has(key) { fail Problem.repeated_item(key) }
    if key.parent() == family.parent and not is_among(children, key) {
      fail Problem.not_among_children(key)
    }

    keys.add(key)
  }

  keys
}

fn is_among(sorted_keys: [Key], key: Key) -> Bool {
  proved require every i, other in sorted_keys {
    every j in 0..i { sorted_keys[j] < other }
  }

  claim result == sorted_keys.has(key)

  sorted_keys.get(sorted_keys.partition_point(other => other < key)) == key
}

// Whether each existing item is given once, is at the level of parent's children, and is among
// those that are given if it's one of them.
pub spec fn is_run_for(parent: Key?, children: [Key], run: [RunItem]) -> Bool {
  has_no_repeats(run) and every item in run {
    if item is :existing(key) {
      key.level().depth == place_of(parent).size + 1
        and if key.parent() == parent { children.has(key) }
    }
  }
}

spec fn has_no_repeats(run: [RunItem]) -> Bool {
  every i, item in run {
    every j in 0..i { item == :new or run[j] != item }
  }
}

// Whether this names the first of the items that's at fault, and says what's wrong with it.
pub spec fn Problem.is_true_of_run(self, parent: Key?, children: [Key], run: [RunItem]) -> Bool {
  any i, item in run {
    is_run_for(parent, children, run[..i]) and match self {
      :wrong_level(key) => item == :existing(key) and key.level().depth != place_of(parent).size + 1
      :repeated_item(key) => item == :existing(key) and run[..i].has(item)
      :not_among_children(key) =>
        item == :existing(key) and key.parent() == parent and not children.has(key)
      else => false
    }
  }
}
