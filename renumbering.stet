// Makes room for a component whose neighbors leave none.

part of findingaid

// The new component's key. If it comes with a renumbering, it's only right once that's applied.
pub type Insertion = fits(Key) | needs_renumbering(Key, Renumbering)

pub data Move { from: Key, to: Key }

// New keys for a run of siblings. moves[0] is for the sibling at position start, and so on, and a
// sibling may happen to keep its key.
pub type Renumbering {
  pub readonly start: Size,
  pub readonly moves: List<Move>,
  // The lowest and the highest key that one of these siblings may have, before or after.
  lowest: Key,
  highest: Key,
}
  claim @lowest.parent() == @highest.parent() and @lowest <= @highest
  claim every move in @moves { @spans(move.from) and @spans(move.to) }
  claim every i, move in @moves {
    every j in 0..i { @moves[j].from < move.from and @moves[j].to < move.to }
  }

// Finds a key for a new child of parent, which will be at position at among its siblings. siblings
// has the keys of all the parent's children, in order.
pub fn insert(parent: Key?, siblings: [Key], at: Int) -> Insertion fails Problem {
  spec left = siblings.get(at - 1)
  spec right = siblings.get(at)

  claim succeeds
    == (are_children(parent, siblings) and 0 <= at <= siblings.size < max_children(parent))

  claim if succeeds and result is :fits(key) {
    fits_between(key, parent, left, right) and between(parent, left, right) == key
  }

  claim if succeeds and result is :needs_renumbering(key, renumbering) {
    renumbering.makes_room(parent, siblings, at, key)
      and every other: Key { not fits_between(other, parent, left, right) }
  }

  claim if fails problem {
    problem.is_true_of_siblings(parent, siblings)
      or problem.is_true_of_count(parent, siblings.size + 1)
      or (problem is :no_such_position(position)
        and position == at
        and not 0 <= at <= siblings.size)
  }

  family = Family.of(parent)
  numbers = family.numbers_of(siblings)
  if not 0 <= at <= siblings.size { fail :no_such_position(at) }
  if siblings.size >= family.level.max_number { fail :too_many_siblings(family.level) }
  if between(parent, siblings.get(at - 1), siblings.get(at)) is some(key) { return :fits(key) }

  (keys, renumbering) = family.make_room(siblings, numbers, at, 1)
  :needs_renumbering(keys[0], renumbering)
}

// Spreads out the siblings around a position, and returns keys for count more children there.
fn Family.make_room(
  self,
  siblings: [Key],
  numbers: [Int],
  at: Size,
  count: Size,
) -> (List<Key>, Renumbering) {
  require at <= siblings.size == numbers.size, 1 <= count < @limit() - siblings.size
  proved require are_children(@parent, siblings), numbering.ascends_between(numbers, 0, @limit())
  proved require every i, key in siblings { numbers[i] == key.number() }
  claim result.0.size == count and are_children(@parent, result.0)
  claim every key in result.0 { result.1.makes_room(@parent, siblings, at, key) }

  Window { start, end, low, high } = numbering.window_around(numbers, at, count, @limit())
  fresh = numbering.spread(low, high, end - start + count)
  moves = List.filled_by(end - start, index => Move {
    from: siblings[start + index],
    to: @child(fresh[if start + index < at { index } else { index + count }]),
  })

  keys = List.filled_by(count, index => @child(fresh[at - start + index]))
  lowest = @child(low + 1)
  highest = @child(high - 1)

  // The window's siblings lie between the two that are just outside it.
  prove every i in start..end { low < siblings[i].number() < high }
  prove every i in start..end {
    siblings[i].parent() == @parent and lowest <= siblings[i] <= highest
  }

  (keys, Renumbering { start, moves, lowest, highest })
}

fn Family.numbers_of(self, siblings: [Key]) -> List<Int> {
  claim succeeds == are_children(@parent, siblings)
  claim if succeeds {
    result.size == siblings.size and numbering.ascends_between(result, 0, @limit())
  }

  claim if succeeds {
    every i, key in siblings { result[i] == key.number() }
  }

  claim if fails problem { problem.is_true_of_siblings(@parent, siblings) }

  var numbers = List<Int>()
  for key in siblings {
    number = @number_of(key)
    if numbers.last() is some(previous) and number <= previous { fail Problem.out_of_order(key) }
    numbers.push(number)
  }

  numbers
}

// Returns the range that has every key that changes, both before and after.
pub fn Renumbering.range(self) -> Range { Range { first: @lowest, last: @highest.range().last } }

// Returns what any key from before the renumbering becomes, so that descendants follow their
// sibling. It fails for a key in the range that's under none of the siblings, as when a box was
// deleted and its folders weren't. Leaving that key alone could put it inside some other box.
pub fn Renumbering.new_key(self, key: Key) -> Key fails Problem {
  claim fails == (@range().has(key) and every move in @moves { not move.from.range().has(key) })
  claim if fails problem { problem == :unlisted_sibling(key) }
  claim if succeeds {
    if @range().has(key) { @range().has(result) } else { result == key }
  }

  claim every move in @moves {
    if move.from.range().has(key) { succeeds and is_carried(key, move, result) }
  }

  if not @range().has(key) { return key }

  move = move_over(@moves, key) else fail :unlisted_sibling(key)
  move.carry(key)
}

// Returns the move of the component that key belongs to.
internal fn move_over(moves: [Move], key: Key) -> Move? {
  proved require are_in_order(moves)
  claim if result is some(move) { moves.has(move) and move.from.range().has(key) }
  claim every move in moves {
    if move.from.range().has(key) { result == move }
  }

  prove every i, move in moves {
    every j in 0..i { moves[j].from.range().last < move.from }
  }

  index = moves.partition_point(move => move.from <= key)
  move = try moves.get(index - 1)
  if move.from.range().has(key) { move } else { none }
}

fn Move.carry(self, key: Key) -> Key {
  proved require @from.level() == @to.level(), @from.range().has(key)
  claim is_carried(key, self, result)

  // What's left of key without from is its numbers below that level, where to has zeros.
  Key {
    bits: U128 {
      high: @to.bits.high + (key.bits.high - @from.bits.high),
      low: @to.bits.low + (key.bits.low - @from.bits.low),
    },
  }
}

// Whether these move components of one level, and are sorted by their old keys with none twice.
pub spec fn are_in_order(moves: [Move]) -> Bool {
  every i, move in moves {
    every j in 0..i {
      moves[j].from.level() == move.from.level() and moves[j].from < move.from
    }
  }
}

// Whether this names the first of the siblings that's at fault, and says what's wrong with it.
pub spec fn Problem.is_true_of_siblings(self, parent: Key?, siblings: [Key]) -> Bool {
  any i, sibling in siblings {
    are_children(parent, siblings[..i]) and match self {
      :not_a_child(key) => key == sibling and key.parent() != parent
      :out_of_order(key) =>
        key == sibling and key.parent() == parent and i > 0 and key <= siblings[i - 1]
      else => false
    }
  }
}

// Whether after is at the same spot in the component's new range as before was in its old one.
pub spec fn is_carried(before: Key, move: Move, after: Key) -> Bool {
  after.bits.value() - move.to.bits.value() == before.bits.value() - move.from.bits.value()
    and after.level() == before.level()
    and move.to.range().has(after)
}

spec fn Renumbering.spans(self, key: Key) -> Bool {
  key.parent() == @lowest.parent() and @lowest <= key <= @highest
}

// Whether this moves just the siblings in its range, and leaves key between the two around at.
pub spec fn Renumbering.makes_room(self, parent: Key?, siblings: [Key], at: Int, key: Key) -> Bool {
  @start <= at <= @start + @moves.size <= siblings.size
    and key.parent() == parent
    and @spans(key)
    and (every i, move in @moves {
      move.from == siblings[@start + i]
        and if @start + i < at { move.to < key } else { key < move.to }
    })
    and (every i in 0..@start { siblings[i] < @lowest })
    and (every i in @start + @moves.size..siblings.size { @highest < siblings[i] })
}
