// Carries a component and its contents to a new key, for a renumbering or for a plan.

part of findingaid

pub data Move { from: Key, to: Key }

// Returns the move of the component that key belongs to.
internal fn move_over(moves: [Move], key: Key) -> Move? {
  proved require are_in_order(moves)
  claim if result is some(move) { moves.has(move) and move.from.range().has(key) }
  claim every move in moves {
    if move.from.range().has(key) { result == move }
  }

  item_over(moves, move => move.from, key)
}

// Returns the item whose component is key, or has key inside it.
fn item_over<T: Plain + Equal>(items: [T], component_of: pure fn(T) -> Key, key: Key) -> T? {
  proved require ascend_at_one_level(items.map(item => component_of(item)))
  claim if result is some(item) { items.has(item) and component_of(item).range().has(key) }
  claim every item in items {
    if component_of(item).range().has(key) { result == item }
  }

  prove every i, item in items {
    every j in 0..i { component_of(items[j]).range().last < component_of(item) }
  }

  index = items.partition_point(item => component_of(item) <= key)
  item = try items.get(index - 1)
  if component_of(item).range().has(key) { item } else { none }
}

fn Move.carry(self, key: Key) -> Key {
  proved require @from.level() == @to.level(), @from.range().has(key)
  claim is_carried(key, self, result)

  // What's left of key without from is its numbers below that level, where to has zeros.
  Key {
    bits: U128 {
      high: @to.bits.high + (key.bits.high - @from.bits.high),
      low: @to.bits.low + (key.bits.low - @from.bits.low),
    },
  }
}

// Whether these move components of one level, and are sorted by their old keys with none twice.
pub spec fn are_in_order(moves: [Move]) -> Bool {
  every i, move in moves {
    every j in 0..i {
      moves[j].from.level() == move.from.level() and moves[j].from < move.from
    }
  }
}

spec fn ascend_at_one_level(keys: [Key]) -> Bool {
  every i, key in keys {
    every j in 0..i { keys[j].level() == key.level() and keys[j] < key }
  }
}

// Whether after is at the same spot in the component's new range as before was in its old one.
pub spec fn is_carried(before: Key, move: Move, after: Key) -> Bool {
  after.bits.value() - move.to.bits.value() == before.bits.value() - move.from.bits.value()
    and after.level() == before.level()
    and move.to.range().has(after)
}
