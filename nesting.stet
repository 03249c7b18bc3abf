// Which components are inside which.

part of findingaid

// The keys from first to last, including both.
pub data Range { first: Key, last: Key }

pub fn Range.has(self, key: Key) -> Bool {
  claim result == (@first.bits.value() <= key.bits.value() <= @last.bits.value())

  @first <= key <= @last
}

// Returns the range that holds this key and those of its descendants, now and later, and no others.
pub fn Key.range(self) -> Range {
  claim result.first == self
  claim result.last.bits.value() == @bits.value() + range_size(@level()) - 1

  var digits = unpack(@bits)
  for index in @level().depth..5 { digits[index] = Level.all[index].max_number }
  Range { first: self, last: Key { bits: pack_digits(digits) } }
}

// Returns none for a collection.
pub fn Key.parent(self) -> Key? {
  claim @place() == place_of(result) + [@number()]

  level = @level()
  if level == :collection { return none }
  Key { bits: with_digit(@bits, level, 0) }
}

// Returns the last number of this key's place, which orders it among its siblings.
pub fn Key.number(self) -> Int {
  claim 1 <= result <= @level().max_number
  claim result == @place().last()

  unpack(@bits)[Int(@level())]
}

fn with_digit(bits: U128, level: Level, digit: Int) -> U128 {
  require 0 <= digit <= level.max_number

  var digits = unpack(bits)
  digits[Int(level)] = digit
  pack_digits(digits)
}

// Collections have no parent, and so their places extend the empty one.
pub spec fn place_of(parent: Key?) -> [Int] {
  if parent is some(key) { key.place() } else { [] }
}

// How many 128-bit numbers the range of a component at this level spans.
pub spec fn range_size(level: Level) -> Int {
  match level {
    :collection => 1 << 104
    :series => 1 << 84
    :subseries => 1 << 64
    :box => 1 << 32
    :folder => 1
  }
}
