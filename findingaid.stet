// Order keys for archival finding aids.
//
// A component's place is its number among its siblings at each level, from its collection down. A
// key packs those numbers into 128 bits, with the collection's highest and a 0 for each level below
// the component's own. So keys sort as plain numbers, with a component just ahead of its contents.

pub module

must be proved
must not panic
must terminate

import codec
import u128 { U128 }
import ./numbering { Gap, Window }

part nesting, family, insertion, moves, renumbering, runs, placing, plan, ranges, storage

// A component's depth is the size of its place, and its number is from 1 to max_number.
pub table Level | depth: Int | max_number: Int {
  collection    | 1          | 0xff_ffff
  series        | 2          | 0xf_ffff
  subseries     | 3          | 0xf_ffff
  box           | 4          | 0xffff_ffff
  folder        | 5          | 0xffff_ffff
}

pub type Problem =
  | wrong_depth(Int)
  | number_out_of_range(Level, Int)
  | inside_folder(Key)
  | not_a_child(Key)
  | out_of_order(Key)
  | no_such_position(Int)
  | too_many_siblings(Level)
  | unlisted_sibling(Key)
  | negative_count(Int)
  | wrong_level(Key)
  | repeated_item(Key)
  | not_among_children(Key)

Problem is Shown {
  fn text(self) -> Text {
    match self {
      :wrong_depth(depth) => "a place has 1 to 5 numbers, not {depth}"
      :number_out_of_range(level, number) =>
        "a {level.name} number is from 1 to {level.max_number}, not {number}"
      :inside_folder(key) => "{key.place()} is a folder, so nothing can go inside it"
      :not_a_child(key) => "{key.place()} isn't a child of the given parent"
      :out_of_order(key) => "{key.place()} doesn't come after the sibling that's given before it"
      :no_such_position(at) => "position {at} isn't from 0 to the number of siblings"
      :too_many_siblings(level) =>
        "the {level.name} level holds at most {level.max_number} siblings"
      :unlisted_sibling(key) =>
        "{key.place()} is in a range that's renumbered or moved into, but under no given component"
      :negative_count(count) => "a count of children is 0 or more, not {count}"
      :wrong_level(key) => "{key.place()} isn't at the level of the given parent's children"
      :repeated_item(key) => "{key.place()} is in the run twice"
      :not_among_children(key) =>
        "{key.place()} is a child of the given parent, but isn't among the given children"
    }
  }
}

pub type Key { pub readonly bits: U128 } where skips_no_level(unpack(bits))

Key is Ordered

// A place with a 0 for each level that it doesn't reach.
type Digits = [Int; 5]

// Returns the key of a place, such as [7, 2] for series 2 of collection 7.
pub fn pack(place: [Int]) -> Key fails Problem {
  claim succeeds == is_place(place)
  claim if succeeds { result.place() == place }
  claim if fails problem { problem.is_true_of_place(place) }

  if not 1 <= place.size <= 5 { fail :wrong_depth(place.size) }

  var digits = [0; 5]
  for index, number in place {
    level = Level.all[index]
    if not 1 <= number <= level.max_number { fail :number_out_of_range(level, number) }
    digits[index] = number
  }

  Key { bits: pack_digits(digits) }
}

// Returns the numbers that were packed into this key, from its collection's down to its own.
pub fn Key.place(self) -> List<Int> {
  claim is_place(result)

  copy unpack(@bits)[..@level().depth]
}

pub fn Key.level(self) -> Level {
  digits = unpack(@bits)
  if digits[4] > 0 { return :folder }
  if digits[3] > 0 { return :box }
  if digits[2] > 0 { return :subseries }
  if digits[1] > 0 { :series } else { :collection }
}

fn pack_digits(digits: Digits) -> U128 {
  require fit(digits)
  claim unpack(result) == digits

  U128 {
    high: (u64(digits[0]) << 40) + (u64(digits[1]) << 20) + u64(digits[2]),
    low: (u64(digits[3]) << 32) + u64(digits[4]),
  }
}

fn unpack(bits: U128) -> Digits {
  claim fit(result)
  claim bits.high == (result[0] << 40) + (result[1] << 20) + result[2]
  claim bits.low == (result[3] << 32) + result[4]

  [
    Int(bits.high >> 40),
    Int((bits.high >> 20) & 0xf_ffff),
    Int(bits.high & 0xf_ffff),
    Int(bits.low >> 32),
    Int(bits.low & 0xffff_ffff),
  ]
}

fn fit(digits: Digits) -> Bool {
  0 <= digits[0] <= Level.collection.max_number
    and 0 <= digits[1] <= Level.series.max_number
    and 0 <= digits[2] <= Level.subseries.max_number
    and 0 <= digits[3] <= Level.box.max_number
    and 0 <= digits[4] <= Level.folder.max_number
}

fn skips_no_level(digits: Digits) -> Bool {
  digits[0] > 0
    and (digits[2] == 0 or digits[1] > 0)
    and (digits[3] == 0 or digits[2] > 0)
    and (digits[4] == 0 or digits[3] > 0)
}

pub spec fn is_place(place: [Int]) -> Bool {
  1 <= place.size <= 5
    and every index, number in place { 1 <= number <= Level.all[index].max_number }
}

pub spec fn Problem.is_true_of_place(self, place: [Int]) -> Bool {
  match self {
    :wrong_depth(depth) => depth == place.size and not 1 <= depth <= 5
    :number_out_of_range(level, number) =>
      place.get(level.depth - 1) == number and not 1 <= number <= level.max_number
    else => false
  }
}
