import findingaid { Key, pack }
import ./samples { full_tree }

const least = Int.min_value()
const greatest = Int.max_value()

fn first_of(place: [Int]) -> Int { pack(place).columns().0 }

fn second_of(place: [Int]) -> Int { pack(place).columns().1 }

test "each level has its own two numbers, which read back as its key" {
  keys = [[7], [7, 2], [7, 2, 1], [7, 2, 1, 10], [7, 2, 1, 10, 5]].map(place => pack(place))
  expect Set.of(keys.map(key => key.columns())).size == 5
  for key in keys {
    (first, second) = key.columns()
    expect Key.from_columns(first, second) == key
  }
}

test "the first number depends only on the collection, series and subseries" {
  expect first_of([7, 2, 1, 10]) == first_of([7, 2, 1])
  expect first_of([7, 2, 1, 20, 5]) == first_of([7, 2, 1])
  expect first_of([7, 2, 2]) != first_of([7, 2, 1])
}

test "the second number depends only on the box and folder" {
  expect [second_of([7, 2]), second_of([7, 2, 1]), second_of([8])].all(n => n == second_of([7]))
  expect second_of([7, 2, 1, 10, 5]) == second_of([9, 4, 4, 10, 5])
  expect second_of([7, 2, 1, 10, 5]) != second_of([7])
}

test "one key's first number and another's second read as the place that they spell" {
  expect Key.from_columns(first_of([8, 1, 1]), second_of([7, 2, 1, 10, 5]))
    == pack([8, 1, 1, 10, 5])
  expect Key.from_columns(first_of([7, 2, 1, 10, 5]), second_of([8])) == pack([7, 2, 1])
}

test "numbers that skip a level are refused" {
  expect Key.from_columns(each(first_of([7]), first_of([7, 2])), second_of([7, 2, 1, 10])) is none

  // These have no collection, no series and no box.
  expect Key.from_columns(least, each(least, 0, greatest)) is none
  expect Key.from_columns(first_of([7]) + 1, least) is none
  expect Key.from_columns(first_of([7, 2, 1]), least + 3) is none
}

test "the README's example has its numbers, and reads back with its text" {
  (first, second) = pack([7, 2, 1, 10, 5]).columns()
  expect first == -9_223_364_340_271_284_223 and second == -9_223_371_993_905_102_843
  expect Key.from_columns(first, second)?.text() == "00000700002000010000000a00000005"
}

test "the numbers run from the least to the greatest, and pass 0 at the middle of a level" {
  (key, first, second) = each(
    (pack([1]), least + (1 << 40), least),
    (pack([0x7f_ffff, 0xf_ffff, 0xf_ffff, 0x7fff_ffff, 0xffff_ffff]), -1, -1),
    (pack([0x80_0000]), 0, least),
    (pack([0x80_0000, 1, 1, 0x8000_0000]), (1 << 20) + 1, 0),
    (pack([0xff_ffff, 0xf_ffff, 0xf_ffff, 0xffff_ffff, 0xffff_ffff]), greatest, greatest),
  )

  expect key.columns() == (first, second) and Key.from_columns(first, second) == key
}

// Evenly spaced keys have their top bits both set and clear, where a plain cast would sort wrongly.
test "the columns sort a finding aid, and find what's in a range" {
  keys = full_tree(3).reversed()
  expect keys.sorted_by(key => key.columns()) == keys.sorted_by(key => key.place())
  for outer in keys {
    (low, high) = (outer.range().first.columns(), outer.range().last.columns())
    expect keys.filter(key => low <= key.columns() <= high)
      == keys.filter(key => outer.range().has(key))
  }
}

// An overflow would panic, so this also shows that 64 bits are enough.
fn column_from_text(digits: Str) -> Int {
  upper = digits[..8].parse_digits(16) else panic("a key's text is hexadecimal")
  lower = digits[8..].parse_digits(16) else panic("a key's text is hexadecimal")
  (upper - 2_147_483_648) * 4_294_967_296 + lower
}

test "the README's sums give the columns from a key's text" (inner: Key) {
  key = each(inner, inner.range().last)
  text = key.text()
  expect key.columns() == (column_from_text(text[..16]), column_from_text(text[16..]))
}

test "any two numbers read as the text that they spell does" (first: Int, second: Int) {
  expect Key.from_columns(first, second) == Key.read(first.sort_key() + second.sort_key())
}

fn read_through_floats(key: Key) -> Key? {
  (first, second) = key.columns()
  Key.from_columns(try F64(first).to_int(), try F64(second).to_int())
}

// The README gives this example and these figures.
test "columns that pass through floats nearly always read as another key, with no refusal" {
  expect read_through_floats(pack([7, 2, 1])) == pack([7, 2])

  keys = full_tree(10)
  expect keys.size == 111_110 and keys.all(key => read_through_floats(key) is not none)
  expect keys.count(key => read_through_floats(key) == key) == 110
}
