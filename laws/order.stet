// The laws of a key's order, its layout and its range.

part of proved

pub proof fn keys_sort_in_finding_aid_order(a: Key, b: Key) {
  claim (a < b) == comes_before(a.place(), b.place())
  claim (a == b) == (a.place() == b.place())
  claim (a < b) == (a.bits.value() < b.bits.value())
}

// Stored keys depend on the layout and the limits, so these two laws have their own copy of the
// README's table, and don't read Level's.
pub proof fn keys_have_the_documented_layout(key: Key) {
  spec place = key.place()

  claim key.bits.value()
    == (place[0] << 104)
      + ((place.get(1) else 0) << 84)
      + ((place.get(2) else 0) << 64)
      + ((place.get(3) else 0) << 32)
      + (place.get(4) else 0)

  claim key.level() == [Level.collection, :series, :subseries, :box, :folder][place.size - 1]
  claim key.level().depth == place.size
}

pub proof fn places_have_the_documented_limits(place: [Int]) {
  spec limits = [16_777_215, 1_048_575, 1_048_575, 4_294_967_295, 4_294_967_295]

  claim (pack(place) succeeds)
    == (1 <= place.size <= 5 and every i, number in place { 1 <= number <= limits[i] })
}

pub proof fn a_range_holds_just_its_descendants(ancestor: Key, key: Key) {
  claim ancestor.range().has(key) == ancestor.place().is_prefix_of(key.place())
}

pub proof fn a_range_lies_inside_its_parents(parent: Key, child: Key, key: Key) {
  require child.parent() == parent, child.range().has(key)

  claim parent < key and parent.range().has(key)

  // The key's place begins with the child's, and so with the parent's.
  a_range_holds_just_its_descendants(child, key)
}

pub proof fn sibling_ranges_are_apart(a: Key, b: Key, key: Key) {
  require a.parent() == b.parent(), a < b

  claim a.range().last < b.range().first
  claim not (a.range().has(key) and b.range().has(key))
}

// ---- The terms that these laws use

// Finding-aid order: a component comes before its contents, and siblings go by their numbers.
spec fn comes_before(a: [Int], b: [Int]) -> Bool {
  if b.is_empty() { return false }
  if a.is_empty() { return true }
  if a[0] != b[0] { a[0] < b[0] } else { comes_before(a[1..], b[1..]) }
}

// ---- Lemmas

proof fn a_range_holds_its_descendants_parents(ancestor: Key, key: Key, parent: Key) {
  require ancestor.range().has(key), key != ancestor, key.parent() == parent

  claim ancestor.range().has(parent)
}

proof fn a_range_holds_its_descendants_children(ancestor: Key, key: Key, parent: Key) {
  require key.parent() == parent

  claim if ancestor.range().has(parent) { ancestor.range().has(key) }
}
