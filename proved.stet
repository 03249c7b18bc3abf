// The laws that compare several keys. This file is only here for its proofs.
import ./findingaid { Key, between }

// Finding-aid order: a component comes before its contents, and siblings go by their numbers.
spec fn comes_before(a: [Int], b: [Int]) -> Bool {
  if b.is_empty() { return false }
  if a.is_empty() { return true }
  if a[0] != b[0] { a[0] < b[0] } else { comes_before(a[1..], b[1..]) }
}

pub proof fn keys_sort_in_finding_aid_order(a: Key, b: Key) {
  claim (a < b) == comes_before(a.place(), b.place())
  claim (a == b) == (a.place() == b.place())
  claim (a < b) == (a.bits.value() < b.bits.value())
}

pub proof fn a_range_holds_just_its_descendants(ancestor: Key, key: Key) {
  claim ancestor.range().has(key) == ancestor.place().is_prefix_of(key.place())
}

pub proof fn a_range_lies_inside_its_parents(parent: Key, child: Key, key: Key) {
  require child.parent() == parent, child.range().has(key)

  claim parent < key and parent.range().has(key)

  a_range_holds_just_its_descendants(parent, key)
  a_range_holds_just_its_descendants(child, key)
}

pub proof fn sibling_ranges_are_apart(a: Key, b: Key, key: Key) {
  require a.parent() == b.parent(), a < b

  claim a.range().last < b.range().first
  claim not (a.range().has(key) and b.range().has(key))
}

// Nothing that's later put inside a new component can sort among its neighbors' contents, or
// outside its parent.
pub proof fn an_issued_key_has_a_range_to_itself(parent: Key?, left: Key?, right: Key?) {
  claim if between(parent, left, right) returns some(key) {
    (if left is some(neighbor) { neighbor.range().last < key })
      and (if right is some(neighbor) { key.range().last < neighbor })
      and (if parent is some(outer) { outer < key and key.range().last <= outer.range().last })
  }
}
