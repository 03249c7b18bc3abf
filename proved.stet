// The laws that compare several keys. This file is only here for its proofs.
import ./findingaid { Key }

// Finding-aid order: a component comes before its contents, and siblings go by their numbers.
spec fn comes_before(a: [Int], b: [Int]) -> Bool {
  if b.is_empty() { return false }
  if a.is_empty() { return true }
  if a[0] != b[0] { a[0] < b[0] } else { comes_before(a[1..], b[1..]) }
}

pub proof fn keys_sort_in_finding_aid_order(a: Key, b: Key) {
  claim (a < b) == comes_before(a.place(), b.place())
  claim (a == b) == (a.place() == b.place())
  claim (a < b) == (a.bits.value() < b.bits.value())
}
