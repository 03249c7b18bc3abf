// The helpers that only a test can run. The rest are in samples.stet.
import findingaid { Key }
import ./samples { parent_at, parent_places }

pub fn each_parent() -> Key? { parent_at(each(parent_places)) }

// Expects the gaps between these numbers to differ by at most one.
pub fn expect_even_gaps(numbers: [Int], at_least: Int = 1) {
  gaps = List.filled_by(numbers.size - 1, index => numbers[index + 1] - numbers[index]).sorted()
  expect gaps[0] >= at_least and gaps[gaps.size - 1] - gaps[0] <= 1
}
