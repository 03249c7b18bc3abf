// Chooses numbers for the children of one parent. It knows nothing of keys.
//
// A number is above 0 and below a limit, and those two stand in for a neighbor that's missing.

pub type Limit = Int where 2 <= it <= 1 << 32

// Returns a number between low and high, if there is one.
pub fn pick(low: Int, high: Int, limit: Limit) -> Int? {
  require 0 <= low < high <= limit
  claim if result is some(number) { low < number < high } else { high == low + 1 }

  half = (high - low) / 2
  if half == 0 { return none }

  // Most components are added at an end, where halving would use up the room in 20 to 32 additions.
  stride = min(half, if limit > 1 << 24 { 1 << 16 } else { 1 << 8 })
  if low > 0 and high == limit { return low + stride }
  if low == 0 and high < limit { return high - stride }
  low + half
}

// Returns count numbers that are evenly spaced between low and high.
pub fn spread(low: Int, high: Int, count: Size) -> List<Int> {
  require 0 <= low < high <= 1 << 32, count < high - low
  claim result.size == count and ascends_between(result, low, high)

  step = (high - low) / (count + 1)
  List.filled_by(count, index => low + (index + 1) * step)
}

pub spec fn ascends_between(numbers: [Int], low: Int, high: Int) -> Bool {
  every i, number in numbers {
    low < number < high and every j in 0..i { numbers[j] < number }
  }
}
