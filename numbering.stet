// Chooses numbers for the children of one parent. It knows nothing of keys.
//
// A number is above 0 and below a limit, and those two stand in for a neighbor that's missing.

pub type Limit = Int where 2 <= it <= 1 << 32

// Returns a number between low and high, if there is one.
pub fn pick(low: Int, high: Int, limit: Limit) -> Int? {
  require 0 <= low < high <= limit
  claim if result is some(number) { low < number < high } else { high == low + 1 }

  half = (high - low) / 2
  if half == 0 { return none }

  step = min(half, stride(limit))
  if low > 0 and high == limit { return low + step }
  if low == 0 and high < limit { return high - step }
  low + half
}

// Returns count numbers between low and high, if there are that many. A count of 1 gets pick's.
pub fn pick_run(low: Int, high: Int, count: Size, limit: Limit) -> List<Int>? {
  require 0 <= low < high <= limit
  claim (result is none) == (count >= high - low)
  claim if result is some(numbers) {
    numbers.size == count and ascends_between(numbers, low, high)
  }

  if count >= high - low { return none }

  step = min((high - low) / (count + 1), stride(limit))
  if low > 0 and high == limit {
    return List.filled_by(count, index => low + (index + 1) * step)
  }

  if low == 0 and high < limit {
    return List.filled_by(count, index => high - (count - index) * step)
  }

  spread(low, high, count)
}

// Most components are added at an end, where halving would use up the room in 20 to 32 additions.
fn stride(limit: Limit) -> Int {
  if limit > 1 << 24 { 1 << 16 } else { 1 << 8 }
}

// Returns count numbers that are evenly spaced between low and high.
//
// What doesn't divide evenly is shared among the gaps. In a crowded parent that's most of the free
// numbers, and if they all went to one end, each insertion would move every sibling on that side.
pub fn spread(low: Int, high: Int, count: Size) -> List<Int> {
  require 0 <= low < high <= 1 << 32, count < high - low
  claim result.size == count and ascends_between(result, low, high)
  claim every i, number in result { number == low + (i + 1) * (high - low) / (count + 1) }

  // The product can be nearly 2^64, which is too large for an Int.
  List.filled_by(count, index => low + Int(u64(index + 1) * u64(high - low) / u64(count + 1)))
}

pub spec fn ascends_between(numbers: [Int], low: Int, high: Int) -> Bool {
  every i, number in numbers {
    low < number < high and every j in 0..i { numbers[j] < number }
  }
}

// The siblings from start up to end, and the numbers of the two that lie just outside them.
pub data Window { start: Size, end: Size, low: Int, high: Int }

// How many numbers a window has left, once its siblings and count more have one each.
fn Window.spare(self, count: Size) -> Int {
  require 0 <= @low <= 1 << 32, 0 <= @high <= 1 << 32

  @high - @low - 1 - (@end - @start) - count
}

// Returns the siblings to spread out, so that count more fit at this position.
//
// Moving as few as possible would leave no gaps, and a run of insertions at one spot would then
// move more siblings each time. So the window doubles until it's roomy, or until that stops paying.
// Neither depends on how many siblings lie further off, or on how far apart those are.
pub fn window_around(numbers: [Int], at: Size, count: Size, limit: Limit) -> Window {
  require at <= numbers.size, 1 <= count < limit - numbers.size
  proved require ascends_between(numbers, 0, limit)
  claim result.start <= at <= result.end <= numbers.size
  claim result.low == (numbers.get(result.start - 1) else 0)
  claim result.high == (numbers.get(result.end) else limit)
  claim result.end - result.start + count < result.high - result.low

  var reach = 1
  while reach < numbers.size {
    decreases numbers.size - reach

    window = window_within(numbers, at, reach, limit)
    doubled = window_within(numbers, at, 2 * reach, limit)
    spare = window.spare(count)

    // A larger window has to be roomier, so that the smaller ones inside it take a while to fill.
    // A run needs no gaps of its own, or a long one that's a number short would move far too many.
    size = window.end - window.start
    is_roomy = spare / (size + 2) >= size
    if spare >= 0 and (is_roomy or doubled.spare(count) <= worthwhile_gain * spare) {
      return window
    }

    reach *= 2
  }

  Window { start: 0, end: numbers.size, low: 0, high: limit }
}

// Doubling a window has to multiply its spare numbers by more than this. Among evenly spaced
// siblings that tends to 2, so the window stops soon after it has passed the crowd. It's over the 4
// by which a roomy window's needs grow, so a window that keeps doubling soon becomes roomy.
const worthwhile_gain = 5

// Returns the window of up to reach siblings on each side of a position.
fn window_within(numbers: [Int], at: Size, reach: Int, limit: Limit) -> Window {
  require at <= numbers.size, 1 <= reach <= 2 * numbers.size

  start = max(at - reach, 0)
  end = min(at + reach, numbers.size)
  Window { start, end, low: numbers.get(start - 1) else 0, high: numbers.get(end) else limit }
}
