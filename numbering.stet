// Chooses numbers for the children of one parent. It knows nothing of keys.
//
// A number is above 0 and below a limit, and those two stand in for a neighbor that's missing.

pub type Limit = Int where 2 <= it <= 1 << 32

// Returns a number between low and high, if there is one.
pub fn pick(low: Int, high: Int, limit: Limit) -> Int? {
  require 0 <= low < high <= limit
  claim if result is some(number) { low < number < high } else { high == low + 1 }

  half = (high - low) / 2
  if half == 0 { return none }

  step = min(half, stride(limit))
  if low > 0 and high == limit { return low + step }
  if low == 0 and high < limit { return high - step }
  low + half
}

// Returns count numbers between low and high, if there are that many. A count of 1 gets pick's.
pub fn pick_run(low: Int, high: Int, count: Size, limit: Limit) -> List<Int>? {
  require 0 <= low < high <= limit
  claim (result is none) == (count >= high - low)
  claim if result is some(numbers) {
    numbers.size == count and ascends_between(numbers, low, high)
  }

  if count >= high - low { return none }

  step = min((high - low) / (count + 1), stride(limit))
  if low > 0 and high == limit {
    return List.filled_by(count, index => low + (index + 1) * step)
  }

  if low == 0 and high < limit {
    return List.filled_by(count, index => high - (count - index) * step)
  }

  spread(low, high, count)
}

// Most components are added at an end, where halving would use up the room in 20 to 32 additions.
fn stride(limit: Limit) -> Int {
  if limit > 1 << 24 { 1 << 16 } else { 1 << 8 }
}

// Returns count numbers that are evenly spaced between low and high.
//
// What doesn't divide evenly is shared among the gaps. In a crowded parent that's most of the free
// numbers, and if they all went to one end, each insertion would move every sibling on that side.
pub fn spread(low: Int, high: Int, count: Size) -> List<Int> {
  require 0 <= low < high <= 1 << 32, count < high - low
  claim result.size == count and ascends_between(result, low, high)
  claim every i, number in result { number == low + (i + 1) * (high - low) / (count + 1) }

  // The product can be nearly 2^64, which is too large for an Int.
  List.filled_by(count, index => low + Int(u64(index + 1) * u64(high - low) / u64(count + 1)))
}

pub spec fn ascends_between(numbers: [Int], low: Int, high: Int) -> Bool {
  every i, number in numbers {
    low < number < high and every j in 0..i { numbers[j] < number }
  }
}

// The siblings from start up to end, and the numbers of the two that lie just outside them.
pub data Window { start: Size, end: Size, low: Int, high: Int }

// Returns the siblings to spread out, so that count more fit at this position.
//
// The window doubles until it's roomy. Moving as few as possible would leave no gaps, and a run of
// insertions at one spot would then move more siblings each time.
pub fn window_around(numbers: [Int], at: Size, count: Size, limit: Limit) -> Window {
  require at <= numbers.size, 1 <= count < limit - numbers.size
  proved require ascends_between(numbers, 0, limit)
  claim result.start <= at <= result.end <= numbers.size
  claim result.low == (numbers.get(result.start - 1) else 0)
  claim result.high == (numbers.get(result.end) else limit)
  claim result.end - result.start + count < result.high - result.low

  var reach = 1
  while reach < numbers.size {
    decreases numbers.size - reach

    start = max(at - reach, 0)
    end = min(at + reach, numbers.size)
    low = numbers.get(start - 1) else 0
    high = numbers.get(end) else limit

    // The window has to be roomy for one newcomer, once the others have a number each. Asking for
    // gaps between them all would let a long run move a whole parent, when it's one number short.
    size = end - start + 1
    room = high - low - (count - 1)
    if room / (size + 1) >= wanted_step(size, numbers.size + count, limit) {
      return Window { start, end, low, high }
    }

    reach *= 2
  }

  Window { start: 0, end: numbers.size, low: 0, high: limit }
}

// How far apart a window's count siblings have to end up, out of a total under their parent.
//
// A larger window has to be roomier, so that the smaller ones inside it take a while to fill. The
// step never has to reach the parent's average, which only renumbering them all might give.
fn wanted_step(count: Int, total: Int, limit: Limit) -> Int {
  require 1 <= count <= total < limit
  claim 1 <= result <= count

  share_of_average = limit * count.bit_width() / (total * (total.bit_width() + 1))
  share_of_average.clamp(1, count)
}
