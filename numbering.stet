// Chooses numbers for the children of one parent. It knows nothing of keys.
//
// A number is above 0 and below a limit, and those two stand in for a neighbor that's missing.

pub type Limit = Int where 2 <= it <= 1 << 32

// The free numbers between two neighbors.
pub data Gap { low: Int, high: Int, limit: Limit } where 0 <= low < high <= limit

pub fn Gap.has_room_for(self, count: Size) -> Bool { count < @high - @low }

// Returns the number at this index, among count new ones that go in the gap. At an end they go
// outward from their one neighbor, and elsewhere they're spread evenly.
pub fn Gap.pick(self, index: Size, count: Size) -> Int {
  require index < count, @has_room_for(count)
  claim @low < result < @high

  step = min((@high - @low) / (count + 1), stride(@limit))
  if @low > 0 and @high == @limit { return @low + (index + 1) * step }
  if @low == 0 and @high < @limit { return @high - (count - index) * step }
  spread_at(@low, @high, index, count)
}

// Most components are added at an end, where halving would use up the room in 20 to 32 additions.
fn stride(limit: Limit) -> Int {
  if limit > 1 << 24 { 1 << 16 } else { 1 << 8 }
}

// Returns count numbers that are evenly spaced between low and high.
//
// What doesn't divide evenly is shared among the gaps. In a crowded parent that's most of the free
// numbers, and if they all went to one end, each insertion would move every sibling on that side.
pub fn spread(low: Int, high: Int, count: Size) -> List<Int> {
  require 0 <= low < high <= 1 << 32, count < high - low
  claim result.size == count and ascends_between(result, low, high)
  claim every i, number in result { number == low + (i + 1) * (high - low) / (count + 1) }

  List.filled_by(count, index => spread_at(low, high, index, count))
}

fn spread_at(low: Int, high: Int, index: Size, count: Size) -> Int {
  require 0 <= low < high <= 1 << 32, index < count < high - low

  // The product can be nearly 2^64, which is too large for an Int.
  low + Int(u64(index + 1) * u64(high - low) / u64(count + 1))
}

pub spec fn ascends_between(numbers: [Int], low: Int, high: Int) -> Bool {
  every i, number in numbers {
    low < number < high and every j in 0..i { numbers[j] < number }
  }
}

// The siblings from start up to end, and the numbers of the two that lie just outside them.
pub data Window { start: Size, end: Size, low: Int, high: Int }

// How many numbers a window has left, once its siblings and count more have one each.
fn Window.spare(self, count: Size) -> Int {
  require 0 <= @low <= 1 << 32, 0 <= @high <= 1 << 32

  @high - @low - 1 - (@end - @start) - count
}

// Whether each gap would get as many spare numbers as the window has siblings. A larger window has
// to be roomier, so that the smaller ones inside it take a while to fill.
fn Window.is_roomy(self, count: Size) -> Bool {
  require 0 <= @low <= 1 << 32, 0 <= @high <= 1 << 32, @start <= @end

  // The siblings and the new ones have a gap before each, and one after the last. The new ones
  // count as one here, or a long run that's a number short would move far too many siblings.
  siblings = @end - @start
  gaps = siblings + 2
  @spare(count) / gaps >= siblings
}

// Returns the siblings to spread out, so that count more fit at this position. It only asks for the
// numbers of a few, so that nobody has to list them all.
//
// Moving as few as possible would leave no gaps, and repeated insertions at one spot would then
// move more siblings each time. So the window doubles until it's roomy, or until that stops paying.
// Neither depends on how many siblings lie further off, or on how far apart those are.
pub fn window_around<T>(
  siblings: [T],
  number_of: pure fn(T) -> Int,
  at: Size,
  count: Size,
  limit: Limit,
) -> Window {
  spec numbers = siblings.map(sibling => number_of(sibling))

  require at <= siblings.size, 1 <= count < limit - siblings.size
  proved require ascends_between(numbers, 0, limit)
  claim result.start <= at <= result.end <= siblings.size
  claim result.low == (numbers.get(result.start - 1) else 0)
  claim result.high == (numbers.get(result.end) else limit)
  claim result.end - result.start + count < result.high - result.low

  var reach = 1
  while reach < siblings.size {
    decreases siblings.size - reach

    window = window_within(siblings, number_of, at, reach, limit)
    doubled = window_within(siblings, number_of, at, 2 * reach, limit)
    spare = window.spare(count)
    if spare >= 0 and (window.is_roomy(count) or doubled.spare(count) <= worthwhile_gain * spare) {
      return window
    }

    reach *= 2
  }

  Window { start: 0, end: siblings.size, low: 0, high: limit }
}

// Doubling a window has to multiply its spare numbers by more than this. Among evenly spaced
// siblings that tends to 2, so the window stops soon after it has passed the crowd. It's over the 4
// by which a roomy window's needs grow, so a window that keeps doubling soon becomes roomy.
const worthwhile_gain = 5

// Returns the window of up to reach siblings on each side of a position.
fn window_within<T>(
  siblings: [T],
  number_of: pure fn(T) -> Int,
  at: Size,
  reach: Int,
  limit: Limit,
) -> Window {
  require at <= siblings.size, 1 <= reach <= 2 * siblings.size

  start = max(at - reach, 0)
  end = min(at + reach, siblings.size)
  low = if start > 0 { number_of(siblings[start - 1]) } else { 0 }
  high = if end < siblings.size { number_of(siblings[end]) } else { limit }
  Window { start, end, low, high }
}
