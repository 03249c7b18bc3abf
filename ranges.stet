// Merges ranges, so that a plan lists its own in order and with none twice.

part of findingaid

// Returns these ranges with each move's old one in its place among them, unless it's inside one.
fn merge_old_ranges(moves: [Move], ranges: [Range]) -> List<Range> {
  proved require are_in_order(moves), are_apart(ranges), are_inside_or_apart(moves, ranges)
  claim are_apart(result)
  claim every key: Key {
    covers(result, key) == (covers(ranges, key) or is_moved(moves, key))
  }

  var merged = List<Range>(), next = 0
  merged.reserve(moves.size + ranges.size)
  for index, move in moves {
    invariant 0 <= next <= ranges.size and is_merged_up_to(merged, moves, index, ranges, next)

    vacated = move.from.range()
    while next < ranges.size and ranges[next].last < vacated.first {
      proof merging_a_range(merged, moves, index, ranges, next)
      merged.push(ranges[next])
      next += 1
    }

    proof merging_a_move(merged, moves, index, ranges, next)
    if next == ranges.size or vacated.last < ranges[next].first { merged.push(vacated) }
  }

  merged.extend(ranges[next..])
  merged
}

// Whether these are in order, and don't overlap.
pub spec fn are_apart(ranges: [Range]) -> Bool {
  every i, range in ranges {
    range.first <= range.last and every j in 0..i { ranges[j].last < range.first }
  }
}

spec fn covers(ranges: [Range], key: Key) -> Bool { ranges.any(range => range.has(key)) }

spec fn is_moved(moves: [Move], key: Key) -> Bool {
  any move in moves { move.from.range().has(key) }
}

spec fn are_inside_or_apart(moves: [Move], ranges: [Range]) -> Bool {
  every move in moves {
    every range in ranges { move.from.range().is_inside_or_apart_from(range) }
  }
}

spec fn Range.is_inside_or_apart_from(self, outer: Range) -> Bool {
  @last < outer.first or outer.last < @first or (outer.first <= @first and @last <= outer.last)
}

// Whether merged comes before the moves from index on and the ranges from next on, and stands in
// for the earlier ones.
spec fn is_merged_up_to(
  merged: [Range],
  moves: [Move],
  index: Int,
  ranges: [Range],
  next: Int,
) -> Bool {
  0 <= index <= moves.size
    and 0 <= next <= ranges.size
    and are_apart(merged + ranges[next..])
    and (every range in merged {
      every i in index..moves.size { range.last < moves[i].from }
    })
    and every key: Key {
      covers(merged + ranges[next..], key) == (covers(ranges, key) or is_moved(moves[..index], key))
    }
}

proof fn merging_a_range(merged: [Range], moves: [Move], index: Int, ranges: [Range], next: Int) {
  require are_in_order(moves), is_merged_up_to(merged, moves, index, ranges, next)
  require index < moves.size, next < ranges.size, ranges[next].last < moves[index].from

  claim is_merged_up_to(merged + [ranges[next]], moves, index, ranges, next + 1)
}

proof fn merging_a_move(merged: [Range], moves: [Move], index: Int, ranges: [Range], next: Int) {
  spec vacated = moves[index].from.range()

  require are_in_order(moves), are_apart(ranges), are_inside_or_apart(moves, ranges)
  require is_merged_up_to(merged, moves, index, ranges, next), index < moves.size
  require next == ranges.size or moves[index].from <= ranges[next].last

  claim if next == ranges.size or vacated.last < ranges[next].first {
    is_merged_up_to(merged + [vacated], moves, index + 1, ranges, next)
  } else {
    is_merged_up_to(merged, moves, index + 1, ranges, next)
  }

  prove every i in index + 1..moves.size { vacated.last < moves[i].from }

  if next == ranges.size or vacated.last < ranges[next].first {
    prove are_apart(merged + [vacated] + ranges[next..])
    prove every key: Key {
      covers(merged + [vacated] + ranges[next..], key)
        == (covers(merged + ranges[next..], key) or vacated.has(key))
    }
  } else {
    prove vacated.is_inside_or_apart_from(ranges[next])
  }
}

proof fn ranges_of_one_level_are_apart(keys: [Key], ranges: [Range]) {
  require ascend_at_one_level(keys), ranges.size == keys.size
  require every i, range in ranges { range == keys[i].range() }

  claim are_apart(ranges)
  claim every key: Key { covers(ranges, key) == is_under(keys, key) }
}
