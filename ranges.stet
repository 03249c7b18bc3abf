// Merges ranges, so that a plan lists its own in order and with none twice.

part of findingaid

// Returns the ranges of components of one level, in order and with none twice.
fn ranges_of(keys: [Key]) -> List<Range> {
  proved require every a in keys {
    every b in keys { a.level() == b.level() }
  }

  claim are_apart(result)
  claim every key: Key { result.any(range => range.has(key)) == is_under(keys, key) }

  var sorted = keys.sorted()
  sorted.dedup()
  prove every key in sorted { keys.has(key) }
  prove every key in keys { sorted.has(key) }
  prove ascend_at_one_level(sorted)
  ranges = sorted.map(key => key.range())
  proof ranges_of_one_level_are_apart(sorted, ranges)
  prove every key: Key { is_under(sorted, key) == is_under(keys, key) }
  ranges
}

// Returns these ranges with one more in its place, and without those that are inside it.
fn around(ranges: [Range], outer: Range) -> List<Range> {
  proved require are_apart(ranges), outer.first <= outer.last
  proved require every range in ranges { range.is_inside_or_apart_from(outer) }
  claim are_apart(result)
  claim every key: Key {
    result.any(range => range.has(key)) == (outer.has(key) or ranges.any(range => range.has(key)))
  }

  ranges.filter(range => range.last < outer.first)
    + [outer]
    + ranges.filter(range => outer.last < range.first)
}

// Whether these are in order, and don't overlap.
pub spec fn are_apart(ranges: [Range]) -> Bool {
  every i, range in ranges {
    range.first <= range.last and every j in 0..i { ranges[j].last < range.first }
  }
}

spec fn Range.is_inside_or_apart_from(self, outer: Range) -> Bool {
  @last < outer.first or outer.last < @first or (outer.first <= @first and @last <= outer.last)
}

proof fn ranges_of_one_level_are_apart(keys: [Key], ranges: [Range]) {
  require ascend_at_one_level(keys), ranges.size == keys.size
  require every i, range in ranges { range == keys[i].range() }

  claim are_apart(ranges)
  claim every key: Key { ranges.any(range => range.has(key)) == is_under(keys, key) }
}
