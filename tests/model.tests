// Compares the keys with a plain outline, whose order and nesting come from its lines alone.
import findingaid { Key, Level, Plan, RunItem, insert, pack, place_run }

// A line is inside the nearest one above it that has a smaller depth.
data Line { depth: Int, key: Key }

fn end_of_contents(lines: [Line], index: Int) -> Int {
  var end = index + 1
  while end < lines.size and lines[end].depth > lines[index].depth { end += 1 }
  end
}

fn parent_line(lines: [Line], index: Int, depth: Int) -> Int? {
  lines[..index].find_last_where(line => line.depth < depth)
}

// Returns the parent of a line that's put at this index, its children, and the position among them.
fn family_at(lines: [Line], index: Int, depth: Int) -> (Key?, List<Key>, Int) {
  parent = parent_line(lines, index, depth)
  (start, end) = if parent is some(at) { (at, end_of_contents(lines, at)) } else { (0, lines.size) }
  children = lines[start..end].filter(line => line.depth == depth).map(line => line.key)
  position = lines[start..index].count(line => line.depth == depth)
  (parent.map(at => lines[at].key), children, position)
}

// Adds a line at this index, and returns whether that took a renumbering.
fn add_line(edit lines: List<Line>, index: Int, depth: Int) -> Bool {
  (parent, siblings, position) = family_at(lines, index, depth)
  match insert(parent, siblings, position) {
    :fits(key) => {
      lines.insert(index, Line { depth, key })
      false
    }
    :needs_renumbering(key, renumbering) => {
      for edit line in lines { line.key = renumbering.new_key(line.key) }
      lines.insert(index, Line { depth, key })
      true
    }
  }
}

// Puts a run just above the line at index, as cutting and pasting would. An item is the index of a
// line at this depth, or none for a new one. It returns whether that took a renumbering.
fn place_lines(edit lines: List<Line>, index: Int, depth: Int, items: [Int?]) -> Bool {
  (parent, children, position) = family_at(lines, index, depth)
  run = items.map(item => if item is some(at) { RunItem.existing(lines[at].key) } else { :new })
  plan = place_run(parent, children, position, run)
  expect_the_ranges_to_fit(lines, plan)

  for edit line in lines { line.key = plan.new_key(line.key) }
  var pasted = List<Line>(), cut = Set<Int>()
  for number, item in items {
    if item is some(first) {
      expect lines[first].key == plan.keys[number]
      for at in first..end_of_contents(lines, first) {
        pasted.push(lines[at])
        cut.add(at)
      }
    } else {
      pasted.push(Line { depth, key: plan.keys[number] })
    }
  }

  var above = List<Line>(), below = List<Line>()
  for at, line in lines {
    if cut.has(at) { continue }
    if at < index { above.push(line) } else { below.push(line) }
  }

  lines = above + pasted + below
  plan.moves().size > items.count(item => item is not none)
}

// A line is in a range, and may change, just if it's under a listed component.
fn expect_the_ranges_to_fit(lines: [Line], plan: Plan) {
  ranges = plan.ranges()
  for index in 1..ranges.size { expect ranges[index - 1].last < ranges[index].first }

  var wanted = lines.map(line => line.key), listed = Set<Int>()
  for move in plan.moves() {
    first = lines.find_where(line => line.key == move.from) else panic("no such component")
    for at in first..end_of_contents(lines, first) {
      expect not listed.has(at)
      listed.add(at)
      wanted[at] = pack(move.to.place() + lines[at].key.place()[lines[first].depth..])
    }
  }

  for at, line in lines {
    expect plan.new_key(line.key) == wanted[at]
    expect ranges.any(range => range.has(line.key)) == listed.has(at)
  }
}

fn expect_keys_to_agree(lines: [Line]) {
  for index, line in lines {
    expect index == 0 or lines[index - 1].key < line.key
    expect line.key.level().depth == line.depth
    expect line.key.parent() == parent_line(lines, index, line.depth).map(at => lines[at].key)

    end = end_of_contents(lines, index)
    expect line.key.range().has(lines[end - 1].key)
    expect end == lines.size or not line.key.range().has(lines[end].key)
  }
}

// It takes about 30 insertions at one spot to use up its room.
type Repeats = Int where 1 <= it <= 40
type Action = add_before(Repeats) | add_after(Repeats) | add_inside | remove
type Steps = List<(u8, Action)> where it.size <= 30

test "keys agree with an outline, whatever is added and removed" (steps: Steps) {
  var lines = List<Line>()
  for (pick, action) in steps {
    if lines.is_empty() {
      for depth in 1..=5 { _ = add_line(edit lines, depth - 1, depth) }
    }

    index = Int(pick) % lines.size
    depth = lines[index].depth
    end = end_of_contents(lines, index)
    match action {
      :add_before(repeats) => for n in 0..repeats { _ = add_line(edit lines, index + n, depth) }
      :add_after(repeats) => for _ in 0..repeats { _ = add_line(edit lines, end, depth) }
      :add_inside => if depth < 5 { _ = add_line(edit lines, index + 1, depth + 1) }
      :remove => lines.remove_range(index, end)
    }

    expect_keys_to_agree(lines)
  }
}

test "keys agree with an outline through renumberings at each level" {
  depth = each(1..=5)
  var lines = List<Line>(), renumberings = 0
  for level in 1..=5 { _ = add_line(edit lines, level - 1, level) }

  // Each new line goes just after the first one's contents, and gets contents of its own. Boxes
  // and folders have the most room, and are renumbered about once in 30 insertions.
  for _ in 0..160 {
    if add_line(edit lines, 5, depth) { renumberings += 1 }
    for inner in depth + 1..=5 { _ = add_line(edit lines, 5 + inner - depth, inner) }
    expect_keys_to_agree(lines)
  }

  expect renumberings >= 5
}

// Returns an outline that has these numbers at one depth, under two parents where there can be two.
// Everything else is an only child.
fn crowded_outline(above: [Int], depth: Int, numbers: [Int]) -> List<Line> {
  var lines = List<Line>()
  if above.size == 5 { return lines }

  is_crowded = above.size == depth - 1
  has_cousins = above.size == depth - 2
  for number in if is_crowded { numbers } else if has_cousins { [1, 2] } else { [3] } {
    place = above + [number]
    lines.push(Line { depth: place.size, key: pack(place) })
    lines.append(crowded_outline(place, depth, numbers))
  }

  lines
}

fn lines_at_depth(lines: [Line], depth: Int) -> List<Int> {
  List.filled_by(lines.size, index => index).filter(index => lines[index].depth == depth)
}

test "keys agree with an outline, for every run of up to three items among crowded siblings" {
  depth = each(1..=5)
  last = Level.all[depth - 1].max_number
  numbers = each([1, 2, 3, 4], [2, 3, 5, 900], [7, last - 3, last - 1, last])
  original = crowded_outline([], depth, numbers)
  candidates = lines_at_depth(original, depth)
  spots = candidates[..4] + [end_of_contents(original, candidates[3])]

  var runs = [List<Int?>()].list(), renumberings = 0
  for size in 0..3 {
    for run in runs.filter(run => run.size == size) {
      runs.push(run + [none])
      for at in candidates.first_items(5) {
        if not run.has(at) { runs.push(run + [at]) }
      }
    }
  }

  for run in runs {
    for spot in spots {
      var lines = copy original
      if place_lines(edit lines, spot, depth, run) { renumberings += 1 }
      expect_keys_to_agree(lines)
    }
  }

  expect renumberings >= 50
}

type Picks = List<u8?> where it.size <= 12
type Runs = List<(u8, Bool, Picks)> where it.size <= 20

test "keys agree with an outline, whatever runs are placed" (first_depth: u8, runs: Runs) {
  var lines = crowded_outline([], 1 + first_depth % 5, [1, 2, 3, 5, 8, 9, 10, 40, 41, 300])
  for (pick, goes_inside, picks) in runs {
    // The run goes after this line's contents, or is first inside it.
    index = Int(pick) % lines.size
    is_inside = goes_inside and lines[index].depth < 5
    depth = lines[index].depth + Int(is_inside)
    spot = if is_inside { index + 1 } else { end_of_contents(lines, index) }

    var unused = lines_at_depth(lines, depth), items = List<Int?>()
    for item in picks {
      items.push(
        if item is some(n) and unused.size > 0 { unused.remove(n % unused.size) } else { none }
      )
    }

    _ = place_lines(edit lines, spot, depth, items)
    expect_keys_to_agree(lines)
  }
}
