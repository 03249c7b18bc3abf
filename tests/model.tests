// Compares the keys with a plain outline, whose order and nesting come from its lines alone.
import findingaid { Key, insert }

// A line is inside the nearest one above it that has a smaller depth.
data Line { depth: Int, key: Key }

fn end_of_contents(lines: [Line], index: Int) -> Int {
  var end = index + 1
  while end < lines.size and lines[end].depth > lines[index].depth { end += 1 }
  end
}

fn parent_line(lines: [Line], index: Int, depth: Int) -> Int? {
  lines[..index].find_last_where(line => line.depth < depth)
}

// Adds a line at this index, and returns whether that took a renumbering.
fn add_line(edit lines: List<Line>, index: Int, depth: Int) -> Bool {
  parent = parent_line(lines, index, depth)
  (start, end) = if parent is some(at) { (at, end_of_contents(lines, at)) } else { (0, lines.size) }
  siblings = lines[start..end].filter(line => line.depth == depth).map(line => line.key)
  position = lines[start..index].count(line => line.depth == depth)
  match insert(parent.map(at => lines[at].key), siblings, position) {
    :fits(key) => {
      lines.insert(index, Line { depth, key })
      false
    }
    :needs_renumbering(key, renumbering) => {
      for edit line in lines { line.key = renumbering.new_key(line.key) }
      lines.insert(index, Line { depth, key })
      true
    }
  }
}

fn expect_keys_to_agree(lines: [Line]) {
  for index, line in lines {
    expect index == 0 or lines[index - 1].key < line.key
    expect line.key.level().depth == line.depth
    expect line.key.parent() == parent_line(lines, index, line.depth).map(at => lines[at].key)

    end = end_of_contents(lines, index)
    expect line.key.range().has(lines[end - 1].key)
    expect end == lines.size or not line.key.range().has(lines[end].key)
  }
}

// It takes about 30 insertions at one spot to use up its room.
type Repeats = Int where 1 <= it <= 40
type Action = add_before(Repeats) | add_after(Repeats) | add_inside | remove
type Steps = List<(u8, Action)> where it.size <= 30

test "keys agree with an outline, whatever is added and removed" (steps: Steps) {
  var lines = List<Line>()
  for (pick, action) in steps {
    if lines.is_empty() {
      for depth in 1..=5 { _ = add_line(edit lines, depth - 1, depth) }
    }

    index = Int(pick) % lines.size
    depth = lines[index].depth
    end = end_of_contents(lines, index)
    match action {
      :add_before(repeats) => for n in 0..repeats { _ = add_line(edit lines, index + n, depth) }
      :add_after(repeats) => for _ in 0..repeats { _ = add_line(edit lines, end, depth) }
      :add_inside => if depth < 5 { _ = add_line(edit lines, index + 1, depth + 1) }
      :remove => lines.remove_range(index, end)
    }

    expect_keys_to_agree(lines)
  }
}

test "keys agree with an outline through renumberings at each level" {
  depth = each(1..=5)
  var lines = List<Line>(), renumberings = 0
  for level in 1..=5 { _ = add_line(edit lines, level - 1, level) }

  // Each new line goes just after the first one's contents, and gets contents of its own. Boxes
  // and folders have the most room, and are renumbered about once in 30 insertions.
  for _ in 0..160 {
    if add_line(edit lines, 5, depth) { renumberings += 1 }
    for inner in depth + 1..=5 { _ = add_line(edit lines, 5 + inner - depth, inner) }
    expect_keys_to_agree(lines)
  }

  expect renumberings >= 5
}
