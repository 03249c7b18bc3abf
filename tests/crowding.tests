// Checks how many siblings a renumbering moves. The limits are in move_limits.stet.
import findingaid { Key, Level, Move, RunItem, pack, place_run }
import ./move_limits { Promise, promised_per_component, today_at_a_tight_spot }
import ./samples { add_sibling, box, new_items, parent_at, parent_places, spaced_boxes }

fn add_box(edit boxes: List<Key>, at: Int) -> List<Move> {
  add_sibling(pack([7, 2, 1]), edit boxes, at)
}

test "six insertions among 100,000 boxes numbered in tens move only nearby ones" {
  var boxes = spaced_boxes(100_000, 10)
  for placed in 1..=6 {
    expect add_box(edit boxes, 50_000).size <= promised_per_component * placed
  }

  expect boxes.first() == box(10) and boxes.last() == box(1_000_000)
}

test "a run of 30 among 100,000 boxes numbered in tens moves only nearby ones" {
  plan = place_run(pack([7, 2, 1]), spaced_boxes(100_000, 10), 50_000, new_items(30))
  expect plan.moves().size <= Promise.run_of_30_among_tens.most_moved
}

test "one free number between each two boxes is room enough to move only nearby ones" {
  var boxes = spaced_boxes(1000, 2)
  expect add_box(edit boxes, 500).is_empty() and boxes[500] == box(1001)
  expect add_box(edit boxes, 500).size <= promised_per_component * 2
}

test "an insertion succeeds where no nearby number is free" {
  var boxes = spaced_boxes(500, 1)
  _ = add_box(edit boxes, 250)
  expect boxes.is_sorted() and Set.of(boxes).size == 501
}

const parent_size = 1000

type Spacing = Int where 2 <= it <= 1000
type RunSize = Int where 1 <= it <= 16
type Source = new | another_parent | far_sibling
type Placings = List<(Source, RunSize, u8)> where it.size <= 30

// Returns evenly spaced numbers that are at the front of their level's, in the middle or at the
// back.
fn evenly_spaced(level: Level, spacing: Int) -> List<Int> {
  slack = level.max_number - (parent_size - 1) * spacing - 1
  first = 1 + each(0, slack / 2, slack)
  List.filled_by(parent_size, index => first + index * spacing)
}

test "among evenly spaced siblings, at most 50 move for each component placed at one spot" (
  depth: u8,
  spacing: Spacing,
  position: u16,
  placings: Placings,
) {
  above = parent_places[depth % 5]
  parent = parent_at(above)
  elsewhere = above.map(number => number + 1)
  var children = evenly_spaced(Level.all[above.size], spacing).map(n => pack(above + [n]))

  // The spot is the components that were placed so far, and a run may go anywhere among them.
  var spot = Int(position) % (parent_size + 1), placed = 0
  for (source, size, offset) in placings {
    at = spot + Int(offset) % (placed + 1)
    is_near_the_front = spot < (children.size - placed) / 2
    run = List.filled_by(size, index => match source {
      :another_parent if above.size > 0 => RunItem.existing(pack(elsewhere + [index + 1]))
      :far_sibling =>
        :existing(children[if is_near_the_front { children.size - 1 - index } else { index }])
      else => :new
    })

    plan = place_run(parent, children, at, run)
    placed += size
    expect plan.moves().size - run.count(item => item != :new) <= promised_per_component * placed

    children = children.map(key => plan.new_key(key))
    for index, item in run {
      if item == :new or source == :another_parent { children.push(plan.keys[index]) }
    }

    children.sort()
    if source == :far_sibling and not is_near_the_front { spot -= size }
  }
}

type Gap = Int where 2 <= it <= 1000
type Gaps = List<Gap> where 1 <= it.size <= 6

// The gaps repeat, and may also widen with their distance from the spot, so that taking more
// siblings always finds more room.
test "a tight spot moves few siblings that have room, and the same ones in a larger parent" (
  gaps: Gaps,
) {
  growth = each(0, 1, 2)
  var numbers: List<Int> = [1 << 31, (1 << 31) + 1]
  var moves = List<List<Move>>()
  for size in [400, 2000] {
    while numbers.size < size {
      distance = numbers.size / 2
      gap = gaps[distance % gaps.size] + distance.pow(growth) - 1
      numbers.insert(0, numbers[0] - gap)
      numbers.push(numbers[numbers.size - 1] + gap)
    }

    var boxes = numbers.map(box)
    moves.push(add_box(edit boxes, size / 2))
  }

  expect 1 <= moves[0].size <= today_at_a_tight_spot and moves[1] == moves[0]
}
