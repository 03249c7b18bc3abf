// Limits how many siblings a renumbering moves, since a catalog has to rewrite all that's in them.
import findingaid { Key, Move, RunItem, insert, pack, place_run }

fn box(number: Int) -> Key { pack([7, 2, 1, number]) }

fn spaced_boxes(count: Size, step: Int) -> List<Key> {
  List.filled_by(count, index => box((index + 1) * step))
}

// Adds a box, and returns the moves that made room for it.
fn add_box(edit boxes: List<Key>, at: Int) -> List<Move> {
  match insert(pack([7, 2, 1]), boxes, at) {
    :fits(key) => {
      boxes.insert(at, key)
      []
    }
    :needs_renumbering(key, renumbering) => {
      for index, move in renumbering.moves { boxes[renumbering.start + index] = move.to }
      boxes.insert(at, key)
      renumbering.moves
    }
  }
}

test "six insertions among 100,000 boxes numbered in tens move only nearby ones" {
  var boxes = spaced_boxes(100_000, 10)
  for _ in 0..6 { expect add_box(edit boxes, 50_000).size <= 300 }
  expect boxes.first() == box(10) and boxes.last() == box(1_000_000)
}

test "a run of 30 among 100,000 boxes numbered in tens moves only nearby ones" {
  plan = place_run(pack([7, 2, 1]), spaced_boxes(100_000, 10), 50_000, List.filled(30, RunItem.new))
  expect plan.moves().size <= 200
}

test "one free number between each two boxes is room enough to move only nearby ones" {
  var boxes = spaced_boxes(1000, 2)
  expect add_box(edit boxes, 500).is_empty() and boxes[500] == box(1001)
  expect add_box(edit boxes, 500).size <= 100
}

test "an insertion succeeds where no nearby number is free" {
  var boxes = spaced_boxes(500, 1)
  _ = add_box(edit boxes, 250)
  expect boxes.is_sorted() and Set.of(boxes).size == 501
}
