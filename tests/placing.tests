import findingaid { Key, Level, Plan, RunItem, first_keys, insert, pack, place_run }

fn box(number: Int) -> Key { pack([7, 2, 1, number]) }

fn new_items(count: Size) -> List<RunItem> { List.filled(count, RunItem.new) }

fn place_boxes(numbers: [Int], at: Int, run: [RunItem]) -> Plan {
  place_run(pack([7, 2, 1]), numbers.map(box), at, run)
}

fn expect_even_gaps(numbers: [Int]) {
  gaps = List.filled_by(numbers.size - 1, index => numbers[index + 1] - numbers[index]).sorted()
  expect gaps[0] >= 1 and gaps[gaps.size - 1] - gaps[0] <= 1
}

test "200 new boxes go evenly among 100, and no stored key changes" {
  boxes = first_keys(pack([7, 2, 1]), 100)
  plan = place_run(pack([7, 2, 1]), boxes, 50, new_items(200))
  expect plan.keys.size == 200 and plan.moves().is_empty()
  expect boxes.map(key => plan.new_key(key)) == boxes
  expect_even_gaps(([boxes[49]] + plan.keys + [boxes[50]]).map(key => key.number()))
}

test "a run that has less than the stride takes the widest equal step" {
  expect place_run(pack([9]), [pack([9, 100])], 0, new_items(3)).keys
    == [pack([9, 25]), pack([9, 50]), pack([9, 75])]
}

test "a run with no siblings gets the keys of first children" {
  expect place_run(pack([9]), [], 0, new_items(3)).keys
    == [pack([9, 262_144]), pack([9, 524_288]), pack([9, 786_432])]

  parent = each(none, some(pack([7])), some(pack([7, 2])), some(pack([7, 2, 1])), some(box(1)))
  count = each(0, 1, 21)
  expect place_run(parent, [], 0, new_items(count)).keys == first_keys(parent, count)
}

test "with too few numbers free, nearby siblings are spread out with the run" {
  plan = place_boxes([50, 100, 110, 112, 200, 300], 3, new_items(2))
  expect plan.keys == [box(140), box(160)]
  expect plan.moves().map(move => (move.from, move.to))
    == [(box(110), box(120)), (box(112), box(180))]
  expect plan.new_key(pack([7, 2, 1, 112, 4])) == pack([7, 2, 1, 180, 4])
  expect plan.new_key(box(200)) == box(200)
}

// Most gaps are small, so that many positions have no room.
type Gap = Int where 0 <= it <= 12
type Gaps = List<Gap> where it.size <= 40

test "a run of one new component gives the keys that an insertion gives" (gaps: Gaps, pick: u8) {
  above = each(List<Int>(), [7], [7, 2], [7, 2, 1], [7, 2, 1, 14])
  parent = pack(above + [1]).parent()
  from_the_back = each(false, true)
  var siblings = List<Key>(), offset = 0
  for gap in gaps {
    offset += if gap < 6 { 1 } else { 1 << (2 * (gap - 6)) }
    number = if from_the_back { Level.all[above.size].max_number + 1 - offset } else { offset }
    siblings.push(pack(above + [number]))
  }

  siblings.sort()
  at = pick % (siblings.size + 1)
  plan = place_run(parent, siblings, at, [:new])
  match insert(parent, siblings, at) {
    :fits(key) => expect plan.keys == [key] and plan.moves().is_empty()
    :needs_renumbering(key, renumbering) =>
      expect plan.keys == [key] and plan.moves() == renumbering.moves
  }
}

test "a run needs the parent's children in order, and a position among them" {
  run = new_items(each(0, 2))
  folder = pack([7, 2, 1, 10, 5])
  expect place_boxes([10, 20], 3, run) fails :no_such_position(3)
  expect place_boxes([10, 20], -1, run) fails :no_such_position(-1)
  expect place_boxes([10, 30, 20], 0, run) fails :out_of_order(key) and key == box(20)
  expect place_run(pack([7, 2, 2]), [box(10)], 0, run) fails :not_a_child(key) and key == box(10)
  expect place_run(folder, [], 0, run) fails :inside_folder(key) and key == folder
}
