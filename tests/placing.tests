import findingaid { Key, Level, Move, Plan, Range, RunItem, first_keys, insert, pack, place_run }
import ./helpers { each_parent, expect_even_gaps }
import ./samples { box, folder, new_items, parent_at, parent_places }

fn moved_boxes(numbers: [Int]) -> List<RunItem> {
  numbers.map(number => RunItem.existing(box(number)))
}

fn place_boxes(numbers: [Int], at: Int, run: [RunItem]) -> Plan {
  place_run(pack([7, 2, 1]), numbers.map(box), at, run)
}

test "200 new boxes go evenly among 100, and no stored key changes" {
  boxes = first_keys(pack([7, 2, 1]), 100)
  plan = place_run(pack([7, 2, 1]), boxes, 50, new_items(200))
  expect plan.keys.size == 200 and plan.moves().is_empty() and plan.ranges().is_empty()
  expect boxes.map(key => plan.new_key(key)) == boxes
  expect_even_gaps(([boxes[49]] + plan.keys + [boxes[50]]).map(key => key.number()))
}

test "a run that has less than the stride takes the widest equal step" {
  expect place_run(pack([9]), [pack([9, 100])], 0, new_items(3)).keys
    == [pack([9, 25]), pack([9, 50]), pack([9, 75])]
}

test "a run with no siblings gets the keys of first children" {
  expect place_run(pack([9]), [], 0, new_items(3)).keys
    == [pack([9, 262_144]), pack([9, 524_288]), pack([9, 786_432])]

  parent = each_parent()
  count = each(0, 1, 21)
  expect place_run(parent, [], 0, new_items(count)).keys == first_keys(parent, count)
}

test "with too few numbers free, nearby siblings are spread out with the run" {
  plan = place_boxes([50, 100, 110, 112, 200, 300], 3, new_items(2))
  expect plan.keys == [box(140), box(160)]
  expect plan.moves().map(move => (move.from, move.to))
    == [(box(110), box(120)), (box(112), box(180))]
  expect plan.new_key(folder(112, 4)) == folder(180, 4)
  expect plan.new_key(box(200)) == box(200)
}

// Most gaps are small, so that many positions have no room.
type Gap = Int where 0 <= it <= 12
type Gaps = List<Gap> where it.size <= 40

// Returns siblings at each level in turn, crowded at the front or at the back of their parent.
fn crowded_family(gaps: Gaps) -> (Key?, Level, List<Key>) {
  above = each(parent_places)
  level = Level.all[above.size]
  is_at_the_back = each(false, true)
  var siblings = List<Key>(), offset = 0
  for gap in gaps {
    offset += if gap < 6 { 1 } else { 1 << (2 * (gap - 6)) }
    siblings.push(
      pack(above + [if is_at_the_back { level.max_number + 1 - offset } else { offset }])
    )
  }

  (parent_at(above), level, siblings.sorted())
}

test "a run of one new component gives the keys that an insertion gives" (gaps: Gaps, pick: u8) {
  (parent, _, siblings) = crowded_family(gaps)
  at = pick % (siblings.size + 1)
  plan = place_run(parent, siblings, at, [:new])
  match insert(parent, siblings, at) {
    :fits(key) => expect plan.keys == [key] and plan.moves().is_empty()
    :needs_renumbering(key, renumbering) =>
      expect plan.keys == [key] and plan.moves() == renumbering.moves
  }
}

test "a run is spaced as the rules say, and renumbers only if too few numbers are free" (
  gaps: Gaps,
  pick: u8,
  picks: List<u8?>,
) {
  (parent, level, children) = crowded_family(gaps)
  at = pick % (children.size + 1)
  var staying = copy children, run = List<RunItem>()
  for item in picks {
    run.push(
      if item is some(n) and staying.size > 0 {
        :existing(staying.remove(n % staying.size))
      } else {
        :new
      }
    )
  }

  plan = place_run(parent, children, at, run)
  position = staying.count(key => children[..at].has(key))
  stays = staying.map(key => RunItem.existing(key))
  if stays[..position] + run + stays[position..] == children.map(key => RunItem.existing(key)) {
    expect plan.keys == children[position..position + run.size] and plan.moves().is_empty()
    return
  }

  limit = level.max_number + 1
  edges = [0] + staying.map(key => key.number()) + [limit]
  (low, high) = (edges[position], edges[position + 1])
  numbers = plan.keys.map(key => key.number())
  renumbered = plan.moves().filter(move => staying.has(move.from))
  expect renumbered.is_empty() == (high - low - 1 >= run.size)

  if renumbered.size > 0 {
    first = staying.find(renumbered[0].from) else panic("it was just found")
    expect renumbered.map(move => move.from) == staying[first..first + renumbered.size]
    spread = renumbered.map(move => move.to.number())
    expect_even_gaps(
      [edges[first]]
        + spread[..position - first]
        + numbers
        + spread[position - first..]
        + [edges[first + spread.size + 1]]
    )
  } else if (low == 0) == (high == limit) {
    expect_even_gaps([low] + numbers + [high])
  } else {
    var step = if level is :box | :folder { 65_536 } else { 256 }
    while (run.size + 1) * step > high - low { step -= 1 }
    steps = List.filled_by(run.size, index => (index + 1) * step)
    expect numbers
      == if low == 0 { steps.reversed().map(n => high - n) } else { steps.map(n => low + n) }
  }
}

test "a run needs the parent's children in order, and a position among them" {
  run = new_items(each(0, 2))
  expect place_boxes([10, 20], 3, run) fails :no_such_position(3)
  expect place_boxes([10, 20], -1, run) fails :no_such_position(-1)
  expect place_boxes([10, 30, 20], 0, run) fails :out_of_order(key) and key == box(20)
  expect place_run(pack([7, 2, 2]), [box(10)], 0, run) fails :not_a_child(key) and key == box(10)
  expect place_run(folder(10, 5), [], 0, run) fails :inside_folder(key) and key == folder(10, 5)
}

test "a box that's moved among its siblings takes its folder along" {
  plan = place_boxes([10, 20, 30, 40], 3, moved_boxes([10]))
  expect plan.keys == [box(35)]
  expect plan.moves() == [Move { from: box(10), to: box(35) }]
  expect plan.ranges() == [box(10).range(), box(35).range()]
  expect plan.new_key(box(10)) == box(35) and plan.new_key(folder(10, 5)) == folder(35, 5)

  other = each(pack([7]), pack([7, 2]), pack([7, 2, 1]), box(20), box(30), box(40))
  expect plan.new_key(other) == other
}

test "a run that's empty, or already stands there, changes no key" {
  (numbers, at) = each(
    (List<Int>(), 0),
    (List<Int>(), 2),
    ([10], 0),
    ([10], 1),
    ([20, 30], 1),
    ([20, 30], 2),
    ([20, 30], 3),
    ([10, 20, 30, 40], 4),
  )

  plan = place_boxes([10, 20, 30, 40], at, moved_boxes(numbers))
  stored = [box(10), folder(10, 5), box(20), box(30), box(40)]
  expect plan.keys == numbers.map(box) and plan.moves().is_empty() and plan.ranges().is_empty()
  expect stored.map(key => plan.new_key(key)) == stored
}

test "a run may mix new boxes with boxes from any parents" {
  run: List<RunItem> = [:existing(pack([8, 1, 1, 9])), :new, :existing(box(40))]
  plan = place_run(pack([7, 3, 1]), [pack([7, 3, 1, 100]), pack([7, 3, 1, 200])], 1, run)
  expect plan.keys == [pack([7, 3, 1, 125]), pack([7, 3, 1, 150]), pack([7, 3, 1, 175])]
  expect plan.new_key(pack([8, 1, 1, 9, 2])) == pack([7, 3, 1, 125, 2])
  expect plan.new_key(box(40)) == pack([7, 3, 1, 175])
  expect plan.ranges()
    == [box(40), plan.keys[0], plan.keys[2], pack([8, 1, 1, 9])].map(key => key.range())

  other = each(box(30), pack([7, 3, 1, 100]), pack([7, 3, 1, 200]), pack([8]))
  expect plan.new_key(other) == other and not plan.ranges().any(range => range.has(other))
}

test "a series goes to either end of another collection, with all that's in it" {
  (at, first, second) = each((1, 1256, 1512), (0, 488, 744))
  plan = place_run(pack([9]), [pack([9, 1000])], at, [:existing(pack([7, 2])), :new])
  expect plan.keys == [pack([9, first]), pack([9, second])]
  expect plan.new_key(folder(10, 5)) == pack([9, first, 1, 10, 5])
}

test "a box that lands on its own key is still listed, and has one range" {
  plan = place_boxes([10, 20, 40], 1, [:existing(box(20)), :new])
  expect plan.keys == [box(20), box(30)]
  expect plan.moves() == [Move { from: box(20), to: box(20) }]
  expect plan.ranges() == [box(20).range()]
  expect plan.new_key(folder(20, 5)) == folder(20, 5)
}

test "two boxes change places in the numbers that they leave" {
  plan = place_boxes([1, 2, 3, 4], 1, moved_boxes([3, 2]))
  expect plan.keys == [box(2), box(3)]
  expect [box(1), box(2), folder(2, 8), box(3), folder(3, 9), box(4)].map(key => plan.new_key(key))
    == [box(1), box(3), folder(3, 8), box(2), folder(2, 9), box(4)]
  expect plan.ranges() == [box(2).range(), box(3).range()]
}

test "one plan moves a box and renumbers its siblings" {
  plan = place_boxes([1, 2, 3, 4, 5], 1, moved_boxes([5]))
  wanted = [1, 5, 2, 3, 4].flat_map(number => [box(number), folder(number, 1)])
  expect wanted.sorted().sorted_by(key => plan.new_key(key)) == wanted
  expect plan.moves().map(move => move.from) == [5, 1, 2, 3, 4].map(box)
  for move in plan.moves() {
    expect move.to.parent() == pack([7, 2, 1])
    expect plan.new_key(folder(move.from.number(), 1)) == folder(move.to.number(), 1)
  }

  outside = each(pack([7]), pack([7, 2]), pack([7, 2, 1]), pack([7, 2, 2]), pack([7, 2, 2, 1]))
  expect plan.new_key(outside) == outside
}

test "the renumbered siblings have one range, in order among those of the moved boxes" {
  (earlier, later) = (pack([6, 1, 1, 9]), pack([8, 1, 1, 9]))
  run = [later, box(300), box(150), earlier, box(50)].map(key => RunItem.existing(key))
  plan = place_boxes([50, 100, 110, 111, 150, 200, 300], 3, run)
  renumbered = Range { first: box(101), last: folder(199, 0xffff_ffff) }
  expect plan.ranges()
    == [earlier.range(), box(50).range(), renumbered, box(300).range(), later.range()]
  expect plan.moves().map(move => move.from)
    == [earlier, box(50), box(150), box(300), later, box(110), box(111)]
}

test "a folder that's moved past the last number renumbers just its new box's folders" {
  folders = [folder(10, 4_294_967_294), folder(10, 4_294_967_295)]
  plan = place_run(box(10), folders, 2, [:existing(folder(20, 5))])
  expect plan.keys == [folder(10, 3_221_225_472)] and plan.new_key(folder(20, 5)) == plan.keys[0]
  expect folders.map(key => plan.new_key(key))
    == [folder(10, 1_073_741_824), folder(10, 2_147_483_648)]
  expect plan.ranges() == [
    Range { first: folder(10, 1), last: folder(10, 4_294_967_295) },
    Range { first: folder(20, 5), last: folder(20, 5) },
  ]

  other = each(box(10), box(20), folder(20, 6))
  expect plan.new_key(other) == other
}

test "a stray folder among the renumbered siblings is refused, but not one in a box that's moved" {
  plan = place_boxes([100, 110, 111, 150, 200], 2, moved_boxes([150]))
  expect plan.new_key(folder(150, 1)) == folder(150, 1) and plan.keys == [box(150)]

  stray = folder(each(101, 125, 151, 199), 1)
  expect plan.new_key(stray) fails :unlisted_sibling(key) and key == stray
}

fn is_in_ranges(plan: Plan, key: Key) -> Bool { plan.ranges().any(range => range.has(key)) }

test "a stray folder is refused where a moved box lands" {
  plan = place_boxes([10, 20, 30, 40], 3, moved_boxes([10]))
  expect plan.keys == [box(35)] and plan.new_key(folder(10, 3)) == folder(35, 3)

  stray = folder(35, each(3, 8))
  expect plan.new_key(stray) fails :unlisted_sibling(key) and key == stray
  expect is_in_ranges(plan, stray)
}

test "a stray subseries is refused where a series from another collection lands" {
  plan = place_run(pack([9]), [pack([9, 1000])], 1, [:existing(pack([7, 2]))])
  expect plan.keys == [pack([9, 1256])] and plan.new_key(folder(10, 5)) == pack([9, 1256, 1, 10, 5])

  stray = pack([9, 1256, 4])
  expect plan.new_key(stray) fails :unlisted_sibling(key) and key == stray
  expect is_in_ranges(plan, stray)
}

test "a stray series is refused where a collection lands, and not beside it" {
  plan = place_run(none, [pack([100]), pack([200]), pack([300])], 0, [:existing(pack([300]))])
  expect plan.keys == [pack([50])]
  expect plan.new_key(pack([300, 2, 1, 10, 5])) == pack([50, 2, 1, 10, 5])
  expect plan.ranges() == [pack([50]).range(), pack([300]).range()]
  expect plan.new_key(pack([50, 4])) fails :unlisted_sibling(key) and key == pack([50, 4])
  expect plan.new_key(pack([51, 4])) == pack([51, 4])
}

test "in a mixed run, a stray folder is refused under the moved box but not under the new ones" {
  plan = place_boxes([10, 40, 70], 1, [:new, :existing(box(70)), :new])
  expect plan.keys == [box(17), box(25), box(32)]
  expect plan.ranges() == [box(25).range(), box(70).range()]
  expect plan.new_key(folder(25, 1)) fails :unlisted_sibling(key) and key == folder(25, 1)

  stray = folder(each(17, 32), 1)
  expect plan.new_key(stray) == stray
}

test "a stray folder keeps its key if the moved box lands elsewhere" {
  plan = place_boxes([10, 20, 30, 40], 3, moved_boxes([10]))
  stray = folder(each(25, 34, 36), 3)
  expect plan.new_key(stray) == stray and not is_in_ranges(plan, stray)
}

test "a stray folder keeps its key where a new box lands" {
  plan = place_boxes([10, 20, 30, 40], 3, [:new])
  stray = each(folder(25, 3), folder(35, 3), folder(35, 8), folder(36, 3))
  expect plan.keys == [box(35)] and plan.new_key(stray) == stray and plan.ranges().is_empty()
}

test "a stray folder outside the renumbered siblings keeps its key" {
  plan = place_boxes([50, 100, 110, 112, 200, 300], 3, new_items(2))
  stray = folder(each(49, 99, 201, 301), 1)
  expect plan.new_key(box(110)) == box(120) and plan.new_key(stray) == stray
}

test "an item is refused if it's of another level, given twice, or left out of the children" {
  wrong = each(folder(10, 5), pack([7, 2, 1]))
  cousin = pack([8, 1, 1, 9])
  expect place_boxes([10, 20], 0, [:new, :existing(wrong)]) fails :wrong_level(key) and key == wrong
  expect place_boxes([10, 20], 0, [
    :existing(cousin),
    :new,
    :existing(cousin),
  ]) fails :repeated_item(key) and key == cousin
  expect place_boxes([10, 20], 0, moved_boxes([10, 10])) fails :repeated_item(key)
    and key == box(10)

  unlisted = each(5, 15, 25)
  expect place_boxes([10, 20], 0, moved_boxes([20, unlisted])) fails :not_among_children(key)
    and key == box(unlisted)
}

test "of several faults, the children's come first, then the position's, then the first item's" {
  run = moved_boxes([10, 15, 10])
  expect place_boxes([20, 10], 3, run) fails :out_of_order(_)
  expect place_boxes([10, 20], 3, run) fails :no_such_position(3)
  expect place_boxes([10, 20], 2, run) fails :not_among_children(_)
}

test "a run's parent is checked before its children and its position" {
  expect place_run(folder(10, 5), [box(20), box(10)], 9, [:new]) fails :inside_folder(key)
    and key == folder(10, 5)
}

test "a full parent is the last fault to be named, and takes an empty run" {
  collection = pack([7])
  series = first_keys(collection, 1_048_575)
  expect insert(collection, series, -1) fails :no_such_position(-1)
  expect place_run(collection, series, 0, [:new, :existing(box(10))]) fails :wrong_level(key)
    and key == box(10)

  plan = place_run(collection, series, 0, [])
  expect plan.keys.is_empty() and plan.moves().is_empty() and plan.ranges().is_empty()
}
