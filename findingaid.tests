import ./tests/helpers { each_parent, expect_even_gaps }
import ./tests/samples { box, parent_at, parent_places }

test "a place is packed with its collection in the highest bits" {
  expect pack([7]).bits == U128 { high: 0x000007_00000_00000, low: 0 }
  expect pack([7, 2, 1, 14, 3]).bits == U128 { high: 0x000007_00002_00001, low: 0xe_0000_0003 }
  expect pack([0xff_ffff, 0xf_ffff, 0xf_ffff, 0xffff_ffff, 0xffff_ffff]).bits == u128.max_value
}

test "a key gives back its place and its level" {
  depth = each(1..=5)
  place = [7, 2, 1, 14, 3]
  key = pack(place[..depth])
  expect key.place() == place[..depth]
  expect key.level().name == ["collection", "series", "subseries", "box", "folder"][depth - 1]
}

test "a place that doesn't fit is refused" {
  expect pack([]) fails :wrong_depth(0)
  expect pack([1, 1, 1, 1, 1, 1]) fails :wrong_depth(6)
  expect pack([1, 0, 1]) fails :number_out_of_range(:series, 0)
  expect pack([-1]) fails :number_out_of_range(:collection, -1)
  expect pack([0x100_0000]) fails :number_out_of_range(:collection, 0x100_0000)
  expect pack([1, 0x10_0000]) fails :number_out_of_range(:series, 0x10_0000)
  expect pack([1, 1, 0x10_0000]) fails :number_out_of_range(:subseries, 0x10_0000)
  expect pack([1, 1, 1, 0x1_0000_0000]) fails :number_out_of_range(:box, 0x1_0000_0000)
  expect pack([1, 1, 1, 1, 0x1_0000_0000]) fails :number_out_of_range(:folder, 0x1_0000_0000)
}

// Lists a finding aid from front to back. Each level has the smallest and the largest numbers.
fn outline(parent: [Int]) -> List<List<Int>> {
  var places = List<List<Int>>()
  level = Level.all.get(parent.size) else return places
  for number in [1, 2, level.max_number] {
    place = parent + [number]
    places.push(place)
    places.append(outline(place))
  }

  places
}

test "sorting keys puts a finding aid back in order" {
  places = outline([])
  expect places.reversed().map(place => pack(place)).sorted().map(key => key.place()) == places
}

test "a key's parent is its place without the last number" {
  expect pack([7, 2, 1, 14]).parent() == pack([7, 2, 1])
  expect pack([7, 2, 1, 14]).number() == 14
  expect pack([7]).parent() is none
}

test "a range holds a component and its descendants, and nothing else" {
  keys = outline([]).map(place => pack(place))
  for ancestor in keys {
    place = ancestor.place()
    inside = keys.filter(key => ancestor.range().has(key))
    expect inside.map(key => key.place()) == [place] + outline(place)
  }
}

test "a box that's found later goes halfway between its neighbors" {
  expect between(pack([7, 2, 1]), box(10), box(20)) == box(15)
  expect between(pack([7, 2, 1]), box(10), box(12)) == box(11)
  expect between(pack([7, 2, 1]), box(10), box(15)) == box(12)
  expect between(pack([7, 2, 1]), box(1), box(0xffff_ffff)) == box(0x8000_0000)
}

test "a first child goes in the middle of its parent's range" {
  expect between(none, none, none) == pack([0x80_0000])
  expect between(pack([7]), none, none) == pack([7, 0x8_0000])
  expect between(pack([7, 2, 1]), none, none) == box(0x8000_0000)
}

test "there's no room between consecutive numbers, or beyond the first and the last" {
  subseries = pack([7, 2, 1])
  expect between(subseries, box(10), box(11)) is none
  expect between(subseries, none, box(1)) is none
  expect between(subseries, box(0xffff_ffff), none) is none
  expect between(subseries, none, box(2)) == box(1)
  expect between(subseries, box(0xffff_fffe), none) == box(0xffff_ffff)
}

test "a key at either end goes a stride from its neighbor, or halfway to the end if that's nearer" {
  above = each(parent_places)
  stride = [256, 256, 256, 65_536, 65_536][above.size]
  limit = [0x100_0000, 0x10_0000, 0x10_0000, 0x1_0000_0000, 0x1_0000_0000][above.size]
  (room, step) = each((500_000, stride), (2 * stride, stride), (2 * stride - 1, stride - 1), (7, 3))
  first = pack(above + [room])
  last = pack(above + [limit - room])
  parent = first.parent()
  expect between(parent, none, first) == pack(above + [room - step])
  expect between(parent, last, none) == pack(above + [limit - room + step])
  expect insert(parent, [first, last], 0) is :fits(front) and front.number() == room - step
  expect insert(parent, [first, last], 2) is :fits(back) and back.number() == limit - room + step
}

test "2,000 siblings can be added at each end before the room runs out" {
  parent = each_parent()
  var first = between(parent, none, none), last = first
  for _ in 0..2000 {
    first = between(parent, none, first)
    last = between(parent, last, none)
    expect first is not none and last is not none
  }
}

test "neighbors have to be the parent's children, in order" {
  subseries = pack([7, 2, 1])
  folder = pack([7, 2, 1, 10, 1])
  cousin = pack([7, 2, 2, 20])
  expect between(subseries, box(20), box(10)) fails :out_of_order(key) and key == box(10)
  expect between(subseries, box(10), box(10)) fails :out_of_order(key) and key == box(10)
  expect between(subseries, folder, box(20)) fails :not_a_child(key) and key == folder
  expect between(subseries, box(10), cousin) fails :not_a_child(key) and key == cousin
  expect between(none, box(10), none) fails :not_a_child(key) and key == box(10)
  expect between(folder, none, none) fails :inside_folder(key) and key == folder
}

test "a parent's first children are spread evenly through its range" {
  expect first_keys(pack([7, 2, 1]), 3) == [box(0x4000_0000), box(0x8000_0000), box(0xc000_0000)]
  expect first_keys(none, 1) == [pack([0x80_0000])]
  expect first_keys(none, 0).is_empty()
}

test "numbers that don't divide evenly are shared among the gaps" {
  expect first_keys(pack([7]), 5).map(key => key.number())
    == [174_762, 349_525, 524_288, 699_050, 873_813]
}

test "the gaps around first keys differ by at most one" {
  above = each(parent_places)
  (count, step) =
    [(21, 762_600), (10_000, 104), (1000, 1047), (5000, 858_821), (300, 14_268_994)][above.size]
  keys = first_keys(parent_at(above), count)
  edges = [0] + keys.map(key => key.number()) + [keys[0].level().max_number + 1]
  expect keys.size == count and edges[1] == step
  expect_even_gaps(edges, at_least: step)
}

test "first keys are refused where they can't fit" {
  folder = pack([7, 2, 1, 10, 1])
  expect first_keys(none, 0x100_0000) fails :too_many_siblings(:collection)
  expect first_keys(pack([7]), 0x10_0000) fails :too_many_siblings(:series)
  expect first_keys(pack([7, 2]), 0x10_0000) fails :too_many_siblings(:subseries)
  expect first_keys(pack([7, 2, 1]), 0x1_0000_0000) fails :too_many_siblings(:box)
  expect first_keys(box(10), 0x1_0000_0000) fails :too_many_siblings(:folder)
  expect first_keys(folder, 1) fails :inside_folder(key) and key == folder
}

test "a count that no list could have is refused too" {
  negative = each(-1, Int.min_value())
  huge = each((1 << 56) + 1, Int.max_value())
  expect first_keys(pack([7]), negative) fails :negative_count(count) and count == negative
  expect first_keys(pack([7]), huge) fails :too_many_siblings(:series)
}

fn boxes(numbers: [Int]) -> List<Key> { numbers.map(box) }

fn insert_box(numbers: [Int], at: Int) -> Insertion { insert(pack([7, 2, 1]), boxes(numbers), at) }

test "nothing is renumbered while there's room" {
  expect insert_box([10, 11, 21], 2) is :fits(key) and key == box(16)
  expect insert_box([], 0) is :fits(only) and only == box(0x8000_0000)
}

test "with no room, only the nearby siblings are spread out" {
  :needs_renumbering(key, renumbering) =
    insert_box([50, 100, 110, 111, 200, 300], 3) else panic("there was room")

  expect key == box(150)
  expect renumbering.start == 2
  expect renumbering.moves.map(move => move.from) == boxes([110, 111])
  expect renumbering.moves.map(move => move.to) == boxes([125, 175])
  expect renumbering.range() == Range { first: box(101), last: pack([7, 2, 1, 199, 0xffff_ffff]) }
}

test "a tight spot among boxes numbered in twos moves two on each side" {
  numbers = (List.filled_by(1000, index => 2 * (index + 1)) + [1001]).sorted()
  :needs_renumbering(key, renumbering) = insert_box(numbers, 500) else panic("there was room")

  expect key == box(1000) and renumbering.start == 498
  expect renumbering.moves.map(move => move.from) == boxes([998, 1000, 1001, 1002])
  expect renumbering.moves.map(move => move.to) == boxes([997, 998, 1001, 1002])
  expect renumbering.new_key(pack([7, 2, 1, 1000, 7])) == pack([7, 2, 1, 998, 7])
  expect renumbering.range() == Range { first: box(997), last: pack([7, 2, 1, 1003, 0xffff_ffff]) }
}

test "if no sibling stays, the range is all that's inside the parent" {
  :needs_renumbering(key, renumbering) = insert_box([1, 2], 1) else panic("there was room")

  expect key == box(2_147_483_648)
  expect renumbering.moves.map(move => (move.from, move.to))
    == [(box(1), box(1_073_741_824)), (box(2), box(3_221_225_472))]
  expect renumbering.range()
    == Range { first: box(1), last: pack([7, 2, 1, 4_294_967_295, 4_294_967_295]) }

  stray = pack([7, 2, 1, 4_000_000_000, 3])
  expect renumbering.new_key(stray) fails :unlisted_sibling(named) and named == stray

  outside = each(pack([7, 2, 1]), pack([7, 2, 2]))
  expect renumbering.new_key(outside) == outside
}

test "room is made before the first number and after the last" {
  expect insert_box([1], 0) is :needs_renumbering(first, front) and first < front.moves[0].to
  expect insert_box([0xffff_ffff], 1) is :needs_renumbering(last, back) and back.moves[0].to < last
}

type RunSize = Int where 1 <= it <= 60

test "a renumbering spreads its siblings evenly between the two that stay" (
  size: RunSize,
  pick: u8,
) {
  above = each(parent_places)
  limit = Level.all[above.size].max_number + 1

  // A run of consecutive numbers is at the front, at the back, or between two other siblings.
  run = List.filled_by(size + 1, index => index + 1)
  (numbers, at) = each(
    (run, pick % size),
    (run.map(n => limit - size - 2 + n), size + 1 - pick % size),
    ([5, 1000] + run.map(n => 5000 + n) + [9000, 9999], 3 + pick % size),
  )

  siblings = numbers.map(number => pack(above + [number]))
  :needs_renumbering(key, renumbering) =
    insert(siblings[0].parent(), siblings, at) else panic("there was room")

  low = numbers.get(renumbering.start - 1) else 0
  high = numbers.get(renumbering.start + renumbering.moves.size) else limit
  expect renumbering.range().first == pack(above + [low + 1])
  expect renumbering.range().last == pack(above + [high - 1]).range().last

  edges = ([low, key.number(), high] + renumbering.moves.map(move => move.to.number())).sorted()
  expect_even_gaps(edges, at_least: 2)
}

test "an insertion needs the parent's children in order, and a position among them" {
  folder = pack([7, 2, 1, 10, 1])
  expect insert_box([10, 30, 20], 0) fails :out_of_order(key) and key == box(20)
  expect insert_box([10, 20, 20], 0) fails :out_of_order(key) and key == box(20)
  expect insert_box([10, 20], -1) fails :no_such_position(-1)
  expect insert_box([10, 20], 3) fails :no_such_position(3)
  expect insert(pack([7, 2, 2]), boxes([10]), 0) fails :not_a_child(key) and key == box(10)
  expect insert(folder, [], 0) fails :inside_folder(key) and key == folder
}

test "of several faults, the parent's comes first, then the siblings', then the position's" {
  parent = pack([7, 2, 1, 10, 5])
  expect insert(parent, boxes([20, 10]), 9) fails :inside_folder(key) and key == parent
  expect insert_box([20, 10], 9) fails :out_of_order(key) and key == box(10)
}

test "of several siblings at fault, the first is named, wherever the insertion is" {
  at = each(0..=5)
  subseries = pack([7, 2, 1])
  folder = pack([7, 2, 1, 10, 1])
  siblings = [box(10), folder, box(20), subseries, box(5)]
  expect insert(subseries, siblings, at) fails :not_a_child(key) and key == folder
  expect insert_box([10, 30, 20, 40, 35], at) fails :out_of_order(key) and key == box(20)
}

test "folders follow their box, and keys outside the range stay as they are" {
  :needs_renumbering(_, renumbering) =
    insert_box([100, 110, 111, 200], 2) else panic("there was room")

  expect renumbering.new_key(box(110)) == box(125)
  expect renumbering.new_key(pack([7, 2, 1, 110, 0xffff_ffff])).place()[3..] == [125, 0xffff_ffff]
  expect renumbering.new_key(pack([7, 2, 1, 111, 4])) == pack([7, 2, 1, 175, 4])

  outside = each(pack([7, 2, 1]), pack([7, 2, 1, 100, 9]), box(200), pack([7, 2, 2, 110]))
  expect renumbering.new_key(outside) == outside
}

test "a folder whose box wasn't listed isn't left to land in another box" {
  :needs_renumbering(_, renumbering) =
    insert_box([100, 110, 111, 200], 2) else panic("there was room")

  stray = pack([7, 2, 1, each(101, 109, 125, 199), 1])
  expect renumbering.new_key(stray) fails :unlisted_sibling(key) and key == stray
}

test "each problem says what was wrong" {
  expect "{Problem.wrong_depth(6)}" == "a place has 1 to 5 numbers, not 6"
  expect "{Problem.number_out_of_range(:series, 0)}"
    == "a series number is from 1 to 1048575, not 0"
  expect "{Problem.inside_folder(pack([7, 2, 1, 4, 3]))}"
    == "[7, 2, 1, 4, 3] is a folder, so nothing can go inside it"
  expect "{Problem.not_a_child(box(4))}" == "[7, 2, 1, 4] isn't a child of the given parent"
  expect "{Problem.out_of_order(box(4))}"
    == "[7, 2, 1, 4] doesn't come after the sibling that's given before it"
  expect "{Problem.no_such_position(-1)}" == "position -1 isn't from 0 to the number of siblings"
  expect "{Problem.too_many_siblings(:series)}" == "the series level holds at most 1048575 siblings"
  expect "{Problem.unlisted_sibling(box(4))}"
    == "[7, 2, 1, 4] is in a range that's renumbered or moved into, but under no given component"
  expect "{Problem.negative_count(-1)}" == "a count of children is 0 or more, not -1"
  expect "{Problem.wrong_level(box(4))}"
    == "[7, 2, 1, 4] isn't at the level of the given parent's children"
  expect "{Problem.repeated_item(box(4))}" == "[7, 2, 1, 4] is in the run twice"
  expect "{Problem.not_among_children(box(4))}"
    == "[7, 2, 1, 4] is a child of the given parent, but isn't among the given children"
}
