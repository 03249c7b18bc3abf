import findingaid { Level, Range, insert, pack }
import ./helpers { expect_even_gaps }
import ./samples { box, boxes, insert_box, parent_places }

test "nothing is renumbered while there's room" {
  expect insert_box([10, 11, 21], 2) is :fits(key) and key == box(16)
  expect insert_box([], 0) is :fits(only) and only == box(0x8000_0000)
}

test "with no room, only the nearby siblings are spread out" {
  :needs_renumbering(key, renumbering) =
    insert_box([50, 100, 110, 111, 200, 300], 3) else panic("there was room")

  expect key == box(150)
  expect renumbering.start == 2
  expect renumbering.moves.map(move => move.from) == boxes([110, 111])
  expect renumbering.moves.map(move => move.to) == boxes([125, 175])
  expect renumbering.range() == Range { first: box(101), last: pack([7, 2, 1, 199, 0xffff_ffff]) }
}

test "a tight spot among boxes numbered in twos moves two on each side" {
  numbers = (List.filled_by(1000, index => 2 * (index + 1)) + [1001]).sorted()
  :needs_renumbering(key, renumbering) = insert_box(numbers, 500) else panic("there was room")

  expect key == box(1000) and renumbering.start == 498
  expect renumbering.moves.map(move => move.from) == boxes([998, 1000, 1001, 1002])
  expect renumbering.moves.map(move => move.to) == boxes([997, 998, 1001, 1002])
  expect renumbering.new_key(pack([7, 2, 1, 1000, 7])) == pack([7, 2, 1, 998, 7])
  expect renumbering.range() == Range { first: box(997), last: pack([7, 2, 1, 1003, 0xffff_ffff]) }
}

test "if no sibling stays, the range is all that's inside the parent" {
  :needs_renumbering(key, renumbering) = insert_box([1, 2], 1) else panic("there was room")

  expect key == box(2_147_483_648)
  expect renumbering.moves.map(move => (move.from, move.to))
    == [(box(1), box(1_073_741_824)), (box(2), box(3_221_225_472))]
  expect renumbering.range()
    == Range { first: box(1), last: pack([7, 2, 1, 4_294_967_295, 4_294_967_295]) }

  stray = pack([7, 2, 1, 4_000_000_000, 3])
  expect renumbering.new_key(stray) fails :unlisted_sibling(named) and named == stray

  outside = each(pack([7, 2, 1]), pack([7, 2, 2]))
  expect renumbering.new_key(outside) == outside
}

test "room is made before the first number and after the last" {
  expect insert_box([1], 0) is :needs_renumbering(first, front) and first < front.moves[0].to
  expect insert_box([0xffff_ffff], 1) is :needs_renumbering(last, back) and back.moves[0].to < last
}

type RunSize = Int where 1 <= it <= 60

test "a renumbering spreads its siblings evenly between the two that stay" (
  size: RunSize,
  pick: u8,
) {
  above = each(parent_places)
  limit = Level.all[above.size].max_number + 1

  // A run of consecutive numbers is at the front, at the back, or between two other siblings.
  run = List.filled_by(size + 1, index => index + 1)
  (numbers, at) = each(
    (run, pick % size),
    (run.map(n => limit - size - 2 + n), size + 1 - pick % size),
    ([5, 1000] + run.map(n => 5000 + n) + [9000, 9999], 3 + pick % size),
  )

  siblings = numbers.map(number => pack(above + [number]))
  :needs_renumbering(key, renumbering) =
    insert(siblings[0].parent(), siblings, at) else panic("there was room")

  low = numbers.get(renumbering.start - 1) else 0
  high = numbers.get(renumbering.start + renumbering.moves.size) else limit
  expect renumbering.range().first == pack(above + [low + 1])
  expect renumbering.range().last == pack(above + [high - 1]).range().last

  edges = ([low, key.number(), high] + renumbering.moves.map(move => move.to.number())).sorted()
  expect_even_gaps(edges, at_least: 2)
}

test "folders follow their box, and keys outside the range stay as they are" {
  :needs_renumbering(_, renumbering) =
    insert_box([100, 110, 111, 200], 2) else panic("there was room")

  expect renumbering.new_key(box(110)) == box(125)
  expect renumbering.new_key(pack([7, 2, 1, 110, 0xffff_ffff])).place()[3..] == [125, 0xffff_ffff]
  expect renumbering.new_key(pack([7, 2, 1, 111, 4])) == pack([7, 2, 1, 175, 4])

  outside = each(pack([7, 2, 1]), pack([7, 2, 1, 100, 9]), box(200), pack([7, 2, 2, 110]))
  expect renumbering.new_key(outside) == outside
}

test "a folder whose box wasn't listed isn't left to land in another box" {
  :needs_renumbering(_, renumbering) =
    insert_box([100, 110, 111, 200], 2) else panic("there was room")

  stray = pack([7, 2, 1, each(101, 109, 125, 199), 1])
  expect renumbering.new_key(stray) fails :unlisted_sibling(key) and key == stray
}
