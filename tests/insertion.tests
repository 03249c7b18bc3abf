import findingaid { between, insert, pack }
import ./helpers { each_parent }
import ./samples { box, boxes, insert_box, parent_places }

test "a box that's found later goes halfway between its neighbors" {
  expect between(pack([7, 2, 1]), box(10), box(20)) == box(15)
  expect between(pack([7, 2, 1]), box(10), box(12)) == box(11)
  expect between(pack([7, 2, 1]), box(10), box(15)) == box(12)
  expect between(pack([7, 2, 1]), box(1), box(0xffff_ffff)) == box(0x8000_0000)
}

test "a first child goes in the middle of its parent's range" {
  expect between(none, none, none) == pack([0x80_0000])
  expect between(pack([7]), none, none) == pack([7, 0x8_0000])
  expect between(pack([7, 2, 1]), none, none) == box(0x8000_0000)
}

test "there's no room between consecutive numbers, or beyond the first and the last" {
  subseries = pack([7, 2, 1])
  expect between(subseries, box(10), box(11)) is none
  expect between(subseries, none, box(1)) is none
  expect between(subseries, box(0xffff_ffff), none) is none
  expect between(subseries, none, box(2)) == box(1)
  expect between(subseries, box(0xffff_fffe), none) == box(0xffff_ffff)
}

test "a key at either end goes a stride from its neighbor, or halfway to the end if that's nearer" {
  above = each(parent_places)
  stride = [256, 256, 256, 65_536, 65_536][above.size]
  limit = [0x100_0000, 0x10_0000, 0x10_0000, 0x1_0000_0000, 0x1_0000_0000][above.size]
  (room, step) = each((500_000, stride), (2 * stride, stride), (2 * stride - 1, stride - 1), (7, 3))
  first = pack(above + [room])
  last = pack(above + [limit - room])
  parent = first.parent()
  expect between(parent, none, first) == pack(above + [room - step])
  expect between(parent, last, none) == pack(above + [limit - room + step])
  expect insert(parent, [first, last], 0) is :fits(front) and front.number() == room - step
  expect insert(parent, [first, last], 2) is :fits(back) and back.number() == limit - room + step
}

test "2,000 siblings can be added at each end before the room runs out" {
  parent = each_parent()
  var first = between(parent, none, none), last = first
  for _ in 0..2000 {
    first = between(parent, none, first)
    last = between(parent, last, none)
    expect first is not none and last is not none
  }
}

test "neighbors have to be the parent's children, in order" {
  subseries = pack([7, 2, 1])
  folder = pack([7, 2, 1, 10, 1])
  cousin = pack([7, 2, 2, 20])
  expect between(subseries, box(20), box(10)) fails :out_of_order(key) and key == box(10)
  expect between(subseries, box(10), box(10)) fails :out_of_order(key) and key == box(10)
  expect between(subseries, folder, box(20)) fails :not_a_child(key) and key == folder
  expect between(subseries, box(10), cousin) fails :not_a_child(key) and key == cousin
  expect between(none, box(10), none) fails :not_a_child(key) and key == box(10)
  expect between(folder, none, none) fails :inside_folder(key) and key == folder
}

test "an insertion needs the parent's children in order, and a position among them" {
  folder = pack([7, 2, 1, 10, 1])
  expect insert_box([10, 30, 20], 0) fails :out_of_order(key) and key == box(20)
  expect insert_box([10, 20, 20], 0) fails :out_of_order(key) and key == box(20)
  expect insert_box([10, 20], -1) fails :no_such_position(-1)
  expect insert_box([10, 20], 3) fails :no_such_position(3)
  expect insert(pack([7, 2, 2]), boxes([10]), 0) fails :not_a_child(key) and key == box(10)
  expect insert(folder, [], 0) fails :inside_folder(key) and key == folder
}

test "of several faults, the parent's comes first, then the siblings', then the position's" {
  parent = pack([7, 2, 1, 10, 5])
  expect insert(parent, boxes([20, 10]), 9) fails :inside_folder(key) and key == parent
  expect insert_box([20, 10], 9) fails :out_of_order(key) and key == box(10)
}

test "of several siblings at fault, the first is named, wherever the insertion is" {
  at = each(0..=5)
  subseries = pack([7, 2, 1])
  folder = pack([7, 2, 1, 10, 1])
  siblings = [box(10), folder, box(20), subseries, box(5)]
  expect insert(subseries, siblings, at) fails :not_a_child(key) and key == folder
  expect insert_box([10, 30, 20, 40, 35], at) fails :out_of_order(key) and key == box(20)
}
