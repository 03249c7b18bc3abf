import findingaid { Problem, pack }
import ./samples { box }

test "each problem says what was wrong" {
  expect "{Problem.wrong_depth(6)}" == "a place has 1 to 5 numbers, not 6"
  expect "{Problem.number_out_of_range(:series, 0)}"
    == "a series number is from 1 to 1048575, not 0"
  expect "{Problem.inside_folder(pack([7, 2, 1, 4, 3]))}"
    == "[7, 2, 1, 4, 3] is a folder, so nothing can go inside it"
  expect "{Problem.not_a_child(box(4))}" == "[7, 2, 1, 4] isn't a child of the given parent"
  expect "{Problem.out_of_order(box(4))}"
    == "[7, 2, 1, 4] doesn't come after the sibling that's given before it"
  expect "{Problem.no_such_position(-1)}" == "position -1 isn't from 0 to the number of siblings"
  expect "{Problem.too_many_siblings(:series)}" == "the series level holds at most 1048575 siblings"
  expect "{Problem.unlisted_sibling(box(4))}"
    == "[7, 2, 1, 4] is in a range that's renumbered or moved into, but under no given component"
  expect "{Problem.negative_count(-1)}" == "a count of children is 0 or more, not -1"
  expect "{Problem.wrong_level(box(4))}"
    == "[7, 2, 1, 4] isn't at the level of the given parent's children"
  expect "{Problem.repeated_item(box(4))}" == "[7, 2, 1, 4] is in the run twice"
  expect "{Problem.not_among_children(box(4))}"
    == "[7, 2, 1, 4] is a child of the given parent, but isn't among the given children"
}
