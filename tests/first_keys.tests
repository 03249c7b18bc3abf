import findingaid { first_keys, pack }
import ./helpers { expect_even_gaps }
import ./samples { box, parent_at, parent_places }

test "a parent's first children are spread evenly through its range" {
  expect first_keys(pack([7, 2, 1]), 3) == [box(0x4000_0000), box(0x8000_0000), box(0xc000_0000)]
  expect first_keys(none, 1) == [pack([0x80_0000])]
  expect first_keys(none, 0).is_empty()
}

test "numbers that don't divide evenly are shared among the gaps" {
  expect first_keys(pack([7]), 5).map(key => key.number())
    == [174_762, 349_525, 524_288, 699_050, 873_813]
}

test "the gaps around first keys differ by at most one" {
  above = each(parent_places)
  (count, step) =
    [(21, 762_600), (10_000, 104), (1000, 1047), (5000, 858_821), (300, 14_268_994)][above.size]
  keys = first_keys(parent_at(above), count)
  edges = [0] + keys.map(key => key.number()) + [keys[0].level().max_number + 1]
  expect keys.size == count and edges[1] == step
  expect_even_gaps(edges, at_least: step)
}

test "first keys are refused where they can't fit" {
  folder = pack([7, 2, 1, 10, 1])
  expect first_keys(none, 0x100_0000) fails :too_many_siblings(:collection)
  expect first_keys(pack([7]), 0x10_0000) fails :too_many_siblings(:series)
  expect first_keys(pack([7, 2]), 0x10_0000) fails :too_many_siblings(:subseries)
  expect first_keys(pack([7, 2, 1]), 0x1_0000_0000) fails :too_many_siblings(:box)
  expect first_keys(box(10), 0x1_0000_0000) fails :too_many_siblings(:folder)
  expect first_keys(folder, 1) fails :inside_folder(key) and key == folder
}

test "a count that no list could have is refused too" {
  negative = each(-1, Int.min_value())
  huge = each((1 << 56) + 1, Int.max_value())
  expect first_keys(pack([7]), negative) fails :negative_count(count) and count == negative
  expect first_keys(pack([7]), huge) fails :too_many_siblings(:series)
}
