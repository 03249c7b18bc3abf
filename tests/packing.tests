import findingaid { pack }
import u128 { U128 }

test "a place is packed with its collection in the highest bits" {
  expect pack([7]).bits == U128 { high: 0x000007_00000_00000, low: 0 }
  expect pack([7, 2, 1, 14, 3]).bits == U128 { high: 0x000007_00002_00001, low: 0xe_0000_0003 }
  expect pack([0xff_ffff, 0xf_ffff, 0xf_ffff, 0xffff_ffff, 0xffff_ffff]).bits == u128.max_value
}

test "a key gives back its place and its level" {
  depth = each(1..=5)
  place = [7, 2, 1, 14, 3]
  key = pack(place[..depth])
  expect key.place() == place[..depth]
  expect key.level().name == ["collection", "series", "subseries", "box", "folder"][depth - 1]
}

test "a place that doesn't fit is refused" {
  expect pack([]) fails :wrong_depth(0)
  expect pack([1, 1, 1, 1, 1, 1]) fails :wrong_depth(6)
  expect pack([1, 0, 1]) fails :number_out_of_range(:series, 0)
  expect pack([-1]) fails :number_out_of_range(:collection, -1)
  expect pack([0x100_0000]) fails :number_out_of_range(:collection, 0x100_0000)
  expect pack([1, 0x10_0000]) fails :number_out_of_range(:series, 0x10_0000)
  expect pack([1, 1, 0x10_0000]) fails :number_out_of_range(:subseries, 0x10_0000)
  expect pack([1, 1, 1, 0x1_0000_0000]) fails :number_out_of_range(:box, 0x1_0000_0000)
  expect pack([1, 1, 1, 1, 0x1_0000_0000]) fails :number_out_of_range(:folder, 0x1_0000_0000)
}
