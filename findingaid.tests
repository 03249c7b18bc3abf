test "a place is packed with its collection in the highest bits" {
  expect pack([7]).bits == U128 { high: 0x000007_00000_00000, low: 0 }
  expect pack([7, 2, 1, 14, 3]).bits == U128 { high: 0x000007_00002_00001, low: 0xe_0000_0003 }
  expect pack([0xff_ffff, 0xf_ffff, 0xf_ffff, 0xffff_ffff, 0xffff_ffff]).bits == u128.max_value
}

test "a key gives back its place and its level" {
  depth = each(1..=5)
  place = [7, 2, 1, 14, 3]
  key = pack(place[..depth])
  expect key.place() == place[..depth]
  expect key.level().name == ["collection", "series", "subseries", "box", "folder"][depth - 1]
}

test "a place that doesn't fit is refused" {
  expect pack([]) fails :wrong_depth(0)
  expect pack([1, 1, 1, 1, 1, 1]) fails :wrong_depth(6)
  expect pack([1, 0, 1]) fails :number_out_of_range(:series, 0)
  expect pack([-1]) fails :number_out_of_range(:collection, -1)
  expect pack([0x100_0000]) fails :number_out_of_range(:collection, 0x100_0000)
  expect pack([1, 0x10_0000]) fails :number_out_of_range(:series, 0x10_0000)
  expect pack([1, 1, 0x10_0000]) fails :number_out_of_range(:subseries, 0x10_0000)
  expect pack([1, 1, 1, 0x1_0000_0000]) fails :number_out_of_range(:box, 0x1_0000_0000)
  expect pack([1, 1, 1, 1, 0x1_0000_0000]) fails :number_out_of_range(:folder, 0x1_0000_0000)
}

// Lists a finding aid from front to back. Each level has the smallest and the largest numbers.
fn outline(parent: [Int]) -> List<List<Int>> {
  var places = List<List<Int>>()
  level = Level.all.get(parent.size) else return places
  for number in [1, 2, level.max_number] {
    place = parent + [number]
    places.push(place)
    places.append(outline(place))
  }

  places
}

test "sorting keys puts a finding aid back in order" {
  places = outline([])
  expect places.reversed().map(place => pack(place)).sorted().map(key => key.place()) == places
}

test "a key's parent is its place without the last number" {
  expect pack([7, 2, 1, 14]).parent() == pack([7, 2, 1])
  expect pack([7, 2, 1, 14]).number() == 14
  expect pack([7]).parent() is none
}

test "a range holds a component and its descendants, and nothing else" {
  keys = outline([]).map(place => pack(place))
  for ancestor in keys {
    place = ancestor.place()
    inside = keys.filter(key => ancestor.range().has(key))
    expect inside.map(key => key.place()) == [place] + outline(place)
  }
}
