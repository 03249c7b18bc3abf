import findingaid { Level, pack }

// Lists a finding aid from front to back. Each level has the smallest and the largest numbers.
fn outline(parent: [Int]) -> List<List<Int>> {
  var places = List<List<Int>>()
  level = Level.all.get(parent.size) else return places
  for number in [1, 2, level.max_number] {
    place = parent + [number]
    places.push(place)
    places.append(outline(place))
  }

  places
}

test "sorting keys puts a finding aid back in order" {
  places = outline([])
  expect places.reversed().map(place => pack(place)).sorted().map(key => key.place()) == places
}

test "a key's parent is its place without the last number" {
  expect pack([7, 2, 1, 14]).parent() == pack([7, 2, 1])
  expect pack([7, 2, 1, 14]).number() == 14
  expect pack([7]).parent() is none
}

test "a range holds a component and its descendants, and nothing else" {
  keys = outline([]).map(place => pack(place))
  for ancestor in keys {
    place = ancestor.place()
    inside = keys.filter(key => ancestor.range().has(key))
    expect inside.map(key => key.place()) == [place] + outline(place)
  }
}
