// Tries the package on large finding aids, and prints how long each job took.
import findingaid { Key, RunItem, between, first_keys, insert, pack, place_run }
import random
import /tests/move_limits { Promise, Runs, Spot, today_in_a_crowded_collection }
import /tests/samples { add_sibling, full_tree, new_items, spaced_boxes }

data Wrong { what: Text }

Wrong is Shown {
  fn text(self) -> Text { @what }
}

fn ensure(holds: Bool, what: Str) {
  if not holds { fail Wrong { what } }
}

fn sort_a_million() {
  in_order = full_tree(16)
  var keys = copy in_order, rng = random.new(1)
  rng.shuffle(edit keys)
  rows = keys.map(key => key.columns())

  started = Clock.monotonic()
  keys.sort()
  sorted = Clock.monotonic()
  read_back = rows.sorted().filter_map(((first, second)) => Key.from_columns(first, second))
  Console.print("sorted and read {rows.size} pairs of columns in {Clock.monotonic() - sorted}")
  Console.print("sorted {keys.size} keys in {sorted - started}")
  ensure(keys == in_order, "the keys sorted out of order")
  ensure(read_back == in_order, "the columns sorted out of order, or didn't read back")
}

fn insert_repeatedly(parent: Key?, spot: Spot, moved_per_100: Int) {
  count = 10_000
  started = Clock.monotonic()
  var siblings = List<Key>(), moved = 0, rng = random.new(1)
  for size in 0..count {
    at = match spot {
      :front => 0
      :second => min(size, 1)
      :middle => size / 2
      :back => size
      :anywhere => rng.below(size + 1)
    }

    moved += add_sibling(parent, edit siblings, at).size
  }

  job = "{count} insertions at the {siblings[0].level().name} level ({spot.name})"
  Console.print("{job} moved {moved} siblings, in {Clock.monotonic() - started}")
  ensure(siblings.is_sorted() and Set.of(siblings).size == count, "{job} lost their order")
  ensure(100 * moved <= moved_per_100 * count, "{job} moved too many siblings")
}

// Half of a collection's numbers is the most that can leave a gap on both sides of each series.
fn half_fill_a_collection() {
  collection = pack([7])
  series = first_keys(collection, 0x7_ffff)
  for at in 0..=series.size {
    key = between(collection, series.get(at - 1), series.get(at))
    ensure(key is not none, "the first keys left no room at {at}")
  }
}

// With over half of the numbers used, the free ones still have to be close to every position.
fn crowd_a_collection() {
  collection = pack([7])
  var series = first_keys(collection, 600_000), moved = 0
  for _ in 0..20 { moved += add_sibling(collection, edit series, 300_000).size }
  Console.print("20 insertions among 600000 series moved {moved} siblings")
  ensure(
    moved <= today_in_a_crowded_collection,
    "insertions in a crowded collection moved too many siblings",
  )
}

// The one free number is at the far end, so every series has to move.
fn fill_a_collection() {
  collection = pack([7])
  var series = first_keys(collection, 0xf_fffe)
  started = Clock.monotonic()
  moved = add_sibling(collection, edit series, 0).size
  Console.print("renumbered {moved} series in {Clock.monotonic() - started}")
  ensure(series == first_keys(collection, 0xf_ffff), "the last free number wasn't used")

  _ = insert(collection, series, 0) catch :too_many_siblings(:series) { return }
  fail Wrong { what: "a full collection took another series" }
}

// Every series is there, so only the number that the last one leaves is free.
fn rotate_a_full_collection() {
  collection = pack([7])
  series = first_keys(collection, 0xf_ffff)
  last = series[series.size - 1]
  started = Clock.monotonic()
  plan = place_run(collection, series, 0, [:existing(last)])
  Console.print(
    "moved the last of {series.size} series to the front in {Clock.monotonic() - started}"
  )
  ensure(plan.keys == [pack([7, 1])], "the last series didn't become the first")
  ensure(
    series.map(key => plan.new_key(key)) == series[1..] + series[..1],
    "the other series didn't go up by one",
  )

  for item in [RunItem.existing(pack([8, 1])), :new] {
    _ = place_run(collection, series, 0, [item]) catch :too_many_siblings(:series) { continue }
    fail Wrong { what: "a full collection took a run" }
  }
}

// The run is shuffled, comes from two collections, and fills its parent.
fn move_a_million() {
  collection = pack([7])
  series = first_keys(collection, 0x7_ffff)
  var moving = series[1000..] + first_keys(pack([8]), 0x8_0000), rng = random.new(1)
  rng.shuffle(edit moving)

  started = Clock.monotonic()
  plan = place_run(collection, series, 500, moving.map(key => RunItem.existing(key)))
  planned = Clock.monotonic()
  after = (series[..500] + moving + series[500..1000]).map(key => plan.new_key(key))
  Console.print(
    "planned {moving.size} moves in {planned - started}, and applied them in {Clock.monotonic() - planned}"
  )
  ensure(after == first_keys(collection, 0xf_ffff), "the moved series are out of order")
  ensure(plan.ranges().size == 1 + 0x8_0000, "the moved series have the wrong ranges")
}

// Places runs in the middle of evenly spaced series, and limits the siblings that they renumber.
fn place_repeatedly(runs: Runs) {
  collection = pack([7])
  var series = first_keys(collection, runs.series), moved = 0
  for _ in 0..runs.count {
    at = series.size / 2
    plan = place_run(collection, series, at, new_items(runs.run_size))
    kept = series.map(key => plan.new_key(key))
    series = kept[..at] + plan.keys + kept[at..]
    moved += plan.moves().size
  }

  job =
    "placing {runs.count.with_noun("run", "runs")} of {runs.run_size} among {runs.series} series"
  Console.print("{job} moved {moved} siblings")
  ensure(series.is_sorted() and Set.of(series).size == series.size, "{job} lost their order")
  ensure(moved <= runs.most_moved, "{job} moved too many siblings")
}

// These numbers are far closer together than first keys would be.
fn insert_among_tens() {
  subseries = pack([7, 2, 1])
  var boxes = spaced_boxes(100_000, 10), moved = 0
  for _ in 0..1000 { moved += add_sibling(subseries, edit boxes, 50_000).size }
  Console.print("1000 insertions among 100000 boxes numbered in tens moved {moved} siblings")
  ensure(
    moved <= Promise.thousand_insertions_among_tens.most_moved,
    "insertions among boxes numbered in tens moved too many siblings",
  )
}

fn place_among_appended_collections() {
  var collections = List<Key>()
  for size in 0..5000 { _ = add_sibling(none, edit collections, size) }
  moved = place_run(none, collections, 2500, new_items(20_000)).moves().size
  Console.print("a run of 20000 among 5000 appended collections moved {moved} siblings")
  ensure(
    moved <= Promise.run_among_appended_collections.most_moved,
    "a run among appended collections moved too many siblings",
  )
}

fn move_the_last_to_the_front_repeatedly() {
  collection = pack([7])
  var series = first_keys(collection, 5000), most = 0
  for _ in 0..500 {
    plan = place_run(collection, series, 0, [:existing(series[4999])])
    series = plan.keys + series[..4999].map(key => plan.new_key(key))
    most = max(most, plan.moves().size - 1)
  }

  Console.print("500 moves to the front of 5000 series each renumbered at most {most} siblings")
  ensure(
    most <= Promise.each_move_to_the_front.most_moved,
    "a move to the front renumbered too many siblings",
  )
}

fn main() {
  sort_a_million()
  for spot in Spot.all {
    insert_repeatedly(none, spot, spot.collections_moved)
    insert_repeatedly(pack([7]), spot, spot.series_moved)
    insert_repeatedly(pack([7, 2, 1]), spot, spot.boxes_moved)
  }

  half_fill_a_collection()
  crowd_a_collection()
  fill_a_collection()
  rotate_a_full_collection()
  move_a_million()
  for runs in Runs.all { place_repeatedly(runs) }
  insert_among_tens()
  place_among_appended_collections()
  move_the_last_to_the_front_repeatedly()
}
