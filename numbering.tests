const series_limit = 1 << 20

fn pick_run(low: Int, high: Int, count: Size, limit: Limit) -> List<Int>? {
  gap = Gap { low, high, limit }
  if gap.has_room_for(count) {
    List.filled_by(count, index => gap.pick(index, count))
  } else {
    none
  }
}

test "a run is spread between its neighbors, or over all the numbers if it has none" {
  expect pick_run(100, 200, 3, series_limit) is some(even) and even == [125, 150, 175]
  expect pick_run(10, 20, 3, series_limit) is some(uneven) and uneven == [12, 15, 17]
  expect pick_run(0, series_limit, 3, series_limit) is some(first)
    and first == [262_144, 524_288, 786_432]
}

test "a run at either end goes out by the stride, or by the widest step that leaves one more" {
  (room, step) = each((500_000, 256), (1024, 256), (1023, 255), (100, 25), (4, 1))
  last = series_limit - room
  expect pick_run(0, room, 3, series_limit) is some(front)
    and front == [room - 3 * step, room - 2 * step, room - step]
  expect pick_run(last, series_limit, 3, series_limit) is some(back)
    and back == [last + step, last + 2 * step, last + 3 * step]
}

test "a run needs a free number for each item" {
  low = each(0, 10, series_limit - 4)
  expect pick_run(low, low + 4, 3, series_limit) is some(numbers)
    and numbers == [low + 1, low + 2, low + 3]
  expect pick_run(low, low + 4, 4, series_limit) is none
}

test "a run that's one number short moves two siblings out of 1,000" {
  numbers = spread(0, series_limit, 1000)
  window = window_around(numbers, number => number, 500, numbers[500] - numbers[499], series_limit)
  expect window == Window { start: 499, end: 501, low: numbers[498], high: numbers[501] }
}
