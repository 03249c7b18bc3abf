// Checks the README's averages for insertions among first keys that are close together. It's too
// slow for test/, so build it with `stet build` and run it by hand.
import findingaid { first_keys, pack }
import /tests/move_limits { CloseKeys }
import /tests/samples { add_sibling }

// Returns how many siblings were moved, for each insertion at the middle.
fn average_moves(size: Size, insertions: Size) -> Int {
  collection = pack([7])
  var series = first_keys(collection, size), moved = 0
  for _ in 0..insertions { moved += add_sibling(collection, edit series, size / 2).size }
  moved / insertions
}

fn main() -> u8 {
  for job in CloseKeys.all {
    average = average_moves(job.series, job.insertions)
    Console.print("{job.insertions} insertions among {job.series} series averaged {average} moves")
    if average != job.average_moved {
      Log.line("the README says {job.average_moved}")
      return 1
    }
  }

  0
}
