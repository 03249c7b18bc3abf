// Checks the README's averages for insertions among first keys that are close together. It's too
// slow for test/, so build it with `stet build` and run it by hand.
import findingaid { first_keys, pack }
import /tests/samples { add_sibling }

// Returns how many siblings were moved, for each insertion at the middle.
fn average_moves(size: Size, insertions: Size) -> Int {
  collection = pack([7])
  var series = first_keys(collection, size), moved = 0
  for _ in 0..insertions { moved += add_sibling(collection, edit series, size / 2).size }
  moved / insertions
}

fn main() -> u8 {
  figures = [(400_000, 500, 35), (400_000, 5000, 87), (600_000, 500, 56), (600_000, 5000, 139)]
  for (size, insertions, documented) in figures {
    average = average_moves(size, insertions)
    Console.print("{insertions} insertions among {size} series averaged {average} moves")
    if average != documented {
      Log.line("the README says {documented}")
      return 1
    }
  }

  0
}
