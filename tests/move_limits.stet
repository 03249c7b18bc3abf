// Every limit on how many siblings are renumbered, since a catalog has to rewrite all that's in
// them. They're checked by tests/crowding.tests, test/full_size.stet and
// slow/close_first_keys.stet.

// ---- Promises. Code that goes over one of these is wrong.

// Among evenly spaced siblings, for each component placed at one spot so far. It's a rule in
// NOTES.md.
pub const promised_per_component = 50

// The owner set these for particular jobs.
pub table Promise                | most_moved: Int {
  run_of_30_among_tens           | 200
  thousand_insertions_among_tens | 60_000
  run_among_appended_collections | 1000
  each_move_to_the_front         | 2500
}

// ---- Today's figures. These record what the code does now, some with a margin, so that a rise is
// noticed. A change may move one if it has a reason, and then updates any that README.md gives.

// For one insertion between consecutive numbers, among siblings whose gaps are uneven.
pub const today_at_a_tight_spot = 50

// For 20 insertions in all, at the middle of 600,000 series.
pub const today_in_a_crowded_collection = 300

// Where 10,000 insertions go in a parent that starts empty, and the moves for each 100 of them.
// README.md gives only the cost at one spot, which is that of second and middle.
pub table Spot | collections_moved: Int | series_moved: Int | boxes_moved: Int {
  front        | 0                      | 1200              | 0
  second       | 800                    | 1200              | 700
  middle       | 800                    | 1200              | 750
  back         | 0                      | 1200              | 0
  anywhere     | 10                     | 90                | 50
}

// Runs of new series at the middle of first keys, and the moves in all. README.md gives the first
// two.
pub table Runs | series: Size | count: Size | run_size: Size | most_moved: Int {
  short        | 100_000      | 1           | 50             | 8
  long         | 100_000      | 1           | 5000           | 1024
  crowded      | 600_000      | 1           | 200            | 512
  repeated     | 100          | 100         | 200            | 80_000
}

// Insertions at the middle of first keys that are close together. README.md gives all of these
// averages, so they have to match exactly.
pub table CloseKeys    | series: Size | insertions: Size | average_moved: Int {
  few_under_half_full  | 400_000      | 500              | 35
  many_under_half_full | 400_000      | 5000             | 87
  few_over_half_full   | 600_000      | 500              | 56
  many_over_half_full  | 600_000      | 5000             | 139
}
