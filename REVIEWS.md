# Reviews

## 2027-01-07, of cd7a665

One bug was found. It costs needless rewriting, and every key still comes out in the right order.

### Bug: one tight spot renumbers a whole large parent

NOTES.md says that a renumbering "takes nearby siblings, and not a whole large parent for one tight
spot", and the ticket for runs asked for the same. Each input below starts with subseries [7,2,1]
holding 100,000 boxes that were packed as 10, 20, 30 and so on, up to 1,000,000. So nine numbers are
free between any two boxes.

| Input | Right answer | What it did |
|-|-|-|
| `insert` at position 50,000 six times, applying each answer | The sixth goes between boxes 499993 and 499994. Moving one of those would make room, so a few nearby boxes move. | The fourth moved 2 boxes. The sixth moved all 100,005, and box 10 became box 42946. |
| `place_run` of 30 new boxes at position 50,000 | Moving 3 boxes would make room, so a few nearby boxes move. | It gave all 100,000 new keys. A run of 20 moves 4. |

The catalog then has to rewrite every box and folder in the subseries, while other writers wait. The
same happens with 1,000 boxes, and on the second insertion if they're numbered 2, 4, 6. It can happen
with keys that the package issued, too. After 5,000 collections are appended by `insert`, a run of
20,000 new ones at position 2,500 moves all 5,000, where moving about 80 would make room.

### For the owner to decide

These are documented, and each can hurt a catalog.

- **A stray folder can end up sharing a key, with no refusal.** [7,2,1] has boxes 10, 20, 30 and 40,
  box 10 has folder 3, and a removed box left [7,2,1,35,3] behind. Placing box 10 at position 3 gives
  both folders the key [7,2,1,35,3]. The last ticket settled that strays are left alone, but its case
  was of one that nothing lands on.
- **A stray far from any box can be refused.** [7,2,1] has boxes 1 and 2, and a new box is placed between
  them. `plan.new_key` refuses the stray [7,2,1,4000000000,3], which is past every box both before and
  after. So "among the renumbered siblings" reaches to the nearest sibling that stays, or else to the
  parent's end. Is that what the rule on strays means?
- **Incomplete or stale arguments aren't noticed.** Given boxes 10 and 30 when there's also a box 20,
  `between`, `insert` and `place_run` all issue box 20 again, as they would to a second writer. A box's
  key from before a plan puts a new folder in whichever box has that key now. A plan that swaps two
  boxes undoes itself if it's applied twice, and one that moves a box that doesn't exist is accepted.
- **`first_keys` has no limit on memory.** 100 million keys took 2.4 GB, as README.md says. The largest
  count that it accepts wasn't tried.

### What else was tried, and was right

All of it ran in a separate project that added the package by `stet add`.

- README.md's two examples print what it shows.
- 60,000 random plans, of which 9,742 renumbered, were compared with a separate model in Python. They
  covered every level, with numbers crowded at the bottom, the middle and the top, and mixed runs from
  two parents. The order, contents, spacing, ranges, text and columns all agreed, and a run of one new
  item always matched `insert`.
- README.md's sums from the text, and comparing the columns as a pair, gave the same answers in SQLite.
- Columns at the least and greatest values and around 0, damaged text, keys in JSON, and the least and
  greatest `Int` as a position, a count or a number gave the right key or refusal, and no panic.
- Runs of a million boxes among a million others, in nine patterns and orders, each took under 0.3 s to
  plan and about as long to apply.

## 2027-01-07, a second review, of 6de0997

No new bug was found. The code is the same as in the review above, so its bug is still there.

### That bug also happens on a plain move

A collection has 5,000 series from `first_keys`. Move the last one to position 0 by `place_run`, again
and again, applying each plan. Before the 423rd move the first series are 1, 2, 3 and 5, so moving three
would make room. The plan gave all 5,000 new keys. With 2,000 series, the 169th move did that, and with
2,000 boxes, the 2,407th. So it needs no packed numbers, no long run and no new component.

### For the owner to decide

- **A removal can delete the wrong box, and README.md doesn't say to lock it.** Its advice on writers
  names only insertions and runs. [7,2,1] has boxes 1 to 4. One writer reads box 2's key, to remove it.
  Another swaps boxes 2 and 3 and saves that. The first then removes all that's in its key's `range()`,
  as README.md says to, which is now the old box 3 and its folders. The package keeps no state, so it
  can't notice. Should README.md say that a removal needs the lock too, from reading its key?
- **Renumbering gets costly well before a parent is half full.** README.md gives 21 moves an insertion
  for series, and says that the average keeps growing once over half of the numbers are used. The 21
  is for a parent that starts empty. These are the averages for insertions at one position in the
  middle of series from `first_keys`. The cost was settled for a parent that's over half full. Is it
  accepted for these too?

  | Series at the start | Numbers used | Over 500 insertions | Over 5,000 | Over 20,000 |
  |-|-|-|-|-|
  | 300,000 | 29% | 53 | 98 | 129 |
  | 400,000 | 38% | 55 | 219 | 420 |
  | 500,000 | 48% | 78 | 296 | 669 |

- **Columns that pass through floats nearly always read as another key.** README.md says that they
  "may", and the ticket wanted columns for reporting tools. Of 111,110 keys from `first_keys`, ten to
  a parent, 110 came back right. All the rest read as another key, and none was refused. Subseries
  [7,2,1] and [7,2,5] both read as series [7,2], so removing that key's range would take the whole series.
- **Text in upper case is accepted, but doesn't sort among text in lower case.** In [7,2,1], box 11's
  text in upper case reads as box 11, and sorts ahead of box 10's text as it's written. It only hurts a
  catalog that stores the text that it was given, and not the key's own.

### What else was tried, and was right

The calls were made from a separate project that added the package by `stet add`.

- 40 histories of 1,000 insertions, plans and removals, each on one catalog of all five levels, were
  replayed in SQLite. Rows were found by the ranges' columns alone, and rewritten as README.md says.
  After every step, their order and parents matched a separate tree of ids. 2,902 steps renumbered.
- Five of those histories gave the same keys and columns when built as JavaScript.
- Keys read back from CSV, from Stet's binary format and as a JSON object's names. Changing any one byte
  of a binary row, or cutting it short, gave a valid key or none. This copy of Stet has no TOML or YAML.
- A caller can't build or edit a `Key`, or empty a plan's keys or a renumbering's moves.
- Runs of up to 500,000 keys that differ only at one level, by a power of two, each took under 0.1 s to
  plan. Reversing all 16,777,215 collections took 6 s to plan and 3 s to apply, in 1.6 GB. Reversing a
  full collection's series, at either end or in the middle, gave the right keys.
- README.md's figures for moves came out about as it gives them, and `stet release` and a caller's
  `stet prove deps` pass.
