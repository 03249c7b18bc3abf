# Reviews

## 2027-01-07, of cd7a665

One bug was found. It costs needless rewriting, and every key still comes out in the right order.

### Bug: one tight spot renumbers a whole large parent

NOTES.md says that a renumbering "takes nearby siblings, and not a whole large parent for one tight
spot", and the ticket for runs asked for the same. Each input below starts with subseries [7,2,1]
holding 100,000 boxes that were packed as 10, 20, 30 and so on, up to 1,000,000. So nine numbers are
free between any two boxes.

| Input | Right answer | What it did |
|-|-|-|
| `insert` at position 50,000 six times, applying each answer | The sixth goes between boxes 499993 and 499994. Moving one of those would make room, so a few nearby boxes move. | The fourth moved 2 boxes. The sixth moved all 100,005, and box 10 became box 42946. |
| `place_run` of 30 new boxes at position 50,000 | Moving 3 boxes would make room, so a few nearby boxes move. | It gave all 100,000 new keys. A run of 20 moves 4. |

The catalog then has to rewrite every box and folder in the subseries, while other writers wait. The
same happens with 1,000 boxes, and on the second insertion if they're numbered 2, 4, 6. It can happen
with keys that the package issued, too. After 5,000 collections are appended by `insert`, a run of
20,000 new ones at position 2,500 moves all 5,000, where moving about 80 would make room.

### For the owner to decide

These are documented, and each can hurt a catalog.

- **A stray folder can end up sharing a key, with no refusal.** [7,2,1] has boxes 10, 20, 30 and 40,
  box 10 has folder 3, and a removed box left [7,2,1,35,3] behind. Placing box 10 at position 3 gives
  both folders the key [7,2,1,35,3]. The last ticket settled that strays are left alone, but its case
  was of one that nothing lands on.
- **A stray far from any box can be refused.** [7,2,1] has boxes 1 and 2, and a new box is placed between
  them. `plan.new_key` refuses the stray [7,2,1,4000000000,3], which is past every box both before and
  after. So "among the renumbered siblings" reaches to the nearest sibling that stays, or else to the
  parent's end. Is that what the rule on strays means?
- **Incomplete or stale arguments aren't noticed.** Given boxes 10 and 30 when there's also a box 20,
  `between`, `insert` and `place_run` all issue box 20 again, as they would to a second writer. A box's
  key from before a plan puts a new folder in whichever box has that key now. A plan that swaps two
  boxes undoes itself if it's applied twice, and one that moves a box that doesn't exist is accepted.
- **`first_keys` has no limit on memory.** 100 million keys took 2.4 GB, as README.md says. The largest
  count that it accepts wasn't tried.

### What else was tried, and was right

All of it ran in a separate project that added the package by `stet add`.

- README.md's two examples print what it shows.
- 60,000 random plans, of which 9,742 renumbered, were compared with a separate model in Python. They
  covered every level, with numbers crowded at the bottom, the middle and the top, and mixed runs from
  two parents. The order, contents, spacing, ranges, text and columns all agreed, and a run of one new
  item always matched `insert`.
- README.md's sums from the text, and comparing the columns as a pair, gave the same answers in SQLite.
- Columns at the least and greatest values and around 0, damaged text, keys in JSON, and the least and
  greatest `Int` as a position, a count or a number gave the right key or refusal, and no panic.
- Runs of a million boxes among a million others, in nine patterns and orders, each took under 0.3 s to
  plan and about as long to apply.
