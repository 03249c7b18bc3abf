# Notes

## Open questions about the spec
- **May a level be skipped,** as when a box sits directly in a series? The spec says that every
  component sits in all the levels above it, so here none may be. A catalog puts such boxes in an
  untitled subseries, which also lets them go before, between or after the real ones.
- **How many siblings must fit?** The spec says only "thousands of components". The 128 bits are
  split 24, 20, 20, 32 and 32, from collection to folder. Changing that would change every stored key.
- **Should `first_keys` refuse a count that's too large for memory?** It accepts up to the level's
  limit, and stops the program if the list doesn't fit. The alternatives are a lower limit that the
  caller can raise, or a call that gives one key at a time.
- **Will a parent use over half of its numbers,** which takes 524,288 series? Renumberings there keep
  the order, but move more and more siblings as insertions pile up at one spot. Spreading wider windows
  would slow that growth, and move more siblings in parents that are less full.

## Rules that must always hold
1. Sorting by key puts components in finding-aid order, and two places never share a key.
2. Whatever is inside a component has a key in that component's range, and in no sibling's range.
3. A newly inserted component sorts strictly between its two neighbors, after all that's inside the
   earlier one, and inside their parent's range.
4. Renumbering never changes the order of two components, and never gives two of them one key.
5. Renumbering never moves a component out of its parent, and changes no key outside the range that
   it reports.
6. An insertion is never refused for lack of room while the parent has a number to spare.

## Other rules
- A new key goes halfway between its neighbors, and an only child's in the middle of its parent's range.
- A key at either end goes a fixed stride from its neighbor (65,536 for boxes and folders, and 256 for
  the rest), or halfway to the end if that's nearer. So an only child in the middle can get 2,000
  siblings on each side with no renumbering.
- A renumbering spreads its siblings and the new key evenly between the two siblings that stay, with
  gaps that differ by at most one.
- A renumbering may list a sibling whose key happens not to change.
- A key's text is written in lower case, and read in either case.
