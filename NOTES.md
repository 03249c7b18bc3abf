# Notes

## Rules that must always hold
1. Sorting by key puts components in finding-aid order.
2. Two places never share a key, and no insertion, renumbering or plan gives two components one. A
   renumbering or a plan never gives two stored keys the same key, whatever was left behind.
3. Whatever is inside a component has a key in that component's range, and in no sibling's range.
4. A newly inserted component sorts strictly between its two neighbors, after all that's inside the
   earlier one, and inside their parent's range.
5. Renumbering never changes the order of two components or moves one out of its parent, and it changes
   no key outside the range that it reports.
6. An insertion or a run is never refused for lack of room if the parent's children afterwards fit the
   level's limit.
7. One tight spot among siblings that have room never renumbers a whole large parent. How many move
   depends on how crowded the spot is, and not on the parent's size. If they start evenly spaced with a
   free number between each two, no renumbering moves more than 50 for each component placed at that
   spot so far, counting those being placed.
8. After a plan is applied, sorting by key gives the old finding aid with just the run put where it was
   asked for. This relies on the catalog removing each component with its contents.
9. Only a run's items change parent, so no folder leaves its box unasked. None changes level, and
   what's inside one keeps its own numbers below it.
10. A plan's ranges are in order and don't overlap. They hold every key that it changes or refuses, and
    no component but those that it lists and their contents.
11. No level is skipped.
12. The package keeps no state.
13. Stored keys and columns depend on their layout, so it never changes. The 128 bits are split 24, 20,
    20, 32 and 32, from collection to folder, and each column is its half of them, less 2^63. So the
    first depends only on the collection, series and subseries, and the second only on the box and folder.
14. A key's two columns read back as that key, and no other two numbers do. No two numbers, however
    damaged, stop the program that reads them.
15. Sorting by the first column and then the second, as signed numbers, sorts as the keys do. So the
    columns serve wherever the text does, for a range too.

## Other rules
- A new key goes halfway between its neighbors, and an only child's in the middle of its parent's range.
- A key at either end goes a fixed stride from its neighbor (65,536 for boxes and folders, and 256 for
  the rest), or halfway to the end if that's nearer.
- A run that's empty, or has nothing new and already stands where it's asked for, changes no key. Its
  plan lists no moves and no ranges.
- Numbers that a run leaves count as free. If enough are free between its staying neighbors, no staying
  component's key changes, and the run is spread between them with gaps that differ by at most one.
- At either end, a run goes outward from its neighbor by the stride, or by the widest equal step that
  leaves room for one more step to the end, if that's less. With no staying children, it gets the keys
  that first children get.
- A renumbering spreads its siblings and the new key, or the run, evenly between the two siblings that
  stay, with gaps that differ by at most one. It takes nearby siblings, so a long run may be left with no
  gaps.
- A renumbering or a plan may list a component whose key happens not to change.
- Of several faults in a call that places a run, the one named is the parent's, or else the first
  child's, the position's, the first item's or the number of children, in that order.
