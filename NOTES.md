# Notes

## Open questions about the spec
None.

## Rules that must always hold
1. Sorting by key puts components in finding-aid order, and two places never share a key.
2. Whatever is inside a component has a key in that component's range, and in no sibling's range.
3. A newly inserted component sorts strictly between its two neighbors, after all that's inside the
   earlier one, and inside their parent's range.
4. Renumbering never changes the order of two components, and never gives two of them one key.
5. Renumbering never moves a component out of its parent, and changes no key outside the range that
   it reports.
6. An insertion is never refused for lack of room while the parent has a number to spare.
7. After a plan is applied, sorting by key gives the old finding aid with just the run put where it was
   asked for, and no two components share a key.
8. Only a run's items change parent, so no folder leaves its box unasked. None changes level, and
   what's inside one keeps its own numbers below it.
9. A plan's ranges are in order and don't overlap. They hold every key that it changes or refuses, and
   no component but those that it lists and their contents.
10. A run is never refused for lack of room if the parent's children afterwards fit the level's limit.
11. No level is skipped.
12. The 128 bits are split 24, 20, 20, 32 and 32, from collection to folder. Stored keys depend on it.
13. The package keeps no state.
14. A key's two integer columns read back as that key, and no other two numbers do.
15. No two numbers, however damaged, stop the program that reads them.
16. Sorting by the first column and then the second, as signed numbers, sorts as the keys do. So the
    columns serve wherever the text does, for a range too.
17. The first column depends only on the collection, series and subseries, and the second only on the
    box and folder. Each is its half of the 128 bits, less 2^63. Stored columns depend on it.
18. One tight spot among siblings that have room never renumbers a whole large parent.
19. A plan never gives two stored keys the same key, whatever was left behind.

## Other rules
- A new key goes halfway between its neighbors, and an only child's in the middle of its parent's range.
- A key at either end goes a fixed stride from its neighbor (65,536 for boxes and folders, and 256 for
  the rest), or halfway to the end if that's nearer. So an only child in the middle can get 2,000
  siblings on each side with no renumbering.
- A run that's empty, or has nothing new and already stands where it's asked for, changes no key. Its
  plan lists no moves and no ranges.
- Numbers that a run leaves count as free. If enough are free between its staying neighbors, no staying
  component's key changes, and the run is spread between them with gaps that differ by at most one.
- At either end, a run goes outward from its neighbor by the stride, or by the widest equal step that
  leaves room for one more step to the end, if that's less. With no staying children, it gets the keys
  that first children get.
- A run of one new component gets exactly the keys that an insertion gives.
- A renumbering spreads its siblings and the new key, or the run, evenly between the two siblings that
  stay, with gaps that differ by at most one. It takes nearby siblings, so a long run may be left with no
  gaps.
- How many siblings move depends on how crowded the spot is, and not on the parent's size. If they start
  evenly spaced with a free number between each two, no renumbering moves more than 50 for each
  component placed at that spot so far, counting those being placed.
- A renumbering or a plan may list a component whose key happens not to change.
- A key that's under no given component is refused if it's where a moved component lands, or among the
  renumbered siblings, which means anywhere in the range that the renumbering reports. Any other is left
  alone, as when an insertion fits. It's the catalog's job to remove a component with its contents, and
  rule 7 relies on that: a new box that gets a removed one's number gains any folder left there.
- Of several faults in a call that places a run, the one named is the parent's, or else the first
  child's, the position's, the first item's or the number of children, in that order.
- `first_keys` accepts any count up to the level's limit, whatever memory that takes. That memory, and
  the cost of renumbering among siblings that start close together, stay as README.md gives them.
- A key's text is written in lower case, and read in either case.
