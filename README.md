# findingaid

A finding aid is an archive's inventory of a collection. It's an outline, in which a collection holds
series, a series holds subseries, a subseries holds boxes, and a box holds folders. Each of those
entries is called a component.

This Stet package is for catalog software that has to keep components in that order. It packs a
component's place, such as [7, 2] for series 2 of collection 7, into one 128-bit key, which sorts as a
plain number. It issues keys for components that turn up later, moves components with their contents,
and renumbers neighbors when there's no room. Its rules of order and nesting are [proved](#whats-proved).

## A first example

Add the package to your project with `stet add PATH/TO/THIS/FOLDER archives/findingaid`. Then save this
as main.stet, and run it with `stet run main.stet`.

```stet
import archives/findingaid { Key, first_keys, insert }

data Component { key: Key, title: Text }

fn main() {
  // First keys are spread out, to leave room for what turns up later. A collection has no parent.
  collection = first_keys(none, 1)[0]
  series = first_keys(collection, 1)[0]
  subseries = first_keys(series, 1)[0]
  boxes = first_keys(subseries, 2)
  var catalog: List<Component> = [
    Component { key: collection, title: "Ada Marsh papers" },
    Component { key: series, title: "Correspondence" },
    Component { key: subseries, title: "Family" },
    Component { key: boxes[0], title: "Box 1" },
    Component { key: boxes[1], title: "Box 2" },
    Component { key: first_keys(boxes[0], 1)[0], title: "Letters from school" },
  ]

  // A box turns up that belongs at position 1, between those two.
  late_box = match insert(subseries, boxes, 1) {
    :fits(key) => key
    // There's room this time, but after many insertions at one spot some boxes have to move.
    :needs_renumbering(key, renumbering) => {
      catalog = catalog.map(stored => Component { ..stored, key: renumbering.new_key(stored.key) })
      key
    }
  }

  catalog.push(Component { key: late_box, title: "Box 1a" })
  for component in catalog.sorted_by(component => component.key) {
    indent = "  ".repeat(component.key.level().depth)
    Console.print("{component.key}{indent}{component.title}")
  }
}
```

```text
80000000000000000000000000000000  Ada Marsh papers
80000080000000000000000000000000    Correspondence
80000080000800000000000000000000      Family
80000080000800005555555500000000        Box 1
80000080000800005555555580000000          Letters from school
80000080000800007fffffff00000000        Box 1a
8000008000080000aaaaaaaa00000000        Box 2
```

[demo/main.stet](demo/main.stet) is a small catalog to start from. Its boxes are numbered 1 and 2, so it
shows a renumbering.

## Moving components, and adding many at once

`place_run` puts a run of components, existing or new, at one position under one parent. It returns a
plan, which says what each stored key becomes:

```stet
import archives/findingaid { pack, place_run }

fn main() {
  boxes = [pack([7, 3, 1, 100]), pack([7, 3, 1, 200])]
  misplaced = pack([8, 1, 1, 9])
  folder = pack([8, 1, 1, 9, 2])
  stored = [boxes[0], boxes[1], misplaced, folder]

  // Box 9 belongs between those two, and a new box goes after it.
  plan = place_run(pack([7, 3, 1]), boxes, 1, [:existing(misplaced), :new])
  var keys = stored.map(key => plan.new_key(key))
  keys.push(plan.keys[1])

  for key in keys.sorted() { Console.print("{key.place()}") }
}
```

```text
[7, 3, 1, 100]
[7, 3, 1, 133]
[7, 3, 1, 133, 2]
[7, 3, 1, 166]
[7, 3, 1, 200]
```

Existing items may come from any parents, this one too, but keep their level. The position counts all
the present children, including any that are in the run. A run of one new component gets exactly the
keys that an insertion gives. [NOTES.md](NOTES.md) says how new keys and runs are spaced.

## Calls

| Call | What it does |
|-|-|
| `pack(place)` | Returns the key of a place, which is 1 to 5 numbers from the collection's down. |
| `first_keys(parent, count)` | Returns evenly spaced keys for a parent that has no children yet. Up to half of the level's limit, these leave room for an insertion at every position, where packing 1, 2, 3 leaves none. |
| `insert(parent, siblings, at)` | Returns a key for a new child, with a renumbering if it needs one. `siblings` is all the parent's children, in order. |
| `between(parent, left, right)` | Returns a key between two adjacent siblings, or none if there's no room, and then `insert` makes some. Pass `none` for a missing neighbor. |
| `renumbering.start`, `.moves` | Give the position of the first sibling to renumber, and the old and new key of each. |
| `renumbering.range()` | Returns the range of keys to rewrite, which includes those siblings' descendants. |
| `renumbering.new_key(key)` | Returns what a stored key becomes. It may refuse a [stray](#keys-that-are-left-behind). |
| `place_run(parent, children, at, run)` | Returns a plan that puts the run, of `:new` and `:existing(key)` items, after the staying children that are before position `at`. `children` is all the parent's children, in order. |
| `plan.keys` | Gives the key of each item, in the run's order. |
| `plan.moves()` | Returns the old and new key of each component that's moved, and then of each sibling that's renumbered. |
| `plan.ranges()` | Returns the ranges of stored keys to pass to `new_key`, in order and not overlapping. They include the contents of what's moved or renumbered, and where each moved component lands. |
| `plan.new_key(key)` | Returns what a stored key becomes. It may refuse a [stray](#keys-that-are-left-behind). |
| `key.range()` | Returns the `first` and `last` key of a component and all its descendants. `has(key)` tests one. |
| `key.place()`, `.level()`, `.number()`, `.parent()` | Take a key apart. |
| `key.bits`, `Key.from_bits(bits)` | Convert a key to and from a `U128`. |
| `"{key}"`, `Key.read(text)` | Convert it to and from 32 hexadecimal digits, which JSON uses too. They're written in lower case, and read in either case. |
| `key.columns()`, `Key.from_columns(first, second)` | Convert it to and from two signed 64-bit integers. Reading accepts any two, and returns none if they're no key's. |

A collection's parent is `none`. Bad input fails with a `Problem` that says what was wrong. Each level has
these limits:

| Level | Bits, highest first | Numbers |
|-|-|-|
| collection | 24 | 1 to 16,777,215 |
| series | 20 | 1 to 1,048,575 |
| subseries | 20 | 1 to 1,048,575 |
| box | 32 | 1 to 4,294,967,295 |
| folder | 32 | 1 to 4,294,967,295 |

## Keeping keys in a catalog

- **A key isn't an id or a label.** Renumbering changes keys and their numbers, and a removed
  component's key may be issued again. Keep your own id, and the "Box 2" on the shelf, beside it.
- **No level is skipped.** Put boxes that sit directly in a series in an untitled subseries.
- **Store the text, or `key.bits.be_bytes()`.** Both sort as the keys do, byte by byte. Store the key's
  own text, since text in upper case doesn't sort among it. Or store
  [two integer columns](#two-integer-columns).
- **Pass keys that are complete and current.** If `between`'s neighbors aren't adjacent, a list of
  children leaves one out, or the parent given to `first_keys` has children, a new key may be one that's
  in use. A parent's key from before a renumbering isn't refused, and puts the new child in the wrong
  place. An item from another parent isn't checked to exist.
- **Let one writer insert, move or remove at a time,** by a lock or a serializable transaction. An
  insertion holds it from reading the parent's key and the siblings' to saving the new one. The package
  keeps no state, so two writers who pass the same neighbors get the same key. Writers under different
  parents clash too: if one renumbers a box while the other adds a folder to it, the folder ends up in
  another box or in none. The same goes for a run, from reading the keys of its existing items too.
- **A removal needs the same lock,** from reading the component's key to deleting the rows. If another
  writer swaps boxes 2 and 3 after you've read box 2's key, that key's range holds the old box 3 and its
  folders, and you'd delete those.
- **Renumber each stored key in the range exactly once, and then add the new one.** Work out all the
  new keys before you write any. One row's new key may be another's old one, so defer a unique index.
- **Apply a plan in the same way.** Read the rows in all of its ranges before you write any, since a row
  may move into a later range. Then add the keys of the `:new` items alone.

## Keys that are left behind

**Remove a component with all that's in its `range()`.** If you remove a box and leave a folder, that
folder's key is a stray, which is a key that's under none of the components that you give to a call.
What happens to a stray depends on where it is:

- In the range that's renumbered, however far that reaches, `new_key` refuses it with
  `:unlisted_sibling`. That's so for an insertion's renumbering, and for a plan's.
- Where a moved component lands, `plan.new_key` refuses it in the same way. So a moved component gains
  nothing, and no two stored keys get the same key.
- Anywhere else it's left alone, as it is when an insertion fits. **So a new component can gain a stray,
  with no refusal.** A new box that gets the removed one's number gets its folder too.

## Two integer columns

`key.columns()` gives two signed 64-bit integers. They're worked out like this, which won't change.
A level that the key doesn't reach counts as 0.

```text
first  = collection × 2^40 + series × 2^20 + subseries − 2^63
second = box × 2^32 + folder − 2^63
```

So each is 16 digits of the key's text, read as an unsigned hexadecimal number, less 2^63. To fill the
columns with no number wider than they are, read the text as four groups of 8 digits, a, b, c and d:

```text
first  = (a − 2147483648) × 4294967296 + b
second = (c − 2147483648) × 4294967296 + d
```

For example, [7, 2, 1, 10, 5] has the text `00000700002000010000000a00000005`, so its groups are 1792,
2097153, 10 and 5. Its first number is -9223364340271284223, and its second is -9223371993905102843.

- **Index and sort by the first column and then the second.** That's finding-aid order.
- **Compare the two as a pair.** A key is in a range just if its `(first, second)` is from
  `range.first.columns()` to `range.last.columns()`, including both.
- **If a tool holds numbers as floats, use the text.** Floats round the columns, which then nearly
  always read as another key, and that can't be detected. Of 111,110 first keys, ten to a parent, 110
  came back right and none was refused. Subseries [7, 2, 1] reads as series [7, 2], so removing that
  key's range takes the whole series.
- **Keep all 64 bits.** The second number of anything above a box is -9223372036854775808, the least
  there is.

## What it costs

The times and the memory here were measured by hand, and no proof or test checks them.

### Siblings that are renumbered

A catalog has to rewrite each sibling that's renumbered, and all that's inside it. A renumbering spreads
out more siblings than it has to, so that the next one is further off. Where siblings start evenly
spaced, with a free number between each two, it moves at most 50 for each component placed at that spot
so far. That limit is a promise, and the other figures are what the package does today.

In a parent that starts empty, 2,000 siblings fit on each side of the first child with no renumbering.
In such a parent, 10,000 insertions at one spot averaged about 7 moves each for boxes, 8 for collections
and 12 for series.

It costs more where siblings start close together, well before a parent is half full, and the average
keeps growing with the insertions. These are the average moves for insertions at the middle:

| The parent starts with | Over 500 insertions | Over 5,000 |
|-|-|-|
| 400,000 series with first keys (38% full) | 35 | 87 |
| 600,000 series with first keys (57% full) | 56 | 139 |

Among 100,000 evenly spaced series, a run of 50 new ones renumbered 8 of them, and a run of 5,000
renumbered 1,024.

### Time

`between` takes constant time, `insert` takes time in proportion to the siblings, and `place_run` roughly
in proportion to the children plus the run. Sorting 1.1 million keys took about 0.1 s. Planning a
shuffled run of a million existing components took about 1 s, and so did finding their new keys. For all
16,777,215 collections, those took 33 s and 23 s, and listing the plan's ranges took under 2 s.

### Memory

The levels' limits are on numbers, and don't say how many keys fit in memory. **A call that runs out of
memory stops your program, and gives no `Problem`,** so limit a count from outside to what you have
memory for.

`first_keys` accepts any count up to the level's limit, and builds its whole list, at about 24 bytes for
each key. So 100 million keys took 2.4 GB, and all 4,294,967,295 boxes would take about 100 GB. `insert`
needs memory at most in proportion to the siblings, `place_run` to the children plus the run, and
`between` works on just two. Planning and applying that run of all the collections took 2.1 GB, and
listing its ranges took under 1 GB more.

## What's proved

The compiler proves these for every input. [proved.stet](proved.stet) begins with a map from each one to
its law, under the same headings.

### Order and nesting

- Comparing two keys gives the same answer as comparing their places, or their bits as numbers. Each
  place within the limits has a key of its own, which gives that place back. The limits and the layout
  are those in the table of levels.
- A component's range holds its own key and its descendants', and no others. It lies inside its
  parent's range, and doesn't overlap a sibling's.

### New keys

- A key from `between` or `insert` is a child of the given parent, and lies strictly between its
  neighbors once any renumbering is applied. Its whole range is inside the parent's, and clear of
  theirs. If there's room, it goes halfway between them, or at either end as NOTES.md says.
- `first_keys` gives distinct children, in order, with gaps that differ by at most one. Up to half of
  the level's limit, there's room before, between and after all of them.
- `between` finds a key whenever there is one, and `insert` renumbers only when there isn't. Given a
  parent's children in order and a position among them, `insert` fails only if the parent is a folder
  or has used every number.

### Renumbering

- A renumbering gives a key to each of the given siblings and all that's inside them. It keeps keys in
  the same order and under the same parents, with the new component at its position and nothing in
  it. It changes no key outside its range, which holds only the parent's descendants.

### Plans

- Given a parent's children in order and a position among them, `place_run` fails just if the parent
  is a folder, the children afterwards wouldn't fit the level's limit, or an item is of the wrong level,
  is given twice or is a child that wasn't given.
- After a plan is applied, sorting by key gives the old finding aid with just the run put where it was
  asked for. No two components share a key, and a new one starts with nothing in it. Only the run's
  items change parent, and what's inside one keeps its own numbers below it. Outside the parent, only
  those items and their contents change keys.
- A plan never gives two stored keys the same key, whatever was left behind. It refuses a stray, or
  leaves it alone, just as [given above](#keys-that-are-left-behind), and a moved component gains none.
- A plan's ranges are in order, don't overlap, and hold every key that it changes or refuses.
  `plan.moves()` lists only the run's items and the given children, with the keys that `new_key` gives
  them. Within the ranges, `new_key` accepts those components and their contents, and refuses any other
  key.

### Storage

- A key's bits and its text read back as that key, and nothing else does. The text may be read in
  upper or lower case. A key's text, as it's written, and its bytes sort as it does.
- A key's two columns are worked out from its place as given above. They read back as that key, and no
  other two numbers do. They sort as it does, and comparing them as a pair finds just the keys that are
  in a range.

### Every call

- A refusal's `Problem` is true of the call, and names the key, level or number that's at fault. Of
  several siblings or items at fault, `insert` and `place_run` name the first.
- No call loops forever, and none panics on any arguments, unless it runs out of memory.

## Where the proofs stop

- The proofs only know the keys that you pass. Passing the right ones, applying a renumbering or a plan
  once to each stored key, and keeping two writers apart are [up to you](#keeping-keys-in-a-catalog).
- Two promises hold only if the parent has no [strays](#keys-that-are-left-behind) in it. One is that a
  plan gives the old finding aid with just the run put in, and the other is that a new component starts
  empty.
- The proofs don't cover running out of [memory](#memory).
- They assume the claims of Stet's own library, such as those of `U128` and of hexadecimal.

## What's only tested

- Tests check which siblings a renumbering moves, how few they are, and that it spreads them evenly
  between the two that stay. That includes the limit of 50. The proofs would let it move them all.
- They check how a run is spaced, that it renumbers only if too few numbers are free, and that it changes
  no key if it's empty or already in place. They also check that a run of one new component matches an
  insertion.
- They check that 2,000 siblings fit on each side of a first child with no renumbering.
- They check the sums that give a key's two columns from its text, what floats do to the columns, and
  that JSON holds a key as its text.
- They check the wording of each `Problem`, and which is named if a call has faults of different kinds.
- They compare long sequences of insertions and removals, and of plans, with a plain outline.

## Working on the package

Run `stet prove` for the proofs, and `stet test --scripts` for the tests. tests/ has a file for each
feature, and [tests/move_limits.stet](tests/move_limits.stet) has every limit on moves.
test/full_size.stet tries large finding aids. slow/close_first_keys.stet is too slow to run with the
rest, so build it with `stet build` and run it by hand.
