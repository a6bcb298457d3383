# seqpool
This package packs many short constant sequences into one array, by letting them contain and overlap
one another. Use it for string tables, lookup tables and other generated data where space is tight.
You give it the sequences, and get back the array, and an offset and a length for each of them.

It's proved that every sequence reads back exactly, that nothing moves once it's stored, and that
packing never takes more room than a plain layout, with one sequence after another. How much room
the overlaps save is only tested. "What's proved" has the details.

## Packing some sequences
In your project, or a new one from `stet new DIR tool empty`, add the package with
`stet add PATH/TO/THIS/FOLDER local/seqpool`. Then save this program as src/main.stet, and start it
with `stet run`. The comments show what it prints.

```stet
import local/seqpool { Pool, Sequence }

fn main() {
  var pool = Pool<u8>.new(padding: '.')
  words = ["restart", "start", "target"]
  locations = pool.add(words.map(word => Sequence { items: word.bytes }))
  Console.print(pool.items.utf8_lossy())  // restartarget
  Console.print("{locations[2]}")  // Location { offset: 6, length: 6 }

  // A later addition reuses what's there, and moves nothing.
  _ = pool.add([
    Sequence { items: "get".bytes, terminator: '$' },
    Sequence { items: "E01".bytes, alignment: 4 },
  ])

  Console.print(pool.items.utf8_lossy())  // restartarget$...E01
}
```

demo/main.stet is a longer program, which draws where each word goes.

| Call | What it does |
|-|-|
| `Pool<T>.new(items, padding, max_size)` | Makes a pool. All three are optional: a *saved array* that was packed earlier, the item that fills gaps, and the most items that the array may have. |
| `pool.add(sequences)` | Packs a *batch* of sequences, and returns a `Location { offset, length }` for each, in order. |
| `pool.merge(other)` | Stores another pool's array, and returns the shift to add to its offsets. See "Merging pools". |
| `pool.items` | Gives the array. |
| `pool.get(location)` | Returns the items at a location, or none if it reaches past the array. |
| `pool.holds(sequence, location)` | Says whether the location has that sequence, aligned and terminated as it asks. Its holes are ignored. |

An item can be of any type that can be a Map's key: numbers, texts, tuples, or your own records and
variants. For floats, pack `x.bits()`, and map the array back with `F64.from_bits`.

Besides its `items`, a `Sequence` may have three options:
- Its offset will be a multiple of its `alignment`. That counts items, and can be any number from 1
  up. A sequence is *unaligned* if it's 1, which is the default.
- A `terminator` is stored after the items, and isn't counted in the location's length. If your
  sequences already end in theirs, ask for none.
- Its `holes` are the positions among its items where it doesn't matter what's stored. They count
  from 0, in any order, and may repeat. It *cares about* all its other items, and any terminator.
  See "Sparse tables".

If `add` fails, it changes nothing, and reports the first of these that applies:
- `EarlyTerminator` means that a sequence has its own terminator among its items.
- `BadHole` means that a hole is outside its sequence's items, or is in a sequence that has a
  terminator.
- `TooLarge` means that the packed array would pass `max_size`. That limit only decides whether a
  batch is accepted, and never how it's packed.

## What every user should know
- **Add sequences together where you can,** since they usually pack better, and each call reads the
  whole array. "When adding together is worse" has the exceptions.
- **The array only grows at its end.** A later sequence may be found anywhere in it, even in a gap
  or a hole, but never overwrites anything.
- **Alignment leaves gaps,** though never at the end of the array. They're filled with `padding`, or
  if the pool has none, with the batch's first item, even if that was given for a hole.
- **Gaps take real memory,** and running out of it ends the program. So set `max_size` if alignments
  come from outside.

## Sparse tables
The rows of a sparse table are mostly holes, and sequences of one batch may lie in one another's
holes. So what you read at a hole may be another row's entry. To tell your own from another's, tag
each entry with its row, and give the holes a tag that no row has:

```stet
import local/seqpool { Pool, Sequence }

data Entry { row: Int, value: Int }

fn look_up(array: [Entry], offsets: [Int], row: Int, column: Int) -> Int? {
  found = array[offsets[row] + column]
  if found.row == row { found.value } else { none }
}

fn main() {
  vacant = Entry { row: -1, value: 0 }
  rows: List<List<Entry>> = [
    [Entry { row: 0, value: 10 }, vacant, Entry { row: 0, value: 12 }, vacant],
    [vacant, vacant, Entry { row: 1, value: 22 }, vacant],
    [Entry { row: 2, value: 30 }, vacant, vacant, Entry { row: 2, value: 33 }],
  ]

  holes: List<List<Int>> = [[1, 3], [0, 1, 3], [1, 2]]
  var pool = Pool<Entry>.new()
  locations = pool.add(List.filled_by(3, row => Sequence { items: rows[row], holes: holes[row] }))
  offsets: List<Int> = locations.map(location => location.offset)
  Console.print("{pool.items.map(entry => entry.value)}")  // [10, 30, 12, 22, 33]

  Console.print("{look_up(pool.items, offsets, 0, 2) else -1}")  // 12
  Console.print("{look_up(pool.items, offsets, 0, 1) else -1}")  // -1, since that 30 is row 2's
}
```

- A location's length counts its holes, and all of it is within the array, so any column can be
  read. Alignment applies to position 0, whether or not that's a hole.
- A sequence still gives an item at each hole. A new place that only holes cover holds one of those.
- Once a call is done, what its holes hold is part of the array, and can't be filled later. So add a
  table's rows together.
- **Tags only protect rows of one batch.** With no `padding`, a gap has the batch's first item,
  which may have a row's tag. If a later call lists that row again, it may be found in the gap, with
  its own tag in its holes. To prevent that, set `padding: vacant`.
- **Give each row only one alignment,** or a look-up can go wrong, as "Copies" explains.

## Merging pools
If each module packs its own pool, merge them to get one array. `merge` returns a *shift*. Add that
to the offset of any location from the other pool, and keep its length.

```stet
import local/seqpool { Location, Pool, Sequence }

fn main() {
  var program = Pool<u8>.new(), menu = Pool<u8>.new()
  _ = program.add([Sequence { items: "restart".bytes }])
  locations = menu.add(["target", "get"].map(word => Sequence { items: word.bytes }))

  shift = program.merge(menu)
  Console.print(program.items.utf8_lossy())  // restartarget

  moved = locations.map(location => Location { ..location, offset: location.offset + shift })
  Console.print("{moved[1]}")  // Location { offset: 9, length: 3 }
}
```

- The other array goes in whole, as one sequence would, and isn't repacked. If this array already
  has it, nothing is added. Otherwise it may overlap this array's end. All of it counts as ordinary
  items, including what its holes hold and any saved array that it started from.
- The other pool is unchanged, and its sequences become this pool's own. This pool can take more
  additions and merges, and can be merged into a third.
- **Sequences stay aligned.** The shift is a multiple of every alignment that the other pool's
  sequences asked for, so a match or an overlap anywhere else isn't used. With 4 and 6, it's a
  multiple of 12. The merge takes the least such shift, however large a gap that needs. The gap has
  this pool's `padding`, or else the other array's first item.
- **Many alignments that aren't powers of two can need a huge gap,** even between small pools. Set
  `max_size` if the other pool may have such alignments.
- **A merge can misalign a saved array's sequences,** since that array doesn't say how they were
  aligned. To prevent that, first give its pool an empty sequence with each alignment, as in
  `Sequence { items: [], alignment: 4 }`.
- `merge` only fails with `TooLarge`, if this array would pass this pool's `max_size`. It then
  changes nothing.

## How much room it takes
The *plain layout* of a batch puts its sequences one after another, after the existing array. The
largest alignment goes first, and equal ones go in the order listed. Each sequence starts at the
next multiple of its alignment, and is followed by any terminator. Holes count as items. An empty
sequence with no terminator takes no room, and `add` gives it offset 0, whatever its alignment.

**No addition leaves the array longer than its plain layout would, and none is refused as too large
when its plain layout fits.**

A sequence is *contained* if either of these is so, and it then adds nothing to the array:
- The array already has all that it cares about, at a multiple of its alignment, with room for its
  whole length.
- It's unaligned, and can lie wholly within another sequence of its batch, with each item that it
  cares about on an equal one that the other cares about.

### Copies
Two sequences are *copies* if they're equally long, and care about the same items at the same
positions. They may differ in their alignments, and in what they give at their holes. A terminator
counts as a last item here, so `ab` ended by `$` is a copy of `ab$`.

- **Copies with the same alignment** are stored once, however often a batch lists them, and have the
  same offset. The first one listed is the one that counts. So of copies that are all unaligned, all
  but the first are contained.
- **A *repeat*** is a copy of an earlier sequence, with an alignment that equals or divides that
  one's. In a batch with holes, it leaves the array exactly as it would be without it.
- **A *looser copy*** has a smaller alignment that divides another copy's. If it's listed before
  that stricter one, it isn't a repeat. In a batch with holes it still costs no room, though it may
  have an offset of its own.
- **Copies with different alignments may be stored apart,** above all where neither alignment
  divides the other, as with 2 and 3. Sharing could take more padding than it saves. In a sparse
  table, one copy's entries may then lie in the other's holes, with the same tag.

**With the contained sequences and the repeats set aside, the rest of a batch never take more room
than they would with no holes marked.**

### How it packs
It drops the sequences that are found in the array or inside others, joins the rest by their longest
overlaps, and puts loosely aligned ones in the gaps before strict ones. Sharing with an aligned
sequence can cost more padding than it saves. So a batch that asks for alignment is packed with
three strategies, from sharing all that it can to sharing only what can't cost room, and the
shortest array is kept. Each strategy is greedy, so that isn't always the shortest possible.

A batch with holes has its contained sequences and its repeats set aside first. The rest are packed
as above, with no holes marked, and also by sliding each along the array until it fits. If only some
have holes, they're also packed as two calls would pack them, with the others first, unless the
batch is large and that could save little. Again, the shortest array is kept.

### When adding together is worse
Where the sequences with holes share no item with the rest, one call takes about what two do with
the rest added first, and in tests at most a 32nd more. But one call can still be worse than two, by
more than luck:
- The sequences with holes are never split up. So words that have a hole each, and overlap one
  another, can take much more room when a sparse table is added with them. Add such words first.
- One strategy is chosen for a whole batch, though two groups of aligned sequences may suit
  different ones. So where some sharing would cost room, other sharing that would save a little may
  be left out with it.
- A later call drops a sequence that it finds where two earlier ones meet, or in padding. One call
  may store it.

## Time and memory
Each `add` reads the whole array once. Time is otherwise usually close to linear in the input:
200,000 sequences with 4 million items took about a second and 250 MB. The same input took 3 seconds
with every power of two up to 4096, and 6 with every alignment from 1 to 256. 10,000 rows of 128
items, with 29,777 entries among their holes, took 30,097 items and half a second. One hole in a
short sequence makes a large batch take three to five times as long, or up to ten if the others are
mostly runs of its items. Each merge reads both arrays, and two of a million numbers each took about
a tenth of a second.

Three things are slower, and `max_size` limits none of them:
- An aligned sequence costs time at each place where it's found but isn't aligned. 255 runs of
  zeros, aligned to 256, took 6 seconds to add to 4 million items that were zero everywhere but at
  the multiples of 256.
- Time can grow with the square of the number of different alignments in a batch. 40,000 of them
  took up to 16 seconds.
- A sequence with holes is tried wherever its rarest item occurs, and then along the array. So time
  can grow with the square of the input, if there are few different items or long repeats. 200,000
  short words of random bytes, a fifth of them holes, took 18 seconds.

**With holes, gaps take memory even if the addition is refused.** It tries arrays out, and each can
be as long as the plain layout or `max_size`, whichever is less. Allow 24 bytes and two items for
each place in that. So three rows of two numbers, aligned to 2^28, took 2 GB to be refused under a
`max_size` of 2^29. With no holes, only the gaps that are stored take memory. Besides that, allow an
addition with holes 150 bytes for each item of the batch and of the existing array, and 700 for each
sequence.

## What's proved
These hold for every array, batch and alignment, and **for every type of item** that a pool accepts.
They're the claims in seqpool.stet and proved.stet. So there's nothing more to prove for your own
type, though if a claim of yours relies on these, `stet prove` in your project proves them again.

Adding and merging:
- `add` and `merge` always end, and never panic. They fail only in the ways listed above.
- Neither changes or removes an item that's in the array. A merge can only read the other pool.
- A call that's refused changes nothing. One that's accepted leaves the array within `max_size`.

Reading back:
- Each sequence that's added reads back exactly from its location, everywhere but at its holes, with
  its alignment and its terminator. The whole location is within the array.
- Copies in one batch that have the same alignment have the same offset.
- A sequence still reads back after any further additions and merges. Once its pool is merged into
  another, it does there too, at its shifted location.
- `get` and `holds` answer as the table says.

Room:
- No addition leaves the array longer than its plain layout would, and none is refused as too large
  when that fits. Without alignment, that's the sequences and their terminators together.
- A contained sequence takes no room of its own, and the limit above holds with it left out. In a
  batch with holes, the same goes for a repeat.
- A batch with holes never leaves the array longer than it would with its contained sequences and
  its repeats left out and no holes marked. It isn't refused as too large if that would be accepted.
- A batch that has been accepted is accepted again, and leaves the array as it is.
- A merge takes no more room than putting the other array after this one, at the first shift that
  keeps it aligned, and isn't refused when that fits.
- A merge adds nothing if this array already has the other at a shift that keeps it aligned. It's
  then refused only if this array was over `max_size` to begin with.

Bad input:
- `EarlyTerminator` is reported exactly when a sequence has its own terminator among its items. It
  names the first such sequence, and the first such position in it.
- `BadHole` is reported exactly when there's a bad hole and no early terminator. It names the first
  such sequence, and its first bad hole as listed.

Every call also checks that each new sequence or merged array reads back. That check is proved to
pass.

### Where the proofs stop
- A pool doesn't know the sequences in a saved array that it started from. A merge keeps their
  items, but can misalign them. "Merging pools" says how to prevent that.
- The proofs don't cover how long a call takes, or running out of memory, which ends the program.
  With no `max_size`, the gap for an alignment can be enough to do that, even in a small merge.
- They take Stet's standard library, such as its sorts and Maps, to work as it says.
- The routine checks prove the claims only for the item types that this project uses. The proof for
  every type is run by hand, as "Changing the package" says.

## What's only tested
- The array is usually shorter than the plain layout: sequences overlap, the longest overlaps go
  first, aligned sequences of one batch share, and gaps are used. The tests compare the array with
  those of slow, plain versions.
- One call takes about what two do, where the sequences with holes share no item with the rest.
- Holes save room beyond what's contained, and a place that only holes cover has an item that was
  given for it.
- A merge takes the least shift that it can, and so overlaps this array's end. The shift is 0 for an
  empty pool.
- A batch packs to the very same array with a contained, unaligned sequence as without it. That
  takes a `padding`, since otherwise gaps have the batch's first item, whichever sequence that's in.
  If that sequence has the batch's only holes, and there's a looser copy, the array may be shorter.
- A repeat leaves the very same array, a looser copy that's listed first costs no room, and a
  look-up never finds a row's tag at one of its holes.
- `max_size` never changes how a batch is packed, and an addition is accepted if its packed array
  fits though its plain layout doesn't.
- Gaps are filled as described, there's none at the end, and an empty sequence with no terminator is
  added at offset 0.
- It's quick on the large inputs in test/large.stet, test/large_holes.stet and
  test/large_merges.stet.

## Changing the package
The routine checks are `stet prove --thorough`, and then `stet test --thorough --scripts`.

**Also run `slow/any_item_type` from the project's top,** before you land a change to a .stet file
that's beside this one or in lemmas/ or packing/, and after you move to another version of Stet. It
proves the claims for a type about which nothing is known except that it's a key, and nothing else
does. It takes between one and two minutes, which is too long for the routine checks.

| File | What it has |
|-|-|
| seqpool.stet | The public calls and their claims, whose terms are in definitions.stet |
| proved.stet | The claims that are about several calls |
| storing.stet | The steps of `add`, and the place to start reading |
| numbering.stet | How items become the symbols that packing/ works on |
| rest.stet, holes.stet | What a batch with holes sets aside, and the ways that the rest are planned |
| packing/ | The searches, of which planner.stet is the overview |
| lemmas/, packing/lemmas/ | The proofs of each stage's claims |
| seqpool.tests, tests/ | The tests, which share tests/helpers.tests and tests/requests.stet |
| NOTES.md | The rules that must always hold, and the finer points of ties and offsets |

Nothing that's `spec`, `proof` or `ProofOnly` is compiled, and `stet doc FILE --code` prints a file
without its proofs.
