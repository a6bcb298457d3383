# seqpool
Packs many short constant sequences into one array, by letting them contain and overlap one another.
It's for string tables, lookup tables and other generated data where space is tight. You get the
array, and an offset and a length for each sequence.

Add it to your project with `stet add PATH/TO/THIS/FOLDER local/seqpool`, and then:

```stet
import local/seqpool { Pool, Sequence }

fn main() {
  var pool = Pool<u8>.new(padding: '.')
  words = ["restart", "start", "target"]
  locations = pool.add(words.map(word => Sequence { items: word.bytes }))
  Console.print(pool.items.utf8_lossy())  // restartarget
  Console.print("{locations[2]}")  // Location { offset: 6, length: 6 }

  // A later addition reuses what's there, and moves nothing.
  _ = pool.add([
    Sequence { items: "get".bytes, terminator: '$' },
    Sequence { items: "E01".bytes, alignment: 4 },
  ])

  Console.print(pool.items.utf8_lossy())  // restartarget$...E01
}
```

demo/main.stet is a longer program, which draws where each word goes.

| Call | What it does |
|-|-|
| `Pool<T>.new(items, padding, max_size)` | Makes a pool. All three are optional: an array packed earlier to add to, the item that fills gaps, and the most items that the array may have. |
| `pool.add(sequences)` | Packs a batch, and returns a `Location { offset, length }` for each sequence, in order. |
| `pool.merge(other)` | Stores another pool's array, and returns the shift to add to its offsets. See "Merging pools". |
| `pool.items` | The array. |
| `pool.get(location)` | The items at a location, or none if it reaches past the array. |
| `pool.holds(sequence, location)` | Whether the location has that sequence, aligned and terminated as it asks. Its holes are ignored. |

A `Sequence` has `items`, and may have:
- an `alignment`, which its offset will be a multiple of. It counts items, and can be any number
  from 1 up. Gaps take real memory, so set `max_size` if alignments come from outside.
- a `terminator`, which is stored after the items and isn't counted in the location's length.
- `holes`, the positions among its items where it doesn't matter what's stored. They count from 0,
  in any order, and may repeat. See "Sparse tables".

`add` fails with the first of these that applies:
- `EarlyTerminator`, if a sequence has its own terminator among its items.
- `BadHole`, if a hole is outside its sequence's items, or is in a sequence that has a terminator.
- `TooLarge`, if the array would pass `max_size`.

An item can be of any type that can be a Map's key: numbers, texts, tuples, or your own records and
variants. For floats, pack `x.bits()`, and map the array back with `F64.from_bits`.

## Sparse tables
Sequences of one addition may lie in one another's holes. So what you read at a hole may be another
row's entry. To tell your own from another's, tag each entry with its row, and give the holes a tag
that no row has:

```stet
import local/seqpool { Pool, Sequence }

data Entry { row: Int, value: Int }

fn look_up(array: [Entry], offsets: [Int], row: Int, column: Int) -> Int? {
  found = array[offsets[row] + column]
  if found.row == row { found.value } else { none }
}

fn main() {
  vacant = Entry { row: -1, value: 0 }
  rows: List<List<Entry>> = [
    [Entry { row: 0, value: 10 }, vacant, Entry { row: 0, value: 12 }, vacant],
    [vacant, vacant, Entry { row: 1, value: 22 }, vacant],
    [Entry { row: 2, value: 30 }, vacant, vacant, Entry { row: 2, value: 33 }],
  ]

  holes: List<List<Int>> = [[1, 3], [0, 1, 3], [1, 2]]
  var pool = Pool<Entry>.new()
  locations = pool.add(List.filled_by(3, row => Sequence { items: rows[row], holes: holes[row] }))
  offsets: List<Int> = locations.map(location => location.offset)
  Console.print("{pool.items.map(entry => entry.value)}")  // [10, 30, 12, 22, 33]

  Console.print("{look_up(pool.items, offsets, 0, 2) else -1}")  // 12
  Console.print("{look_up(pool.items, offsets, 0, 1) else -1}")  // -1, since that 30 is row 2's
}
```

- A location's length counts its holes, and all of it is within the array, so any column can be
  read. Alignment applies to position 0, hole or not.
- A sequence still gives an item at each hole. A new place that only holes cover holds one of those.
- Once an addition is done, what its holes hold is part of the array. A later sequence may be found
  there, but never overwrites it. So add a table's rows together.
- A row may be listed any number of times at one alignment, and is stored once. At two alignments it
  may be stored twice, and one copy's entries may then lie in the other's holes.
- With no `padding`, a gap is filled with the batch's first item, which may have a row's tag. If
  that row is listed again in a later call, it may be found in the gap, with its own tag in its
  holes. To prevent that, set `padding: vacant`.

## Merging pools
If each module packs its own pool, merge them to get one array. `merge` returns a *shift*. Add that
to the offset of any location from the other pool, and keep its length.

```stet
import local/seqpool { Location, Pool, Sequence }

fn main() {
  var program = Pool<u8>.new(), menu = Pool<u8>.new()
  _ = program.add([Sequence { items: "restart".bytes }])
  locations = menu.add(["target", "get"].map(word => Sequence { items: word.bytes }))

  shift = program.merge(menu)
  Console.print(program.items.utf8_lossy())  // restartarget

  moved = locations.map(location => Location { ..location, offset: location.offset + shift })
  Console.print("{moved[1]}")  // Location { offset: 9, length: 3 }
}
```

- The other array goes in whole, as one sequence would, and isn't repacked. If this array already
  has it, nothing is added. Otherwise it may overlap this array's end. All of it counts as ordinary
  items, including what its holes hold and any saved array that it started from.
- The other pool is unchanged, and its sequences become this pool's own. This pool can take more
  additions and merges, and can be merged into a third.
- **Sequences stay aligned.** The shift is a multiple of every alignment that the other pool's
  sequences asked for, so a copy or an overlap anywhere else isn't used. With 4 and 6, it's a
  multiple of 12. Many alignments that aren't powers of two can need a huge gap, which takes real
  memory, so set `max_size` if there may be such.
- A saved array doesn't say how its sequences were aligned. To keep them so in a merge, first give
  its pool an empty sequence with each alignment, as in `Sequence { items: [], alignment: 4 }`.
- `merge` only fails with `TooLarge`, if this array would pass this pool's `max_size`.

Each merge reads both arrays. Two of a million numbers each took about a tenth of a second.

## How much room it takes
The *plain layout* of an addition puts its sequences one after another, after the existing array:
largest alignment first, in listed order where alignments are equal, each with its terminator, at
the next multiple of its alignment. Holes count as items, and an empty sequence with no terminator
takes no room.

**No addition leaves the array longer than its plain layout would, and none is refused as too large
when its plain layout fits.**

A sequence is *contained* in another if it can lie wholly within it, with each item that it cares
about on an equal item that the other cares about. An unaligned one that's contained in another of
its batch adds nothing, and nor does one that the array already matches at its alignment.

In a batch with holes, a *repeat* has the same length, holes and terminator as an earlier sequence,
the same items outside its holes, and an alignment that equals or divides the earlier one's. It
leaves the array exactly as it would be without it. If the stricter copy is listed later, the looser
one takes no room of its own. **With the contained sequences and the repeats set aside, the rest
never take more room than they would with no holes marked.**

## How it packs
It drops the sequences that are found in the array or inside others, joins the rest by their longest
overlaps, and puts loosely aligned ones in the gaps before strict ones. Sharing with an aligned
sequence can cost more padding than it saves. So a batch that asks for alignment is packed in three
ways, from sharing all that it can to sharing only what can't cost room, and the shortest array is
kept. Each way is greedy, so that isn't always the shortest possible. The code is in packing/, and
planner.stet there is the overview.

A batch with holes has its contained sequences and its repeats set aside first. The rest are packed
as above, with no holes marked, and also by sliding each along the array until it fits. If only some
have holes, they're also packed as two calls would pack them, with the others first, unless the
batch is large and that could save little. The shortest array is kept. That starts in holes.stet.

Add sequences together where you can, since they usually pack better. Where those with holes share
no item with the rest, one call takes about what two do with the rest added first, and in tests at
most a 32nd more. **Adding together can still be worse,** by more than luck:
- Those with holes are never split up. So words that have a hole each, and overlap one another, can
  take much more room when a sparse table is added with them. Add such words first.
- One way of packing is chosen for all the aligned sequences, though two groups may suit different
  ones.
- A later call drops a sequence that it finds where two earlier ones meet, or in padding. One call
  may store it.

## Time and memory
Each `add` reads the whole array once. Time is otherwise usually close to linear in the input:
200,000 sequences with 4 million items took about a second and 250 MB. The same input took 3 seconds
with every power of two up to 4096, and 6 with every alignment from 1 to 256. 10,000 rows of 128
items, with 29,777 entries among their holes, took 30,097 items and half a second. One hole in a
short sequence makes a large batch take three to five times as long, or up to ten if the others are
mostly runs of its items. Three things are slower, and `max_size` limits none of them:
- An aligned sequence costs time at each place where it's found but isn't aligned. 255 runs of
  zeros, aligned to 256, took 6 seconds to add to 4 million items that were zero everywhere but at
  the multiples of 256.
- Time can grow with the square of the number of different alignments in a batch. 40,000 of them
  took up to 16 seconds.
- A sequence with holes is tried wherever its rarest item occurs, and then along the array. So time
  can grow with the square of the input, if there are few different items or long repeats. 200,000
  short words of random bytes, a fifth of them holes, took 18 seconds.

**With holes, gaps take memory even if the addition is refused.** It tries arrays out, and each can
be as long as the plain layout or `max_size`, whichever is less. Allow 24 bytes and two items for
each place in that. So three rows of two numbers, aligned to 2^28, took 2 GB to be refused under a
`max_size` of 2^29. With no holes, only the gaps that are stored take memory. Besides that, allow an
addition with holes 150 bytes for each item of the batch and of the existing array, and 700 for each
sequence.

## What's proved
These hold for every array, batch and alignment, and **for every type of item** that a pool accepts.
They're the claims in seqpool.stet and proved.stet.

Adding and merging:
- `add` and `merge` always end, and never panic. They fail only in the ways listed above.
- Neither changes or removes an item that's in the array. A merge can only read the other pool.
- A call that's refused changes nothing. One that's accepted leaves the array within `max_size`.

Reading back:
- Each sequence that's added reads back exactly from its location, everywhere but at its holes, with
  its alignment and its terminator. The whole location is within the array.
- Sequences of one batch that have the same alignment, and differ at most in what they give at their
  holes, have the same location.
- A sequence still reads back after any further additions and merges. Once its pool is merged into
  another, it does there too, at its shifted location.
- `get` and `holds` answer as the table says.

Room:
- No addition leaves the array longer than its plain layout would, and none is refused as too large
  when that fits. Without alignment, that's the sequences and their terminators together.
- A contained sequence takes no room of its own, and the limit above holds with it left out. Here
  that means one that the array already matches at its alignment, or an unaligned one that's inside
  another of its batch, with its terminator if it has one. Of unaligned copies, the first counts.
  In a batch with holes, it also means a repeat.
- A batch with holes never leaves the array longer than it would with its contained sequences left
  out and no holes marked, and isn't refused as too large if that would be accepted.
- A batch that has been accepted is accepted again, and leaves the array as it is.
- A merge takes no more room than putting the other array after this one, at the first shift that
  keeps it aligned, and isn't refused when that fits.
- A merge adds nothing if this array already has the other at a shift that keeps it aligned. It's
  then refused only if this array was over `max_size` to begin with.

Bad input:
- `EarlyTerminator` is reported exactly when a sequence has its own terminator among its items. It
  names the first such sequence, and the first such position in it.
- `BadHole` is reported exactly when there's a bad hole and no early terminator. It names the first
  such sequence, and its first bad hole as listed.

**Where the proofs stop.**
- A pool doesn't know the sequences in a saved array that it started from. A merge keeps their
  items, but **can misalign them**. "Merging pools" says how to prevent that.
- The proofs don't cover how long a call takes, or running out of memory, which ends the program.
  With no `max_size`, the gap for an alignment can be enough to do that, even in a small merge.
- They take Stet's standard library, such as its sorts and Maps, to work as it says.

**Item types.** `stet prove` checks the claims for the types that this project uses.
slow/any_item_type, which is run by hand, has them proved for a type about which nothing is known
except that it's a key. So there's nothing more to prove for yours. If a claim of your own relies on
these, `stet prove` in your project proves them again for your type.

**Checked on every call as well:** that each new sequence or merged array reads back. That check is
proved to pass.

**Only tested:**
- How much shorter than the plain layout the array is: that sequences overlap at all, that the
  longest overlaps go first, that aligned sequences of one batch share, and that gaps are used.
  tests/ compares the array with slow, plain versions.
- That one call takes about what two do, where the sequences with holes share no item with the rest.
- That holes save room beyond what's contained, and what a place holds if only holes cover it.
- That a merge takes the least shift that it can, and so overlaps this array's end, and that the
  shift is 0 for an empty pool.
- That a batch with no holes packs just as it did before there were holes.
- That a batch packs to the very same array with a contained, unaligned sequence as without it. That
  takes a `padding`, since otherwise gaps have the batch's first item, whichever sequence that's in.
  If it has the batch's only holes, and another has a stricter copy, the array may be shorter.
- That a repeat leaves the very same array, that a looser copy that's listed first costs no room,
  and that a look-up never finds a row's tag at one of its holes.
- That `max_size` never changes how a batch is packed, and that an addition is accepted if its
  packed array fits though its plain layout doesn't.
- What gaps are filled with, that there's none at the end, and that an empty sequence with no
  terminator is added at offset 0.
- Speed, on the large inputs in test/large.stet, test/large_holes.stet and test/large_merges.stet.

To change the code, start from the claims of `plan` in packing/planner.stet, or for holes, from
those in holes.stet. Each stage has claims of its own, and its lemmas are in packing/lemmas/.
Nothing that's `spec`, `proof` or `ProofOnly` is compiled, and `stet doc FILE --code` prints a file
without its proofs.
