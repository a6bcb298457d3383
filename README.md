# seqpool
Packs many short constant sequences into one array, by letting them contain and overlap one another.
It's for string tables, lookup tables and other generated data where space is tight. You get the
array, and an offset and a length for each sequence.

Add it to your project with `stet add PATH/TO/THIS/FOLDER local/seqpool`, and then:

```stet
import local/seqpool { Pool, Sequence }

fn main() {
  var pool = Pool<u8>.new(padding: '.')
  words = ["restart", "start", "target"]
  locations = pool.add(words.map(word => Sequence { items: word.bytes }))
  Console.print(pool.items.utf8_lossy())  // restartarget
  Console.print("{locations[2]}")  // Location { offset: 6, length: 6 }

  // A later addition reuses what's there, and moves nothing.
  _ = pool.add([
    Sequence { items: "get".bytes, terminator: '$' },
    Sequence { items: "E01".bytes, alignment: 4 },
  ])

  Console.print(pool.items.utf8_lossy())  // restartarget$...E01
}
```

demo/main.stet is a longer program, which draws where each word goes.

| Call | What it does |
|-|-|
| `Pool<T>.new(items, padding, max_size)` | Makes a pool. All three are optional: an array packed earlier to add to, the item that fills gaps, and the most items that the array may have. |
| `pool.add(sequences)` | Packs a batch, and returns a `Location { offset, length }` for each sequence, in order. |
| `pool.items` | The array. |
| `pool.get(location)` | The items at a location, or none if it reaches past the array. |
| `pool.holds(sequence, location)` | Whether the location has that sequence, aligned and terminated as it asks. |

A `Sequence` has `items`, and may have:
- an `alignment`, which its offset will be a multiple of. It counts items, and can be any number
  from 1 up. Gaps take real memory, so set `max_size` if alignments come from outside.
- a `terminator`, which is stored after the items and isn't counted in the location's length.

`add` fails with `EarlyTerminator` if a sequence has its own terminator among its items, and
otherwise with `TooLarge` if the array would pass `max_size`.

An item can be of any type that can be a Map's key: numbers, texts, tuples, or your own records and
variants. For floats, pack `x.bits()`, and map the array back with `F64.from_bits`.

## How much room it takes
The *plain layout* of an addition puts its sequences one after another, after the existing array:
largest alignment first, in listed order where alignments are equal, each with its terminator, at
the next multiple of its alignment. An empty sequence with no terminator takes no room.

**No addition leaves the array longer than its plain layout would, and none is refused as too large
when its plain layout fits.**

## How it packs
It drops the sequences that are found in the array or inside others, joins the rest by their longest
overlaps, and puts loosely aligned ones in the gaps before strict ones. Sharing with an aligned
sequence can cost more padding than it saves. So a batch that asks for alignment is packed in three
ways, from sharing all that it can to sharing only what can't cost room, and the shortest array is
kept. Each way is greedy, so that isn't always the shortest possible. The code is in packing/, and
planner.stet there is the overview.

Add sequences together where you can. They pack better, and each `add` reads the whole array once.
Time is otherwise usually close to linear in the input: 200,000 sequences with 4 million items took
about a second and 250 MB. The same input took 3 seconds with every power of two up to 4096, and 6
with every alignment from 1 to 256. Two things are slower, and `max_size` limits neither:
- An aligned sequence costs time at each place where it's found but isn't aligned. 255 runs of
  zeros, aligned to 256, took 6 seconds to add to 4 million items that were zero everywhere but at
  the multiples of 256.
- Time can grow with the square of the number of different alignments in a batch. 40,000 of them
  took up to 16 seconds.

## What's proved
These hold for every array, batch and alignment, and **for every type of item** that a pool accepts.
They're the claims in seqpool.stet and proved.stet.
- `add` always ends, and never panics. It refuses an addition only with one of its two failures.
- Each sequence reads back exactly from its location, with its alignment and its terminator.
- Adding never changes or removes an item that's in the array, so whatever is added later, a
  sequence stays readable at its location.
- An addition that's refused changes nothing, and one that's accepted leaves the array within
  `max_size`.
- No addition leaves the array longer than its plain layout would, and none is refused as too large
  when that fits. Without alignment, that's the sequences and their terminators together.
- A sequence takes no room of its own if it's contained, with any terminator: in the array, at its
  alignment, or in another of its batch, if it's unaligned. Its location lies within the array as it
  was, or within a sequence that isn't contained. And the limit above still holds when all such
  sequences are left out of the plain layout. Of several equal, unaligned sequences, the first one
  counts.
- A batch that has been accepted is accepted again, and leaves the array as it is.
- `EarlyTerminator` is reported exactly when a sequence has its own terminator among its items. It
  names the first such sequence, and the first such position in it.
- `get` and `holds` answer as the table says.

**Where the proofs stop.** They don't cover running out of memory, or how long a call takes. They
take Stet's standard library, such as its sorts and Maps, to work as it says.

**Item types.** `stet prove` checks the claims for the types that this project uses.
slow/any_item_type, which is run by hand, has them proved for a type about which nothing is known
except that it's a key. So there's nothing more to prove for yours. If a claim of your own
relies on these, `stet prove` in your project proves them again for your type.

**Checked on every call as well:** that each new sequence reads back. That check is proved to pass.

**Only tested:**
- How much shorter than the plain layout the array is: that sequences overlap at all, that the
  longest overlaps go first, that aligned sequences of one batch share, and that gaps are used.
  tests/ compares the array with slow, plain versions.
- That a batch packs to the very same array with a contained, unaligned sequence as without it. That
  takes a `padding`, since otherwise gaps have the batch's first item, whichever sequence that's in.
- That `max_size` never changes how a batch is packed, and that an addition is accepted if its
  packed array fits though its plain layout doesn't.
- What gaps are filled with, that there's none at the end, and that an empty sequence with no
  terminator is at offset 0.
- Speed, on the large inputs in test/large.stet.

To change the code, start from the claims of `plan` in packing/planner.stet. Each stage has claims
of its own, and its lemmas are in packing/lemmas/. Nothing that's `spec`, `proof` or `ProofOnly` is
compiled, and `stet doc FILE --code` prints a file without its proofs.
