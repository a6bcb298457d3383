# Reviews

## 2027-01-09, at 267ae13
One bug, which is about time. I saw no wrong array, location or shift.

### Bug: one hole in one short sequence makes a batch of long ones take minutes
Add these to an empty `Pool<u8>` in one call, none of them aligned or terminated, with one more
sequence last: the 11 bytes `qwerty_uiop`, with `holes: [6]`.

| The sequences, which have no holes | With `holes: []` | With `holes: [6]` |
|-|-|-|
| 40 bitmaps of 65,536 bytes, each blank but for one line (2.6 MB) | 0.13 s | **96 s** |
| 6,000 blobs of random bytes, one of each length from 1 to 6,000 (18 MB) | 2.7 s | **164 s** |

```stet
bitmaps = List.filled_by(40, i => {
  List.filled_by(65536, at => u8(if at / 64 == 1000 - 3 * i { i + 1 } else { 0 }))
})

var rng = random.new(1)
blobs = List.filled_by(6000, i => List.filled_by(i + 1, _ => u8(rng.below(256))))
```

- **The right answer** takes seconds at most. README.md says that one hole makes a large batch take
  "three or four times as long". The slow case that it lists is a search for a sequence that has
  holes, among few different items or long repeats. Here the only such sequence is 11 bytes long,
  and the blobs have all 256 bytes and no repeats.
- **What it did**, in an optimized build: it took about 700 and 60 times as long, for an array of
  the same size as with no hole (2,414,283 and 17,997,195 items).
- Smaller inputs, with a similar short sequence: 1,000, 2,000 and 4,000 such blobs took 0.7, 4.3 and
  56 s. 4,000 blobs that were all 2,000 long, which is as many bytes as the last, took 3.7 s. Just
  two sequences, of 200,000 zeros and then a 1 or a 2, took 29 s, and 0.03 s with no hole.

### For the owner to decide
README.md or NOTES.md names each of these, so I don't count them as bugs.
1. **A merge misaligns a saved array's sequences, with no warning.** Pack `abcd` with alignment 4,
   make a pool from that saved array, and merge it into a pool that has `x`. The shift is 1, and
   `holds` is false there. Modules that hand the build their saved arrays will meet this, unless
   they follow README.md and add an empty aligned sequence first.
2. **Merging a tiny pool can take all memory, and end the program.** B has one sequence of each
   alignment from 1 to n, and is merged into a pool that has `x` and no `max_size`. With n = 20, B
   has 261 bytes and the merged array has 233 million. With n = 32, B has 689 bytes and the program
   stops, out of memory. With n = 41 it's refused as too large.
3. **A merge can add an array that's already there,** though the ticket says that it adds nothing.
   Merging `abcd`, aligned to 4, into `xabcd` gives `xabcd...abcd`, or `TooLarge` with a limit of 5.
   That's the price of keeping it aligned, which seems right to me.

### What I tried
- From a separate project that imports the package: 300,000 random runs of 8 additions and merges
  among three pools, with 1 to 3 different items, so many ties. They mixed alignments, terminators,
  holes, empty sequences, saved arrays and merging a pool's own copy. Plain code checked that every
  sequence still read back after each step, the plain layout's limit, what gaps hold, size limits
  within 2 of the packed size, that listing a part of a sequence changes nothing, and that each
  shift is the least. All passed.
- README.md's three programs, items that are texts and records, an empty text as a terminator, and
  the largest and smallest numbers as holes and locations. All gave the right answers.
- Times with and without one hole, as above. Adding one short sequence to a saved array of 4 million
  bytes took 0.07 s and 40 MB, or 1 s and 490 MB if it had a hole. Merging 1,000 pools of 2,000
  numbers, one at a time, took 15 s.
- In a scratch copy, test/any_item_type passes, and fails once proved.stet has a false claim, or one
  that holds for Int but not for every type.

## 2027-01-09, a second review, at b48b7d3
Three more bugs, all in large batches that have both holes and alignment. The code hasn't changed
since the review above, so its bug is still open too.

### Bug 1: a repeated aligned row is stored again, and README.md's `look_up` can then invent a value
With `Entry` and `look_up` from "Sparse tables" in README.md, list one row of a table twice:

```stet
vacant = Entry { row: -1, value: 0 }
rows: List<List<Entry>> = List.filled_by(2051, row => {
  entry = Entry { row, value: 10 }
  if row == 0 { [vacant, entry, vacant, vacant] } else { [entry, vacant, vacant, vacant] }
})

holes = rows.map(row => List.filled_by(4, at => at).filter(at => row[at] == vacant))
table = List.filled_by(rows.size, i => Sequence { items: rows[i], holes: holes[i], alignment: 2 })
var pool = Pool<Entry>.new(padding: vacant)
offsets: List<Int> = pool.add(table + [table[0]]).map(location => location.offset)
look_up(pool.items, offsets, 0, 3)
```

- **The right answer** is none, since row 0 has a hole at column 3, and offset 0 for both listings.
  NOTES.md says "A sequence that's repeated counts where it's first listed", and only lets equal
  sequences be stored apart if neither alignment divides the other. That's what happens with 2,050
  rows, or with no alignment.
- **What it did:** `look_up` returned **10**, with no warning. The repeat got offset 2, so its entry
  lies in the first copy's hole, with the same tag.
- It happens by chance too. I listed 500 to 3,000 random rows, and then three times as many repeats,
  as for states that share rows. Of 54 such tables aligned to 2 or 4, five gave wrong values. None
  of 27 unaligned ones did.
- **The repeats also take room,** in most of those aligned tables. Here are the array's sizes for
  `sparse_table(5_000, r => r)` of test/large.stet, with each 0 a hole. A line's should be equal.

| The whole table is listed | Once | Twice | Ten times |
|-|-|-|-|
| Unaligned | 15,095 | 15,095 | 15,095 |
| Aligned to 2 | 15,214 | **30,140** | **149,430** |

### Bug 2: words of mixed alignments take up to twice the room if a sparse table is added with them
The words have no holes, and take the alignments in turn. The rows are unaligned, and have holes
everywhere but at position 0.

```stet
var rng = random.new(1)
words = List.filled_by(20_000, _ => List.filled_by(8 + rng.below(24), _ => 1 + rng.below(2)))
rows = List.filled_by(3_000, i => [1000 + i] + List.filled(127, 0))
```

| The words' alignments | Words, and then rows, in two calls | In one call |
|-|-|-|
| 1 | 130,471 | 130,344 |
| 4 | 161,792 | 161,771 |
| 1, 4 | 145,263 | **219,433** |
| 1, 2, 4, 8 | 152,559 | **279,483** |

- **The right answer** is about the size that two calls give. README.md says "Add sequences together
  where you can. They pack better". Greedy packing may miss by a little, but these rows have only
  3,000 entries, and share no item with the words.
- **What it did:** the array was 51% and 83% longer, and with a `max_size` of 200,000 both were
  refused as too large. With random slices of one text as the words, and another table, it was 109%
  longer. No limit that README.md calls proved is broken.

### Bug 3: an aligned table with many empty rows takes minutes
Row i of n has 8 items, all holes with a 0 given, except that an even row has the entry `i + 1` at
column `i / 2 % 8`. So half of the rows are empty. These times are from an optimized build.

| n | Unaligned | Aligned to 2, without the empty rows | Aligned to 2 |
|-|-|-|-|
| 200,000 | 0.35 s | 0.32 s | **9.6 s** |
| 400,000 | 0.72 s | 0.66 s | **34 s** |
| 800,000 | 1.7 s | not tried | **156 s** |

- **The right answer** takes a few seconds. The array has n / 2 items every time, and the empty rows
  are all the same row. README.md warns of a search for a sequence's "rarest item", among few
  different items or long repeats. Here every entry is different, and the slow rows have none.

### For the owner to decide
- **With holes, a refusal can take a lot of memory.** Three sequences of 2 items, each with a hole
  and aligned to 2^28, took 2 GB to be refused by a `Pool<Int>` whose `max_size` was 2^29. That's
  within the room that `max_size` allows, but README.md could lead one to think that only gaps that
  are stored take memory.

### What I tried
- The first review's random runs were of small batches, so I tried thousands of rows: repeated,
  empty, 4 to 8,192 wide, and beside aligned or terminated words. I compared sizes and times with
  one thing changed, and looked up every hole of the tagged tables. With no row repeated, or with no
  alignment, no look-up was wrong.
- Items that differ only in their high bits pack as fast as others.
- In a separate project that adds the package: additions, holes and a merge work in a `const`, at
  build time, and give the same array as at run time. `stet release` and `stet prove deps` pass
  there, though `stet add` doesn't copy proofs/.
