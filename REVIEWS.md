# Reviews

## 2027-01-09, at 267ae13
One bug, which is about time. I saw no wrong array, location or shift.

### Bug: one hole in one short sequence makes a batch of long ones take minutes
Add these to an empty `Pool<u8>` in one call, none of them aligned or terminated, with one more
sequence last: the 11 bytes `qwerty_uiop`, with `holes: [6]`.

| The sequences, which have no holes | With `holes: []` | With `holes: [6]` |
|-|-|-|
| 40 bitmaps of 65,536 bytes, each blank but for one line (2.6 MB) | 0.13 s | **96 s** |
| 6,000 blobs of random bytes, one of each length from 1 to 6,000 (18 MB) | 2.7 s | **164 s** |

```stet
bitmaps = List.filled_by(40, i => {
  List.filled_by(65536, at => u8(if at / 64 == 1000 - 3 * i { i + 1 } else { 0 }))
})

var rng = random.new(1)
blobs = List.filled_by(6000, i => List.filled_by(i + 1, _ => u8(rng.below(256))))
```

- **The right answer** takes seconds at most. README.md says that one hole makes a large batch take
  "three or four times as long". The slow case that it lists is a search for a sequence that has
  holes, among few different items or long repeats. Here the only such sequence is 11 bytes long,
  and the blobs have all 256 bytes and no repeats.
- **What it did**, in an optimized build: it took about 700 and 60 times as long, for an array of
  the same size as with no hole (2,414,283 and 17,997,195 items).
- Smaller inputs, with a similar short sequence: 1,000, 2,000 and 4,000 such blobs took 0.7, 4.3 and
  56 s. 4,000 blobs that were all 2,000 long, which is as many bytes as the last, took 3.7 s. Just
  two sequences, of 200,000 zeros and then a 1 or a 2, took 29 s, and 0.03 s with no hole.

### For the owner to decide
README.md or NOTES.md names each of these, so I don't count them as bugs.
1. **A merge misaligns a saved array's sequences, with no warning.** Pack `abcd` with alignment 4,
   make a pool from that saved array, and merge it into a pool that has `x`. The shift is 1, and
   `holds` is false there. Modules that hand the build their saved arrays will meet this, unless
   they follow README.md and add an empty aligned sequence first.
2. **Merging a tiny pool can take all memory, and end the program.** B has one sequence of each
   alignment from 1 to n, and is merged into a pool that has `x` and no `max_size`. With n = 20, B
   has 261 bytes and the merged array has 233 million. With n = 32, B has 689 bytes and the program
   stops, out of memory. With n = 41 it's refused as too large.
3. **A merge can add an array that's already there,** though the ticket says that it adds nothing.
   Merging `abcd`, aligned to 4, into `xabcd` gives `xabcd...abcd`, or `TooLarge` with a limit of 5.
   That's the price of keeping it aligned, which seems right to me.

### What I tried
- From a separate project that imports the package: 300,000 random runs of 8 additions and merges
  among three pools, with 1 to 3 different items, so many ties. They mixed alignments, terminators,
  holes, empty sequences, saved arrays and merging a pool's own copy. Plain code checked that every
  sequence still read back after each step, the plain layout's limit, what gaps hold, size limits
  within 2 of the packed size, that listing a part of a sequence changes nothing, and that each
  shift is the least. All passed.
- README.md's three programs, items that are texts and records, an empty text as a terminator, and
  the largest and smallest numbers as holes and locations. All gave the right answers.
- Times with and without one hole, as above. Adding one short sequence to a saved array of 4 million
  bytes took 0.07 s and 40 MB, or 1 s and 490 MB if it had a hole. Merging 1,000 pools of 2,000
  numbers, one at a time, took 15 s.
- In a scratch copy, test/any_item_type passes, and fails once proved.stet has a false claim, or one
  that holds for Int but not for every type.
