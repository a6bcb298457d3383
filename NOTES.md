# Notes

## Open questions about the spec
- **Does "any comparable item" include floats, and types with an `==` of their own?** Items have to
  be Map keys, so neither compiles. Floats can be packed by their bits. Sharing by `==` would read
  0.0 back for -0.0, so the alternative is a second kind of pool that's given a key for each item.
- **Should sequences share when neither one's alignment divides the other's?** They don't within a
  batch, so "ab" at 2 and "ab" at 3 give "abab", where "ab" would do. The alternative is a fourth
  way of packing that aligns them to a common multiple, which would make such batches slower.
- **Does `add` have to be safe on input that isn't trusted?** It's taken to run at build time. With
  no `max_size`, one huge alignment ends the program for lack of memory, and README.md has two
  shapes of input that are slow with any `max_size`. The alternative is a default limit on the
  array's size, and limits on a sequence's length and on the number of different alignments.
- **Do sequences have to be quick to add one at a time?** Each `add` reads the whole array, about 20
  ms for a million items. The alternative is an index that the pool keeps, at several times its
  size.

## Rules that must always hold
1. Every sequence reads back exactly from its location, with its terminator if it asked for one.
2. Every sequence starts at a multiple of the alignment that it asked for.
3. An unaligned sequence that's contained in another of its batch adds nothing. Nor does any
   sequence that the array already has at its alignment. One with a terminator is only contained
   where its terminator is found too.
4. An addition never leaves the array longer than its plain layout would, whatever the alignments.
   README.md says what that is. Without alignment, it's the sequences and terminators together.
5. An addition whose plain layout fits the size limit is never refused as too large.
6. A later addition never changes what an earlier location holds. So a sequence that's already
   placed keeps its room, even if a later one contains it.
7. An addition that's refused changes nothing.

## Other rules that a user would notice
- The same additions, in the same order, always give the same array. Equal overlaps go to the
  longer sequence, and then to the one that's listed first, though in an aligned batch a stricter
  one may go before that. So reordering a batch can change the array and its size. A sequence that's
  repeated counts where it's first listed, but an unaligned copy of an aligned one doesn't count.
- One way of packing is chosen for a whole batch. So where some sharing between different alignments
  would cost room, other such sharing that would save a little may be left out with it.
- The size limit only decides whether an addition is accepted, and never how it's packed.
- An empty sequence with no terminator is at offset 0, whatever its alignment.
- A sequence that already ends in the terminator that it asks for is refused like any other that
  contains it. To pack sequences that come terminated, ask for no terminator.
- Sequences of one batch may be stored apart, even if they're equal, when neither one's alignment
  divides the other's, as with 2 and 3. Sharing could take more padding than it saves.
- With no `padding`, a gap is filled with the first item of the addition that made it.
- Padding is part of the array. A later sequence may be found in it, but never overwrites it.
  There's none after the last sequence.
- A saved array that's already longer than `max_size` refuses every addition.
