# Notes

## Open questions about the spec
- **What is a "comparable item"?** Here it's any type that can be a Map's key, so it needn't have
  an order. That leaves out floats, whose `==` takes -0.0 for 0.0 and would not read back exactly.
  They can be packed by their bits.
- **Do rules 3 and 4 count terminators?** Here they do, since both can't hold otherwise: "ab" is
  inside "abc", but can't be followed there by a terminator. So a terminated sequence is free only
  where its terminator is found too.
- **Does rule 3 hold when the longer sequence comes in a later addition?** Not always, because
  rule 5 comes first: the shorter one has its place by then, and keeps it.

## Rules that must always hold
1. Every sequence reads back exactly from its location, with its terminator if it asked for one.
2. Every sequence starts at a multiple of the alignment that it asked for.
3. Without alignment, a sequence that's contained in another adds nothing to the array.
4. Without alignment, the array is never longer than the sequences together.
5. A later addition never changes what an earlier location holds.
6. An addition that's refused changes nothing.

## Other rules that a user would notice
- The same additions, in the same order, always give the same array. Equal overlaps go to the
  longer sequence, and then to the one that's listed first, so reordering a batch can change the
  array and its size. A sequence that's repeated counts where it's first listed.
- An empty sequence with no terminator is at offset 0, whatever its alignment.
- A sequence that already ends in the terminator that it asks for is refused like any other that
  contains it. To pack sequences that come terminated, ask for no terminator.
- Sequences of one batch may be stored apart, even if they're equal, when neither one's alignment
  divides the other's, as with 2 and 3. Sharing could take more padding than it saves.
- With no `padding`, a gap is filled with the first item of the addition that made it.
- Padding is part of the array. A later sequence may be found in it, but never overwrites it. There's
  none after the last sequence.
- A saved array that's already longer than `max_size` refuses every addition.
