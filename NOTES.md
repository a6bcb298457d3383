# Notes

## Open questions about the spec
- **What is a "comparable item"?** Here it's any type that can be a Map's key, so it needn't have
  an order. That leaves out floats, whose `==` takes -0.0 for 0.0 and would not read back exactly.
  They can be packed by their bits.
- **Do rules 3 and 4 count terminators?** Here they do, since both can't hold otherwise: "ab" is
  inside "abc", but can't be followed there by a terminator. So a terminated sequence is free only
  where its terminator is found too.
- **Does rule 3 hold when the longer sequence comes in a later addition?** Not always, because
  rule 5 comes first: the shorter one has its place by then, and keeps it.

## Rules that must always hold
1. Every sequence reads back exactly from its location, with its terminator if it asked for one.
2. Every sequence starts at a multiple of the alignment that it asked for.
3. Without alignment, a sequence that's contained in another adds nothing to the array.
4. Without alignment, the array is never longer than the sequences together.
5. A later addition never changes what an earlier location holds.
6. An addition that's refused changes nothing.
