# Notes

## Rules that must always hold
README.md defines *contained*, *repeat*, *looser copy* and the *plain layout*.

1. Every item that isn't at a hole reads back exactly from its location, whatever lies in the holes,
   and so does any terminator. The whole location, holes included, lies within the array.
2. Every sequence starts at a multiple of the alignment that it asked for, even if it starts with a
   hole, and however many merges it has been through.
3. A later addition or merge never changes what an earlier location holds, even in its holes. So a
   sequence that's already placed keeps its room, even if a later one contains it.
4. An addition or a merge that's refused changes nothing.
5. After a merge, every sequence of the other pool reads back from its shifted location, and is
   this pool's own. The other pool is unchanged.
6. An addition never leaves the array longer than its plain layout would, whatever the alignments,
   and is never refused as too large if that layout fits.
7. What's already stored takes no more room. A contained sequence adds nothing, whichever sequences
   have holes, and in any batch, one that's listed again at the same alignment has the same location
   and changes nothing in the array. In a batch with holes, no repeat changes the array, and a
   looser copy costs no room even if it's listed first.
8. With the contained sequences and the repeats set aside, marking holes never makes the array
   longer. A looser copy that's listed first isn't a repeat, so it isn't set aside for this rule.
9. If each row's entries carry its own tag, and its holes a tag that no row has, a look-up at a hole
   never finds that row's tag, however often its batch lists the row at one alignment. This is a
   promise about one batch, and not about a row that a later call lists again.

## Other rules that a user would notice
- The same additions, in the same order, always give the same array. Equal overlaps go to the
  longer sequence, and then to the one that's listed first, though in an aligned batch a stricter
  one may go before that. So reordering a batch can change the array and its size. An unaligned copy
  of an aligned sequence has no place in that order, even if it's listed first.
- In a batch with holes, a repeat has the offset of the first copy whose alignment is a multiple of
  its own. A looser copy that's listed first, and isn't contained, has a stricter one's offset,
  unless it's stored as with no holes marked, and the array is no longer for that.
- A new place that only holes cover has the item given by the last listed of those sequences that
  isn't contained or a repeat.
- `holds` ignores a hole that `add` would refuse as outside the items, and checks any terminator
  whatever holes are listed.
- In a large batch with holes, only so much time goes on fitting the sequences that have none into
  the others' holes. If they're long, and alike or of many lengths, some aren't tried there.
- A saved array that's already longer than `max_size` refuses every addition and every merge, even
  an empty one.
