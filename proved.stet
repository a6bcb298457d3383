// Rules that follow from the claims in seqpool.stet, in a caller's terms. This file is only here
// for its proofs.
import ./seqpool { Location, Pool, Sequence, is_stored }

// Whatever is added later, and whether or not that's refused, a sequence stays where it was put.
pub fn add_later<T: Key + Copy + Owned>(edit pool: Pool<T>, additions: [List<Sequence<T>>]) {
  claim (old pool.items).is_prefix_of(pool.items)
  claim every sequence: Sequence<T>, location: Location {
    if is_stored(old pool.items, sequence, location) { is_stored(pool.items, sequence, location) }
  }

  for addition in additions {
    _ = pool.add(addition) catch _ { continue }
  }
}

// A caller who goes through `get` sees each sequence's own items.
pub fn add_and_get<T: Key + Copy + Owned>(
  edit pool: Pool<T>,
  sequences: [Sequence<T>],
) -> List<Location> {
  claim if succeeds {
    every i, sequence in sequences {
      pool.get(result[i]) is some(found) and found == sequence.items
    }
  }

  pool.add(sequences)
}
