// This file is only here for its proofs. A generic function is proved for the item types that it's
// called with, so it calls the package with bytes and with texts.
import ./seqpool { Location, Pool, Sequence, is_stored }

// Whatever is added later, and whether or not that's refused, a sequence stays where it was put.
pub fn add_later(edit pool: Pool<u8>, additions: [List<Sequence<u8>>]) {
  claim (old pool.items).is_prefix_of(pool.items)
  claim every sequence: Sequence<u8>, location: Location {
    if is_stored(old pool.items, sequence, location) { is_stored(pool.items, sequence, location) }
  }

  for addition in additions {
    _ = pool.add(addition) catch _ { continue }
  }
}

// A caller who goes through `get` sees each sequence's own items.
pub fn add_texts(edit pool: Pool<Text>, sequences: [Sequence<Text>]) -> List<Location> {
  claim if succeeds {
    every i, sequence in sequences {
      pool.get(result[i]) is some(found) and found == sequence.items
    }
  }

  pool.add(sequences)
}
