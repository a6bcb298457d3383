// Rules that follow from the claims in seqpool.stet, in a caller's terms. This file is only here
// for its proofs.
import ./packing/limits { longest_list }
import ./packing/multiples { divides }
import ./packing/room { end_to_end_without_alignment }
import ./seqpool {
  Location, Pool, Sequence, block_of, has_bad_hole, has_match, has_own_terminator, is_stored,
  matches, matches_at, plain_size, stored, without_contained,
}

// Whatever is added later, and whether or not that's refused, a sequence stays where it was put.
pub fn add_later<T: Key + Copy + Owned>(edit pool: Pool<T>, additions: [List<Sequence<T>>]) {
  claim (old pool.items).is_prefix_of(pool.items)
  claim every sequence: Sequence<T>, location: Location {
    if is_stored(old pool.items, sequence, location) { is_stored(pool.items, sequence, location) }
  }

  for addition in additions {
    _ = pool.add(addition) catch _ { continue }
  }
}

// A caller who goes through `get` sees each sequence's own items, everywhere but at its holes.
pub fn add_and_get<T: Key + Copy + Owned>(
  edit pool: Pool<T>,
  sequences: [Sequence<T>],
) -> List<Location> {
  claim if succeeds {
    every i, sequence in sequences {
      pool.get(result[i]) is some(found) and matches(found, sequence.items, sequence.holes)
    }
  }

  pool.add(sequences)
}

// Without alignment, a valid batch is accepted if there's room for its items and terminators
// together, and it never takes more than that.
pub fn add_unaligned<T: Key + Copy + Owned>(edit pool: Pool<T>, sequences: [Sequence<T>]) {
  spec most = old pool.items.size + sequences.sum(sequence => stored(sequence).size)
  require sequences.all(sequence => sequence.alignment == 1)
  claim never panics
  claim pool.items.size <= most
  claim if most <= pool.max_size and sequences.all(sequence => is_valid(sequence)) { succeeds }

  proof plain_size_without_alignment(pool.items.size, sequences)
  _ = pool.add(sequences)
}

// Sequences that the array already matches, aligned and terminated as they ask, leave it as it is,
// and even a full pool takes them.
pub fn add_again<T: Key + Copy + Owned>(edit pool: Pool<T>, sequences: [Sequence<T>]) {
  spec is_known = every sequence in sequences {
    has_match(old pool.items, sequence) and is_valid(sequence)
  }

  require pool.items.size <= pool.max_size
  claim if is_known { succeeds and pool.items == old pool.items }

  prove if is_known { without_contained(pool.items, sequences).size == 0 }
  _ = pool.add(sequences)
}

// A batch that has been accepted is accepted again, and leaves the array as it was the first time.
pub fn add_twice<T: Key + Copy + Owned>(edit pool: Pool<T>, sequences: [Sequence<T>]) -> List<T>? {
  claim succeeds and if result is some(once) { pool.items == once }

  locations = pool.add(sequences) catch _ { return none }
  once = copy pool.items
  prove every i, sequence in sequences { has_match(once, sequence) } by {
    stored_is_match(once, sequence, locations[i])
  }

  add_again(edit pool, sequences)
  once
}

// With the contained sequences set aside, marking holes never makes the array longer, or has a
// batch refused as too large. `rest` is those that aren't contained, with no holes marked.
pub fn add_with_and_without_holes<T: Key + Copy + Owned>(
  edit marked: Pool<T>,
  edit unmarked: Pool<T>,
  sequences: [Sequence<T>],
  rest: [Sequence<T>],
) -> Bool {
  spec needed = without_contained(old marked.items, sequences)
  proved require identical(marked, unmarked)
    and sequences.any(sequence => not sequence.holes.is_empty())
    and sequences.all(sequence => is_valid(sequence))
    and identical(rest, needed.map(sequence => Sequence { ..sequence, holes: [] }))
  claim result

  _ = unmarked.add(rest) catch _ { return true }
  _ = marked.add(sequences) catch _ { return false }
  marked.items.size <= unmarked.items.size
}

// A sequence that's added is the pool's own, and so is each that was before.
pub fn add_and_own<T: Key + Copy + Owned>(
  edit pool: Pool<T>,
  sequences: [Sequence<T>],
) -> List<Location> {
  claim if succeeds {
    every i, sequence in sequences { is_own(pool, sequence, result[i]) }
  }

  claim every sequence: Sequence<T>, location: Location {
    if is_own(old pool, sequence, location) { is_own(pool, sequence, location) }
  }

  pool.add(sequences)
}

// A merge makes the other pool's sequences this pool's own, at their shifted locations, and this
// pool keeps those that it had. So they read back after any series of additions and merges.
pub fn merge_and_own<T: Key + Copy + Owned>(edit pool: Pool<T>, other: Pool<T>) -> Size {
  claim if succeeds {
    every sequence: Sequence<T>, location: Location {
      if is_own(other, sequence, location) {
        is_own(pool, sequence, Location { ..location, offset: location.offset + result })
      }
    }
  }

  claim every sequence: Sequence<T>, location: Location {
    if is_own(old pool, sequence, location) { is_own(pool, sequence, location) }
  }

  pool.merge(other)
}

// Whether a pool has a sequence at a location, as it asked to be stored, and allows no shift that
// would misalign it.
spec fn is_own<T: Key + Copy + Owned>(
  pool: Pool<T>,
  sequence: Sequence<T>,
  location: Location,
) -> Bool {
  is_stored(pool.items, sequence, location) and every shift in 0..=longest_list {
    if pool.allows(shift) { divides(sequence.alignment, shift) }
  }
}

spec fn is_valid<T: Equal>(sequence: Sequence<T>) -> Bool {
  not has_own_terminator(sequence) and not has_bad_hole(sequence)
}

proof fn stored_is_match<T: Key + Copy>(array: [T], sequence: Sequence<T>, location: Location) {
  require is_stored(array, sequence, location)
  claim has_match(array, sequence)

  prove matches_at(array, sequence, location.offset)
}

// The claims are only as good as their definition of the plain layout, so these check that.

pub proof fn plain_size_without_alignment<T: Key + Copy>(start: Size, sequences: [Sequence<T>]) {
  require sequences.size <= longest_list, sequences.all(sequence => sequence.alignment == 1)
  claim plain_size(start, sequences) == start + sequences.sum(sequence => stored(sequence).size)

  spec sorted = sequences.sorted_by(sequence => -sequence.alignment)
  end_to_end_without_alignment(start, sorted.map(sequence => block_of(sequence)))
  permutation_sum(sorted, sequences, sequence => stored(sequence).size)
}

// After 3 items, the table goes at 8, "abc" and its terminator at 16, "z" at 20, and "v1" at 21.
pub proof fn plain_size_of_an_example() {
  claim plain_size(3, [
    Sequence<u8> { items: ['v', '1'] },
    Sequence<u8> { items: ['a', 'b', 'c'], alignment: 4, terminator: 0 },
    Sequence<u8> { items: [], alignment: 64 },
    Sequence<u8> { items: [1, 2, 3, 4, 5], alignment: 8 },
    Sequence<u8> { items: ['z'], alignment: 4 },
  ]) == 23
}
