// The terms that the claims in seqpool.stet are written in. None of this is compiled.

part of seqpool

// Whether an array has a sequence's items at a location, aligned and terminated as it asked.
pub spec fn is_stored<T: Equal>(array: [T], sequence: Sequence<T>, location: Location) -> Bool {
  end = location.offset + location.length
  end <= array.size
    and matches(array[location.offset..end], sequence.items, sequence.holes)
    and location.offset % sequence.alignment == 0
    and if sequence.terminator is some(terminator) { end < array.size and array[end] == terminator }
}

// Whether a merge may shift a pool's array this far. The claims of `new`, `add` and `merge` say
// that it may just if that's a multiple of the alignment of each of the pool's sequences.
pub spec fn Pool.allows(self, shift: Int) -> Bool { divides(@alignment, shift) }

pub spec fn are_aligned_by<T: Equal>(sequences: [Sequence<T>], shift: Int) -> Bool {
  every sequence in sequences { divides(sequence.alignment, shift) }
}

// Whether an array has all of a pool's, at a shift that the pool allows.
pub spec fn has_whole<T: Key + Copy + Owned>(array: [T], pool: Pool<T>, shift: Int) -> Bool {
  matches_at(array, Sequence { items: pool.items }, shift) and pool.allows(shift)
}

// Whether two runs are equally long, and have the same items everywhere but at the holes.
pub spec fn matches<T: Equal>(found: [T], run: [T], holes: [Int]) -> Bool {
  found.size == run.size and every at, item in run { holes.has(at) or found[at] == item }
}

// All that the array has to hold for a sequence: its items, and then any terminator.
pub spec fn stored<T: Equal>(sequence: Sequence<T>) -> [T] {
  if sequence.terminator is some(terminator) {
    sequence.items + [terminator]
  } else {
    sequence.items
  }
}

// The size of an array that had `start` items, with the sequences after it in their plain layout:
// largest alignment first, and each that takes any room at the next multiple of its alignment.
pub spec fn plain_size<T: Key + Copy>(start: Size, sequences: [Sequence<T>]) -> Int {
  require sequences.size <= longest_list
  claim result >= start

  end_to_end(
    start,
    sequences.sorted_by(sequence => -sequence.alignment).map(sequence => block_of(sequence)),
  )
}

internal spec fn block_of<T: Equal>(sequence: Sequence<T>) -> Block {
  Block { length: stored(sequence).size, alignment: sequence.alignment }
}

// Whether a sequence is in the array as it asks to be, or is unaligned and is found, with any
// terminator, in another of its batch. Of several that are all unaligned and lie within one
// another, the first isn't contained in the rest. In a batch with holes, a repeat counts too.
pub spec fn is_contained<T: Equal>(array: [T], sequences: [Sequence<T>], i: Int) -> Bool {
  sequence = sequences.get(i) else return false
  has_match(array, sequence)
    or (has_any_hole(sequences) and is_repeat(sequences, i))
    or (sequence.alignment == 1 and any j, other in sequences {
      (any offset in 0..=stored(other).size { lies_within(other, sequence, offset) })
        and (other.alignment > 1 or j < i or not lies_within(sequence, other, 0))
    })
}

pub spec fn has_any_hole<T: Equal>(sequences: [Sequence<T>]) -> Bool {
  any sequence in sequences { not sequence.holes.is_empty() }
}

// Whether a sequence is a copy of an earlier one, whose alignment its own divides.
pub spec fn is_repeat<T: Equal>(sequences: [Sequence<T>], i: Int) -> Bool {
  sequence = sequences.get(i) else return false
  any j in 0..i {
    is_copy(sequences[j], sequence) and divides(sequence.alignment, sequences[j].alignment)
  }
}

// Whether an array matches a sequence at some multiple of its alignment.
pub spec fn has_match<T: Equal>(array: [T], sequence: Sequence<T>) -> Bool {
  any offset in 0..=array.size {
    matches_at(array, sequence, offset) and offset % sequence.alignment == 0
  }
}

// Whether a sequence and any terminator lie wholly within some items, and equal them everywhere but
// at its holes.
pub spec fn matches_at<T: Equal>(items: [T], sequence: Sequence<T>, offset: Int) -> Bool {
  0 <= offset
    and offset + stored(sequence).size <= items.size
    and every at, item in stored(sequence) { sequence.holes.has(at) or items[offset + at] == item }
}

// Whether each item that a sequence cares about is on an equal one that the outer one cares about.
pub spec fn lies_within<T: Equal>(outer: Sequence<T>, sequence: Sequence<T>, offset: Int) -> Bool {
  matches_at(stored(outer), sequence, offset) and every at in 0..stored(sequence).size {
    sequence.holes.has(at) or not outer.holes.has(offset + at)
  }
}

// Whether two sequences are equally long, with any terminator, and care about the same items at the
// same positions.
pub spec fn is_copy<T: Equal>(sequence: Sequence<T>, other: Sequence<T>) -> Bool {
  lies_within(sequence, other, 0) and lies_within(other, sequence, 0)
}

// Whether copies that ask for the same alignment have the same offset.
pub spec fn are_stored_once<T: Equal>(sequences: [Sequence<T>], offsets: [Int]) -> Bool {
  offsets.size == sequences.size and every i, sequence in sequences {
    every j, other in sequences {
      if is_copy(sequence, other) and sequence.alignment == other.alignment {
        offsets[i] == offsets[j]
      }
    }
  }
}

// The size that the array would have with the sequences added and no holes marked, or none if it
// would be too large. No sequence is left out, so this is the size of `plan_unmarked`'s plan.
pub spec fn size_without_holes<T: Key + Copy + Owned>(
  array: [T],
  sequences: [Sequence<T>],
  max_size: Size,
) -> Int? {
  require array.size <= longest_list, sequences.size <= longest_list

  if array.size > max_size { return none }
  plan = plan_solid(array, unmarked(sequences), max_size) else return none
  plan.size
}

// Compares two sizes, of which none is the largest.
pub spec fn is_no_longer(size: Int?, other: Int?) -> Bool {
  if other is some(most) { size is some(found) and found <= most }
}

pub spec fn without_contained<T: Equal>(array: [T], sequences: [Sequence<T>]) -> [Sequence<T>] {
  claim result.size <= sequences.size

  range_list(0, sequences.size)
    .filter(i => not is_contained(array, sequences, i))
    .map(i => sequences[i])
}

// Whether each contained sequence lies within the array, or within a sequence that isn't contained.
pub spec fn are_hidden<T: Equal>(array: [T], sequences: [Sequence<T>], offsets: [Int]) -> Bool {
  offsets.size == sequences.size and every i, offset in offsets {
    end = offset + stored(sequences[i]).size
    not is_contained(array, sequences, i) or end <= array.size or any j, start in offsets {
      not is_contained(array, sequences, j)
        and start <= offset
        and end <= start + stored(sequences[j]).size
    }
  }
}

pub spec fn has_own_terminator<T: Equal>(sequence: Sequence<T>) -> Bool {
  sequence.terminator is some(terminator) and sequence.items.has(terminator)
}

// Whether a report names the first sequence that has its own terminator, and where it first does.
pub spec fn is_first_early_terminator<T: Equal>(
  sequences: [Sequence<T>],
  found: EarlyTerminator,
) -> Bool {
  sequence = sequences.get(found.sequence) else return false
  terminator = sequence.terminator else return false
  found.position < sequence.items.size
    and sequence.items[found.position] == terminator
    and (every at in 0..found.position { sequence.items[at] != terminator })
    and every i in 0..found.sequence { not has_own_terminator(sequences[i]) }
}

pub spec fn is_bad_hole<T: Equal>(sequence: Sequence<T>, position: Int) -> Bool {
  position < 0 or position >= sequence.items.size or sequence.terminator is not none
}

pub spec fn has_bad_hole<T: Equal>(sequence: Sequence<T>) -> Bool {
  any position in sequence.holes { is_bad_hole(sequence, position) }
}

// Whether a report names the first sequence that has a bad hole, and the first that it lists.
pub spec fn is_first_bad_hole<T: Equal>(sequences: [Sequence<T>], found: BadHole) -> Bool {
  sequence = sequences.get(found.sequence) else return false
  (any at, position in sequence.holes {
    position == found.position
      and is_bad_hole(sequence, position)
      and every earlier in 0..at { not is_bad_hole(sequence, sequence.holes[earlier]) }
  }) and every i in 0..found.sequence { not has_bad_hole(sequences[i]) }
}
