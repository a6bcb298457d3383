// What it takes for a plan to be written, and why that's all that `add` and `merge` claim.

part of seqpool

// Whether a sequence and a run of items, at these offsets, have the same item wherever they meet
// and neither has a hole.
spec fn agree<T: Key>(
  sequence: Sequence<T>,
  offset: Int,
  run: [T],
  holes: [Int],
  start: Int,
) -> Bool {
  every at, item in stored(sequence) {
    other = offset + at - start
    if 0 <= other < run.size and not sequence.holes.has(at) and not holes.has(other) {
      run[other] == item
    }
  }
}

// Whether the sequences are aligned and inside the planned array, and agree with one another.
spec fn is_consistent<T: Key>(sequences: [Sequence<T>], plan: Plan) -> Bool {
  plan.offsets.size == sequences.size and every i, sequence in sequences {
    plan.offsets[i] + stored(sequence).size <= plan.size
      and plan.offsets[i] % sequence.alignment == 0
      and every j, other in sequences {
        agree(sequence, plan.offsets[i], stored(other), other.holes, plan.offsets[j])
      }
  }
}

spec fn can_write<T: Key>(existing: [T], sequences: [Sequence<T>], plan: Plan) -> Bool {
  existing.size <= plan.size
    and is_consistent(sequences, plan)
    and every i, sequence in sequences { agree(sequence, plan.offsets[i], existing, [], 0) }
}

// Whether a plan, if there is one, can be written within the size limit.
spec fn fits<T: Key>(found: Plan?, existing: [T], sequences: [Sequence<T>], max_size: Int) -> Bool {
  if found is some(plan) {
    plan.size <= max_size and can_write(existing, sequences, plan)
  }
}

// Whether the part of an array from `start` on has its share of a sequence.
spec fn is_written<T: Key>(items: [T], start: Int, sequence: Sequence<T>, offset: Int) -> Bool {
  offset + stored(sequence).size <= start + items.size and agree(sequence, offset, items, [], start)
}

spec fn are_placed<T: Key>(array: [T], sequences: [Sequence<T>], offsets: [Int]) -> Bool {
  offsets.size == sequences.size and every i, sequence in sequences {
    matches_at(array, sequence, offsets[i]) and offsets[i] % sequence.alignment == 0
  }
}

// What `add` claims of a batch that's accepted, in terms of its offsets.
spec fn was_added<T: Key + Copy>(
  before: [T],
  sequences: [Sequence<T>],
  after: [T],
  offsets: [Int],
) -> Bool {
  require before.size <= longest_list, sequences.size <= longest_list

  before.is_prefix_of(after)
    and are_placed(after, sequences, offsets)
    and are_hidden(before, sequences, offsets)
    and are_stored_once(sequences, offsets)
    and after.size <= plain_size(before.size, sequences)
    and after.size <= plain_size(before.size, without_contained(before, sequences))
}

// What `add` claims of a batch that's too large.
spec fn has_no_room<T: Key + Copy>(array: [T], sequences: [Sequence<T>], max_size: Int) -> Bool {
  require array.size <= longest_list, sequences.size <= longest_list

  plain_size(array.size, sequences) > max_size
    and plain_size(array.size, without_contained(array, sequences)) > max_size
}

spec fn blocks_of<T: Key>(sequences: [Sequence<T>]) -> [Block] {
  sequences.map(sequence => block_of(sequence))
}

// The tight layout of some of the sequences is no longer than the plain layout of them all.
proof fn plain_is_no_shorter<T: Key + Copy>(
  start: Size,
  needed: [Block],
  sequences: [Sequence<T>],
  picks: [Int],
) {
  require sequences.size <= longest_list,
    are_picked(needed, sequences.map(sequence => block_of(sequence)), picks)
  claim tight_size(start, needed) <= plain_size(start, sequences)

  spec blocks = sequences.map(sequence => block_of(sequence))
  spec sorted = sequences.sorted_by(sequence => -sequence.alignment)
  picks_are_no_larger(needed, blocks, picks)
  tight_end_shrinks(start, needed, blocks, 1)
  permutation_map(sorted, sequences, sequence => block_of(sequence))
  tight_beats_plain(start, blocks, sorted.map(sequence => block_of(sequence)))
}

// One sequence's plain layout has it at the first aligned offset, so no other ends sooner.
proof fn plain_size_of_one<T: Key + Copy>(start: Size, sequence: Sequence<T>) {
  claim every offset in start..=longest_list {
    if divides(sequence.alignment, offset) {
      plain_size(start, [sequence]) <= offset + stored(sequence).size
    }
  }
}

proof fn known_whole_needs_no_room<T: Key + Copy + Owned>(
  array: [T],
  pool: Pool<T>,
  whole: Sequence<T>,
) {
  require identical(whole, Sequence { items: pool.items, alignment: pool.alignment })
  claim every shift in 0..=array.size {
    if has_whole(array, pool, shift) { without_contained(array, [whole]).size == 0 }
  }

  // The array matches it, so it's contained.
  prove every shift in 0..=array.size {
    if has_whole(array, pool, shift) { matches_at(array, whole, shift) and has_match(array, whole) }
  }
}
