// Why what's proved of a batch's symbols is true of the items that they stand for.

part of seqpool

// Whether each item has a symbol of its own, from 1 up.
spec fn is_alphabet<T: Key>(alphabet: Map<T, Symbol>) -> Bool {
  every item, symbol in alphabet {
    hole < symbol <= alphabet.size
      and every other, other_symbol in alphabet { other_symbol != symbol or other == item }
  }
}

spec fn is_pattern_of<T: Key>(
  alphabet: Map<T, Symbol>,
  sequence: Sequence<T>,
  pattern: [Int],
) -> Bool {
  pattern.size == stored(sequence).size and every at, item in stored(sequence) {
    alphabet.get(item) is some(symbol)
      and pattern[at] == if sequence.holes.has(at) { hole } else { symbol }
  }
}

// Whether a pattern has a sequence's holes, and its other symbols are equal to those of a text just
// where the items are.
spec fn compares_alike<T: Key>(
  sequence: Sequence<T>,
  pattern: [Int],
  items: [T],
  text: [Int],
) -> Bool {
  pattern.size == stored(sequence).size
    and text.size == items.size
    and every at, symbol in pattern {
      (symbol == hole) == sequence.holes.has(at) and every other, other_symbol in text {
        symbol == hole
          or other_symbol == hole
          or (symbol == other_symbol) == (stored(sequence)[at] == items[other])
      }
    }
}

spec fn is_batch_of<T: Key>(batch: Batch, existing: [T], sequences: [Sequence<T>]) -> Bool {
  batch.is_valid()
    and batch.existing.size == existing.size
    and batch.patterns.size == sequences.size
    and every i, sequence in sequences {
      batch.alignments[i] == sequence.alignment
        and compares_alike(sequence, batch.patterns[i], existing, batch.existing)
        and every j, other in sequences {
          compares_alike(sequence, batch.patterns[i], stored(other), batch.patterns[j])
        }
    }
}

proof fn copies_have_equal_patterns<T: Key>(batch: Batch, existing: [T], sequences: [Sequence<T>]) {
  require is_batch_of(batch, existing, sequences)
  claim every i, sequence in sequences {
    every j, other in sequences {
      is_copy(sequence, other) == (batch.patterns[i] == batch.patterns[j])
    }
  }
}

// The rest are about the planner, which takes only solid sequences.

spec fn is_solid_batch_of<T: Key>(batch: Batch, existing: [T], sequences: [Sequence<T>]) -> Bool {
  is_batch_of(batch, existing, sequences) and not has_any_hole(sequences)
}

spec fn needed_blocks_of(batch: Batch) -> [Block] {
  needed_blocks(batch.existing, batch.patterns, batch.alignments)
}

proof fn needed_are_no_larger<T: Key + Copy>(
  batch: Batch,
  existing: [T],
  sequences: [Sequence<T>],
) {
  spec needed = needed_blocks_of(batch)

  require is_batch_of(batch, existing, sequences)
    and existing.size <= longest_list
    and sequences.size <= longest_list

  claim tight_size(existing.size, needed) <= tight_size(existing.size, blocks_of(sequences))
  claim tight_size(existing.size, needed) <= plain_size(existing.size, sequences)

  picks_are_no_larger(needed, blocks_of(sequences), range_list(0, sequences.size))
  tight_end_shrinks(existing.size, needed, blocks_of(sequences), 1)
  plain_is_no_shorter(existing.size, needed, sequences, range_list(0, sequences.size))
}

proof fn plan_can_be_written<T: Key>(
  batch: Batch,
  existing: [T],
  sequences: [Sequence<T>],
  plan: Plan,
) {
  require is_solid_batch_of(batch, existing, sequences)
    and plan.stores(batch.existing, batch.patterns, batch.alignments)
  claim can_write(existing, sequences, plan)
}

proof fn contained_are_spare<T: Key>(batch: Batch, existing: [T], sequences: [Sequence<T>]) {
  require is_solid_batch_of(batch, existing, sequences)
  claim every i, sequence in sequences {
    if is_contained(existing, sequences, i) {
      is_spare(batch.existing, batch.patterns, batch.alignments, i)
    }
  } by {
    prove every offset in 0..=existing.size {
      if matches_at(existing, sequence, offset) and offset % sequence.alignment == 0 {
        contains_aligned(batch.existing, batch.patterns[i], sequence.alignment)
      }
    }
  }
}

proof fn contained_need_no_room<T: Key + Copy>(
  batch: Batch,
  existing: [T],
  sequences: [Sequence<T>],
) {
  require is_solid_batch_of(batch, existing, sequences)
    and existing.size <= longest_list
    and sequences.size <= longest_list
  claim tight_size(existing.size, needed_blocks_of(batch))
    <= plain_size(existing.size, without_contained(existing, sequences))

  spec kept = range_list(0, sequences.size).filter(i => not is_contained(existing, sequences, i))
  spec picks = range_list(0, sequences.size).map(i => kept.find_where(k => k == i) else 0)
  contained_are_spare(batch, existing, sequences)

  plain_is_no_shorter(
    existing.size,
    needed_blocks_of(batch),
    without_contained(existing, sequences),
    picks,
  )
}

proof fn contained_are_hidden<T: Key>(
  batch: Batch,
  existing: [T],
  sequences: [Sequence<T>],
  plan: Plan,
) {
  require is_solid_batch_of(batch, existing, sequences)
    and plan.hides_spares(batch.existing, batch.patterns, batch.alignments)
  claim are_hidden(existing, sequences, plan.offsets)

  contained_are_spare(batch, existing, sequences)
}

proof fn copies_are_shared<T: Key>(
  batch: Batch,
  existing: [T],
  sequences: [Sequence<T>],
  plan: Plan,
) {
  require is_batch_of(batch, existing, sequences)
    and are_shared(plan.offsets, batch.patterns, batch.alignments)
  claim are_stored_once(sequences, plan.offsets)
}
