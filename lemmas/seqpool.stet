// Why what's proved of the planner's symbols is true of the items that they stand for.

part of seqpool

// Whether each item has a symbol of its own.
spec fn is_alphabet<T: Key>(alphabet: Map<T, Symbol>) -> Bool {
  every item, symbol in alphabet {
    symbol < alphabet.size
      and every other, other_symbol in alphabet { other_symbol != symbol or other == item }
  }
}

spec fn are_numbered<T: Key>(alphabet: Map<T, Symbol>, items: [T], symbols: [Int]) -> Bool {
  symbols.size == items.size
    and every at, item in items { alphabet.get(item) is some(symbol) and symbol == symbols[at] }
}

// Whether `known` has the existing array's symbols, and `numbered` has the sequences'.
spec fn is_numbering<T: Key>(
  alphabet: Map<T, Symbol>,
  existing: [T],
  sequences: [Sequence<T>],
  known: [Int],
  numbered: [[Int]],
) -> Bool {
  is_alphabet(alphabet)
    and known.size == existing.size
    and numbered.size == sequences.size
    and (every at, item in existing { known[at] == (alphabet.get(item) else alphabet.size) })
    and every i, sequence in sequences { are_numbered(alphabet, stored(sequence), numbered[i]) }
}

// Whether two runs of items, at these offsets, have the same item wherever they meet.
spec fn agree<T: Key>(first: [T], first_offset: Int, second: [T], second_offset: Int) -> Bool {
  every at, item in first {
    other = first_offset + at - second_offset
    if 0 <= other < second.size { second[other] == item }
  }
}

// Whether the sequences are aligned and inside the planned array, and agree with one another.
spec fn is_consistent<T: Key>(sequences: [Sequence<T>], plan: Plan) -> Bool {
  plan.offsets.size == sequences.size and every i, sequence in sequences {
    plan.offsets[i] + stored(sequence).size <= plan.size
      and plan.offsets[i] % sequence.alignment == 0
      and every j, other in sequences {
        agree(stored(sequence), plan.offsets[i], stored(other), plan.offsets[j])
      }
  }
}

spec fn can_write<T: Key>(existing: [T], sequences: [Sequence<T>], plan: Plan) -> Bool {
  existing.size <= plan.size
    and is_consistent(sequences, plan)
    and every i, sequence in sequences { agree(stored(sequence), plan.offsets[i], existing, 0) }
}

// Whether the part of an array from `start` on has its share of a run of items.
spec fn is_written<T: Key>(items: [T], start: Int, run: [T], offset: Int) -> Bool {
  offset + run.size <= start + items.size and agree(run, offset, items, start)
}

proof fn plan_can_be_written<T: Key>(
  alphabet: Map<T, Symbol>,
  existing: [T],
  sequences: [Sequence<T>],
  known: [Int],
  numbered: [[Int]],
  alignments: [Alignment],
  plan: Plan,
) {
  require is_numbering(alphabet, existing, sequences, known, numbered)
    and plan.stores(known, numbered, alignments)
    and every i, sequence in sequences { alignments[i] == sequence.alignment }
  claim can_write(existing, sequences, plan)
}

// The tight layout of some of the sequences is no longer than the plain layout of them all.
proof fn plain_is_no_shorter<T: Key + Copy>(
  start: Size,
  needed: [Block],
  sequences: [Sequence<T>],
  picks: [Int],
) {
  require sequences.size <= longest_list,
    are_picked(needed, sequences.map(sequence => block_of(sequence)), picks)
  claim tight_size(start, needed) <= plain_size(start, sequences)

  spec blocks = sequences.map(sequence => block_of(sequence))
  spec sorted = sequences.sorted_by(sequence => -sequence.alignment)
  picks_are_no_larger(needed, blocks, picks)
  tight_end_shrinks(start, needed, blocks, 1)
  permutation_map(sorted, sequences, sequence => block_of(sequence))
  tight_beats_plain(start, blocks, sorted.map(sequence => block_of(sequence)))
}

proof fn plain_size_needs_items<T: Key + Copy>(start: Size, sequences: [Sequence<T>]) {
  require sequences.size <= longest_list
  claim plain_size(start, sequences) == start
    or any sequence in sequences { stored(sequence).size > 0 }
}

proof fn run_has_symbols<T: Key>(
  alphabet: Map<T, Symbol>,
  items: [T],
  symbols: [Int],
  run: [T],
  run_symbols: [Int],
  alignment: Alignment,
) {
  require are_numbered(alphabet, run, run_symbols)
    and symbols.size == items.size
    and every at, item in items { symbols[at] == (alphabet.get(item) else alphabet.size) }
  claim if has_run(items, run, alignment) { contains_aligned(symbols, run_symbols, alignment) }
}

proof fn contained_are_spare<T: Key>(
  alphabet: Map<T, Symbol>,
  existing: [T],
  sequences: [Sequence<T>],
  known: [Int],
  numbered: [[Int]],
  alignments: [Alignment],
) {
  require is_numbering(alphabet, existing, sequences, known, numbered)
    and alignments.size == sequences.size
    and every i, sequence in sequences { alignments[i] == sequence.alignment }
  claim every i, sequence in sequences {
    if is_contained(existing, sequences, i) { is_spare(known, numbered, alignments, i) }
  } by {
    run_has_symbols(alphabet, existing, known, stored(sequence), numbered[i], sequence.alignment)
  }
}

proof fn contained_need_no_room<T: Key + Copy>(
  alphabet: Map<T, Symbol>,
  existing: [T],
  sequences: [Sequence<T>],
  known: [Int],
  numbered: [[Int]],
  alignments: [Alignment],
) {
  require is_numbering(alphabet, existing, sequences, known, numbered)
    and alignments.size == sequences.size
    and existing.size <= longest_list
    and sequences.size <= longest_list
    and every i, sequence in sequences { alignments[i] == sequence.alignment }
  claim tight_size(existing.size, needed_blocks(known, numbered, alignments))
    <= plain_size(existing.size, without_contained(existing, sequences))

  spec kept = range_list(0, sequences.size).filter(i => not is_contained(existing, sequences, i))
  spec picks = range_list(0, sequences.size).map(i => kept.find_where(k => k == i) else 0)
  contained_are_spare(alphabet, existing, sequences, known, numbered, alignments)

  plain_is_no_shorter(
    existing.size,
    needed_blocks(known, numbered, alignments),
    without_contained(existing, sequences),
    picks,
  )
}

proof fn contained_are_hidden<T: Key>(
  alphabet: Map<T, Symbol>,
  existing: [T],
  sequences: [Sequence<T>],
  known: [Int],
  numbered: [[Int]],
  alignments: [Alignment],
  plan: Plan,
) {
  require is_numbering(alphabet, existing, sequences, known, numbered)
    and alignments.size == sequences.size
    and plan.hides_spares(known, numbered, alignments)
    and every i, sequence in sequences { alignments[i] == sequence.alignment }
  claim are_hidden(existing, sequences, plan.offsets)

  contained_are_spare(alphabet, existing, sequences, known, numbered, alignments)
}
