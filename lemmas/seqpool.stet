// Why what's proved of the planner's symbols is true of the items that they stand for.

part of seqpool

// Whether each item has a symbol of its own.
spec fn is_alphabet<T: Key>(alphabet: Map<T, Symbol>) -> Bool {
  every item, symbol in alphabet {
    symbol < alphabet.size
      and every other, other_symbol in alphabet { other_symbol != symbol or other == item }
  }
}

spec fn are_numbered<T: Key>(alphabet: Map<T, Symbol>, items: [T], symbols: [Int]) -> Bool {
  symbols.size == items.size
    and every at, item in items { alphabet.get(item) is some(symbol) and symbol == symbols[at] }
}

// Whether `known` has the existing array's symbols, and `numbered` has the sequences'.
spec fn is_numbering<T: Key>(
  alphabet: Map<T, Symbol>,
  existing: [T],
  sequences: [Sequence<T>],
  known: [Int],
  numbered: [[Int]],
) -> Bool {
  is_alphabet(alphabet)
    and known.size == existing.size
    and numbered.size == sequences.size
    and (every at, item in existing { known[at] == (alphabet.get(item) else alphabet.size) })
    and every i, sequence in sequences { are_numbered(alphabet, stored(sequence), numbered[i]) }
}

// Whether two runs of items, at these offsets, have the same item wherever they meet.
spec fn agree<T: Key>(first: [T], first_offset: Int, second: [T], second_offset: Int) -> Bool {
  every at, item in first {
    other = first_offset + at - second_offset
    if 0 <= other < second.size { second[other] == item }
  }
}

// Whether the sequences are aligned and inside the planned array, and agree with one another.
spec fn is_consistent<T: Key>(sequences: [Sequence<T>], plan: Plan) -> Bool {
  plan.offsets.size == sequences.size and every i, sequence in sequences {
    plan.offsets[i] + stored(sequence).size <= plan.size
      and plan.offsets[i] % sequence.alignment == 0
      and every j, other in sequences {
        agree(stored(sequence), plan.offsets[i], stored(other), plan.offsets[j])
      }
  }
}

spec fn can_write<T: Key>(existing: [T], sequences: [Sequence<T>], plan: Plan) -> Bool {
  existing.size <= plan.size
    and is_consistent(sequences, plan)
    and every i, sequence in sequences { agree(stored(sequence), plan.offsets[i], existing, 0) }
}

// Whether the part of an array from `start` on has its share of a run of items.
spec fn is_written<T: Key>(items: [T], start: Int, run: [T], offset: Int) -> Bool {
  offset + run.size <= start + items.size and agree(run, offset, items, start)
}

// Two runs of items agree if their symbols are in one text.
proof fn runs_agree<T: Key>(
  alphabet: Map<T, Symbol>,
  text: [Int],
  first: [T],
  first_symbols: [Int],
  first_offset: Int,
  second: [T],
  second_symbols: [Int],
  second_offset: Int,
) {
  require is_alphabet(alphabet)
    and are_numbered(alphabet, first, first_symbols)
    and second_symbols.size == second.size
    and (every at, item in second {
      second_symbols[at] == (alphabet.get(item) else alphabet.size)
    })
    and occurs_at(text, first_symbols, first_offset)
    and occurs_at(text, second_symbols, second_offset)
  claim agree(first, first_offset, second, second_offset)

  unfold occurs_at(text, first_symbols, first_offset)
  unfold occurs_at(text, second_symbols, second_offset)
  prove every at, item in first {
    if 0 <= first_offset + at - second_offset < second.size {
      second[first_offset + at - second_offset] == item
    }
  } by {
    prove text[first_offset + at] == first_symbols[at]
    prove text[second_offset + (first_offset + at - second_offset)]
      == second_symbols[first_offset + at - second_offset]
  }
}

proof fn plan_can_be_written<T: Key>(
  alphabet: Map<T, Symbol>,
  existing: [T],
  sequences: [Sequence<T>],
  known: [Int],
  numbered: [[Int]],
  alignments: [Alignment],
  plan: Plan,
) {
  require is_numbering(alphabet, existing, sequences, known, numbered)
    and plan.stores(known, numbered, alignments)
    and every i, sequence in sequences { alignments[i] == sequence.alignment }
  claim can_write(existing, sequences, plan)

  prove every i, sequence in sequences {
    agree(stored(sequence), plan.offsets[i], existing, 0)
  } by {
    runs_agree(
      alphabet,
      plan.text,
      stored(sequence),
      numbered[i],
      plan.offsets[i],
      existing,
      known,
      0,
    )
  }

  prove every i, sequence in sequences {
    every j, other in sequences {
      agree(stored(sequence), plan.offsets[i], stored(other), plan.offsets[j])
    }
  } by {
    runs_agree(
      alphabet,
      plan.text,
      stored(sequence),
      numbered[i],
      plan.offsets[i],
      stored(other),
      numbered[j],
      plan.offsets[j],
    )
  }
}

proof fn written_is_stored<T: Key>(
  existing: [T],
  array: [T],
  sequence: Sequence<T>,
  location: Location,
) {
  require existing.is_prefix_of(array)
    and location.length == sequence.items.size
    and location.offset % sequence.alignment == 0
    and agree(stored(sequence), location.offset, existing, 0)
    and is_written(array[existing.size..], existing.size, stored(sequence), location.offset)
  claim is_stored(array, sequence, location)

  prove every at, item in stored(sequence) { array[location.offset + at] == item }
  prove every at, item in sequence.items { stored(sequence)[at] == item }

  if sequence.terminator is some(terminator) {
    prove stored(sequence)[location.length] == terminator
  }
}

// The tight layout of some of the sequences is no longer than the plain layout of them all.
proof fn plain_is_no_shorter<T: Key + Copy>(
  start: Size,
  needed: [Block],
  sequences: [Sequence<T>],
  picks: [Int],
) {
  require sequences.size <= longest_list,
    are_picked(needed, sequences.map(sequence => block_of(sequence)), picks)
  claim tight_size(start, needed) <= plain_size(start, sequences)

  spec blocks = sequences.map(sequence => block_of(sequence))
  spec sorted = sequences.sorted_by(sequence => -sequence.alignment)
  picks_are_no_larger(needed, blocks, picks)
  tight_end_shrinks(start, needed, blocks, 1)
  permutation_map(sorted, sequences, sequence => block_of(sequence))
  tight_beats_plain(start, blocks, sorted.map(sequence => block_of(sequence)))
}

proof fn plain_size_needs_items<T: Key + Copy>(start: Size, sequences: [Sequence<T>]) {
  require sequences.size <= longest_list
  claim plain_size(start, sequences) == start
    or any sequence in sequences { stored(sequence).size > 0 }
}

proof fn run_has_symbols<T: Key>(
  alphabet: Map<T, Symbol>,
  items: [T],
  symbols: [Int],
  run: [T],
  run_symbols: [Int],
) {
  require are_numbered(alphabet, run, run_symbols)
    and symbols.size == items.size
    and every at, item in items { symbols[at] == (alphabet.get(item) else alphabet.size) }
  claim if has_run(items, run) { contains(symbols, run_symbols) }

  prove every at in 0..=items.size - run.size {
    if items[at..at + run.size] == run { occurs_at(symbols, run_symbols, at) }
  } by {
    prove every k in 0..run.size { items[at + k] == run[k] } by {
      prove items[at..at + run.size][k] == run[k]
    }

    unfold occurs_at(symbols, run_symbols, at)
  }
}

proof fn contained_are_spare<T: Key>(
  alphabet: Map<T, Symbol>,
  existing: [T],
  sequences: [Sequence<T>],
  known: [Int],
  numbered: [[Int]],
  alignments: [Alignment],
) {
  require is_numbering(alphabet, existing, sequences, known, numbered)
    and alignments.size == sequences.size
    and every i, sequence in sequences { alignments[i] == sequence.alignment }
  claim every i, sequence in sequences {
    if is_contained(existing, sequences, i) { is_spare(known, numbered, alignments, i) }
  } by {
    run_has_symbols(alphabet, existing, known, stored(sequence), numbered[i])
    prove every j, other in sequences {
      if has_run(stored(other), stored(sequence)) { contains(numbered[j], numbered[i]) }
    } by {
      run_has_symbols(alphabet, stored(other), numbered[j], stored(sequence), numbered[i])
    }

    unfold is_spare(known, numbered, alignments, i)
  }
}

proof fn contained_need_no_room<T: Key + Copy>(
  alphabet: Map<T, Symbol>,
  existing: [T],
  sequences: [Sequence<T>],
  known: [Int],
  numbered: [[Int]],
  alignments: [Alignment],
) {
  require is_numbering(alphabet, existing, sequences, known, numbered)
    and alignments.size == sequences.size
    and existing.size <= longest_list
    and sequences.size <= longest_list
    and every i, sequence in sequences { alignments[i] == sequence.alignment }
  claim tight_size(existing.size, needed_blocks(known, numbered, alignments))
    <= plain_size(existing.size, without_contained(existing, sequences))

  spec kept = range_list(0, sequences.size).filter(i => not is_contained(existing, sequences, i))
  spec picks = range_list(0, sequences.size).map(i => kept.find_where(k => k == i) else 0)
  contained_are_spare(alphabet, existing, sequences, known, numbered, alignments)
  prove every i in 0..sequences.size {
    is_contained(existing, sequences, i) or (picks[i] < kept.size and kept[picks[i]] == i)
  } by {
    prove range_list(0, sequences.size)[i] == i
  }

  plain_is_no_shorter(
    existing.size,
    needed_blocks(known, numbered, alignments),
    without_contained(existing, sequences),
    picks,
  )
}

proof fn contained_are_hidden<T: Key>(
  alphabet: Map<T, Symbol>,
  existing: [T],
  sequences: [Sequence<T>],
  known: [Int],
  numbered: [[Int]],
  alignments: [Alignment],
  plan: Plan,
) {
  require is_numbering(alphabet, existing, sequences, known, numbered)
    and alignments.size == sequences.size
    and plan.hides_spares(known, numbered, alignments)
    and every i, sequence in sequences { alignments[i] == sequence.alignment }
  claim are_hidden(existing, sequences, plan.offsets)

  contained_are_spare(alphabet, existing, sequences, known, numbered, alignments)
  unfold plan.hides_spares(known, numbered, alignments)
}
