// Turns items into symbols, so that the code in packing/ needn't know their type.

part of seqpool

// The items' symbols count from 1, which leaves 0 for `hole`.
fn batch_of<T: Key + Copy + Owned>(existing: [T], sequences: [Sequence<T>]) -> Batch {
  claim never panics
  claim terminates
  claim is_batch_of(result, existing, sequences)

  var alphabet = Map<T, Symbol>(), patterns = List<Pattern>()
  patterns.reserve(sequences.size)
  for i, sequence in sequences {
    invariant patterns.size == i and is_alphabet(alphabet)
    invariant every k in 0..i { is_pattern_of(alphabet, sequences[k], patterns[k]) }

    patterns.push(pattern_of(sequence, edit alphabet))
  }

  // The items that no new sequence has can share one symbol, since none of them matches anything.
  unmatched = alphabet.size + 1
  Batch {
    existing: existing.map(item => alphabet.get(item) else unmatched),
    patterns,
    alignments: sequences.map(sequence => sequence.alignment),
    symbol_count: unmatched + 1,
  }
}

// An item that's new to the alphabet gets the next symbol.
fn pattern_of<T: Key + Copy + Owned>(
  sequence: Sequence<T>,
  edit alphabet: Map<T, Symbol>,
) -> Pattern {
  proved require is_alphabet(alphabet)
  claim never panics
  claim terminates
  claim is_alphabet(alphabet) and is_pattern_of(alphabet, sequence, result)
  claim every item, symbol in old alphabet { alphabet.get(item) == symbol }

  items = stored_form(sequence)
  var pattern = Pattern.filled(items.size, hole)
  for at, item in items {
    invariant every k in 0..at { alphabet.get(items[k]) == pattern[k] }

    pattern[at] = alphabet.get_or_insert(item, alphabet.size + 1)
  }

  spec numbered = pattern
  for turn, position in sequence.holes {
    invariant pattern.size == numbered.size and every at, symbol in pattern {
      symbol == if sequence.holes[..turn].has(at) { hole } else { numbered[at] }
    }

    if 0 <= position < pattern.size { pattern[position] = hole }
  }

  pattern
}
