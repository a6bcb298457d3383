// Turns items into symbols, so that the code in packing/ needn't know their type.

part of seqpool

// An item's symbol is one more than its number in the alphabet, which leaves 0 for `hole`.
fn batch_of<T: Key + Copy + Owned>(existing: [T], sequences: [Sequence<T>]) -> Batch {
  claim never panics
  claim terminates
  claim is_batch_of(result, existing, sequences)

  var alphabet = Map<T, Symbol>(), patterns = List<Pattern>()
  for i, sequence in sequences {
    invariant patterns.size == i and is_alphabet(alphabet)
    invariant every k in 0..i { is_pattern_of(alphabet, sequences[k], patterns[k]) }

    numbers = number(stored_form(sequence), edit alphabet)
    is_hole = mark_holes(numbers.size, sequence.holes)
    pattern =
      Pattern.filled_by(numbers.size, at => if is_hole[at] { hole } else { numbers[at] + 1 })
    patterns.push(pattern)
  }

  unmatched = alphabet.size
  Batch {
    existing: existing.map(item => (alphabet.get(item) else unmatched) + 1),
    patterns,
    alignments: sequences.map(sequence => sequence.alignment),
    symbol_count: unmatched + 2,
  }
}

// Returns the items' symbols. An item that's new to the alphabet gets the next one.
fn number<T: Key + Copy + Owned>(items: [T], edit alphabet: Map<T, Symbol>) -> List<Symbol> {
  proved require is_alphabet(alphabet)
  claim never panics
  claim terminates
  claim is_alphabet(alphabet) and are_numbered(alphabet, items, result)
  claim every item, symbol in old alphabet { alphabet.get(item) == symbol }

  var symbols = List<Symbol>.filled(items.size, 0)
  for at, item in items {
    invariant every k in 0..at { alphabet.get(items[k]) == symbols[k] }

    symbols[at] = alphabet.get_or_insert(item, alphabet.size)
  }

  symbols
}
