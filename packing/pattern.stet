// Sequences with holes, as symbols.

import ./limits { longest_list }
import ./phase { Modulus }
import ./trie { Symbol, has_symbols_below }

// A sequence's symbols, with `hole` wherever it doesn't care what's stored. A sequence or a pattern
// that has no holes is *solid*.
pub type Pattern = List<Symbol>

// No item has this symbol.
pub const hole: Symbol = 0

// The existing array, and the sequences to add to it. Every symbol is below `symbol_count`.
pub data Batch {
  existing: List<Symbol>,
  patterns: List<Pattern>,
  alignments: List<Modulus>,
  symbol_count: Size,
}

// Returns a batch of just these sequences.
pub fn Batch.only(self, kept: [Size]) -> Batch {
  proved require @is_valid() and every i in kept { i < @patterns.size }
  claim never panics
  claim terminates
  claim result.is_valid() and result.existing == @existing
  claim result.patterns.size == kept.size and every turn, i in kept {
    result.patterns[turn] == @patterns[i] and result.alignments[turn] == @alignments[i]
  }

  Batch {
    existing: @existing,
    patterns: kept.map(i => @patterns[i]),
    alignments: kept.map(i => @alignments[i]),
    symbol_count: @symbol_count,
  }
}

// A symbol that a pattern cares about, and its position.
pub data Entry { at: Size, symbol: Symbol }

pub fn entries_of(pattern: [Symbol]) -> List<Entry> {
  claim never panics
  claim terminates
  claim are_entries(result, pattern)

  var entries = List<Entry>()
  for at, symbol in pattern {
    if symbol != hole { entries.push(Entry { at, symbol }) }
  }

  entries
}

// Whether there's an alignment for each pattern, and the existing array has no holes.
pub spec fn Batch.is_valid(self) -> Bool {
  @alignments.size == @patterns.size
    and 0 < @symbol_count <= longest_list
    and has_symbols_below(@patterns, @symbol_count)
    and every symbol in @existing { hole < symbol < @symbol_count }
}

// Whether these are all the symbols that a pattern cares about, and nothing else.
pub spec fn are_entries(entries: [Entry], pattern: [Int]) -> Bool {
  (every entry in entries {
    entry.symbol != hole and pattern.get(entry.at) == entry.symbol
  })
    and every at, symbol in pattern {
      symbol == hole or any entry in entries { entry.at == at }
    }
}

// Whether a pattern lies wholly within a text, with each symbol that it cares about on an equal
// one. So none of those is on a hole of the text's.
pub spec fn lies_at(text: [Int], pattern: [Int], offset: Int) -> Bool {
  opaque

  claim if result { 0 <= offset and offset + pattern.size <= text.size }

  0 <= offset
    and offset + pattern.size <= text.size
    and every at, symbol in pattern { symbol == hole or text[offset + at] == symbol }
}

// What lies in a pattern lies wherever that does.
pub proof fn lies_through(text: [Int], middle: [Int], middle_at: Int, pattern: [Int], at: Int) {
  require lies_at(text, middle, middle_at), lies_at(middle, pattern, at)
  claim lies_at(text, pattern, middle_at + at)
}
