// Decides where each new sequence goes.

import ./containment
import ./trie { Symbol, Trie }

// An offset for each sequence, and the size that the array has with all of them in it.
pub data Plan { offsets: List<Size>, size: Size }

// Every symbol in the sequences is less than `symbol_count`. Those in `existing` needn't be.
pub fn plan(existing: [Symbol], sequences: [List<Symbol>], symbol_count: Size) -> Plan {
  trie = Trie.new(sequences, symbol_count)
  nesting = containment.nest(trie, existing, sequences)

  var starts = List<Size>(), size = 0
  for piece in nesting.pieces {
    starts.push(size)
    size += piece.length
  }

  Plan { offsets: nesting.homes.map(home => starts[home.piece] + home.offset), size }
}
