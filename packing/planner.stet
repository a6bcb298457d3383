// Decides where each new sequence goes.

import ./containment
import ./joining
import ./layout { lay_out }
import ./phase { Modulus }
import ./trie { Symbol, Trie }

// An offset for each sequence, and the size that the array has with all of them in it.
pub data Plan { offsets: List<Size>, size: Size }

// Every symbol in the sequences is less than `symbol_count`. Those in `existing` needn't be.
// Returns none if the array would be longer than `max_size`.
pub fn plan(
  existing: [Symbol],
  sequences: [List<Symbol>],
  alignments: [Modulus],
  symbol_count: Size,
  max_size: Size,
) -> Plan? {
  claim if result is some(found) { found.size <= max_size }

  trie = Trie.new(sequences, symbol_count)
  nesting = containment.nest(trie, existing, sequences, alignments)
  joined = joining.join(trie, nesting.pieces)
  layout = try lay_out(joined.chains, max_size)

  offsets: List<Size> = nesting.homes.map(home => {
    place = joined.places[home.piece]
    layout.starts[place.chain] + place.offset + home.offset
  })

  Plan { offsets, size: layout.size }
}
