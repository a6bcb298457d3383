// Decides where each new sequence goes.

import ./containment { Nesting, Search, are_pieces, are_unshifted, nest }
import ./joining
import ./layout { lay_out }
import ./phase { Modulus }
import ./strategy { Strategy }
import ./trie { Symbol, Trie, has_symbols_below }

// An offset for each sequence, and the size that the array has with all of them in it.
pub data Plan { offsets: List<Size>, size: Size }

// Every symbol in the sequences is less than `symbol_count`. Those in `existing` needn't be.
// Returns the shortest of the strategies' plans, or none if they're all longer than `max_size`.
// strategy.stet says why that's never longer than the plain layout.
pub fn plan(
  existing: [Symbol],
  sequences: [List<Symbol>],
  alignments: [Modulus],
  symbol_count: Size,
  max_size: Size,
) -> Plan? {
  proved require has_symbols_below(sequences, symbol_count)
  proved require alignments.size == sequences.size
  claim if result is some(found) { found.size <= max_size }

  trie = Trie.new(sequences, symbol_count)
  search = Search.new(trie, existing, alignments)

  // Without alignment there's no padding, so sharing can't cost anything.
  if alignments.all(alignment => alignment == 1) {
    return arrange(trie, nest(search, trie, alignments, :eager), :eager, max_size)
  }

  eager = arrange(trie, nest(search, trie, alignments, :eager), :eager, max_size)

  // The other two strategies have the same pieces.
  nesting = nest(search, trie, alignments, :unshifted)
  cautious = arrange(trie, nesting, :cautious, max_size)
  unshifted = arrange(trie, nesting, :unshifted, max_size)
  [eager, cautious, unshifted].filter_map(found => found).min_by(found => found.size)
}

fn arrange(trie: Trie, nesting: Nesting, strategy: Strategy, max_size: Size) -> Plan? {
  proved require trie.is_valid() and are_pieces(nesting.pieces, trie)
  proved require strategy is :eager or are_unshifted(nesting.pieces)

  // No memory could hold such pieces, but ruling them out shows that no chain's length overflows.
  if nesting.pieces.sum(piece => i128(piece.length)) > 1 << 56 { return none }

  joined = joining.join(trie, nesting.pieces, strategy)
  layout = try lay_out(joined.chains, strategy, max_size)

  offsets: List<Size> = nesting.homes.map(home => {
    place = joined.places[home.piece]
    layout.starts[place.chain] + place.offset + home.offset
  })

  Plan { offsets, size: layout.size }
}
