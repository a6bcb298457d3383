// Decides where each new sequence goes.

part lemmas/planner

import ./containment {
  Nesting, Search, are_pieces, are_shared, existing_piece, is_spare, nest, piece_blocks,
}
import ./joining { Joined, chain_blocks }
import ./layout { Layout, can_be_tight, lay_out }
import ./limits { largest_size }
import ./phase { Modulus, Phase, allows_through }
import ./room {
  Block, no_block, picks_are_no_larger, tight_end_shrinks, tight_size, tight_size_covers,
}
import ./strategy { Strategy }
import ./text { occurs_at }
import ./trie { Symbol, Trie, has_symbols_below }

// An offset for each sequence, and the size that the array has with all of them in it. Proofs also
// know that array's symbols.
pub data Plan { offsets: List<Size>, size: Size, text: ProofOnly<List<Symbol>> }

// Returns the shortest of the strategies' plans, or none if they're all longer than `max_size`.
// That's never longer than the tight layout of room.stet, and strategy.stet says why.
pub fn plan(
  existing: [Symbol],
  sequences: [List<Symbol>],
  alignments: [Modulus],
  symbol_count: Size,
  max_size: Size,
) -> Plan? {
  proved require has_symbols_below(sequences, symbol_count)
  proved require alignments.size == sequences.size
  claim never panics
  claim terminates
  claim if result is some(found) {
    found.size <= max_size and found.stores(existing, sequences, alignments)
  }

  claim is_within(
    result,
    tight_size(existing.size, needed_blocks(existing, sequences, alignments)),
    max_size,
  )
  claim if result is some(found) { found.hides_spares(existing, sequences, alignments) }
  claim if result is some(found) { are_shared(found.offsets, sequences, alignments) }

  trie = Trie.new(sequences, symbol_count)
  search = Search.new(trie, existing, alignments)
  inputs: ProofOnly<Inputs> = proof_only(Inputs { existing, sequences, alignments })

  // Without alignment there's no padding, so sharing can't cost anything.
  if alignments.all(alignment => alignment == 1) {
    return arrange(trie, nest(search, trie, alignments, :eager), :eager, max_size, inputs)
  }

  eager = arrange(trie, nest(search, trie, alignments, :eager), :eager, max_size, inputs)

  // The other two strategies have the same pieces.
  nesting = nest(search, trie, alignments, :unshifted)
  cautious = arrange(trie, nesting, :cautious, max_size, inputs)
  unshifted = arrange(trie, nesting, :unshifted, max_size, inputs)
  shorter(shorter(eager, cautious), unshifted)
}

// The first one wins a tie.
pub fn shorter(take first: Plan?, take second: Plan?) -> Plan? {
  if first is some(a) and second is some(b) and b.size < a.size {
    second
  } else {
    first else second
  }
}

fn arrange(
  trie: Trie,
  nesting: Nesting,
  strategy: Strategy,
  max_size: Size,
  inputs: ProofOnly<Inputs>,
) -> Plan? {
  proved require inputs.is_nested(trie, nesting, strategy)
  claim never panics
  claim terminates
  claim if result is some(found) {
    found.size <= max_size and found.stores(inputs.existing, inputs.sequences, inputs.alignments)
  }

  claim if result is some(found) {
    found.hides_spares(inputs.existing, inputs.sequences, inputs.alignments)
      and are_shared(found.offsets, inputs.sequences, inputs.alignments)
  }

  claim if inputs.is_safe_with(strategy) { is_within(result, inputs.tight_size(), max_size) }

  proof if inputs.is_safe_with(strategy) { pieces_are_within(inputs, trie, nesting, strategy) }

  // No memory could hold such pieces, but ruling them out shows that no chain's length overflows.
  if nesting.pieces.sum(piece => i128(piece.length)) > largest_size { return none }

  joined = joining.join(trie, nesting.pieces, strategy)
  proof if inputs.is_safe_with(strategy) {
    chains_are_within(inputs, trie, nesting, strategy, joined)
  }

  layout = try lay_out(joined.chains, strategy, max_size)

  prove every i in 0..nesting.homes.size {
    is_placed(
      layout.text,
      inputs.sequences[i],
      inputs.alignments[i],
      offset_of(nesting, joined, layout, i),
    )
  } by {
    sequence_is_placed(inputs, trie, nesting, strategy, joined, layout, i)
  }

  offsets = List<Size>.filled_by(nesting.homes.size, i => {
    home = nesting.homes[i]
    place = joined.places[home.piece]
    layout.starts[place.chain] + place.offset + home.offset
  })

  found = Plan { offsets, size: layout.size, text: layout.text }
  proof spares_are_hidden(inputs, trie, nesting, strategy, joined, layout, found)
  found
}

// Whether one array has the existing one at its start, and each sequence at its offset, aligned.
pub spec fn Plan.stores(self, existing: [Int], sequences: [[Int]], alignments: [Modulus]) -> Bool {
  @text.size == @size
    and occurs_at(@text, existing, 0)
    and @offsets.size == sequences.size
    and alignments.size == sequences.size
    and every i, offset in @offsets { is_placed(@text, sequences[i], alignments[i], offset) }
}

pub spec fn is_placed(text: [Int], sequence: [Int], alignment: Modulus, offset: Int) -> Bool {
  occurs_at(text, sequence, offset) and offset % alignment == 0
}

// Whether each sequence lies within the existing array, or within one that isn't spare.
pub spec fn Plan.hides_spares(
  self,
  existing: [Int],
  sequences: [[Int]],
  alignments: [Modulus],
) -> Bool {
  opaque

  @offsets.size == sequences.size and every i, offset in @offsets {
    end = offset + sequences[i].size
    end <= existing.size or any j, start in @offsets {
      not is_spare(existing, sequences, alignments, j)
        and start <= offset
        and end <= start + sequences[j].size
    }
  }
}

// Whether a plan has at most this many items, or else that many wouldn't have fitted.
pub spec fn is_within(found: Plan?, most: Int, max_size: Int) -> Bool {
  if found is some(fitted) { fitted.size <= most } else { most > max_size }
}

// The room that each sequence needs, which is none if it's spare.
pub spec fn needed_blocks(existing: [Int], sequences: [[Int]], alignments: [Modulus]) -> [Block] {
  opaque

  claim result.size == min(sequences.size, alignments.size) and every i, block in result {
    block
      == if is_spare(existing, sequences, alignments, i) {
        no_block()
      } else {
        Block { length: sequences[i].size, alignment: alignments[i] }
      }
  }

  range_list(0, min(sequences.size, alignments.size)).map(i => {
    if is_spare(existing, sequences, alignments, i) {
      no_block()
    } else {
      Block { length: sequences[i].size, alignment: alignments[i] }
    }
  })
}
