// Why what's proved of each stage adds up to a plan that stores every sequence, and is
// short enough.

part of planner

// What the planner was asked for.
spec data Inputs { existing: List<Int>, sequences: List<List<Int>>, alignments: List<Modulus> }

// Whether the trie and the nesting were made from these inputs, in a way that suits the strategy.
spec fn Inputs.is_nested(self, trie: Trie, nesting: Nesting, strategy: Strategy) -> Bool {
  trie.is_valid()
    and trie.sequences() == @sequences
    and @alignments.size == @sequences.size
    and are_pieces(nesting.pieces, trie)
    and nesting.pieces[existing_piece].text == @existing
    and nesting.houses_all(trie, @alignments)
    and are_shared(nesting.homes, @sequences, @alignments)
    and nesting.has_no_spare_piece(trie, @existing, @alignments, strategy)
}

// Where a piece starts in the array.
spec fn start_of(joined: Joined, layout: Layout, piece: Int) -> Int {
  place = joined.places.get(piece) else return 0
  (layout.starts.get(place.chain) else 0) + place.offset
}

// Where a sequence starts in the array.
spec fn offset_of(nesting: Nesting, joined: Joined, layout: Layout, i: Int) -> Int {
  home = nesting.homes.get(i) else return 0
  start_of(joined, layout, home.piece) + home.offset
}

proof fn sequence_is_placed(
  inputs: Inputs,
  trie: Trie,
  nesting: Nesting,
  strategy: Strategy,
  joined: Joined,
  layout: Layout,
  i: Int,
) {
  require inputs.is_nested(trie, nesting, strategy)
    and joined.places_all(nesting.pieces)
    and layout.has_all(joined.chains)
    and 0 <= i < inputs.sequences.size
  claim is_placed(
    layout.text,
    inputs.sequences[i],
    inputs.alignments[i],
    offset_of(nesting, joined, layout, i),
  )

  spec home = nesting.homes[i]
  spec piece = nesting.pieces[home.piece]
  spec start = start_of(joined, layout, home.piece)
  allows_through(piece.phase, start, Phase.multiples_of(inputs.alignments[i]), home.offset)
}

// Whether a strategy is sure to cost these inputs no room.
spec fn Inputs.is_safe_with(self, strategy: Strategy) -> Bool {
  strategy is :cautious
    or (strategy is :eager and every alignment in @alignments { alignment == 1 })
}

spec fn Inputs.tight_size(self) -> Int {
  tight_size(min(@existing.size, largest_size), needed_blocks(@existing, @sequences, @alignments))
}

// Each piece is a sequence that's needed, so the pieces take no more room than those do.
proof fn pieces_are_within(inputs: Inputs, trie: Trie, nesting: Nesting, strategy: Strategy) {
  spec pieces = nesting.pieces

  require inputs.is_nested(trie, nesting, strategy), inputs.is_safe_with(strategy)

  claim tight_size(pieces[existing_piece].length, piece_blocks(pieces)) <= inputs.tight_size()
  claim pieces.sum(piece => piece.length) <= inputs.tight_size()

  spec start = pieces[existing_piece].length
  spec needed = needed_blocks(inputs.existing, inputs.sequences, inputs.alignments)
  spec picks = pieces.map(piece => Int(piece.sequence))
  picks_are_no_larger(piece_blocks(pieces), needed, picks)
  tight_end_shrinks(start, piece_blocks(pieces), needed, 1)
  tight_size_covers(start, piece_blocks(pieces))
  prove pieces[1..].sum(piece => piece.length)
    == piece_blocks(pieces)[1..].sum(block => block.length)
}

proof fn chains_are_within(
  inputs: Inputs,
  trie: Trie,
  nesting: Nesting,
  strategy: Strategy,
  joined: Joined,
) {
  spec chains = joined.chains

  require inputs.is_nested(trie, nesting, strategy)
    and inputs.is_safe_with(strategy)
    and joined.places_all(nesting.pieces)
    and chains.sum(chain => chain.length) <= nesting.pieces.sum(piece => piece.length)
    and (strategy is not :cautious or joined.costs_no_room(nesting.pieces))

  claim can_be_tight(chains, strategy)
  claim tight_size(chains[0].length, chain_blocks(chains)) <= inputs.tight_size()

  pieces_are_within(inputs, trie, nesting, strategy)
  if strategy is :cautious {
    tight_end_shrinks(chains[0].length, chain_blocks(chains), piece_blocks(nesting.pieces), 1)
  } else {
    tight_size_covers(chains[0].length, chain_blocks(chains))
    prove chains[1..].sum(chain => chain.length)
      == chain_blocks(chains)[1..].sum(block => block.length)
  }
}

// A sequence lies within its piece, which is the existing array or a sequence that's needed.
proof fn spares_are_hidden(
  inputs: Inputs,
  trie: Trie,
  nesting: Nesting,
  strategy: Strategy,
  joined: Joined,
  layout: Layout,
  plan: Plan,
) {
  require inputs.is_nested(trie, nesting, strategy)
    and start_of(joined, layout, existing_piece) == 0
    and plan.offsets.size == nesting.homes.size
    and every i, offset in plan.offsets { offset == offset_of(nesting, joined, layout, i) }
  claim plan.hides_spares(inputs.existing, inputs.sequences, inputs.alignments)
  claim are_shared(plan.offsets, inputs.sequences, inputs.alignments)
}
