// Why what's proved of each stage adds up to a plan that stores every sequence.

part of planner

// What the planner was asked for.
spec data Batch { existing: List<Int>, sequences: List<List<Int>>, alignments: List<Modulus> }

// Whether the trie and the nesting were made from this batch, in a way that suits the strategy.
spec fn Batch.is_nested(self, trie: Trie, nesting: Nesting, strategy: Strategy) -> Bool {
  trie.is_valid()
    and trie.spells(@sequences)
    and @alignments.size == @sequences.size
    and are_pieces(nesting.pieces, trie)
    and nesting.pieces[existing_piece].text == @existing
    and nesting.houses_all(trie, @alignments)
    and nesting.has_no_spare_piece(trie, @existing, @alignments, strategy)
}

// Where a piece starts in the array.
spec fn start_of(joined: Joined, layout: Layout, piece: Int) -> Int {
  place = joined.places.get(piece) else return 0
  (layout.starts.get(place.chain) else 0) + place.offset
}

// Where a sequence starts in the array.
spec fn offset_of(nesting: Nesting, joined: Joined, layout: Layout, i: Int) -> Int {
  home = nesting.homes.get(i) else return 0
  start_of(joined, layout, home.piece) + home.offset
}

proof fn piece_is_placed(nesting: Nesting, joined: Joined, layout: Layout, i: Int) {
  require joined.places_all(nesting.pieces),
    layout.has_all(joined.chains),
    0 <= i < nesting.pieces.size
  claim occurs_at(layout.text, nesting.pieces[i].text, start_of(joined, layout, i))
  claim nesting.pieces[i].phase.allows(start_of(joined, layout, i))

  spec place = joined.places[i]
  spec chain = joined.chains[place.chain]
  occurs_through(
    layout.text,
    chain.text,
    layout.starts[place.chain],
    nesting.pieces[i].text,
    place.offset,
  )
  allows_through(chain.phase, layout.starts[place.chain], nesting.pieces[i].phase, place.offset)
}

proof fn sequence_is_placed(
  batch: Batch,
  trie: Trie,
  nesting: Nesting,
  strategy: Strategy,
  joined: Joined,
  layout: Layout,
  i: Int,
) {
  require batch.is_nested(trie, nesting, strategy)
    and joined.places_all(nesting.pieces)
    and layout.has_all(joined.chains)
    and 0 <= i < batch.sequences.size
  claim is_placed(
    layout.text,
    batch.sequences[i],
    batch.alignments[i],
    offset_of(nesting, joined, layout, i),
  )

  spec home = nesting.homes[i]
  spec piece = nesting.pieces[home.piece]
  spec start = start_of(joined, layout, home.piece)
  piece_is_placed(nesting, joined, layout, home.piece)
  occurs_through(layout.text, piece.text, start, batch.sequences[i], home.offset)
  if home.piece != existing_piece or home.offset != 0 {
    allows_through(piece.phase, start, Phase.multiples_of(batch.alignments[i]), home.offset)
  }
}
