// Drops the sequences that are found inside others. What's left are the pieces.

import ./phase { Modulus, Phase }
import ./strategy { Strategy }
import ./trie { Node, Symbol, Trie, root }

// A run of items that has to be in the array. `end` is the deepest node that it ends with, and
// `phase` says where it may start so that all the sequences that it houses are aligned.
pub data Piece { length: Size, end: Node, phase: Phase }

// Where a sequence is, from the start of a piece.
pub data Home { piece: Size, offset: Size }

// The first piece is the array that's already there, even if that's empty.
pub const existing_piece = 0

// There's a home for each sequence.
pub data Nesting { pieces: List<Piece>, homes: List<Home> }

pub fn nest(
  trie: Trie,
  existing: [Symbol],
  sequences: [List<Symbol>],
  alignments: [Modulus],
  strategy: Strategy,
) -> Nesting {
  // Only the first of several equal requests looks for a home, and the others share it.
  var firsts = Map<(Node, Modulus), Size>()
  originals =
    List.filled_by(sequences.size, i => { firsts.get_or_insert((trie.ends[i], alignments[i]), i) })

  var seekers = firsts.values()
  var search = Search.new(trie, seekers, alignments)
  search.add_piece(trie, existing, Phase.at_zero(alignments))

  // Whatever contains a sequence is longer, so it has had its turn by the time that one does.
  seekers.sort_by_int(i => -sequences[i].size)

  // If the stricter sequences all have their homes first, none is left to shift a looser piece.
  if strategy is not :eager { seekers.sort_by_int(i => -alignments[i]) }

  for i in seekers {
    if search.homes[i] is none {
      search.add_piece(trie, sequences[i], Phase.multiples_of(alignments[i]))
    }
  }

  homes = originals.map(i => search.homes[i] else panic("a piece is its own sequence's home"))
  Nesting { pieces: search.pieces, homes }
}

data Seeker { sequence: Size, phase: Phase }

type Search {
  pieces: List<Piece>,
  homes: List<Home?>,

  // The sequences that still need a home, by their node. Those of one node differ in alignment.
  waiting: Map<Node, List<Seeker>>,

  // The root and the nodes in `waiting` link to themselves. Any other node links to one further
  // along its fallbacks, with none that's waiting in between. So a sequence that has its home
  // costs nothing more, however often it occurs.
  links: List<Node>,
}

fn Search.new(trie: Trie, seekers: [Size], alignments: [Modulus]) -> Search {
  var search = Search {
    pieces: [],
    homes: List<Home?>.filled(trie.ends.size, none),
    waiting: Map(),
    links: copy trie.fallbacks,
  }

  for i in seekers {
    node = trie.ends[i]
    if node == root {
      search.homes[i] = Home { piece: existing_piece, offset: 0 }
    } else {
      seeker = Seeker { sequence: i, phase: Phase.multiples_of(alignments[i]) }
      search.waiting.get_or_insert(node, []).push(seeker)
      search.links[node] = node
    }
  }

  search
}

// Adds a piece, and houses every waiting sequence that it contains and can align.
fn Search.add_piece(edit self, trie: Trie, symbols: [Symbol], phase: Phase) {
  var piece = Piece { length: symbols.size, end: root, phase }
  for at, symbol in symbols {
    piece.end = trie.step(piece.end, symbol)
    var found = @nearest_waiting(piece.end)
    while found != root {
      home = Home { piece: @pieces.size, offset: at + 1 - trie.depths[found] }
      @house(trie, found, home, edit piece.phase)
      found = @nearest_waiting(trie.fallbacks[found])
    }
  }

  @pieces.push(piece)
}

// Offers a home to a node's sequences. Each that takes it may make its piece's phase stricter.
fn Search.house(edit self, trie: Trie, node: Node, home: Home, edit phase: Phase) {
  edit seekers = @waiting[node]
  seekers.retain(seeker => {
    phase = phase.combined(seeker.phase.shifted(-home.offset)) else return true
    @homes[seeker.sequence] = home
    false
  })

  if seekers.is_empty() {
    @waiting.swap_remove(node)
    @links[node] = trie.fallbacks[node]
  }
}

// Returns the longest suffix of a node, itself included, that's waiting, or else the root.
fn Search.nearest_waiting(edit self, from: Node) -> Node {
  var node = from
  while @links[node] != node {
    @links[node] = @links[@links[node]]
    node = @links[node]
  }

  node
}
