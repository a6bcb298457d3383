// Drops the sequences that are found inside others. What's left are the pieces.

import ./trie { Node, Symbol, Trie, root }

// A run of items that has to be in the array. `end` is the deepest node that it ends with.
pub data Piece { length: Size, end: Node }

// Where a sequence is, from the start of a piece.
pub data Home { piece: Size, offset: Size }

// The first piece is the array that's already there, even if that's empty.
pub const existing_piece = 0

// The pieces after the first go from longest to shortest. There's a home for each sequence.
pub data Nesting { pieces: List<Piece>, homes: List<Home> }

pub fn nest(trie: Trie, existing: [Symbol], sequences: [List<Symbol>]) -> Nesting {
  // Only the first of several equal sequences looks for a home, and the others share it.
  var firsts = Map<Node, Size>()
  originals = List.filled_by(sequences.size, i => firsts.get_or_insert(trie.ends[i], i))
  var seekers = firsts.values()

  var search = Search.new(trie, seekers)
  search.add_piece(trie, existing)

  // Whatever contains a sequence is longer, so it has had its turn by the time that one does.
  seekers.sort_by_int(i => -sequences[i].size)
  for i in seekers {
    if search.homes[i] is none { search.add_piece(trie, sequences[i]) }
  }

  homes = originals.map(i => search.homes[i] else panic("a piece is its own sequence's home"))
  Nesting { pieces: search.pieces, homes }
}

type Search {
  pieces: List<Piece>,
  homes: List<Home?>,

  // The sequence that still needs a home, by its node.
  waiting: Map<Node, Size>,

  // The root and the nodes in `waiting` link to themselves. Any other node links to one further
  // along its fallbacks, with none that's waiting in between. So a sequence that has its home
  // costs nothing more, however often it occurs.
  links: List<Node>,
}

fn Search.new(trie: Trie, seekers: [Size]) -> Search {
  var search = Search {
    pieces: [],
    homes: List<Home?>.filled(trie.ends.size, none),
    waiting: Map(),
    links: copy trie.fallbacks,
  }

  for i in seekers {
    node = trie.ends[i]
    if node == root {
      search.homes[i] = Home { piece: existing_piece, offset: 0 }
    } else {
      search.waiting[node] = i
      search.links[node] = node
    }
  }

  search
}

// Adds a piece, and houses every waiting sequence that it contains.
fn Search.add_piece(edit self, trie: Trie, symbols: [Symbol]) {
  var node = root
  for at, symbol in symbols {
    node = trie.step(node, symbol)
    var found = @nearest_waiting(node)
    while found != root {
      @house(trie, found, Home { piece: @pieces.size, offset: at + 1 - trie.depths[found] })
      found = @nearest_waiting(trie.fallbacks[found])
    }
  }

  @pieces.push(Piece { length: symbols.size, end: node })
}

fn Search.house(edit self, trie: Trie, node: Node, home: Home) {
  @homes[@waiting[node]] = home
  @waiting.swap_remove(node)
  @links[node] = trie.fallbacks[node]
}

// Returns the longest suffix of a node, itself included, that's waiting, or else the root.
fn Search.nearest_waiting(edit self, from: Node) -> Node {
  var node = from
  while @links[node] != node {
    @links[node] = @links[@links[node]]
    node = @links[node]
  }

  node
}
