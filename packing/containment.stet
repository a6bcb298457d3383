// Drops the sequences that are found inside others. What's left are the pieces.

import ./phase { Modulus, Phase }
import ./strategy { Strategy }
import ./trie { Node, Symbol, Trie, root }

// A run of items that has to be in the array. `end` is the deepest node that it ends with, and
// `phase` says where it may start so that all the sequences that it houses are aligned.
pub data Piece { length: Size, end: Node, phase: Phase }

// Where a sequence is, from the start of a piece.
pub data Home { piece: Size, offset: Size }

// The first piece is the array that's already there, even if that's empty.
pub const existing_piece = 0

// There's a home for each sequence.
pub data Nesting { pieces: List<Piece>, homes: List<Home> }

data Seeker { sequence: Size, phase: Phase }

pub type Search {
  // Only the first of several equal requests looks for a home, and the others share it.
  seekers: List<Size>,

  // For each sequence, the seeker whose home it has.
  originals: List<Size>,

  pieces: List<Piece>,
  homes: List<Home?>,

  // The sequences that still need a home, by their node. Those of one node differ in alignment.
  waiting: Map<Node, List<Seeker>>,

  // The root and the nodes in `waiting` link to themselves. Any other node links to one further
  // along its fallbacks, with none that's waiting in between. So a sequence that has its home
  // costs nothing more, however often it occurs.
  links: List<Node>,
}

// Houses the sequences that are in the existing array, which is the same for every strategy.
pub fn Search.new(trie: Trie, existing: [Symbol], alignments: [Modulus]) -> Search {
  proved require trie.is_valid()

  var firsts = Map<(Node, Modulus), Size>()
  originals =
    List.filled_by(trie.ends.size, i => { firsts.get_or_insert((trie.ends[i], alignments[i]), i) })

  var search = Search {
    seekers: firsts.values(),
    originals,
    pieces: [],
    homes: List<Home?>.filled(trie.ends.size, none),
    waiting: Map(),
    links: copy trie.fallbacks,
  }

  for _, i in firsts {
    node = trie.ends[i]
    if node == root {
      search.homes[i] = Home { piece: existing_piece, offset: 0 }
    } else {
      seeker = Seeker { sequence: i, phase: Phase.multiples_of(alignments[i]) }
      search.waiting.get_or_insert(node, []).push(seeker)
      search.links[node] = node
    }
  }

  var piece = Piece { length: existing.size, end: root, phase: Phase.at_zero(alignments) }
  for at, symbol in existing {
    invariant piece.end < trie.size()

    piece.end = trie.step(piece.end, symbol)
    search.house_suffixes(trie, piece.end, at + 1, edit piece.phase)
  }

  search.pieces.push(piece)
  search
}

// Makes a piece of each sequence that still has no home when its turn comes.
pub fn nest(take search: Search, trie: Trie, alignments: [Modulus], strategy: Strategy) -> Nesting {
  // Whatever contains a sequence is longer, so it has had its turn by the time that one does.
  var turns = copy search.seekers
  turns.sort_by_int(i => -trie.paths[i].size)

  // If the stricter sequences all have their homes first, none is left to shift a looser piece.
  if strategy is not :eager { turns.sort_by_int(i => -alignments[i]) }

  for i in turns {
    if search.homes[i] is not none { continue }

    // An aligned copy will house this one. A piece of its own could be shifted out of that copy's
    // reach, and then both would be stored.
    if alignments[i] == 1 and search.waiting[trie.ends[i]].size > 1 { continue }

    search.add_piece(trie, i, Phase.multiples_of(alignments[i]))
  }

  homes =
    search.originals.map(i => search.homes[i] else panic("a piece is its own sequence's home"))

  Nesting { pieces: search.pieces, homes }
}

// Adds a sequence as a piece, and houses every waiting sequence that it contains and can align.
fn Search.add_piece(edit self, trie: Trie, sequence: Size, phase: Phase) {
  path = trie.paths[sequence]
  var piece = Piece { length: path.size, end: trie.ends[sequence], phase }

  // Most of the time goes on cache misses, and reading all the links first lets them overlap.
  links = path.map(node => @links[node])
  for at, link in links { @house_suffixes(trie, link, at + 1, edit piece.phase) }
  @pieces.push(piece)
}

// Offers homes to the waiting suffixes of a node, which ends at `end` in the piece being added.
fn Search.house_suffixes(edit self, trie: Trie, node: Node, end: Size, edit phase: Phase) {
  var found = @nearest_waiting(node)
  while found != root {
    @house(trie, found, Home { piece: @pieces.size, offset: end - trie.depths[found] }, edit phase)
    found = @nearest_waiting(trie.fallbacks[found])
  }
}

// Offers a home to a node's sequences. Each that takes it may make its piece's phase stricter.
fn Search.house(edit self, trie: Trie, node: Node, home: Home, edit phase: Phase) {
  edit seekers = @waiting[node]
  seekers.retain(seeker => {
    phase = phase.combined_at(seeker.phase, home.offset) else return true
    @homes[seeker.sequence] = home
    false
  })

  if seekers.is_empty() {
    @waiting.swap_remove(node)
    @links[node] = trie.fallbacks[node]
  }
}

// Returns the longest suffix of a node, itself included, that's waiting, or else the root.
fn Search.nearest_waiting(edit self, from: Node) -> Node {
  var node = from
  while @links[node] != node {
    @links[node] = @links[@links[node]]
    node = @links[node]
  }

  node
}
