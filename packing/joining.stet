// Joins pieces into chains, greedily by their longest overlaps, as in Ukkonen's algorithm for a
// short common superstring. A piece is a head while nothing is joined before it, and a tail while
// nothing is joined after it.

import ./containment { Piece, existing_piece }
import ./phase { Phase }
import ./strategy { Strategy }
import ./trie { Node, Trie }

// Pieces that overlap one another in a row, and where the first of them may start.
pub data Chain { length: Size, phase: Phase }

// Where a piece is, from the start of its chain.
pub data Place { chain: Size, offset: Size }

// The first chain begins with the existing array. There's a place for each piece.
pub data Joined { chains: List<Chain>, places: List<Place> }

// Where overlaps tie, the existing array goes first, then the longer piece, then the earlier one.
pub fn join(trie: Trie, pieces: [Piece], strategy: Strategy) -> Joined {
  var joiner = Joiner.new(trie, pieces, strategy)

  // In this order, the pieces that are long enough for an overlap are the first few.
  var order = List.filled_by(pieces.size, i => i)
  order[1..].sort_by_int(piece => -pieces[piece].length)
  longest = order.get(1).map(piece => pieces[piece].length) else 0

  var active = 1
  for overlap in reverse 1..longest {
    while active < pieces.size and pieces[order[active]].length > overlap { active += 1 }
    for piece in reverse order[1..active] { joiner.offer_head(trie, piece) }
    for piece in order[..active] { joiner.extend_tail(trie, piece, overlap) }
    joiner.cursors.clear()
  }

  joiner.finish(pieces)
}

// Nothing can go before the existing array, so its number is free to end a list of heads.
const no_head = existing_piece

type Member {
  // For a head, the node of its first items, and for a tail, the deepest node that it ends with.
  // Both get shallower as the overlap that's being tried gets shorter.
  prefix: Node,
  suffix: Node,

  // A head's chain, or none once it's no longer a head.
  chain: Chain?,

  // For a head or a tail, the piece at the other end of its chain.
  other_end: Size,

  // The piece that's joined after this one.
  next: Link? = none,

  // The next head that has the same prefix.
  next_head: Size = no_head,
}

data Link { piece: Size, overlap: Size }

// The first two heads in a node's list that haven't been ruled out. A tail may have to pass over
// the head of its own chain, so one position wouldn't keep it from searching the list again.
data Cursor { first: Size, second: Size }

type Joiner {
  strategy: Strategy,
  members: List<Member>,

  // The first head whose prefix is each node.
  first_heads: List<Size>,

  // The tails that end with one node, at one phase, can all use the same heads.
  cursors: Map<(Node, Phase), Cursor>,
}

fn Joiner.new(trie: Trie, pieces: [Piece], strategy: Strategy) -> Joiner {
  members = List.filled_by(pieces.size, i => {
    piece = pieces[i]
    Member {
      prefix: piece.end,
      suffix: piece.end,
      chain: Chain { length: piece.length, phase: piece.phase },
      other_end: i,
    }
  })

  Joiner { strategy, members, first_heads: List.filled(trie.size(), no_head), cursors: Map() }
}

// Shortens a head's prefix by one item, and puts it first in that prefix's list.
fn Joiner.offer_head(edit self, trie: Trie, piece: Size) {
  edit head = @members[piece]
  if head.chain is none { return }
  head.prefix = trie.parents[head.prefix]
  head.next_head = replace(edit @first_heads[head.prefix], piece)
}

// Joins a head after a tail, if there's one that overlaps it by exactly this much, and can be
// aligned there.
fn Joiner.extend_tail(edit self, trie: Trie, piece: Size, overlap: Size) {
  edit tail = @members[piece]
  if tail.next is not none { return }
  while trie.depths[tail.suffix] > overlap { tail.suffix = trie.fallbacks[tail.suffix] }

  node = tail.suffix
  if trie.depths[node] < overlap or @first_heads[node] == no_head { return }

  own_head = tail.other_end
  chain = @chain_of(own_head)
  var phase = chain.phase.shifted(chain.length - overlap)
  match @strategy {
    :eager => {}

    // The existing array is in no group, and a chain that isn't shifted has no remainder.
    :cautious => if piece == existing_piece or phase.remainder != 0 { return }

    // Only the alignment that the phase guarantees matters here, so many tails can share a cursor.
    :unshifted => phase = Phase.multiples_of(phase.modulus.gcd(phase.remainder))
  }

  head = @find_head(node, phase, own_head)
  if head != no_head { @link(piece, head, overlap) }
}

// Returns the first head in a node's list that can start at this phase, or else `no_head`. It
// passes over the tail's own head, which would close their chain into a ring.
fn Joiner.find_head(edit self, node: Node, phase: Phase, own_head: Size) -> Size {
  first = @first_heads[node]
  var cursor = @cursors.get((node, phase)) else Cursor { first, second: @members[first].next_head }

  while @is_ruled_out(cursor.first, phase) {
    cursor = Cursor { first: cursor.second, second: @members[cursor.second].next_head }
  }

  while @is_ruled_out(cursor.second, phase) { cursor.second = @members[cursor.second].next_head }
  @cursors[(node, phase)] = cursor

  if cursor.first == own_head { cursor.second } else { cursor.first }
}

fn Joiner.is_ruled_out(self, head: Size, phase: Phase) -> Bool {
  if head == no_head { return false }
  chain = @members[head].chain else return true
  match @strategy {
    :eager => chain.phase.combined(phase) is none
    :cautious => chain.phase != phase
    :unshifted => phase.modulus % chain.phase.modulus != 0
  }
}

fn Joiner.link(edit self, tail: Size, head: Size, overlap: Size) {
  first = @members[tail].other_end
  last = @members[head].other_end
  left = @chain_of(first)
  right = @chain_of(head)
  distance = left.length - overlap
  phase = left.phase.combined_at(right.phase, distance)
    else panic("a head is only chosen if it can be aligned")

  @members[tail].next = Link { piece: head, overlap }
  @members[head].chain = none
  @members[first].chain = Chain { length: distance + right.length, phase }
  @members[first].other_end = last
  @members[last].other_end = first
}

fn Joiner.chain_of(self, head: Size) -> Chain {
  @members[head].chain else panic("only a head is asked for its chain")
}

fn Joiner.finish(self, pieces: [Piece]) -> Joined {
  var chains = List<Chain>(), places = List.filled(@members.size, Place { chain: 0, offset: 0 })
  for head, member in @members {
    chain = member.chain else continue
    var piece = head, offset = 0
    loop {
      places[piece] = Place { chain: chains.size, offset }
      link = @members[piece].next else break
      offset += pieces[piece].length - link.overlap
      piece = link.piece
    }

    chains.push(chain)
  }

  Joined { chains, places }
}
