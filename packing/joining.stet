// Joins pieces into chains, greedily by their longest overlaps, as in Ukkonen's algorithm for a
// short common superstring. A piece is a head while nothing is joined before it, and a tail while
// nothing is joined after it.

part lemmas/joining

import ./containment { Piece, are_pieces, are_unshifted, existing_piece, piece_blocks }
import ./multiples { divides }
import ./phase { Phase, implies_through }
import ./room { Block, is_no_larger, no_block, overlap_is_no_larger, picks_are_no_larger }
import ./strategy { Strategy }
import ./text { has_suffix, occurs_at, occurs_through }
import ./trie { Node, Symbol, Trie, parent_is_prefix }

// Pieces that overlap one another in a row, and where the first of them may start.
pub data Chain { length: Size, phase: Phase, text: ProofOnly<List<Symbol>> }

// Where a piece is, from the start of its chain.
pub data Place { chain: Size, offset: Size }

// The first chain begins with the existing array. There's a place for each piece.
pub data Joined { chains: List<Chain>, places: List<Place> }

// Where overlaps tie, the existing array goes first, then the longer piece, then the earlier one.
pub fn join(trie: Trie, pieces: [Piece], strategy: Strategy) -> Joined {
  proved require can_join(trie, pieces, strategy)
  claim never panics
  claim terminates
  claim result.places_all(pieces)
  claim result.chains.sum(chain => chain.length) <= pieces.sum(piece => piece.length)
  claim if strategy is :cautious { result.costs_no_room(pieces) }

  var joiner = Joiner.new(trie, pieces, strategy)

  // In this order, the pieces that are long enough for an overlap are the first few.
  order = longest_first(pieces)
  longest = order.get(1).map(piece => pieces[piece].length) else 0

  var active = 1
  for overlap in reverse 1..longest {
    invariant joiner.is_valid(trie, pieces)
      and joiner.cursors.is_empty()
      and joiner.strategy == strategy
    invariant joiner.has_offered(trie, pieces, overlap)

    while active < pieces.size and pieces[order[active]].length > overlap {
      invariant 1 <= active <= pieces.size
        and every k in 1..active { pieces[order[k]].length > overlap }

      active += 1
    }

    joiner.offer_heads(trie, order[1..active], overlap, proof_only(pieces))
    for piece in order[..active] {
      invariant joiner.is_valid(trie, pieces) and joiner.strategy == strategy
      invariant joiner.has_offered(trie, pieces, overlap)
        and joiner.has_lists(trie, pieces, overlap)

      joiner.extend_tail(trie, piece, overlap, proof_only(pieces))
    }

    joiner.cursors.clear()
  }

  joiner.finish(pieces)
}

// Returns the pieces' numbers: the existing array's, and then the others' from the longest down.
fn longest_first(pieces: [Piece]) -> List<Size> {
  proved require pieces.size > 0
  claim never panics
  claim terminates
  claim is_order(result, pieces)

  var others = List<Size>.filled_by(pieces.size - 1, i => i + 1)
  others.sort_by_int(piece => -pieces[piece].length)
  others.insert(0, existing_piece)
  others
}

// Nothing can go before the existing array, so its number is free to end a list of heads.
const no_head = existing_piece

type Member {
  // For a head, the node of its first items, and for a tail, the deepest node that it ends with.
  // Both get shallower as the overlap that's being tried gets shorter.
  prefix: Node,
  suffix: Node,

  // A head's chain, or none once it's no longer a head.
  chain: Chain?,

  // For a head or a tail, the piece at the other end of its chain.
  other_end: Size,

  // The piece that's joined after this one.
  next: Link? = none,

  // The next head that has the same prefix.
  next_head: Size = no_head,

  // How many heads that list has, from this one on.
  height: ProofOnly<Height> = proof_only(Height { value: 0 }),
}

data Link { piece: Size, overlap: Size }

// The first two heads in a node's list that haven't been ruled out. A tail may have to pass over
// the head of its own chain, so one position wouldn't keep it from searching the list again.
data Cursor { first: Size, second: Size }

type Joiner {
  strategy: Strategy,
  members: List<Member>,

  // The first head whose prefix is each node.
  first_heads: List<Size>,

  // The tails that end with one node, at one phase, can all use the same heads.
  cursors: Map<(Node, Phase), Cursor>,

  // Where each piece is so far.
  spots: ProofOnly<List<Spot>>,
}

fn Joiner.new(trie: Trie, pieces: [Piece], strategy: Strategy) -> Joiner {
  proved require can_join(trie, pieces, strategy)
  claim never panics
  claim terminates
  claim result.is_valid(trie, pieces) and result.cursors.is_empty() and result.strategy == strategy
  claim every head in result.first_heads { head == no_head }
  claim every i, member in result.members { member.prefix == pieces[i].end }

  members = List.filled_by(pieces.size, i => {
    piece = pieces[i]
    Member {
      prefix: piece.end,
      suffix: piece.end,
      chain: Chain { length: piece.length, phase: piece.phase, text: piece.text },
      other_end: i,
    }
  })

  spec spots = range_list(0, pieces.size).map(i => Spot { head: i, offset: 0 })
  proof pieces_are_chains(trie, pieces, strategy, members, spots)

  first_heads = List<Size>.filled(trie.size(), no_head)
  Joiner { strategy, members, first_heads, cursors: Map(), spots: proof_only(spots) }
}

// Lists the heads among these pieces, which are all those that are longer than the overlap.
fn Joiner.offer_heads(
  edit self,
  trie: Trie,
  active: [Size],
  overlap: Size,
  pieces: ProofOnly<List<Piece>>,
) {
  proved require @is_valid(trie, pieces)
    and @has_offered(trie, pieces, overlap + 1)
    and are_active(active, pieces, overlap)
  claim never panics
  claim terminates
  claim @is_valid(trie, pieces)
    and @has_offered(trie, pieces, overlap)
    and @has_lists(trie, pieces, overlap)
  claim @strategy == old @strategy and identical(@cursors, old @cursors)

  for at, piece in reverse active {
    invariant every i in 1..pieces.size { @prefix_depth(trie, i) >= min(overlap, pieces[i].length) }
    invariant every k in 0..active.size {
      if @members[active[k]].chain is not none {
        @prefix_depth(trie, active[k]) == if k < at { overlap + 1 } else { overlap }
      }
    }

    @offer_head(trie, piece, proof_only(overlap), pieces)
  }
}

// Shortens a head's prefix by one item, and puts it first in that prefix's list.
fn Joiner.offer_head(
  edit self,
  trie: Trie,
  piece: Size,
  overlap: ProofOnly<Size>,
  pieces: ProofOnly<List<Piece>>,
) {
  proved require @is_valid(trie, pieces)
    and @has_lists(trie, pieces, overlap)
    and 0 < piece < pieces.size
    and pieces[piece].length > overlap
    and (@members[piece].chain is none or @prefix_depth(trie, piece) == overlap + 1)
  claim never panics
  claim terminates
  claim @is_valid(trie, pieces) and @has_lists(trie, pieces, overlap)
  claim @strategy == old @strategy and identical(@cursors, old @cursors)
  claim keeps_chains(@members, old @members)
  claim every i in 0..pieces.size {
    if i == piece and @members[i].chain is not none {
      @prefix_depth(trie, i) == overlap
    } else {
      @members[i].prefix == (old @members)[i].prefix
    }
  }

  spec before = self
  edit head = @members[piece]
  if head.chain is none { return }
  proof { parent_is_prefix(trie, head.prefix) }

  head.prefix = trie.parents[head.prefix]
  head.next_head = replace(edit @first_heads[head.prefix], piece)
  head.height = proof_only(Height { value: before.members[head.next_head].height.value + 1 })
  proof chains_are_kept(pieces, @strategy, before.members, @members, @spots)
}

// Joins a head after a tail, if there's one that overlaps it by exactly this much, and can be
// aligned there.
fn Joiner.extend_tail(
  edit self,
  trie: Trie,
  piece: Size,
  overlap: Size,
  pieces: ProofOnly<List<Piece>>,
) {
  proved require @is_valid(trie, pieces)
    and @has_offered(trie, pieces, overlap)
    and @has_lists(trie, pieces, overlap)
    and @has_cursors(trie, pieces, overlap)
    and piece < pieces.size
    and overlap > 0
  claim never panics
  claim terminates
  claim @is_valid(trie, pieces)
    and @has_offered(trie, pieces, overlap)
    and @has_lists(trie, pieces, overlap)
  claim @has_cursors(trie, pieces, overlap) and @strategy == old @strategy

  spec before = @members
  edit tail = @members[piece]
  if tail.next is not none { return }
  node = shorten_suffix(trie, tail.suffix, overlap, proof_only(pieces[piece].text))
  tail.suffix = node
  own_head = tail.other_end
  proof chains_are_kept(pieces, @strategy, before, @members, @spots)
  if trie.depths[node] < overlap or @first_heads[node] == no_head { return }

  chain = @chain_of(own_head)
  var phase = chain.phase.shifted(chain.length - overlap)
  spec exact = phase
  match @strategy {
    :eager => {}

    // The existing array is in no group, and a chain that isn't shifted has no remainder.
    :cautious => if piece == existing_piece or phase.remainder != 0 { return }

    // Only the alignment that the phase guarantees matters here, so many tails can share a cursor.
    :unshifted => phase = Phase.multiples_of(phase.modulus.gcd(phase.remainder))
  }

  head = @find_head(node, phase, own_head, proof_only(trie), pieces, proof_only(overlap))
  if head == no_head { return }
  proof head_can_be_aligned(
    pieces,
    @strategy,
    @members,
    @spots,
    chain.phase,
    chain.length - overlap,
    exact,
    phase,
    head,
  )
  @link(piece, head, overlap, pieces, proof_only(trie.word(node)))
}

// Returns the deepest node that a text ends with, from this one up, that fits in the overlap.
fn shorten_suffix(trie: Trie, suffix: Node, overlap: Size, text: ProofOnly<List<Symbol>>) -> Node {
  proved require trie.is_valid() and suffix < trie.size() and has_suffix(text, trie.word(suffix))
  claim never panics
  claim terminates
  claim result < trie.size()
    and has_suffix(text, trie.word(result))
    and trie.depths[result] <= overlap

  var node = suffix
  while trie.depths[node] > overlap {
    decreases node

    node = trie.fallbacks[node]
  }

  node
}

// Returns the first head in a node's list that can start at this phase, or else `no_head`. It
// passes over the tail's own head, which would close their chain into a ring.
fn Joiner.find_head(
  edit self,
  node: Node,
  phase: Phase,
  own_head: Size,
  trie: ProofOnly<Trie>,
  pieces: ProofOnly<List<Piece>>,
  overlap: ProofOnly<Size>,
) -> Size {
  proved require @has_lists(trie, pieces, overlap)
    and @has_cursors(trie, pieces, overlap)
    and can_move(@members)
    and node < @first_heads.size
    and trie.word(node).size == overlap
  claim never panics
  claim terminates
  claim identical(self, Joiner { ..old self, cursors: @cursors })
    and @has_cursors(trie, pieces, overlap)
  claim is_listed(@members, pieces, node, overlap, result)
  claim result == no_head
    or (result != own_head
      and @members[result].chain is some(chain)
      and can_start(@strategy, chain.phase, phase))

  first = @first_heads[node]
  var cursor = @cursors.get((node, phase)) else Cursor { first, second: @members[first].next_head }

  while @is_ruled_out(cursor.first, phase) {
    invariant is_cursor(@members, pieces, node, overlap, cursor)
    decreases @members[cursor.first].height.value

    cursor = Cursor { first: cursor.second, second: @members[cursor.second].next_head }
  }

  spec found = cursor.first
  while @is_ruled_out(cursor.second, phase) {
    invariant is_cursor(@members, pieces, node, overlap, cursor) and cursor.first == found
    decreases @members[cursor.second].height.value

    cursor.second = @members[cursor.second].next_head
  }

  @cursors[(node, phase)] = cursor

  if cursor.first == own_head { cursor.second } else { cursor.first }
}

fn Joiner.is_ruled_out(self, head: Size, phase: Phase) -> Bool {
  if head == no_head { return false }
  chain = @members[head].chain else return true
  not can_start(@strategy, chain.phase, phase)
}

// Whether the strategy lets a chain that has the phase `own` start at another.
fn can_start(strategy: Strategy, own: Phase, phase: Phase) -> Bool {
  require not own.is_fixed()

  match strategy {
    :eager => phase.combined(own) is not none
    :cautious => own == phase
    :unshifted => phase.modulus % own.modulus == 0
  }
}

// Joins a head after a tail. The tail ends with the `shared` symbols, and the head starts with
// them.
fn Joiner.link(
  edit self,
  tail: Size,
  head: Size,
  overlap: Size,
  pieces: ProofOnly<List<Piece>>,
  shared: ProofOnly<List<Symbol>>,
) {
  proved require can_link(pieces, @strategy, @members, @spots, tail, head, shared)
    and shared.size == overlap
    and total_length(@members) <= 1 << 56
  claim never panics
  claim terminates
  claim are_chained(pieces, @strategy, @members, @spots)
    and total_length(@members) <= total_length(old @members)
  claim if @strategy is :cautious
      and costs_no_room(old @members, pieces)
      and tail != existing_piece {
    costs_no_room(@members, pieces)
  }

  claim identical(self, Joiner { ..old self, members: @members, spots: @spots })
    and keeps_lists(@members, old @members)

  spec before = @members
  spec spots = @spots
  proof {
    tail_ends_chain(pieces, @strategy, before, spots, tail)
    head_starts_chain(pieces, @strategy, before, spots, head)
    two_chains_fit(before, before[tail].other_end, head)
  }

  first = @members[tail].other_end
  last = @members[head].other_end
  left = @chain_of(first)
  right = @chain_of(head)
  distance = left.length - overlap
  phase = left.phase.combined_at(right.phase, distance)
    else panic("a head is only chosen if it can be aligned")

  chain = Chain {
    length: distance + right.length,
    phase,
    text: proof_only(left.text + right.text[overlap..]),
  }

  @members[tail].next = Link { piece: head, overlap }
  @members[head].chain = none
  @members[first].chain = chain
  @members[first].other_end = last
  @members[last].other_end = first
  @spots = proof_only(moved(spots, head, first, distance))

  proof {
    prove are_linked(before, @members, tail, head, overlap, chain)
    link_keeps_order(pieces, @strategy, before, @members, spots, tail, head, shared, chain)
    link_keeps_texts(pieces, @strategy, before, @members, spots, tail, head, shared, chain)
    link_saves_length(before, @members, tail, head, overlap, chain)
    if @strategy is :cautious and costs_no_room(before, pieces) and tail != existing_piece {
      link_costs_no_room(pieces, before, @members, spots, tail, head, shared, chain)
    }
  }
}

fn Joiner.chain_of(self, head: Size) -> Chain {
  @members[head].chain else panic("only a head is asked for its chain")
}

fn Joiner.finish(self, pieces: [Piece]) -> Joined {
  proved require are_chained(pieces, @strategy, @members, @spots)
  claim never panics
  claim terminates
  claim result.places_all(pieces)
  claim result.chains.sum(chain => chain.length) == total_length(@members)
  claim if @strategy is :cautious and costs_no_room(@members, pieces) {
    result.costs_no_room(pieces)
  }

  var chains = List<Chain>(), places = List.filled(@members.size, Place { chain: 0, offset: 0 })
  spec var heads = List<Int>()
  prove @members[existing_piece].chain is not none and every spot in @spots {
    0 <= spot.head < pieces.size and @members[spot.head].chain is not none
  } by {
    unfold have_texts(pieces, @strategy, @members, @spots)
  }

  for head, member in @members {
    invariant places.size == pieces.size and are_heads(heads, chains, @members, head)
    invariant chains.sum(chain => chain.length) == total_length(@members[..head])
    invariant every piece, spot in @spots {
      if spot.head < head {
        places[piece].chain < heads.size
          and heads[places[piece].chain] == spot.head
          and places[piece].offset == spot.offset
      }
    }

    chain = member.chain else continue
    @place_chain(pieces, head, chains.size, edit places)
    chains.push(chain)
    spec heads = heads + [head]
  }

  proof if @strategy is :cautious and costs_no_room(@members, pieces) {
    chains_cost_no_room(pieces, @members, @spots, heads, Joined { chains, places })
  }

  Joined { chains, places }
}

// Places the pieces of the chain that starts at a head.
fn Joiner.place_chain(self, pieces: [Piece], head: Size, chain: Size, edit places: List<Place>) {
  proved require are_chained(pieces, @strategy, @members, @spots)
    and places.size == pieces.size
    and head < pieces.size
    and @members[head].chain is not none
  claim never panics
  claim terminates
  claim places.size == pieces.size and every piece, spot in @spots {
    if spot.head == head {
      places[piece].chain == chain and places[piece].offset == spot.offset
    } else {
      places[piece] == (old places)[piece]
    }
  }

  var piece = head, offset = 0
  loop {
    invariant places.size == pieces.size
      and piece < pieces.size
      and @spots[piece].head == head
      and @spots[piece].offset == offset
    invariant every other, spot in @spots {
      if spot.head == head {
        other == piece
          or end_of(pieces, @spots, other) > end_of(pieces, @spots, piece)
          or (places[other].chain == chain and places[other].offset == spot.offset)
      } else {
        places[other] == (old places)[other]
      }
    }

    decreases (1 << 56) - end_of(pieces, @spots, piece)

    places[piece] = Place { chain, offset }
    link = @members[piece].next else break
    offset += pieces[piece].length - link.overlap
    piece = link.piece
  }
}

// Other modules' claims are written in terms of these definitions.

pub spec fn can_join(trie: Trie, pieces: [Piece], strategy: Strategy) -> Bool {
  trie.is_valid()
    and are_pieces(pieces, trie)
    and (strategy is :eager or are_unshifted(pieces))
    and pieces.sum(piece => piece.length) <= 1 << 56
}

// Whether a chain has a piece at this offset, and aligns it wherever the chain may start.
pub spec fn Chain.holds(self, piece: Piece, offset: Int) -> Bool {
  occurs_at(@text, piece.text, offset) and @phase.implies(piece.phase, offset)
}

// Whether each chain is as long as its text, and the first can start at offset 0.
pub spec fn are_chains(chains: [Chain]) -> Bool {
  chains.size > 0 and chains[0].phase.remainder == 0 and every i, chain in chains {
    chain.length == chain.text.size
      and (i == 0 or (chain.length > 0 and not chain.phase.is_fixed()))
  }
}

// Whether every piece is at its place, and no chain is stricter than all its pieces are.
pub spec fn Joined.places_all(self, pieces: [Piece]) -> Bool {
  are_chains(@chains)
    and @places.size == pieces.size
    and @places.get(existing_piece) == Place { chain: 0, offset: 0 }
    and (every i, place in @places {
      place.chain < @chains.size and @chains[place.chain].holds(pieces[i], place.offset)
    })
    and every i in 1..@chains.size { has_modulus(pieces, @chains[i].phase.modulus) }
}

// Whether some piece other than the existing array has this modulus.
pub spec fn has_modulus(pieces: [Piece], modulus: Int) -> Bool {
  any i in 1..pieces.size { pieces[i].phase.modulus == modulus }
}

pub spec fn Chain.block(self) -> Block {
  Block { length: @length, alignment: max(@phase.modulus, 1) }
}

// The room that each chain needs after the first, which is in no group.
pub spec fn chain_blocks(chains: [Chain]) -> [Block] {
  opaque

  claim result.size == chains.size and every i, chain in chains {
    result[i] == if i == 0 { no_block() } else { chain.block() }
  }

  range_list(0, chains.size).map(i => if i == 0 { no_block() } else { chains[i].block() })
}

// Whether nothing is joined to the existing array, no chain is shifted, and no group has grown.
pub spec fn Joined.costs_no_room(self, pieces: [Piece]) -> Bool {
  @chains.size > 0
    and pieces.size > 0
    and @chains[0].length == pieces[existing_piece].length
    and (every chain in @chains { chain.phase.remainder == 0 })
    and is_no_larger(chain_blocks(@chains), piece_blocks(pieces))
}
