// Joins pieces into chains, greedily by their longest overlaps, as in Ukkonen's algorithm for a
// short common superstring. A piece is a head while nothing is joined before it, and a tail while
// nothing is joined after it.

part lemmas/joining

import ./containment { Piece, are_pieces, are_unshifted, existing_piece, piece_blocks }
import ./heads { Head, Heads, Listing }
import ./limits { largest_size }
import ./multiples { divides }
import ./phase { Phase, implies_through }
import ./room { Block, is_no_larger, no_block, overlap_is_no_larger, picks_are_no_larger }
import ./strategy { Strategy }
import ./text { has_suffix, occurs_at, occurs_through }
import ./trie { Node, Symbol, Trie, parent_is_prefix, root }

// Pieces that overlap one another in a row, and where the first of them may start.
pub data Chain { length: Size, phase: Phase, text: ProofOnly<List<Symbol>> }

// Where a piece is, from the start of its chain.
pub data Place { chain: Size, offset: Size }

// The first chain begins with the existing array. There's a place for each piece.
pub data Joined { chains: List<Chain>, places: List<Place> }

// Where overlaps tie, the existing array goes first, then the longer piece, then the earlier one.
pub fn join(trie: Trie, pieces: [Piece], strategy: Strategy) -> Joined {
  proved require can_join(trie, pieces, strategy)
  claim never panics
  claim terminates
  claim result.places_all(pieces)
  claim result.chains.sum(chain => chain.length) <= pieces.sum(piece => piece.length)
  claim if strategy is :cautious { result.costs_no_room(pieces) }

  var joiner = Joiner.new(trie, pieces, strategy)

  // In this order, the pieces that are long enough for an overlap are the first few.
  order = longest_first(pieces)
  longest = order.get(1).map(piece => pieces[piece].length) else 0

  var active = 1
  for overlap in reverse 1..longest {
    invariant joiner.is_valid(trie, pieces) and joiner.heads.strategy == strategy

    while active < pieces.size and pieces[order[active]].length > overlap { active += 1 }

    for piece in order[..active] { joiner.shorten_tail(trie, pieces, piece, overlap) }
    for piece in order[1..active] { joiner.offer_head(trie, pieces, piece) }
    for piece in order[..active] { joiner.extend_tail(trie, pieces, piece, overlap) }
    joiner.heads.clear()
  }

  joiner.finish(pieces)
}

// Returns the pieces' numbers: the existing array's, and then the others' from the longest down.
fn longest_first(pieces: [Piece]) -> List<Size> {
  proved require pieces.size > 0
  claim never panics
  claim terminates
  claim is_order(result, pieces)

  var others = List<Size>.filled_by(pieces.size - 1, i => i + 1)
  others.sort_by_int(piece => -pieces[piece].length)
  others.insert(0, existing_piece)
  others
}

type Member {
  // For a head, the node of its first items, and for a tail, the deepest node that it ends with.
  // Both get shallower as the overlap that's being tried gets shorter.
  prefix: Node,
  suffix: Node,

  // A head's chain, or none once it's no longer a head.
  chain: Chain?,

  // For a head or a tail, the piece at the other end of its chain.
  other_end: Size,

  // The piece that's joined after this one.
  next: Link? = none,
}

data Link { piece: Size, overlap: Size }

type Joiner {
  members: List<Member>,
  heads: Heads,

  // Whether a tail has ended with each node. Most heads start with none that has, and aren't
  // listed.
  is_wanted: List<Bool>,

  // Where each piece is so far.
  spots: ProofOnly<List<Spot>>,
}

fn Joiner.new(trie: Trie, pieces: [Piece], strategy: Strategy) -> Joiner {
  proved require can_join(trie, pieces, strategy)
  claim never panics
  claim terminates
  claim result.is_valid(trie, pieces) and result.heads.strategy == strategy

  members = List.filled_by(pieces.size, i => {
    piece = pieces[i]
    Member {
      prefix: piece.end,
      suffix: piece.end,
      chain: Chain { length: piece.length, phase: piece.phase, text: piece.text },
      other_end: i,
    }
  })

  spec spots = range_list(0, pieces.size).map(i => Spot { head: i, offset: 0 })
  proof pieces_are_chains(trie, pieces, strategy, members, spots)

  Joiner {
    members,
    heads: Heads.new(pieces.map(piece => piece.phase.modulus), strategy),
    is_wanted: List.filled(trie.size(), false),
    spots: proof_only(spots),
  }
}

// Shortens a tail's suffix to fit in the overlap, and asks for the heads that start with it.
fn Joiner.shorten_tail(edit self, trie: Trie, pieces: [Piece], piece: Size, overlap: Size) {
  proved require @is_valid(trie, pieces) and piece < pieces.size
  claim never panics
  claim terminates
  claim @is_valid(trie, pieces) and @heads.strategy == old @heads.strategy

  spec before = @members
  edit tail = @members[piece]
  if tail.next is not none { return }
  tail.suffix = shorten_suffix(trie, tail.suffix, overlap, proof_only(pieces[piece].text))
  if trie.depths[tail.suffix] == overlap { @is_wanted[tail.suffix] = true }
  proof chains_are_kept(pieces, @heads.strategy, before, @members, @spots)
}

// Shortens a head's prefix by one item, and lists it if a tail ends with that.
fn Joiner.offer_head(edit self, trie: Trie, pieces: [Piece], piece: Size) {
  proved require @is_valid(trie, pieces) and 0 < piece < pieces.size
  claim never panics
  claim terminates
  claim @is_valid(trie, pieces) and @heads.strategy == old @heads.strategy

  spec before = @members
  edit member = @members[piece]
  phase = member.chain?.phase else return
  proof if member.prefix != root { parent_is_prefix(trie, member.prefix) }
  node = trie.parents[member.prefix]
  member.prefix = node
  proof chains_are_kept(pieces, @heads.strategy, before, @members, @spots)
  if @is_wanted[node] {
    @heads.list(Head { length: pieces[piece].length, piece }, Listing { node, phase })
  }
}

// Joins a head after a tail, if there's one that overlaps it by exactly this much, and can be
// aligned there.
fn Joiner.extend_tail(edit self, trie: Trie, pieces: [Piece], piece: Size, overlap: Size) {
  proved require @is_valid(trie, pieces) and piece < pieces.size and overlap > 0
  claim never panics
  claim terminates
  claim @is_valid(trie, pieces) and @heads.strategy == old @heads.strategy

  tail = @members[piece]
  node = tail.suffix
  own_head = tail.other_end
  if tail.next is not none or trie.depths[node] != overlap { return }

  // The existing array is in none of the plain layout's groups, so overlapping it could cost room.
  if @heads.strategy is :cautious and piece == existing_piece { return }

  proof tail_ends_chain(pieces, @heads.strategy, @members, @spots, piece)
  chain = @chain_of(own_head)
  phase = chain.phase.shifted(chain.length - overlap)
  head = @heads.find(node, phase, own_head) else return
  proof head_can_be_aligned(@heads, chain.phase, chain.length - overlap, phase, node, head)
  @link(piece, head, overlap, proof_only(pieces), proof_only(trie.word(node)))
  @heads.unlist(head)

  // If the chain was shifted to suit that head, its own head now suits other tails.
  joined = @chain_of(own_head).phase
  if joined != chain.phase and @heads.listings[own_head] is some(listing) {
    own = Head { length: pieces[own_head].length, piece: own_head }
    @heads.list(own, Listing { node: listing.node, phase: joined })
  }
}

// Returns the deepest node that a text ends with, from this one up, that fits in the overlap.
fn shorten_suffix(trie: Trie, suffix: Node, overlap: Size, text: ProofOnly<List<Symbol>>) -> Node {
  proved require trie.is_valid() and suffix < trie.size() and has_suffix(text, trie.word(suffix))
  claim never panics
  claim terminates
  claim result < trie.size()
    and has_suffix(text, trie.word(result))
    and trie.depths[result] <= overlap

  var node = suffix
  while trie.depths[node] > overlap {
    decreases node

    node = trie.fallbacks[node]
  }

  node
}

// Joins a head after a tail. The tail ends with the `shared` symbols, and the head starts with
// them.
fn Joiner.link(
  edit self,
  tail: Size,
  head: Size,
  overlap: Size,
  pieces: ProofOnly<List<Piece>>,
  shared: ProofOnly<List<Symbol>>,
) {
  proved require can_link(pieces, @heads.strategy, @members, @spots, tail, head, shared)
    and shared.size == overlap
    and total_length(@members) <= largest_size
  claim never panics
  claim terminates
  claim are_chained(pieces, @heads.strategy, @members, @spots)
    and total_length(@members) <= total_length(old @members)
  claim if @heads.strategy is :cautious
      and costs_no_room(old @members, pieces)
      and tail != existing_piece {
    costs_no_room(@members, pieces)
  }

  claim identical(self, Joiner { ..old self, members: @members, spots: @spots })
    and keeps_heads(@members, old @members, head, (old @members)[tail].other_end)

  spec before = @members
  spec spots = @spots
  proof {
    tail_ends_chain(pieces, @heads.strategy, before, spots, tail)
    head_starts_chain(pieces, @heads.strategy, before, spots, head)
  }

  first = @members[tail].other_end
  last = @members[head].other_end
  left = @chain_of(first)
  right = @chain_of(head)
  distance = left.length - overlap
  phase = left.phase.combined_at(right.phase, distance)
    else panic("a head is only chosen if it can be aligned")

  chain = Chain {
    length: distance + right.length,
    phase,
    text: proof_only(left.text + right.text[overlap..]),
  }

  @members[tail].next = Link { piece: head, overlap }
  @members[head].chain = none
  @members[first].chain = chain
  @members[first].other_end = last
  @members[last].other_end = first
  @spots = proof_only(moved(spots, head, first, distance))

  proof {
    link_keeps_order(pieces, @heads.strategy, before, @members, spots, tail, head, shared, chain)
    link_keeps_texts(pieces, @heads.strategy, before, @members, spots, tail, head, shared, chain)
    link_saves_length(before, @members, tail, head, overlap, chain)
    if @heads.strategy is :cautious and costs_no_room(before, pieces) and tail != existing_piece {
      link_costs_no_room(pieces, before, @members, spots, tail, head, shared, chain)
    }
  }
}

fn Joiner.chain_of(self, head: Size) -> Chain {
  @members[head].chain else panic("only a head is asked for its chain")
}

fn Joiner.finish(self, pieces: [Piece]) -> Joined {
  proved require are_chained(pieces, @heads.strategy, @members, @spots)
  claim never panics
  claim terminates
  claim result.places_all(pieces)
  claim result.chains.sum(chain => chain.length) == total_length(@members)
  claim if @heads.strategy is :cautious and costs_no_room(@members, pieces) {
    result.costs_no_room(pieces)
  }

  var chains = List<Chain>(), places = List.filled(@members.size, Place { chain: 0, offset: 0 })
  spec var heads = List<Int>()
  prove @members[existing_piece].chain is not none and every spot in @spots {
    0 <= spot.head < pieces.size and @members[spot.head].chain is not none
  }

  for head, member in @members {
    invariant places.size == pieces.size and are_heads(heads, chains, @members, head)
    invariant every piece, spot in @spots {
      if spot.head < head {
        places[piece].chain < heads.size
          and heads[places[piece].chain] == spot.head
          and places[piece].offset == spot.offset
      }
    }

    chain = member.chain else continue
    @place_chain(pieces, head, chains.size, edit places)
    chains.push(chain)
    spec heads = heads + [head]
  }

  proof if @heads.strategy is :cautious and costs_no_room(@members, pieces) {
    chains_cost_no_room(pieces, @members, @spots, heads, Joined { chains, places })
  }

  Joined { chains, places }
}

// Places the pieces of the chain that starts at a head.
fn Joiner.place_chain(self, pieces: [Piece], head: Size, chain: Size, edit places: List<Place>) {
  proved require are_chained(pieces, @heads.strategy, @members, @spots)
    and places.size == pieces.size
    and head < pieces.size
    and @members[head].chain is not none
  claim never panics
  claim terminates
  claim places.size == pieces.size and every piece, spot in @spots {
    if spot.head == head {
      places[piece].chain == chain and places[piece].offset == spot.offset
    } else {
      places[piece] == (old places)[piece]
    }
  }

  var piece = head, offset = 0
  loop {
    invariant places.size == pieces.size
      and piece < pieces.size
      and @spots[piece].head == head
      and @spots[piece].offset == offset
    invariant every other, spot in @spots {
      if spot.head == head {
        other == piece
          or end_of(pieces, @spots, other) > end_of(pieces, @spots, piece)
          or (places[other].chain == chain and places[other].offset == spot.offset)
      } else {
        places[other] == (old places)[other]
      }
    }

    decreases largest_size - end_of(pieces, @spots, piece)

    places[piece] = Place { chain, offset }
    link = @members[piece].next else break
    offset += pieces[piece].length - link.overlap
    piece = link.piece
  }
}

// Other modules' claims are written in terms of these definitions.

pub spec fn can_join(trie: Trie, pieces: [Piece], strategy: Strategy) -> Bool {
  trie.is_valid()
    and are_pieces(pieces, trie)
    and (strategy is :eager or are_unshifted(pieces))
    and pieces.sum(piece => piece.length) <= largest_size
}

// Whether a chain has a piece at this offset, and aligns it wherever the chain may start.
pub spec fn Chain.holds(self, piece: Piece, offset: Int) -> Bool {
  occurs_at(@text, piece.text, offset) and @phase.implies(piece.phase, offset)
}

// Whether each chain is as long as its text, and the first can start at offset 0.
pub spec fn are_chains(chains: [Chain]) -> Bool {
  chains.size > 0 and chains[0].phase.remainder == 0 and every i, chain in chains {
    chain.length == chain.text.size
      and (i == 0 or (chain.length > 0 and not chain.phase.is_fixed()))
  }
}

// Whether every piece is at its place, and no chain is stricter than all its pieces are.
pub spec fn Joined.places_all(self, pieces: [Piece]) -> Bool {
  are_chains(@chains)
    and @places.size == pieces.size
    and @places.get(existing_piece) == Place { chain: 0, offset: 0 }
    and (every i, place in @places {
      place.chain < @chains.size and @chains[place.chain].holds(pieces[i], place.offset)
    })
    and every i in 1..@chains.size { has_modulus(pieces, @chains[i].phase.modulus) }
}

// Whether some piece other than the existing array has this modulus.
pub spec fn has_modulus(pieces: [Piece], modulus: Int) -> Bool {
  any i in 1..pieces.size { pieces[i].phase.modulus == modulus }
}

pub spec fn Chain.block(self) -> Block {
  Block { length: @length, alignment: max(@phase.modulus, 1) }
}

// The room that each chain needs after the first, which is in no group.
pub spec fn chain_blocks(chains: [Chain]) -> [Block] {
  opaque

  claim result.size == chains.size and every i, chain in chains {
    result[i] == if i == 0 { no_block() } else { chain.block() }
  }

  range_list(0, chains.size).map(i => if i == 0 { no_block() } else { chains[i].block() })
}

// Whether nothing is joined to the existing array, no chain is shifted, and no group has grown.
pub spec fn Joined.costs_no_room(self, pieces: [Piece]) -> Bool {
  @chains.size > 0
    and pieces.size > 0
    and @chains[0].length == pieces[existing_piece].length
    and (every chain in @chains { chain.phase.remainder == 0 })
    and is_no_larger(chain_blocks(@chains), piece_blocks(pieces))
}
