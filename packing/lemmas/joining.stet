// Why pieces are only joined where they agree and can be aligned, and why none is left out.

part of joining

// A piece's chain, by the number of its head, and the piece's offset in it.
spec data Spot { head: Int, offset: Int }

spec fn is_order(order: [Int], pieces: [Piece]) -> Bool {
  order.size == pieces.size
    and order.size > 0
    and order[0] == existing_piece
    and (every k in 1..order.size { 0 < order[k] < pieces.size })
    and (every piece in 1..pieces.size {
      any k in 1..order.size { order[k] == piece }
    })
    and every later in 1..order.size {
      every k in 1..later {
        order[k] != order[later] and pieces[order[k]].length >= pieces[order[later]].length
      }
    }
}

spec fn end_of(pieces: [Piece], spots: [Spot], piece: Int) -> Int {
  if 0 <= piece < min(pieces.size, spots.size) {
    spots[piece].offset + pieces[piece].length
  } else {
    0
  }
}

// Whether the links lead from each head through all of its chain's pieces, in the order that they
// end in, and the head and the tail know each other.
spec fn are_in_order(pieces: [Piece], members: [Member], spots: [Spot]) -> Bool {
  opaque

  members.size == pieces.size
    and spots.size == pieces.size
    and (every piece, spot in spots {
      0 <= spot.head < pieces.size
        and spot.offset >= 0
        and members[spot.head].chain is some(chain)
        and end_of(pieces, spots, piece) <= chain.length
        and (piece == spot.head or end_of(pieces, spots, piece) > end_of(pieces, spots, spot.head))
        and if members[piece].next is none {
          members[piece].other_end == spot.head
            and members[spot.head].other_end == piece
            and end_of(pieces, spots, piece) == chain.length
        }
    })
    and (every head, member in members {
      if member.chain is not none {
        spots[head] == Spot { head, offset: 0 }
          and member.other_end < pieces.size
          and spots[member.other_end].head == head
          and members[member.other_end].next is none
      }
    })
    and every piece, member in members {
      if member.next is some(link) {
        link.piece < pieces.size
          and link.overlap < pieces[link.piece].length
          and spots[link.piece]
            == Spot { head: spots[piece].head, offset: end_of(pieces, spots, piece) - link.overlap }
          and every other, spot in spots {
            if spot.head == spots[piece].head
                and end_of(pieces, spots, other) > end_of(pieces, spots, piece) {
              other == link.piece
                or end_of(pieces, spots, other) > end_of(pieces, spots, link.piece)
            }
          }
      }
    }
}

// Whether each chain has its pieces' symbols, and a phase that suits them all.
spec fn have_texts(pieces: [Piece], strategy: Strategy, members: [Member], spots: [Spot]) -> Bool {
  opaque

  members.size == pieces.size
    and spots.size == pieces.size
    and pieces.size > 0
    and members[existing_piece].chain is not none
    and (every i, piece in pieces {
      piece.length == piece.text.size
        and piece.phase.is_fixed() == (i == existing_piece)
        and (piece.phase.remainder == 0 or (strategy is :eager and i != existing_piece))
    })
    and (every piece, spot in spots {
      0 <= spot.head < pieces.size
        and members[spot.head].chain is some(chain)
        and chain.holds(pieces[piece], spot.offset)
    })
    and every head, member in members {
      if member.chain is some(chain) {
        chain.length == chain.text.size
          and (head == existing_piece
            or (chain.length > 0 and has_modulus(pieces, chain.phase.modulus)))
          and (chain.phase == pieces[head].phase or (strategy is :eager and head != existing_piece))
      }
    }
}

spec fn are_chained(pieces: [Piece], strategy: Strategy, members: [Member], spots: [Spot]) -> Bool {
  pieces.size > 0
    and members.size == pieces.size
    and spots.size == pieces.size
    and are_in_order(pieces, members, spots)
    and have_texts(pieces, strategy, members, spots)
}

spec fn Member.length(self) -> Int {
  if @chain is some(chain) { chain.length } else { 0 }
}

spec fn total_length(members: [Member]) -> Int { members.sum(member => member.length()) }

spec fn Member.block(self) -> Block {
  if @chain is some(chain) { chain.block() } else { no_block() }
}

spec fn member_blocks(members: [Member]) -> [Block] {
  opaque

  claim result.size == members.size and every i, member in members {
    result[i] == if i == existing_piece { no_block() } else { member.block() }
  }

  range_list(0, members.size)
    .map(i => if i == existing_piece { no_block() } else { members[i].block() })
}

// Whether nothing is joined to the existing array, and no group has grown.
spec fn costs_no_room(members: [Member], pieces: [Piece]) -> Bool {
  opaque

  members.size > 0
    and members[existing_piece].next is none
    and is_no_larger(member_blocks(members), piece_blocks(pieces))
}

spec fn Joiner.is_valid(self, trie: Trie, pieces: [Piece]) -> Bool {
  trie.is_valid()
    and are_chained(pieces, @heads.strategy, @members, @spots)
    and @is_wanted.size == trie.size()
    and total_length(@members) <= pieces.sum(piece => piece.length) <= largest_size
    and (@heads.strategy is not :cautious or costs_no_room(@members, pieces))
    and @heads.is_valid()
    and (every piece in pieces { @heads.knows(piece.phase.modulus) })
    and are_listed(trie, pieces, @members, @heads.listings)
    and every i, member in @members {
      member.suffix < trie.size()
        and has_suffix(pieces[i].text, trie.word(member.suffix))
        and member.prefix < trie.size()
        and (i == existing_piece
          or (pieces[i].length > 0 and occurs_at(pieces[i].text, trie.word(member.prefix), 0)))
    }
}

// Whether each listing is of a head, and has its chain's phase and a proper prefix of it.
spec fn are_listed(trie: Trie, pieces: [Piece], members: [Member], listings: [Listing?]) -> Bool {
  listings.size == pieces.size and members.size == pieces.size and every i, listing in listings {
    if listing is some(own) {
      i != existing_piece
        and members[i].chain is some(chain)
        and chain.phase == own.phase
        and occurs_at(pieces[i].text, trie.word(own.node), 0)
        and trie.word(own.node).size < pieces[i].length
    }
  }
}

spec fn keeps_chains(after: [Member], before: [Member]) -> Bool {
  after.size == before.size and every i, member in after {
    identical(member.chain, before[i].chain)
      and member.next == before[i].next
      and member.other_end == before[i].other_end
  }
}

// Whether all that's changed of the heads is that one has been taken, and another has a new chain.
spec fn keeps_heads(after: [Member], before: [Member], taken: Int, extended: Int) -> Bool {
  after.size == before.size and every i, member in after {
    member.prefix == before[i].prefix
      and member.suffix == before[i].suffix
      and if i == extended {
        member.chain is not none
      } else {
        i == taken or identical(member.chain, before[i].chain)
      }
  }
}

proof fn pieces_are_chains(
  trie: Trie,
  pieces: [Piece],
  strategy: Strategy,
  members: [Member],
  spots: [Spot],
) {
  require can_join(trie, pieces, strategy)
    and members.size == pieces.size
    and spots.size == pieces.size
    and every i, piece in pieces {
      spots[i] == Spot { head: i, offset: 0 }
        and members[i].other_end == i
        and members[i].next is none
        and members[i].chain is some(chain)
        and chain.length == piece.length
        and chain.phase == piece.phase
        and chain.text == piece.text
    }

  claim are_chained(pieces, strategy, members, spots)
  claim total_length(members) == pieces.sum(piece => piece.length)
  claim costs_no_room(members, pieces)

  prove member_blocks(members) == piece_blocks(pieces)
}

proof fn chains_are_kept(
  pieces: [Piece],
  strategy: Strategy,
  before: [Member],
  after: [Member],
  spots: [Spot],
) {
  require are_chained(pieces, strategy, before, spots), keeps_chains(after, before)
  claim are_chained(pieces, strategy, after, spots) and total_length(after) == total_length(before)
  claim if costs_no_room(before, pieces) { costs_no_room(after, pieces) }

  prove member_blocks(after) == member_blocks(before)
}

proof fn tail_ends_chain(
  pieces: [Piece],
  strategy: Strategy,
  members: [Member],
  spots: [Spot],
  tail: Int,
) {
  require are_chained(pieces, strategy, members, spots)
    and 0 <= tail < pieces.size
    and members[tail].next is none
  claim members[tail].other_end < pieces.size
    and spots[tail].head == members[tail].other_end
    and members[spots[tail].head].chain is some(chain)
    and chain.length == chain.text.size
    and has_suffix(chain.text, pieces[tail].text)
}

proof fn head_starts_chain(
  pieces: [Piece],
  strategy: Strategy,
  members: [Member],
  spots: [Spot],
  head: Int,
) {
  require are_chained(pieces, strategy, members, spots)
    and 0 <= head < pieces.size
    and members[head].chain is not none
  claim members[head].other_end < pieces.size
    and members[head].chain is some(chain)
    and chain.length == chain.text.size
    and occurs_at(chain.text, pieces[head].text, 0)
    and (strategy is :eager or chain.phase.remainder == 0)
}

// Whether a chain can go `distance` items into another, and only shift it if the strategy lets it.
spec fn can_align(strategy: Strategy, left: Phase, right: Phase, distance: Int) -> Bool {
  (left.implies(right, distance) or (strategy is :eager and right.implies(left, -distance)))
    and (strategy is not :cautious or left.modulus == right.modulus)
}

proof fn head_can_be_aligned(
  heads: Heads,
  left: Phase,
  distance: Int,
  phase: Phase,
  node: Node,
  head: Size,
) {
  require heads.suits(head, node, phase)
    and left.implies(phase, distance)
    and phase.implies(left, -distance)
    and left.modulus == phase.modulus
  claim heads.listings[head] is some(right)
    and can_align(heads.strategy, left, right.phase, distance)

  if heads.listings[head] is some(right) { implies_through(left, phase, distance, right.phase, 0) }
}

spec fn can_link(
  pieces: [Piece],
  strategy: Strategy,
  members: [Member],
  spots: [Spot],
  tail: Int,
  head: Int,
  shared: [Int],
) -> Bool {
  are_chained(pieces, strategy, members, spots)
    and 0 <= tail < pieces.size
    and 0 < head < pieces.size
    and members[tail].next is none
    and members[tail].other_end != head
    and members[tail].other_end < pieces.size
    and has_suffix(pieces[tail].text, shared)
    and occurs_at(pieces[head].text, shared, 0)
    and 0 < shared.size < pieces[head].length
    and members[members[tail].other_end].chain is some(left)
    and members[head].chain is some(right)
    and can_align(strategy, left.phase, right.phase, left.length - shared.size)
}

// The spots after one chain has been put `distance` items into another.
spec fn moved(spots: [Spot], from: Int, to: Int, distance: Int) -> [Spot] {
  spots.map(spot => if spot.head == from {
    Spot { head: to, offset: spot.offset + distance }
  } else {
    spot
  })
}

// Whether a tail and a head have been linked into this chain, and nothing else has changed.
spec fn are_linked(
  before: [Member],
  after: [Member],
  tail: Int,
  head: Int,
  overlap: Int,
  chain: Chain,
) -> Bool {
  after.size == before.size
    and 0 <= tail < before.size
    and 0 <= head < before.size
    and before[tail].other_end < before.size
    and before[tail].other_end != head
    and before[before[tail].other_end].chain is some(left)
    and before[head].chain is some(right)
    and chain.length == left.length + right.length - overlap
    and every i, member in after {
      first = before[tail].other_end
      last = before[head].other_end
      (if i == tail {
        member.next is some(link) and link.piece == head and link.overlap == overlap
      } else {
        member.next == before[i].next
      })
        and (if i == first {
          member.chain is some(own) and identical(own, chain)
        } else if i == head {
          member.chain is none
        } else {
          identical(member.chain, before[i].chain)
        })
        and member.other_end
          == if i == last { first } else if i == first { last } else { before[i].other_end }
    }
}

proof fn link_keeps_order(
  pieces: [Piece],
  strategy: Strategy,
  before: [Member],
  after: [Member],
  spots: [Spot],
  tail: Int,
  head: Int,
  shared: [Int],
  chain: Chain,
) {
  require can_link(pieces, strategy, before, spots, tail, head, shared),
    are_linked(before, after, tail, head, shared.size, chain)
  claim are_in_order(
    pieces,
    after,
    moved(
      spots,
      head,
      before[tail].other_end,
      before[before[tail].other_end].length() - shared.size,
    ),
  )

  spec first = before[tail].other_end
  spec distance = before[first].length() - shared.size
  spec now = moved(spots, head, first, distance)
  tail_ends_chain(pieces, strategy, before, spots, tail)
  prove every piece in 0..pieces.size {
    end_of(pieces, now, piece)
      == end_of(pieces, spots, piece) + if spots[piece].head == head { distance } else { 0 }
  }

  prove every piece in 0..pieces.size {
    if spots[piece].head == head { end_of(pieces, now, piece) > before[first].length() }
  }
}

proof fn link_keeps_texts(
  pieces: [Piece],
  strategy: Strategy,
  before: [Member],
  after: [Member],
  spots: [Spot],
  tail: Int,
  head: Int,
  shared: [Int],
  chain: Chain,
) {
  require can_link(pieces, strategy, before, spots, tail, head, shared)
    and are_linked(before, after, tail, head, shared.size, chain)
    and before[before[tail].other_end].chain is some(left)
    and before[head].chain is some(right)
    and shared.size <= right.text.size
    and chain.text == left.text + right.text[shared.size..]
    and chain.phase.implies(left.phase, 0)
    and chain.phase.implies(right.phase, left.length - shared.size)
    and (chain.phase == left.phase
      or (strategy is :eager
        and chain.phase.modulus == right.phase.modulus
        and not left.phase.is_fixed()))
  claim have_texts(
    pieces,
    strategy,
    after,
    moved(
      spots,
      head,
      before[tail].other_end,
      before[before[tail].other_end].length() - shared.size,
    ),
  )

  spec first = before[tail].other_end
  spec distance = before[first].length() - shared.size
  spec now = moved(spots, head, first, distance)
  head_starts_chain(pieces, strategy, before, spots, head)
  if before[first].chain is some(front) and before[head].chain is some(back) {
    occurs_through(
      front.text,
      pieces[tail].text,
      front.length - pieces[tail].text.size,
      shared,
      pieces[tail].text.size - shared.size,
    )
    prove every piece, spot in now {
      if spot.head == first { chain.holds(pieces[piece], spot.offset) }
    } by {
      if spots[piece].head == head {
        holds_through(chain, back, distance, pieces[piece], spots[piece].offset)
      } else {
        holds_through(chain, front, 0, pieces[piece], spots[piece].offset)
      }
    }
  }
}

proof fn holds_through(chain: Chain, inner: Chain, distance: Int, piece: Piece, offset: Int) {
  require occurs_at(chain.text, inner.text, distance),
    chain.phase.implies(inner.phase, distance),
    inner.holds(piece, offset)
  claim chain.holds(piece, distance + offset)
}

proof fn link_saves_length(
  before: [Member],
  after: [Member],
  tail: Int,
  head: Int,
  overlap: Int,
  chain: Chain,
) {
  require are_linked(before, after, tail, head, overlap, chain)
  claim total_length(after) == total_length(before) - overlap
}

// Whether these are the heads among the first `count` members, in order, and their chains.
spec fn are_heads(heads: [Int], chains: [Chain], members: [Member], count: Int) -> Bool {
  heads.size == chains.size
    and count <= members.size
    and (count == 0 or (heads.size > 0 and heads[0] == existing_piece))
    and (every i, head in heads {
      0 <= head < count and members[head].chain is some(chain) and identical(chain, chains[i])
    })
    and every later in 0..heads.size {
      every i in 0..later { heads[i] < heads[later] }
    }
}

// A cautious link is within one group, and at a multiple of its alignment.
proof fn link_costs_no_room(
  pieces: [Piece],
  before: [Member],
  after: [Member],
  spots: [Spot],
  tail: Int,
  head: Int,
  shared: [Int],
  chain: Chain,
) {
  require can_link(pieces, :cautious, before, spots, tail, head, shared)
    and are_linked(before, after, tail, head, shared.size, chain)
    and costs_no_room(before, pieces)
    and tail != existing_piece
    and before[before[tail].other_end].chain is some(left)
    and chain.phase == left.phase
  claim costs_no_room(after, pieces)

  spec first = before[tail].other_end
  spec distance = before[first].length() - shared.size
  tail_ends_chain(pieces, :cautious, before, spots, tail)
  overlap_is_no_larger(member_blocks(before), first, head, distance, member_blocks(after))
}

proof fn chains_cost_no_room(
  pieces: [Piece],
  members: [Member],
  spots: [Spot],
  heads: [Int],
  joined: Joined,
) {
  require are_chained(pieces, :cautious, members, spots)
    and costs_no_room(members, pieces)
    and are_heads(heads, joined.chains, members, members.size)
  claim joined.costs_no_room(pieces)

  picks_are_no_larger(chain_blocks(joined.chains), member_blocks(members), heads)
}
