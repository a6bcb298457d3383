// Drops the sequences that are found inside others. What's left are the pieces.

part lemmas/containment

import ./phase { Modulus, Phase, implies_through }
import ./text {
  contains, contains_aligned, contains_through, has_suffix, occurs_at, suffix_of_prefix,
}
import ./room { Block, no_block }
import ./strategy { Strategy }
import ./trie {
  Node, Symbol, Trie, equal_sequences_end_alike, fallback_is_next, node_is_its_deepest, root,
  step_follows_text, suffix_comes_first,
}

// A run of items that has to be in the array. `end` is the deepest node that it ends with, and
// `phase` says where it may start so that all the sequences that it houses are aligned. Unless it's
// the existing array, it was made for `sequence`. Proofs also know its symbols.
pub data Piece {
  length: Size,
  end: Node,
  phase: Phase,
  text: ProofOnly<List<Symbol>>,
  sequence: Size,
}

// Where a sequence is, from the start of a piece.
pub data Home { piece: Size, offset: Size }

// The first piece is the array that's already there, even if that's empty.
pub const existing_piece = 0

// There's a home for each sequence.
pub data Nesting { pieces: List<Piece>, homes: List<Home> }

data Seeker { sequence: Size, phase: Phase }

pub type Search {
  // Of equal sequences with the same alignment, only the first looks for a home. That's their
  // leader, and the others share its home.
  seekers: List<Size>,

  // For each sequence, its leader.
  leaders: List<Size>,

  pieces: List<Piece>,
  homes: List<Home?>,

  // The sequences that still need a home, by their node. Those of one node differ in alignment.
  waiting: Map<Node, List<Seeker>>,

  // The root and the nodes in `waiting` link to themselves. Any other node links to one further
  // along its fallbacks, with none that's waiting in between. So a sequence that has its home
  // costs nothing more, however often it occurs.
  links: List<Node>,

  alignments: ProofOnly<List<Modulus>>,
}

// Houses the sequences that are in the existing array, which is the same for every strategy.
pub fn Search.new(trie: Trie, existing: [Symbol], alignments: [Modulus]) -> Search {
  proved require trie.is_valid() and trie.has_paths() and alignments.size == trie.ends.size
  claim never panics
  claim terminates
  claim result.is_ready(trie, existing, alignments)

  var search = Search.empty(trie, alignments)
  phase = Phase.fixed_at(0)
  search.pieces.push(Piece {
    length: existing.size,
    end: root,
    phase,
    text: proof_only(existing),
    sequence: 0,
  })

  spec start = search
  var node = root
  proof node_is_its_deepest(trie, root)
  prove existing[..0] == trie.word(root)
  for at, symbol in existing {
    invariant search.is_valid(trie)
      and search.follows(start)
      and search.has_searched(trie, phase, at)
    invariant trie.is_deepest(node, existing[..at])

    spec before = node
    node = trie.step(node, symbol)
    proof step_follows_text(trie, existing[..at], before, symbol, node)
    prove existing[..at + 1] == existing[..at] + [symbol]
    spec earlier = search
    search.house_suffixes(trie, node, at + 1, proof_only(phase))
    proof follows_through(start, earlier, search)
  }

  prove existing[..existing.size] == existing
  prove search.pieces[existing_piece].phase == phase
  search.pieces[existing_piece].end = node
  search
}

// Returns a search that has no pieces, in which every request that has items is waiting.
fn Search.empty(trie: Trie, alignments: [Modulus]) -> Search {
  proved require trie.is_valid() and trie.has_paths() and alignments.size == trie.ends.size
  claim never panics
  claim terminates
  claim result.alignments == alignments and result.pieces.is_empty() and result.is_indexed(trie)
  claim every i, home in result.homes {
    if home is some(found) {
      trie.ends[i] == root and found == Home { piece: existing_piece, offset: 0 }
    }
  }

  leaders = find_leaders(trie.ends, alignments)
  var seekers = List<Size>(), waiting = Map<Node, List<Seeker>>(), links = copy trie.fallbacks
  var homes = List<Home?>.filled(leaders.size, none)
  for i, leader in leaders {
    invariant homes.size == leaders.size and links.size == trie.size()
    invariant are_seekers(seekers, leaders, i)
    invariant lists_waiting(waiting, trie.ends, alignments, leaders, homes, i)
    invariant every k, home in homes {
      if home is some(found) {
        k < i and trie.ends[k] == root and found == Home { piece: existing_piece, offset: 0 }
      }
    }

    invariant every node, link in links {
      link == if waiting.has(node) { node } else { trie.fallbacks[node] }
    }

    if leader != i { continue }
    seekers.push(i)
    prove seekers[seekers.size - 1] == i
    node = trie.ends[i]
    if node == root {
      homes[i] = Home { piece: existing_piece, offset: 0 }
    } else {
      seeker = Seeker { sequence: i, phase: Phase.multiples_of(alignments[i]) }
      waiting.get_or_insert(node, []).push(seeker)
      prove waiting[node][waiting[node].size - 1].sequence == i
      links[node] = node
    }
  }

  proof fallbacks_are_links(trie, waiting, links)
  Search { seekers, leaders, pieces: [], homes, waiting, links, alignments: proof_only(alignments) }
}

// Returns, for each request, the first one that has the same node and the same alignment.
fn find_leaders(ends: [Node], alignments: [Modulus]) -> List<Size> {
  proved require alignments.size == ends.size
  claim never panics
  claim terminates
  claim are_leaders(result, ends, alignments)

  var firsts = Map<(Node, Modulus), Size>(), leaders = List<Size>.filled(ends.size, 0)
  for i, end in ends {
    invariant every key, first in firsts { first < i and key == (ends[first], alignments[first]) }
    invariant every k in 0..i {
      leaders[k] <= k and firsts.get((ends[k], alignments[k])) == leaders[k]
    }

    leaders[i] = firsts.get_or_insert((end, alignments[i]), i)
  }

  leaders
}

// Makes a piece of each sequence that still has no home when its turn comes.
pub fn nest(take search: Search, trie: Trie, alignments: [Modulus], strategy: Strategy) -> Nesting {
  spec existing = (old search).existing()
  proved require trie.is_valid()
    and trie.has_paths()
    and search.is_ready(trie, existing, alignments)
  claim never panics
  claim terminates
  claim result.houses_all(trie, alignments) and are_pieces(result.pieces, trie)
  claim result.pieces[existing_piece].text == existing
  claim are_shared(result.homes, trie.sequences(), alignments)
  claim result.has_no_spare_piece(trie, existing, alignments, strategy)
  claim every i, home in result.homes {
    if contains_aligned(existing, trie.sequence(i), alignments[i]) { home.piece == existing_piece }
  }

  turns = order_turns(search.seekers, trie, alignments, strategy)
  spec start = search
  prove are_seekers(turns, start.leaders, alignments.size)
  for turn, i in turns {
    invariant search.is_settled(trie) and search.extends(start)
    invariant every k in 0..turn { search.has_had_turn(trie, turns[k]) }

    // Whatever contains a spare sequence has housed it by its turn, or is about to.
    invariant search.has_no_spare_piece(trie, strategy)

    if search.homes[i] is not none { continue }

    // An aligned copy will house this one. A piece of its own could be shifted out of that copy's
    // reach, and then both would be stored.
    proof waits_with_copy(search, trie, i)
    if alignments[i] == 1 and search.waiting[trie.ends[i]].size > 1 { continue }

    proof {
      turn_has_come(search, trie, turns, turn, strategy)
      is_needed(search, trie, i)
    }

    spec before = search
    search.add_piece(trie, i, Phase.multiples_of(alignments[i]))
    proof no_piece_is_spare(before, search, trie, i, strategy)
  }

  prove every leader in search.leaders { search.homes[leader] is not none } by {
    copy_houses_it(search, trie, leader)
  }

  homes = List.filled_by(search.leaders.size, i => {
    search.homes[search.leaders[i]] else panic("a piece is its own sequence's home")
  })

  proof equal_sequences_end_alike(trie)
  Nesting { pieces: search.pieces, homes }
}

fn order_turns(
  seekers: [Size],
  trie: Trie,
  alignments: [Modulus],
  strategy: Strategy,
) -> List<Size> {
  proved require trie.has_paths()
    and alignments.size == trie.ends.size
    and every i in seekers { i < alignments.size }
  claim never panics
  claim terminates
  claim is_permutation(result, seekers) and are_in_turn(result, trie, alignments, strategy)

  // Whatever contains a sequence is longer, so it has had its turn by the time that one does.
  var turns = copy seekers
  turns.sort_by_int(i => -trie.paths[i].size)

  // If the stricter sequences all have their homes first, none is left to shift a looser piece.
  if strategy is not :eager { turns.sort_by_int(i => -alignments[i]) }
  turns
}

// Adds a sequence as a piece, and houses every waiting sequence that it contains and can align.
fn Search.add_piece(edit self, trie: Trie, sequence: Size, phase: Phase) {
  proved require trie.is_valid()
    and trie.has_paths()
    and @is_settled(trie)
    and @is_waiting(sequence)
    and phase == Phase.multiples_of(@alignments[sequence])
  claim never panics
  claim terminates
  claim @is_settled(trie) and @extends(old self) and @has_new_piece(old self, trie, sequence)

  path = trie.paths[sequence]
  spec text = trie.sequence(sequence)
  spec before = self
  @pieces.push(Piece {
    length: path.size,
    end: trie.ends[sequence],
    phase,
    text: proof_only(text),
    sequence,
  })

  spec start = self

  // Most of the time goes on cache misses, and reading all the links first lets them overlap.
  links = path.map(node => @links[node])
  for at, link in links {
    invariant @is_valid(trie) and @follows(start) and @has_searched(trie, phase, at)

    prove skips_none(trie, start.waiting, trie.word(path[at]), link)
    prove trie.word(path[at]) == text[..at + 1]
    spec earlier = self
    @house_suffixes(trie, link, at + 1, proof_only(phase))
    proof follows_through(start, earlier, self)
  }

  proof piece_settles(before, start, self, trie, sequence)
}

// Offers homes to the waiting suffixes of a node, which ends at `end` in the newest piece. That
// piece had the phase `first` when it was added.
fn Search.house_suffixes(edit self, trie: Trie, node: Node, end: Size, first: ProofOnly<Phase>) {
  proved require trie.is_valid()
    and @is_valid(trie)
    and 0 < end <= @newest().text.size
    and skips_none(trie, @waiting, @newest().text[..end], node)
    and @newest().phase.implies(first, 0)
    and @has_searched(trie, first, end - 1)
  claim never panics
  claim terminates
  claim @is_valid(trie) and @follows(old self) and @has_searched(trie, first, end)

  spec start = self
  spec text = @newest().text
  var found = nearest_waiting(edit @links, node, proof_only(trie), proof_only(@waiting))
  proof skips_through(trie, @waiting, text[..end], node, found)
  while found != root {
    invariant @is_valid(trie) and @follows(start)
    invariant found < trie.size()
      and (found == root or @waiting.has(found))
      and has_suffix(text[..end], trie.word(found))
    invariant every i in 0..trie.ends.size {
      if @is_waiting(i) and trie.ends[i] > found and has_suffix(text[..end], trie.sequence(i)) {
        not first.implies(Phase.multiples_of(@alignments[i]), end - trie.sequence(i).size)
      }
    }

    decreases found

    spec before = self
    spec offered = found
    proof suffix_of_prefix(text, end, trie.word(found))
    proof implies_through(@newest().phase, start.newest().phase, 0, first, 0)
    @house(trie, found, Home { piece: @pieces.size - 1, offset: end - trie.depths[found] }, first)
    proof follows_through(start, before, self)
    proof fallback_is_next(trie, text[..end], found)
    spec housed = self
    found =
      nearest_waiting(edit @links, trie.fallbacks[found], proof_only(trie), proof_only(@waiting))
    proof skips_between(trie, @waiting, text[..end], trie.fallbacks[offered], found)
  }
}

// Offers a home to a node's sequences. Each that takes it may make its piece's phase stricter.
fn Search.house(edit self, trie: Trie, node: Node, home: Home, first: ProofOnly<Phase>) {
  proved require trie.is_valid()
    and @is_valid(trie)
    and node < trie.size()
    and @waiting.has(node)
    and home.piece == @pieces.size - 1
    and occurs_at(@newest().text, trie.word(node), home.offset)
    and @newest().phase.implies(first, 0)
  claim never panics
  claim terminates
  claim @is_valid(trie) and @follows(old self)
  claim every i in 0..trie.ends.size {
    if @is_waiting(i) and trie.ends[i] == node {
      not first.implies(Phase.multiples_of(@alignments[i]), home.offset)
    }
  }

  spec start = self
  edit seekers = @waiting[node]
  is_taken = offer(home, seekers, edit @pieces[home.piece].phase, edit @homes)
  prove every seeker in seekers { seeker.sequence < @homes.size }
  if is_taken { seekers.retain(seeker => @homes[seeker.sequence] is none) }
  spec left = seekers
  prove are_left(left, start.waiting[node], @homes)
  if seekers.is_empty() {
    @waiting.swap_remove(node)
    @links[node] = trie.fallbacks[node]
    proof link_is_passed(trie, start.waiting, start.links, node, @waiting)
  }

  proof {
    homes_stay_right(start, self, trie, node, home)
    lists_stay_right(start, self, trie, node, home, left)
    prove every seeker in start.waiting[node] {
      if first.implies(seeker.phase, home.offset) { @homes[seeker.sequence] is not none }
    } by {
      implies_through(start.newest().phase, first, 0, seeker.phase, home.offset)
    }
  }
}

// Gives a home to each seeker that can be aligned there. Returns false if none can.
fn offer(home: Home, seekers: [Seeker], edit phase: Phase, edit homes: List<Home?>) -> Bool {
  proved require every seeker in seekers {
    seeker.sequence < homes.size and homes[seeker.sequence] is none and not seeker.phase.is_fixed()
  }

  proved require seekers.all_distinct(seeker => seeker.sequence)
  claim never panics
  claim terminates
  claim was_offered(home, seekers, seekers.size, old phase, phase, old homes, homes)
  claim result or homes == old homes

  var is_taken = false
  for seeker in seekers {
    spec before = phase
    proof implies_through(phase, old phase, 0, seeker.phase, home.offset)
    phase = phase.combined_at(seeker.phase, home.offset) else continue
    proof tightens_through(old phase, before, phase)
    prove every other in seekers {
      if before.implies(other.phase, home.offset) { phase.implies(other.phase, home.offset) }
    } by {
      implies_through(phase, before, 0, other.phase, home.offset)
    }

    homes[seeker.sequence] = home
    is_taken = true
  }

  is_taken
}

// Returns the longest suffix of a node, itself included, that's waiting, or else the root.
fn nearest_waiting(
  edit links: List<Node>,
  from: Node,
  trie: ProofOnly<Trie>,
  waiting: ProofOnly<Map<Node, List<Seeker>>>,
) -> Node {
  proved require trie.is_valid() and are_links(trie, waiting, links) and from < trie.size()
  claim never panics
  claim terminates
  claim are_links(trie, waiting, links) and skips_none(trie, waiting, trie.word(from), result)
  claim result == root or waiting.has(result)

  var node = from
  while links[node] != node {
    invariant are_links(trie, waiting, links) and skips_none(trie, waiting, trie.word(from), node)
    decreases node

    spec before = node
    links[node] = links[links[node]]
    node = links[node]
    proof skips_through(trie, waiting, trie.word(from), before, node)
  }

  node
}

// Other modules' claims are written in terms of these definitions.

// Whether each piece has the length and the end that its text does. The existing array is fixed
// at offset 0, and no other piece is fixed.
pub spec fn are_pieces(pieces: [Piece], trie: Trie) -> Bool {
  pieces.size > 0
    and pieces[existing_piece].phase == Phase.fixed_at(0)
    and every i, piece in pieces {
      piece.length == piece.text.size
        and piece.end < trie.size()
        and has_suffix(piece.text, trie.word(piece.end))
        and (i == existing_piece or (piece.text == trie.word(piece.end) and piece.length > 0))
        and (i == existing_piece or not piece.phase.is_fixed())
    }
}

pub spec fn are_unshifted(pieces: [Piece]) -> Bool {
  every piece in pieces { piece.phase.remainder == 0 }
}

pub spec fn Piece.block(self) -> Block {
  Block { length: @length, alignment: max(@phase.modulus, 1) }
}

// The room that each piece needs after the existing array, which is in no group.
pub spec fn piece_blocks(pieces: [Piece]) -> [Block] {
  opaque

  claim result.size == pieces.size and every i, piece in pieces {
    result[i] == if i == existing_piece { no_block() } else { piece.block() }
  }

  range_list(0, pieces.size)
    .map(i => if i == existing_piece { no_block() } else { pieces[i].block() })
}

// Whether a home has these symbols, and aligns them wherever its piece may start.
pub spec fn Home.suits(self, pieces: [Piece], symbols: [Int], alignment: Modulus) -> Bool {
  @piece < pieces.size
    and occurs_at(pieces[@piece].text, symbols, @offset)
    and pieces[@piece].phase.implies(Phase.multiples_of(alignment), @offset)
}

pub spec fn Nesting.houses_all(self, trie: Trie, alignments: [Modulus]) -> Bool {
  @homes.size == alignments.size
    and every i, home in @homes { home.suits(@pieces, trie.sequence(i), alignments[i]) }
}

// Whether equal sequences with the same alignment have the same place.
pub spec fn are_shared<T: Exact + Equal>(
  places: [T],
  sequences: [[Int]],
  alignments: [Modulus],
) -> Bool {
  opaque

  places.size == sequences.size and alignments.size == sequences.size and every i, place in places {
    every j, other in places {
      if sequences[i] == sequences[j] and alignments[i] == alignments[j] { place == other }
    }
  }
}

// Whether a sequence is in the existing array at its alignment, or is unaligned and in another
// sequence. Of several equal ones that are all unaligned, the first isn't spare.
pub spec fn is_spare(existing: [Int], sequences: [[Int]], alignments: [Modulus], i: Int) -> Bool {
  opaque

  sequence = sequences.get(i) else return false
  alignments.size == sequences.size
    and (contains_aligned(existing, sequence, alignments[i])
      or (alignments[i] == 1 and any j, other in sequences {
        contains(other, sequence) and (other.size > sequence.size or alignments[j] > 1 or j < i)
      }))
}

// Whether a piece is a sequence that isn't spare, and is only shifted if the strategy allows that.
pub spec fn Piece.is_needed(
  self,
  trie: Trie,
  existing: [Int],
  alignments: [Modulus],
  strategy: Strategy,
) -> Bool {
  @sequence < alignments.size
    and @text == trie.sequence(@sequence)
    and not is_spare(existing, trie.sequences(), alignments, @sequence)
    and alignments.has(@phase.modulus)
    and (strategy is :eager or @phase == Phase.multiples_of(alignments[@sequence]))
}

pub spec fn Nesting.has_no_spare_piece(
  self,
  trie: Trie,
  existing: [Int],
  alignments: [Modulus],
  strategy: Strategy,
) -> Bool {
  every at in 1..@pieces.size {
    @pieces[at].is_needed(trie, existing, alignments, strategy)
      and @homes.get(@pieces[at].sequence) == Home { piece: at, offset: 0 }
  }
}

pub spec fn Search.existing(self) -> [Int] {
  if @pieces.size > 0 { @pieces[existing_piece].text } else { [] }
}

// Whether the existing array has been searched, and nothing else has.
pub spec fn Search.is_ready(self, trie: Trie, existing: [Int], alignments: [Modulus]) -> Bool {
  @is_settled(trie) and @pieces.size == 1 and @existing() == existing and @alignments == alignments
}
