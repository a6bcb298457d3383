// Why every home is right, and why the search passes over no sequence that it could house.

part of containment

spec fn are_leaders(leaders: [Int], ends: [Int], alignments: [Int]) -> Bool {
  leaders.size == ends.size
    and alignments.size == ends.size
    and (every i, leader in leaders {
      0 <= leader <= i
        and leaders[leader] == leader
        and ends[leader] == ends[i]
        and alignments[leader] == alignments[i]
    })
    and every i in 0..ends.size {
      every j in 0..ends.size {
        if ends[i] == ends[j] and alignments[i] == alignments[j] { leaders[i] == leaders[j] }
      }
    }
}

// Whether these are the leaders among the first `count` sequences.
spec fn are_seekers(seekers: [Int], leaders: [Int], count: Int) -> Bool {
  0 <= count <= leaders.size
    and (every i in seekers { 0 <= i < count and leaders[i] == i })
    and every i in 0..count {
      if leaders[i] == i { seekers.has(i) }
    }
}

// Whether the lists have each of the first `count` leaders that has no home, and nothing else.
spec fn lists_waiting(
  waiting: Map<Node, List<Seeker>>,
  ends: [Int],
  alignments: [Modulus],
  leaders: [Int],
  homes: [Home?],
  count: Int,
) -> Bool {
  0 <= count <= ends.size
    and alignments.size == ends.size
    and leaders.size == ends.size
    and homes.size == ends.size
    and not waiting.has(root)
    and (every node, seekers in waiting {
      seekers.all_distinct(seeker => seeker.sequence) and every seeker in seekers {
        i = seeker.sequence
        i < count
          and leaders[i] == i
          and homes[i] is none
          and ends[i] == node
          and seeker.phase == Phase.multiples_of(alignments[i])
      }
    })
    and every i in 0..count {
      if leaders[i] == i and homes[i] is none {
        waiting.get(ends[i]) is some(seekers) and any seeker in seekers { seeker.sequence == i }
      }
    }
}

// Whether a text ends with a node, and with no deeper one that's waiting.
spec fn skips_none(trie: Trie, waiting: Map<Node, List<Seeker>>, text: [Int], node: Int) -> Bool {
  0 <= node < trie.size()
    and has_suffix(text, trie.word(node))
    and every other in node + 1..trie.size() {
      if waiting.has(other) { not has_suffix(text, trie.word(other)) }
    }
}

spec fn are_links(trie: Trie, waiting: Map<Node, List<Seeker>>, links: [Int]) -> Bool {
  opaque

  claim if result {
    links.size == trie.size() and every node, link in links {
      0 <= link <= node and (link == node) == (node == root or waiting.has(node))
    }
  }

  links.size == trie.size() and every node, link in links {
    link <= node
      and (link == node) == (node == root or waiting.has(node))
      and skips_none(trie, waiting, trie.word(node), link)
  }
}

spec fn Search.is_waiting(self, i: Int) -> Bool {
  0 <= i < @leaders.size
    and i < @homes.size
    and i < @alignments.size
    and @leaders[i] == i
    and @homes[i] is none
}

spec fn Search.newest(self) -> Piece {
  require @pieces.size > 0

  @pieces[@pieces.size - 1]
}

// Whether the lists and the links lead to all the sequences that need a home.
spec fn Search.is_indexed(self, trie: Trie) -> Bool {
  are_leaders(@leaders, trie.ends, @alignments)
    and are_seekers(@seekers, @leaders, @leaders.size)
    and (every end in trie.ends { end < trie.size() })
    and lists_waiting(@waiting, trie.ends, @alignments, @leaders, @homes, @homes.size)
    and are_links(trie, @waiting, @links)
}

spec fn Search.has_right_homes(self, trie: Trie) -> Bool {
  @homes.size == @alignments.size and every i, home in @homes {
    if home is some(found) { found.suits(@pieces, trie.sequence(i), @alignments[i]) }
  }
}

spec fn Search.is_valid(self, trie: Trie) -> Bool {
  @pieces.size > 0 and @is_indexed(trie) and @has_right_homes(trie)
}

// Whether every piece has been searched to its end, so that no unaligned sequence in one is
// waiting, and nor is any that the existing array has at its alignment.
spec fn Search.is_settled(self, trie: Trie) -> Bool {
  @is_valid(trie)
    and are_pieces(@pieces, trie)
    and (every i in 0..@homes.size {
      if @is_waiting(i) {
        not contains_aligned(@existing(), trie.sequence(i), @alignments[i])
      }
    })
    and every i in 0..@homes.size {
      if @is_waiting(i) and @alignments[i] == 1 {
        every piece in @pieces { not contains(piece.text, trie.sequence(i)) }
      }
    }
}

// Whether every sequence that's in the newest piece by `end`, where this phase aligns it, has a
// home.
spec fn Search.has_searched(self, trie: Trie, phase: Phase, end: Int) -> Bool {
  @pieces.size > 0 and every i in 0..@homes.size {
    every at in 0..=end - trie.sequence(i).size {
      if @is_waiting(i) and occurs_at(@newest().text, trie.sequence(i), at) {
        not phase.implies(Phase.multiples_of(@alignments[i]), at)
      }
    }
  }
}

// Whether the requests are the same, and no sequence has lost its home.
spec fn Search.keeps_homes(self, before: Search) -> Bool {
  @seekers == before.seekers
    and @leaders == before.leaders
    and @alignments == before.alignments
    and @homes.size == before.homes.size
    and (every i, home in before.homes {
      if home is not none { @homes[i] == home }
    })
    and every node, _ in @waiting { before.waiting.has(node) }
}

// Whether all that's happened since `before` is that more pieces have been added and searched.
spec fn Search.extends(self, before: Search) -> Bool {
  @keeps_homes(before)
    and before.pieces.size <= @pieces.size
    and every i, piece in before.pieces { identical(@pieces[i], piece) }
}

// Whether all that's happened since `before` is that sequences have found homes in the newest
// piece.
spec fn Search.follows(self, before: Search) -> Bool {
  @keeps_homes(before)
    and @pieces.size == before.pieces.size
    and @pieces.size > 0
    and (every i in 0..@pieces.size - 1 { identical(@pieces[i], before.pieces[i]) })
    and identical(@newest(), Piece { ..before.newest(), phase: @newest().phase })
    and tightens(before.newest().phase, @newest().phase)
    and (every i, home in @homes {
      if home is some(found) and before.homes[i] is none { found.piece == @pieces.size - 1 }
    })
    and (@newest().phase == before.newest().phase or any i in 0..@homes.size {
      before.is_waiting(i) and before.alignments[i] == @newest().phase.modulus
    })
}

spec fn tightens(before: Phase, after: Phase) -> Bool {
  after.implies(before, 0) and (after == before or 0 < before.modulus < after.modulus)
}

proof fn tightens_through(first: Phase, second: Phase, third: Phase) {
  require tightens(first, second), tightens(second, third)
  claim tightens(first, third)
}

proof fn follows_through(first: Search, second: Search, third: Search) {
  require second.follows(first), third.follows(second)
  claim third.follows(first)

  tightens_through(first.newest().phase, second.newest().phase, third.newest().phase)
}

proof fn skips_between(
  trie: Trie,
  waiting: Map<Node, List<Seeker>>,
  text: [Int],
  node: Int,
  link: Int,
) {
  require trie.is_valid()
    and 0 <= node < trie.size()
    and has_suffix(text, trie.word(node))
    and skips_none(trie, waiting, trie.word(node), link)
  claim link <= node and has_suffix(text, trie.word(link))
  claim every other in link + 1..=node {
    if waiting.has(other) { not has_suffix(text, trie.word(other)) }
  }

  suffix_comes_first(trie, node, link)
}

proof fn skips_through(
  trie: Trie,
  waiting: Map<Node, List<Seeker>>,
  text: [Int],
  node: Int,
  link: Int,
) {
  require trie.is_valid(),
    skips_none(trie, waiting, text, node),
    skips_none(trie, waiting, trie.word(node), link)
  claim skips_none(trie, waiting, text, link)
}

proof fn fallback_skips_none(trie: Trie, waiting: Map<Node, List<Seeker>>, node: Int) {
  require trie.is_valid(), 0 <= node < trie.size()
  claim skips_none(trie, waiting, trie.word(node), node)
  claim node == root or trie.fallbacks[node] < node
  claim if not waiting.has(node) {
    skips_none(trie, waiting, trie.word(node), trie.fallbacks[node])
  }

  node_is_its_deepest(trie, node)
}

proof fn fallbacks_are_links(trie: Trie, waiting: Map<Node, List<Seeker>>, links: [Int]) {
  require trie.is_valid() and links.size == trie.size() and every node, link in links {
    link == if waiting.has(node) { node } else { trie.fallbacks[node] }
  }

  claim are_links(trie, waiting, links)

  prove every node, link in links {
    link <= node
      and (link == node) == (node == root or waiting.has(node))
      and skips_none(trie, waiting, trie.word(node), link)
  } by {
    fallback_skips_none(trie, waiting, node)
  }
}

proof fn link_is_passed(
  trie: Trie,
  before: Map<Node, List<Seeker>>,
  links: [Int],
  node: Int,
  waiting: Map<Node, List<Seeker>>,
) {
  require trie.is_valid()
    and are_links(trie, before, links)
    and root < node < links.size
    and every other in 0..links.size { waiting.has(other) == (other != node and before.has(other)) }
  claim are_links(trie, waiting, links.with_item_at(node, trie.fallbacks[node]))
}

// Whether just the first `count` seekers have been offered a home, and each took it that had to.
spec fn was_offered(
  home: Home,
  seekers: [Seeker],
  count: Int,
  first: Phase,
  phase: Phase,
  before: [Home?],
  homes: [Home?],
) -> Bool {
  0 <= count <= seekers.size
    and homes.size == before.size
    and tightens(first, phase)
    and (phase == first or any seeker in seekers { seeker.phase.modulus == phase.modulus })
    and (every i in 0..homes.size {
      homes[i] == before[i]
        or (homes[i] == home and any k in 0..count {
          seekers[k].sequence == i and phase.implies(seekers[k].phase, home.offset)
        })
    })
    and every k in 0..count {
      if first.implies(seekers[k].phase, home.offset) {
        seekers[k].sequence < homes.size and homes[seekers[k].sequence] is not none
      }
    }
}

// Whether these are just the seekers that still have no home.
spec fn are_left(left: [Seeker], seekers: [Seeker], homes: [Home?]) -> Bool {
  left.all_distinct(seeker => seeker.sequence)
    and (every seeker in left {
      seekers.has(seeker) and seeker.sequence < homes.size and homes[seeker.sequence] is none
    })
    and every seeker in seekers {
      seeker.sequence < homes.size and (homes[seeker.sequence] is not none or left.has(seeker))
    }
}

proof fn homes_stay_right(before: Search, after: Search, trie: Trie, node: Node, home: Home) {
  require before.is_valid(trie)
    and before.waiting.has(node)
    and home.piece == before.pieces.size - 1
    and occurs_at(before.newest().text, trie.word(node), home.offset)
    and after.alignments == before.alignments
    and after.pieces.size == before.pieces.size
    and identical(after.pieces, before.pieces.with_item_at(home.piece, Piece {
      ..before.newest(),
      phase: after.newest().phase,
    }))
    and was_offered(
      home,
      before.waiting[node],
      before.waiting[node].size,
      before.newest().phase,
      after.newest().phase,
      before.homes,
      after.homes,
    )
  claim after.has_right_homes(trie)

  prove every i, now in after.homes {
    if now is some(found) {
      found.suits(after.pieces, trie.sequence(i), after.alignments[i])
    }
  } by {
    if now is some(found) {
      implies_through(
        after.newest().phase,
        before.newest().phase,
        0,
        Phase.multiples_of(after.alignments[i]),
        found.offset,
      )
    }
  }
}

proof fn lists_stay_right(
  before: Search,
  after: Search,
  trie: Trie,
  node: Node,
  home: Home,
  left: [Seeker],
) {
  require before.is_valid(trie)
    and before.waiting.has(node)
    and after.pieces.size > 0
    and was_offered(
      home,
      before.waiting[node],
      before.waiting[node].size,
      before.newest().phase,
      after.newest().phase,
      before.homes,
      after.homes,
    )
    and are_left(left, before.waiting[node], after.homes)
    and (if left.size == 0 {
      not after.waiting.has(node)
    } else {
      after.waiting.has(node) and after.waiting[node] == left
    })
    and every other: Node {
      other == node or after.waiting.get(other) == before.waiting.get(other)
    }

  claim lists_waiting(
    after.waiting, trie.ends, before.alignments, before.leaders, after.homes, after.homes.size,
  )
}

// Whether there's one more piece, which is this sequence and its home.
spec fn Search.has_new_piece(self, before: Search, trie: Trie, sequence: Int) -> Bool {
  @pieces.size == before.pieces.size + 1
    and before.is_waiting(sequence)
    and sequence < @homes.size
    and @newest().sequence == sequence
    and @newest().text == trie.sequence(sequence)
    and @homes[sequence] == Home { piece: before.pieces.size, offset: 0 }
    and (@newest().phase == Phase.multiples_of(before.alignments[sequence])
      or any i in 0..@homes.size {
        before.is_waiting(i)
          and before.alignments[i] == @newest().phase.modulus
          and before.alignments[i] > before.alignments[sequence]
      })
}

proof fn piece_settles(before: Search, start: Search, after: Search, trie: Trie, sequence: Int) {
  require trie.is_valid()
    and before.is_settled(trie)
    and before.is_waiting(sequence)
    and start.pieces.size > 0
    and identical(start, Search { ..before, pieces: start.pieces })
    and identical(start.pieces, before.pieces + [start.newest()])
    and start.newest().text == trie.sequence(sequence)
    and start.newest().length == trie.sequence(sequence).size
    and start.newest().sequence == sequence
    and start.newest().end == trie.ends[sequence]
    and start.newest().phase == Phase.multiples_of(before.alignments[sequence])
    and after.is_valid(trie)
    and after.follows(start)
    and after.has_searched(trie, start.newest().phase, start.newest().length)
  claim after.is_settled(trie)
    and after.extends(before)
    and after.has_new_piece(before, trie, sequence)

  prove are_pieces(after.pieces, trie)
}

spec fn has_aligned_copy(ends: [Int], alignments: [Int], i: Int) -> Bool {
  0 <= i < ends.size
    and alignments.size == ends.size
    and any j in 0..ends.size { ends[j] == ends[i] and alignments[j] > 1 }
}

spec fn Search.has_had_turn(self, trie: Trie, i: Int) -> Bool {
  not @is_waiting(i) or (@alignments[i] == 1 and has_aligned_copy(trie.ends, @alignments, i))
}

// An unaligned sequence shares its list just if it has an aligned copy.
proof fn waits_with_copy(search: Search, trie: Trie, i: Int) {
  require search.is_settled(trie), search.is_waiting(i)
  claim search.waiting.has(trie.ends[i])
  claim if search.alignments[i] == 1 and search.waiting[trie.ends[i]].size > 1 {
    has_aligned_copy(trie.ends, search.alignments, i)
  }

  spec seekers = search.waiting[trie.ends[i]]
  if seekers.size > 1 { prove seekers[0].sequence != seekers[1].sequence }
}

// Once every aligned sequence has a home, so has each unaligned copy of one.
proof fn copy_houses_it(search: Search, trie: Trie, i: Int) {
  require search.is_settled(trie), every j in 0..search.homes.size { search.has_had_turn(trie, j) }
  claim not search.is_waiting(i)
}

spec fn Search.has_no_spare_piece(self, trie: Trie, strategy: Strategy) -> Bool {
  every at in 1..@pieces.size {
    piece = @pieces[at]
    piece.is_needed(trie, @existing(), @alignments, strategy)
      and piece.sequence < @homes.size
      and @leaders.get(piece.sequence) == piece.sequence
      and @homes[piece.sequence] == Home { piece: at, offset: 0 }
  }
}

// Whether one sequence has to have its turn before another does.
spec fn goes_first(
  trie: Trie,
  alignments: [Int],
  strategy: Strategy,
  first: Int,
  second: Int,
) -> Bool {
  0 <= first < alignments.size
    and 0 <= second < alignments.size
    and ((alignments[second] == 1 and trie.sequence(first).size > trie.sequence(second).size)
      or (strategy is not :eager and alignments[first] > alignments[second]))
}

spec fn are_in_turn(turns: [Int], trie: Trie, alignments: [Int], strategy: Strategy) -> Bool {
  every later in 0..turns.size {
    every turn in 0..later {
      not goes_first(trie, alignments, strategy, turns[later], turns[turn])
    }
  }
}

proof fn turn_has_come(search: Search, trie: Trie, turns: [Int], turn: Int, strategy: Strategy) {
  require search.is_settled(trie)
    and 0 <= turn < turns.size
    and are_seekers(turns, search.leaders, search.leaders.size)
    and are_in_turn(turns, trie, search.alignments, strategy)
    and every k in 0..turn { search.has_had_turn(trie, turns[k]) }
  claim every j in 0..search.homes.size {
    if goes_first(trie, search.alignments, strategy, j, turns[turn]) {
      search.has_had_turn(trie, j)
    }
  }
}

// Whatever contains a waiting, unaligned sequence has no home either.
proof fn container_is_waiting(search: Search, trie: Trie, i: Int, j: Int) {
  require search.is_settled(trie)
    and search.is_waiting(i)
    and search.alignments[i] == 1
    and 0 <= j < search.homes.size
    and contains(trie.sequence(j), trie.sequence(i))
  claim search.is_waiting(search.leaders[j])

  if search.homes[search.leaders[j]] is some(home) {
    contains_through(search.pieces[home.piece].text, trie.sequence(j), trie.sequence(i))
  }
}

// A sequence that's still waiting when its turn comes, alone if it's unaligned, isn't spare.
proof fn is_needed(search: Search, trie: Trie, i: Int) {
  require trie.is_valid()
    and search.is_settled(trie)
    and search.is_waiting(i)
    and (search.alignments[i] > 1
      or (search.waiting.has(trie.ends[i])
        and search.waiting[trie.ends[i]].size <= 1
        and every j in 0..search.homes.size {
          if trie.sequence(j).size > trie.sequence(i).size { search.has_had_turn(trie, j) }
        }))

  claim not is_spare(search.existing(), trie.sequences(), search.alignments, i)

  spec sequence = trie.sequence(i)
  if search.alignments[i] == 1 {
    prove every j in 0..search.homes.size {
      if contains(trie.sequence(j), sequence) and trie.sequence(j).size > sequence.size {
        search.alignments[j] == 1
      }
    } by {
      container_is_waiting(search, trie, i, j)
    }

    prove every j in 0..search.homes.size {
      if contains(trie.sequence(j), sequence) { search.leaders[j] == i }
    }
  }
}

proof fn no_piece_is_spare(before: Search, after: Search, trie: Trie, i: Int, strategy: Strategy) {
  require before.pieces.size > 0
    and before.has_no_spare_piece(trie, strategy)
    and after.extends(before)
    and after.has_new_piece(before, trie, i)
    and not is_spare(before.existing(), trie.sequences(), before.alignments, i)
    and every j in 0..before.homes.size {
      if goes_first(trie, before.alignments, strategy, j, i) { before.has_had_turn(trie, j) }
    }

  claim after.has_no_spare_piece(trie, strategy)
}
