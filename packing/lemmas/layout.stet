// Why chains never run into one another, and why they end no later than the tight layout does.

part of layout

spec fn Draft.is_valid(self, chains: [Chain]) -> Bool {
  @starts.size == chains.size
    and chains.size > 0
    and @starts[0] == 0
    and @text.size == @size
    and every i, start in @starts {
      if start is some(at) {
        occurs_at(@text, chains[i].text, at) and chains[i].phase.allows(at)
      }
    }
}

// Whether every chain that had a start still has one.
spec fn Draft.extends(self, before: Draft) -> Bool {
  @starts.size == before.starts.size and every i, start in before.starts {
    if start is not none { @starts[i] is not none }
  }
}

// A block for each chain that has no start yet.
spec fn Draft.left(self, chains: [Chain]) -> [Block] {
  opaque

  claim result.size == chains.size and every i, chain in chains {
    result[i]
      == if i > 0 and i < @starts.size and @starts[i] is none { chain.block() } else { no_block() }
  }

  range_list(0, chains.size).map(i => if i > 0 and i < @starts.size and @starts[i] is none {
    chains[i].block()
  } else {
    no_block()
  })
}

spec fn gap_of(chain: Chain) -> Int { round_up(chain.length, chain.phase.modulus) - chain.length }

spec fn are_in_turn(turns: [Int], chains: [Chain], strategy: Strategy) -> Bool {
  (every i in turns { 0 < i < chains.size }) and every later in 0..turns.size {
    every turn in 0..later {
      first = chains[turns[turn]]
      second = chains[turns[later]]
      first.phase.modulus > second.phase.modulus
        or (first.phase.modulus == second.phase.modulus
          and (strategy is :eager or gap_of(first) <= gap_of(second)))
    }
  }
}

// Whether an array that has got to `size`, in this group, can take what's left of each group and
// still end each one no later than the tight layout does.
spec fn is_on_course(chains: [Chain], left: [Block], size: Int, group: Int) -> Bool {
  opaque

  claim if result {
    chains.size > 0
      and group > 0
      and 0 <= size <= tight_end(chains[0].length, chain_blocks(chains), group)
  }

  chains.size > 0
    and group > 0
    and 0 <= size <= tight_end(chains[0].length, chain_blocks(chains), group)
    and is_no_larger(left, chain_blocks(chains))
    and (every block in left { block.length == 0 or block.alignment <= group })
    and (group > max_alignment
      or span(left, group) <= 0
      or round_up(size, group) + span(left, group)
        <= tight_end(chains[0].length, chain_blocks(chains), group))
}

// A filler takes its block out of a later group, which can only help.
proof fn fillers_keep_course(
  chains: [Chain],
  before: [Block],
  left: [Block],
  size: Int,
  group: Int,
) {
  require is_on_course(chains, before, size, group), is_part_of(left, before)
  claim is_on_course(chains, left, size, group)

  part_is_no_larger(left, before)
}

// The strictest block that's left can go next, if none of its group leaves a narrower gap.
proof fn block_keeps_course(chains: [Chain], left: [Block], size: Int, group: Int, next: Int) {
  require is_on_course(chains, left, size, group)
    and 0 <= next < left.size
    and left[next].length > 0
    and every block in left {
      alignment = left[next].alignment
      block.length == 0
        or block.alignment < alignment
        or (block.alignment == alignment and block.gap(alignment) >= left[next].gap(alignment))
    }

  claim is_on_course(
    chains,
    left.with_item_at(next, no_block()),
    round_up(size, left[next].alignment) + left[next].length,
    left[next].alignment,
  )

  spec (first, blocks) = (chains[0].length, chain_blocks(chains))
  spec alignment = left[next].alignment
  spec start = round_up(size, alignment)
  narrowest_goes_first(left, next, alignment)
  if alignment < group {
    round_up_is_least(size, alignment, round_up(tight_end(first, blocks, alignment + 1), alignment))
  }

  round_up_adds(start, left[next].length, alignment)
  part_is_no_larger(left.with_item_at(next, no_block()), left)
}

proof fn next_is_on_course(
  draft: Draft,
  chains: [Chain],
  strategy: Strategy,
  turns: [Int],
  turn: Int,
  group: Int,
  start: Int,
) {
  require are_chains(chains)
    and can_be_tight(chains, strategy)
    and draft.starts.size == chains.size
    and is_on_course(chains, draft.left(chains), draft.size, group)
    and are_in_turn(turns, chains, strategy)
    and (every i in 1..chains.size { turns.has(i) })
    and 0 <= turn < turns.size
    and (every k in 0..turn { draft.starts[turns[k]] is not none })
    and draft.starts[turns[turn]] is none
    and draft.size <= start < draft.size + chains[turns[turn]].phase.modulus
    and chains[turns[turn]].phase.allows(start)
  claim is_on_course(
    chains,
    draft.left(chains).with_item_at(turns[turn], no_block()),
    start + chains[turns[turn]].length,
    chains[turns[turn]].phase.modulus,
  )
  claim start + chains[turns[turn]].length <= tight_size(chains[0].length, chain_blocks(chains))

  spec alignment = chains[turns[turn]].phase.modulus
  block_keeps_course(chains, draft.left(chains), draft.size, group, turns[turn])
  tight_end_grows(chains[0].length, chain_blocks(chains), 1, alignment)
}
