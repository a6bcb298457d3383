// Lays chains out one after another, and uses the gaps that alignment leaves.

part lemmas/layout

import ./joining { Chain, are_chains, chain_blocks }
import ./limits { largest_size }
import ./room {
  Block, is_no_larger, is_part_of, max_alignment, narrowest_goes_first, no_block, part_is_no_larger,
  round_up, round_up_adds, round_up_is_least, span, tight_end, tight_end_grows, tight_size,
}
import ./strategy { Strategy }
import ./text { occurs_at }
import ./trie { Symbol }

// A start for each chain, and where the last one ends. Proofs also know the symbols up to there.
pub data Layout { starts: List<Size>, size: Size, text: ProofOnly<List<Symbol>> }

// A layout in which some chains have no start yet.
type Draft { starts: List<Size?>, size: Size, text: ProofOnly<List<Symbol>> }

// The first chain stays at offset 0. The strictest of the others go next, while there are still
// looser ones to put in the gap before each. Returns none if they'd end past `max_size`.
pub fn lay_out(chains: [Chain], strategy: Strategy, max_size: Size) -> Layout? {
  proved require are_chains(chains)
  claim never panics
  claim terminates
  claim if result is some(layout) { layout.size <= max_size and layout.has_all(chains) }
  claim if can_be_tight(chains, strategy) {
    most = tight_size(chains[0].length, chain_blocks(chains))
    if result is some(layout) { layout.size <= most } else { most > max_size }
  }

  if chains[0].length > max_size { return none }

  turns = strictest_first(chains, strategy)
  var fillers = roomiest_first(chains)
  var draft = Draft {
    starts: List<Size?>.filled(chains.size, none),
    size: chains[0].length,
    text: chains[0].text,
  }

  draft.starts[0] = 0
  spec var group = max_alignment + 1
  for turn, next in turns {
    invariant every k in 0..turn { draft.starts[turns[k]] is not none }

    // What's left of each group still fits in the room that the tight layout gives it.
    invariant group > 0
      and if can_be_tight(chains, strategy) {
        is_on_course(chains, draft.left(chains), draft.size, group)
      }

    if draft.starts[next] is not none { continue }
    start = chains[next].phase.first_from(draft.size)
    spec before = draft
    spec end = start + chains[next].length
    proof if can_be_tight(chains, strategy) {
      next_is_on_course(draft, chains, strategy, turns, turn, group, start)
    }

    if start + chains[next].length > max_size { return none }
    draft.fill_gap(chains, edit fillers, next, start)
    draft.put(chains, next, start)

    spec group = chains[next].phase.modulus
    proof if can_be_tight(chains, strategy) {
      fillers_keep_course(
        chains,
        before.left(chains).with_item_at(next, no_block()),
        draft.left(chains),
        end,
        group,
      )
    }
  }

  starts = List<Size>.filled_by(
    chains.size,
    i => draft.starts[i] else panic("every chain has had its turn"),
  )
  Layout { starts, size: draft.size, text: draft.text }
}

// Returns the numbers of the chains after the first. Unless the strategy is eager, the one that
// would leave the widest gap goes last among those of its alignment.
fn strictest_first(chains: [Chain], strategy: Strategy) -> List<Size> {
  proved require are_chains(chains)
  claim never panics
  claim terminates
  claim (every i in result { 0 < i < chains.size }) and every i in 1..chains.size { result.has(i) }
  claim are_in_turn(result, chains, strategy)

  var others = List<Size>.filled_by(chains.size - 1, i => i + 1)
  prove every i in 1..chains.size { others[i - 1] == i }
  others.sort_by(i => {
    (-chains[i].phase.modulus, if strategy is :eager { 0 } else { gap_after(chains[i]) })
  })

  others
}

// The last of these needs the least room, counting the padding that it may take.
fn roomiest_first(chains: [Chain]) -> List<Size> {
  proved require chains.size > 0
  claim never panics
  claim terminates
  claim every i in result { i < chains.size }

  var others = List<Size>.filled_by(chains.size - 1, i => i + 1)
  others.sort_by_int(i => -(chains[i].length + chains[i].phase.modulus))
  others
}

// Puts fillers before the chain that's going to start at `end`, for as long as they fit.
fn Draft.fill_gap(edit self, chains: [Chain], edit fillers: List<Size>, next: Size, end: Size) {
  proved require are_chains(chains)
    and @is_valid(chains)
    and @size <= end
    and next < chains.size
    and every i in fillers { i < chains.size }
  claim never panics
  claim terminates
  claim @is_valid(chains) and @size <= end and every i in fillers { i < chains.size }
  claim @extends(old self) and @starts[next] == (old @starts)[next]

  while fillers.last() is some(filler) {
    decreases fillers.size

    if filler != next and @starts[filler] is none {
      start = chains[filler].phase.first_from(@size)
      if start + chains[filler].length > end { break }
      @put(chains, filler, start)
    }

    fillers.pop()
  }
}

fn Draft.put(edit self, chains: [Chain], i: Size, start: Size) {
  proved require are_chains(chains)
    and @is_valid(chains)
    and 0 < i < chains.size
    and @size <= start
    and start + chains[i].length <= largest_size
    and chains[i].phase.allows(start)
  claim never panics
  claim @is_valid(chains) and @size == start + chains[i].length
  claim @starts == (old @starts).with_item_at(i, start)

  spec padding = range_list(@size, start).map(_ => 0)
  @text = proof_only(@text + padding + chains[i].text)
  @starts[i] = start
  @size = start + chains[i].length
}

// The padding between a chain and a next one of the same phase.
fn gap_after(chain: Chain) -> Int {
  proved require not chain.phase.is_fixed()
  claim never panics
  claim result == round_up(chain.length, chain.phase.modulus) - chain.length

  (-chain.length).floor_mod(chain.phase.modulus)
}

// Whether no chain is shifted, and the strategy puts each group's widest gap last.
pub spec fn can_be_tight(chains: [Chain], strategy: Strategy) -> Bool {
  every i in 1..chains.size {
    chains[i].phase.remainder == 0 and (strategy is not :eager or chains[i].phase.modulus == 1)
  }
}

// Whether each chain is whole, at a start that its phase allows, and the first is at offset 0.
pub spec fn Layout.has_all(self, chains: [Chain]) -> Bool {
  @starts.size == chains.size
    and @starts.get(0) == 0
    and @text.size == @size
    and every i, start in @starts {
      occurs_at(@text, chains[i].text, start) and chains[i].phase.allows(start)
    }
}
