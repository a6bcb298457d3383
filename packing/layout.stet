// Lays chains out one after another, and uses the gaps that alignment leaves.

import ./joining { Chain }
import ./strategy { Strategy }

// A start for each chain, and where the last one ends.
pub data Layout { starts: List<Size>, size: Size }

// The first chain stays at offset 0. The strictest of the others go next, while there are still
// looser ones to put in the gap before each. Returns none if they'd end past `max_size`.
pub fn lay_out(chains: [Chain], strategy: Strategy, max_size: Size) -> Layout? {
  claim if result is some(layout) { layout.size <= max_size }

  if chains[0].length > max_size { return none }

  others = List.filled_by(chains.size - 1, i => i + 1)
  strictest_first = others.sorted_by(i => {
    (-chains[i].phase.modulus, if strategy is :eager { 0 } else { gap_after(chains[i]) })
  })

  // The last of these needs the least room, counting the padding that it may take.
  var fillers = others.sorted_by(i => -(chains[i].length + chains[i].phase.modulus))

  var starts = List<Size?>.filled(chains.size, none), size = chains[0].length
  starts[0] = 0
  for next in strictest_first {
    if starts[next] is not none { continue }
    start = chains[next].phase.first_from(size)
    if start + chains[next].length > max_size { return none }
    starts[next] = start

    while fillers.last() is some(filler) {
      if starts[filler] is none {
        filler_start = chains[filler].phase.first_from(size)
        if filler_start + chains[filler].length > start { break }
        starts[filler] = filler_start
        size = filler_start + chains[filler].length
      }

      fillers.pop()
    }

    size = start + chains[next].length
  }

  Layout { starts: starts.map(start => start else panic("every chain has had its turn")), size }
}

// The padding between a chain and a next one of the same phase.
fn gap_after(chain: Chain) -> Int { (-chain.length).floor_mod(chain.phase.modulus) }
