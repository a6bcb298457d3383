// Decides whether a batch with holes is also packed as two calls would pack it, with the solid
// sequences first. That takes a second round of packing, which a large table with some full rows
// can do without.

import ./pattern { Batch, hole }
import ./phase { Modulus }
import ./planner { Plan }

// A batch with fewer items than this takes only milliseconds to pack, and luck counts for much in
// it, so it's always packed again.
const small_batch = 1 << 16

// A saving of one item in this many isn't worth the time. README.md says that one call takes at
// most a 32nd more than two, and this allows half of that, since the saving is only estimated.
const negligible_one_in = 64

// Whether two calls could take much less room than sliding does. Sliding can lose what the solid
// patterns' plan saves, a gap, and the room under the first holes.
pub fn is_worth_two_calls(batch: Batch, solid_plan: Plan) -> Bool {
  proved require batch.is_valid()
  claim never panics
  claim terminates

  if batch.patterns.sum(pattern => i128(pattern.size)) < small_batch { return true }

  var unshared: i128 = 0, strictest: Modulus = 1, is_used = List.filled(batch.symbol_count, false)
  for i, pattern in batch.patterns {
    strictest = max(strictest, batch.alignments[i])
    if pattern.has(hole) {
      for symbol in pattern { is_used[symbol] = true }
    } else {
      unshared += pattern.size.round_up(batch.alignments[i])
    }
  }

  saved = unshared - (solid_plan.size - batch.existing.size)
  at_stake = saved + min(unshared, strictest - 1 + unfilled_start(batch))

  // The array needs a place for each different symbol of the patterns with holes.
  estimated_size = solid_plan.size + is_used.count(used => used)
  at_stake > estimated_size / negligible_one_in
}

// Returns how many places at the start the patterns with holes are sure to leave free, since too
// few of them have entries so early.
fn unfilled_start(batch: Batch) -> Size {
  claim never panics
  claim terminates

  var starts = List<(Size, Size)>()
  for pattern in batch.patterns {
    if pattern.has(hole) and pattern.find_where(symbol => symbol != hole) is some(first) {
      starts.push((first, pattern.count(symbol => symbol != hole)))
    }
  }

  starts.sort()
  var filled: i128 = 0, unfilled: Size = 0
  for (first, entry_count) in starts {
    if first > filled { unfilled = max(unfilled, first - Int(filled)) }
    filled += entry_count
  }

  unfilled
}
