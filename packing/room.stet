// How much room aligned runs of items take. Only proofs use it.
//
// The plain layout puts blocks of equal alignment in a group, and the strictest group first. The
// *tight* layout does too, but ends each group with the block that would leave the widest gap. So
// it's no longer, and its size doesn't depend on the blocks' order. The planner is proved to do at
// least as well as that.

part lemmas/room

import ./limits { largest_size }
import ./multiples { divides, divides_product, divides_sum }
import ./phase { Modulus }

pub const max_alignment = largest_size

// A run of items, by all that its room depends on. One of length 0 takes none.
pub spec data Block { length: Int, alignment: Modulus } where length >= 0

pub spec fn no_block() -> Block { Block { length: 0, alignment: 1 } }

// The first multiple of the alignment, from `size` on.
pub spec fn round_up(size: Int, alignment: Int) -> Int {
  opaque

  require size >= 0, alignment > 0
  claim size <= result < size + alignment and divides(alignment, result)
  claim if size == 0 { result == 0 }

  proof divides_product(alignment, (size + alignment - 1) / alignment)

  (size + alignment - 1) / alignment * alignment
}

// The size of an array that had `start` items, with these blocks after it in their listed order.
pub spec fn end_to_end(start: Size, blocks: [Block]) -> Int {
  claim result >= start
  claim result == start or any block in blocks { block.length > 0 }

  last = blocks.last() else return start
  before = end_to_end(start, blocks[..blocks.size - 1])
  if last.length == 0 { before } else { round_up(before, last.alignment) + last.length }
}

// What a block takes in an alignment's group, with the gap after it.
pub spec fn Block.room(self, group: Int) -> Int {
  if @alignment == group { round_up(@length, group) } else { 0 }
}

pub spec fn Block.gap(self, group: Int) -> Int {
  if @alignment == group { round_up(@length, group) - @length } else { 0 }
}

spec fn room(blocks: [Block], group: Int) -> Int { blocks.sum(block => block.room(group)) }

spec fn widest_gap(blocks: [Block], group: Int) -> Int {
  claim result >= 0 and every block in blocks { block.gap(group) <= result }
  claim result == 0 or any block in blocks { block.gap(group) == result }

  last = blocks.last() else return 0
  max(widest_gap(blocks[..blocks.size - 1], group), last.gap(group))
}

// What a group takes in the tight layout, from an aligned start.
pub spec fn span(blocks: [Block], group: Int) -> Int {
  opaque

  room(blocks, group) - widest_gap(blocks, group)
}

// Where the tight layout has got to, once it has this group and the stricter ones.
pub spec fn tight_end(start: Size, blocks: [Block], group: Int) -> Int {
  opaque

  require group > 0
  decreases max_alignment + 1 - group
  claim result >= start

  if group > max_alignment { return start }
  before = tight_end(start, blocks, group + 1)
  if span(blocks, group) <= 0 { before } else { round_up(before, group) + span(blocks, group) }
}

pub spec fn tight_size(start: Size, blocks: [Block]) -> Int { tight_end(start, blocks, 1) }

// Whether no group takes more than it did.
pub spec fn is_no_larger(after: [Block], before: [Block]) -> Bool {
  every group in 1..=max_alignment { span(after, group) <= span(before, group) }
}
