// Why sharing never makes the tight layout longer, and why the plain layout is no shorter.

part of room

pub proof fn round_up_is_least(size: Int, alignment: Int, multiple: Int) {
  require 0 <= size <= multiple, divides(alignment, multiple)
  claim round_up(size, alignment) <= multiple
}

pub proof fn round_up_adds(multiple: Int, size: Int, alignment: Int) {
  require multiple >= 0, size >= 0, divides(alignment, multiple)
  claim round_up(multiple + size, alignment) == multiple + round_up(size, alignment)

  divides_sum(alignment, multiple, round_up(size, alignment))
}

// A group takes at least its blocks' items, and nothing if it has none.
proof fn span_covers(blocks: [Block], group: Int) {
  spec items = blocks.sum(block => if block.alignment == group { block.length } else { 0 })
  claim span(blocks, group) >= items and items >= 0
  claim if items == 0 or group == 1 {
    span(blocks, group) == items and room(blocks, group) == items
  }

  unfold span(blocks, group)
  if blocks.size > 0 { span_covers(blocks[..blocks.size - 1], group) }
}

// A group is no larger if it has saved a whole multiple of its alignment, or kept its widest gap.
proof fn span_shrinks(after: [Block], before: [Block], group: Int) {
  require group > 0
  require room(after, group) + group <= room(before, group)
    or (room(after, group) <= room(before, group)
      and every block in before { block.gap(group) <= widest_gap(after, group) })
  claim span(after, group) <= span(before, group)
}

// Whether each block is empty, or else is the one that `picks` names, and none is picked twice.
pub spec fn are_picked(after: [Block], before: [Block], picks: [Int]) -> Bool {
  picks.size == after.size and every i, block in after {
    block.length == 0
      or (0 <= picks[i] < before.size
        and before[picks[i]] == block
        and every earlier in 0..i { after[earlier].length == 0 or picks[earlier] != picks[i] })
  }
}

proof fn picks_take_less(after: [Block], before: [Block], picks: [Int], group: Int) {
  require are_picked(after, before, picks)
  decreases after.size
  claim room(after, group) <= room(before, group)

  if after.size > 0 {
    spec last = after.size - 1
    spec rest = if after[last].length == 0 {
      before
    } else {
      before.with_item_at(picks[last], no_block())
    }

    picks_take_less(after[..last], rest, picks[..last], group)
  }
}

// Leaving blocks out makes no group larger, and nor does putting them in another order.
pub proof fn picks_are_no_larger(after: [Block], before: [Block], picks: [Int]) {
  require are_picked(after, before, picks)
  claim is_no_larger(after, before)

  prove every group in 1..=max_alignment { span(after, group) <= span(before, group) } by {
    if before.find_where(block => block.gap(group) > widest_gap(after, group)) is some(dropped) {
      picks_take_less(after, before.with_item_at(dropped, no_block()), picks, group)
    }
  }
}

// Whether each block is as it was, or else is empty.
pub spec fn is_part_of(after: [Block], before: [Block]) -> Bool {
  after.size == before.size and every i, block in after { block.length == 0 or block == before[i] }
}

pub proof fn part_is_no_larger(after: [Block], before: [Block]) {
  require is_part_of(after, before)
  claim is_no_larger(after, before)

  picks_are_no_larger(after, before, range_list(0, after.size))
}

// A block that starts inside another of its group, at an aligned place, saves a whole multiple.
pub proof fn overlap_is_no_larger(
  before: [Block],
  left: Int,
  right: Int,
  distance: Int,
  after: [Block],
) {
  require 0 <= left < before.size
    and 0 <= right < before.size
    and left != right
    and before[left].alignment == before[right].alignment
    and 0 <= distance < before[left].length
    and divides(before[left].alignment, distance)
    and after == before
      .with_item_at(right, no_block())
      .with_item_at(left, Block { ..before[left], length: distance + before[right].length })
  claim is_no_larger(after, before)

  spec alignment = before[left].alignment
  round_up_adds(distance, before[right].length, alignment)
  divides_sum(alignment, distance, round_up(before[left].length, alignment) - distance)
  prove every group in 1..=max_alignment { span(after, group) <= span(before, group) } by {
    prove room(after, group)
      == room(before, group)
        - before[left].room(group)
        - before[right].room(group)
        + after[left].room(group)
  }
}

pub proof fn tight_end_shrinks(start: Size, after: [Block], before: [Block], group: Int) {
  require is_no_larger(after, before), group > 0
  decreases max_alignment + 1 - group
  claim tight_end(start, after, group) <= tight_end(start, before, group)

  if group <= max_alignment { tight_end_shrinks(start, after, before, group + 1) }
}

// The tight layout has room for every item, and without alignment it has no more.
proof fn tight_end_covers(start: Size, blocks: [Block], group: Int) {
  spec items = blocks.sum(block => if block.alignment >= group { block.length } else { 0 })

  require group > 0
  decreases max_alignment + 1 - group

  claim tight_end(start, blocks, group) >= start + items
  claim if blocks.all(block => block.alignment == 1) {
    tight_end(start, blocks, group) == start + items
  }

  if group <= max_alignment {
    tight_end_covers(start, blocks, group + 1)
    span_covers(blocks, group)
  }
}

pub proof fn tight_size_covers(start: Size, blocks: [Block]) {
  claim tight_size(start, blocks) >= start + blocks.sum(block => block.length)
  claim if blocks.all(block => block.alignment == 1) {
    tight_size(start, blocks) == start + blocks.sum(block => block.length)
  }

  tight_end_covers(start, blocks, 1)
}

// Where a group that starts at `from` ends, if its blocks go in their listed order.
proof fn listed_group_ends(start: Size, blocks: [Block], from: Int, group: Int) {
  require group > 0
    and 0 <= from <= blocks.size
    and every i, block in blocks { (block.alignment == group) == (i >= from) }
  decreases blocks.size
  claim if room(blocks, group) == 0 {
    end_to_end(start, blocks) == end_to_end(start, blocks[..from])
  } else {
    round_up(end_to_end(start, blocks), group)
        == round_up(end_to_end(start, blocks[..from]), group) + room(blocks, group)
      and round_up(end_to_end(start, blocks), group) - end_to_end(start, blocks)
        <= widest_gap(blocks, group)
  }

  if from == blocks.size {} else {
    spec rest = blocks[..blocks.size - 1]
    listed_group_ends(start, rest, from, group)
    round_up_adds(round_up(end_to_end(start, rest), group), blocks[blocks.size - 1].length, group)
  }
}

pub spec fn is_strictest_first(blocks: [Block]) -> Bool {
  every later in 0..blocks.size {
    every i in 0..later { blocks[i].alignment >= blocks[later].alignment }
  }
}

proof fn end_to_end_grows(start: Size, blocks: [Block], count: Int) {
  require 0 <= count <= blocks.size
  decreases blocks.size
  claim end_to_end(start, blocks[..count]) <= end_to_end(start, blocks)

  if count == blocks.size {} else { end_to_end_grows(start, blocks[..blocks.size - 1], count) }
}

proof fn tight_end_beats_listed(start: Size, blocks: [Block], group: Int, count: Int) {
  require is_strictest_first(blocks)
    and group > 0
    and 0 <= count <= blocks.size
    and every i, block in blocks { (block.alignment >= group) == (i < count) }
  decreases max_alignment + 1 - group
  claim tight_end(start, blocks, group) <= end_to_end(start, blocks[..count])

  if group <= max_alignment {
    spec from = blocks.find_where(block => block.alignment <= group) else blocks.size
    spec done = blocks[..count]
    tight_end_beats_listed(start, blocks, group + 1, from)
    listed_group_ends(start, done, from, group)
    end_to_end_grows(start, done, from)
    prove room(blocks[count..], group) == 0
    span_shrinks(blocks, done, group)
    unfold span(done, group)
    round_up_is_least(
      tight_end(start, blocks, group + 1),
      group,
      round_up(end_to_end(start, blocks[..from]), group),
    )
  }
}

// The tight layout is no longer than any that has the strictest blocks first.
pub proof fn tight_beats_plain(start: Size, blocks: [Block], sorted: [Block]) {
  require is_permutation(sorted, blocks), is_strictest_first(sorted)
  claim tight_size(start, blocks) <= end_to_end(start, sorted)

  tight_end_shrinks(start, blocks, sorted, 1)
  tight_end_beats_listed(start, sorted, 1, sorted.size)
}

// A group's block with the narrowest gap can go first, and the rest then take what's left.
pub proof fn narrowest_goes_first(blocks: [Block], first: Int, group: Int) {
  require 0 <= first < blocks.size
    and blocks[first].alignment == group
    and blocks[first].length > 0
    and every block in blocks {
      if block.room(group) > 0 { block.gap(group) >= blocks[first].gap(group) }
    }

  claim span(blocks, group) >= blocks[first].length
  claim span(blocks.with_item_at(first, no_block()), group) <= 0
    or span(blocks, group)
      >= blocks[first].room(group) + span(blocks.with_item_at(first, no_block()), group)

  spec rest = blocks.with_item_at(first, no_block())
  unfold span(rest, group)
  if rest.find_where(block => block.room(group) > 0) is some(other) {
    prove rest[other].gap(group) >= blocks[first].gap(group)
    prove widest_gap(rest, group) >= widest_gap(blocks, group)
  } else {
    prove room(rest, group) == 0
  }
}

// The tight layout only grows from one group to the next.
pub proof fn tight_end_grows(start: Size, blocks: [Block], group: Int, stricter: Int) {
  require 0 < group <= stricter
  decreases stricter - group
  claim tight_end(start, blocks, stricter) <= tight_end(start, blocks, group)

  if group < stricter { tight_end_grows(start, blocks, group + 1, stricter) }
}

pub proof fn end_to_end_without_alignment(start: Size, blocks: [Block]) {
  require blocks.all(block => block.alignment == 1)
  claim end_to_end(start, blocks) == start + blocks.sum(block => block.length)
}
