// The steps of `add`: it plans where the sequences go, writes the array, and checks the result.

part of seqpool

// Packs a batch that `add` has found to be valid, and returns an offset for each sequence.
fn Pool.store(edit self, sequences: [Sequence<T>]) -> List<Size> fails TooLarge {
  proved require not sequences.any(sequence => has_bad_hole(sequence)) and @items.size <= @max_size
  claim never panics
  claim terminates
  claim @max_size == old @max_size
  claim if fails TooLarge(found) {
    found.max_size == @max_size
      and identical(self, old self)
      and has_no_room(@items, sequences, @max_size)
  }

  claim if succeeds {
    @items.size <= @max_size and was_added(old @items, sequences, @items, result)
  }

  claim if have_holes(sequences) {
    is_no_longer(
      if succeeds { some(@items.size) } else { none },
      size_without_holes(old @items, without_contained(old @items, sequences), @max_size),
    )
  } else {
    size_without_holes(old @items, sequences, @max_size)
      == if succeeds { some(@items.size) } else { none }
  }

  if not have_holes(sequences) {
    plan = plan_solid(@items, sequences, @max_size) else fail TooLarge { max_size: @max_size }
    @write(sequences, plan, addition: sequences)
    return plan.offsets
  }

  rest = set_contained_aside(@items, sequences)
  proof rest_is_no_larger(@items, sequences, rest)
  plan = shortest_plan(@items, sequences, rest, @max_size)
    else fail TooLarge { max_size: @max_size }
  @write(rest.sequences, plan, addition: sequences)
  offsets = rest.all_offsets(plan.offsets)
  proof hosts_place_all(old @items, sequences, rest, plan.offsets, @items, offsets)
  offsets
}

// Grows the array to a plan of some of an addition's sequences. With no padding, its gaps get the
// addition's first item, even if that's in a sequence that was set aside.
fn Pool.write(edit self, sequences: [Sequence<T>], plan: Plan, addition: [Sequence<T>]) {
  proved require can_write(@items, sequences, plan) and plan.size <= @max_size
  proved require not sequences.any(sequence => has_bad_hole(sequence))
  proved require plan.size <= plain_size(@items.size, addition)
  claim never panics
  claim terminates
  claim @max_size == old @max_size and @items.size == plan.size
  claim (old @items).is_prefix_of(@items) and are_placed(@items, sequences, plan.offsets)

  if plan.size == @items.size { return }

  added = new_items(sequences, plan, @items.size, @padding else first_item(addition))
  @items.append(added)
}

// Plans a batch that has no holes.
fn plan_solid<T: Key + Copy + Owned>(
  existing: [T],
  sequences: [Sequence<T>],
  max_size: Size,
) -> Plan? {
  proved require not have_holes(sequences)
  claim never panics
  claim terminates
  claim fits(result, existing, sequences, max_size)
  claim if result is some(plan) { are_hidden(existing, sequences, plan.offsets) }
  claim if result is some(plan) { are_stored_once(sequences, plan.offsets) }
  claim is_within(result, tight_size(existing.size, blocks_of(sequences)), max_size)
  claim is_within(result, plain_size(existing.size, sequences), max_size)
  claim is_within(
    result,
    plain_size(existing.size, without_contained(existing, sequences)),
    max_size,
  )

  batch = batch_of(existing, sequences)
  proof needed_are_no_larger(batch, existing, sequences)
  proof contained_need_no_room(batch, existing, sequences)
  plan =
    try planner.plan(batch.existing, batch.patterns, batch.alignments, batch.symbol_count, max_size)

  proof plan_can_be_written(batch, existing, sequences, plan)
  proof contained_are_hidden(batch, existing, sequences, plan)
  proof copies_are_shared(batch, existing, sequences, plan)
  plan
}

// Returns the part of the planned array from `start` on.
fn new_items<T: Key + Copy + Owned>(
  sequences: [Sequence<T>],
  plan: Plan,
  start: Size,
  padding: T,
) -> List<T> {
  proved require start <= plan.size <= longest_list and is_consistent(sequences, plan)
  proved require not sequences.any(sequence => has_bad_hole(sequence))
  claim never panics
  claim terminates
  claim result.size == plan.size - start
  claim every i, sequence in sequences { is_written(result, start, sequence, plan.offsets[i]) }

  var items = List.filled(plan.size - start, padding)

  // The holes are filled first, so that any item that's cared about replaces what they were given.
  for i, sequence in sequences {
    for at in sequence.holes {
      offset = plan.offsets[i] + at
      if offset >= start { items[offset - start] = sequence.items[at] }
    }
  }

  for i, sequence in sequences {
    // A sequence may write over an earlier one, but only with the same items.
    invariant every k in 0..i { is_written(items, start, sequences[k], plan.offsets[k]) }

    run = stored_form(sequence)
    is_hole = mark_holes(run.size, sequence.holes)
    for at, item in run {
      offset = plan.offsets[i] + at
      if offset >= start and not is_hole[at] { items[offset - start] = item }
    }
  }

  items
}

fn first_item<T: Key + Copy + Owned>(sequences: [Sequence<T>]) -> T {
  proved require any sequence in sequences { stored(sequence).size > 0 }
  claim never panics
  claim terminates

  for sequence in sequences {
    if stored_form(sequence).first() is some(item) { return item }
  }

  panic("the array only grows for a sequence that has items")
}

// Returns the alignment that meets this one, and each that the sequences ask for.
fn alignment_with<T: Key + Copy + Owned>(
  alignment: Alignment,
  sequences: [Sequence<T>],
) -> Alignment {
  claim never panics
  claim terminates
  claim every shift in 0..=longest_list {
    divides(result, shift) == (divides(alignment, shift) and are_aligned_by(sequences, shift))
  }

  var common = alignment
  for i, sequence in sequences {
    // So far, it allows just the shifts that suit the first `i` sequences.
    invariant every shift in 0..=longest_list {
      divides(common, shift)
        == (divides(alignment, shift)
          and every k in 0..i { divides(sequences[k].alignment, shift) })
    }

    common = common_alignment(common, sequence.alignment)
  }

  common
}

fn is_match<T: Key + Copy + Owned>(found: [T], sequence: Sequence<T>) -> Bool {
  claim never panics
  claim terminates
  claim result == matches(found, sequence.items, sequence.holes)

  if sequence.holes.is_empty() { return found == sequence.items }
  if found.size != sequence.items.size { return false }

  is_hole = mark_holes(found.size, sequence.holes)
  for at, item in sequence.items {
    if not is_hole[at] and found[at] != item { return false }
  }

  true
}

// Returns whether each of the first `size` positions is a hole.
fn mark_holes(size: Size, holes: [Int]) -> List<Bool> {
  proved require size <= longest_list
  claim never panics
  claim terminates
  claim result.size == size and every at, is_hole in result { is_hole == holes.has(at) }

  var is_hole = List.filled(size, false)
  for position in holes {
    if 0 <= position < size { is_hole[position] = true }
  }

  is_hole
}

fn have_holes<T: Key + Copy + Owned>(sequences: [Sequence<T>]) -> Bool {
  claim never panics
  claim terminates

  sequences.any(sequence => not sequence.holes.is_empty())
}

// Returns all that the array has to hold for a sequence.
fn stored_form<T: Key + Copy + Owned>(sequence: Sequence<T>) -> List<T> {
  claim identical(result, stored(sequence))

  var items = copy sequence.items
  if sequence.terminator is some(terminator) { items.push(terminator) }
  items
}
