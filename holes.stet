// Plans a batch in which some sequence has holes, once the contained sequences and the repeats are
// set aside. The rest are planned in several ways, and the shortest plan is kept. **A tie goes to
// the way that's listed first.** Both lists have a plan of all the rest with no holes marked, so
// marking them can't cost room.
//
// If some of the rest have holes, any looser copies are set aside too, and the ways are:
// 1. With no holes marked.
// 2. Slid into one another's holes.
// 3. As two calls would, with the solid sequences first, if there are any and that's worth the
//    time.
// 4. If there are looser copies, with those put back and no holes marked. By luck, that can be
//    shorter.
//
// If the rest are all solid, the ways are:
// 1. As they are. So a tie leaves the array as it would be without the sequences that have holes.
// 2. With the looser copies set aside, or if there are none, with the solid sequences that are
//    contained put back.
//
// Each `plan_` function is one way, and each `shortest_` function compares some.

part of seqpool

const no_size_limit = largest_size

fn shortest_plan<T: Key + Copy + Owned>(
  existing: [T],
  sequences: [Sequence<T>],
  rest: Rest<T>,
  max_size: MaxSize,
) -> Plan? {
  proved require is_rest_of(rest, existing, sequences)
  claim never panics
  claim terminates
  claim fits(result, existing, rest.sequences, max_size)
  claim is_as_short_as_unmarked(result, existing, rest.sequences, max_size)

  without_looser = set_looser_copies_aside(rest)
  if have_holes(rest.sequences) {
    strictest = without_looser else return shortest_using_holes(existing, rest, max_size)
    shared = with_looser_copies(strictest, shortest_using_holes(existing, strictest, max_size))
    return shorter(shared, plan_unmarked(existing, rest.sequences, max_size))
  }

  as_they_are = plan_unmarked(existing, rest.sequences, max_size)
  shorter(
    as_they_are,
    if without_looser is some(strictest) {
      with_looser_copies(strictest, plan_unmarked(existing, strictest.sequences, max_size))
    } else {
      plan_with_contained(existing, sequences, rest, max_size)
    },
  )
}

// Compares ways 1 to 3 for sequences of which some have holes.
fn shortest_using_holes<T: Key + Copy + Owned>(
  existing: [T],
  rest: Rest<T>,
  max_size: MaxSize,
) -> Plan? {
  proved require is_batch_of(rest.batch, existing, rest.sequences)
  claim never panics
  claim terminates
  claim fits(result, existing, rest.sequences, max_size)
  claim is_as_short_as_unmarked(result, existing, rest.sequences, max_size)

  sequences = rest.sequences

  // Any alignment in a batch has the planner try all its strategies, and keep the shortest. Keeping
  // those of the sequences with holes gives the solid ones that chance, even if they ask for none.
  solid = leave_out(sequences, i => not sequences[i].holes.is_empty(), keeps_alignments: true)
  if solid.all(sequence => stored_form(sequence).is_empty()) {
    return shortest_in_one_call(existing, sequences, rest.batch, none, max_size)
  }

  // This plan also orders the sliding, so the size limit mustn't have a say in it.
  solid_plan = plan_solid(existing, solid, no_size_limit)
  one_call = shortest_in_one_call(existing, sequences, rest.batch, solid_plan, max_size)
  to_beat = one_call?.size else max_size
  if solid_plan is some(first) and first.size <= to_beat and is_worth_two_calls(rest.batch, first) {
    shorter(one_call, plan_in_two_calls(existing, sequences, solid, first, to_beat))
  } else {
    one_call
  }
}

// Compares ways 1 and 2, which are with no holes marked and by sliding.
fn shortest_in_one_call<T: Key + Copy + Owned>(
  existing: [T],
  sequences: [Sequence<T>],
  batch: Batch,
  solid_plan: Plan?,
  max_size: MaxSize,
) -> Plan? {
  proved require is_batch_of(batch, existing, sequences)
  proved require if solid_plan is some(plan) { plan.offsets.size == sequences.size }
  claim never panics
  claim terminates
  claim fits(result, existing, sequences, max_size)
  claim is_as_short_as_unmarked(result, existing, sequences, max_size)

  unmarked_plan = plan_unmarked(existing, sequences, max_size)

  // Sliding builds its array, so it gives up once that's longer than the plan to beat.
  slid_plan = slide(batch, solid_plan, unmarked_plan?.size else max_size)
  proof if slid_plan is some(plan) { slid_can_be_written(batch, existing, sequences, plan) }
  shorter(unmarked_plan, slid_plan)
}

// Plans the sequences with no holes marked. This is the plan that `size_without_holes` measures.
fn plan_unmarked<T: Key + Copy + Owned>(
  existing: [T],
  sequences: [Sequence<T>],
  max_size: MaxSize,
) -> Plan? {
  claim never panics
  claim terminates
  claim fits(result, existing, sequences, max_size)
  claim is_as_short_as_unmarked(result, existing, sequences, max_size)

  prove blocks_of(unmarked(sequences)) == blocks_of(sequences)
  plan_solid(existing, unmarked(sequences), max_size)
}

// Plans the sequences that have holes as a second call would, once the `first` plan has put the
// solid ones in the array.
fn plan_in_two_calls<T: Key + Copy + Owned>(
  existing: [T],
  sequences: [Sequence<T>],
  solid: [Sequence<T>],
  first: Plan,
  max_size: MaxSize,
) -> Plan? {
  proved require are_solid_of(solid, sequences) and can_write(existing, solid, first)
  proved require first.size <= max_size and any sequence in solid { stored(sequence).size > 0 }
  claim never panics
  claim terminates
  claim fits(result, existing, sequences, max_size)

  var array = copy existing
  array.append(new_items(solid, first, existing.size, first_item(solid)))

  // A second call would find a sequence that's all holes at the start of the array.
  early_offsets = List<Size?>.filled_by(sequences.size, i => {
    if sequences[i].holes.is_empty() { return first.offsets[i] }
    size = stored_form(sequences[i]).size
    if size <= array.size and not mark_holes(size, sequences[i].holes).has(false) {
      0
    } else {
      none
    }
  })

  later = leave_out(sequences, i => early_offsets[i] is not none)
  second = try shortest_in_one_call(array, later, batch_of(array, later), none, max_size)
  offsets = List<Size>.filled_by(sequences.size, i => early_offsets[i] else second.offsets[i])
  proof two_calls_can_be_written(existing, sequences, array, early_offsets, later, second, offsets)
  Plan { ..second, offsets }
}

// Plans all the batch's solid sequences, contained or not, and returns the rest's part of that.
// Where only contained sequences have holes, they mustn't make the array longer than the others
// alone would. Those can pack better than the rest do, because any alignment, even that of a
// contained sequence, has the planner try more strategies.
fn plan_with_contained<T: Key + Copy + Owned>(
  existing: [T],
  sequences: [Sequence<T>],
  rest: Rest<T>,
  max_size: Size,
) -> Plan? {
  proved require are_kept(sequences, rest.kept, rest.sequences) and not have_holes(rest.sequences)
  claim never panics
  claim terminates
  claim fits(result, existing, rest.sequences, max_size)

  solid = leave_out(sequences, i => not sequences[i].holes.is_empty())
  plan = try plan_solid(existing, solid, max_size)
  Plan { offsets: rest.kept.map(i => plan.offsets[i]), size: plan.size, text: plan.text }
}

// Leaves sequences out of a plan by putting empty ones in their places, so that the others keep
// their numbers. An alignment can change a plan even if its sequence is empty. So by default those
// are unaligned, and the others are planned just as they would be alone.
fn leave_out<T: Key + Copy + Owned>(
  sequences: [Sequence<T>],
  is_left_out: fn(Size) -> Bool,
  keeps_alignments: Bool = false,
) -> List<Sequence<T>> {
  from sequences

  List.filled_by(sequences.size, i => {
    if not is_left_out(i) { return sequences[i] }
    Sequence<T> { items: [], alignment: if keeps_alignments { sequences[i].alignment } else { 1 } }
  })
}

// Returns the same sequences, with no holes marked.
fn unmarked<T: Key + Copy + Owned>(sequences: [Sequence<T>]) -> List<Sequence<T>> {
  claim never panics
  claim terminates
  claim result.size == sequences.size
    and every i, sequence in sequences { identical(result[i], Sequence { ..sequence, holes: [] }) }

  sequences.map(sequence => Sequence { ..sequence, holes: [] })
}
