// Packs a batch in which some sequence has holes. The contained sequences and the repeats are set
// aside, and the rest are packed in up to three ways: as they would be with no holes marked, by
// sliding them into one another's holes, and as two calls would pack them, with those that have no
// holes first. The shortest array is kept, so marking holes can't cost room.

part of seqpool

const no_size_limit = largest_size

// Plans the sequences that are left once the contained ones are set aside.
fn plan_rest<T: Key + Copy + Owned>(
  existing: [T],
  sequences: [Sequence<T>],
  rest: Rest<T>,
  max_size: MaxSize,
) -> Plan? {
  proved require is_rest_of(rest, existing, sequences)
  claim never panics
  claim terminates
  claim if result is some(plan) {
    plan.size <= max_size and can_write(existing, rest.sequences, plan)
  }

  claim is_as_short_as_unmarked(result, existing, rest.sequences, max_size)

  if set_looser_copies_aside(rest.sequences, rest.batch, proof_only(existing)) is some(strictest) {
    found = plan_every_way(existing, strictest.sequences, strictest.batch, max_size)
    shared_plan =
      with_looser_copies(found, strictest, proof_only(existing), proof_only(rest.sequences))

    // If only contained sequences have holes, a tie leaves the array as it would be without those.
    unmarked_plan = plan_unmarked(existing, rest.sequences, max_size)
    if have_holes(rest.sequences) { return shorter(shared_plan, unmarked_plan) }
    return shorter(unmarked_plan, shared_plan)
  }

  plan = plan_every_way(existing, rest.sequences, rest.batch, max_size)
  if have_holes(rest.sequences) { return plan }
  shorter(plan, plan_without_holes(existing, sequences, rest, max_size))
}

// Adds the looser copies to a plan of the strictest ones, each at its host's offset.
fn with_looser_copies<T: Key + Copy + Owned>(
  found: Plan?,
  strictest: Rest<T>,
  existing: ProofOnly<List<T>>,
  sequences: ProofOnly<List<Sequence<T>>>,
) -> Plan? {
  proved require is_rest_of(strictest, existing, sequences)
    and are_stricter_copies(sequences, strictest.hosts)
    and if found is some(plan) {
      plan.size <= longest_list and can_write(existing, strictest.sequences, plan)
    }

  claim never panics
  claim terminates
  claim result?.size == found?.size
  claim if result is some(plan) { can_write(existing, sequences, plan) }

  plan = try found
  offsets = strictest.all_offsets(plan.offsets)
  proof copies_can_be_written(existing, sequences, strictest, plan, offsets)
  Plan { ..plan, offsets }
}

// Returns the shortest of the three ways' plans.
fn plan_every_way<T: Key + Copy + Owned>(
  existing: [T],
  sequences: [Sequence<T>],
  batch: Batch,
  max_size: MaxSize,
) -> Plan? {
  proved require is_batch_of(batch, existing, sequences)
  claim never panics
  claim terminates
  claim if result is some(plan) {
    plan.size <= max_size and can_write(existing, sequences, plan)
  }

  claim is_as_short_as_unmarked(result, existing, sequences, max_size)

  if not have_holes(sequences) { return plan_unmarked(existing, sequences, max_size) }

  solid = sequences.map(sequence => {
    if sequence.holes.is_empty() {
      sequence
    } else {
      Sequence<T> { items: [], alignment: sequence.alignment }
    }
  })

  if solid.all(sequence => stored_form(sequence).is_empty()) {
    return plan_together(existing, sequences, batch, none, max_size)
  }

  // This plan also orders the sliding, so the size limit mustn't have a say in it.
  solid_plan = plan_addition(existing, solid, no_size_limit)
  together = plan_together(existing, sequences, batch, solid_plan, max_size)
  to_beat = together?.size else max_size
  if solid_plan is some(first) and first.size <= to_beat and is_worth_two_calls(batch, first) {
    shorter(together, plan_in_turn(existing, sequences, solid, first, to_beat))
  } else {
    together
  }
}

// Plans the sequences that have holes as a later call would, once the `solid` ones are in the
// array.
fn plan_in_turn<T: Key + Copy + Owned>(
  existing: [T],
  sequences: [Sequence<T>],
  solid: [Sequence<T>],
  first: Plan,
  max_size: MaxSize,
) -> Plan? {
  proved require are_solid_of(solid, sequences) and can_write(existing, solid, first)
  proved require first.size <= max_size and any sequence in solid { stored(sequence).size > 0 }
  claim never panics
  claim terminates
  claim if result is some(plan) {
    plan.size <= max_size and can_write(existing, sequences, plan)
  }

  var array = copy existing
  array.append(new_items(solid, first, existing.size, first_item(solid)))

  // A later call would find a sequence that's all holes at the start of the array.
  early_offsets = List<Size?>.filled_by(sequences.size, i => {
    if sequences[i].holes.is_empty() { return first.offsets[i] }
    size = stored_form(sequences[i]).size
    if size <= array.size and not mark_holes(size, sequences[i].holes).has(false) {
      0
    } else {
      none
    }
  })

  later = List.filled_by(sequences.size, i => {
    if early_offsets[i] is none { sequences[i] } else { Sequence<T> { items: [] } }
  })

  second = try plan_together(array, later, batch_of(array, later), none, max_size)
  offsets = List<Size>.filled_by(sequences.size, i => early_offsets[i] else second.offsets[i])
  Plan { ..second, offsets }
}

// Plans the sequences with no holes marked, and by sliding, and returns the shorter plan.
fn plan_together<T: Key + Copy + Owned>(
  existing: [T],
  sequences: [Sequence<T>],
  batch: Batch,
  solid_plan: Plan?,
  max_size: MaxSize,
) -> Plan? {
  proved require is_batch_of(batch, existing, sequences)
  proved require if solid_plan is some(plan) { plan.offsets.size == sequences.size }
  claim never panics
  claim terminates
  claim if result is some(plan) {
    plan.size <= max_size and can_write(existing, sequences, plan)
  }

  claim is_as_short_as_unmarked(result, existing, sequences, max_size)

  unmarked_plan = plan_unmarked(existing, sequences, max_size)

  // Sliding builds its array, so it gives up once that's longer than the plan to beat.
  slid_plan = slide(batch, solid_plan, unmarked_plan?.size else max_size)
  proof if slid_plan is some(plan) { slid_can_be_written(batch, existing, sequences, plan) }
  shorter(unmarked_plan, slid_plan)
}

fn plan_unmarked<T: Key + Copy + Owned>(
  existing: [T],
  sequences: [Sequence<T>],
  max_size: MaxSize,
) -> Plan? {
  claim never panics
  claim terminates
  claim if result is some(plan) {
    plan.size <= max_size and can_write(existing, sequences, plan)
  }

  claim is_as_short_as_unmarked(result, existing, sequences, max_size)

  prove blocks_of(unmarked(sequences)) == blocks_of(sequences)
  plan_addition(existing, unmarked(sequences), max_size)
}

// Where only contained sequences have holes, they mustn't make the array longer than the others
// alone would. Those can pack better than the kept ones do, because any alignment, even that of a
// contained sequence, has the planner try more ways. So this returns the kept sequences' part of
// the others' plan.
fn plan_without_holes<T: Key + Copy + Owned>(
  existing: [T],
  sequences: [Sequence<T>],
  rest: Rest<T>,
  max_size: Size,
) -> Plan? {
  proved require are_kept(sequences, rest.kept, rest.sequences)
    and every sequence in rest.sequences { sequence.holes.is_empty() }
  claim never panics
  claim terminates
  claim if result is some(plan) {
    plan.size <= max_size and can_write(existing, rest.sequences, plan)
  }

  others = sequences.map(sequence => {
    if sequence.holes.is_empty() { sequence } else { Sequence<T> { items: [] } }
  })

  plan = try plan_addition(existing, others, max_size)
  Plan { offsets: rest.kept.map(i => plan.offsets[i]), size: plan.size, text: plan.text }
}

// Returns the same sequences, with no holes marked.
fn unmarked<T: Key + Copy + Owned>(sequences: [Sequence<T>]) -> List<Sequence<T>> {
  claim never panics
  claim terminates
  claim result.size == sequences.size
    and every i, sequence in sequences { identical(result[i], Sequence { ..sequence, holes: [] }) }

  sequences.map(sequence => Sequence { ..sequence, holes: [] })
}
