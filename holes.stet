// Packs a batch in which some sequence has holes. The contained sequences are set aside, and the
// rest are packed twice: as they would be with no holes marked, and by sliding them into one
// another's holes. The shorter array is kept, so marking holes can't cost room.

part of seqpool

// Returns an offset for each sequence.
fn Pool.store_with_holes(edit self, sequences: [Sequence<T>]) -> List<Size> fails TooLarge {
  batch = batch_of(@items, sequences)
  hosts = find_hosts(batch)
  kept = List<Size>.filled_by(sequences.size, i => i).filter(i => hosts[i] is none)
  rest = kept.map(i => sequences[i])
  unmarked_plan = plan_addition(@items, unmarked(rest), @max_size)

  // Sliding builds its array, so it gives up once that's longer than the plan to beat.
  other_plan = if have_holes(rest) {
    slide(batch.only(kept), unmarked_plan?.size else @max_size)
  } else {
    plan_without_holes(@items, sequences, kept, @max_size)
  }

  plan = shorter(unmarked_plan, other_plan) else fail TooLarge { max_size: @max_size }

  padding = @padding else first_item(sequences)
  @items.append(new_items(rest, plan, @items.size, padding))

  var starts = List<Size>.filled(sequences.size, 0)
  for turn, i in kept { starts[i] = plan.offsets[turn] }
  List<Size>.filled_by(sequences.size, i => {
    host = hosts[i] else Host { sequence: i, offset: 0 }
    if host.sequence is some(j) { starts[j] + host.offset } else { host.offset }
  })
}

// Where only contained sequences have holes, they mustn't make the array longer than the others
// alone would. Those can pack better than the kept ones do, because any alignment, even that of a
// contained sequence, has the planner try more ways. So this returns the kept sequences' part of
// the others' plan.
fn plan_without_holes<T: Key + Copy + Owned>(
  existing: [T],
  sequences: [Sequence<T>],
  kept: [Size],
  max_size: Size,
) -> Plan? {
  others = sequences.map(sequence => {
    if sequence.holes.is_empty() { sequence } else { Sequence<T> { items: [] } }
  })

  plan = try plan_addition(existing, others, max_size)
  Plan { offsets: kept.map(i => plan.offsets[i]), size: plan.size, text: plan.text }
}

// An item's symbol is one more than its number in the alphabet, which leaves 0 for `hole`.
fn batch_of<T: Key + Copy + Owned>(existing: [T], sequences: [Sequence<T>]) -> Batch {
  var alphabet = Map<T, Symbol>(), patterns = List<Pattern>()
  for sequence in sequences {
    numbers = number(stored_form(sequence), edit alphabet)
    is_hole = mark_holes(numbers.size, sequence.holes)
    patterns.push(List.filled_by(numbers.size, at => if is_hole[at] {
      hole
    } else {
      numbers[at] + 1
    }))
  }

  unmatched = alphabet.size
  Batch {
    existing: existing.map(item => (alphabet.get(item) else unmatched) + 1),
    patterns,
    alignments: sequences.map(sequence => sequence.alignment),
    symbol_count: unmatched + 2,
  }
}

// Returns the same sequences, with no holes marked.
fn unmarked<T: Key + Copy + Owned>(sequences: [Sequence<T>]) -> List<Sequence<T>> {
  sequences.map(sequence => Sequence { ..sequence, holes: [] })
}
