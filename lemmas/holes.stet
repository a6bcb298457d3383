// Why the sequences that are set aside are the contained ones, and are stored with their hosts.

part of seqpool

proof fn hosted_is_contained<T: Key>(
  batch: Batch,
  existing: [T],
  sequences: [Sequence<T>],
  i: Int,
) {
  require is_batch_of(batch, existing, sequences), has_any_hole(sequences), 0 <= i < sequences.size
  claim has_host(batch, i) == is_contained(existing, sequences, i)

  spec sequence = sequences[i]

  copies_have_equal_patterns(batch, existing, sequences)
  prove every j, other in sequences {
    every offset in 0..=stored(other).size {
      is_host(batch, i, j, offset)
        == (lies_within(other, sequence, offset)
          and if sequence.alignment == 1 {
            other.alignment > 1 or j < i or not lies_within(sequence, other, 0)
          } else {
            j < i and is_copy(other, sequence) and divides(sequence.alignment, other.alignment)
          })
    }
  }
}

// Whether just the contained sequences have hosts, in the array or in sequences that have none.
spec fn are_hosts<T: Key>(existing: [T], sequences: [Sequence<T>], hosts: [Host?]) -> Bool {
  hosts.size == sequences.size and every i, found in hosts {
    (found is not none) == is_contained(existing, sequences, i)
      and if found is some(host) {
        if host.sequence is some(j) {
          j < hosts.size
            and hosts[j] is none
            and divides(sequences[i].alignment, sequences[j].alignment)
            and divides(sequences[i].alignment, host.offset)
            and lies_within(sequences[j], sequences[i], host.offset)
        } else {
          matches_at(existing, sequences[i], host.offset)
            and host.offset % sequences[i].alignment == 0
        }
      }
  }
}

proof fn hosts_are_right<T: Key>(
  existing: [T],
  sequences: [Sequence<T>],
  batch: Batch,
  hosts: [Host?],
) {
  require is_batch_of(batch, existing, sequences)
    and has_any_hole(sequences)
    and hosts.size == sequences.size
    and every i, found in hosts {
      (found is not none) == has_host(batch, i)
        and if found is some(host) { is_outermost(batch, i, host) }
    }

  claim are_hosts(existing, sequences, hosts)

  prove every i, found in hosts { (found is not none) == is_contained(existing, sequences, i) } by {
    hosted_is_contained(batch, existing, sequences, i)
  }
}

spec fn are_kept<T: Key>(sequences: [Sequence<T>], kept: [Int], rest: [Sequence<T>]) -> Bool {
  rest.size == kept.size and every turn, i in kept {
    0 <= i < sequences.size and identical(rest[turn], sequences[i])
  }
}

// Whether these are the sequences that have no host, each once.
spec fn are_unhosted(hosts: [Host?], kept: [Int]) -> Bool {
  (every turn, i in kept {
    0 <= i < hosts.size and hosts[i] is none and every earlier in 0..turn { kept[earlier] != i }
  }) and every i, host in hosts { host is not none or kept.has(i) }
}

spec fn is_rest_of<T: Key>(rest: Rest<T>, existing: [T], sequences: [Sequence<T>]) -> Bool {
  identical(rest.existing, existing)
    and identical(rest.picked_from, sequences)
    and rest.hosts.size == sequences.size
    and rest.kept == range_list(0, rest.hosts.size).filter(i => rest.hosts[i] is none)
    and are_unhosted(rest.hosts, rest.kept)
    and are_kept(sequences, rest.kept, rest.sequences)
    and is_batch_of(rest.batch, existing, rest.sequences)
}

// Whether copies with the same alignment have the same place.
spec fn are_copies_together<T: Key>(sequences: [Sequence<T>], hosts: [Host?]) -> Bool {
  sequences.size <= longest_list and every i, sequence in sequences {
    every j, other in sequences {
      if is_copy(sequence, other) and sequence.alignment == other.alignment {
        place_of(hosts, i) == place_of(hosts, j)
      }
    }
  }
}

// Whether each host is a copy that has no host itself, and meets its sequence's alignment.
spec fn are_stricter_copies<T: Key>(sequences: [Sequence<T>], hosts: [Host?]) -> Bool {
  hosts.size == sequences.size and every i, found in hosts {
    if found is some(host) {
      host.offset == 0
        and host.sequence is some(j)
        and j < hosts.size
        and hosts[j] is none
        and is_copy(sequences[j], sequences[i])
        and divides(sequences[i].alignment, sequences[j].alignment)
    }
  }
}

// Neither plain layout is shorter than the tight one of the rest.
proof fn rest_is_no_larger<T: Key + Copy>(existing: [T], sequences: [Sequence<T>], rest: Rest<T>) {
  spec blocks = blocks_of(rest.sequences)

  require existing.size <= longest_list
    and sequences.size <= longest_list
    and is_rest_of(rest, existing, sequences)

  claim tight_size(existing.size, blocks) <= plain_size(existing.size, sequences)
  claim tight_size(existing.size, blocks) <= plain_size(existing.size, rest.sequences)

  plain_is_no_shorter(existing.size, blocks, sequences, rest.kept)
  plain_is_no_shorter(existing.size, blocks, rest.sequences, range_list(0, rest.sequences.size))
}

// Whether a plan is within the tight layout, and no longer than with no holes marked.
spec fn is_as_short_as_unmarked<T: Key + Copy + Owned>(
  found: Plan?,
  existing: [T],
  sequences: [Sequence<T>],
  max_size: Size,
) -> Bool {
  require existing.size <= longest_list, sequences.size <= longest_list

  is_within(found, tight_size(existing.size, blocks_of(sequences)), max_size)
    and if size_without_holes(existing, sequences, max_size) is some(most) {
      found is some(plan) and plan.size <= most
    }
}

proof fn part_is_batch<T: Key>(
  batch: Batch,
  existing: [T],
  sequences: [Sequence<T>],
  kept: [Int],
  rest: [Sequence<T>],
  part: Batch,
) {
  require is_batch_of(batch, existing, sequences)
    and are_kept(sequences, kept, rest)
    and part.is_valid()
    and part.existing == batch.existing
    and part.patterns.size == kept.size
    and every turn, i in kept {
      part.patterns[turn] == batch.patterns[i] and part.alignments[turn] == batch.alignments[i]
    }

  claim is_batch_of(part, existing, rest)
}

proof fn slid_can_be_written<T: Key>(
  batch: Batch,
  existing: [T],
  sequences: [Sequence<T>],
  plan: Plan,
) {
  require is_batch_of(batch, existing, sequences), has_all(plan, batch)
  claim can_write(existing, sequences, plan)
}

spec fn are_offsets_through(
  hosts: [Host?],
  kept: [Int],
  kept_offsets: [Int],
  offsets: [Int],
) -> Bool {
  offsets.size == hosts.size
    and kept_offsets.size == kept.size
    and (every turn, i in kept { offsets.get(i) == kept_offsets[turn] })
    and every i, found in hosts {
      if found is some(host) {
        if host.sequence is some(j) {
          j < hosts.size and (hosts[j] is not none or offsets[i] == offsets[j] + host.offset)
        } else {
          offsets[i] == host.offset
        }
      }
    }
}

// Once the kept sequences are in the array, so are those that they contain.
proof fn hosts_place_all<T: Key>(
  existing: [T],
  sequences: [Sequence<T>],
  rest: Rest<T>,
  rest_offsets: [Int],
  array: [T],
  offsets: [Int],
) {
  require are_hosts(existing, sequences, rest.hosts)
    and are_copies_together(sequences, rest.hosts)
    and are_unhosted(rest.hosts, rest.kept)
    and are_kept(sequences, rest.kept, rest.sequences)
    and existing.is_prefix_of(array)
    and are_placed(array, rest.sequences, rest_offsets)
    and are_offsets_through(rest.hosts, rest.kept, rest_offsets, offsets)
  claim are_placed(array, sequences, offsets) and are_hidden(existing, sequences, offsets)
  claim are_stored_once(sequences, offsets)
}

// A looser copy cares about nothing that the strictest one doesn't, so it can have its offset.
proof fn copies_can_be_written<T: Key>(
  existing: [T],
  sequences: [Sequence<T>],
  rest: Rest<T>,
  plan: Plan,
  offsets: List<Size>,
) {
  require are_stricter_copies(sequences, rest.hosts)
    and are_unhosted(rest.hosts, rest.kept)
    and are_kept(sequences, rest.kept, rest.sequences)
    and can_write(existing, rest.sequences, plan)
    and are_offsets_through(rest.hosts, rest.kept, plan.offsets, offsets)
  claim can_write(existing, sequences, Plan { ..plan, offsets })

  prove every i, sequence in sequences {
    any turn, j in rest.kept {
      place_of(rest.hosts, i).sequence == j
        and offsets[i] == plan.offsets[turn]
        and is_copy(rest.sequences[turn], sequence)
        and divides(sequence.alignment, offsets[i])
    }
  }
}

// Whether `solid` has no holes, and has each of the sequences that has none.
spec fn are_solid_of<T: Key>(solid: [Sequence<T>], sequences: [Sequence<T>]) -> Bool {
  solid.size == sequences.size and every i, sequence in sequences {
    solid[i].holes.is_empty() and if sequence.holes.is_empty() { identical(solid[i], sequence) }
  }
}

// The second call agrees with all of the first one's array, and so with each sequence that's in it.
proof fn two_calls_can_be_written<T: Key>(
  existing: [T],
  sequences: [Sequence<T>],
  array: [T],
  early_offsets: [Size?],
  later: [Sequence<T>],
  second: Plan,
  offsets: List<Size>,
) {
  require existing.is_prefix_of(array)
    and can_write(array, later, second)
    and early_offsets.size == sequences.size
    and later.size == sequences.size
    and offsets.size == sequences.size
    and every i, sequence in sequences {
      if early_offsets[i] is some(early) {
        offsets[i] == early
          and matches_at(array, sequence, early)
          and early % sequence.alignment == 0
      } else {
        offsets[i] == second.offsets[i] and identical(later[i], sequence)
      }
    }

  claim can_write(existing, sequences, Plan { ..second, offsets })
}
