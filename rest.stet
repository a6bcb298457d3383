// Sets aside the sequences that can lie in a host, so that only the rest have to be planned. Once
// those have their offsets, the others follow from their hosts.

part of seqpool

// The sequences that have no host, and their batch.
type Rest<T> {
  sequences: List<Sequence<T>>,
  batch: Batch,

  // A host or none for each of the sequences that these were picked from.
  hosts: List<Host?>,

  // The numbers that these had among those.
  kept: List<Size>,

  existing: ProofOnly<List<T>>,
  picked_from: ProofOnly<List<Sequence<T>>>,
}

// Sets aside the contained sequences and the repeats.
fn set_contained_aside<T: Key + Copy + Owned>(existing: [T], sequences: [Sequence<T>]) -> Rest<T> {
  from sequences
  proved require have_holes(sequences)
  claim never panics
  claim terminates
  claim is_rest_of(result, existing, sequences) and are_hosts(existing, sequences, result.hosts)
  claim are_copies_together(sequences, result.hosts)
  claim identical(result.sequences, without_contained(existing, sequences))

  batch = batch_of(existing, sequences)
  hosts = find_hosts(batch)
  proof hosts_are_right(existing, sequences, batch, hosts)
  proof copies_have_equal_patterns(batch, existing, sequences)
  set_aside(sequences, batch, hosts, proof_only(existing))
}

// Sets aside each copy that has a stricter one, or returns none if there's no such copy.
fn set_looser_copies_aside<T: Key + Copy + Owned>(rest: Rest<T>) -> Rest<T>? {
  proved require is_batch_of(rest.batch, rest.existing, rest.sequences)
  claim never panics
  claim terminates
  claim if result is some(found) {
    is_rest_of(found, rest.existing, rest.sequences)
      and are_stricter_copies(rest.sequences, found.hosts)
  }

  strictest = find_strictest(rest.batch)
  if strictest == List<Size>.filled_by(strictest.size, i => i) { return none }

  hosts = List<Host?>.filled_by(strictest.size, i => {
    if strictest[i] == i { none } else { Host { sequence: strictest[i], offset: 0 } }
  })

  proof copies_have_equal_patterns(rest.batch, rest.existing, rest.sequences)
  set_aside(rest.sequences, rest.batch, hosts, rest.existing)
}

// Adds the looser copies to a plan of the strictest ones, each at its host's offset.
fn with_looser_copies<T: Key + Copy + Owned>(strictest: Rest<T>, found: Plan?) -> Plan? {
  proved require is_rest_of(strictest, strictest.existing, strictest.picked_from)
    and are_stricter_copies(strictest.picked_from, strictest.hosts)
    and fits(found, strictest.existing, strictest.sequences, longest_list)
  claim never panics
  claim terminates
  claim result?.size == found?.size
  claim fits(result, strictest.existing, strictest.picked_from, longest_list)

  plan = try found
  offsets = strictest.all_offsets(plan.offsets)
  proof copies_can_be_written(strictest.existing, strictest.picked_from, strictest, plan, offsets)
  Plan { ..plan, offsets }
}

fn set_aside<T: Key + Copy + Owned>(
  sequences: [Sequence<T>],
  batch: Batch,
  take hosts: List<Host?>,
  existing: ProofOnly<List<T>>,
) -> Rest<T> {
  from sequences
  proved require is_batch_of(batch, existing, sequences) and hosts.size == sequences.size
  claim never panics
  claim terminates
  claim result.hosts == old hosts and is_rest_of(result, existing, sequences)

  kept = unhosted(hosts)
  rest = Rest {
    sequences: kept.map(i => sequences[i]),
    batch: batch.only(kept),
    hosts,
    kept,
    existing,
    picked_from: proof_only(sequences),
  }

  proof part_is_batch(batch, existing, sequences, rest.kept, rest.sequences, rest.batch)
  rest
}

// Returns the numbers of the sequences that have no host.
fn unhosted(hosts: [Host?]) -> List<Size> {
  claim never panics
  claim terminates
  claim result == range_list(0, hosts.size).filter(i => hosts[i] is none)

  var kept = List<Size>()
  for i, host in hosts {
    if host is none { kept.push(i) }
  }

  kept
}

// Returns an offset for every sequence, given those of the rest.
fn Rest.all_offsets(self, rest_offsets: [Size]) -> List<Size> {
  proved require rest_offsets.size == @kept.size
    and (every offset in rest_offsets { offset <= longest_list })
    and are_unhosted(@hosts, @kept)
    and every found in @hosts {
      if found is some(host) {
        host.offset <= 4 * longest_list and if host.sequence is some(j) { j < @hosts.size }
      }
    }

  claim never panics
  claim terminates
  claim are_offsets_through(@hosts, @kept, rest_offsets, result)

  var starts = List<Size>.filled(@hosts.size, 0)
  for turn, i in @kept {
    invariant starts.size == @hosts.size and every start in starts { start <= longest_list }
    invariant every k in 0..turn { starts[@kept[k]] == rest_offsets[k] }

    starts[i] = rest_offsets[turn]
  }

  List<Size>.filled_by(@hosts.size, i => {
    host = @hosts[i] else return starts[i]
    if host.sequence is some(j) { starts[j] + host.offset } else { host.offset }
  })
}
