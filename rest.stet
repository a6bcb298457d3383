// Sets aside the sequences that can lie in a host, so that only the rest have to be planned. Once
// those have their offsets, the others follow from their hosts.

part of seqpool

// The sequences that have no host. `hosts` is of all the sequences, and `kept` has the numbers that
// these ones had among them.
type Rest<T> { sequences: List<Sequence<T>>, batch: Batch, hosts: List<Host?>, kept: List<Size> }

// Sets aside the contained sequences and the repeats.
fn set_contained_aside<T: Key + Copy + Owned>(existing: [T], sequences: [Sequence<T>]) -> Rest<T> {
  from sequences
  proved require have_holes(sequences)
  claim never panics
  claim terminates
  claim is_rest_of(result, existing, sequences) and are_hosts(existing, sequences, result.hosts)
  claim are_copies_together(sequences, result.hosts)
  claim identical(result.sequences, without_contained(existing, sequences))

  batch = batch_of(existing, sequences)
  hosts = find_hosts(batch)
  proof hosts_are_right(existing, sequences, batch, hosts)
  proof copies_have_equal_patterns(batch, existing, sequences)
  rest = set_aside(sequences, batch, hosts, proof_only(existing))
  proof rest_is_needed(existing, sequences, rest)
  rest
}

// Sets aside each copy that has a stricter one, or returns none if there's no such copy.
fn set_looser_copies_aside<T: Key + Copy + Owned>(
  sequences: [Sequence<T>],
  batch: Batch,
  existing: ProofOnly<List<T>>,
) -> Rest<T>? {
  from sequences
  proved require is_batch_of(batch, existing, sequences)
  claim never panics
  claim terminates
  claim if result is some(rest) {
    is_rest_of(rest, existing, sequences) and are_stricter_copies(sequences, rest.hosts)
  }

  strictest = find_strictest(batch)
  if strictest == List<Size>.filled_by(sequences.size, i => i) { return none }

  hosts = List<Host?>.filled_by(strictest.size, i => {
    if strictest[i] == i { none } else { Host { sequence: strictest[i], offset: 0 } }
  })

  proof copies_have_equal_patterns(batch, existing, sequences)
  set_aside(sequences, batch, hosts, existing)
}

fn set_aside<T: Key + Copy + Owned>(
  sequences: [Sequence<T>],
  batch: Batch,
  take hosts: List<Host?>,
  existing: ProofOnly<List<T>>,
) -> Rest<T> {
  from sequences
  proved require is_batch_of(batch, existing, sequences) and hosts.size == sequences.size
  claim never panics
  claim terminates
  claim result.hosts == old hosts and is_rest_of(result, existing, sequences)

  kept = unhosted(hosts)
  rest = Rest { sequences: kept.map(i => sequences[i]), batch: batch.only(kept), hosts, kept }
  proof part_is_batch(batch, existing, sequences, rest.kept, rest.sequences, rest.batch)
  rest
}

// Returns the numbers of the sequences that have no host.
fn unhosted(hosts: [Host?]) -> List<Size> {
  claim never panics
  claim terminates
  claim result == range_list(0, hosts.size).filter(i => hosts[i] is none)

  var kept = List<Size>()
  for i, host in hosts {
    if host is none { kept.push(i) }
  }

  kept
}

// Returns an offset for every sequence, given those of the rest.
fn Rest.all_offsets(self, rest_offsets: [Size]) -> List<Size> {
  proved require rest_offsets.size == @kept.size
    and (every offset in rest_offsets { offset <= longest_list })
    and are_unhosted(@hosts, @kept)
    and every found in @hosts {
      if found is some(host) {
        host.offset <= 4 * longest_list and if host.sequence is some(j) { j < @hosts.size }
      }
    }

  claim never panics
  claim terminates
  claim are_offsets_through(@hosts, @kept, rest_offsets, result)

  var starts = List<Size>.filled(@hosts.size, 0)
  for turn, i in @kept {
    invariant starts.size == @hosts.size and every start in starts { start <= longest_list }
    invariant every k in 0..turn { starts[@kept[k]] == rest_offsets[k] }

    starts[i] = rest_offsets[turn]
  }

  List<Size>.filled_by(@hosts.size, i => {
    host = @hosts[i] else return starts[i]
    if host.sequence is some(j) { starts[j] + host.offset } else { host.offset }
  })
}
