// Finds the contained sequences of a batch that has holes, so that they can be set aside. A repeat
// counts as contained in its original.

part lemmas/hosts

import ./containment { Nesting, Search, are_pieces, existing_piece, is_spare, nest }
import ./limits { largest_size }
import ./pattern { Batch, Entry, are_entries, entries_of, hole, lies_at }
import ./repeats { are_originals, find_originals, stands_for }
import ./text { contains_aligned }
import ./trie { Symbol, Trie }

// An offset in a sequence of the batch, or if that's none, in the existing array.
pub data Host { sequence: Size?, offset: Size }

// Returns a host for each sequence that's contained. No host is contained itself.
pub fn find_hosts(batch: Batch) -> List<Host?> {
  proved require batch.is_valid()
  claim never panics
  claim terminates
  claim result.size == batch.patterns.size and every i, found in result {
    (found is not none) == has_host(batch, i)
      and if found is some(host) { is_outermost(batch, i, host) }
  }

  claim are_together(batch, result)

  originals = find_originals(batch.patterns, batch.alignments)
  hosts = find_any_hosts(batch, originals)
  searched: ProofOnly<Batch> = proof_only(batch)
  places = List.filled_by(hosts.size, i => {
    outermost(hosts, i, searched) else Host { sequence: i, offset: 0 }
  })

  found = List<Host?>.filled_by(hosts.size, i => {
    if hosts[i] is none { none } else { places[originals[i]] }
  })

  proof originals_give_places(batch, originals, places, found)
  found
}

// Returns a host for each sequence that's contained, which may be contained itself. Repeats take no
// part in the search, so they can't change what it finds for the others.
fn find_any_hosts(batch: Batch, originals: [Size]) -> List<Host?> {
  proved require batch.is_valid() and are_originals(originals, batch.patterns, batch.alignments)
  claim never panics
  claim terminates
  claim result.size == batch.patterns.size
    and every i, found in result { is_answer(batch, i, found) }

  var hosts = find_solid_hosts(batch)
  keys = find_keys(batch, originals)

  // An aligned pattern can only be in the array, so it's looked for while nothing else is listed.
  var index = Index.new(batch, keys)
  find_matches(edit hosts, index, keys, batch, are_aligned: true)
  index.add_patterns(batch, originals)
  find_matches(edit hosts, index, keys, batch, are_aligned: false)

  List<Host?>.filled_by(hosts.size, i => {
    if originals[i] == i { hosts[i] } else { Host { sequence: originals[i], offset: 0 } }
  })
}

// Finds the hosts of the solid patterns. The trie does that in linear time, where `find_match`
// could take minutes over a large batch of words.
fn find_solid_hosts(batch: Batch) -> List<Host?> {
  proved require batch.is_valid()
  claim never panics
  claim terminates
  claim result.size == batch.patterns.size
    and every i, found in result { not is_for_trie(batch, i) or is_answer(batch, i, found) }

  if batch.patterns.all(pattern => pattern.has(hole)) {
    return List.filled(batch.patterns.size, none)
  }

  trie = Trie.new(batch.patterns, batch.symbol_count)
  nesting = nest(Search.new(trie, batch.existing, batch.alignments), trie, batch.alignments, :eager)
  searched: ProofOnly<Trie> = proof_only(trie)
  List<Host?>.filled_by(batch.patterns.size, i => host_at_home(nesting, batch, i, searched))
}

fn host_at_home(nesting: Nesting, batch: Batch, i: Size, trie: ProofOnly<Trie>) -> Host? {
  proved require is_nested(batch, trie, nesting) and i < batch.patterns.size
  claim never panics
  claim not is_for_trie(batch, i) or is_answer(batch, i, result)

  proof if is_for_trie(batch, i) { home_is_answer(batch, trie, nesting, i) }
  home = nesting.homes[i]
  if home.piece == existing_piece { return Host { sequence: none, offset: home.offset } }
  sequence = nesting.pieces[home.piece].sequence
  if batch.alignments[i] == 1 and sequence != i {
    Host { sequence, offset: home.offset }
  } else {
    none
  }
}

// A position, and how many symbols there are from there to the end.
data Spot { at: Size, room: Size }

// What has one symbol, by where it has it. A table's rows are equally long, so one row can only be
// in another at one spot, and all the other spots are passed over at a glance.
type Owners = Map<Spot, List<Size?>>

// Lists the owners of each symbol that a key has, with the array first. A pattern that's all holes
// can go wherever there's room, so what's listed for `hole` is the start of the array and of each
// sequence.
type Index { owners: List<Owners>, is_wanted: List<Bool> }

fn Index.new(batch: Batch, keys: [Entry?]) -> Index {
  proved require batch.is_valid() and are_keys(keys, batch)
  claim never panics
  claim terminates
  claim result.is_sound(batch) and result.lists(none, batch.existing) and result.wants(keys)

  var is_wanted = List.filled(batch.symbol_count, false)
  for key in keys {
    if key is some(rarest) { is_wanted[rarest.symbol] = true }
  }

  var index = Index { owners: List.filled(batch.symbol_count, Owners()), is_wanted }
  index.add(none, batch.existing, proof_only(batch))
  index
}

fn Index.add_patterns(edit self, batch: Batch, originals: [Size]) {
  proved require batch.is_valid() and @is_sound(batch) and @lists(none, batch.existing)
  proved require are_originals(originals, batch.patterns, batch.alignments)
  claim never panics
  claim terminates
  claim @is_sound(batch) and @lists_hosts(batch, false) and @is_wanted == old @is_wanted

  for i, pattern in batch.patterns {
    invariant @is_sound(batch) and @lists(none, batch.existing) and @is_wanted == old @is_wanted
    invariant every j in 0..i { originals[j] != j or @lists(j, batch.patterns[j]) }

    if originals[i] == i { @add(i, pattern, proof_only(batch)) }
  }
}

fn Index.add(edit self, owner: Size?, text: [Symbol], batch: ProofOnly<Batch>) {
  proved require batch.is_valid() and @is_sound(batch) and is_text_of(batch, owner, text)
  claim never panics
  claim terminates
  claim @is_sound(batch) and @lists(owner, text) and @extends(old self)

  @list(hole, Spot { at: 0, room: text.size }, owner, batch)
  for at, symbol in text {
    invariant @is_sound(batch) and @extends(old self) and @has(hole, 0, text.size, owner)
    invariant every k in 0..at {
      text[k] == hole or not @is_wanted[text[k]] or @has(text[k], k, text.size - k, owner)
    }

    if symbol != hole and @is_wanted[symbol] {
      @list(symbol, Spot { at, room: text.size - at }, owner, batch)
    }
  }
}

fn Index.list(edit self, symbol: Symbol, spot: Spot, owner: Size?, batch: ProofOnly<Batch>) {
  proved require @is_sound(batch) and symbol < batch.symbol_count and is_spot_of(batch, owner, spot)
  claim never panics
  claim @is_sound(batch) and @has(symbol, spot.at, spot.room, owner) and @extends(old self)

  @owners[symbol].get_or_insert(spot, []).push(owner)
}

// Returns the entry to look each pattern up by, which is its rarest. A repeat isn't looked up, and
// nor is a solid pattern.
fn find_keys(batch: Batch, originals: [Size]) -> List<Entry?> {
  proved require batch.is_valid() and are_originals(originals, batch.patterns, batch.alignments)
  claim never panics
  claim terminates
  claim are_keys(result, batch)

  counts = count_symbols(batch, originals)
  List<Entry?>.filled_by(batch.patterns.size, i => {
    pattern = batch.patterns[i]
    if originals[i] != i or not pattern.has(hole) { return none }
    rarest_entry(pattern, counts)
  })
}

fn rarest_entry(pattern: [Symbol], counts: [i128]) -> Entry {
  proved require every symbol in pattern { symbol < counts.size }
  claim never panics
  claim terminates
  claim is_key(result, pattern)

  entries_of(pattern).min_by(entry => counts[entry.symbol]) else Entry { at: 0, symbol: hole }
}

// Returns how often the array and the patterns have each symbol, but for the repeats.
fn count_symbols(batch: Batch, originals: [Size]) -> List<i128> {
  proved require batch.is_valid() and originals.size == batch.patterns.size
  claim never panics
  claim terminates
  claim result.size == batch.symbol_count

  var counts = List<i128>.filled(batch.symbol_count, 0)
  tally(edit counts, batch.existing)
  for i, pattern in batch.patterns {
    invariant every count in counts { count <= (i + 1) * largest_size }

    if originals[i] == i { tally(edit counts, pattern) }
  }

  counts
}

fn tally(edit counts: List<i128>, text: [Symbol]) {
  proved require every symbol in text { symbol < counts.size }
  proved require every count in counts { count <= 1 << 120 }
  claim never panics
  claim terminates
  claim counts.size == old counts.size
  claim every symbol, count in counts { count <= (old counts)[symbol] + text.size }

  for at, symbol in text {
    invariant every k, count in counts { count <= (old counts)[k] + at }

    if symbol != hole { counts[symbol] += 1 }
  }
}

// Finds the hosts of the patterns that have keys and are aligned, or else of those that aren't.
fn find_matches(
  edit hosts: List<Host?>,
  index: Index,
  keys: [Entry?],
  batch: Batch,
  are_aligned: Bool,
) {
  proved require batch.is_valid()
    and index.is_sound(batch)
    and index.lists_hosts(batch, are_aligned)
  proved require are_keys(keys, batch) and index.wants(keys) and hosts.size == batch.patterns.size
  claim never panics
  claim terminates
  claim hosts.size == batch.patterns.size and every i, found in hosts {
    if keys[i] is not none and (batch.alignments[i] > 1) == are_aligned {
      is_answer(batch, i, found)
    } else {
      found == (old hosts)[i]
    }
  }

  for i, key in keys {
    if key is some(rarest) and (batch.alignments[i] > 1) == are_aligned {
      hosts[i] = find_match(index, batch, i, rarest)
    }
  }
}

// Finds a host for a pattern, by trying it wherever its rarest symbol is.
fn find_match(index: Index, batch: Batch, i: Size, rarest: Entry) -> Host? {
  proved require batch.is_valid() and i < batch.patterns.size and index.is_sound(batch)
  proved require is_key(rarest, batch.patterns[i]) and index.is_wanted.get(rarest.symbol) == true
  proved require index.lists_hosts(batch, batch.alignments[i] > 1) and not is_repeat(batch, i)
  claim never panics
  claim terminates
  claim is_answer(batch, i, result)

  pattern = batch.patterns[i]
  entries = entries_of(pattern)
  for spot, owners in index.owners[rarest.symbol] {
    if spot.at < rarest.at or spot.room < pattern.size - rarest.at { continue }
    if first_host(batch, i, entries, owners, spot.at - rarest.at) is some(host) { return host }
  }

  proof none_is_missed(index, batch, i, rarest)
  none
}

// Returns the first of these owners that hosts a pattern at this offset. They all have room for it.
fn first_host(batch: Batch, i: Size, entries: [Entry], owners: [Size?], offset: Size) -> Host? {
  proved require batch.is_valid()
    and i < batch.patterns.size
    and not is_repeat(batch, i)
    and are_entries(entries, batch.patterns[i])
    and every owner in owners { has_room(batch, owner, offset + batch.patterns[i].size) }
  claim never panics
  claim terminates
  claim if result is some(host) {
    is_host(batch, i, host.sequence, host.offset)
  } else {
    every owner in owners { not is_host(batch, i, owner, offset) }
  }

  for owner in owners {
    is_found = if owner is some(j) {
      batch.alignments[i] == 1
        and has_entries(batch.patterns[j], entries, offset)
        and (batch.alignments[j] > 1 or j < i or batch.patterns[j] != batch.patterns[i])
    } else {
      offset % batch.alignments[i] == 0 and has_entries(batch.existing, entries, offset)
    }

    if is_found { return Host { sequence: owner, offset } }
  }

  none
}

fn has_entries(text: [Symbol], entries: [Entry], offset: Size) -> Bool {
  proved require every entry in entries { offset + entry.at < text.size }
  claim never panics
  claim terminates
  claim result == every entry in entries { text[offset + entry.at] == entry.symbol }

  entries.all(entry => text[offset + entry.at] == entry.symbol)
}

// Follows a sequence to its host, and that to its own, until one isn't contained.
fn outermost(hosts: [Host?], i: Size, batch: ProofOnly<Batch>) -> Host? {
  proved require batch.is_valid()
    and hosts.size == batch.patterns.size
    and (every k, found in hosts { is_answer(batch, k, found) })
    and i < hosts.size
  claim never panics
  claim terminates
  claim (result is not none) == has_host(batch, i)
  claim if result is some(host) { is_outermost(batch, i, host) }

  var host = try hosts[i]
  while host.sequence is some(j) and hosts[j] is some(outer) {
    invariant lies_in(batch, i, host.sequence, host.offset)
    decreases (
      room_above(batch, host.sequence),
      hole_count(batch, host.sequence),
      rank(batch, host.sequence),
    )

    host = Host { sequence: outer.sequence, offset: outer.offset + host.offset }
  }

  host
}

// Other modules' claims are written in terms of these definitions.

// Whether a pattern lies at an offset in the existing array, aligned, or at that offset in a
// sequence. For that it has to be unaligned, unless the sequence can stand for it.
pub spec fn lies_in(batch: Batch, i: Int, owner: Size?, offset: Int) -> Bool {
  0 <= i < min(batch.patterns.size, batch.alignments.size)
    and if owner is some(j) {
      j < batch.patterns.size
        and (batch.alignments[i] == 1 or stands_for(batch.patterns, batch.alignments, j, i))
        and lies_at(batch.patterns[j], batch.patterns[i], offset)
    } else {
      lies_at(batch.existing, batch.patterns[i], offset) and offset % batch.alignments[i] == 0
    }
}

// Of several equal patterns that are all unaligned, the first has no host among the others. An
// aligned pattern's host is never listed after it.
pub spec fn is_host(batch: Batch, i: Int, owner: Size?, offset: Int) -> Bool {
  lies_in(batch, i, owner, offset)
    and if owner is some(j) {
      j < batch.alignments.size
        and (j < i
          or (batch.alignments[i] == 1
            and (batch.alignments[j] > 1 or batch.patterns[j] != batch.patterns[i])))
    }
}

pub spec fn has_host(batch: Batch, i: Int) -> Bool {
  (any offset in 0..=batch.existing.size { is_host(batch, i, none, offset) })
    or any j in 0..batch.patterns.size {
      any offset in 0..=batch.patterns[j].size { is_host(batch, i, j, offset) }
    }
}

// A sequence's host, or else its own start.
pub spec fn place_of(hosts: [Host?], i: Size) -> Host {
  if i < hosts.size and hosts[i] is some(host) { host } else { Host { sequence: i, offset: 0 } }
}

// Whether equal patterns with the same alignment have the same place.
pub spec fn are_together(batch: Batch, hosts: [Host?]) -> Bool {
  batch.patterns.size == hosts.size
    and batch.alignments.size == hosts.size
    and every i in 0..hosts.size {
      every j in 0..hosts.size {
        if batch.patterns[i] == batch.patterns[j] and batch.alignments[i] == batch.alignments[j] {
          place_of(hosts, i) == place_of(hosts, j)
        }
      }
    }
}

pub spec fn is_outermost(batch: Batch, i: Int, host: Host) -> Bool {
  lies_in(batch, i, host.sequence, host.offset)
    and if host.sequence is some(j) { not has_host(batch, j) }
}
