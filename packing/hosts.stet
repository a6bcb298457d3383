// Finds the contained sequences of a batch that has holes, so that they can be set aside.

import ./containment { Search, existing_piece, nest }
import ./pattern { Batch, Entry, entries_of, hole }
import ./trie { Symbol, Trie }

// An offset in a sequence of the batch, or if that's none, in the existing array.
pub data Host { sequence: Size?, offset: Size }

// Returns a host for each sequence that's contained. No host is contained itself.
pub fn find_hosts(batch: Batch) -> List<Host?> {
  var hosts = find_exact_copies(batch)
  index = Index.new(batch)
  for i, pattern in batch.patterns {
    if pattern.has(hole) { hosts[i] = find_match(index, batch, i) }
  }

  List.filled_by(hosts.size, i => hosts[i].map(host => outermost(host, hosts)))
}

// Finds the hosts of the patterns that have no holes. The trie does that in linear time, where
// `find_match` could take minutes over a large batch of words.
fn find_exact_copies(batch: Batch) -> List<Host?> {
  if batch.patterns.all(pattern => pattern.has(hole)) {
    return List.filled(batch.patterns.size, none)
  }

  trie = Trie.new(batch.patterns, batch.symbol_count)
  nesting = nest(Search.new(trie, batch.existing, batch.alignments), trie, batch.alignments, :eager)
  List<Host?>.filled_by(batch.patterns.size, i => {
    home = nesting.homes[i]
    sequence = nesting.pieces[home.piece].sequence
    if home.piece == existing_piece {
      Host { sequence: none, offset: home.offset }
    } else if batch.alignments[i] == 1 and sequence != i {
      Host { sequence, offset: home.offset }
    } else {
      none
    }
  })
}

// A position, and how many symbols there are from there to the end.
data Spot { at: Size, room: Size }

// What has one symbol, by where it has it. A table's rows are equally long, so one row can only be
// in another at one spot, and all the other spots are passed over at a glance.
type Owners = Map<Spot, List<Size?>>

// Lists the owners of each symbol, with the array first. A pattern that's all holes can go wherever
// there's room, so what's listed for `hole` is the start of the array and of each sequence.
type Index { owners: List<Owners>, counts: List<Size> }

fn Index.new(batch: Batch) -> Index {
  var index = Index {
    owners: List.filled(batch.symbol_count, Owners()),
    counts: List<Size>.filled(batch.symbol_count, 0),
  }

  index.add(none, batch.existing)
  for i, pattern in batch.patterns { index.add(i, pattern) }
  index
}

fn Index.add(edit self, owner: Size?, text: [Symbol]) {
  @owners[hole].get_or_insert(Spot { at: 0, room: text.size }, []).push(owner)
  for at, symbol in text {
    if symbol == hole { continue }
    @owners[symbol].get_or_insert(Spot { at, room: text.size - at }, []).push(owner)
    @counts[symbol] += 1
  }
}

// Finds a host for a pattern, by trying it wherever its rarest symbol is.
fn find_match(index: Index, batch: Batch, i: Size) -> Host? {
  pattern = batch.patterns[i]
  entries = entries_of(pattern)
  rarest = entries.min_by(entry => index.counts[entry.symbol]) else Entry { at: 0, symbol: hole }
  for spot, owners in index.owners[rarest.symbol] {
    if spot.at < rarest.at or spot.room < pattern.size - rarest.at { continue }
    offset = spot.at - rarest.at
    for owner in owners {
      is_host = if owner is some(j) {
        batch.alignments[i] == 1
          and has_entries(batch.patterns[j], entries, offset)
          and (batch.alignments[j] > 1 or j < i or batch.patterns[j] != pattern)
      } else {
        offset % batch.alignments[i] == 0 and has_entries(batch.existing, entries, offset)
      }

      if is_host { return Host { sequence: owner, offset } }
    }
  }

  none
}

fn has_entries(text: [Symbol], entries: [Entry], offset: Size) -> Bool {
  entries.all(entry => text[offset + entry.at] == entry.symbol)
}

// Follows a host to its own host, and so on, until one isn't contained.
fn outermost(first: Host, hosts: [Host?]) -> Host {
  var host = first
  while host.sequence is some(j) and hosts[j] is some(outer) {
    host = Host { sequence: outer.sequence, offset: outer.offset + host.offset }
  }

  host
}
