// Finds the contained sequences of a batch that has holes, so that they can be set aside.

import ./containment { Search, existing_piece, nest }
import ./pattern { Entry, Pattern, entries_of, hole }
import ./phase { Modulus }
import ./trie { Symbol, Trie }

// An offset in a sequence of the batch, or if that's none, in the existing array.
pub data Host { sequence: Size?, offset: Size }

// Returns a host for each sequence that's contained. No host is contained itself.
pub fn find_hosts(
  existing: [Symbol],
  patterns: [Pattern],
  alignments: [Modulus],
  symbol_count: Size,
) -> List<Host?> {
  var hosts = find_exact_copies(existing, patterns, alignments, symbol_count)
  index = index_symbols(existing, patterns, symbol_count)
  for i, pattern in patterns {
    if pattern.has(hole) {
      hosts[i] = find_match(index, existing, patterns, alignments, i)
    }
  }

  List.filled_by(hosts.size, i => hosts[i].map(host => outermost(host, hosts)))
}

// Finds the hosts of the patterns that have no holes. The trie does that in linear time, where
// `find_match` could take minutes over a large batch of words.
fn find_exact_copies(
  existing: [Symbol],
  patterns: [Pattern],
  alignments: [Modulus],
  symbol_count: Size,
) -> List<Host?> {
  if patterns.all(pattern => pattern.has(hole)) { return List.filled(patterns.size, none) }

  trie = Trie.new(patterns, symbol_count)
  nesting = nest(Search.new(trie, existing, alignments), trie, alignments, :eager)
  List<Host?>.filled_by(patterns.size, i => {
    home = nesting.homes[i]
    sequence = nesting.pieces[home.piece].sequence
    if home.piece == existing_piece {
      Host { sequence: none, offset: home.offset }
    } else if alignments[i] == 1 and sequence != i {
      Host { sequence, offset: home.offset }
    } else {
      none
    }
  })
}

// Where a symbol is in the array or a sequence, and how many symbols that has from there on.
data Occurrence { sequence: Size?, at: Size, room: Size }

// Returns the occurrences of each symbol, with the array's first. A pattern that's all holes can go
// wherever there's room, so what's listed for `hole` is the start of the array and of each
// sequence.
fn index_symbols(
  existing: [Symbol],
  patterns: [Pattern],
  symbol_count: Size,
) -> List<List<Occurrence>> {
  var index = List.filled(symbol_count, List<Occurrence>())
  add_occurrences(edit index, existing, none)
  for i, pattern in patterns { add_occurrences(edit index, pattern, i) }
  index
}

fn add_occurrences(edit index: List<List<Occurrence>>, text: [Symbol], sequence: Size?) {
  index[hole].push(Occurrence { sequence, at: 0, room: text.size })
  for at, symbol in text {
    if symbol != hole {
      index[symbol].push(Occurrence { sequence, at, room: text.size - at })
    }
  }
}

// Finds a host for a pattern, by trying it wherever its rarest symbol occurs.
fn find_match(
  index: [List<Occurrence>],
  existing: [Symbol],
  patterns: [Pattern],
  alignments: [Modulus],
  i: Size,
) -> Host? {
  pattern = patterns[i]
  entries = entries_of(pattern)
  rarest = entries.min_by(entry => index[entry.symbol].size) else Entry { at: 0, symbol: hole }
  for occurrence in index[rarest.symbol] {
    if occurrence.at < rarest.at or occurrence.room < pattern.size - rarest.at { continue }
    offset = occurrence.at - rarest.at
    is_host = if occurrence.sequence is some(j) {
      alignments[i] == 1
        and has_entries(patterns[j], entries, offset)
        and (alignments[j] > 1 or j < i or patterns[j] != pattern)
    } else {
      offset % alignments[i] == 0 and has_entries(existing, entries, offset)
    }

    if is_host { return Host { sequence: occurrence.sequence, offset } }
  }

  none
}

fn has_entries(text: [Symbol], entries: [Entry], offset: Size) -> Bool {
  entries.all(entry => text[offset + entry.at] == entry.symbol)
}

// Follows a host to its own host, and so on, until one isn't contained.
fn outermost(first: Host, hosts: [Host?]) -> Host {
  var host = first
  while host.sequence is some(j) and hosts[j] is some(outer) {
    host = Host { sequence: outer.sequence, offset: outer.offset + host.offset }
  }

  host
}
