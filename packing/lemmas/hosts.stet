// Why every host is right, and why the searches pass over none.

part of hosts

// Whether a search has found a host, or rightly found that there's none.
spec fn is_answer(batch: Batch, i: Int, found: Host?) -> Bool {
  if found is some(host) {
    is_host(batch, i, host.sequence, host.offset) and has_host(batch, i)
  } else {
    not has_host(batch, i)
  }
}

spec fn is_repeat(batch: Batch, i: Int) -> Bool {
  any j in 0..i { stands_for(batch.patterns, batch.alignments, j, i) }
}

spec fn is_for_trie(batch: Batch, i: Int) -> Bool {
  0 <= i < batch.patterns.size and not batch.patterns[i].has(hole) and not is_repeat(batch, i)
}

spec fn is_nested(batch: Batch, trie: Trie, nesting: Nesting) -> Bool {
  batch.is_valid()
    and trie.sequences() == batch.patterns
    and are_pieces(nesting.pieces, trie)
    and nesting.pieces[existing_piece].text == batch.existing
    and nesting.houses_all(trie, batch.alignments)
    and nesting.has_no_spare_piece(trie, batch.existing, batch.alignments, :eager)
    and every i, home in nesting.homes {
      if contains_aligned(batch.existing, batch.patterns[i], batch.alignments[i]) {
        home.piece == existing_piece
      }
    }
}

// A pattern with no holes only has a host where the planner would find it too.
proof fn hosted_is_spare(batch: Batch, i: Int) {
  require batch.is_valid(), is_for_trie(batch, i)
  claim if has_host(batch, i) {
    is_spare(batch.existing, batch.patterns, batch.alignments, i)
  }

  claim if has_host(batch, i) and batch.alignments[i] > 1 {
    contains_aligned(batch.existing, batch.patterns[i], batch.alignments[i])
  }
}

proof fn home_is_answer(batch: Batch, trie: Trie, nesting: Nesting, i: Int) {
  require is_nested(batch, trie, nesting), is_for_trie(batch, i)

  spec home = nesting.homes[i]
  spec j = nesting.pieces[home.piece].sequence
  claim if home.piece == existing_piece {
    is_host(batch, i, none, home.offset) and has_host(batch, i)
  } else if batch.alignments[i] == 1 and j != i {
    is_host(batch, i, j, home.offset) and has_host(batch, i)
  } else {
    not has_host(batch, i)
  }

  hosted_is_spare(batch, i)
}

spec fn is_text_of(batch: Batch, owner: Size?, text: [Int]) -> Bool {
  if owner is some(j) {
    j < batch.patterns.size and text == batch.patterns[j]
  } else {
    text == batch.existing
  }
}

spec fn is_spot_of(batch: Batch, owner: Size?, spot: Spot) -> Bool {
  if owner is some(j) {
    j < batch.patterns.size and spot.at + spot.room == batch.patterns[j].size
  } else {
    spot.at + spot.room == batch.existing.size
  }
}

spec fn has_room(batch: Batch, owner: Size?, end: Int) -> Bool {
  if owner is some(j) {
    j < batch.patterns.size and end <= batch.patterns[j].size
  } else {
    end <= batch.existing.size
  }
}

spec fn is_key(key: Entry, pattern: [Int]) -> Bool {
  if key.symbol == hole {
    key.at == 0 and every symbol in pattern { symbol == hole }
  } else {
    pattern.get(key.at) == key.symbol
  }
}

// Whether just the patterns that have holes, and aren't repeats, have keys.
spec fn are_keys(keys: [Entry?], batch: Batch) -> Bool {
  keys.size == batch.patterns.size and every i, found in keys {
    (found is not none) == (batch.patterns[i].has(hole) and not is_repeat(batch, i))
      and if found is some(key) { is_key(key, batch.patterns[i]) }
  }
}

spec fn Index.wants(self, keys: [Entry?]) -> Bool {
  every found in keys {
    if found is some(key) { @is_wanted.get(key.symbol) == true }
  }
}

// Whether every spot that's listed is in its owner.
spec fn Index.is_sound(self, batch: Batch) -> Bool {
  @owners.size == batch.symbol_count
    and @is_wanted.size == batch.symbol_count
    and every spots in @owners {
      every spot, owners in spots {
        every owner in owners { is_spot_of(batch, owner, spot) }
      }
    }
}

spec fn Index.has(self, symbol: Int, at: Int, room: Int, owner: Size?) -> Bool {
  0 <= symbol < @owners.size
    and 0 <= at <= largest_size
    and 0 <= room <= largest_size
    and @owners[symbol].get(Spot { at, room }) is some(owners)
    and owners.has(owner)
}

// Whether a text's start is listed, and each of its symbols that's wanted.
spec fn Index.lists(self, owner: Size?, text: [Int]) -> Bool {
  @has(hole, 0, text.size, owner) and every at, symbol in text {
    symbol == hole or @is_wanted.get(symbol) != true or @has(symbol, at, text.size - at, owner)
  }
}

// Whether all that could host such a pattern is listed, itself or by its original.
spec fn Index.lists_hosts(self, batch: Batch, is_aligned: Bool) -> Bool {
  @lists(none, batch.existing)
    and (is_aligned or every j in 0..batch.patterns.size {
      any original in 0..=j {
        stands_for(batch.patterns, batch.alignments, original, j)
          and @lists(original, batch.patterns[original])
      }
    })
}

spec fn Index.extends(self, before: Index) -> Bool {
  @is_wanted == before.is_wanted
    and @owners.size == before.owners.size
    and every symbol, spots in before.owners {
      every spot, owners in spots {
        @owners[symbol].get(spot) is some(now) and every owner in owners { now.has(owner) }
      }
    }
}

// A host's own host is longer, or has fewer holes, or is equal and has a lower rank. The array
// comes last by all three.
spec fn room_above(batch: Batch, owner: Size?) -> Int {
  if owner is some(j) and j < batch.patterns.size {
    max(2 * largest_size - batch.patterns[j].size, 0)
  } else {
    0
  }
}

spec fn hole_count(batch: Batch, owner: Size?) -> Int {
  if owner is some(j) and j < batch.patterns.size {
    batch.patterns[j].count(symbol => symbol == hole)
  } else {
    0
  }
}

spec fn rank(batch: Batch, owner: Size?) -> Int {
  if owner is some(j) and j < batch.alignments.size {
    j + 1 + if batch.alignments[j] == 1 { batch.alignments.size } else { 0 }
  } else {
    0
  }
}

// Any host has each symbol that the pattern cares about, so it's among that symbol's owners.
proof fn none_is_missed(index: Index, batch: Batch, i: Int, rarest: Entry) {
  require batch.is_valid()
    and 0 <= i < batch.patterns.size
    and not is_repeat(batch, i)
    and index.lists_hosts(batch, batch.alignments[i] > 1)
    and rarest.symbol < index.owners.size
    and is_key(rarest, batch.patterns[i])
    and index.is_wanted.get(rarest.symbol) == true
    and every spot, owners in index.owners[rarest.symbol] {
      every owner in owners { not is_host(batch, i, owner, spot.at - rarest.at) }
    }

  claim not has_host(batch, i)

  prove every offset in 0..=batch.existing.size { not is_host(batch, i, none, offset) }
}

// A repeat can go wherever its original does, and copies with one alignment have one original.
proof fn originals_give_places(batch: Batch, originals: [Int], places: [Host], hosts: [Host?]) {
  require batch.is_valid()
    and are_originals(originals, batch.patterns, batch.alignments)
    and places.size == batch.patterns.size
    and hosts.size == batch.patterns.size
    and (every i, place in places {
      if has_host(batch, i) {
        is_outermost(batch, i, place)
      } else {
        place.sequence == i and place.offset == 0
      }
    })
    and every i, found in hosts {
      if has_host(batch, i) { found == places[originals[i]] } else { found is none }
    }

  claim every i, found in hosts {
    if found is some(host) { is_outermost(batch, i, host) }
  }

  claim are_together(batch, hosts)

  prove every i in 0..hosts.size { originals[i] == i or is_host(batch, i, originals[i], 0) }
  prove every i in 0..hosts.size { place_of(hosts, i) == places[originals[i]] }
}
