// Slides sequences into one another's holes. Each in turn goes at the first offset where all that
// it cares about is free or already equal.

import ./pattern { Batch, Entry, entries_of, hole }
import ./phase { Modulus, Phase }
import ./planner { Plan }
import ./trie { Symbol }

// Searching the whole array for every sequence would take quadratic time. But where one sequence
// didn't fit, a similar one seldom does, so its search starts this many aligned offsets before the
// place where the last such one went.
const look_back = 2048

// Returns none if the array would be longer than `max_size`, which has no other effect.
pub fn slide(batch: Batch, max_size: Size) -> Plan? {
  if batch.existing.size > max_size { return none }

  // A place is free for as long as it has `hole`.
  var text = copy batch.existing, offsets = List<Size>.filled(batch.patterns.size, 0)

  // Where the search starts for each alignment and number of entries.
  var starts = Map<(Modulus, Size), Size>()
  for i in order_turns(batch) {
    entries = entries_of(batch.patterns[i])
    edit start = starts.get_or_insert((batch.alignments[i], entries.size), 0)

    // What fits wholly within the existing array has been set aside.
    from = max(start, batch.existing.size - batch.patterns[i].size)
    offset = first_fit(text, entries, batch.alignments[i], from)
    if offset + batch.patterns[i].size > max_size { return none }

    if (offset - start) / batch.alignments[i] > look_back {
      start = offset - look_back * batch.alignments[i]
    }

    text.grow_to(offset + batch.patterns[i].size, hole)
    for entry in entries { text[offset + entry.at] = entry.symbol }
    offsets[i] = offset
  }

  Plan { offsets, size: text.size, text: proof_only(text) }
}

// The strictest go first, as in the plain layout. Within an alignment, those with holes go first,
// the longest and then the fullest of them leading, since those are the hardest to fit in later.
fn order_turns(batch: Batch) -> List<Size> {
  var turns = List<Size>.filled_by(batch.patterns.size, i => i)
  hole_counts = batch.patterns.map(pattern => pattern.count(symbol => symbol == hole))
  turns.sort_by(i => (-batch.patterns[i].size, hole_counts[i]))

  // The others follow in the order that the planner gives them, so that they keep their overlaps.
  whole = batch.patterns.map(pattern => if pattern.has(hole) { List<Symbol>() } else { pattern })
  if planner.plan(batch.existing, whole, batch.alignments, batch.symbol_count, 1 << 56)
      is some(plan) {
    turns.sort_by_int(i => if hole_counts[i] > 0 { -1 } else { plan.offsets[i] })
  }

  turns.sort_by_int(i => -batch.alignments[i])
  turns
}

fn first_fit(text: [Symbol], entries: [Entry], alignment: Modulus, from: Size) -> Int {
  var offset = Phase.multiples_of(alignment).first_from(from)
  while not has_room(text, entries, offset) { offset += alignment }
  offset
}

fn has_room(text: [Symbol], entries: [Entry], offset: Int) -> Bool {
  entries.all(entry => {
    at = offset + entry.at
    at >= text.size or text[at] == hole or text[at] == entry.symbol
  })
}
