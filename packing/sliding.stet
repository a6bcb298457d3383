// Slides sequences into one another's holes. Each in turn goes at the first offset where all that
// it cares about is free or already equal.

import ./limits { largest_size, longest_list }
import ./pattern { Batch, Entry, are_entries, entries_of, hole, lies_at, lies_through }
import ./phase { Modulus, Phase }
import ./planner { Plan }
import ./trie { Symbol }

// Searching the whole array for every sequence would take quadratic time. But where one sequence
// didn't fit, a similar one seldom does, so its search starts this many aligned offsets before the
// place where the last such one went.
const look_back = 2048

// Returns none if the array would be longer than `max_size`, which has no other effect. The
// patterns that have no holes follow their order in `solid_plan`, to keep their overlaps.
pub fn slide(batch: Batch, solid_plan: Plan?, max_size: Size) -> Plan? {
  proved require batch.is_valid() and max_size <= longest_list
  proved require if solid_plan is some(plan) { plan.offsets.size == batch.patterns.size }
  claim never panics
  claim terminates
  claim if result is some(plan) { plan.size <= max_size and has_all(plan, batch) }

  if batch.existing.size > max_size { return none }

  // A place is free for as long as it has `hole`.
  var text = copy batch.existing, offsets = List<Size>.filled(batch.patterns.size, 0)

  // Where the search starts for each alignment and number of entries.
  var starts = Map<(Modulus, Size), Size>()
  var effort = allowed_effort(batch)
  turns = order_turns(batch, solid_plan)
  for turn, i in turns {
    invariant batch.existing.is_prefix_of(text) and text.size <= max_size
    invariant every k in 0..turn { is_placed(text, batch, turns[k], offsets[turns[k]]) }

    entries = entries_of(batch.patterns[i])
    edit start = starts.get_or_insert((batch.alignments[i], entries.size), 0)

    // What fits wholly within the existing array has been set aside.
    var from = max(start, batch.existing.size - batch.patterns[i].size)
    if entries.size == batch.patterns[i].size {
      from = search_briefly(text, entries, batch.alignments[i], from, edit effort) else text.size
    }

    offset = first_fit(text, entries, batch.alignments[i], from)
    if offset + batch.patterns[i].size > max_size { return none }

    if (offset - start) / batch.alignments[i] > look_back {
      start = offset - look_back * batch.alignments[i]
    }

    spec before = text
    text.grow_to(offset + batch.patterns[i].size, hole)
    write(edit text, entries, offset, proof_only(batch.patterns[i]))
    prove every k in 0..turn { is_placed(text, batch, turns[k], offsets[turns[k]]) } by {
      lies_through(text, before, 0, batch.patterns[turns[k]], offsets[turns[k]])
    }

    offsets[i] = offset
  }

  Plan { offsets, size: text.size, text: proof_only(text) }
}

// The strictest go first, as in the plain layout. Within an alignment, those with holes go first,
// the longest and then the fullest of them leading, since those are the hardest to fit in later.
fn order_turns(batch: Batch, solid_plan: Plan?) -> List<Size> {
  proved require batch.is_valid()
  proved require if solid_plan is some(plan) { plan.offsets.size == batch.patterns.size }
  claim never panics
  claim terminates
  claim every i in result { i < batch.patterns.size }
  claim every i in 0..batch.patterns.size { result.has(i) }

  var turns = List<Size>.filled_by(batch.patterns.size, i => i)
  hole_counts = batch.patterns.map(pattern => pattern.count(symbol => symbol == hole))
  turns.sort_by(i => (-batch.patterns[i].size, hole_counts[i]))
  if solid_plan is some(plan) {
    turns.sort_by_int(i => if hole_counts[i] > 0 { -1 } else { plan.offsets[i] })
  }

  turns.sort_by_int(i => -batch.alignments[i])
  turns
}

// A pattern with no holes seldom fits among the others, and looking can take quadratic time if
// they're long. So this is how many symbols all such searches together may compare, after which
// those patterns go at the end. It's more where there are holes to find, and never so little that a
// small batch runs out. Using it all takes about as long as the rest of the packing.
fn allowed_effort(batch: Batch) -> Int {
  claim never panics
  claim terminates

  effort = (1 << 24) + batch.patterns.sum(pattern => {
    size = i128(pattern.size)
    if pattern.has(hole) { 256 * size } else { 8 * (size + look_back) }
  })

  Int.of(effort) else Int.max_value()
}

// As `first_fit`, but takes the symbols that it compares from `effort`, and gives up once that's
// gone.
fn search_briefly(
  text: [Symbol],
  entries: [Entry],
  alignment: Modulus,
  from: Size,
  edit effort: Int,
) -> Size? {
  claim never panics
  claim terminates

  var offset = Phase.multiples_of(alignment).first_from(from)
  while effort > 0 and offset < text.size {
    decreases text.size - offset

    clash = entries.find_where(entry => not is_open(text, entry, offset)) else return offset
    effort -= clash + 1
    offset += alignment
  }

  none
}

fn first_fit(text: [Symbol], entries: [Entry], alignment: Modulus, from: Size) -> Int {
  claim never panics
  claim terminates
  claim result >= from and result % alignment == 0 and has_room(text, entries, result)
  claim result <= 4 * largest_size

  var offset = Phase.multiples_of(alignment).first_from(from)
  while not has_room(text, entries, offset) {
    decreases text.size - offset

    offset += alignment
  }

  offset
}

fn has_room(text: [Symbol], entries: [Entry], offset: Int) -> Bool {
  proved require 0 <= offset <= 4 * largest_size
  claim never panics
  claim terminates
  claim result == every entry in entries {
    at = offset + entry.at
    at >= text.size or text[at] == hole or text[at] == entry.symbol
  }

  entries.all(entry => is_open(text, entry, offset))
}

fn is_open(text: [Symbol], entry: Entry, offset: Int) -> Bool {
  at = offset + entry.at
  at >= text.size or text[at] == hole or text[at] == entry.symbol
}

fn write(
  edit text: List<Symbol>,
  entries: [Entry],
  offset: Size,
  pattern: ProofOnly<List<Symbol>>,
) {
  proved require are_entries(entries, pattern)
    and offset + pattern.size <= text.size
    and has_room(text, entries, offset)
  claim never panics
  claim terminates
  claim text.size == old text.size and lies_at(text, pattern, offset) and lies_at(text, old text, 0)

  for entry in entries { text[offset + entry.at] = entry.symbol }
}

spec fn is_placed(text: [Int], batch: Batch, i: Int, offset: Int) -> Bool {
  0 <= i < min(batch.patterns.size, batch.alignments.size)
    and lies_at(text, batch.patterns[i], offset)
    and offset % batch.alignments[i] == 0
}

// Whether one array has the existing one at its start, and each pattern at its offset, aligned.
pub spec fn has_all(plan: Plan, batch: Batch) -> Bool {
  plan.text.size == plan.size
    and batch.existing.is_prefix_of(plan.text)
    and plan.offsets.size == batch.patterns.size
    and every i, offset in plan.offsets { is_placed(plan.text, batch, i, offset) }
}
