// Slides sequences into one another's holes. Each in turn goes at an offset where all that it cares
// about is free or already equal. That's the first that its search finds, but there may be an
// earlier one, since two limits keep the searches from taking quadratic time:
// - A search starts a little before the place where the last similar sequence went.
// - The solid sequences share a limited effort, and go at the end once it's used up. They seldom
//   fit among the others, and looking is slow if they're long.

import ./limits { largest_size, longest_list }
import ./pattern { Batch, Entry, are_entries, entries_of, hole, lies_at, lies_through }
import ./phase { Modulus, Phase }
import ./planner { Plan }
import ./trie { Symbol }

// Where one sequence didn't fit, a similar one seldom does. So its search starts this many aligned
// offsets before the place where the last such one went.
const look_back = 2048

// Effort counts the symbols that are compared. Every batch gets this much, which takes only
// milliseconds, so that a small one doesn't run out.
const base_effort = 1 << 24

// A solid pattern adds this much for each of its symbols, and each offset that it looks back over.
// Most offsets are ruled out by their first few symbols, so that's enough for an ordinary search.
const solid_effort = 8

// A pattern with holes adds this much for each of its places. It's far more, since that's where a
// solid one can save room, and a table with full rows of many lengths needs a search for each.
const sparse_effort = 256

// Returns none if the array would be longer than `max_size`, which has no other effect. The
// solid patterns follow their order in `solid_plan`, to keep their overlaps.
pub fn slide(batch: Batch, solid_plan: Plan?, max_size: Size) -> Plan? {
  proved require batch.is_valid() and max_size <= longest_list
  proved require if solid_plan is some(plan) { plan.offsets.size == batch.patterns.size }
  claim never panics
  claim terminates
  claim if result is some(plan) { plan.size <= max_size and has_all(plan, batch) }

  if batch.existing.size > max_size { return none }

  // A place is free for as long as it has `hole`.
  var text = copy batch.existing, offsets = List<Size>.filled(batch.patterns.size, 0)

  // Where the search starts for each alignment and number of entries.
  var starts = Map<(Modulus, Size), Size>()
  var effort = allowed_effort(batch)
  turns = order_turns(batch, solid_plan)
  for turn, i in turns {
    invariant batch.existing.is_prefix_of(text) and text.size <= max_size
    invariant every k in 0..turn { is_placed(text, batch, turns[k], offsets[turns[k]]) }

    entries = entries_of(batch.patterns[i])
    edit start = starts.get_or_insert((batch.alignments[i], entries.size), 0)

    // What fits wholly within the existing array has been set aside.
    from = max(start, batch.existing.size - batch.patterns[i].size)

    // With a call for each kind, the search that has no limit is compiled without the counting.
    offset = if entries.size == batch.patterns[i].size {
      find_fit(text, entries, batch.alignments[i], from, edit effort, is_limited: true)
    } else {
      find_fit(text, entries, batch.alignments[i], from, edit effort, is_limited: false)
    }

    if offset + batch.patterns[i].size > max_size { return none }

    if (offset - start) / batch.alignments[i] > look_back {
      start = offset - look_back * batch.alignments[i]
    }

    spec before = text
    text.grow_to(offset + batch.patterns[i].size, hole)
    write(edit text, entries, offset, proof_only(batch.patterns[i]))
    prove every k in 0..turn { is_placed(text, batch, turns[k], offsets[turns[k]]) } by {
      lies_through(text, before, 0, batch.patterns[turns[k]], offsets[turns[k]])
    }

    offsets[i] = offset
  }

  Plan { offsets, size: text.size, text: proof_only(text) }
}

// The strictest go first, as in the plain layout. Within an alignment, those with holes go first,
// the longest and then the fullest of them leading, since those are the hardest to fit in later.
fn order_turns(batch: Batch, solid_plan: Plan?) -> List<Size> {
  proved require batch.is_valid()
  proved require if solid_plan is some(plan) { plan.offsets.size == batch.patterns.size }
  claim never panics
  claim terminates
  claim every i in result { i < batch.patterns.size }
  claim every i in 0..batch.patterns.size { result.has(i) }

  var turns = List<Size>.filled_by(batch.patterns.size, i => i)
  hole_counts = batch.patterns.map(pattern => pattern.count(symbol => symbol == hole))
  turns.sort_by(i => (-batch.patterns[i].size, hole_counts[i]))
  if solid_plan is some(plan) {
    turns.sort_by_int(i => if hole_counts[i] > 0 { -1 } else { plan.offsets[i] })
  }

  turns.sort_by_int(i => -batch.alignments[i])
  turns
}

// Returns how many symbols the searches for all the solid patterns may compare between them. Using
// it all takes about as long as the rest of the packing.
fn allowed_effort(batch: Batch) -> Int {
  claim never panics
  claim terminates

  effort = base_effort + batch.patterns.sum(pattern => {
    size = i128(pattern.size)
    if pattern.has(hole) { sparse_effort * size } else { solid_effort * (size + look_back) }
  })

  Int.of(effort) else Int.max_value()
}

// Returns the first aligned offset from `from` on where the entries fit. A limited search takes the
// symbols that it compares from `effort`, and once that's gone, it skips to the end of the text.
inline fn find_fit(
  text: [Symbol],
  entries: [Entry],
  alignment: Modulus,
  from: Size,
  edit effort: Int,
  is_limited: Bool,
) -> Int {
  claim never panics
  claim terminates
  claim from <= result <= 4 * largest_size and result % alignment == 0
  claim every entry in entries { is_open(text, entry, result) }

  aligned = Phase.multiples_of(alignment)
  var offset = aligned.first_from(from)
  loop {
    decreases text.size - offset

    if is_limited and effort <= 0 { return aligned.first_from(max(from, text.size)) }
    clash = entries.find_where(entry => not is_open(text, entry, offset)) else return offset
    if is_limited { effort -= clash + 1 }
    offset += alignment
  }
}

fn is_open(text: [Symbol], entry: Entry, offset: Int) -> Bool {
  at = offset + entry.at
  at >= text.size or text[at] == hole or text[at] == entry.symbol
}

fn write(
  edit text: List<Symbol>,
  entries: [Entry],
  offset: Size,
  pattern: ProofOnly<List<Symbol>>,
) {
  proved require are_entries(entries, pattern)
    and offset + pattern.size <= text.size
    and every entry in entries { is_open(text, entry, offset) }
  claim never panics
  claim terminates
  claim text.size == old text.size and lies_at(text, pattern, offset) and lies_at(text, old text, 0)

  for entry in entries { text[offset + entry.at] = entry.symbol }
}

spec fn is_placed(text: [Int], batch: Batch, i: Int, offset: Int) -> Bool {
  0 <= i < min(batch.patterns.size, batch.alignments.size)
    and lies_at(text, batch.patterns[i], offset)
    and offset % batch.alignments[i] == 0
}

// Whether one array has the existing one at its start, and each pattern at its offset, aligned.
pub spec fn has_all(plan: Plan, batch: Batch) -> Bool {
  plan.text.size == plan.size
    and batch.existing.is_prefix_of(plan.text)
    and plan.offsets.size == batch.patterns.size
    and every i, offset in plan.offsets { is_placed(plan.text, batch, i, offset) }
}
