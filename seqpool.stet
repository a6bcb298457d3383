// Packs many short constant sequences into one array, by letting them contain and overlap one
// another. Each is then addressed by an offset and a length.

pub module

part holes, lemmas/holes, lemmas/seqpool

import ./packing/containment { are_shared, is_spare }
import ./packing/hosts { Host, are_together, find_hosts, has_host, is_host, is_outermost }
import ./packing/limits { largest_size, longest_list }
import ./packing/multiples { divides }
import ./packing/pattern { Batch, Pattern, hole, lies_at }
import ./packing/phase { Modulus }
import ./packing/planner { Plan, is_within, needed_blocks, shorter }
import ./packing/repeats { are_strictest, find_strictest }
import ./packing/room {
  Block, are_picked, end_to_end, picks_are_no_larger, tight_beats_plain, tight_end_shrinks,
  tight_size,
}
import ./packing/shifts { common_alignment }
import ./packing/sliding { has_all, slide }
import ./packing/text { contains_aligned }
import ./packing/trie { Symbol }
import ./packing/two_calls { is_worth_two_calls }

// A number of items, from 1 up, that an offset has to be a multiple of. It needn't be a power of
// two.
pub type Alignment = Modulus

// A sequence to store, and how to store it. A terminator is stored after the items, for readers
// that only have the offset. Holes are the positions among the items, in any order, where it
// doesn't matter what's stored.
pub data Sequence<T> {
  items: [T],
  alignment: Alignment = 1,
  terminator: T? = none,
  holes: [Int] = [],
}

// Where a sequence is in a pool's array. Both numbers count items, and the length leaves out any
// terminator.
pub data Location { offset: Size, length: Size }

// A sequence has its own terminator among its items, so a reader would stop short there. This
// is the first such sequence of its batch, and the first such position in it.
pub data EarlyTerminator { sequence: Size, position: Size }

EarlyTerminator is Shown {
  fn text(self) -> LogLine {
    "sequence {@sequence} has its terminator at position {@position}"
  }
}

// A sequence lists a hole that's outside its items, or has a hole as well as a terminator, where a
// reader could stop. This is the first such sequence of its batch, and its first such hole as
// listed.
pub data BadHole { sequence: Size, position: Int }

BadHole is Shown {
  fn text(self) -> LogLine {
    "sequence {@sequence} can't have a hole at position {@position}"
  }
}

// Packed as this package packs them, the sequences would take the array past the pool's `max_size`.
pub data TooLarge { max_size: Size }

TooLarge is Shown {
  fn text(self) -> LogLine {
    "the array would have more than its max_size of {@max_size} items"
  }
}

pub type MaxSize = Size where it <= longest_list

// An array of packed sequences. It only ever grows at its end.
pub type Pool<T: Key + Copy + Owned> {
  pub readonly items: List<T>,
  padding: T?,
  pub readonly max_size: MaxSize,

  // Shifting the array by a multiple of this keeps all of the pool's sequences aligned.
  alignment: Alignment = 1,
}

// Makes a pool. To add to an array that was packed earlier, pass it as `items`. Gaps that
// alignment leaves are filled with `padding`, or else with the first item of their addition. Set
// `max_size` to the room that the array has, or wherever alignments come from outside, since gaps
// take real memory.
pub fn Pool.new(
  take items: List<T> = [],
  take padding: T? = none,
  max_size: MaxSize = longest_list,
) -> Pool<T> {
  claim result.items == old items and result.max_size == max_size
  claim every shift in 0..=longest_list { result.allows(shift) }

  Pool { items, padding, max_size }
}

// Returns the items at a location, or none if it reaches past the end of the array.
pub fn Pool.get(self, location: Location) -> [T]? {
  claim (result is not none) == (location.offset + location.length <= @items.size)
  claim if result is some(found) {
    found == @items[location.offset..location.offset + location.length]
  }

  @items.slice(location.offset, location.offset + location.length)
}

// Stores the sequences, and returns a location for each, in the same order. Sequences that are
// added together pack better than they do one at a time, and each call reads the whole array once.
pub fn Pool.add(edit self, sequences: [Sequence<T>]) -> List<Location>
    fails EarlyTerminator | BadHole | TooLarge {
  claim never panics
  claim terminates
  claim (fails EarlyTerminator) == sequences.any(sequence => has_own_terminator(sequence))
  claim if fails EarlyTerminator(found) { is_first_early_terminator(sequences, found) }
  claim (fails BadHole)
    == (not (fails EarlyTerminator) and sequences.any(sequence => has_bad_hole(sequence)))
  claim if fails BadHole(found) { is_first_bad_hole(sequences, found) }
  claim if fails TooLarge(found) { found.max_size == @max_size }
  claim if fails { identical(self, old self) }
  claim (old @items).is_prefix_of(@items)
  claim @max_size == old @max_size and if succeeds { @items.size <= @max_size }
  claim if succeeds {
    result.size == sequences.size
      and every i, sequence in sequences { is_stored(@items, sequence, result[i]) }
  }

  // A sequence that's listed again at the same alignment isn't stored again.
  claim if succeeds {
    are_stored_once(sequences, result.map(location => location.offset))
  }

  // It takes no more room than the plain layout, and is only too large if that would be.
  claim if succeeds { @items.size <= plain_size(old @items.size, sequences) }
  claim if fails TooLarge(_) { plain_size(old @items.size, sequences) > @max_size }

  // A contained sequence takes no room of its own, and doesn't count toward that limit.
  spec needed = without_contained(old @items, sequences)
  claim if succeeds {
    are_hidden(old @items, sequences, result.map(location => location.offset))
  }

  claim if succeeds { @items.size <= plain_size(old @items.size, needed) }
  claim if fails TooLarge(_) { plain_size(old @items.size, needed) > @max_size }

  // With those set aside, holes cost no room. proved.stet says so by comparing two calls.
  claim if succeeds or fails TooLarge(_) {
    size = if succeeds { some(@items.size) } else { none }
    if sequences.any(sequence => not sequence.holes.is_empty()) {
      is_no_longer(size, size_without_holes(old @items, needed, @max_size))
    } else {
      size == size_without_holes(old @items, sequences, @max_size)
    }
  }

  // The pool remembers the batch's alignments for when it's merged, and asks for no more than them.
  claim if succeeds {
    every shift in 0..=longest_list {
      @allows(shift) == ((old self).allows(shift) and are_aligned_by(sequences, shift))
    }
  }

  for i, sequence in sequences {
    if sequence.terminator is some(terminator) and sequence.items.find(terminator) is some(at) {
      fail EarlyTerminator { sequence: i, position: at }
    }
  }

  for i, sequence in sequences {
    for position in sequence.holes {
      if sequence.terminator is not none or not (0 <= position < sequence.items.size) {
        fail BadHole { sequence: i, position }
      }
    }
  }

  if @items.size > @max_size { fail TooLarge { max_size: @max_size } }
  offsets = if have_holes(sequences) { @store_with_holes(sequences) } else { @store(sequences) }
  @alignment = alignment_with(@alignment, sequences)

  locations = List.filled_by(sequences.size, i => {
    Location { offset: offsets[i], length: sequences[i].items.size }
  })

  // This is proved to pass. It's cheap, and still guards a build of code that hasn't been proved.
  for i, sequence in sequences {
    if not @holds(sequence, locations[i]) { panic("sequence {i} was packed wrongly") }
  }

  locations
}

// Stores another pool's whole array as one sequence, and returns the shift to add to the offsets of
// its locations. That's a multiple of every alignment that its sequences asked for, and they're
// then this pool's own.
pub fn Pool.merge(edit self, other: Pool<T>) -> Size fails TooLarge {
  claim never panics
  claim terminates
  claim if fails TooLarge(found) { found.max_size == @max_size and identical(self, old self) }
  claim (old @items).is_prefix_of(@items)
  claim @max_size == old @max_size and if succeeds { @items.size <= @max_size }
  claim if succeeds { has_whole(@items, other, result) }
  claim if succeeds {
    every shift in 0..=longest_list {
      @allows(shift) == ((old self).allows(shift) and other.allows(shift))
    }
  }

  // It takes no more room than the other array would at any shift past the end of this one that
  // keeps it aligned, and is only too large if that would be.
  claim every shift in (old @items.size)..=longest_list {
    end = shift + other.items.size
    if other.allows(shift) {
      if succeeds { @items.size <= end } else { end > @max_size }
    }
  }

  // It takes none if this array already has the other.
  claim every shift in 0..=old @items.size {
    if has_whole(old @items, other, shift) and old @items.size <= @max_size {
      succeeds and @items == old @items
    }
  }

  whole = Sequence { items: other.items, alignment: other.alignment }

  // The claims are proved without these lemmas, but only by a long search.
  proof {
    plain_size_of_one(@items.size, whole)
    known_whole_needs_no_room(@items, other, whole)
  }

  locations = @add([whole]) catch EarlyTerminator(_) | BadHole(_) {
    panic("a whole array has no terminator and no holes")
  }

  locations[0].offset
}

// Whether a location has the sequence, in the way that it asked to be stored. Its holes may have
// anything.
pub fn Pool.holds(self, sequence: Sequence<T>, location: Location) -> Bool {
  claim result == is_stored(@items, sequence, location)

  found = @get(location) else return false
  if not is_match(found, sequence) or location.offset % sequence.alignment != 0 { return false }
  terminator = sequence.terminator else return true
  @items.get(location.offset + location.length) is some(next) and next == terminator
}

fn is_match<T: Key + Copy + Owned>(found: [T], sequence: Sequence<T>) -> Bool {
  claim never panics
  claim terminates
  claim result == matches(found, sequence.items, sequence.holes)

  if sequence.holes.is_empty() { return found == sequence.items }
  if found.size != sequence.items.size { return false }

  is_hole = mark_holes(found.size, sequence.holes)
  for at, item in sequence.items {
    if not is_hole[at] and found[at] != item { return false }
  }

  true
}

// Returns whether each of the first `size` positions is a hole.
fn mark_holes(size: Size, holes: [Int]) -> List<Bool> {
  proved require size <= longest_list
  claim never panics
  claim terminates
  claim result.size == size and every at, is_hole in result { is_hole == holes.has(at) }

  var is_hole = List.filled(size, false)
  for position in holes {
    if 0 <= position < size { is_hole[position] = true }
  }

  is_hole
}

// Returns the alignment that meets this one, and each that the sequences ask for.
fn alignment_with<T: Key + Copy + Owned>(
  alignment: Alignment,
  sequences: [Sequence<T>],
) -> Alignment {
  claim never panics
  claim terminates
  claim every shift in 0..=longest_list {
    divides(result, shift) == (divides(alignment, shift) and are_aligned_by(sequences, shift))
  }

  var common = alignment
  for i, sequence in sequences {
    invariant every shift in 0..=longest_list {
      divides(common, shift)
        == (divides(alignment, shift)
          and every k in 0..i { divides(sequences[k].alignment, shift) })
    }

    common = common_alignment(common, sequence.alignment)
  }

  common
}

fn have_holes<T: Key + Copy + Owned>(sequences: [Sequence<T>]) -> Bool {
  claim never panics
  claim terminates

  sequences.any(sequence => not sequence.holes.is_empty())
}

// Packs a batch that has no holes, and returns an offset for each sequence.
fn Pool.store(edit self, sequences: [Sequence<T>]) -> List<Size> fails TooLarge {
  proved require not have_holes(sequences) and @items.size <= @max_size
  claim never panics
  claim terminates
  claim @max_size == old @max_size
  claim if fails TooLarge(found) {
    found.max_size == @max_size
      and identical(self, old self)
      and has_no_room(@items, sequences, @max_size)
  }

  claim if succeeds {
    @items.size <= @max_size and was_added(old @items, sequences, @items, result)
  }

  claim size_without_holes(old @items, sequences, @max_size)
    == if succeeds { some(@items.size) } else { none }

  prove identical(unmarked(sequences), sequences)
  plan = plan_addition(@items, sequences, @max_size) else fail TooLarge { max_size: @max_size }
  if plan.size > @items.size {
    proof plain_size_needs_items(@items.size, sequences)
    padding = @padding else first_item(sequences)
    @items.append(new_items(sequences, plan, @items.size, padding))
  }

  plan.offsets
}

// Numbers the items, so that the planner needn't know their type.
fn plan_addition<T: Key + Copy + Owned>(
  existing: [T],
  sequences: [Sequence<T>],
  max_size: Size,
) -> Plan? {
  proved require not have_holes(sequences)
  claim never panics
  claim terminates
  claim if result is some(plan) {
    plan.size <= max_size and can_write(existing, sequences, plan)
  }

  claim if result is some(plan) { are_hidden(existing, sequences, plan.offsets) }
  claim if result is some(plan) { are_stored_once(sequences, plan.offsets) }
  claim is_within(result, tight_size(existing.size, blocks_of(sequences)), max_size)
  claim is_within(result, plain_size(existing.size, sequences), max_size)
  claim is_within(
    result,
    plain_size(existing.size, without_contained(existing, sequences)),
    max_size,
  )

  var alphabet = Map<T, Symbol>(), numbered = List<List<Symbol>>()
  numbered.reserve(sequences.size)
  for i, sequence in sequences {
    invariant numbered.size == i and is_alphabet(alphabet)
    invariant every k in 0..i { are_numbered(alphabet, stored(sequences[k]), numbered[k]) }

    numbered.push(number(stored_form(sequence), edit alphabet))
  }

  // The items that no new sequence has can share one symbol, since none of them matches anything.
  unmatched = alphabet.size
  known: List<Symbol> = existing.map(item => alphabet.get(item) else unmatched)
  alignments = sequences.map(sequence => sequence.alignment)
  proof plain_is_no_shorter(
    existing.size,
    needed_blocks(known, numbered, alignments),
    sequences,
    range_list(0, sequences.size),
  )
  proof needed_are_no_larger(existing.size, known, numbered, alignments, sequences)
  proof contained_need_no_room(alphabet, existing, sequences, known, numbered, alignments)
  plan = try planner.plan(known, numbered, alignments, alphabet.size, max_size)
  proof plan_can_be_written(alphabet, existing, sequences, known, numbered, alignments, plan)
  proof contained_are_hidden(alphabet, existing, sequences, known, numbered, alignments, plan)
  proof copies_are_shared(alphabet, existing, sequences, known, numbered, alignments, plan)
  plan
}

// Returns the items' symbols. An item that's new to the alphabet gets the next one.
fn number<T: Key + Copy + Owned>(items: [T], edit alphabet: Map<T, Symbol>) -> List<Symbol> {
  proved require is_alphabet(alphabet)
  claim never panics
  claim terminates
  claim is_alphabet(alphabet) and are_numbered(alphabet, items, result)
  claim every item, symbol in old alphabet { alphabet.get(item) == symbol }

  var symbols = List<Symbol>.filled(items.size, 0)
  for at, item in items {
    invariant every k in 0..at { alphabet.get(items[k]) == symbols[k] }

    symbols[at] = alphabet.get_or_insert(item, alphabet.size)
  }

  symbols
}

// Returns all that the array has to hold for a sequence.
fn stored_form<T: Key + Copy + Owned>(sequence: Sequence<T>) -> List<T> {
  claim identical(result, stored(sequence))

  var items = copy sequence.items
  if sequence.terminator is some(terminator) { items.push(terminator) }
  items
}

fn first_item<T: Key + Copy + Owned>(sequences: [Sequence<T>]) -> T {
  proved require any sequence in sequences { stored(sequence).size > 0 }
  claim never panics
  claim terminates

  for sequence in sequences {
    if stored_form(sequence).first() is some(item) { return item }
  }

  panic("the array only grows for a sequence that has items")
}

// Returns the part of the planned array from `start` on.
fn new_items<T: Key + Copy + Owned>(
  sequences: [Sequence<T>],
  plan: Plan,
  start: Size,
  padding: T,
) -> List<T> {
  proved require start <= plan.size <= longest_list and is_consistent(sequences, plan)
  proved require not sequences.any(sequence => has_bad_hole(sequence))
  claim never panics
  claim terminates
  claim result.size == plan.size - start
  claim every i, sequence in sequences { is_written(result, start, sequence, plan.offsets[i]) }

  var items = List.filled(plan.size - start, padding)

  // The holes are filled first, so that any item that's cared about replaces what they were given.
  for i, sequence in sequences {
    for at in sequence.holes {
      offset = plan.offsets[i] + at
      if offset >= start { items[offset - start] = sequence.items[at] }
    }
  }

  for i, sequence in sequences {
    // A sequence may write over an earlier one, but only with the same items.
    invariant every k in 0..i { is_written(items, start, sequences[k], plan.offsets[k]) }

    run = stored_form(sequence)
    is_hole = mark_holes(run.size, sequence.holes)
    for at, item in run {
      offset = plan.offsets[i] + at
      if offset >= start and not is_hole[at] { items[offset - start] = item }
    }
  }

  items
}

// The claims above are written in terms of these definitions, which are never compiled.

// Whether an array has a sequence's items at a location, aligned and terminated as it asked.
pub spec fn is_stored<T: Equal>(array: [T], sequence: Sequence<T>, location: Location) -> Bool {
  end = location.offset + location.length
  end <= array.size
    and matches(array[location.offset..end], sequence.items, sequence.holes)
    and location.offset % sequence.alignment == 0
    and if sequence.terminator is some(terminator) { end < array.size and array[end] == terminator }
}

// Whether a merge may shift a pool's array this far. The claims of `new`, `add` and `merge` say
// that it may just if that's a multiple of the alignment of each of the pool's sequences.
pub spec fn Pool.allows(self, shift: Int) -> Bool { divides(@alignment, shift) }

pub spec fn are_aligned_by<T: Equal>(sequences: [Sequence<T>], shift: Int) -> Bool {
  every sequence in sequences { divides(sequence.alignment, shift) }
}

// Whether an array has all of a pool's, at a shift that the pool allows.
pub spec fn has_whole<T: Key + Copy + Owned>(array: [T], pool: Pool<T>, shift: Int) -> Bool {
  matches_at(array, Sequence { items: pool.items }, shift) and pool.allows(shift)
}

// Whether two runs are equally long, and have the same items everywhere but at the holes.
pub spec fn matches<T: Equal>(found: [T], run: [T], holes: [Int]) -> Bool {
  found.size == run.size and every at, item in run { holes.has(at) or found[at] == item }
}

// All that the array has to hold for a sequence: its items, and then any terminator.
pub spec fn stored<T: Equal>(sequence: Sequence<T>) -> [T] {
  if sequence.terminator is some(terminator) {
    sequence.items + [terminator]
  } else {
    sequence.items
  }
}

// The size of an array that had `start` items, with the sequences after it in their plain layout:
// largest alignment first, and each that takes any room at the next multiple of its alignment.
pub spec fn plain_size<T: Key + Copy>(start: Size, sequences: [Sequence<T>]) -> Int {
  require sequences.size <= longest_list
  claim result >= start

  end_to_end(
    start,
    sequences.sorted_by(sequence => -sequence.alignment).map(sequence => block_of(sequence)),
  )
}

internal spec fn block_of<T: Equal>(sequence: Sequence<T>) -> Block {
  Block { length: stored(sequence).size, alignment: sequence.alignment }
}

// Whether a sequence is in the array as it asks to be, or is unaligned and is found, with any
// terminator, in another of its batch. Of several that are all unaligned and lie within one
// another, the first isn't contained in the rest. In a batch with holes, a repeat counts too.
pub spec fn is_contained<T: Equal>(array: [T], sequences: [Sequence<T>], i: Int) -> Bool {
  sequence = sequences.get(i) else return false
  has_match(array, sequence)
    or (has_any_hole(sequences) and is_repeat(sequences, i))
    or (sequence.alignment == 1 and any j, other in sequences {
      (any offset in 0..=stored(other).size { lies_within(other, sequence, offset) })
        and (other.alignment > 1 or j < i or not lies_within(sequence, other, 0))
    })
}

pub spec fn has_any_hole<T: Equal>(sequences: [Sequence<T>]) -> Bool {
  any sequence in sequences { not sequence.holes.is_empty() }
}

// Whether a sequence is a copy of an earlier one, whose alignment its own divides.
pub spec fn is_repeat<T: Equal>(sequences: [Sequence<T>], i: Int) -> Bool {
  sequence = sequences.get(i) else return false
  any j in 0..i {
    is_copy(sequences[j], sequence) and divides(sequence.alignment, sequences[j].alignment)
  }
}

// Whether an array matches a sequence at some multiple of its alignment.
pub spec fn has_match<T: Equal>(array: [T], sequence: Sequence<T>) -> Bool {
  any offset in 0..=array.size {
    matches_at(array, sequence, offset) and offset % sequence.alignment == 0
  }
}

// Whether a sequence and any terminator lie wholly within some items, and equal them everywhere but
// at its holes.
pub spec fn matches_at<T: Equal>(items: [T], sequence: Sequence<T>, offset: Int) -> Bool {
  0 <= offset
    and offset + stored(sequence).size <= items.size
    and every at, item in stored(sequence) { sequence.holes.has(at) or items[offset + at] == item }
}

// Whether each item that a sequence cares about is on an equal one that the outer one cares about.
pub spec fn lies_within<T: Equal>(outer: Sequence<T>, sequence: Sequence<T>, offset: Int) -> Bool {
  matches_at(stored(outer), sequence, offset) and every at in 0..stored(sequence).size {
    sequence.holes.has(at) or not outer.holes.has(offset + at)
  }
}

// Whether two sequences are equally long, with any terminator, and care about the same items at the
// same positions.
pub spec fn is_copy<T: Equal>(sequence: Sequence<T>, other: Sequence<T>) -> Bool {
  lies_within(sequence, other, 0) and lies_within(other, sequence, 0)
}

// Whether copies that ask for the same alignment have the same offset.
pub spec fn are_stored_once<T: Equal>(sequences: [Sequence<T>], offsets: [Int]) -> Bool {
  offsets.size == sequences.size and every i, sequence in sequences {
    every j, other in sequences {
      if is_copy(sequence, other) and sequence.alignment == other.alignment {
        offsets[i] == offsets[j]
      }
    }
  }
}

// The size that the array would have with the sequences added and no holes marked, or none if it
// would be too large.
pub spec fn size_without_holes<T: Key + Copy + Owned>(
  array: [T],
  sequences: [Sequence<T>],
  max_size: Size,
) -> Int? {
  require array.size <= longest_list, sequences.size <= longest_list

  if array.size > max_size { return none }
  plan = plan_addition(array, unmarked(sequences), max_size) else return none
  plan.size
}

// Compares two sizes, of which none is the largest.
pub spec fn is_no_longer(size: Int?, other: Int?) -> Bool {
  if other is some(most) { size is some(found) and found <= most }
}

pub spec fn without_contained<T: Equal>(array: [T], sequences: [Sequence<T>]) -> [Sequence<T>] {
  claim result.size <= sequences.size

  range_list(0, sequences.size)
    .filter(i => not is_contained(array, sequences, i))
    .map(i => sequences[i])
}

// Whether each contained sequence lies within the array, or within a sequence that isn't contained.
pub spec fn are_hidden<T: Equal>(array: [T], sequences: [Sequence<T>], offsets: [Int]) -> Bool {
  offsets.size == sequences.size and every i, offset in offsets {
    end = offset + stored(sequences[i]).size
    not is_contained(array, sequences, i) or end <= array.size or any j, start in offsets {
      not is_contained(array, sequences, j)
        and start <= offset
        and end <= start + stored(sequences[j]).size
    }
  }
}

pub spec fn has_own_terminator<T: Equal>(sequence: Sequence<T>) -> Bool {
  sequence.terminator is some(terminator) and sequence.items.has(terminator)
}

// Whether a report names the first sequence that has its own terminator, and where it first does.
pub spec fn is_first_early_terminator<T: Equal>(
  sequences: [Sequence<T>],
  found: EarlyTerminator,
) -> Bool {
  sequence = sequences.get(found.sequence) else return false
  terminator = sequence.terminator else return false
  found.position < sequence.items.size
    and sequence.items[found.position] == terminator
    and (every at in 0..found.position { sequence.items[at] != terminator })
    and every i in 0..found.sequence { not has_own_terminator(sequences[i]) }
}

pub spec fn is_bad_hole<T: Equal>(sequence: Sequence<T>, position: Int) -> Bool {
  position < 0 or position >= sequence.items.size or sequence.terminator is not none
}

pub spec fn has_bad_hole<T: Equal>(sequence: Sequence<T>) -> Bool {
  any position in sequence.holes { is_bad_hole(sequence, position) }
}

// Whether a report names the first sequence that has a bad hole, and the first that it lists.
pub spec fn is_first_bad_hole<T: Equal>(sequences: [Sequence<T>], found: BadHole) -> Bool {
  sequence = sequences.get(found.sequence) else return false
  (any at, position in sequence.holes {
    position == found.position
      and is_bad_hole(sequence, position)
      and every earlier in 0..at { not is_bad_hole(sequence, sequence.holes[earlier]) }
  }) and every i in 0..found.sequence { not has_bad_hole(sequences[i]) }
}
