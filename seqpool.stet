// Packs many short constant sequences into one array, by letting them contain and overlap one
// another. Each is then addressed by an offset and a length.
//
// This file has the public calls and what they promise. definitions.stet defines the terms in their
// claims, and storing.stet is where the work starts.

pub module

part definitions, holes, numbering, rest, storing, lemmas/holes, lemmas/numbering, lemmas/seqpool

import ./packing/containment { are_shared, is_spare }
import ./packing/hosts { Host, find_hosts, has_host, is_host, is_outermost, place_of }
import ./packing/limits { largest_size, longest_list }
import ./packing/multiples { divides }
import ./packing/pattern { Batch, Pattern, hole, lies_at }
import ./packing/phase { Modulus }
import ./packing/planner { Plan, is_within, needed_blocks, shorter }
import ./packing/repeats { find_strictest }
import ./packing/room {
  Block, are_picked, end_to_end, picks_are_no_larger, tight_beats_plain, tight_end_shrinks,
  tight_size,
}
import ./packing/shifts { common_alignment }
import ./packing/sliding { has_all, slide }
import ./packing/text { contains_aligned }
import ./packing/trie { Symbol }
import ./packing/two_calls { is_worth_two_calls }

// A number of items, from 1 up, that an offset has to be a multiple of. It needn't be a power of
// two.
pub type Alignment = Modulus

// A sequence to store, and how to store it. A terminator is stored after the items, for readers
// that only have the offset. Holes are the positions among the items, in any order, where it
// doesn't matter what's stored.
pub data Sequence<T> {
  items: [T],
  alignment: Alignment = 1,
  terminator: T? = none,
  holes: [Int] = [],
}

// Where a sequence is in a pool's array. Both numbers count items, and the length leaves out any
// terminator.
pub data Location { offset: Size, length: Size }

// A sequence has its own terminator among its items, so a reader would stop short there. This
// is the first such sequence of its batch, and the first such position in it.
pub data EarlyTerminator { sequence: Size, position: Size }

EarlyTerminator is Shown {
  fn text(self) -> LogLine {
    "sequence {@sequence} has its terminator at position {@position}"
  }
}

// A sequence lists a hole that's outside its items, or has a hole as well as a terminator, where a
// reader could stop. This is the first such sequence of its batch, and its first such hole as
// listed.
pub data BadHole { sequence: Size, position: Int }

BadHole is Shown {
  fn text(self) -> LogLine {
    "sequence {@sequence} can't have a hole at position {@position}"
  }
}

// Packed as this package packs them, the sequences would take the array past the pool's `max_size`.
pub data TooLarge { max_size: Size }

TooLarge is Shown {
  fn text(self) -> LogLine {
    "the array would have more than its max_size of {@max_size} items"
  }
}

pub type MaxSize = Size where it <= longest_list

// An array of packed sequences. It only ever grows at its end.
pub type Pool<T: Key + Copy + Owned> {
  pub readonly items: List<T>,
  padding: T?,
  pub readonly max_size: MaxSize,

  // Shifting the array by a multiple of this keeps all of the pool's sequences aligned.
  alignment: Alignment = 1,
}

// Makes a pool. To add to an array that was packed earlier, pass it as `items`. Gaps that
// alignment leaves are filled with `padding`, or else with the first item of their addition. Set
// `max_size` to the room that the array has, or wherever alignments come from outside, since gaps
// take real memory.
pub fn Pool.new(
  take items: List<T> = [],
  take padding: T? = none,
  max_size: MaxSize = longest_list,
) -> Pool<T> {
  claim result.items == old items and result.max_size == max_size
  claim every shift in 0..=longest_list { result.allows(shift) }

  Pool { items, padding, max_size }
}

// Returns the items at a location, or none if it reaches past the end of the array.
pub fn Pool.get(self, location: Location) -> [T]? {
  claim (result is not none) == (location.offset + location.length <= @items.size)
  claim if result is some(found) {
    found == @items[location.offset..location.offset + location.length]
  }

  @items.slice(location.offset, location.offset + location.length)
}

// Stores the sequences, and returns a location for each, in the same order. Sequences that are
// added together pack better than they do one at a time, and each call reads the whole array once.
pub fn Pool.add(edit self, sequences: [Sequence<T>]) -> List<Location>
    fails EarlyTerminator | BadHole | TooLarge {
  claim never panics
  claim terminates
  claim (fails EarlyTerminator) == sequences.any(sequence => has_own_terminator(sequence))
  claim if fails EarlyTerminator(found) { is_first_early_terminator(sequences, found) }
  claim (fails BadHole)
    == (not (fails EarlyTerminator) and sequences.any(sequence => has_bad_hole(sequence)))
  claim if fails BadHole(found) { is_first_bad_hole(sequences, found) }
  claim if fails TooLarge(found) { found.max_size == @max_size }
  claim if fails { identical(self, old self) }
  claim (old @items).is_prefix_of(@items)
  claim @max_size == old @max_size and if succeeds { @items.size <= @max_size }
  claim if succeeds {
    result.size == sequences.size
      and every i, sequence in sequences { is_stored(@items, sequence, result[i]) }
  }

  // A sequence that's listed again at the same alignment isn't stored again.
  claim if succeeds {
    are_stored_once(sequences, result.map(location => location.offset))
  }

  // It takes no more room than the plain layout, and is only too large if that would be.
  claim if succeeds { @items.size <= plain_size(old @items.size, sequences) }
  claim if fails TooLarge(_) { plain_size(old @items.size, sequences) > @max_size }

  // A contained sequence takes no room of its own, and doesn't count toward that limit.
  spec needed = without_contained(old @items, sequences)
  claim if succeeds {
    are_hidden(old @items, sequences, result.map(location => location.offset))
  }

  claim if succeeds { @items.size <= plain_size(old @items.size, needed) }
  claim if fails TooLarge(_) { plain_size(old @items.size, needed) > @max_size }

  // With those set aside, holes cost no room. proved.stet says so by comparing two calls.
  claim if succeeds or fails TooLarge(_) {
    size = if succeeds { some(@items.size) } else { none }
    if sequences.any(sequence => not sequence.holes.is_empty()) {
      is_no_longer(size, size_without_holes(old @items, needed, @max_size))
    } else {
      size == size_without_holes(old @items, sequences, @max_size)
    }
  }

  // The pool remembers the batch's alignments for when it's merged, and asks for no more than them.
  claim if succeeds {
    every shift in 0..=longest_list {
      @allows(shift) == ((old self).allows(shift) and are_aligned_by(sequences, shift))
    }
  }

  for i, sequence in sequences {
    if sequence.terminator is some(terminator) and sequence.items.find(terminator) is some(at) {
      fail EarlyTerminator { sequence: i, position: at }
    }
  }

  for i, sequence in sequences {
    for position in sequence.holes {
      if sequence.terminator is not none or not (0 <= position < sequence.items.size) {
        fail BadHole { sequence: i, position }
      }
    }
  }

  if @items.size > @max_size { fail TooLarge { max_size: @max_size } }
  offsets = @store(sequences)
  @alignment = alignment_with(@alignment, sequences)

  locations = List.filled_by(sequences.size, i => {
    Location { offset: offsets[i], length: sequences[i].items.size }
  })

  // This is proved to pass. It's cheap, and still guards a build of code that hasn't been proved.
  for i, sequence in sequences {
    if not @holds(sequence, locations[i]) { panic("sequence {i} was packed wrongly") }
  }

  locations
}

// Stores another pool's whole array as one sequence, and returns the shift to add to the offsets of
// its locations. That's a multiple of every alignment that its sequences asked for, and they're
// then this pool's own.
pub fn Pool.merge(edit self, other: Pool<T>) -> Size fails TooLarge {
  claim never panics
  claim terminates
  claim if fails TooLarge(found) { found.max_size == @max_size and identical(self, old self) }
  claim (old @items).is_prefix_of(@items)
  claim @max_size == old @max_size and if succeeds { @items.size <= @max_size }
  claim if succeeds { has_whole(@items, other, result) }
  claim if succeeds {
    every shift in 0..=longest_list {
      @allows(shift) == ((old self).allows(shift) and other.allows(shift))
    }
  }

  // It takes no more room than the other array would at any shift past the end of this one that
  // keeps it aligned, and is only too large if that would be.
  claim every shift in (old @items.size)..=longest_list {
    end = shift + other.items.size
    if other.allows(shift) {
      if succeeds { @items.size <= end } else { end > @max_size }
    }
  }

  // It takes none if this array already has the other.
  claim every shift in 0..=old @items.size {
    if has_whole(old @items, other, shift) and old @items.size <= @max_size {
      succeeds and @items == old @items
    }
  }

  whole = Sequence { items: other.items, alignment: other.alignment }

  // The claims are proved without these lemmas, but only by a long search.
  proof {
    plain_size_of_one(@items.size, whole)
    known_whole_needs_no_room(@items, other, whole)
  }

  locations = @add([whole]) catch EarlyTerminator(_) | BadHole(_) {
    panic("a whole array has no terminator and no holes")
  }

  locations[0].offset
}

// Whether a location has the sequence, in the way that it asked to be stored. Its holes may have
// anything.
pub fn Pool.holds(self, sequence: Sequence<T>, location: Location) -> Bool {
  claim result == is_stored(@items, sequence, location)

  found = @get(location) else return false
  if not is_match(found, sequence) or location.offset % sequence.alignment != 0 { return false }
  terminator = sequence.terminator else return true
  @items.get(location.offset + location.length) is some(next) and next == terminator
}
