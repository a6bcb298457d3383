// Packs many short constant sequences into one array, by letting them contain and overlap one
// another. Each is then addressed by an offset and a length.

pub module

import ./packing/planner { Plan }
import ./packing/trie { Symbol }

// A number of items that an offset has to be a multiple of. It needn't be a power of two.
pub type Alignment = Size where it >= 1

// A sequence to store, and how to store it.
pub data Sequence<T> { items: [T], alignment: Alignment = 1 }

// Where a sequence is in a pool's array. Both numbers count items.
pub data Location { offset: Size, length: Size }

// An array of packed sequences. It only ever grows at its end.
pub type Pool<T: Key + Copy + Owned> { pub readonly items: List<T>, padding: T? }

// Makes a pool. To add to an array that was packed earlier, pass it as `items`. Gaps that
// alignment leaves are filled with `padding`, or else with the first item of their addition.
pub fn Pool.new(take items: List<T> = [], take padding: T? = none) -> Pool<T> {
  claim result.items == old items

  Pool { items, padding }
}

// Returns the items at a location, or none if it reaches past the end of the array.
pub fn Pool.get(self, location: Location) -> [T]? {
  claim (result is not none) == (location.offset + location.length <= @items.size)
  claim if result is some(found) {
    found == @items[location.offset..location.offset + location.length]
  }

  @items.slice(location.offset, location.offset + location.length)
}

// Stores the sequences, and returns a location for each, in the same order.
pub fn Pool.add(edit self, sequences: [Sequence<T>]) -> List<Location> {
  claim (old @items).is_prefix_of(@items)
  claim result.size == sequences.size
  claim every i, sequence in sequences { @holds(sequence, result[i]) }

  plan = plan_addition(@items, sequences)
  locations = List.filled_by(sequences.size, i => {
    Location { offset: plan.offsets[i], length: sequences[i].items.size }
  })

  if plan.size > @items.size {
    padding = @padding else first_item(sequences)
    @items.append(new_items(sequences, locations, @items.size, plan.size, padding))
  }

  // The planner isn't proved, so its answer is checked before anyone can rely on it.
  for i, sequence in sequences {
    if not @holds(sequence, locations[i]) { panic("sequence {i} was packed wrongly") }
  }

  locations
}

// Whether a location has the sequence, in the way that it asked to be stored.
pub fn Pool.holds(self, sequence: Sequence<T>, location: Location) -> Bool {
  claim result
    == (@get(location) is some(found)
      and found == sequence.items
      and location.offset % sequence.alignment == 0)

  found = @get(location) else return false
  found == sequence.items and location.offset % sequence.alignment == 0
}

// Numbers the items, so that the planner needn't know their type.
fn plan_addition<T: Key + Copy + Owned>(existing: [T], sequences: [Sequence<T>]) -> Plan {
  var alphabet = Map<T, Symbol>()
  numbered = sequences.map(sequence => {
    sequence.items.map(item => alphabet.get_or_insert(item, alphabet.size))
  })

  // The items that no new sequence has can share one symbol, since none of them matches anything.
  unmatched = alphabet.size
  known: List<Symbol> = existing.map(item => alphabet.get(item) else unmatched)
  planner.plan(known, numbered, sequences.map(sequence => sequence.alignment), alphabet.size)
}

fn first_item<T: Copy + Owned>(sequences: [Sequence<T>]) -> T {
  for sequence in sequences {
    if sequence.items.first() is some(item) { return item }
  }

  panic("the array only grows for a sequence that has items")
}

// Returns the part of the array from `start` to `end`, given where each sequence goes.
fn new_items<T: Copy + Owned>(
  sequences: [Sequence<T>],
  locations: [Location],
  start: Size,
  end: Size,
  padding: T,
) -> List<T> {
  var items = List.filled(end - start, padding)
  for i, sequence in sequences {
    for at, item in sequence.items {
      offset = locations[i].offset + at
      if offset >= start { items[offset - start] = item }
    }
  }

  items
}
