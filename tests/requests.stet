// How the tests, and the scripts in test/, keep the sequences that they add.
import seqpool { Sequence }

// A Sequence only borrows its items and its holes, so this owns them.
pub data Request<T> {
  items: List<T>,
  alignment: Int = 1,
  terminator: T? = none,
  holes: List<Int> = [],
}

// Returns a request that has a hole wherever its item is `blank`.
pub fn with_holes<T: Equal + Copy + Owned>(items: [T], blank: T, alignment: Int = 1) -> Request<T> {
  holes = List.filled_by(items.size, at => at).filter(at => items[at] == blank)
  Request { items, alignment, holes }
}

pub fn Request.sequence<T: Copy>(self) -> Sequence<T> {
  Sequence { items: @items, alignment: @alignment, terminator: @terminator, holes: @holes }
}

pub fn sequences_of<T: Copy>(requests: [Request<T>]) -> List<Sequence<T>> {
  requests.map(request => request.sequence())
}

// Returns all that the array has to hold for a request.
pub fn Request.stored<T: Copy>(self) -> List<T> {
  if @terminator is some(terminator) { @items + [terminator] } else { @items }
}
