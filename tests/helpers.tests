// What the tests share. In a word, _ is a hole whose given item is that character.
import random
import seqpool { MaxSize, Pool, Sequence }
import ./requests { Request, sequences_of, with_holes }

pub const largest_alignment = Size.largest()

pub fn word(letters: Str, alignment: Int = 1) -> Request<u8> {
  with_holes(letters.bytes, '_', alignment)
}

pub fn words_of(texts: [Str]) -> List<Request<u8>> { texts.map(letters => word(letters)) }

// Returns sequences that have no options.
pub fn plain(words: [Str]) -> List<Sequence<u8>> {
  words.map(letters => Sequence { items: letters.bytes })
}

pub fn text(pool: Pool<u8>) -> Text { pool.items.utf8_lossy() }

pub fn random_letters(edit rng: random.Rng, letters: Str, count: Int) -> List<u8> {
  List.filled_by(count, _ => letters[rng.below(letters.size)])
}

// Returns $ one time in this many, and otherwise no terminator.
pub fn random_terminator(edit rng: random.Rng, rarity: Int) -> u8? {
  if rng.below(rarity) == 0 { '$' } else { none }
}

// Adds the requests in one call, checks their locations, and returns their offsets.
pub fn add<T: Key + Copy + Owned>(edit pool: Pool<T>, requests: [Request<T>]) -> List<Int> {
  locations = pool.add(sequences_of(requests))
  expect locations.size == requests.size
  for i, request in requests {
    expect locations[i].length == request.items.size
    expect pool.holds(request.sequence(), locations[i])
  }

  locations.map(location => location.offset)
}

pub data Packed<T> { items: List<T>, offsets: List<Int> }

// Adds the requests to a new pool that starts from `existing`.
pub fn pack<T: Key + Copy + Owned>(
  requests: [Request<T>],
  existing: [T],
  padding: T?,
  limit: MaxSize = Size.max_items(),
) -> Packed<T> {
  var pool = Pool<T>.new(copy existing, padding, max_size: limit)
  offsets = add(edit pool, requests)
  Packed { items: pool.items, offsets }
}

// As `pack`, but with the array as text, and dots for padding.
pub fn packed(
  words: [Request<u8>],
  existing: Str = "",
  limit: MaxSize = Size.max_items(),
) -> (Text, List<Int>) {
  found = pack(words, existing.bytes, '.', limit)
  (found.items.utf8_lossy(), found.offsets)
}
