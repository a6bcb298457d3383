// Has a few pools take additions and one another, in a random order. Each merge is compared with a
// plain version that tries every shift, and every sequence is followed from pool to pool.
import random
import seqpool { Pool, TooLarge }
import ./helpers { random_letters, random_terminator }
import ./requests { Request, sequences_of, with_holes }

data Placed { request: Request<u8>, offset: Int }

// A pool, with all that has been added to it or merged into it.
data Tracked { pool: Pool<u8>, padding: u8, placed: List<Placed> = [] }

fn add_some(edit tracked: Tracked, edit rng: random.Rng, alignments: [Int]) {
  requests = List.filled_by(rng.below(3), _ => {
    terminator = random_terminator(edit rng, 6)
    letters = if terminator is none { "aaaaabb_" } else { "ab" }
    items = random_letters(edit rng, letters, rng.below(5))
    Request { ..with_holes(items, '_', alignments[rng.below(alignments.size)]), terminator }
  })

  locations = tracked.pool.add(sequences_of(requests)) catch TooLarge(_) { return }
  for i, request in requests {
    tracked.placed.push(Placed { request, offset: locations[i].offset })
  }
}

// The least shift that keeps each of the other's sequences aligned, and changes nothing here.
fn plain_shift(array: [u8], other: Tracked) -> Int {
  var shift = 0
  loop {
    is_aligned = other.placed.all(one => (one.offset + shift) % one.request.alignment == 0)
    shared = array[min(shift, array.size)..].first_items(other.pool.items.size)
    if is_aligned and other.pool.items.starts_with(shared) { return shift }
    shift += 1
  }
}

fn expect_plain_merge(edit tracked: Tracked, other: Tracked) {
  before = copy tracked.pool.items
  shift = plain_shift(before, other)
  var expected = copy before
  expected.grow_to(shift + other.pool.items.size, tracked.padding)
  for at, item in other.pool.items { expected[shift + at] = item }

  if expected.size > tracked.pool.max_size {
    expect tracked.pool.merge(other.pool) fails TooLarge { .. }
    expect tracked.pool.items == before
    return
  }

  expect tracked.pool.merge(other.pool) == shift
  expect tracked.pool.items == expected
  for one in other.placed {
    tracked.placed.push(Placed { ..one, offset: one.offset + shift })
  }
}

fn expect_to_read_back(array: [u8], one: Placed) {
  expect one.offset % one.request.alignment == 0
  found = array[one.offset..][..one.request.items.size]
  for at, letter in one.request.items { expect letter == '_' or found[at] == letter }
  if one.request.terminator is not none { expect array[one.offset + found.size] == '$' }
}

test "a merge takes the least shift, and no sequence is lost or misaligned" (seed: u64) {
  var rng = random.new(seed)
  sets: List<List<Int>> = [[1], [1, 1, 1, 2], [1, 2, 4, 8], [1, 1, 1, 2, 3, 4, 5, 6]]
  for alignments in sets {
    var pools = ".-a".bytes.map(padding => {
      saved = random_letters(edit rng, "ab", rng.below(5))
      max_size = if rng.below(3) == 0 { rng.below(20) } else { 500 }
      Tracked { pool: Pool<u8>.new(saved, padding, max_size), padding }
    })

    for _ in 0..12 {
      into = rng.below(pools.size)
      if rng.below(2) == 0 {
        add_some(edit pools[into], edit rng, alignments)
      } else {
        other = copy pools[rng.below(pools.size)]
        expect_plain_merge(edit pools[into], other)
      }

      for one in pools[into].placed { expect_to_read_back(pools[into].pool.items, one) }
    }
  }
}
