// Compares one call with two, where the sequences with holes share no item with the rest.
import random
import seqpool { Pool, Sequence, TooLarge }

// Each 0 is a hole.
data Row { items: List<Int>, holes: List<Int>, alignment: Int }

fn random_alignments(edit rng: random.Rng) -> List<Int> {
  List.filled_by(1 + rng.below(4), _ => [1, 1, 2, 3, 4, 8, 16][rng.below(7)])
}

// Words have negative items and no holes. With few letters they overlap, and with many they don't.
fn random_words(edit rng: random.Rng, count: Int) -> List<Row> {
  alignments = random_alignments(edit rng)
  letter_count = [2, 3, 1000][rng.below(3)]
  longest = 2 + rng.below(24)
  List.filled_by(count, i => Row {
    items: List.filled_by(1 + rng.below(longest), _ => -1 - rng.below(letter_count)),
    holes: [],
    alignment: alignments[i % alignments.size],
  })
}

// Rows have positive entries, and from one hole each to nothing but holes.
fn random_rows(edit rng: random.Rng, count: Int) -> List<Row> {
  alignments = random_alignments(edit rng)
  value_count = [2, 1000][rng.below(2)]
  width = 2 + rng.below(30)
  percent_holes = [0, 50, 90][rng.below(3)]
  List.filled_by(count, i => {
    var items = List.filled_by(width, _ => {
      if rng.below(100) < percent_holes { 0 } else { 1 + rng.below(value_count) }
    })

    items[rng.below(width)] = 0
    holes = List.filled_by(width, at => at).filter(at => items[at] == 0)
    Row { items, holes, alignment: alignments[i % alignments.size] }
  })
}

// A batch with holes is packed without these, which by luck can make a few items' difference.
fn without_looser_copies(words: [Row]) -> List<Row> {
  words.filter(word => not words.any(other => {
    other.alignment > word.alignment
      and other.alignment % word.alignment == 0
      and other.items == word.items
  }))
}

fn packed(array: [Int], rows: [Row], limit: Int = 999_999) -> List<Int> {
  var pool = Pool<Int>.new(copy array, padding: 0, max_size: limit)
  _ = pool.add(rows.map(row => {
    Sequence { items: row.items, alignment: row.alignment, holes: row.holes }
  }))

  pool.items
}

test "one call takes about what two take, with the words added first" (seed: u64) {
  var rng = random.new(seed)
  array = List.filled_by(rng.below(2) * rng.below(9), _ => -1 - rng.below(2))
  words = random_words(edit rng, 1 + rng.below(1 << rng.below(10)))
  rows = random_rows(edit rng, 1 + rng.below(1 << rng.below(10)))
  apart = packed(packed(array, without_looser_copies(words)), rows).size

  var batch = words + rows
  if rng.below(2) == 0 { batch = rows + words }
  together = packed(array, batch)
  expect together.size <= apart + apart / 32

  // The size limit has no say in which way is tried.
  expect packed(array, batch, limit: together.size) == together
  expect packed(array, batch, limit: together.size - 1) fails TooLarge { .. }
}
