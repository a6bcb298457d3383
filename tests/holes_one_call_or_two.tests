// Compares one call with two, where the sequences with holes share no item with the rest.
import random
import seqpool { TooLarge }
import ./helpers { pack }
import ./requests { Request, with_holes }

fn random_alignments(edit rng: random.Rng) -> List<Int> {
  List.filled_by(1 + rng.below(4), _ => [1, 1, 2, 3, 4, 8, 16][rng.below(7)])
}

// Words have negative items and no holes. With few letters they overlap, and with many they don't.
fn random_words(edit rng: random.Rng, count: Int) -> List<Request<Int>> {
  alignments = random_alignments(edit rng)
  letter_count = [2, 3, 1000][rng.below(3)]
  longest = 2 + rng.below(24)
  List.filled_by(count, i => Request {
    items: List.filled_by(1 + rng.below(longest), _ => -1 - rng.below(letter_count)),
    alignment: alignments[i % alignments.size],
  })
}

// Rows have positive entries, and from one hole each to nothing but holes. Each 0 is a hole.
fn random_rows(edit rng: random.Rng, count: Int) -> List<Request<Int>> {
  alignments = random_alignments(edit rng)
  value_count = [2, 1000][rng.below(2)]
  width = 2 + rng.below(30)
  percent_holes = [0, 50, 90][rng.below(3)]
  List.filled_by(count, i => {
    var items = List.filled_by(width, _ => {
      if rng.below(100) < percent_holes { 0 } else { 1 + rng.below(value_count) }
    })

    items[rng.below(width)] = 0
    with_holes(items, 0, alignments[i % alignments.size])
  })
}

// A batch with holes is packed without these, which by luck can make a few items' difference.
fn without_looser_copies(words: [Request<Int>]) -> List<Request<Int>> {
  words.filter(word => not words.any(other => {
    other.alignment > word.alignment
      and other.alignment % word.alignment == 0
      and other.items == word.items
  }))
}

test "one call takes about what two take, with the words added first" (seed: u64) {
  var rng = random.new(seed)
  array = List.filled_by(rng.below(2) * rng.below(9), _ => -1 - rng.below(2))
  words = random_words(edit rng, 1 + rng.below(1 << rng.below(10)))
  rows = random_rows(edit rng, 1 + rng.below(1 << rng.below(10)))
  first = pack(without_looser_copies(words), array, 0)
  apart = pack(rows, first.items, 0).items.size

  var batch = words + rows
  if rng.below(2) == 0 { batch = rows + words }
  together = pack(batch, array, 0)
  expect together.items.size <= apart + apart / 32

  // The size limit has no say in which way is tried.
  expect pack(batch, array, 0, limit: together.items.size) == together
  expect pack(batch, array, 0, limit: together.items.size - 1) fails TooLarge { .. }
}
