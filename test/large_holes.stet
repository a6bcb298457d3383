// Packs large batches with holes, and prints what each took. In a row, each 0 is a hole.
import random
import seqpool { Alignment, MaxSize, Pool }
import ../tests/requests { Request, sequences_of, with_holes }
import ./words { Words, Wrong, random_words }

// The words take the alignments in turn.
fn rows_of(words: Words, alignments: [Alignment] = [1]) -> List<Request<Int>> {
  List.filled_by(words.size, i => with_holes(words[i], 0, alignments[i % alignments.size]))
}

fn unmarked(rows: [Request<Int>]) -> List<Request<Int>> {
  rows.map(row => Request { ..row, holes: [] })
}

data Timed { shape: Text, items: List<Int>, offsets: List<Int>, took: Duration }

// Adds the rows in one call, and checks that they read back.
fn pack(
  shape: Str,
  rows: [Request<Int>],
  existing: [Int] = [],
  max_size: MaxSize = Size.max_items(),
) -> Timed {
  sequences = sequences_of(rows)
  var pool = Pool<Int>.new(copy existing, padding: 0, max_size)
  start = Clock.monotonic()
  locations = pool.add(sequences)
  took = Clock.monotonic() - start
  entries = rows.sum(row => row.items.size - row.holes.size)
  Console.print("{shape}: {entries} entries took {pool.items.size}, in {took.ms()} ms")

  for i, location in locations {
    var found = copy pool.items[location.offset..][..location.length]
    for at in rows[i].holes { found[at] = rows[i].items[at] }
    if found != rows[i].items or location.offset % rows[i].alignment != 0 {
      fail Wrong { shape, problem: "row {i} doesn't read back" }
    }
  }

  Timed { shape, items: pool.items, offsets: locations.map(location => location.offset), took }
}

fn Timed.expect_within(self, most: Int, time_limit: Duration = 60s) {
  if @items.size > most { fail Wrong { shape: @shape, problem: "{most} would do" } }
  if @took > time_limit {
    fail Wrong { shape: @shape, problem: "it took over {time_limit}" }
  }
}

fn Timed.expect_size(self, size: Int, time_limit: Duration = 60s) {
  if @items.size != size {
    fail Wrong { shape: @shape, problem: "it should take {size}" }
  }

  @expect_within(size, time_limit)
}

// Each row has up to three entries among its 128 places.
fn sparse_table(count: Int, value_of: fn(Int) -> Int) -> Words {
  List.filled_by(count, i => {
    r = i + 1
    var row = List.filled(128, 0)
    for at in [r % 128, 7 * r % 127, r * r % 113] { row[at] = value_of(r) }
    row
  })
}

fn pack_tables() {
  table = rows_of(sparse_table(10_000, r => r))
  pack("sparse table", table).expect_within(33_000, 10s)
  pack("sparse table, with no holes marked", unmarked(table)).expect_size(986_860)
  pack("larger sparse table", rows_of(sparse_table(50_000, r => r))).expect_within(165_000)
  two_values = rows_of(sparse_table(20_000, r => 1 + r % 2))
  pack("sparse table of two values", two_values).expect_within(60_000)
  pack("copies with a hole", rows_of(List.filled(200_000, [1, 0, 2]))).expect_within(3)

  // The words have no holes, and beside the table they have to stay as quick to pack, and as small.
  words = rows_of(random_words(12, 200_000, 2, 8, 32).map(word => word.map(bit => -1 - bit)))
  alone = pack("words with no table", words)
  alone.expect_within(words.sum(word => word.items.size))
  pack("words and a sparse table", words + table).expect_within(alone.items.size + 33_000)
}

fn words_of_ones_and_twos() -> Words {
  var words = Words(), x = 1
  for i in 0..20_000 {
    var word = List<Int>()
    for _ in 0..8 + i % 24 {
      x = 48_271 * x % 2_147_483_647
      word.push(1 + x % 2)
    }

    words.push(word)
  }

  words
}

fn pack_mixed_words_and_table(alignments: [Alignment], most: Int) {
  words = rows_of(words_of_ones_and_twos(), alignments)
  table = rows_of(List.filled_by(3_000, i => [1_000 + i] + List.filled(127, 0)))
  pack("words aligned to {alignments}, and a table", words + table, max_size: 200_000)
    .expect_within(most)
  pack("a table, and words aligned to {alignments}", table + words, max_size: 200_000)
    .expect_within(most)
}

// Few letters make the words overlap, and with many they're like the full rows of a table.
fn pack_drawn_words_and_table(seed: u64) {
  var rng = random.new(seed)
  alignments: List<Alignment> = List.filled_by(2 + rng.below(3), _ => 1 << rng.below(5))
  letters = if seed % 2 == 0 { 2 + rng.below(3) } else { 1 << 30 }
  drawn = random_words(seed, 1 << (4 + rng.below(11)), letters, 16, 32 + rng.below(97))
  words = rows_of(drawn.map(word => word.map(letter => -1 - letter)), alignments)
  table = rows_of(sparse_table(1_000 + rng.below(9_000), r => r), [1 << rng.below(3)])

  shape = "{words.size} words of {letters} letters, aligned to {alignments}"
  apart = pack("{shape}, and then a table", table, existing: pack(shape, words).items).items.size
  pack("{shape}, with a table", words + table).expect_within(apart + apart / 32)
}

// The word doesn't fit in the row's holes, but the holes can lie over the word.
fn pack_long_word_and_late_entry() {
  word = List.filled_by(150_000, i => i + 2)
  row = List.filled(100_000, 0) + [1]
  pack("a long word, and a row with one late entry", rows_of([row, word])).expect_size(150_001)
}

// Packs long sequences that have no holes, with a short word last that has one.
fn pack_with_one_hole(shape: Str, words: Words) -> Timed {
  word = Request { items: "qwerty_uiop".bytes.map(byte => Int(byte)), holes: [6] }
  pack("{shape}, and one hole", unmarked(rows_of(words)) + [word])
}

fn pack_long_sequences() {
  bitmaps = List.filled_by(40, i => {
    List.filled_by(65_536, at => if at / 64 == 1_000 - 3 * i { i + 1 } else { 0 })
  })

  pack_with_one_hole("bitmaps", bitmaps).expect_within(2_414_283, 10s)

  runs = [1, 2].map(last => List.filled(200_000, 0) + [last])
  pack_with_one_hole("two runs of zeros", runs).expect_size(400_013, 10s)

  var rng = random.new(1)
  blobs = List.filled_by(4_000, i => List.filled_by(i + 1, _ => rng.below(256)))
  pack_with_one_hole("blobs of every length", blobs).expect_within(8_002_011, 10s)
}

// However long, alike or uneven the other sequences are, and whichever of their items it has, one
// hole in a short word may only make a batch a few times slower.
fn pack_drawn_with_one_hole(seed: u64) {
  var rng = random.new(seed)
  count = 1 << (2 + 3 * (seed / 2))
  letters = [2, 16, 256][rng.below(3)]
  rarity = if seed % 2 == 0 { 1 } else { 1 << (6 + rng.below(10)) }
  words = List.filled_by(count, _ => {
    List.filled_by(1 + rng.below(3_000_000 / count), _ => {
      if rng.below(rarity) == 0 { 1 + rng.below(letters) } else { 1 }
    })
  })

  short = List.filled_by(11, at => if at == 6 { 0 } else { 1 + rng.below(letters) })
  rows = rows_of(words + [short], [1, 1 << rng.below(3)])
  shape = "{count} sequences of {letters} letters, 1 item in {rarity} drawn"
  plain = pack(shape, unmarked(rows))
  pack("{shape}, and one hole", rows).expect_within(plain.items.size, plain.took * 15)
}

fn pack_empty_rows() {
  words = List.filled_by(400_000, i => {
    List.filled_by(8, at => if i % 2 == 0 and at == i / 2 % 8 { i + 1 } else { 0 })
  })

  pack("aligned table, half of it empty", rows_of(words, [2])).expect_size(200_000, 10s)
}

// With no holes marked, a table takes time in step with its rows. Whatever its alignments, and
// however many of its rows are empty or alike, marking them may only make it a few times slower.
fn pack_drawn_aligned_table(seed: u64) {
  var rng = random.new(seed)
  alignments: List<Alignment> = List.filled_by(1 + rng.below(3), _ => 2 + rng.below(7))
  width = 4 + rng.below(12)
  extra_widths = 1 + rng.below(2) * rng.below(8)
  value_count = if seed % 2 == 0 { 1 << 40 } else { 1 + rng.below(3) }
  percent_empty = 10 + rng.below(80)
  words = List.filled_by(150_000, _ => {
    var row = List.filled(width + rng.below(extra_widths), 0)
    if rng.below(100) >= percent_empty {
      for _ in 0..2 { row[rng.below(row.size)] = 1 + rng.below(value_count) }
    }

    row
  })

  shape = "table aligned to {alignments}, {percent_empty}% empty"
  rows = rows_of(words, alignments)
  plain = pack("{shape}, with no holes marked", unmarked(rows))
  pack(shape, rows).expect_within(plain.items.size, plain.took * 15)
}

// Packs the rows with some repeats after them, which are of the first rows in turn.
fn pack_with_repeats(
  shape: Str,
  rows: [Request<Int>],
  repeats: [Request<Int>],
  once: Timed,
) -> Timed {
  packed = pack(shape, rows + repeats)
  if packed.items != once.items {
    fail Wrong { shape, problem: "the repeats changed the array" }
  }

  for i, offset in packed.offsets {
    if offset != packed.offsets[i % rows.size] {
      fail Wrong { shape, problem: "listing {i} has a location of its own" }
    }
  }

  packed
}

fn pack_repeated_row(count: Int) {
  rows =
    rows_of(List.filled_by(count, i => if i == 0 { [0, 1, 0, 0] } else { [i + 1, 0, 0, 0] }), [2])
  shape = "{count} aligned rows, and the first again"
  packed = pack_with_repeats(shape, rows, rows[..1], pack("{count} aligned rows", rows))
  if rows[0].holes.any(at => packed.items[packed.offsets[0] + at] == 1) {
    fail Wrong { shape, problem: "the first row has its own tag in a hole" }
  }
}

fn pack_repeated_table() {
  rows = rows_of(sparse_table(5_000, r => r), [2])
  once = pack("aligned table", rows)
  once.expect_within(15_214)
  _ = pack_with_repeats("aligned table, twice", rows, rows, once)
  nine = List.filled_by(9 * rows.size, i => rows[i % rows.size])
  _ = pack_with_repeats("aligned table, ten times", rows, nine, once)

  others = rows.map(row => Request {
    ..row,
    items: row.items.map(item => if item == 0 { -1 } else { item }),
  })

  _ = pack_with_repeats("aligned table, and again with -1 at its holes", rows, others, once)
}

fn main() {
  pack_tables()
  for count in [2_051, 20_000] { pack_repeated_row(count) }
  pack_repeated_table()
  pack_mixed_words_and_table([1, 4], most: 147_000)
  pack_mixed_words_and_table([1, 2, 4, 8], most: 155_000)
  for seed in 0..8 { pack_drawn_words_and_table(u64(seed)) }
  pack_long_word_and_late_entry()
  pack_long_sequences()
  for seed in 0..10 { pack_drawn_with_one_hole(u64(seed)) }
  pack_empty_rows()
  for seed in 0..6 { pack_drawn_aligned_table(u64(seed)) }
}
