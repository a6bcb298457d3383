// Packs large inputs of the shapes that could make a packer slow, and prints what each took. A
// search that turned quadratic would take minutes on these, where they need seconds.
import random
import seqpool { Alignment, Pool, Sequence }
import ./words { Words, Wrong, random_words }

// Adds the words, which take the alignments in turn, and returns how much the array grew.
fn measure(shape: Str, edit pool: Pool<Int>, words: Words, alignments: [Alignment]) -> Int {
  sequences = List.filled_by(words.size, i => {
    Sequence { items: words[i], alignment: alignments[i % alignments.size] }
  })

  before = pool.items.size
  start = Clock.monotonic()
  locations = pool.add(sequences)
  took = Clock.monotonic() - start
  growth = pool.items.size - before
  Console.print("{shape}: {words.sum(word => word.size)} items took {growth}, in {took.ms()} ms")

  for i, location in locations {
    is_exact = pool.items[location.offset..][..location.length] == words[i]
    if not is_exact or location.offset % sequences[i].alignment != 0 {
      fail Wrong { shape, problem: "word {i} doesn't read back" }
    }
  }

  var plain_size = before
  for sequence in sequences.sorted_by(sequence => -sequence.alignment) {
    plain_size = plain_size.round_up(sequence.alignment) + sequence.items.size
  }

  if pool.items.size > plain_size { fail Wrong { shape, problem: "the plain layout is shorter" } }

  if took > 60s { fail Wrong { shape, problem: "it took over a minute" } }
  growth
}

fn pack(shape: Str, words: Words, alignments: [Alignment] = [1], size: Int? = none) {
  var pool = Pool<Int>.new()
  growth = measure(shape, edit pool, words, alignments)
  if size is some(best) and growth != best { fail Wrong { shape, problem: "{best} would do" } }
}

fn time_to_pack(shape: Str, words: Words, alignments: [Alignment]) -> Duration {
  start = Clock.monotonic()
  pack(shape, words, alignments)
  Clock.monotonic() - start
}

// Alignments rule overlaps out, and a packer that tries each of those in turn is quadratic. So
// whichever alignments are drawn, they may only make the same words a few times slower to pack.
fn pack_with_drawn_alignments(seed: u64) {
  var rng = random.new(seed)
  words = random_words(seed, 100_000, 2 + rng.below(3), 4, 16 + rng.below(24))
  step = 1 + rng.below(2)
  alignments: List<Alignment> = List.filled_by(1 << (2 + seed), _ => step * (1 + rng.below(256)))

  shape = "{alignments.size} drawn alignments"
  unaligned = time_to_pack("words for {shape}", words, [1])
  if time_to_pack(shape, words, alignments) > unaligned * 30 {
    fail Wrong { shape, problem: "it took over 30 times as long as with no alignment" }
  }
}

fn main() {
  for seed in 0..8 { pack_with_drawn_alignments(u64(seed)) }

  count = 200_000
  pack("bytes", random_words(1, count, 256, 2, 16))
  pack("bits", random_words(2, count, 2, 8, 32))
  pack("bits, aligned", random_words(3, count, 2, 8, 32), [8])
  pack("bits, mixed alignments", random_words(4, count, 2, 8, 32), [1, 2, 3, 4, 7, 16, 64])
  pack("one long word", random_words(6, 1, 4, 1_000_000, 1_000_000), size: 1_000_000)
  pack("nested runs", List.filled_by(2_000, i => List.filled(i + 1, 0)), size: 2_000)
  pack("copies", List.filled(count, [1, 2, 3]), [4], size: 3)

  // This many alignments give nearly every word its own phase, so few overlaps can be aligned.
  pack("bits, 256 alignments", random_words(5, count, 2, 8, 32), List.filled_by(256, i => i + 1))

  // Every word overlaps every other, and the alignment rules all of those overlaps out or in.
  ringed: Words = List.filled_by(count, i => [0, i + 1, 0])
  pack("same ends", ringed, size: 2 * count + 1)
  pack("same ends, aligned to 2", ringed, [2], size: 2 * count + 1)
  pack("same ends, aligned to 4", ringed, [4], size: 4 * count - 1)

  // Each table ends as a string begins, and joining those would double the room that it takes.
  tables: Words = List.filled_by(count / 10, i => List.filled_by(16, at => 18 * i + at))
  strings: Words = tables.map(table => [table[15], table[15] + 1, table[15] + 2])
  alignments: List<Alignment> = List.filled(tables.size, 16) + List.filled(strings.size, 1)
  pack("tables and strings", tables + strings, alignments, size: 19 * tables.size)

  // Shuffled windows on a text have to be put together again.
  text = random_words(7, 1, 256, count, count)[0]
  var windows: Words = List.filled_by(count - 11, i => copy text[i..i + 12])
  var rng = random.new(8)
  rng.shuffle(edit windows)
  pack("windows", windows, size: count)

  var pool = Pool<Int>.new()
  _ = measure("first addition", edit pool, random_words(9, count, 4, 4, 16), [1])
  _ = measure("second addition", edit pool, random_words(10, count, 4, 4, 16), [1, 4])
  _ = measure("one more word", edit pool, random_words(11, 1, 4, 16, 16), [1])
}
