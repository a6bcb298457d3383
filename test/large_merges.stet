// Merges large arrays of the shapes that could make the search for a shift slow, and prints what
// each took. One that turned quadratic would take minutes on these.
import seqpool { Alignment, Pool, Sequence }
import ./words { Wrong }

const million = 1_000_000

fn numbers(from: Int, to: Int) -> List<Int> { List.filled_by(to - from, i => from + i) }

fn zeros(count: Int) -> List<Int> { List.filled(count, 0) }

// Merges a pool that started from `theirs` into one that started from `ours`.
fn expect_shift(shape: Str, ours: [Int], theirs: [Int], expected: Int, alignment: Alignment = 1) {
  var pool = Pool<Int>.new(copy ours, padding: -1), other = Pool<Int>.new(copy theirs)
  _ = other.add([Sequence { items: [], alignment }])

  start = Clock.monotonic()
  shift = pool.merge(other)
  took = Clock.monotonic() - start
  Console.print("{shape}: the shift is {shift}, in {took.ms()} ms")

  if shift != expected {
    fail Wrong { shape, problem: "the shift should be {expected}" }
  }

  is_exact = pool.items.size == max(ours.size, shift + theirs.size)
    and pool.items[..ours.size] == ours
    and pool.items[shift..][..theirs.size] == theirs

  if not is_exact { fail Wrong { shape, problem: "the array is wrong" } }
  if took > 10s { fail Wrong { shape, problem: "it took over 10 seconds" } }
}

fn main() {
  first = numbers(0, million)
  expect_shift("half overlaps", first, numbers(500_000, 1_500_000), 500_000)
  expect_shift("misaligned overlap", first, numbers(500_001, 1_500_001), million, alignment: 8)
  expect_shift("already there", first, numbers(250_000, 750_000), 250_000)

  // At every shift, these agree for a long way before they differ.
  expect_shift("near misses", zeros(million) + [1], zeros(500_000) + [2], million + 1)
  expect_shift("every overlap", zeros(million), zeros(500_000) + [1], 500_000)

  // This one is found at 500,000 shifts, and the alignment rules all of them out.
  expect_shift("misaligned copies", [1] + zeros(million), zeros(500_000), 600_000, 600_000)
}
