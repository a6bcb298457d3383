// Merges small pools into one another, by example.
import seqpool { Location, Pool, Sequence, TooLarge }
import ./helpers { add, largest_alignment, plain, text, word }
import ./requests { Request }

fn pool_of(words: [Str], max_size: Int = 100) -> Pool<u8> {
  var pool = Pool<u8>.new(padding: '.', max_size: max_size)
  _ = pool.add(plain(words))
  pool
}

fn has(pool: Pool<u8>, word: Str, offset: Int) -> Bool {
  pool.holds(Sequence { items: word.bytes }, Location { offset, length: word.size })
}

test "the other array overlaps the end of this one, and is left as it was" {
  var a = pool_of(["restart"]), b = Pool<u8>.new()
  expect b.add(plain(["target", "get"])).map(location => location.offset) == [0, 3]
  expect a.merge(b) == 6
  expect text(a) == "restartarget"
  expect has(a, "target", 6) and has(a, "get", 9)
  expect text(b) == "target"
}

test "an array that this one already has adds nothing" {
  var a = pool_of(["restart"])
  b = pool_of(["target", "get"])
  _ = a.merge(b)
  expect a.merge(b) == 6
  expect a.merge(pool_of(["start"])) == 2
  expect a.merge(a) == 0
  expect text(a) == "restartarget"
}

test "only this pool's size limit applies to a merge" {
  b = pool_of(["target", "get"], max_size: 6)
  var small = pool_of(["restart"], max_size: 11)
  expect small.merge(b) fails TooLarge { max_size: 11 }
  expect text(small) == "restart"

  var exact = pool_of(["restart"], max_size: 12)
  expect exact.merge(b) == 6
  expect text(exact) == "restartarget" and exact.max_size == 12

  var roomy = pool_of(["ab"])
  expect roomy.merge(Pool<u8>.new(copy "bcd".bytes, max_size: 1)) == 1
}

test "a saved array that's already too large takes no merges" {
  var pool = Pool<u8>.new(copy "abc".bytes, max_size: 2)
  expect pool.merge(pool_of([each("", "a")])) fails TooLarge { max_size: 2 }
}

test "a merged sequence keeps its terminator" {
  var a = pool_of(["abc"]), b = Pool<u8>.new()
  strings = ["xy", "y"].map(word => Sequence<u8> { items: word.bytes, terminator: '$' })
  _ = b.add(strings)
  expect text(b) == "xy$"
  expect a.merge(b) == 3
  expect text(a) == "abcxy$"
  expect a.holds(strings[1], Location { offset: 4, length: 1 })
}

test "what the other array's holes hold counts as ordinary items" {
  var a = pool_of(["abc"]), b = Pool<u8>.new()
  sparse = Sequence { items: "a_c".bytes, holes: [1] }
  _ = b.add([sparse])
  expect a.merge(b) == 3
  expect text(a) == "abca_c"
  expect a.holds(sparse, Location { offset: 3, length: 3 })
}

test "so does the saved array that the other pool started from" {
  var a = pool_of(["new"]), b = Pool<u8>.new(copy "saved".bytes)
  _ = b.add(plain(["new"]))
  expect a.merge(b) == 3
  expect text(a) == "newsavednew"
}

test "the shift is 0 if either pool is empty" {
  var full = pool_of(["abc"]), empty = pool_of([])
  expect full.merge(empty) == 0
  expect text(full) == "abc"
  expect empty.merge(full) == 0
  expect text(empty) == "abc"
}

test "a pool that has taken a merge can be merged, and can take additions" {
  var a = pool_of(["rest"]), b = pool_of(["star"])
  expect b.merge(pool_of(["target"])) == 1
  expect text(b) == "starget"
  expect a.merge(b) == 2
  expect text(a) == "restarget" and has(a, "target", 3)
  expect a.add(plain(["gets"])) == [Location { offset: 6, length: 4 }]
  expect text(a) == "restargets"
}

// Its padding tells its gaps from those that a merge leaves.
fn dashed_pool(words: [Request<u8>], saved: Str = "") -> Pool<u8> {
  var pool = Pool<u8>.new(copy saved.bytes, padding: '-')
  _ = add(edit pool, words)
  pool
}

// Returns the array and the shift that come of merging a pool into one that has a word.
fn merged(word: Str, other: Pool<u8>) -> (Text, Int) {
  var pool = pool_of([word])
  shift = pool.merge(other)
  (text(pool), shift)
}

test "the shift is a multiple of every alignment in the other pool" {
  expect merged("x", dashed_pool([word("ab", 4), word("cd", 2)])) == ("x...abcd", 4)
  expect merged("x", dashed_pool([word("abcd", 4), word("ef", 6)])) == ("x...........ef--abcd", 12)
}

test "a copy or an overlap is only used where it's aligned" {
  expect merged("xabxab", dashed_pool([word("ab", 2)])) == ("xabxab", 4)
  expect merged("xab", dashed_pool([word("ab", 2)])) == ("xab.ab", 4)
  expect merged("xaaa", dashed_pool([word("aaay", 2)])) == ("xaaaay", 2)
}

test "an alignment counts even if its sequence took no room" {
  expect merged("x", dashed_pool([word("ab", 4)], saved: "abc")) == ("x...abc", 4)
  expect merged("x", dashed_pool([word("", 4)], saved: "abc")) == ("x...abc", 4)
  expect merged("x", dashed_pool([word("", 4)])) == ("x", 0)
}

test "this pool's own alignments don't limit the shift" {
  var pool = dashed_pool([word("ab", 8)])
  expect pool.merge(pool_of(["bc"])) == 1
}

test "sequences stay aligned through a second merge" {
  var middle = dashed_pool([word("ab", 2)])
  expect middle.merge(dashed_pool([word("cd", 3)])) == 3
  expect merged("x", middle) == ("x.....ab-cd", 6)
}

test "a merge whose padding doesn't fit is refused, and leaves no alignment behind" {
  var pool = pool_of(["abc"], max_size: 5)
  expect pool.merge(dashed_pool([word("bc", 4)])) fails TooLarge { max_size: 5 }
  expect merged("x", pool) == ("xabc", 1)
}

test "with no padding item, the gap before a merged array has that array's first item" {
  var pool = Pool<u8>.new(copy "x".bytes)
  expect pool.merge(dashed_pool([word("ab", 4)])) == 4
  expect text(pool) == "xaaaab"
}

test "alignments with no common multiple that an array could reach allow only a shift of 0" {
  other = dashed_pool([word("abc", largest_alignment - 1), word("", largest_alignment - 2)])
  expect merged(each("", "ab", "abc"), other) == ("abc", 0)

  var pool = Pool<u8>.new(copy "xabc".bytes)
  expect pool.merge(other) fails TooLarge { .. }
}
