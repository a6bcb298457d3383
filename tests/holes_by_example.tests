// Sequences with holes, by example. In a word, _ is a hole whose given item is that character.
import seqpool { BadHole, EarlyTerminator, Location, Pool, Sequence, TooLarge }
import ./helpers { add, largest_alignment, packed, word, words_of }
import ./requests { Request, sequences_of }

test "the check ignores a sequence's holes, and nothing else" {
  pool = Pool<u8>.new(copy "abcde".bytes)
  location = Location { offset: 1, length: 3 }
  expect pool.holds(word("b_d").sequence(), location)
  expect pool.holds(word("___").sequence(), location)
  expect not pool.holds(word("b_e").sequence(), location)
  expect not pool.holds(word("b_").sequence(), location)
  expect not pool.holds(word("b_d_").sequence(), location)
  expect not pool.holds(word("__d", 2).sequence(), location)
  expect not pool.holds(word("de_").sequence(), Location { offset: 3, length: 3 })
}

test "a bad hole doesn't let the check pass over an item or a terminator" {
  pool = Pool<u8>.new(copy "abc".bytes)
  location = Location { offset: 0, length: 2 }
  expect pool.holds(Request { ..word("ab"), holes: [-1, 2] }.sequence(), location)
  expect not pool.holds(Request { ..word("ax"), holes: [-1, 2] }.sequence(), location)
  expect not pool.holds(Request { ..word("ab"), holes: [2], terminator: '$' }.sequence(), location)
}

test "a sequence of nothing but holes still lies within the array" {
  expect packed([word("___")]) == ("___", [0])
}

test "a later sequence may be found in a hole, but never overwrites it" {
  var pool = Pool<u8>.new()
  expect add(edit pool, [word("a_c")]) == [0]
  expect pool.items == "a_c".bytes
  expect add(edit pool, [word("b")]) == [3]
  expect add(edit pool, [Request { ..word("_c"), holes: [] }]) == [1]
  expect pool.items == "a_cb".bytes
}

test "marking a hole doesn't lose an overlap" {
  words = [word("target"), Request { ..word("restart"), holes: [1] }]
  expect packed(words, limit: 12) == ("restartarget", [6, 0])
}

test "a bad hole is refused after an early terminator, and before being too large" {
  var pool = Pool<u8>.new(max_size: 0)
  expect add(edit pool, [word("xy"), Request { ..word("abc"), holes: [1, 7, 3] }]) fails BadHole {
    sequence: 1,
    position: 7,
  }

  terminated = Request { ..word("a_c"), terminator: '$' }
  expect add(edit pool, [terminated]) fails BadHole { sequence: 0, position: 1 }
  expect add(edit pool, [
    terminated,
    Request { ..word("p$q"), terminator: '$' },
  ]) fails EarlyTerminator { sequence: 1, position: 1 }
  expect pool.items.is_empty()

  expect packed([terminated], "old", limit: 2) fails BadHole { sequence: 0, position: 1 }
  expect "{BadHole { sequence: 1, position: 7 }}" == "sequence 1 can't have a hole at position 7"
}

test "a hole on either side of the items is bad, and the first such sequence is named" {
  position = each(-1, 3, Int.min_value(), Int.max_value())
  words = [
    word("_"),
    Request { ..word("abc"), holes: [2, 0, position] },
    Request { ..word(""), holes: [0] },
  ]
  expect packed(words) fails BadHole(found) and found == BadHole { sequence: 1, position }
  expect packed(words[2..]) fails BadHole { sequence: 0, position: 0 }
}

test "a sequence that the array already matches at its alignment adds nothing" {
  expect packed([word("s_a_t")], "restart", limit: 7) == ("restart", [2])
  expect packed([word("s_a_t", 4)], "restart", limit: 7) fails TooLarge { max_size: 7 }
  expect packed([word("a_", 4), word("______", 8)], "abacad", limit: 6) == ("abacad", [0, 0])
  expect packed([word("b_", 4)], "abacbd", limit: 6) == ("abacbd", [4])
}

test "a contained sequence adds nothing, whichever of them has holes" {
  expect packed([word("ef"), word("b___f"), word("ab__ef")]) == ("ab__ef", [4, 1, 0])
  expect packed([word("_c_"), word("b_d_"), word("abcde"), word("_____"), word("")])
    == ("abcde", [1, 1, 0, 0, 0])
}

test "the first of several sequences that differ only in their holes is the one that's stored" {
  words = [Request { ..word("axc"), holes: [1] }, Request { ..word("ayc"), holes: [1, 1] }]
  expect packed(words) == ("axc", [0, 0])
  expect packed([words[0], Request { ..words[1], alignment: 2 }], "#") == ("#.ayc", [2, 2])
}

test "a sequence is stored whole, even where another's holes were given the same items" {
  expect packed([word("a__d"), Request { ..word("__"), holes: [] }]) == ("a__d", [0, 1])
}

test "sequences lie in one another's holes, and a location reads back what the array has" {
  words = [word("a_c_e"), word("b_d")]
  expect packed(words) == ("abcde", [0, 1])

  var pool = Pool<u8>.new()
  location = pool.add(sequences_of(words))[1]
  expect pool.get(location) is some(found) and found == "bcd".bytes
  expect pool.holds(word("b_d").sequence(), location)
  expect not pool.holds(word("b_e").sequence(), location)
}

test "alignment applies to position 0, and holes at the end count" {
  expect packed([word("a_c_"), word("b_d_")]) == ("abcd_", [0, 1])
  expect packed([word("a_c_", 2), word("b_d_", 2)]) == ("a_c_b_d_", [0, 4])
  expect packed([word("a_c_", 4), word("_b_d", 4)]) == ("abcd", [0, 0])
}

test "sequences share a place where the items that they care about agree" {
  expect packed([word("ab_d"), word("a_cd")]) == ("abcd", [0, 0])
}

test "a place that only holes cover has the last item that was given, unless that's contained" {
  words = [
    Request { ..word("ax_"), holes: [1, 2] },
    Request { ..word("_yc"), holes: [0, 1] },
    word("a__"),
  ]
  expect packed(words) == ("ayc", [0, 0, 0])
}

test "holes may lie over the end of the array, and leave it as it is" {
  expect packed([word("_b_de")], "xabc") == ("xabcde", [1])
}

test "a hole can have a sequence that has none, with its terminator, and isn't a gap" {
  expect packed([Request { ..word("bc"), terminator: '$' }, word("a____f")]) == ("abc$_f", [1, 0])
  expect packed([word("a_c_e", 8), word("b", 8), word("x_y__")]) == ("axcye_..b", [0, 8, 1])
}

test "sequences with no holes keep their overlaps beside those that have some" {
  words = words_of(["target", "a_c_e", "restart", "b_d", "getup"])
  expect packed(words).0 == "abcderestartargetup"
}

test "a huge alignment takes no memory where the sequences can share offset 0" {
  expect packed([word("a_", largest_alignment), word("_b", largest_alignment)]) == ("ab", [0, 0])
  expect packed([word("a_", largest_alignment), word("b_", largest_alignment)]) fails TooLarge {
    ..,
  }
}

data Entry { row: Int, value: Int }

// This is the example in README.md.
test "a reader tells its own entries from another row's by a tag" {
  vacant = Entry { row: -1, value: 0 }
  rows: List<List<Entry>> = [
    [Entry { row: 0, value: 10 }, vacant, Entry { row: 0, value: 12 }, vacant],
    [vacant, vacant, Entry { row: 1, value: 22 }, vacant],
    [Entry { row: 2, value: 30 }, vacant, vacant, Entry { row: 2, value: 33 }],
  ]

  holes: List<List<Int>> = [[1, 3], [0, 1, 3], [1, 2]]
  var pool = Pool<Entry>.new()
  locations = pool.add(List.filled_by(3, row => Sequence { items: rows[row], holes: holes[row] }))
  expect pool.items.map(entry => entry.value) == [10, 30, 12, 22, 33]

  for row, location in locations {
    for column, given in rows[row] {
      found = pool.items[location.offset + column]
      expect (if found.row == row { found } else { vacant }) == given
    }
  }
}

test "a contained sequence with holes doesn't change how a batch with none is packed" {
  // The alignment of "c" has this batch packed in three ways, and one of those happens to save an
  // item. That has to stay so, although "c" is in the array and is set aside.
  words = [word("c", 2)][..] + words_of(["bb", "cab", "acb", "bc"])
  expect packed(words, "cb").0 == "cbacbcabb"
  expect packed(words + [word("c_b")], "cb").0 == "cbacbcabb"
}

test "a repeat with a looser alignment leaves the array as it would be without it" {
  expect packed([word("_b", 4), word("d_ccb"), word("_b", 2)], "ddc") == ("ddccbb", [4, 0, 4])
  expect packed([word("bc", 4), word("b_", 4), word("b_", 2)], "x") == ("x...bc", [4, 4, 4])
}

test "a looser copy takes no room of its own when the stricter one is listed later" {
  expect packed([word("bc", 4), word("b_", 2), word("b_", 4)], "x") == ("x...bc", [4, 4, 4])
}

test "a looser copy with no holes costs no room either, once its batch has any" {
  others = [word("baaa", 4), word("bbaa", 2), word("ba", 3), word("aabb", 8), word("_")]
  expect packed([word("aabb", 2)][..] + others, "abab").0 == packed(others, "abab").0
}

test "rows whose gaps pass the size limit are refused, and leave the array empty" {
  var pool = Pool<u8>.new(max_size: 1 << 17)
  rows = ["a_", "b_", "c_"].map(text => word(text, 1 << 16))
  expect add(edit pool, rows) fails TooLarge(found) and found.max_size == 1 << 17
  expect pool.items.is_empty()
}

test "the array with no holes marked wins a tie" {
  // "a_bcdef" is as short.
  expect packed([word("a_b"), word("cdef")]) == ("cdefa_b", [4, 0])
}

test "a batch packs as two calls would where that's shortest, with the words with holes last" {
  words = [word("aa", 2), word("aaa"), word("x_"), word("y_")]
  expect packed(words) == ("aaaxy_", [0, 0, 3, 4])
  expect packed(words[..2]) == ("aaa", [0, 0])
  expect packed(words[2..], "aaa") == ("aaaxy_", [3, 4])
}

test "a terminator counts as a last item of a repeat, but not in its length" {
  words = [word("ab$", 2), word("c_d"), Request { ..word("ab", 2), terminator: '$' }]
  var pool = Pool<u8>.new(copy "x".bytes, padding: '.')
  locations = pool.add(sequences_of(words))
  expect pool.items == "x.ab$c_d".bytes
  expect locations.map(location => (location.offset, location.length)) == [(2, 3), (5, 3), (2, 2)]
  expect packed(words[..2], "x").0 == "x.ab$c_d"
}

test "a repeat has the offset of the first copy whose alignment is a multiple of its own" {
  expect packed([word("a_", 3), word("a_", 2), word("a_")], "x") == ("x.aa_", [3, 2, 3])
  expect packed([word("a_", 2), word("a_", 3), word("a_")], "x") == ("x.aa_", [2, 3, 2])
}

test "a looser copy that's listed first may have an offset of its own, where that costs no room" {
  words = [word("a", 2), word("baa", 4), word("_"), word("a", 4)]
  expect packed(words) == ("baa.a", [2, 0, 2, 4])
  expect packed(words[1..]).0 == "baa.a"
}

test "with no padding item, a gap has the first item, even if that was given for a hole" {
  var pool = Pool<u8>.new(copy "xy".bytes)
  expect add(edit pool, [word("_b", 4)]) == [4]
  expect pool.items == "xy___b".bytes
}

test "a later call may find a row in a gap, unless the pool has a padding item" {
  words = [word("a__"), word("b", 4), word("c", 4)]
  var pool = Pool<u8>.new(copy "xx".bytes)
  expect add(edit pool, words) == [5, 4, 8]
  expect pool.items == "xxaaba__c".bytes
  expect add(edit pool, words[..1]) == [2]
  expect pool.items == "xxaaba__c".bytes

  expect packed(words, "xx") == ("xx..ba__c", [5, 4, 8])
  expect packed(words[..1], "xx..ba__c") == ("xx..ba__c", [5])
}

test "an aligned word with holes gives the solid ones every strategy, though they ask for none" {
  words = words_of(["ab", "ca", "ac", "aa"])
  expect packed(words + [word("x_", 2)], "a") == ("aaxacab", [5, 4, 3, 0, 2])
}
