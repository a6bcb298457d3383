import ./tests/helpers { largest_alignment, packed, plain, text, word, words_of }

test "each sequence gets a location, in the order given" {
  var pool = Pool<u8>.new()
  locations = pool.add(plain(["one", "six"]))
  expect text(pool) == "onesix"
  expect locations == [Location { offset: 0, length: 3 }, Location { offset: 3, length: 3 }]
  expect pool.get(locations[1]) is some(found) and found == "six".bytes
}

test "an empty sequence is at offset 0, even in an empty pool" {
  var pool = Pool<u8>.new()
  expect pool.add([]).is_empty()
  expect pool.add(plain([""])) == [Location { offset: 0, length: 0 }]
  expect pool.items.is_empty()
  expect pool.add(plain(["a", ""]))[1] == Location { offset: 0, length: 0 }
}

test "a location past the end of the array has nothing" {
  pool = Pool<u8>.new([1, 2, 3])
  expect pool.get(Location { offset: 3, length: 0 }) is not none
  expect pool.get(Location { offset: 2, length: 2 }) is none
  expect pool.get(Location { offset: 4, length: 0 }) is none
}

test "a saved array can be added to" {
  var pool = Pool<u8>.new(copy "saved".bytes)
  expect pool.add(plain(["new"])) == [Location { offset: 5, length: 3 }]
  expect text(pool) == "savednew"
}

test "a sequence inside another adds nothing, whichever comes first" {
  expect packed(words_of(["the", "theme", "hem", "me"])) == ("theme", [0, 0, 1, 3])
  expect packed(words_of(["a", "aa", "aaa"])) == ("aaa", [0, 0, 0])
}

test "equal sequences share a location" {
  expect packed(words_of(["ab", "xyz", "ab", "xyz"])) == ("xyzab", [3, 0, 3, 0])
}

test "a later sequence is found anywhere in the array, even across two earlier ones" {
  expect packed(words_of(["nes", "six", "o"]), "onesix") == ("onesix", [1, 3, 0])
}

type Opcode = push(Int) | call(Text) | halt

test "items only have to be keys" {
  program: List<Opcode> = [:push(1), :call("print"), :halt]
  ending: List<Opcode> = [:call("print"), :halt]
  var pool = Pool<Opcode>.new()
  locations = pool.add([Sequence { items: ending }, Sequence { items: program }])
  expect pool.items == program
  expect locations[0] == Location { offset: 1, length: 2 }
}

// Items that are equal pack alike, whatever their type. Each is made afresh, so none shares memory.
fn expect_to_pack_as_bytes<T: Key + Copy + Owned>(item_for: fn(u8) -> T) {
  words = ["restart", "start", "target", "", "tar"]
  rows = words.map(word => word.bytes.map(letter => item_for(letter)))
  var pool = Pool<T>.new("tea".bytes.map(letter => item_for(letter)), padding: item_for('.'))
  locations = pool.add(List.filled_by(rows.size, i => {
    terminator: T? = if i == 2 { item_for('$') } else { none }
    Sequence { items: rows[i], alignment: if i == 0 { 4 } else { 1 }, terminator }
  }))

  expect pool.items == "tea.restartarget$".bytes.map(letter => item_for(letter))
  expect locations.map(location => location.offset) == [4, 6, 10, 0, 7]
}

data Glyph { name: Text, width: Int? }

test "every kind of item packs as bytes do" {
  expect_to_pack_as_bytes(letter => letter)
  expect_to_pack_as_bytes(letter => -(i128(letter) << 100))
  expect_to_pack_as_bytes(letter => "letter {letter}")
  expect_to_pack_as_bytes(letter => (letter % 2 == 0, letter / 2))
  expect_to_pack_as_bytes(letter => List.filled(letter, true))
  expect_to_pack_as_bytes(letter => Glyph { name: "glyph {letter}", width: none })
  expect_to_pack_as_bytes(letter => if letter == 't' { Opcode.halt } else { :push(letter) })
}

test "an item can be optional, and none can be a terminator" {
  row: List<u8?> = [1, 2]
  ending: u8? = none
  var pool = Pool<u8?>.new()
  _ = pool.add([Sequence<u8?> { items: row, terminator: some(ending) }])
  expect pool.items == row + [ending]
}

test "sequences are joined where one ends as another begins" {
  expect packed(words_of(["cdef", "abcd", "fg"])) == ("abcdefg", [2, 0, 5])
}

test "the longest overlap wins" {
  expect packed(words_of(["xabc", "cyyy", "abcz"])) == ("xabczcyyy", [0, 5, 1])
}

test "sequences that overlap in a ring are left open at the shortest overlap" {
  expect packed(words_of(["cdea", "abcd"])) == ("abcdea", [2, 0])
  expect packed(words_of(["abab"])) == ("abab", [0])
}

test "a later sequence overlaps the end of the array, but never its start" {
  expect packed(words_of(["sixty", "alone"]), "onesix") == ("onesixtyalone", [3, 8])
  expect packed(words_of(["abc"]), "ab") == ("abc", [0])
}

test "aligned sequences are padded apart, with nothing after the last" {
  expect packed([word("ab", 4), word("cd", 4)]) == ("ab..cd", [0, 4])
  expect packed([word("ab", 3), word("", 3), word("cd", 3)], "x") == ("x..ab.cd", [3, 0, 6])
}

test "with no padding item, a gap has the addition's first item" {
  var pool = Pool<u8>.new([9])
  _ = pool.add([Sequence { items: [] }, Sequence { items: [1, 2], alignment: 4 }])
  expect pool.items == [9, 1, 1, 1, 1, 2]
}

test "a later sequence may be found in padding, but never overwrites it" {
  var pool = Pool<u8>.new(padding: '.')
  _ = pool.add(["ab", "cd"].map(word => Sequence { items: word.bytes, alignment: 4 }))
  expect pool.add(plain(["..", "x"])).map(location => location.offset) == [2, 6]
  expect text(pool) == "ab..cdx"
}

test "sequences are stored apart if neither alignment divides the other" {
  expect packed([word("ab", 2), word("ab", 3)], "x") == ("x..ab.ab", [6, 3])
}

test "a contained sequence is shared only where it's aligned" {
  expect packed([word("abcd", 2), word("cd", 2), word("bc", 2)]) == ("abcdbc", [0, 2, 4])
  expect packed([word("xabyab", 2), word("ab", 2)]) == ("xabyab", [0, 4])
  expect packed([word("ab", 4), word("ab", 3)], "xabab.abab") == ("xabab.abab", [8, 3])
}

test "sequences with every alignment up to 41 are all found in the array again" {
  rows: List<List<u8>> = List.filled_by(41, i => [u8(i), u8(i + 100)])
  batch = List.filled_by(rows.size, i => Sequence { items: rows[i], alignment: i + 1 })
  var pool = Pool<u8>.new()
  locations = pool.add(batch)

  var full = Pool<u8>.new(pool.items, max_size: pool.items.size)
  expect full.add(batch) == locations
}

test "one sequence's alignment doesn't keep another from sharing with the array" {
  // No number up to 2^56 is a multiple of both of these alignments.
  odd = largest_alignment - 1
  expect packed([word("ab", odd), word("cd", 2)], "abcd") == ("abcd", [0, 2])
  expect packed([word("ab", odd), word("cdef", 2)], "abcd") == ("abcdef", [0, 2])
}

test "a looser sequence moves to align one that it contains or overlaps, if that saves room" {
  expect packed([word("xabc"), word("ab", 4)]) == ("abxabc", [2, 0])
  expect packed([word("xabc"), word("ab", 4)], "#") == ("#..xabc", [3, 4])
  expect packed([word("xab"), word("abc", 2)]) == (".xabc", [1, 2])
}

test "a shorter overlap is used where the longest would break an alignment" {
  expect packed([word("xaaa", 2), word("aaay", 2)]) == ("xaaaay", [0, 2])
}

test "an overlap is used where an earlier one has made it possible" {
  // "ba" can't overlap "acc" alone, since 3 and 2 are never combined, but can once "cb" follows it.
  words = [word("cb", 6), word("ab", 3), word("ba", 3), word("acc", 2), word("bcbca", 3)]
  expect packed(words) == ("ab.baccb.bcbca", [6, 0, 3, 4, 9])
}

test "equal sequences share the stricter of their alignments" {
  expect packed([word("ab", 2), word("ab", 4), word("ab")], "x") == ("x...ab", [4, 4, 4])
}

test "looser sequences go in the gaps, as many as fit" {
  expect packed([word("x"), word("ab", 8), word("yy", 2), word("cd", 8), word("1234")])
    == ("abx.yy..cd1234", [2, 0, 4, 8, 10])

  expect packed([word("ab", 4), word("xyz")], "#") == ("#xyzab", [4, 1])
}

test "a short sequence that's strictly aligned doesn't keep longer ones out of a gap" {
  expect packed([word("a", 8), word("b", 8), word("c", 8), word("wxyz")])
    == ("awxyz...b.......c", [0, 8, 16, 1])
}

fn terminated(words: [Str]) -> List<Sequence<u8>> {
  words.map(word => Sequence<u8> { items: word.bytes, terminator: '$' })
}

test "terminated sequences share their endings, and their lengths leave out the terminator" {
  var pool = Pool<u8>.new()
  locations = pool.add(terminated(["ring", "string", "str", ""]))
  expect text(pool) == "string$str$"
  expect locations.map(location => (location.offset, location.length))
    == [(2, 4), (0, 6), (7, 3), (6, 0)]
}

test "terminated and plain sequences share an array" {
  var pool = Pool<u8>.new()
  _ = pool.add(terminated(["string"]) + plain(["str", "$5"]))
  expect text(pool) == "string$5"
}

test "a later sequence can terminate the end of the array" {
  var pool = Pool<u8>.new(copy "tea".bytes)
  expect pool.add(terminated(["ea"])) == [Location { offset: 1, length: 2 }]
  expect text(pool) == "tea$"
}

test "an empty sequence still needs its terminator" {
  var pool = Pool<u8>.new([7])
  locations = pool.add([Sequence<u8> { items: [], alignment: 2, terminator: 0 }])
  expect locations == [Location { offset: 2, length: 0 }]
  expect pool.items == [7, 0, 0]
}

test "a sequence that has its own terminator is refused, and nothing is added" {
  var pool = Pool<u8>.new(copy "old".bytes)
  expect pool.add(terminated(["ok", "a$b"])) fails EarlyTerminator { sequence: 1, position: 1 }
  expect pool.add(terminated(["ab$"])) fails EarlyTerminator { sequence: 0, position: 2 }
  expect text(pool) == "old"
  expect "{EarlyTerminator { sequence: 1, position: 4 }}"
    == "sequence 1 has its terminator at position 4"
}

test "the first early terminator is the one that's reported" {
  var pool = Pool<u8>.new()
  batch = plain(["$"]) + terminated(["ok", "ab$$c$", "$"])
  expect pool.add(batch) fails EarlyTerminator { sequence: 2, position: 2 }

  // It's reported even if the addition is also too large.
  var full = Pool<u8>.new([1], max_size: 0)
  expect full.add(batch) fails EarlyTerminator { sequence: 2, position: 2 }
}

test "the check rejects wrong items, a wrong alignment and a missing terminator" {
  pool = Pool<u8>.new(copy "ab$ab".bytes)
  first = Location { offset: 0, length: 2 }
  second = Location { offset: 3, length: 2 }
  sequence = Sequence { items: "ab".bytes }
  expect pool.holds(sequence, first) and pool.holds(sequence, second)
  expect not pool.holds(sequence, Location { offset: 1, length: 2 })
  expect not pool.holds(sequence, Location { offset: 0, length: 1 })
  expect not pool.holds(sequence, Location { offset: 4, length: 2 })
  expect not pool.holds(Sequence { ..sequence, alignment: 2 }, second)
  expect pool.holds(Sequence { ..sequence, terminator: '$' }, first)
  expect not pool.holds(Sequence { ..sequence, terminator: '!' }, first)
  expect not pool.holds(Sequence { ..sequence, terminator: '$' }, second)
}

test "an addition may fill the pool exactly, and one that needs more changes nothing" {
  var pool = Pool<u8>.new(max_size: 6)
  _ = pool.add(plain(["abc", "bcd"]))
  expect pool.add(plain(["de", "xy"])) fails TooLarge { max_size: 6 }
  expect pool.add([Sequence { items: "x".bytes, alignment: 3 }]) fails TooLarge { .. }
  expect text(pool) == "abcd"

  _ = pool.add(plain(["cdef"]))
  expect pool.add(plain(["de"])) == [Location { offset: 3, length: 2 }]
  expect "{TooLarge { max_size: 6 }}" == "the array would have more than its max_size of 6 items"
}

test "a sequence that overlaps the end of the array can't take it past the limit" {
  var pool = Pool<u8>.new(copy "old".bytes, max_size: 4)
  expect pool.add(plain(["dog"])) fails TooLarge { max_size: 4 }
  expect pool.add(plain(["do"])) == [Location { offset: 2, length: 2 }]
}

test "a saved array that's already too large takes no additions" {
  var pool = Pool<u8>.new([1, 2, 3], max_size: 2)
  expect pool.add([Sequence { items: [1] }]) fails TooLarge { max_size: 2 }
}

test "huge alignments are free at offset 0, and refused where no list could hold the gap" {
  expect packed([word("ab", largest_alignment), word("ab")]) == ("ab", [0, 0])
  expect packed([
    word("ab", largest_alignment),
    word("ab"),
    word("ab", largest_alignment - 1),
  ]) fails TooLarge { .. }
}

test "a limited pool takes any alignments or refuses them" (words: List<(Text, Alignment)>) {
  var pool = Pool<u8>.new(copy "old".bytes, max_size: 4096)
  sequences = words.map(((word, alignment)) => Sequence { items: word.bytes, alignment })
  locations = pool.add(sequences) catch TooLarge(_) {
    expect text(pool) == "old"
    expect sequences.sum(sequence => i128(sequence.items.size + sequence.alignment - 1)) > 4096 - 3
    return
  }

  expect pool.items.size <= 4096
  for i, sequence in sequences { expect pool.holds(sequence, locations[i]) }
}

test "floats read back exactly when they're packed by their bits" {
  rows: List<List<F64>> = [[1.5, 0.0], [-0.0, 2.5], [0.0, 4.0]]
  bits = rows.map(row => row.map(x => x.bits()))
  var pool = Pool<u64>.new()
  _ = pool.add(bits.map(row => Sequence { items: row }))
  expected: List<F64> = [1.5, 0.0, 4.0, -0.0, 2.5]
  expect pool.items == expected.map(x => x.bits())
}

test "a pool remembers the alignments of the additions that it accepts" {
  var pool = Pool<u8>.new(copy "abcd".bytes, max_size: 4)
  expect pool.alignment == 1
  _ = pool.add([Sequence { items: "ab".bytes, alignment: 4 }, Sequence { items: [], alignment: 6 }])
  expect pool.alignment == 12
  expect pool.add([Sequence { items: "x".bytes, alignment: 7 }]) fails TooLarge { .. }
  _ = pool.add([Sequence { items: "a_c".bytes, alignment: 5, holes: [1] }])
  expect pool.alignment == 60
}
