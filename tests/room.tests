// Packing must never cost room: no addition may be longer than its plain layout.
import random
import seqpool { Pool, TooLarge }
import ./helpers {
  add, largest_alignment, packed, random_letters, random_terminator, word, words_of,
}
import ./requests { Request }

// The size of the array if the sequences were put after it in their plain layout.
fn plain_size(existing_size: Int, sequences: [Request<u8>]) -> Int {
  var size = existing_size
  for sequence in sequences.sorted_by(sequence => -sequence.alignment) {
    length = sequence.items.size + Int(sequence.terminator is not none)
    if length > 0 { size = size.round_up(sequence.alignment) + length }
  }

  size
}

test "a string doesn't overlap a table where that would push the table back" {
  batch = [word("0123456789ABCDEF", 16), word("v1.0")]
  expect packed(batch) == ("0123456789ABCDEFv1.0", [0, 16])
  expect packed(batch, limit: 20) == ("0123456789ABCDEFv1.0", [0, 16])
  expect packed(batch, "----------------") == ("----------------0123456789ABCDEFv1.0", [16, 32])

  var pool = Pool<u8>.new(max_size: 19)
  expect add(edit pool, batch) fails TooLarge { max_size: 19 }
  expect pool.items.is_empty()
}

test "four tables and a menu fit a device that has room for them end to end" {
  tables = List.filled_by(4, k => List.filled_by(256, i => if i == 0 { u8(0) } else { u8(k + 1) }))
  menu = ["Start", "Stop", "Settings", "Battery low", "Calibrating", "Done", "Error", "Back"]
  batch = tables.map(items => Request { items, alignment: 256 })
    + menu.map(text => Request { ..word(text), terminator: 0 })

  expect packed(batch).0.size <= 1084
  expect packed(batch, limit: 1536) == packed(batch)
}

test "a sequence isn't moved a long way to align one that it contains" {
  expect packed([word("xabc"), word("ab", 64)]) == ("abxabc", [2, 0])
}

test "the order of equally aligned sequences doesn't add padding" {
  expect packed([word("xyzw", 4), word("abcde", 4)]) == ("xyzwabcde", [0, 4])
}

test "strings still share with one another beside tables" {
  tables = [word("0123456789ABCDEF", 16), word("v1.0"), word("0123456789abcdef", 16)]
  (array, _) = packed(tables + words_of(["E10", "restart", "start", "target"]))
  expect array.size <= 51
  expect array.contains("restartarget")
}

test "a string still overlaps a table where that saves room" {
  expect packed([word("0123", 4), word("v1.0")], "x") == ("xv1.0123", [4, 1])
}

// The plain layout bounds the array. A limit changes nothing if the packed array fits it, and
// refuses the addition if it's one item short.
fn expect_no_room_lost(sequences: [Request<u8>], existing: Str) {
  plain = plain_size(existing.size, sequences)
  unlimited = packed(sequences, existing)
  expect unlimited.0.size <= plain
  expect packed(sequences, existing, limit: plain) == unlimited

  size = unlimited.0.size
  expect packed(sequences, existing, limit: size) == unlimited
  if size > 0 {
    expect packed(sequences, existing, limit: size - 1) fails TooLarge { .. }
  }
}

fn random_text(edit rng: random.Rng, letters: Str, longest: Int) -> Text {
  random_letters(edit rng, letters, rng.below(longest + 1)).utf8_lossy()
}

// A batch that shares a lot has room to spare, so these are small, and some have little in common.
test "no addition is longer than its plain layout, or refused where that fits" (seed: u64) {
  var rng = random.new(seed)
  for _ in 0..20 {
    letters = "abcdefgh".first_bytes(1 + rng.below(8))
    alignments = [1, 1 << rng.below(4), 1 << rng.below(7), 1 + rng.below(12), 1 + rng.below(12)]
    texts = List.filled_by(rng.below(8), _ => random_text(edit rng, letters, 9))
    batch = texts.map(text => {
      terminator = random_terminator(edit rng, 4)
      Request { ..word(text, alignments[rng.below(alignments.size)]), terminator }
    })

    expect_no_room_lost(batch, "")
    expect_no_room_lost(batch, random_text(edit rng, letters, 16))
  }
}

test "no three short sequences are longer than their plain layout" {
  existing = each("", "a", "ba", "abba")
  var choices = List<Request<u8>>()
  for text in ["b", "ab", "bba"] {
    for alignment in 1..=4 { choices.push(word(text, alignment)) }
  }

  for first in choices {
    for second in choices {
      for third in choices { expect_no_room_lost([first, second, third], existing) }
    }
  }
}

test "aligned sequences still share with one another, and with the strings that they contain" {
  trap = [word("0123456789ABCDEF", 16), word("v1.0")]
  copies = [word("0123456789ABCDEF", 8), word("89AB", 4), word("345"), word("1.")]
  expect packed(trap[..] + copies) == ("0123456789ABCDEFv1.0", [0, 16, 0, 8, 3, 17])
  expect packed([word("xabc"), word("ab", 64), word("abc", 64)]) == ("abcxabc", [3, 0, 0])
  expect packed([word("01234567abcdefgh", 8), word("abcdefghijklmnop", 8), word("v1.0")])
    == ("01234567abcdefghijklmnopv1.0", [0, 8, 24])
}

test "overlapping the end of the array doesn't push a table back" {
  expect packed([word("-x"), word("abcd", 4)], "----") == ("----abcd-x", [8, 4])
}

test "a huge alignment takes no padding where it can have offset 0" {
  expect packed([word("xabc"), word("ab", largest_alignment)]) == ("abxabc", [2, 0])
}

test "one overlap that would cost room doesn't undo those between different alignments" {
  batch = [word("0123456789ABCDEF", 16), word("CDEFGHIJ", 4), word("IJK"), word("v1.0")]
  expect packed(batch) == ("0123456789ABCDEFGHIJKv1.0", [0, 12, 18, 21])
  expect packed(batch, "012") == packed(batch)
}

test "an unaligned copy of an aligned sequence adds nothing, even if it's listed first" {
  batch = [word("a", 2), word("bab", 2), word("aab")]
  expect packed(batch).0 == "aabab"
  expect packed([word("bab")][..] + batch).0 == "aabab"
}
