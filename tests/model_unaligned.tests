// Compares the package with a slow, plain version of the spec's greedy packing.
import random
import ./helpers { pack }
import ./requests { Request }

type Letter = a | b | c
type Word = List<Letter>

fn contains(text: [Letter], word: [Letter]) -> Bool {
  for start in 0..=text.size {
    if text[start..].starts_with(word) { return true }
  }

  false
}

fn longest_overlap(left: [Letter], right: [Letter]) -> Int {
  for size in reverse 1..=min(left.size, right.size) {
    if left.ends_with(right[..size]) { return size }
  }

  0
}

// A string that's being joined, with the numbers of its first and last words, which settle ties.
data Run { letters: Word, first: Int, last: Int }

fn greedy(existing: Word, words: [Word]) -> Word {
  var kept: List<Word> = [existing]
  for word in words.sorted_by(word => -word.size) {
    if not kept.any(other => contains(other, word)) { kept.push(word) }
  }

  var runs = List.filled_by(kept.size, i => Run { letters: kept[i], first: i, last: i })
  loop {
    var pairs = List<(Int, Int, Int)>()
    for i, left in runs {
      for j in 1..runs.size {
        overlap = longest_overlap(left.letters, runs[j].letters)
        if i != j and overlap > 0 { pairs.push((overlap, i, j)) }
      }
    }

    (overlap, i, j) = pairs.min_by(((size, i, j)) => (-size, runs[i].last, runs[j].first))
      else return runs.flat_map(run => run.letters)

    right = runs[j]
    runs[i].letters.extend(right.letters[overlap..])
    runs[i].last = right.last
    runs.remove(j)
  }
}

// What the package makes of the same inputs.
fn actual(existing: Word, words: [Word]) -> Word {
  pack(words.map(word => Request { items: word }), existing, none).items
}

test "it packs as the plain version does" (existing: Word, words: List<Word>) {
  expect actual([], words) == greedy([], words)
  expect actual(existing, words) == greedy(existing, words)
}

test "it packs many short words as the plain version does" (seed: u64) {
  var rng = random.new(seed)
  letters = Letter.all[..2 + rng.below(2)]
  words = List.filled_by(1 + rng.below(25), _ => {
    List.filled_by(3 + rng.below(5), _ => letters[rng.below(letters.size)])
  })

  expect actual([], words) == greedy([], words)
  expect actual(words[0], words[1..]) == greedy(words[0], words[1..])
}

test "a part of a word changes nothing, wherever it's listed" (
  words: List<Word>,
  word: Word,
  cuts: (u8, u8),
  position: u8,
) {
  all = words + [word]
  part = word.last_items(cuts.0 % 8).first_items(cuts.1 % 8)

  // Of two equal words the earlier one counts, so a copy has to come after its original.
  at = if all.has(copy part) { all.size } else { Int(position) % (all.size + 1) }
  var more = copy all
  more.insert(at, copy part)
  expect actual([], more) == actual([], all)
}
