// Compares aligned packing with a slow, plain version that tries every start.
import random
import seqpool { Pool, Sequence }

data Word { letters: List<u8>, alignment: Int }

// Every alignment below divides this.
const period = 12

// Letters that have to be in the array, and which starts below the period keep their words aligned.
data Run { letters: List<u8>, starts: List<Int> }

fn run_of(word: Word) -> Run {
  starts = List.filled_by(period, i => i).filter(start => start % word.alignment == 0)
  Run { letters: word.letters, starts }
}

// Puts `right` at an offset in `left`, if their letters agree and some start suits both.
fn merged(left: Run, right: Run, offset: Int) -> Run? {
  shared = min(left.letters.size - offset, right.letters.size)
  if not left.letters[offset..].starts_with(right.letters[..shared]) { return none }
  starts = left.starts.filter(start => right.starts.has((start + offset) % period))
  if starts.is_empty() { return none }
  Run { letters: left.letters + right.letters[shared..], starts }
}

// Returns the runs that are left once each has taken in all the words that it can.
fn without_contained(existing: List<u8>, words: [Word]) -> List<Run> {
  var waiting = words.sorted_by(word => -word.letters.size), runs = List<Run>()
  var run = Run { letters: existing, starts: [0] }
  loop {
    for end in 1..=run.letters.size {
      waiting.retain(word => {
        if word.letters.size > end { return true }
        run = merged(run, run_of(word), end - word.letters.size) else return true
        false
      })
    }

    runs.push(run)
    if waiting.is_empty() { return runs }
    run = run_of(waiting.remove(0))
  }
}

// Returns how many letters are stored, not counting padding.
fn greedy_size(existing: List<u8>, words: [Word]) -> Int {
  pieces = without_contained(existing, words)

  // Each chain is kept under the number of its first piece, along with the number of its last.
  var chains = Map<Int, (Run, Int)>()
  for i, piece in pieces { chains[i] = (piece, i) }

  for overlap in reverse 1..8 {
    for tail, piece in pieces {
      // Only the existing array can be overlapped in full.
      if piece.letters.size < overlap + Int(tail > 0) { continue }
      first = chains.keys().first_where(i => chains[i].1 == tail) else continue
      (left, _) = chains[first]
      for head in 1..pieces.size {
        if head == first or pieces[head].letters.size <= overlap { continue }
        (right, last) = chains.get(head) else continue
        chains[first] = (merged(left, right, left.letters.size - overlap) else continue, last)
        chains.swap_remove(head)
        break
      }
    }
  }

  chains.values().sum(((run, _)) => run.letters.size)
}

fn random_letters(edit rng: random.Rng, size: Int) -> List<u8> {
  List.filled_by(size, _ => u8(rng.below(2)))
}

test "it shares as many items as the plain version does" (seed: u64) {
  var rng = random.new(seed)

  // In each set, one of any two alignments divides the other, so nothing stops them sharing.
  sets: List<List<Int>> = [[2], [3], [1, 4], [1, 2, 4], [1, 3, 6, 12]]
  for alignments in sets {
    existing = random_letters(edit rng, rng.below(8))
    words = List.filled_by(rng.below(20), _ => {
      alignment = alignments[rng.below(alignments.size)]
      Word { letters: random_letters(edit rng, 1 + rng.below(8)), alignment }
    })

    var pool = Pool<u8>.new(existing, padding: 9)
    _ = pool.add(words.map(word => Sequence { items: word.letters, alignment: word.alignment }))
    expect pool.items.count(item => item != 9) == greedy_size(existing, words)
  }
}
