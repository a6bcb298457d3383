// Compares aligned packing with a slow, plain version that tries every start.
import random
import ./helpers { pack, random_letters }
import ./requests { Request }

type Word = Request<u8>

// Every alignment below divides this.
const period = 12

// Letters that have to be in the array, and which starts below the period keep their words aligned.
data Run { letters: List<u8>, starts: List<Int> }

fn run_of(word: Word) -> Run {
  starts = List.filled_by(period, i => i).filter(start => start % word.alignment == 0)
  Run { letters: word.items, starts }
}

fn Run.alignment(self) -> Int { period / @starts.size }

// The first offset, from this one on, at which the run can start.
fn Run.start_from(self, offset: Int) -> Int {
  var start = offset
  while not @starts.has(start % period) { start += 1 }
  start
}

type Way = eager | cautious | unshifted

// Puts `right` at an offset in `left`, if their letters agree, and every start that suits one of
// them suits the other.
fn merged(left: Run, right: Run, offset: Int) -> Run? {
  shared = min(left.letters.size - offset, right.letters.size)
  if not left.letters[offset..].starts_with(right.letters[..shared]) { return none }
  starts = left.starts.filter(start => right.starts.has((start + offset) % period))
  if starts.size < min(left.starts.size, right.starts.size) { return none }
  Run { letters: left.letters + right.letters[shared..], starts }
}

// Returns the runs that are left once each has taken in all the words that it can. An unaligned
// copy of an aligned word goes wherever that does.
fn without_contained(existing: List<u8>, words: [Word], way: Way) -> List<Run> {
  needed = words.filter(word => {
    word.alignment > 1 or not words.any(other => other.alignment > 1 and other.items == word.items)
  })

  var waiting = needed.sorted_by(word => -word.items.size), runs = List<Run>()
  if way is not :eager { waiting.sort_by(word => -word.alignment) }
  var run = Run { letters: existing, starts: [0] }
  loop {
    for end in 1..=run.letters.size {
      waiting.retain(word => {
        if word.items.size > end { return true }
        run = merged(run, run_of(word), end - word.items.size) else return true
        false
      })
    }

    runs.push(run)
    if waiting.is_empty() { return runs }
    run = run_of(waiting.remove(0))
  }
}

// Returns the runs that are left once the longest overlaps have been joined.
fn chains_of(pieces: [Run], way: Way) -> List<Run> {
  heads = List.filled_by(pieces.size - 1, i => i + 1).sorted_by(i => -pieces[i].letters.size)
  tails = if way is :cautious { heads } else { [0] + heads }

  // Each chain is kept under the number of its first piece, along with the number of its last.
  var chains = Map<Int, (Run, Int)>()
  for i, piece in pieces { chains[i] = (piece, i) }

  for overlap in reverse 1..8 {
    for tail in tails {
      // Only the existing array can be overlapped in full.
      if pieces[tail].letters.size < overlap + Int(tail > 0) { continue }
      first = chains.keys().first_where(i => chains[i].1 == tail) else continue
      (left, _) = chains[first]
      for head in heads {
        if head == first or pieces[head].letters.size <= overlap { continue }
        (right, last) = chains.get(head) else continue
        both = merged(left, right, left.letters.size - overlap) else continue
        if way is not :eager and both.starts != left.starts { continue }
        if way is :cautious and left.starts != right.starts { continue }
        chains[first] = (both, last)
        chains.swap_remove(head)
        break
      }
    }
  }

  chains.keys().sorted().map(first => chains[first].0)
}

const padding: u8 = '.'

fn append(edit array: List<u8>, run: Run) {
  array.grow_to(run.start_from(array.size), padding)
  array.extend(run.letters)
}

// The strictest chain goes next, after those that need the least room, for as long as they fit.
fn laid_out(chains: [Run], way: Way) -> List<u8> {
  var array = copy chains[0].letters, waiting = List.filled_by(chains.size - 1, i => i + 1)
  loop {
    next = waiting.min_by(i => {
      gap = chains[i].letters.size.round_up(chains[i].alignment()) - chains[i].letters.size
      (-chains[i].alignment(), if way is :eager { 0 } else { gap })
    }) else return array

    start = chains[next].start_from(array.size)
    var placed: List<Int> = [next]
    for i in waiting.sorted_by(i => (chains[i].letters.size + chains[i].alignment(), -i)) {
      if i == next { continue }
      if chains[i].start_from(array.size) + chains[i].letters.size > start { break }
      append(edit array, chains[i])
      placed.push(i)
    }

    append(edit array, chains[next])
    waiting = waiting.filter(i => not placed.has(i))
  }
}

fn shortest_packing(existing: List<u8>, words: [Word]) -> List<u8> {
  ways: List<Way> = if words.any(word => word.alignment > 1) { Way.all } else { [:eager] }
  arrays = ways.map(way => laid_out(chains_of(without_contained(existing, words, way), way), way))
  arrays.min_by(array => array.size) else panic("there's always a way")
}

test "it packs as the plain version does" (seed: u64) {
  var rng = random.new(seed)
  sets: List<List<Int>> = [[2], [3], [1, 4], [1, 2, 4], [1, 3, 6, 12], [1, 2, 3], [2, 3, 4, 6, 12]]
  for alignments in sets {
    existing = random_letters(edit rng, "ab", rng.below(8))
    words = List.filled_by(rng.below(20), _ => {
      alignment = alignments[rng.below(alignments.size)]
      Request { items: random_letters(edit rng, "ab", 1 + rng.below(8)), alignment }
    })

    expect pack(words, existing, padding).items == shortest_packing(existing, words)
  }
}
