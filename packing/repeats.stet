// Finds the copies in a batch that has holes. Copies have equal patterns, and one can stand for
// another if its alignment is a multiple of the other's.

import ./multiples { divides }
import ./pattern { Batch, Pattern }
import ./phase { Modulus }

// Returns each pattern's original, which is the first that can stand for it. That's itself, unless
// it's a repeat.
pub fn find_originals(patterns: [Pattern], alignments: [Modulus]) -> List<Size> {
  proved require alignments.size == patterns.size
  claim never panics
  claim terminates
  claim are_originals(result, patterns, alignments)

  // Each pattern's copies so far, but for the repeats.
  var copies = Map<[Size], List<Size>>(), originals = List<Size>()
  for i, pattern in patterns {
    invariant originals.size == i and every k, original in originals {
      is_original(originals, patterns, alignments, original, k)
    }

    invariant every key, listed in copies {
      every at, j in listed {
        j < i
          and patterns[j] == key
          and originals[j] == j
          and every before in 0..at { listed[before] < j }
      }
    }

    invariant every k in 0..i {
      originals[k] != k or (copies.get(patterns[k]) is some(listed) and listed.has(k))
    }

    edit earlier = copies.get_or_insert(pattern, [])
    if earlier.first_where(j => alignments[j] % alignments[i] == 0) is some(j) {
      originals.push(j)
    } else {
      earlier.push(i)
      originals.push(i)
    }
  }

  originals
}

// Returns, for each pattern, the last that can stand for it. In a batch with no repeats, that's
// itself or a stricter copy.
pub fn find_strictest(batch: Batch) -> List<Size> {
  proved require batch.is_valid()
  claim never panics
  claim terminates
  claim are_strictest(result, batch)

  count = batch.patterns.size
  if batch.alignments.min() == batch.alignments.max() { return List<Size>.filled_by(count, i => i) }
  from_end = find_originals(batch.patterns.reversed(), batch.alignments.reversed())
  List<Size>.filled_by(count, i => count - 1 - from_end[count - 1 - i])
}

pub spec fn stands_for(patterns: [[Int]], alignments: [Modulus], j: Int, i: Int) -> Bool {
  alignments.size == patterns.size
    and 0 <= i < patterns.size
    and 0 <= j < patterns.size
    and patterns[j] == patterns[i]
    and divides(alignments[i], alignments[j])
}

pub spec fn are_originals(originals: [Int], patterns: [[Int]], alignments: [Modulus]) -> Bool {
  originals.size == patterns.size
    and every i, original in originals { is_original(originals, patterns, alignments, original, i) }
}

spec fn is_original(
  originals: [Int],
  patterns: [[Int]],
  alignments: [Modulus],
  original: Int,
  i: Int,
) -> Bool {
  original <= i
    and stands_for(patterns, alignments, original, i)
    and originals.get(original) == original
    and every j in 0..original { not stands_for(patterns, alignments, j, i) }
}

pub spec fn are_strictest(strictest: [Int], batch: Batch) -> Bool {
  strictest.size == batch.patterns.size and every i, j in strictest {
    stands_for(batch.patterns, batch.alignments, j, i) and strictest[j] == j
  }
}
