// Tries the rules in NOTES.md on drawn series of additions, with every option but holes.
import random
import seqpool { Alignment, Location, Pool }
import ./helpers { random_letters, random_terminator }
import ./requests { Request, sequences_of }

fn random_requests(edit rng: random.Rng, alignments: [Int]) -> List<Request<u8>> {
  List.filled_by(rng.below(12), _ => Request {
    items: random_letters(edit rng, "abc", rng.below(7)),
    alignment: alignments[rng.below(alignments.size)],
    terminator: random_terminator(edit rng, 4),
  })
}

test "every sequence stays readable and aligned through later additions" (seed: u64) {
  var rng = random.new(seed), pool = Pool<u8>.new(), placed = List<(Request<u8>, Location)>()
  for _ in 0..4 {
    requests = random_requests(edit rng, [1, 1, 2, 3, 4, 5, 6, 8, 64])
    before = copy pool.items
    locations = pool.add(sequences_of(requests))
    expect locations.size == requests.size
    for i, request in requests { placed.push((request, locations[i])) }

    expect pool.items.starts_with(before)
    for (request, location) in placed {
      expect pool.items[location.offset..].starts_with(request.stored())
      expect location.length == request.items.size
      expect location.offset % request.alignment == 0
    }
  }
}

test "no addition takes more than its sequences and the padding that each may need" (seed: u64) {
  var rng = random.new(seed), pool = Pool<u8>.new()
  sets: List<List<Int>> = [[1], [1], [4], [1, 2, 3, 7, 9, 16], [1]]
  for alignments in sets {
    requests = random_requests(edit rng, alignments)
    most = pool.items.size + requests.sum(request => request.stored().size + request.alignment - 1)
    _ = pool.add(sequences_of(requests))
    expect pool.items.size <= most
  }
}

test "what an addition leaves unused is padding, and none of it is at the end" (seed: u64) {
  var rng = random.new(seed), pool = Pool<u8>.new(padding: '.')
  for _ in 0..3 {
    requests = random_requests(edit rng, [1, 1, 2, 3, 4, 7, 16])
    var expected = copy pool.items
    for i, location in pool.add(sequences_of(requests)) {
      for at, letter in requests[i].stored() {
        expected.grow_to(location.offset + at + 1, '.')
        expected[location.offset + at] = letter
      }

      if requests[i].stored().is_empty() { expect location.offset == 0 }
    }

    expect pool.items == expected
  }
}

test "adding the same sequences again takes no room" (seed: u64) {
  var rng = random.new(seed), pool = Pool<u8>.new()
  requests = random_requests(edit rng, [1, 2, 3, 4, 7, 9])
  _ = pool.add(sequences_of(requests))
  before = copy pool.items
  _ = pool.add(sequences_of(requests))
  expect pool.items == before
}

test "what the array has or ends with is shared, whatever the alignments" (
  others: List<Alignment>,
  seed: u64,
) {
  var rng = random.new(seed)
  existing = List.filled_by(1 + rng.below(200), i => u8(i))
  var requests = others.map(alignment => Request { items: copy existing[..1], alignment })

  // Each part asks for the strictest alignment that its place has. Only the last one is new.
  for start in 1..existing.size {
    items = copy existing[start..].first_items(1 + rng.below(4))
    requests.push(Request { items, alignment: start })
  }

  start = rng.below(existing.size)
  ending = Request { items: copy existing[start..], alignment: max(start, 1) }

  requests.push(Request { ..ending, items: ending.items + [255] })
  rng.shuffle(edit requests)

  var pool = Pool<u8>.new(existing, max_size: existing.size + 1)
  _ = pool.add(sequences_of(requests))
  expect pool.items == existing + [255]
}

test "an unaligned part of a sequence takes no room, whatever the others ask for" (seed: u64) {
  var rng = random.new(seed)
  requests = random_requests(edit rng, [1, 2, 3, 4])
  parts = requests.map(request => {
    start = rng.below(request.items.size + 1)
    items = copy request.items[start..].first_items(rng.below(7))
    Request { items }
  })

  var without = Pool<u8>.new(padding: '.'), with_parts = Pool<u8>.new(padding: '.')
  _ = without.add(sequences_of(requests))
  _ = with_parts.add(sequences_of(requests + parts))
  expect with_parts.items == without.items
}

test "an unaligned part of a sequence changes nothing, wherever it's listed" (seed: u64) {
  var rng = random.new(seed)
  requests = random_requests(edit rng, [1, 2, 2, 3, 4, 8])
  existing = random_letters(edit rng, "abc", rng.below(4))
  var without = Pool<u8>.new(existing, padding: '.')
  _ = without.add(sequences_of(requests))

  for outer in requests {
    for start in 0..=outer.items.size {
      items = copy outer.items[start..].first_items(1 + rng.below(12))
      terminator = if start + items.size == outer.items.size { outer.terminator } else { none }
      part = Request { items, terminator }

      // A request that's repeated counts where it's first listed, so it stays after its original.
      original = requests.find(part) else -1
      var more = copy requests
      more.insert(max(original + 1, rng.below(requests.size + 1)), part)

      var with_part = Pool<u8>.new(existing, padding: '.')
      _ = with_part.add(sequences_of(more))
      expect with_part.items == without.items
    }
  }
}
