// Tries the rules about holes on drawn additions, by slow definitions taken from their wording.
import random
import seqpool { Pool, Sequence, TooLarge }
import ./helpers { Packed, pack, random_letters, random_terminator }
import ./requests { Request, sequences_of }

// What a request cares about at each position.
fn wishes_of(request: Request<u8>) -> List<u8?> {
  stored = request.stored()
  List<u8?>.filled_by(stored.size, at => if request.holes.has(at) { none } else { stored[at] })
}

// Holes are given letters that other requests care about, and are listed in any order, with
// repeats.
fn random_requests(edit rng: random.Rng) -> List<Request<u8>> {
  alignments: List<Int> = if rng.below(2) == 0 { [1] } else { [1, 1, 1, 2, 3, 4, 8] }
  letter_count = 2 + rng.below(4)
  List.filled_by(rng.below(9), _ => {
    items = random_letters(edit rng, "abcde".first_bytes(letter_count), rng.below(8))
    terminator = random_terminator(edit rng, 6)
    hole_count = if terminator is none and items.size > 0 { rng.below(items.size + 2) } else { 0 }
    holes = List.filled_by(hole_count, _ => rng.below(items.size))
    Request { items, holes, alignment: alignments[rng.below(alignments.size)], terminator }
  })
}

fn random_array(edit rng: random.Rng) -> List<u8> {
  random_letters(edit rng, "abc", rng.below(2) * rng.below(12))
}

fn lies_within(outer: [u8?], inner: [u8?], alignment: Int = 1) -> Bool {
  for offset in 0..=outer.size - inner.size by alignment {
    clashes =
      List.filled_by(inner.size, at => inner[at] is not none and inner[at] != outer[offset + at])
    if not clashes.has(true) { return true }
  }

  false
}

fn is_copy_of(request: Request<u8>, other: Request<u8>) -> Bool {
  wishes_of(request) == wishes_of(other) and other.alignment % request.alignment == 0
}

// Of unaligned requests that contain one another, the first is kept. Repeats are set aside too.
fn without_contained(array: [u8], requests: [Request<u8>]) -> List<Request<u8>> {
  var rest = List<Request<u8>>()
  for i, request in requests {
    wishes = wishes_of(request)
    var is_contained = lies_within(array.map(item => some(item)), wishes, request.alignment)
    for j, other in requests {
      if j < i and is_copy_of(request, other) { is_contained = true }
      if request.alignment == 1 and j != i and lies_within(wishes_of(other), wishes) {
        is_mutual = other.alignment == 1 and lies_within(wishes, wishes_of(other))
        if j < i or not is_mutual { is_contained = true }
      }
    }

    if not is_contained { rest.push(request) }
  }

  rest
}

test "what a sequence cares about reads back, and later additions change nothing" (seed: u64) {
  var rng = random.new(seed), pool = Pool<u8>.new(random_array(edit rng))
  for _ in 0..4 {
    requests = random_requests(edit rng)
    before = copy pool.items
    locations = pool.add(sequences_of(requests))
    expect pool.items.starts_with(before)
    for i, request in requests {
      expect locations[i].length == request.items.size
      expect locations[i].offset % request.alignment == 0
      for at, wish in wishes_of(request) {
        found = pool.items[locations[i].offset + at]
        expect wish is none or wish == found
      }
    }

    expect pack(requests, pool.items, '.').items == pool.items
  }
}

test "a new place has an item that was given for it, or else padding" (seed: u64) {
  var rng = random.new(seed)
  for _ in 0..10 {
    array = random_array(edit rng)
    requests = random_requests(edit rng)
    Packed { items, offsets } = pack(requests, array, '.')
    var given = List.filled(items.size, List<u8>())
    for i, request in requests {
      for at, item in request.stored() { given[offsets[i] + at].push(item) }
    }

    for at in array.size..items.size {
      expect given[at].has(items[at])
        or (given[at].is_empty() and items[at] == '.' and at < items.size - 1)
    }
  }
}

test "contained sequences change nothing, and marking holes costs the rest no room" (seed: u64) {
  var rng = random.new(seed)
  for _ in 0..10 {
    array = random_array(edit rng)
    requests = random_requests(edit rng)
    rest = without_contained(array, requests)
    items = pack(requests, array, '.').items
    expect items.size <= pack(rest, array, '.').items.size

    // With no holes, an alignment can change how a batch is packed, even if its sequence is found.
    aligned = requests.filter(request => {
      request.alignment > 1 and request.holes.is_empty() and not rest.has(request)
    })

    // Nor are looser copies then left out, which can save room.
    alone = pack(rest + aligned, array, '.').items
    has_looser_copy = rest.any(request => rest.count(other => is_copy_of(request, other)) > 1)
    is_solid = rest.all(request => request.holes.is_empty())
    expect items == alone or (is_solid and has_looser_copy and items.size < alone.size)
    expect items.size
      <= pack(rest.map(request => Request { ..request, holes: [] }), array, '.').items.size
  }
}

test "the size limit only decides whether an addition with holes is accepted" (seed: u64) {
  var rng = random.new(seed)
  for _ in 0..10 {
    array = random_array(edit rng)
    requests = random_requests(edit rng)
    unlimited = pack(requests, array, '.')
    size = unlimited.items.size
    expect pack(requests, array, '.', limit: size + rng.below(2) * rng.below(9)) == unlimited
    if size > 0 {
      expect pack(requests, array, '.', limit: size - 1) fails TooLarge { .. }
    }
  }
}

// Returns the same request, but for what it gives at its holes and how it lists them.
fn random_copy(edit rng: random.Rng, request: Request<u8>, alignment: Int) -> Request<u8> {
  var items = copy request.items, holes = request.holes + request.holes.first_items(1)
  for at in holes { items[at] = "abcde"[rng.below(5)] }
  rng.shuffle(edit holes)
  Request { ..request, items, holes, alignment }
}

fn random_divisor(edit rng: random.Rng, number: Int) -> Int {
  divisors = List.filled_by(number, i => i + 1).filter(divisor => number % divisor == 0)
  divisors[rng.below(divisors.size)]
}

test "a repeat changes nothing in the array, and at its alignment has its location" (seed: u64) {
  var rng = random.new(seed)
  for _ in 0..20 {
    array = random_array(edit rng)
    var requests = random_requests(edit rng)
    if requests.is_empty() { continue }
    items = pack(requests, array, '.').items
    for _ in 0..3 {
      i = rng.below(requests.size)
      later = i + 1 + rng.below(requests.size - i)
      alignment = random_divisor(edit rng, requests[i].alignment)
      requests.insert(later, random_copy(edit rng, requests[i], alignment))
      found = pack(requests, array, '.')
      expect found.items == items
      expect alignment != requests[i].alignment or found.offsets[later] == found.offsets[i]
    }
  }
}

test "a looser copy costs a batch with holes no room, wherever it's listed" (seed: u64) {
  var rng = random.new(seed)
  for _ in 0..20 {
    array = random_array(edit rng)
    var requests = random_requests(edit rng)
    if requests.all(request => request.holes.is_empty()) { continue }
    size = pack(requests, array, '.').items.size
    strict = requests[rng.below(requests.size)]
    if strict.alignment == 1 { continue }
    looser = random_copy(edit rng, strict, random_divisor(edit rng, strict.alignment / 2))
    requests.insert(rng.below(requests.size + 1), looser)
    expect pack(requests, array, '.').items.size <= size
  }
}

// Sliding only looks back a few thousand places, so some of these tables have to be larger.
test "however often a row is listed, it has one location, and its tag is in no hole" (seed: u64) {
  var rng = random.new(seed)
  width = 2 + rng.below(6)
  alignments: List<Int> = List.filled_by(1 + rng.below(2), _ => 1 + rng.below(width))
  rarity = 1 << rng.below(8)
  rows = List.filled_by(1 + rng.below(if rng.below(4) == 0 { 4_000 } else { 40 }), tag => {
    // Rows that only use their first column leave room for others in their holes.
    var row = List.filled(width, -1)
    if rng.below(rarity) > 0 {
      row[0] = tag
    } else {
      for _ in 0..rng.below(3) { row[rng.below(width)] = tag }
    }

    row
  })

  holes = rows.map(row => List.filled_by(width, at => at).filter(at => row[at] == -1))
  tags = List.filled_by(2 * rows.size, i => if i < rows.size { i } else { rng.below(rows.size) })
  var pool = Pool<Int>.new()
  locations = pool.add(tags.map(tag => {
    Sequence { items: rows[tag], holes: holes[tag], alignment: alignments[tag % alignments.size] }
  }))

  for i, tag in tags {
    expect locations[i] == locations[tag]
    expect holes[tag].all(at => pool.items[locations[i].offset + at] != tag)
  }
}
