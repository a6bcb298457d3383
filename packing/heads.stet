// Finds the head that should follow a tail. Heads are queued by the phases that they suit, so a
// tail never has to look through the ones that can't be aligned after it.

import ./phase { Modulus, Phase }
import ./strategy { Strategy }
import ./trie { Node }

// A head that starts with this node's symbols, and whose chain has this phase.
pub data Listing { node: Node, phase: Phase } where not phase.is_fixed()

// The longer head goes first, and then the earlier one.
pub data Head { length: Size, piece: Size }

fn goes_before(first: Head, second: Head) -> Bool {
  (second.length, first.piece) < (first.length, second.piece)
}

// The heads of a node that have exactly this phase, or else those with stricter ones within it.
data Group { node: Node, phase: Phase, is_stricter: Bool }

pub type Heads {
  pub readonly strategy: Strategy,

  // Each piece's latest listing. Its entries in the queues for earlier ones are dropped as they
  // come to the front.
  pub readonly listings: List<Listing?>,
  queues: Map<Group, Heap<Head>>,

  // For each piece's modulus, those that divide it. Only such pairs can be combined.
  divisors: Map<Size, List<Modulus>>,
}

// Takes the modulus of each piece's phase, and lists no head yet.
pub fn Heads.new(moduli: [Size], strategy: Strategy) -> Heads {
  claim never panics
  claim terminates
  claim result.is_valid() and result.strategy == strategy and result.listings.size == moduli.size
  claim every listing in result.listings { listing is none }
  claim every modulus in moduli { result.knows(modulus) }

  listings = List<Listing?>.filled(moduli.size, none)
  Heads { strategy, listings, queues: Map(), divisors: find_divisors(moduli) }
}

// Lists a head, in place of any listing that it had.
pub fn Heads.list(edit self, head: Head, listing: Listing) {
  proved require @is_valid() and head.piece < @listings.size and @knows(listing.phase.modulus)
  claim never panics
  claim terminates
  claim @is_like(old self) and @listings == (old @listings).with_item_at(head.piece, listing)

  Listing { node, phase } = listing
  @listings[head.piece] = listing
  @queues.get_or_insert(Group { node, phase, is_stricter: false }, Heap()).push(head, goes_before)

  // Only this strategy shifts a tail's chain to suit a stricter head.
  if @strategy is not :eager { return }
  for modulus in @divisors[phase.modulus] {
    if modulus == phase.modulus { continue }
    group = Group { node, phase: phase.loosened(modulus), is_stricter: true }
    @queues.get_or_insert(group, Heap()).push(head, goes_before)
  }
}

pub fn Heads.unlist(edit self, piece: Size) {
  proved require @is_valid() and piece < @listings.size
  claim never panics
  claim @is_like(old self) and @listings == (old @listings).with_item_at(piece, none)

  @listings[piece] = none
}

// Frees the queues. No head is found again until it's next listed.
pub fn Heads.clear(edit self) {
  claim never panics
  claim @is_like(old self) and @listings == old @listings

  @queues.clear()
}

// Returns the first of a node's heads that can start at a tail's phase. It passes over the tail's
// own head, which would close their chain into a ring.
pub fn Heads.find(edit self, node: Node, phase: Phase, own_head: Size) -> Size? {
  proved require @is_valid() and @knows(phase.modulus)
  claim never panics
  claim terminates
  claim @is_like(old self) and @listings == old @listings
  claim if result is some(piece) { piece != own_head and @suits(piece, node, phase) }

  if @strategy is :cautious {
    return @first_in(Group { node, phase, is_stricter: false }, phase, own_head)?.piece
  }

  var best = @first_in(Group { node, phase, is_stricter: true }, phase, own_head)
  for modulus in copy @divisors[phase.modulus] {
    group = Group { node, phase: phase.loosened(modulus), is_stricter: false }
    head = @first_in(group, phase, own_head) else continue
    if best is some(other) and goes_before(other, head) { continue }
    best = head
  }

  best?.piece
}

// As `find`, in one group. All of a group's heads suited the phase when they were listed, so one
// that doesn't now has been taken or listed again, and is dropped.
fn Heads.first_in(edit self, group: Group, phase: Phase, own_head: Size) -> Head? {
  proved require @is_valid()
  claim never panics
  claim terminates
  claim @is_like(old self) and @listings == old @listings
  claim if result is some(head) {
    head.piece != own_head and @suits(head.piece, group.node, phase)
  }

  edit queue = @queues.get(group) else return none
  var own: Head? = none
  while queue.peek() is some(head) {
    invariant every queued in queue.items() { queued.piece < @listings.size }
    invariant if own is some(queued) { queued.piece < @listings.size }
    decreases queue.size

    if head.piece == own_head {
      own = head
    } else if can_start(@strategy, @listings[head.piece], group.node, phase) {
      break
    }

    queue.pop(goes_before)
  }

  found: Head? = queue.peek()
  if own is some(head) { queue.push(head, goes_before) }
  found
}

// Whether the strategy lets a head follow a tail that ends with this node, at this phase.
fn can_start(strategy: Strategy, listing: Listing?, node: Node, phase: Phase) -> Bool {
  own = listing else return false
  own.node == node and match strategy {
    :eager => phase.combined(own.phase) is not none
    :cautious => phase == own.phase
    :unshifted => phase.combined(own.phase) == phase
  }
}

// Returns, for each of the moduli, those among them that divide it.
fn find_divisors(moduli: [Size]) -> Map<Size, List<Modulus>> {
  claim never panics
  claim terminates
  claim every modulus in moduli { result.has(modulus) }

  var divisors = Map<Size, List<Modulus>>()
  for modulus in moduli { divisors[modulus] = [] }

  sorted = divisors.keys().sorted()
  for divisor in sorted {
    if divisor == 0 { continue }

    // Skipping to each next multiple saves trying every pair where the moduli are close together.
    var at = 0
    while at < sorted.size {
      decreases sorted.size - at

      modulus = sorted[at]
      if modulus % divisor == 0 { divisors[modulus].push(divisor) }
      multiple = modulus - modulus % divisor + divisor
      at += 1
      if sorted.get(at) is some(next) and next < multiple {
        at += sorted[at..].partition_point(other => other < multiple)
      }
    }
  }

  divisors
}

// Other modules' claims are written in terms of these definitions.

pub spec fn Heads.is_valid(self) -> Bool {
  every _, queue in @queues {
    every head in queue.items() { head.piece < @listings.size }
  }
}

pub spec fn Heads.knows(self, modulus: Size) -> Bool { @divisors.has(modulus) }

// Whether it's valid, and is for the same pieces and strategy.
pub spec fn Heads.is_like(self, before: Heads) -> Bool {
  @is_valid()
    and @strategy == before.strategy
    and @listings.size == before.listings.size
    and identical(@divisors, before.divisors)
}

pub spec fn Heads.suits(self, piece: Size, node: Node, phase: Phase) -> Bool {
  piece < @listings.size and can_start(@strategy, @listings[piece], node, phase)
}
