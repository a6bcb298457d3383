// The offsets at which a run of items may start, so that every sequence in it is aligned. A run
// that has a 4-aligned sequence one item in may start at 3, 7, 11 and so on.

part lemmas/phase

import ./limits { largest_size }
import ./multiples { divides }

pub type Modulus = Size where it >= 1

// Allows the offsets that leave this remainder. Every number divides 0, so that's the strictest
// modulus. It fixes a run in place, and its remainder is the one offset that it allows.
pub data Phase { modulus: Size, remainder: Size } where modulus == 0 or remainder < modulus

pub spec fn Phase.allows(self, offset: Int) -> Bool {
  @remainder == if @is_fixed() { offset } else { offset.floor_mod(@modulus) }
}

// Whether, from any offset that this phase allows, the other allows the one `distance` further on.
pub spec fn Phase.implies(self, other: Phase, distance: Int) -> Bool {
  opaque

  claim if result { @is_fixed() or divides(other.modulus, @modulus) }
  claim if other.modulus == 1 or (self == other and distance == 0) { result }

  if other.is_fixed() {
    return @is_fixed() and @remainder + distance == other.remainder
  }

  divides(other.modulus, @modulus)
    and divides(other.modulus, @remainder + distance - other.remainder)
}

pub fn Phase.multiples_of(modulus: Size) -> Phase { Phase { modulus, remainder: 0 } }

pub fn Phase.fixed_at(offset: Size) -> Phase { Phase { modulus: 0, remainder: offset } }

pub fn Phase.is_fixed(self) -> Bool { @modulus == 0 }

// Returns the phase of the point that's `distance` items further on, or back if that's negative.
pub fn Phase.shifted(self, distance: Int) -> Phase {
  require -largest_size <= distance <= largest_size
  require not @is_fixed() or 0 <= @remainder + distance <= largest_size
  claim never panics
  claim result.modulus == @modulus
    and @implies(result, distance)
    and result.implies(self, -distance)

  if @is_fixed() { return Phase.fixed_at(@remainder + distance) }
  Phase { modulus: @modulus, remainder: (@remainder + distance).floor_mod(@modulus) }
}

// Returns the phase that this one lies within, given a modulus that divides its own.
pub fn Phase.loosened(self, modulus: Modulus) -> Phase {
  Phase { modulus, remainder: @remainder % modulus }
}

// Returns the stricter of two phases, if the other allows all that it does. Moduli such as 7 and 9
// are never combined, since that could take 62 items of padding where 14 would do for them apart.
pub fn Phase.combined(self, other: Phase) -> Phase? {
  require not other.is_fixed()
  claim never panics
  claim if @implies(other, 0) {
    result == self
  } else if other.implies(self, 0) {
    result == other
  } else {
    result is none
  }

  (strict, loose) = if @is_fixed() or @modulus >= other.modulus {
    (self, other)
  } else {
    (other, self)
  }

  is_implied =
    strict.modulus % loose.modulus == 0 and strict.remainder % loose.modulus == loose.remainder

  if is_implied { strict } else { none }
}

// As `combined`, for a run of items that has another one `distance` items in.
pub fn Phase.combined_at(self, other: Phase, distance: Size) -> Phase? {
  require not other.is_fixed()
  claim never panics
  claim (result is not none) == (@implies(other, distance) or other.implies(self, -distance))
  claim if @implies(other, distance) { result == self }
  claim if result is some(both) {
    both.implies(self, 0)
      and both.implies(other, distance)
      and (both == self or 0 < @modulus < both.modulus == other.modulus)
  }

  moved = other.shifted(-distance)
  proof {
    implies_through(self, moved, 0, other, distance)
    implies_through(moved, other, distance, self, -distance)
  }

  @combined(moved)
}

// Returns the first offset that's allowed, from `offset` on.
pub fn Phase.first_from(self, offset: Size) -> Int {
  require not @is_fixed()
  claim never panics
  claim offset <= result < offset + @modulus
  claim @allows(result)

  offset + (@remainder - offset).floor_mod(@modulus)
}
