// The offsets at which a run of items may start, so that every sequence in it is aligned. A run
// that has a 4-aligned sequence one item in may start at 3, 7, 11 and so on.

pub type Modulus = Size where it >= 1

// Allows the offsets that leave this remainder.
pub data Phase { modulus: Modulus, remainder: Size } where remainder < modulus

pub spec fn Phase.allows(self, offset: Int) -> Bool { offset.floor_mod(@modulus) == @remainder }

pub fn Phase.multiples_of(modulus: Modulus) -> Phase { Phase { modulus, remainder: 0 } }

// Returns the phase of the point that's `distance` items further on, or back if that's negative.
pub fn Phase.shifted(self, distance: Int) -> Phase {
  Phase { modulus: @modulus, remainder: (@remainder + distance).floor_mod(@modulus) }
}

// Returns the stricter of two phases, if the other allows all that it does. Moduli such as 7 and 9
// are never combined, since that could take 62 items of padding where 14 would do for them apart.
pub fn Phase.combined(self, other: Phase) -> Phase? {
  (strict, loose) = if @modulus >= other.modulus { (self, other) } else { (other, self) }
  is_implied =
    strict.modulus % loose.modulus == 0 and strict.remainder % loose.modulus == loose.remainder

  if is_implied { strict } else { none }
}

// Returns the first offset that's allowed, from `offset` on.
pub fn Phase.first_from(self, offset: Size) -> Int {
  claim offset <= result < offset + @modulus
  claim @allows(result)

  offset + (@remainder - offset).floor_mod(@modulus)
}

// Returns a phase for something that stays at offset 0. Its modulus is a common multiple of the
// alignments, so it combines with just the phases that allow 0. One that would take the modulus out
// of range is left out. It's no multiple of the result, so it combines with nothing stricter.
pub fn Phase.at_zero(alignments: [Modulus]) -> Phase {
  var modulus: Modulus = 1
  for alignment in alignments {
    multiple = modulus.checked_mul(alignment / alignment.gcd(modulus)) else continue
    modulus = Modulus.of(multiple) else continue
  }

  Phase.multiples_of(modulus)
}
