// How one phase follows from another, and why nothing can move what's at offset 0.

part of phase

pub proof fn implies_through(
  first: Phase,
  second: Phase,
  distance: Int,
  third: Phase,
  further: Int,
) {
  claim if first.implies(second, distance) and second.implies(third, further) {
    first.implies(third, distance + further)
  }
}

pub proof fn allows_through(first: Phase, offset: Int, second: Phase, distance: Int) {
  require first.allows(offset), first.implies(second, distance)
  claim second.allows(offset + distance)
}

// Whether an alignment can tighten neither this modulus nor any multiple of it.
spec fn is_settled(modulus: Int, alignment: Int) -> Bool {
  divides(alignment, modulus) or not divides(modulus, alignment)
}

proof fn stays_settled(modulus: Int, multiple: Int, alignment: Int) {
  require is_settled(modulus, alignment), divides(modulus, multiple)
  claim is_settled(multiple, alignment)
}

proof fn common_multiple(modulus: Modulus, alignment: Modulus, factor: Int) {
  require factor == alignment / alignment.gcd(modulus)
  claim divides(modulus, modulus * factor) and divides(alignment, modulus * factor)
  claim if divides(modulus, alignment) { modulus * factor == alignment }
}
