// How one phase follows from another, and why nothing can move what's at offset 0.

part of phase

pub proof fn implies_through(
  first: Phase,
  second: Phase,
  distance: Int,
  third: Phase,
  further: Int,
) {
  claim if first.implies(second, distance) and second.implies(third, further) {
    first.implies(third, distance + further)
  }

  if first.implies(second, distance) and second.implies(third, further) {
    spec slack = first.remainder + distance - second.remainder
    unfold first.implies(second, distance)
    unfold second.implies(third, further)
    unfold first.implies(third, distance + further)
    divides_through(third.modulus, second.modulus, first.modulus)
    divides_through(third.modulus, second.modulus, slack)
    divides_sum(third.modulus, slack, second.remainder + further - third.remainder)
  }
}

pub proof fn allows_through(first: Phase, offset: Int, second: Phase, distance: Int) {
  require first.allows(offset), first.implies(second, distance)
  claim second.allows(offset + distance)

  unfold first.implies(second, distance)
  remainder_is_unique(first.modulus, offset, first.remainder)
  remainder_is_unique(second.modulus, offset + distance, second.remainder)
  divides_through(second.modulus, first.modulus, offset - first.remainder)
  divides_sum(
    second.modulus,
    offset - first.remainder,
    first.remainder + distance - second.remainder,
  )
}

pub proof fn equal_if_as_strict(phase: Phase, other: Phase) {
  require phase.implies(other, 0), phase.modulus <= other.modulus
  claim phase == other

  unfold phase.implies(other, 0)
}

// Whether an alignment can tighten neither this modulus nor any multiple of it.
spec fn is_settled(modulus: Int, alignment: Int) -> Bool {
  divides(alignment, modulus) or not divides(modulus, alignment)
}

proof fn stays_settled(modulus: Int, multiple: Int, alignment: Int) {
  require is_settled(modulus, alignment), divides(modulus, multiple)
  claim is_settled(multiple, alignment)

  if divides(alignment, modulus) { divides_through(alignment, modulus, multiple) }
  if divides(multiple, alignment) { divides_through(modulus, multiple, alignment) }
}

proof fn common_multiple(modulus: Modulus, alignment: Modulus, factor: Int) {
  require factor == alignment / alignment.gcd(modulus)
  claim divides(modulus, modulus * factor) and divides(alignment, modulus * factor)
  claim if divides(modulus, alignment) { modulus * factor == alignment }

  spec common = alignment.gcd(modulus)
  divides_product(modulus, factor)
  prove modulus * factor == modulus / common * alignment
  divides_product(alignment, modulus / common)
  if divides(modulus, alignment) {
    unfold divides(modulus, alignment)
    prove common % modulus == 0
    prove common == modulus
  }
}
