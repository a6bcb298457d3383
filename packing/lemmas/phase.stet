// How one phase follows from another.

part of phase

pub proof fn implies_through(
  first: Phase,
  second: Phase,
  distance: Int,
  third: Phase,
  further: Int,
) {
  claim if first.implies(second, distance) and second.implies(third, further) {
    first.implies(third, distance + further)
  }
}

pub proof fn allows_through(first: Phase, offset: Int, second: Phase, distance: Int) {
  require first.allows(offset), first.implies(second, distance)
  claim second.allows(offset + distance)
}
