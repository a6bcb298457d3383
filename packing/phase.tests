fn small_phases() -> List<Phase> {
  var phases = List<Phase>()
  for modulus in 1..=8 {
    for remainder in 0..modulus { phases.push(Phase { modulus, remainder }) }
  }

  phases
}

fn allowed(phase: Phase) -> List<Int> {
  List.filled_by(64, i => i).filter(offset => offset % phase.modulus == phase.remainder)
}

test "phases combine when one allows all that the other does" {
  for a in small_phases() {
    for b in small_phases() {
      both = allowed(a).filter(offset => allowed(b).has(offset))
      expected: Phase? = if both == allowed(a) { a } else if both == allowed(b) { b } else { none }
      expect a.combined(b) == expected
    }
  }
}

test "a phase shifts both ways" {
  expect Phase.multiples_of(4).shifted(-1) == Phase { modulus: 4, remainder: 3 }
  expect Phase.multiples_of(4).shifted(9) == Phase { modulus: 4, remainder: 1 }
}

test "a fixed phase combines with just those that allow its offset, and stays put" (
  offset: Size,
  alignment: Modulus,
  distance: Size,
) {
  fixed = Phase.fixed_at(offset)
  expected: Phase? = if (offset + distance) % alignment == 0 { fixed } else { none }
  expect fixed.combined_at(Phase.multiples_of(alignment), distance) == expected
  expect Phase.fixed_at(0).shifted(offset) == fixed
}
