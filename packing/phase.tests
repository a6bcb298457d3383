fn small_phases() -> List<Phase> {
  var phases = List<Phase>()
  for modulus in 1..=8 {
    for remainder in 0..modulus { phases.push(Phase { modulus, remainder }) }
  }

  phases
}

fn allowed(phase: Phase) -> List<Int> {
  List.filled_by(64, i => i).filter(offset => offset % phase.modulus == phase.remainder)
}

test "phases combine when one allows all that the other does" {
  for a in small_phases() {
    for b in small_phases() {
      both = allowed(a).filter(offset => allowed(b).has(offset))
      expected: Phase? = if both == allowed(a) { a } else if both == allowed(b) { b } else { none }
      expect a.combined(b) == expected
    }
  }
}

test "a phase shifts both ways" {
  expect Phase.multiples_of(4).shifted(-1) == Phase { modulus: 4, remainder: 3 }
  expect Phase.multiples_of(4).shifted(9) == Phase { modulus: 4, remainder: 1 }
}

test "offset 0 suits every alignment" {
  expect Phase.at_zero([]) == Phase.multiples_of(1)
  expect Phase.at_zero([4, 3, 6]) == Phase.multiples_of(12)
}

test "no alignment can move what's at offset 0" (alignments: List<Modulus>, distance: i32) {
  fixed = Phase.at_zero(alignments)
  for alignment in alignments {
    combined = fixed.combined(Phase.multiples_of(alignment).shifted(distance))
    expect combined is none or combined == fixed
  }
}
