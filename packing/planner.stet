// Decides where each new sequence goes.

// An offset for each sequence, and the size that the array has with all of them in it.
pub data Plan { offsets: List<Size>, size: Size }

pub fn plan(existing: Size, lengths: [Int]) -> Plan {
  var offsets = List<Size>(), size = existing
  for length in lengths {
    offsets.push(if length == 0 { 0 } else { size })
    size += length
  }

  Plan { offsets, size }
}
