// Words for saying where one run of symbols is in another. Only proofs use them.

import ./multiples { divides }

pub spec fn occurs_at(text: [Int], part: [Int], at: Int) -> Bool {
  opaque

  claim if result { 0 <= at and at + part.size <= text.size }
  claim if part.size == 0 and 0 <= at <= text.size { result }

  0 <= at and at + part.size <= text.size and every k in 0..part.size { text[at + k] == part[k] }
}

pub spec fn has_suffix(text: [Int], part: [Int]) -> Bool {
  occurs_at(text, part, text.size - part.size)
}

pub spec fn contains(text: [Int], part: [Int]) -> Bool {
  any at in 0..=text.size { occurs_at(text, part, at) }
}

pub spec fn contains_aligned(text: [Int], part: [Int], alignment: Int) -> Bool {
  any at in 0..=text.size { occurs_at(text, part, at) and divides(alignment, at) }
}

// A part of a part is a part of the whole.
pub proof fn occurs_through(text: [Int], middle: [Int], middle_at: Int, part: [Int], at: Int) {
  require occurs_at(text, middle, middle_at), occurs_at(middle, part, at)
  claim occurs_at(text, part, middle_at + at)
}

pub proof fn suffix_of_suffix(text: [Int], middle: [Int], part: [Int]) {
  require has_suffix(text, middle), has_suffix(middle, part)
  claim has_suffix(text, part)
}

pub proof fn suffix_of_prefix(text: [Int], end: Int, part: [Int]) {
  require 0 <= end <= text.size
  claim has_suffix(text[..end], part) == occurs_at(text, part, end - part.size)
}

pub proof fn contains_through(text: [Int], middle: [Int], part: [Int]) {
  require contains(text, middle), contains(middle, part)
  claim contains(text, part)

  prove every middle_at in 0..=text.size {
    every at in 0..=middle.size {
      if occurs_at(text, middle, middle_at) and occurs_at(middle, part, at) {
        occurs_at(text, part, middle_at + at)
      }
    }
  }
}
