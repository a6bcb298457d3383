// Words for saying where one run of symbols is in another. Only proofs use them.

pub spec fn occurs_at(text: [Int], part: [Int], at: Int) -> Bool {
  opaque

  claim if result { 0 <= at and at + part.size <= text.size }
  claim if part.size == 0 and 0 <= at <= text.size { result }

  0 <= at and at + part.size <= text.size and every k in 0..part.size { text[at + k] == part[k] }
}

pub spec fn has_suffix(text: [Int], part: [Int]) -> Bool {
  occurs_at(text, part, text.size - part.size)
}

pub spec fn contains(text: [Int], part: [Int]) -> Bool {
  any at in 0..=text.size { occurs_at(text, part, at) }
}

pub proof fn occurs_in_itself(text: [Int]) { claim occurs_at(text, text, 0) }

pub proof fn prefix_occurs(text: [Int], size: Int) {
  require 0 <= size <= text.size
  claim occurs_at(text, text[..size], 0)
}

pub proof fn equal_if_as_long(text: [Int], part: [Int], at: Int) {
  require occurs_at(text, part, at), part.size == text.size
  claim text == part

  unfold occurs_at(text, part, at)
}

// A part of a part is a part of the whole.
pub proof fn occurs_through(text: [Int], middle: [Int], middle_at: Int, part: [Int], at: Int) {
  require occurs_at(text, middle, middle_at), occurs_at(middle, part, at)
  claim occurs_at(text, part, middle_at + at)

  unfold occurs_at(text, middle, middle_at)
  unfold occurs_at(middle, part, at)
  prove every k in 0..part.size { text[middle_at + at + k] == part[k] } by {
    prove middle[at + k] == part[k]
  }
}

// If one part of a text lies inside another, it's a part of that one too.
pub proof fn occurs_inside(text: [Int], outer: [Int], outer_at: Int, part: [Int], at: Int) {
  require occurs_at(text, outer, outer_at), occurs_at(text, part, at)
  require outer_at <= at and at + part.size <= outer_at + outer.size
  claim occurs_at(outer, part, at - outer_at)

  unfold occurs_at(text, outer, outer_at)
  unfold occurs_at(text, part, at)
  prove every k in 0..part.size { outer[at - outer_at + k] == part[k] } by {
    prove text[outer_at + (at - outer_at + k)] == outer[at - outer_at + k]
  }
}

pub proof fn suffix_grows(text: [Int], last: Int, part: [Int], part_last: Int) {
  claim has_suffix(text + [last], part + [part_last])
    == (has_suffix(text, part) and last == part_last)

  spec start = text.size - part.size
  unfold occurs_at(text, part, start)
  unfold occurs_at(text + [last], part + [part_last], start)
  if has_suffix(text + [last], part + [part_last]) {
    prove (text + [last])[start + part.size] == (part + [part_last])[part.size]
    prove every k in 0..part.size { text[start + k] == part[k] } by {
      prove (text + [last])[start + k] == (part + [part_last])[k]
    }
  }
}

pub proof fn suffix_of_suffix(text: [Int], middle: [Int], part: [Int]) {
  require has_suffix(text, middle), has_suffix(middle, part)
  claim has_suffix(text, part)

  occurs_through(text, middle, text.size - middle.size, part, middle.size - part.size)
}

pub proof fn suffix_of_prefix(text: [Int], end: Int, part: [Int]) {
  require 0 <= end <= text.size
  claim has_suffix(text[..end], part) == occurs_at(text, part, end - part.size)

  unfold occurs_at(text[..end], part, end - part.size)
  unfold occurs_at(text, part, end - part.size)
}

pub proof fn contains_through(text: [Int], middle: [Int], part: [Int]) {
  require contains(text, middle), contains(middle, part)
  claim contains(text, part)

  prove every middle_at in 0..=text.size {
    every at in 0..=middle.size {
      if occurs_at(text, middle, middle_at) and occurs_at(middle, part, at) {
        occurs_at(text, part, middle_at + at)
      }
    }
  } by {
    occurs_through(text, middle, middle_at, part, at)
  }
}

// Two texts that overlap are both in the text that joins them.
pub proof fn overlap_joins(left: [Int], right: [Int], shared: [Int]) {
  require has_suffix(left, shared), occurs_at(right, shared, 0)
  claim occurs_at(left + right[shared.size..], left, 0)
  claim occurs_at(left + right[shared.size..], right, left.size - shared.size)

  spec joined = left + right[shared.size..]
  spec start = left.size - shared.size
  unfold occurs_at(left, shared, start)
  unfold occurs_at(right, shared, 0)
  prove every k in 0..right.size { joined[start + k] == right[k] } by {
    if k < shared.size { prove left[start + k] == shared[k] }
  }
}

pub proof fn occurs_in_longer(text: [Int], more: [Int], part: [Int], at: Int) {
  require occurs_at(text, part, at)
  claim occurs_at(text + more, part, at)

  unfold occurs_at(text, part, at)
}

pub proof fn occurs_at_end(text: [Int], part: [Int]) {
  claim occurs_at(text + part, part, text.size)
}
