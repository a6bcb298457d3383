test "a common alignment is the first offset after 0 that both allow" {
  for first in 1..=40 {
    for second in 1..=40 {
      var offset = 1
      while offset % first != 0 or offset % second != 0 { offset += 1 }
      expect common_alignment(first, second) == offset
    }
  }
}

test "alignments that no offset but 0 has in common stay that way" {
  expect common_alignment(1 << 55, 1 << 54) == 1 << 55
  expect common_alignment(1 << 55, 3) == beyond_any_array
  expect common_alignment(largest_size - 1, largest_size - 2) == beyond_any_array
  expect common_alignment(beyond_any_array, each(1, 2, 3, largest_size)) == beyond_any_array
}
