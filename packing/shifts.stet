// How far an array can be shifted, and still have all of its sequences aligned.

part lemmas/shifts

import ./limits { largest_size }
import ./multiples { divides, divides_product, divides_sum }
import ./phase { Modulus }

// No array is this long, so the only multiple of it that's an offset is 0.
const beyond_any_array = largest_size

// Returns the alignment that allows just the offsets that both of these do. That's their least
// common multiple. One that's too large for an alignment allows only 0, as `beyond_any_array` does.
pub fn common_alignment(first: Modulus, second: Modulus) -> Modulus {
  claim never panics
  claim terminates
  claim every offset in 0..beyond_any_array {
    divides(result, offset) == (divides(first, offset) and divides(second, offset))
  }

  least = i128(first / first.gcd(second)) * second
  prove every offset in 0..beyond_any_array {
    divides(least, offset) == (divides(first, offset) and divides(second, offset))
  } by {
    least_common_multiple(first, second, offset)
  }

  if least < beyond_any_array { Modulus(least) } else { beyond_any_array }
}
