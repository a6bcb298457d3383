// Facts about multiples, so that the other proofs needn't divide. Only proofs use them.

pub spec fn divides(divisor: Int, number: Int) -> Bool {
  opaque

  claim if result {
    divisor > 0 and (number == 0 or number >= divisor or number <= -divisor)
  }

  claim if divisor > 0 and (divisor == 1 or number == 0 or number == divisor) { result }

  divisor > 0 and number % divisor == 0
}

pub proof fn divides_product(divisor: Int, factor: Int) {
  require divisor > 0
  claim divides(divisor, factor * divisor)

  unfold divides(divisor, factor * divisor)
}

pub proof fn divides_sum(divisor: Int, multiple: Int, other: Int) {
  require divides(divisor, multiple)
  claim divides(divisor, other + multiple) == divides(divisor, other)

  unfold divides(divisor, multiple)
  unfold divides(divisor, other)
  unfold divides(divisor, other + multiple)
  divides_product(divisor, other / divisor + multiple / divisor)
  divides_product(divisor, (other + multiple) / divisor - multiple / divisor)
}

pub proof fn divides_through(divisor: Int, multiple: Int, number: Int) {
  require divides(divisor, multiple), divides(multiple, number)
  claim divides(divisor, number)

  unfold divides(divisor, multiple)
  unfold divides(multiple, number)
  prove number == number / multiple * (multiple / divisor) * divisor
  divides_product(divisor, number / multiple * (multiple / divisor))
}

pub proof fn divides_all_but_remainder(divisor: Int, number: Int) {
  require divisor > 0
  claim divides(divisor, number - number.floor_mod(divisor))
  claim divides(divisor, number.floor_mod(divisor) - number)

  divides_product(divisor, number / divisor)
  divides_product(divisor, number / divisor - 1)
  divides_sum(divisor, number - number.floor_mod(divisor), number.floor_mod(divisor) - number)
}

// A remainder is the only one that leaves a multiple.
pub proof fn remainder_is_unique(divisor: Int, number: Int, remainder: Int) {
  require 0 <= remainder < divisor
  claim divides(divisor, number - remainder) == (number.floor_mod(divisor) == remainder)

  divides_all_but_remainder(divisor, number)
  divides_sum(divisor, number - number.floor_mod(divisor), number.floor_mod(divisor) - remainder)
}
