// Facts about multiples, so that the other proofs needn't divide. Only proofs use them.

pub spec fn divides(divisor: Int, number: Int) -> Bool {
  opaque

  claim if result {
    divisor > 0 and (number == 0 or number >= divisor or number <= -divisor)
  }

  claim if divisor > 0 and (divisor == 1 or number == 0 or number == divisor) { result }

  divisor > 0 and number % divisor == 0
}

pub proof fn divides_product(divisor: Int, factor: Int) {
  require divisor > 0
  claim divides(divisor, factor * divisor)
}

pub proof fn divides_sum(divisor: Int, multiple: Int, other: Int) {
  require divides(divisor, multiple)
  claim divides(divisor, other + multiple) == divides(divisor, other)
}
