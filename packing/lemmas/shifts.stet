// Why `first / first.gcd(second) * second` is the least common multiple.

part of shifts

proof fn least_common_multiple(first: Modulus, second: Modulus, number: Int) {
  spec greatest = first.gcd(second)
  spec least = first / greatest * second
  claim divides(least, number) == (divides(first, number) and divides(second, number))

  gcd_is_euclid(first, second)

  // `first * second` divides both `first * number` and `second * number`. So it divides
  // `greatest * number`, and `greatest` cancels out.
  if divides(first, number) and divides(second, number) {
    euclid_keeps_multiples(first * second, first, second, number)
    divides_scaled(least, number, greatest)
  }
}

// The greatest common divisor, in a form that an induction can follow.
spec fn euclid(first: Int, second: Int) -> Int {
  require first > 0, second >= 0
  decreases second
  claim result > 0

  if second == 0 { first } else { euclid(second, first % second) }
}

proof fn euclid_has_common_divisors(first: Int, second: Int, divisor: Int) {
  require first > 0, second >= 0
  decreases second
  claim divides(divisor, euclid(first, second))
    == (divides(divisor, first) and divides(divisor, second))

  if second > 0 {
    euclid_has_common_divisors(second, first % second, divisor)
    if divides(divisor, second) {
      divides_product(second, first / second)
      divides_through(divisor, second, first / second * second)
      divides_sum(divisor, first / second * second, first % second)
    }
  }
}

proof fn gcd_is_euclid(first: Modulus, second: Modulus) {
  claim first.gcd(second) == euclid(first, second)

  euclid_has_common_divisors(first, second, first.gcd(second))
}

proof fn euclid_keeps_multiples(divisor: Int, first: Int, second: Int, factor: Int) {
  require first > 0, second >= 0
  require divides(divisor, first * factor), divides(divisor, second * factor)
  decreases second
  claim divides(divisor, euclid(first, second) * factor)

  if second > 0 {
    euclid_keeps_multiples(divisor, second, first % second, factor)
  }
}

proof fn divides_through(divisor: Int, middle: Int, number: Int) {
  require divides(divisor, middle), divides(middle, number)
  claim divides(divisor, number)
}

proof fn divides_scaled(divisor: Int, number: Int, factor: Int) {
  require divisor > 0, factor > 0
  claim divides(divisor * factor, number * factor) == divides(divisor, number)
}
