// Why `first / first.gcd(second) * second` is the least common multiple.

part of shifts

proof fn least_common_multiple(first: Modulus, second: Modulus, number: Int) {
  spec greatest = first.gcd(second)
  spec least = first / greatest * second
  claim divides(least, number) == (divides(first, number) and divides(second, number))

  gcd_is_euclid(first, second)
  prove least * greatest == first * second
  prove least == second / greatest * first
  divides_product(first, second / greatest)
  divides_product(second, first / greatest)
  if divides(least, number) {
    divides_through(first, least, number)
    divides_through(second, least, number)
  }

  if divides(first, number) and divides(second, number) {
    divides_scaled(second, number, first)
    divides_scaled(first, number, second)
    euclid_keeps_multiples(first * second, first, second, number)
    divides_scaled(least, number, greatest)
  }
}

// The greatest common divisor, in a form that an induction can follow.
spec fn euclid(first: Int, second: Int) -> Int {
  require first > 0, second >= 0
  decreases second
  claim result > 0

  if second == 0 { first } else { euclid(second, first % second) }
}

proof fn euclid_has_common_divisors(first: Int, second: Int, divisor: Int) {
  require first > 0, second >= 0
  decreases second
  claim divides(divisor, euclid(first, second))
    == (divides(divisor, first) and divides(divisor, second))

  if second > 0 {
    euclid_has_common_divisors(second, first % second, divisor)
    if divides(divisor, second) {
      divides_product(second, first / second)
      divides_through(divisor, second, first / second * second)
      divides_sum(divisor, first / second * second, first % second)
    }
  }
}

proof fn gcd_is_euclid(first: Modulus, second: Modulus) {
  claim first.gcd(second) == euclid(first, second)

  euclid_has_common_divisors(first, second, first.gcd(second))
  euclid_has_common_divisors(first, second, euclid(first, second))
  prove divides(euclid(first, second), first.gcd(second))
}

proof fn euclid_keeps_multiples(divisor: Int, first: Int, second: Int, factor: Int) {
  require first > 0, second >= 0
  require divides(divisor, first * factor), divides(divisor, second * factor)
  decreases second
  claim divides(divisor, euclid(first, second) * factor)

  if second > 0 {
    spec times = first / second
    divides_multiple(divisor, second * factor, times)
    prove first * factor == first % second * factor + times * (second * factor)
    divides_sum(divisor, times * (second * factor), first % second * factor)
    euclid_keeps_multiples(divisor, second, first % second, factor)
  }
}

proof fn divides_multiple(divisor: Int, number: Int, factor: Int) {
  require divides(divisor, number)
  claim divides(divisor, factor * number)

  prove number == number / divisor * divisor

  divides_product(divisor, factor * (number / divisor))
}

proof fn divides_through(divisor: Int, middle: Int, number: Int) {
  require divides(divisor, middle), divides(middle, number)
  claim divides(divisor, number)

  prove number == number / middle * middle

  divides_multiple(divisor, middle, number / middle)
}

proof fn divides_scaled(divisor: Int, number: Int, factor: Int) {
  require divisor > 0, factor > 0
  claim divides(divisor * factor, number * factor) == divides(divisor, number)

  if divides(divisor, number) {
    prove number == number / divisor * divisor
    divides_product(divisor * factor, number / divisor)
  }

  if divides(divisor * factor, number * factor) {
    spec times = number * factor / (divisor * factor)
    prove number * factor == times * (divisor * factor)
    prove number == times * divisor
    divides_product(divisor, times)
  }
}
