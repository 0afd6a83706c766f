// What the proofs need to know about divisors and primes. None of it runs.

pub spec fn divides(divisor: Int, number: Int) -> Bool { divisor >= 1 and number % divisor == 0 }

pub spec fn has_no_factor_up_to(number: Int, most: Int) -> Bool {
  every factor in 2..=most { not divides(factor, number) }
}

pub spec fn is_prime(number: Int) -> Bool {
  number >= 2 and has_no_factor_up_to(number, number - 1)
}

pub spec fn quotient(number: Int, divisor: Int) -> Int {
  require divides(divisor, number)
  claim number == result * divisor
  claim if number >= 1 { 1 <= result <= number and divisor <= number }

  number / divisor
}

pub proof fn is_multiple(divisor: Int, number: Int, times: Int) {
  require divisor >= 1 and number == times * divisor
  claim divides(divisor, number) and number / divisor == times
}

pub proof fn divides_multiple(divisor: Int, number: Int, times: Int) {
  require divides(divisor, number)
  claim divides(divisor, times * number)
}

pub proof fn divides_both_or_neither(divisor: Int, a: Int, b: Int) {
  require divides(divisor, a - b)
  claim divides(divisor, a) == divides(divisor, b)
}

pub proof fn same_remainder(divisor: Int, a: Int, b: Int) {
  require divisor >= 1 and a >= 0 and b >= 0
  claim divides(divisor, a - b) == (a % divisor == b % divisor)
}

pub proof fn smallest_factor_is_prime(number: Int, factor: Int) {
  require factor >= 2 and divides(factor, number) and has_no_factor_up_to(number, factor - 1)
  claim is_prime(factor)
}

pub spec fn prime_factor(number: Int, from: Int) -> Int {
  require 2 <= from <= number and has_no_factor_up_to(number, from - 1)
  claim is_prime(result) and divides(result, number)
  decreases number - from

  if not divides(from, number) { return prime_factor(number, from + 1) }
  smallest_factor_is_prime(number, from)
  from
}

// What to multiply a number by, to get one more than a multiple of the prime.
pub spec fn inverse(prime: Int, number: Int) -> Int {
  opaque

  require is_prime(prime) and number >= 1 and not divides(prime, number)
  claim divides(prime, result * number - 1)
  decreases number

  if number == 1 { return 1 }
  rest = if number > prime { number - prime } else { prime % number }
  if number > prime { divides_both_or_neither(prime, number, rest) }
  prove if number < prime { not divides(number, prime) }
  of_rest = inverse(prime, rest)
  laps = quotient(of_rest * rest - 1, prime)
  found = if number > prime { of_rest } else { -(prime / number) * of_rest }
  is_multiple(
    prime,
    found * number - 1,
    if number > prime { laps + of_rest } else { laps - of_rest },
  )
  found
}

// Euclid's lemma.
pub proof fn prime_divides_a_factor(prime: Int, a: Int, b: Int) {
  require is_prime(prime) and a >= 1 and divides(prime, a * b) and not divides(prime, a)
  claim divides(prime, b)

  undo = inverse(prime, a)
  divides_multiple(prime, a * b, undo)
  divides_multiple(prime, undo * a - 1, b)
  divides_both_or_neither(prime, undo * (a * b), b)
}

pub proof fn division_is(divisor: Int, times: Int, remainder: Int) {
  spec number = times * divisor + remainder

  require 0 <= remainder < divisor and number >= 0

  claim number / divisor == times and number % divisor == remainder
}

pub proof fn common_factor_drops(factor: Int, divisor: Int, number: Int) {
  require factor >= 1 and divisor >= 1
  claim divides(factor * divisor, factor * number) == divides(divisor, number)
}

pub proof fn other_prime_drops(prime: Int, divisor: Int, number: Int) {
  require is_prime(prime) and divisor >= 1 and not divides(prime, divisor)
  claim divides(divisor, prime * number) == divides(divisor, number)

  if divides(divisor, number) {
    divides_multiple(divisor, number, prime)
  } else if divides(divisor, prime * number) {
    times = quotient(prime * number, divisor)
    is_multiple(prime, divisor * times, number)
    prime_divides_a_factor(prime, divisor, times)
    is_multiple(divisor, number, quotient(times, prime))
  }
}
