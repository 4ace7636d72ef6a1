// Finds the prime that a check divides by.

pub fn largest_prime_below(limit: Int) -> Int {
  require 3 <= limit <= 1 << 48

  claim is_largest_prime_below(result, limit)

  var candidate = limit - 1
  while has_factor(candidate) {
    decreases candidate

    candidate -= 1
  }

  candidate
}

// Trial division can be proved right, and is quick enough up to 2^48. Past 2 and 3, it tries only
// the numbers on either side of a multiple of 6.
fn has_factor(number: Int) -> Bool {
  require 2 <= number <= 1 << 48

  claim result == not is_prime(number)

  if number % 2 == 0 or number % 3 == 0 { return number > 3 }
  var factor = 5
  while factor * factor <= number {
    decreases number - factor
    invariant has_no_factor_below(number, factor)  // Even those that weren't tried are ruled out.

    if number % factor == 0 or number % (factor + 2) == 0 { return true }
    proof others_are_not_factors(number, factor)
    factor += 6
  }

  proof small_factors_decide(number, factor)
  false
}

// The rest of this file is only for the claims.

pub spec fn is_prime(number: Int) -> Bool { number >= 2 and has_no_factor_below(number, number) }

pub spec fn is_largest_prime_below(prime: Int, limit: Int) -> Bool {
  is_prime(prime) and prime < limit and every above in prime + 1..limit { not is_prime(above) }
}

spec fn has_no_factor_below(number: Int, limit: Int) -> Bool {
  every factor in 2..limit { number % factor != 0 }
}

proof fn others_are_not_factors(number: Int, factor: Int) {
  require number >= 2, factor >= 5, factor % 6 == 5, has_no_factor_below(number, factor)
  require number % factor != 0, number % (factor + 2) != 0

  claim has_no_factor_below(number, factor + 6)

  // Of six numbers in a row, the four that aren't tried are multiples of 2 or 3.
  factor_of_factor(number, factor + 1, 2)
  factor_of_factor(number, factor + 3, 2)
  factor_of_factor(number, factor + 4, 3)
  factor_of_factor(number, factor + 5, 2)
}

proof fn factor_of_factor(number: Int, factor: Int, part: Int) {
  require number >= 0, factor >= 1, part >= 1, factor % part == 0

  claim if number % factor == 0 { number % part == 0 }
}

// Factors come in pairs, and one of each pair is no larger than the square root.
proof fn small_factors_decide(number: Int, limit: Int) {
  require number >= 2, limit >= 2, limit * limit > number, has_no_factor_below(number, limit)

  claim is_prime(number)

  prove every factor in limit..number { number % factor != 0 } by {
    if number % factor == 0 {
      other = number / factor
      prove number % other == 0
    }
  }
}

// Euclid's lemma: a prime that divides neither of two numbers doesn't divide their product.
pub proof fn product_is_not_multiple(prime: Int, number: Int, small: Int) {
  decreases small
  require is_prime(prime), number % prime != 0, 1 <= small < prime

  claim number * small % prime != 0

  // If it did, it would also divide the product with what's left of the prime, which is smaller.
  if small > 1 {
    left = prime % small
    product_is_not_multiple(prime, number, left)
    if number * small % prime == 0 {
      times = number * small / prime
      prove number * left == (number - prime / small * times) * prime
      multiple_has_no_remainder(number - prime / small * times, prime)
    }
  }
}

proof fn multiple_has_no_remainder(times: Int, by: Int) {
  require by >= 1

  claim times * by % by == 0
}

// There's a prime between any radix and its square. Five primes cover them all.
pub proof fn prime_is_above_radix(prime: Int, limit: Int, radix: Int) {
  require 2 <= radix <= 0x11_0000, radix * radix <= limit, is_largest_prime_below(prime, limit)

  claim prime > radix

  // Each of these is prime, and is below the square of the one before.
  small_factors_decide(3, 2)
  small_factors_decide(7, 3)
  small_factors_decide(37, 7)
  small_factors_decide(1061, 33)
  small_factors_decide(1_114_117, 1056)
}
