part of check

pub proof fn remainders_join(check: Check, remainder: Int, a: [Int], b: [Int]) {
  require remainder >= 0, are_digits(check.radix, a), are_digits(check.radix, b)

  claim check.remainder_after(remainder, a) >= 0
  claim check.remainder_after(remainder, a + b)
    == check.remainder_after(check.remainder_after(remainder, a), b)
  claim check.appended_to(remainder, a + b)
    == a + check.appended_to(check.remainder_after(remainder, a), b)

  remainder_carries_on(check.radix, [remainder] + a, b, check.prime)
}

// Holding back the last items gives the same ones, whether they come together or in two parts.
pub proof fn holding_joins(check: Check, a: [Int], b: [Int]) {
  claim check.before_last(a + b) == check.before_last(a) + check.before_last(check.last_of(a) + b)
  claim check.last_of(a + b) == check.last_of(check.last_of(a) + b)
}

// The check is the one that README.md describes: no smaller one leaves a remainder of 2.
pub proof fn check_is_the_smallest(check: Check, digits: [Int]) {
  require check.width > 0, are_digits(check.radix, digits)

  spec chosen = check.expected_digits(check.remainder_after(first_remainder, digits))

  claim check.is_met_by(digits + chosen)
  claim every other: List<Int> {
    if other.size == check.width
        and are_digits(check.radix, other)
        and check.is_met_by(digits + other) {
      value(check.radix, chosen) <= value(check.radix, other)
    }
  } by {
    check_is_added(check, digits, other)
    value_is_bounded(check.radix, other)
    gap_is_smallest(
      check.remainder_after(first_remainder, digits) * check.values,
      value(check.radix, other),
      check.prime,
    )
  }

  remainder = check.remainder_after(first_remainder, digits)
  prime_is_large(check)
  check_is_added(check, digits, chosen)
  gap_is_smallest(remainder * check.values, 0, check.prime)
  numeral_has_value(check.radix, gap(remainder * check.values, check.prime), check.width)
}

// The least that can be added to a number, to leave a remainder of 2.
spec fn gap(number: Int, prime: Int) -> Int {
  require prime >= 1

  (prime + 2 - number % prime) % prime
}

proof fn gap_is_smallest(number: Int, other: Int, prime: Int) {
  require number >= 0, other >= 0, prime >= 3

  claim 0 <= gap(number, prime) < prime, (number + gap(number, prime)) % prime == 2
  claim if (number + other) % prime == 2 { gap(number, prime) <= other }
}

proof fn check_is_added(check: Check, digits: [Int], last: [Int]) {
  require check.width > 0, last.size == check.width
  require are_digits(check.radix, digits), are_digits(check.radix, last)

  spec remainder = check.remainder_after(first_remainder, digits)

  claim remainder >= 0
  claim check.is_met_by(digits + last)
    == ((remainder * check.values + value(check.radix, last)) % check.prime == 2)

  remainder_carries_on(check.radix, [1] + digits, last, check.prime)
  value_of_join(check.radix, [remainder], last)
}

proof fn prime_is_large(check: Check) {
  require check.width > 0

  claim check.prime > check.radix

  prime_is_above_radix(check.prime, check.values, check.radix)
}

// A slip changes the number by a product of factors that are all smaller than the prime, so it
// changes the remainder.
pub proof fn slip_is_seen(check: Check, meant: [Int], typed: [Int], at: Int) {
  require check.width > 0, is_slip(meant, typed, at)
  require are_digits(check.radix, meant), are_digits(check.radix, typed)

  claim not (check.is_met_by(meant) and check.is_met_by(typed))

  radix = check.radix
  before = [1] + meant[..at]
  change = meant[at] - typed[at]
  prime_is_large(check)
  prove change % check.prime != 0
  width = if typed == meant[..at] + [typed[at]] + meant[at + 1..] { 1 } else { 2 }
  a = meant[at..at + width]
  b = typed[at..at + width]
  after = meant[at + width..]
  prove value(radix, a) - value(radix, b) == if width == 1 { change } else { change * (radix - 1) }
  product_is_not_multiple(check.prime, change, radix - 1)

  // The digits before the slip add the same to both numbers.
  value_of_join(radix, before, a)
  value_of_join(radix, before, b)
  difference_stays(radix, check.prime, before + a, before + b, after)
  prove [1] + meant == before + a + after and [1] + typed == before + b + after
  same_remainder(value(radix, [1] + meant), value(radix, [1] + typed), check.prime)
}

proof fn difference_stays(radix: Int, prime: Int, a: [Int], b: [Int], after: [Int]) {
  decreases after.size
  require is_prime(prime), 1 <= radix < prime, (value(radix, a) - value(radix, b)) % prime != 0

  claim (value(radix, a + after) - value(radix, b + after)) % prime != 0

  if after.size > 0 {
    most = after[..after.size - 1]
    difference = value(radix, a + most) - value(radix, b + most)
    difference_stays(radix, prime, a, b, most)
    product_is_not_multiple(prime, difference, radix)
  }
}

proof fn same_remainder(a: Int, b: Int, by: Int) {
  require by >= 1

  claim if a % by == b % by { (a - b) % by == 0 }
}
