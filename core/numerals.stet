// What a row of digits means. This module is only for the claims.

// The number that the digits stand for, with the most significant first.
pub spec fn value(radix: Int, digits: [Int]) -> Int {
  last = digits.last() else return 0
  value(radix, digits[..digits.size - 1]) * radix + last
}

pub spec fn are_digits(radix: Int, digits: [Int]) -> Bool {
  every i in 0..digits.size { 0 <= digits[i] < radix }
}

pub proof fn value_is_bounded(radix: Int, digits: [Int]) {
  require radix >= 1, are_digits(radix, digits)

  claim 0 <= value(radix, digits) < radix.power(digits.size)

  if digits.size > 0 { value_is_bounded(radix, digits[..digits.size - 1]) }
}

pub proof fn value_of_first(radix: Int, digits: [Int]) {
  require digits.size >= 1

  claim value(radix, digits) == digits[0] * radix.power(digits.size - 1) + value(radix, digits[1..])

  if digits.size > 1 { value_of_first(radix, digits[..digits.size - 1]) }
}

pub proof fn value_of_join(radix: Int, high: [Int], low: [Int]) {
  claim value(radix, high + low) == value(radix, high) * radix.power(low.size) + value(radix, low)

  if low.size > 0 { value_of_join(radix, high, low[..low.size - 1]) }
}
