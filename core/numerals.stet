// What a row of digits means. This module is only for the claims.

// The number that the digits stand for, with the most significant first.
pub spec fn value(radix: Int, digits: [Int]) -> Int {
  last = digits.last() else return 0
  value(radix, digits[..digits.size - 1]) * radix + last
}

pub spec fn are_digits(radix: Int, digits: [Int]) -> Bool {
  every i in 0..digits.size { 0 <= digits[i] < radix }
}

// The row of this many digits that stands for a number.
pub spec fn numeral(radix: Int, number: Int, width: Int) -> [Int] {
  require radix >= 2

  claim result.size == max(width, 0), are_digits(radix, result)

  if width <= 0 { return [] }
  numeral(radix, number / radix, width - 1) + [max(number, 0) % radix]
}

pub proof fn numeral_has_value(radix: Int, number: Int, width: Int) {
  decreases width
  require radix >= 2, width >= 0, 0 <= number < radix.power(width)

  claim value(radix, numeral(radix, number, width)) == number

  if width > 0 { numeral_has_value(radix, number / radix, width - 1) }
}

pub proof fn value_is_bounded(radix: Int, digits: [Int]) {
  require radix >= 1, are_digits(radix, digits)

  claim 0 <= value(radix, digits) < radix.power(digits.size)

  if digits.size > 0 { value_is_bounded(radix, digits[..digits.size - 1]) }
}

pub proof fn value_of_first(radix: Int, digits: [Int]) {
  require digits.size >= 1

  claim value(radix, digits) == digits[0] * radix.power(digits.size - 1) + value(radix, digits[1..])

  if digits.size > 1 { value_of_first(radix, digits[..digits.size - 1]) }
}

pub proof fn leading_zeros_are_ignored(radix: Int, digits: [Int], zeros: Int) {
  require 0 <= zeros <= digits.size, every i in 0..zeros { digits[i] == 0 }

  claim value(radix, digits[zeros..]) == value(radix, digits)

  if zeros > 0 {
    leading_zeros_are_ignored(radix, digits, zeros - 1)
    value_of_first(radix, digits[zeros - 1..])
  }
}

pub proof fn value_of_join(radix: Int, high: [Int], low: [Int]) {
  claim value(radix, high + low) == value(radix, high) * radix.power(low.size) + value(radix, low)

  if low.size > 0 { value_of_join(radix, high, low[..low.size - 1]) }
}

// To divide a number, only the remainder of its first digits has to be kept.
pub proof fn remainder_carries_on(radix: Int, high: [Int], low: [Int], by: Int) {
  require radix >= 1, by >= 1, value(radix, high) >= 0, are_digits(radix, low)

  claim value(radix, high + low) >= 0
  claim value(radix, high + low) % by == value(radix, [value(radix, high) % by] + low) % by

  number = value(radix, high)
  value_of_join(radix, [number % by], low)
  value_is_bounded(radix, low)
}

pub proof fn prefix_grows(radix: Int, digits: [Int], short: Int, long: Int) {
  require radix >= 1

  claim if 0 <= short <= long <= digits.size and are_digits(radix, digits) {
    value(radix, digits[..long])
        == value(radix, digits[..short]) * radix.power(long - short)
          + value(radix, digits[short..long])
      and value(radix, digits[..long]) <= value(radix, digits)
  }

  if 0 <= short <= long <= digits.size and are_digits(radix, digits) {
    value_of_join(radix, digits[..short], digits[short..long])
    value_of_join(radix, digits[..long], digits[long..])
    value_is_bounded(radix, digits[long..])
  }
}

pub proof fn same_value_same_digits(radix: Int, a: [Int], b: [Int]) {
  require radix >= 1, a.size == b.size, are_digits(radix, a), are_digits(radix, b)

  claim if value(radix, a) == value(radix, b) { a == b }

  if a.size > 0 {
    same_value_same_digits(radix, a[..a.size - 1], b[..b.size - 1])
  }
}

pub proof fn value_keeps_order(radix: Int, a: [Int], b: [Int]) {
  require radix >= 1, a.size == b.size, are_digits(radix, a), are_digits(radix, b)

  claim (a < b) == (value(radix, a) < value(radix, b))

  if a.size > 0 {
    value_keeps_order(radix, a[1..], b[1..])

    // A difference in the first digit outweighs all the digits after it.
    value_of_first(radix, a)
    value_of_first(radix, b)
    value_is_bounded(radix, a[1..])
    value_is_bounded(radix, b[1..])
  }
}

pub proof fn value_is_big_endian(bytes: [u8]) {
  claim value(256, bytes) == big_endian(bytes)

  if bytes.size > 0 { value_is_big_endian(bytes[..bytes.size - 1]) }
}
