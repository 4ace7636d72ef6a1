// The check symbols that end a text. With a 1 in front, all of the text's digits are one number,
// and the check makes it leave a remainder of 2 when it's divided by a prime.

part check_lemmas

import ./base { Base }
import ./group { Digit }
import ./layout { Radix }
import ./numerals {
  are_digits, numeral, numeral_has_value, remainder_carries_on, value, value_is_bounded,
  value_of_join,
}
import ./primes {
  is_largest_prime_below, is_prime, largest_prime_below, prime_is_above_radix,
  product_is_not_multiple,
}

// The most values that a check may have. The time to find its prime grows with their square root.
const most_values = 1 << 48

// This alphabet doesn't allow a check of this many symbols. It allows from 2 up to `largest`.
pub data CheckOutOfRange { symbols: Int, largest: Int }

CheckOutOfRange is Shown {
  fn text(self) -> Text {
    "the number of check symbols can't be {@symbols}: this alphabet allows from 2 to {@largest}"
  }
}

// All that a stream has to keep of its digits so far, to work out their check.
pub type Remainder = Int where 0 <= it < most_values

// Before any digits, the number is just the 1 in front.
pub const first_remainder: Remainder = 1

// A check of no symbols stands for no check. It adds nothing to a text, and does no work.
pub type Check {
  pub readonly radix: Radix,
  pub readonly width: Size,
  pub readonly values: Int,
  pub readonly prime: Int,
} where width <= 48, 2 <= prime <= most_values, 1 <= values <= most_values
  claim @values == @radix.power(@width)
  claim @width == 0 or (@width >= 2 and is_largest_prime_below(@prime, @values))

pub fn Check.new(radix: Radix, symbols: Int?) -> Check fails CheckOutOfRange {
  claim succeeds == is_allowed_check(radix, symbols)
  claim if succeeds { result.radix == radix and result.width == (symbols else 0) }
  claim if fails error {
    error.symbols == symbols and is_largest_check(radix, error.largest)
  }

  count = symbols else return Check { radix, width: 0, values: 1, prime: 2 }
  if count >= 2 and radix.checked_pow(count) is some(values) and values <= most_values {
    proof power_grows_with_exponent(radix, 2, count)
    proof power_grows_with_base(2, radix, count)
    proof power_grows_with_exponent(2, 49, count)
    return Check { radix, width: count, values, prime: largest_prime_below(values) }
  }

  proof power_grows_with_base(2, radix, count)
  fail CheckOutOfRange { symbols: count, largest: largest_check(radix) }
}

fn largest_check(radix: Radix) -> Size {
  claim result <= 48, is_largest_check(radix, result)

  var symbols: Size = 2, values = radix * radix
  while i128(values) * radix <= most_values {
    decreases most_values - values
    invariant 2 <= symbols <= 48, 1 <= values <= most_values, values == radix.power(symbols)

    proof power_grows_with_base(2, radix, symbols + 1)
    symbols += 1
    values *= radix
  }

  symbols
}

// Returns the remainder after these further digits.
pub fn Check.add(self, base: Base, remainder: Remainder, digits: [Digit]) -> Remainder {
  proved require base.radix == @radix, are_digits(@radix, digits)

  claim result == @remainder_after(remainder, digits)

  if @width == 0 or digits.is_empty() { return remainder }
  proof remainder_carries_on(@radix, [remainder], digits, @prime)
  base.remainder(remainder % @prime, digits, @prime)
}

// Returns the check for the digits that left this remainder.
pub fn Check.digits(self, remainder: Remainder) -> List<Digit> {
  claim result == @expected_digits(remainder)

  var digits = List.filled(@width, Digit(0))
  var number = (2 - Int(i128(remainder) * @values % @prime)).floor_mod(@prime)
  for at in reverse 0..digits.size {
    invariant number >= 0, numeral(@radix, number, at) + digits[at..] == @expected_digits(remainder)

    digits[at] = Digit(number % @radix)
    number /= @radix
  }

  digits
}

// The rest of this file is only for the claims.

pub spec fn is_allowed_check(radix: Int, symbols: Int?) -> Bool {
  count = symbols else return true
  count >= 2 and radix.power(count) <= 1 << 48
}

pub spec fn is_largest_check(radix: Int, symbols: Int) -> Bool {
  symbols >= 2 and radix.power(symbols) <= 1 << 48 < radix.power(symbols + 1)
}

pub spec fn Check.remainder_after(self, remainder: Int, digits: [Int]) -> Int {
  opaque

  claim if @width == 0 or digits.size == 0 { result == remainder }

  if @width == 0 or digits.size == 0 { return remainder }
  value(@radix, [remainder] + digits) % @prime
}

pub spec fn Check.expected_digits(self, remainder: Int) -> [Int] {
  opaque

  claim result.size == @width, are_digits(@radix, result)

  numeral(@radix, (@prime + 2 - remainder * @values % @prime) % @prime, @width)
}

// The digits and then the check, if the digits before these left this remainder.
pub spec fn Check.appended_to(self, remainder: Int, digits: [Int]) -> [Int] {
  digits + @expected_digits(@remainder_after(remainder, digits))
}

// All but the last items of a list, which would be the check's if the text ended there.
pub spec fn Check.before_last(self, items: [Int]) -> [Int] { items[..max(items.size - @width, 0)] }

pub spec fn Check.last_of(self, items: [Int]) -> [Int] { items[max(items.size - @width, 0)..] }

// With a 1 in front, the digits are a number that leaves a remainder of 2.
pub spec fn Check.is_met_by(self, digits: [Int]) -> Bool {
  value(@radix, [1] + digits) % @prime == 2
}

// The second row is the first with the item at this position replaced by another, or swapped with
// the next one, which is different.
pub spec fn is_slip(meant: [Int], typed: [Int], at: Int) -> Bool {
  if not (0 <= at < meant.size and typed.size == meant.size) or typed[at] == meant[at] {
    return false
  }

  typed == meant[..at] + [typed[at]] + meant[at + 1..]
    or (at + 1 < meant.size and typed == meant[..at] + [meant[at + 1], meant[at]] + meant[at + 2..])
}
