// Converts between one machine word and a fixed number of digits, without dividing.

import ./layout { Radix }
import ./numerals { are_digits, value, value_is_bounded }

pub type Digit = u32

pub type Group {
  pub readonly radix: u64,
  pub readonly width: Size,
  pub readonly values: u64,

  // The two halves of (2^128 - 1) / values.
  reciprocal_high: u64,
  reciprocal_low: u64,
} where width >= 1, values >= 2
  claim 2 <= @radix <= 0x11_0000, @values == Int(@radix).power(@width), @values < 1 << 63
  claim 1 <= (1 << 128) - (@reciprocal_high * (1 << 64) + @reciprocal_low) * @values <= @values

// The group of one digit.
pub fn Group.first(radix: Radix) -> Group { Group.of(u64(radix), 1, u64(radix)) }

// The group with one more digit, or none if its values would reach 2^63.
pub fn Group.wider(self) -> Group? {
  proof power_grows_with_base(2, @radix, @width)
  proof power_grows_with_exponent(2, 63, @width)
  prove @width < 63
  values = try @values.checked_mul(@radix)
  if values < 1 << 63 { Group.of(@radix, @width + 1, values) } else { none }
}

fn Group.of(radix: u64, width: Size, values: u64) -> Group {
  require width >= 1, values >= 2
  proved require 2 <= radix <= 0x11_0000, values == Int(radix).power(width), values < 1 << 63

  ones = u64.max_value()
  (reciprocal_low, _) = (ones % values).div_wide(ones, values)
  Group { radix, width, values, reciprocal_high: ones / values, reciprocal_low }
}

// Returns number / values as a 64-bit fraction that's a little too high. The product with the
// reciprocal is low by less than 2, and the next number's fraction is more than 2 higher.
inline fn Group.fraction(self, number: u64) -> u64 {
  require number < @values

  claim number * (1 << 64) <= result * @values < (number + 1) * (1 << 64)

  proof rounding_is_safe(number, @values, @reciprocal_high, @reciprocal_low)
  number *% @reciprocal_high +% number.mul_high(@reciprocal_low) +% 2
}

// Each multiplication by the radix pushes the next digit out of the fraction.
pub inline fn Group.write(self, number: u64, edit digits: [Digit]) {
  require number < @values, digits.size == @width

  claim are_digits(@radix, digits), value(@radix, digits) == number

  var fraction = @fraction(number)
  spec first = fraction
  for i in 0..digits.size {
    invariant are_digits(@radix, digits[..i])
    invariant first * Int(@radix).power(i) == value(@radix, digits[..i]) * (1 << 64) + fraction

    digits[i] = Digit.wrap(fraction.mul_high(@radix))
    fraction = fraction *% @radix
  }
}

// Each digit has to be below the radix, and then nothing wraps.
pub inline fn Group.read(self, digits: [Digit]) -> u64 {
  require digits.size == @width

  claim if are_digits(@radix, digits) { result == value(@radix, digits) }

  var number: u64 = 0
  for i, digit in digits {
    proof if are_digits(@radix, digits) { value_is_bounded(@radix, digits[..i + 1]) }
    proof power_grows_with_exponent(@radix, i + 1, @width)
    number = number *% @radix +% u64(digit)
  }

  number
}

proof fn rounding_is_safe(number: Int, values: Int, high: Int, low: Int) {
  require 0 <= number < values < 1 << 63, high >= 0, low >= 0
  require 1 <= (1 << 128) - (high * (1 << 64) + low) * values <= values

  spec fraction = number * high + number * low / (1 << 64) + 2

  claim number * (1 << 64) <= fraction * values < (number + 1) * (1 << 64), fraction < 1 << 64

  spec error = (1 << 128) - (high * (1 << 64) + low) * values
  spec dropped = number * low % (1 << 64)
  prove ((fraction - 2) * (1 << 64) + dropped) * values == number * (1 << 128) - number * error
  prove 0 <= number * error <= values * (1 << 63)
  prove 0 <= dropped * values <= values * (1 << 64)
}
