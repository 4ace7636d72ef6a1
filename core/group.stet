// Converts between one machine word and a fixed number of digits, without dividing.

import ./layout { Radix }

pub type Digit = u32

// `values` is the radix to the power `width`, and is below 2^63.
pub type Group {
  radix: u64,
  pub readonly width: Size,
  pub readonly values: u64,

  // The two halves of (2^128 - 1) / values.
  reciprocal_high: u64,
  reciprocal_low: u64,
} where width >= 1, values >= 2

// The group of one digit.
pub fn Group.first(radix: Radix) -> Group { Group.of(u64(radix), 1, u64(radix)) }

// The group with one more digit, or none if its values would reach 2^63.
pub fn Group.wider(self) -> Group? {
  values = try @values.checked_mul(@radix)
  if values < 1 << 63 { Group.of(@radix, @width + 1, values) } else { none }
}

fn Group.of(radix: u64, width: Size, values: u64) -> Group {
  ones = u64.max_value()
  (reciprocal_low, _) = (ones % values).div_wide(ones, values)
  Group { radix, width, values, reciprocal_high: ones / values, reciprocal_low }
}

// Takes number / values as a 64-bit fraction, and multiplies it by the radix to push out each digit
// in turn. The product with the reciprocal is low by less than 2, so adding 2 puts the fraction
// just above the true one. The next number's fraction is more than 2 higher, since values < 2^63.
pub inline fn Group.write(self, number: u64, edit digits: [Digit]) {
  require number < @values, digits.size == @width

  var fraction = number *% @reciprocal_high +% number.mul_high(@reciprocal_low) +% 2
  for edit digit in digits {
    digit = Digit.wrap(fraction.mul_high(@radix))
    fraction = fraction *% @radix
  }
}

// Each digit has to be below the radix, and then nothing wraps.
pub inline fn Group.read(self, digits: [Digit]) -> u64 {
  require digits.size == @width

  var number: u64 = 0
  for digit in digits { number = number *% @radix +% u64(digit) }
  number
}
