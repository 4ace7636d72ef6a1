part of check

pub proof fn remainders_join(check: Check, remainder: Int, a: [Int], b: [Int]) {
  require remainder >= 0, are_digits(check.radix, a), are_digits(check.radix, b)

  claim check.remainder_after(remainder, a) >= 0
  claim check.remainder_after(remainder, a + b)
    == check.remainder_after(check.remainder_after(remainder, a), b)
  claim check.appended_to(remainder, a + b)
    == a + check.appended_to(check.remainder_after(remainder, a), b)

  remainder_carries_on(check.radix, [remainder], a, check.prime)
  remainder_carries_on(check.radix, [remainder] + a, b, check.prime)
  prove [remainder] + a + b == [remainder] + (a + b)
}

// Holding back the last items gives the same ones, whether they come together or in two parts.
pub proof fn holding_joins(check: Check, a: [Int], b: [Int]) {
  claim check.before_last(a + b) == check.before_last(a) + check.before_last(check.last_of(a) + b)
  claim check.last_of(a + b) == check.last_of(check.last_of(a) + b)
}
