fn check_of(radix: Radix, symbols: Int, digits: [Digit]) -> List<Digit> {
  check = Check(radix, symbols)
  check.digits(check.add(Base(radix), first_remainder, digits))
}

test "decimal checks, worked by hand" {
  expect Check(10, 2).prime == 97
  expect check_of(10, 2, []) == [9, 6]         // 196 is 2 * 97 + 2.
  expect check_of(10, 2, [0, 0, 0]) == [0, 9]  // 100009 is 1031 * 97 + 2.
  expect check_of(10, 2, [0, 0, 3]) == [0, 0]  // 100300 is 1034 * 97 + 2, so 97 would do too.
}

test "the check is the first that a search finds" {
  for (radix, symbols, prime) in [(2, 2, 3), (2, 3, 7), (3, 2, 7), (5, 3, 113), (16, 2, 251)] {
    values = radix.pow(symbols)
    for number in 0..radix.pow(3) {
      digits = [number / radix / radix, number / radix % radix, number % radix].map(d => Digit(d))
      var first = 0, found = 0
      while ((radix.pow(3) + number) * values + first) % prime != 2 { first += 1 }
      for digit in check_of(radix, symbols, digits) { found = found * radix + digit }
      expect found == first
    }
  }
}

test "no check has no digits" { expect Check(10, none).digits(first_remainder) == [] }

test "a check has at least 2 symbols, and at most 2^48 values" {
  for (radix, largest) in [
    (2, 48),
    (10, 14),
    (16, 12),
    (0x1_0000, 3),
    (0x1_0001, 2),
    (0x11_0000, 2),
  ] {
    expect Check(radix, 2).width == 2 and Check(radix, largest).width == largest
    for symbols in [1, largest + 1, Int.max_value()] {
      expect Check(radix, symbols) fails CheckOutOfRange { symbols, largest }
    }
  }
}
