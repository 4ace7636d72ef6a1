test "every small limit gives the prime that a sieve does" {
  var is_composite = List.filled(5000, false), largest = 0
  for number in 2..is_composite.size {
    if not is_composite[number] {
      largest = number
      for multiple in 2 * number..is_composite.size by number { is_composite[multiple] = true }
    }

    expect largest_prime_below(number + 1) == largest
  }
}

test "the largest limits give the known primes" {
  expect largest_prime_below(1 << 32) == (1 << 32) - 5
  expect largest_prime_below(100_000_000_000_000) == 100_000_000_000_000 - 27
  expect largest_prime_below(1 << 48) == (1 << 48) - 59
}

test "the square of a large prime has a factor" { expect has_factor(16_777_213 * 16_777_213) }
