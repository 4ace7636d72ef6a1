import big { Nat }
import random

// The plain version: one division for each digit. It's none if the digits can't hold the number.
fn plain_digits(number: Nat, radix: Radix, width: Size) -> List<Digit>? {
  var digits = List<Digit>(), left = number
  for _ in 0..width {
    division = try left.div_rem(Nat.from_u64(u64(radix)))
    digits.push(Digit(try division.remainder.to_u64()))
    left = division.quotient
  }

  if left.is_zero() { digits.reversed() } else { none }
}

fn narrowest_shape(radix: Radix, bytes: Size) -> Shape {
  largest = Nat.from_bytes(List.filled(bytes, u8(255)))
  var digits: Size = 1
  while plain_digits(largest, radix, digits) is none { digits += 1 }
  Shape { bytes, digits }
}

fn check_blocks(radix: Radix, shape: Shape, bytes: [u8]) {
  count = bytes.size / shape.bytes
  var expected = List<Digit>()
  for block in bytes.chunks(shape.bytes) {
    expected.append(
      plain_digits(Nat.from_bytes(block), radix, shape.digits) else panic("too narrow")
    )
  }

  var digits = List.filled(count * shape.digits, Digit(1)), back = List.filled(bytes.size, u8(1))
  Base(radix).to_digits(shape, bytes, edit digits)
  expect digits == expected
  expect Base(radix).to_bytes(shape, digits, edit back) == count
  expect back == bytes
}

const radixes = [2, 3, 10, 41, 58, 64, 85, 255, 256, 257, 2048, 55_108, 0x1_0000, 0x11_0000]

test "the smallest, the largest and other blocks match long division" {
  var rng = random.new(1)
  for radix in radixes {
    for size in [1, 2, 3, 4, 5, 6, 7, 8, 9, 15, 16, 17] {
      var bytes = List.filled(size, u8(0)) + List.filled(size, u8(255))
      for _ in 0..3 * size { bytes.push(u8(rng.below(256))) }
      check_blocks(radix, narrowest_shape(radix, size), bytes)
    }
  }
}

type BlockSize = Int where 1 <= it <= 20

test "any blocks in any radix match long division" (
  radix: Radix,
  size: BlockSize,
  bytes: List<u8>,
) {
  check_blocks(radix, narrowest_shape(radix, size), bytes[..bytes.size / size * size])
}

test "reading stops at the first number that's too large" {
  for radix in radixes {
    for size in [1, 3, 7, 8, 9, 16] {
      shape = narrowest_shape(radix, size)
      zeros = List.filled(shape.digits, Digit(0))
      just_over = plain_digits(Nat.from_u64(1).shl(8 * size), radix, shape.digits) else continue
      for bad in [just_over, List.filled(shape.digits, Digit(radix - 1))] {
        for before in [0, 1, 11] {
          var bytes = List.filled(12 * size, u8(0))
          digits = zeros.repeat(before) + bad + zeros.repeat(11 - before)
          expect Base(radix).to_bytes(shape, digits, edit bytes) == before
        }
      }
    }
  }
}

test "any remainder matches long division" (radix: Radix, seed: u64) {
  var rng = random.new(seed)
  by = each(1, 97, (1 << 48) - 59, Int.max_value())
  high = each(0, by / 2, by - 1)
  digits =
    List.filled_by(rng.below(150), _ => Digit(max(rng.below(radix), rng.below(2) * (radix - 1))))
  var number = Nat.from_u64(u64(high))
  for digit in digits {
    number = number.mul(Nat.from_u64(u64(radix))).add(Nat.from_u64(digit))
  }

  division = try number.div_rem(Nat.from_u64(u64(by)))
  expect division.remainder.to_u64() == u64(Base(radix).remainder(high, digits, by))
}
