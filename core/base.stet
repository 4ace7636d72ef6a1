// Converts blocks of bytes to blocks of digits and back. Both are numbers of a fixed width, with
// the most significant part first, so leading zeros and order are kept.

import ./layout { Radix }

pub type Digit = u32

// A block is held as limbs of 64 bits, and converted a group of digits at a time.
pub type Base { radix: u64, group_digits: Size, group_values: u64 }
  where radix >= 2, group_digits >= 1, group_values >= 2

// The size of one block, on each side.
pub data Shape { bytes: Size, digits: Size } where bytes >= 1, digits >= 1

// Whether these are the sizes of the same whole number of blocks.
pub fn Shape.fits(self, bytes: Size, digits: Size) -> Bool {
  bytes % @bytes == 0 and digits == i128(bytes / @bytes) * @digits
}

pub fn Base.new(radix: Radix) -> Base {
  var group_digits: Size = 1, group_values = radix
  while group_values.checked_mul(radix) is some(more) {
    group_digits += 1
    group_values = more
  }

  Base { radix: u64(radix), group_digits, group_values: u64(group_values) }
}

// Fills `digits` from `bytes`. The shape needs enough digits for each block's number.
pub fn Base.to_digits(self, shape: Shape, bytes: [u8], edit digits: [Digit]) {
  require shape.fits(bytes.size, digits.size)

  count = bytes.size / shape.bytes
  var limbs = List.filled(shape.bytes.ceil_div(8), u64(0))
  for block in 0..count {
    load_limbs(bytes.chunk(block, shape.bytes), edit limbs)
    @limbs_to_digits(edit limbs, edit digits.chunk(block, shape.digits))
  }
}

// Fills `bytes` from `digits`, up to the first block whose number is too large for its bytes.
// Returns how many blocks came before that one, or how many there are if they all fit.
pub fn Base.to_bytes(self, shape: Shape, digits: [Digit], edit bytes: [u8]) -> Size {
  require shape.fits(bytes.size, digits.size)

  count = bytes.size / shape.bytes
  var limbs = List.filled(shape.bytes.ceil_div(8), u64(0))
  for block in 0..count {
    if not @digits_to_limbs(digits.chunk(block, shape.digits), edit limbs) { return block }
    if not store_limbs(limbs, edit bytes.chunk(block, shape.bytes)) { return block }
  }

  count
}

// Divides the limbs down to zero. Each remainder is the next group of digits from the right.
fn Base.limbs_to_digits(self, edit limbs: [u64], edit digits: [Digit]) {
  var end = digits.size
  while end > 0 {
    decreases end

    var remainder: u64 = 0
    for edit limb in limbs { (limb, remainder) = remainder.div_wide(limb, @group_values) }
    start = max(end - @group_digits, 0)
    @write_group(remainder, edit digits[start..end])
    end = start
  }
}

// Returns false if the number is too large for the limbs.
fn Base.digits_to_limbs(self, digits: [Digit], edit limbs: [u64]) -> Bool {
  var start = digits.size % @group_digits
  limbs.fill(0)
  limbs[limbs.size - 1] = @read_group(digits[..start])
  while start < digits.size {
    decreases digits.size - start

    var carry = @read_group(digits[start..start + @group_digits])
    for i in reverse 0..limbs.size {
      low = (limbs[i] *% @group_values) +% carry
      carry = limbs[i].mul_high(@group_values) + u64(low < carry)
      limbs[i] = low
    }

    if carry != 0 { return false }
    start += @group_digits
  }

  true
}

fn Base.write_group(self, number: u64, edit digits: [Digit]) {
  var left = number
  for i in reverse 0..digits.size {
    digits[i] = Digit(left % @radix)
    left /= @radix
  }
}

fn Base.read_group(self, digits: [Digit]) -> u64 {
  var number: u64 = 0
  for digit in digits { number = number * @radix + digit }
  number
}

// The first limb takes the 1 to 8 bytes that are left over when the others have 8 each.
fn load_limbs(bytes: [u8], edit limbs: [u64]) {
  head = bytes.size - 8 * (limbs.size - 1)
  limbs[0] = read_word(bytes[..head])
  for i in 1..limbs.size { limbs[i] = bytes.load_be64(head + 8 * (i - 1)) }
}

// Returns false if the first limb is too large for its bytes.
fn store_limbs(limbs: [u64], edit bytes: [u8]) -> Bool {
  head = bytes.size - 8 * (limbs.size - 1)
  for i in 1..limbs.size { bytes.store_be64(head + 8 * (i - 1), limbs[i]) }
  write_word(limbs[0], edit bytes[..head])
}

fn read_word(bytes: [u8]) -> u64 {
  var word: u64 = 0
  for byte in bytes { word = (word << 8) | byte }
  word
}

// Returns false if the word is too large for the bytes.
fn write_word(word: u64, edit bytes: [u8]) -> Bool {
  var left = word
  for i in reverse 0..bytes.size {
    bytes[i] = u8.wrap(left)
    left >>= 8
  }

  left == 0
}
