// Converts blocks of bytes to blocks of digits and back. Both are numbers of a fixed width, with
// the most significant part first, so leading zeros and order are kept.

import ./group { Digit, Group }
import ./layout { Radix }
import ./limbs { divide, load_limbs, load_word, multiply_add, store_limbs, store_word }

// A block is held as limbs of 64 bits, and converted a group of digits at a time. `groups[i]` is
// the group of i + 1 digits, and the last is the widest that stays below 2^63.
pub type Base { groups: List<Group> } where groups.size >= 1

// The size of one block, on each side.
pub data Shape { bytes: Size, digits: Size } where bytes >= 1, digits >= 1

// Whether these are the sizes of the same whole number of blocks.
pub fn Shape.fits(self, bytes: Size, digits: Size) -> Bool {
  bytes % @bytes == 0 and digits == i128(bytes / @bytes) * @digits
}

pub fn Base.new(radix: Radix) -> Base {
  var groups: List<Group> = [Group.first(radix)]
  while groups[groups.size - 1].wider() is some(group) { groups.push(group) }
  Base { groups }
}

// Fills `digits` from `bytes`. The shape needs enough digits for each block's number.
pub fn Base.to_digits(self, shape: Shape, bytes: [u8], edit digits: [Digit]) {
  require shape.fits(bytes.size, digits.size)

  if @word_group(shape) is some(group) { return words_to_digits(group, shape, bytes, edit digits) }
  var limbs = List.filled(shape.bytes.ceil_div(8), u64(0))
  for block in 0..bytes.size / shape.bytes {
    load_limbs(bytes.chunk(block, shape.bytes), edit limbs)
    @limbs_to_digits(edit limbs, edit digits.chunk(block, shape.digits))
  }
}

// Fills `bytes` from `digits`, up to the first block whose number is too large for its bytes.
// Returns how many blocks came before that one, or how many there are if they all fit.
pub fn Base.to_bytes(self, shape: Shape, digits: [Digit], edit bytes: [u8]) -> Size {
  require shape.fits(bytes.size, digits.size)

  if @word_group(shape) is some(group) { return digits_to_words(group, shape, digits, edit bytes) }
  count = bytes.size / shape.bytes
  var limbs = List.filled(shape.bytes.ceil_div(8), u64(0))
  for block in 0..count {
    if not @digits_to_limbs(digits.chunk(block, shape.digits), edit limbs) { return block }
    if not store_limbs(limbs, edit bytes.chunk(block, shape.bytes)) { return block }
  }

  count
}

// Returns the group for a whole block, if a block is small enough to need no limbs.
fn Base.word_group(self, shape: Shape) -> Group? {
  if shape.bytes <= 8 { @groups.get(shape.digits - 1) } else { none }
}

// Calls `f` with the width as a constant if it's a common one, so that loops over it are unrolled.
inline fn unrolled<T>(width: Size, f: fn(Size) -> T) -> T {
  match width {
    2 => f(2)
    3 => f(3)
    4 => f(4)
    5 => f(5)
    8 => f(8)
    else => f(width)
  }
}

fn words_to_digits(group: Group, shape: Shape, bytes: [u8], edit digits: [Digit]) {
  require shape.bytes <= 8

  unrolled(shape.digits, width => {
    for block in 0..bytes.size / shape.bytes {
      word = load_word(bytes[block * shape.bytes..], shape.bytes)
      group.write(word, edit digits.chunk(block, width))
    }
  })
}

fn digits_to_words(group: Group, shape: Shape, digits: [Digit], edit bytes: [u8]) -> Size {
  require shape.bytes <= 8

  count = bytes.size / shape.bytes
  unrolled(shape.digits, width => {
    for block in 0..count {
      word = group.read(digits.chunk(block, width))
      if not store_word(word, edit bytes[block * shape.bytes..], shape.bytes) { return block }
    }

    count
  })
}

// Divides the limbs down, and each remainder is the next group of digits from the right.
fn Base.limbs_to_digits(self, edit limbs: [u64], edit digits: [Digit]) {
  widest = @groups[@groups.size - 1]
  var end = digits.size, top = 0
  while end > widest.width {
    decreases end

    remainder = divide(edit limbs[top..], widest.values)
    if top < limbs.size - 1 and limbs[top] == 0 { top += 1 }
    widest.write(remainder, edit digits[end - widest.width..end])
    end -= widest.width
  }

  @groups[end - 1].write(limbs[limbs.size - 1], edit digits[..end])
}

// Returns false if the number is too large for the limbs.
fn Base.digits_to_limbs(self, digits: [Digit], edit limbs: [u64]) -> Bool {
  widest = @groups[@groups.size - 1]
  var start = (digits.size - 1) % widest.width + 1
  limbs.fill(0)
  limbs[limbs.size - 1] = @groups[start - 1].read(digits[..start])
  while start < digits.size {
    decreases digits.size - start

    next = widest.read(digits[start..start + widest.width])
    if multiply_add(edit limbs, widest.values, next) != 0 { return false }
    start += widest.width
  }

  true
}
