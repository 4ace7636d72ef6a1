// Converts blocks of bytes to blocks of digits and back. Both are numbers of a fixed width, with
// the most significant part first, so leading zeros and order are kept.

import ./group { Digit, Group }
import ./layout { Radix }
import ./limbs {
  divide, limb_values, limbs_value, load_limbs, load_word, multiply_add, store_limbs, store_word,
}
import ./numerals {
  are_digits, leading_zeros_are_ignored, prefix_grows, remainder_carries_on, value,
  value_is_bounded, value_of_join,
}

// A block is held as limbs of 64 bits, and converted a group of digits at a time. `groups[i]` is
// the group of i + 1 digits, and the last is the widest that stays below 2^63.
pub type Base { pub readonly radix: Radix, groups: List<Group> } where groups.size >= 1
  claim every i, group in @groups { group.radix == @radix and group.width == i + 1 }

// The size of one block, on each side.
pub data Shape { bytes: Size, digits: Size } where bytes >= 1, digits >= 1

// Whether these are the sizes of the same whole number of blocks.
pub fn Shape.fits(self, bytes: Size, digits: Size) -> Bool {
  bytes % @bytes == 0 and digits == i128(bytes / @bytes) * @digits
}

pub fn Base.new(radix: Radix) -> Base {
  claim result.radix == radix

  // Even in binary, a group has no more than 62 digits.
  var groups: List<Group> = [Group.first(radix)]
  for _ in 2..=62 {
    group = groups[groups.size - 1].wider() else break
    groups.push(group)
  }

  Base { radix, groups }
}

// Fills `digits` from `bytes`. The shape needs enough digits for each block's number.
pub fn Base.to_digits(self, shape: Shape, bytes: [u8], edit digits: [Digit]) {
  require shape.fits(bytes.size, digits.size)
  proved require shape.has_room(@radix, bytes)

  claim every block in 0..bytes.size / shape.bytes { shape.agrees(@radix, bytes, digits, block) }

  if @word_group(shape) is some(group) { return words_to_digits(group, shape, bytes, edit digits) }
  var limbs = List.filled(shape.bytes.ceil_div(8), u64(0))
  for block in 0..bytes.size / shape.bytes {
    invariant every done in 0..block { shape.agrees(@radix, bytes, digits, done) }

    load_limbs(bytes.chunk(block, shape.bytes), edit limbs)
    prove limbs_value(limbs) == shape.bytes_value(bytes, block)
    @limbs_to_digits(edit limbs, edit digits.chunk(block, shape.digits))
  }
}

// Fills `bytes` from `digits`, up to the first block whose number is too large for its bytes.
// Returns how many blocks came before that one, or how many there are if they all fit.
pub fn Base.to_bytes(self, shape: Shape, digits: [Digit], edit bytes: [u8]) -> Size {
  require shape.fits(bytes.size, digits.size)

  claim result <= bytes.size / shape.bytes
  claim if are_digits(@radix, digits) { shape.was_read(@radix, bytes, digits, result) }

  if @word_group(shape) is some(group) { return digits_to_words(group, shape, digits, edit bytes) }
  count = bytes.size / shape.bytes
  var limbs = List.filled(shape.bytes.ceil_div(8), u64(0))
  prove Int(256).power(shape.bytes) <= limb_values().power(limbs.size) by {
    power_of_power(256, 8, limbs.size)
    power_grows_with_exponent(256, shape.bytes, 8 * limbs.size)
  }

  for block in 0..count {
    invariant if are_digits(@radix, digits) {
      every done in 0..block { shape.agrees(@radix, bytes, digits, done) }
    }

    if not @digits_to_limbs(digits.chunk(block, shape.digits), edit limbs) { return block }
    if not store_limbs(limbs, edit bytes.chunk(block, shape.bytes)) { return block }
  }

  count
}

// Divides the number that's `high` followed by these digits, and returns the remainder.
pub fn Base.remainder(self, high: Int, digits: [Digit], by: Int) -> Int {
  require 0 <= high < by
  proved require are_digits(@radix, digits)

  claim 0 <= result < by, result == value(@radix, [high] + digits) % by

  var remainder = high, done = 0
  while done < digits.size {
    decreases digits.size - done
    invariant remainder == value(@radix, [high] + digits[..done]) % by

    group = @groups[min(digits.size - done, @groups.size) - 1]
    next = digits[done..done + group.width]
    proof remainder_carries_on(@radix, [high] + digits[..done], next, by)
    proof value_of_join(@radix, [remainder], next)
    remainder = Int((i128(remainder) * group.values + group.read(next)) % by)
    done += group.width
  }

  remainder
}

// Returns the group for a whole block, if a block is small enough to need no limbs.
fn Base.word_group(self, shape: Shape) -> Group? {
  if shape.bytes <= 8 { @groups.get(shape.digits - 1) } else { none }
}

// Calls `f` with the width as a constant if it's a common one, so that loops over it are unrolled.
inline fn unrolled<T>(width: Size, f: fn(Size) -> T) -> T {
  match width {
    2 => f(2)
    3 => f(3)
    4 => f(4)
    5 => f(5)
    8 => f(8)
    else => f(width)
  }
}

fn words_to_digits(group: Group, shape: Shape, bytes: [u8], edit digits: [Digit]) {
  require shape.bytes <= 8, shape.fits(bytes.size, digits.size), group.width == shape.digits
  proved require shape.has_room(group.radix, bytes)

  claim every block in 0..bytes.size / shape.bytes {
    shape.agrees(group.radix, bytes, digits, block)
  }

  unrolled(shape.digits, width => {
    for block in 0..bytes.size / shape.bytes {
      invariant every done in 0..block { shape.agrees(group.radix, bytes, digits, done) }

      word = load_block(group, shape, bytes, block)
      group.write(word, edit digits.chunk(block, width))
    }
  })
}

// This has its own claim so that it's proved once, and not for each unrolled width.
inline fn load_block(group: Group, shape: Shape, bytes: [u8], block: Size) -> u64 {
  require shape.bytes <= 8
  proved require block < bytes.size / shape.bytes
  proved require shape.has_room(group.radix, bytes), group.width == shape.digits

  claim result == shape.bytes_value(bytes, block), result < group.values

  load_word(bytes[block * shape.bytes..], shape.bytes)
}

fn digits_to_words(group: Group, shape: Shape, digits: [Digit], edit bytes: [u8]) -> Size {
  require shape.bytes <= 8, shape.fits(bytes.size, digits.size), group.width == shape.digits

  claim result <= bytes.size / shape.bytes
  claim if are_digits(group.radix, digits) { shape.was_read(group.radix, bytes, digits, result) }

  count = bytes.size / shape.bytes
  unrolled(shape.digits, width => {
    for block in 0..count {
      invariant if are_digits(group.radix, digits) {
        every done in 0..block { shape.agrees(group.radix, bytes, digits, done) }
      }

      word = group.read(digits.chunk(block, width))
      if not store_word(word, edit bytes[block * shape.bytes..], shape.bytes) { return block }
    }

    count
  })
}

// Divides the limbs down, and each remainder is the next group of digits from the right.
fn Base.limbs_to_digits(self, edit limbs: [u64], edit digits: [Digit]) {
  require limbs.size >= 1, digits.size >= 1
  proved require limbs_value(limbs) < @radix.power(digits.size)

  claim are_digits(@radix, digits), value(@radix, digits) == limbs_value(old limbs)

  widest = @groups[@groups.size - 1]
  var end = digits.size, top = 0
  while end > widest.width {
    decreases end
    invariant 1 <= end <= digits.size, 0 <= top < limbs.size, every i in 0..top { limbs[i] == 0 }
    invariant limbs_value(limbs) * @radix.power(digits.size - end) + value(@radix, digits[end..])
      == limbs_value(old limbs)

    spec done = digits[end..]
    proof leading_zeros_are_ignored(limb_values(), limbs, top)
    remainder = divide(edit limbs[top..], widest.values)
    proof leading_zeros_are_ignored(limb_values(), limbs, top)
    if top < limbs.size - 1 and limbs[top] == 0 { top += 1 }
    widest.write(remainder, edit digits[end - widest.width..end])
    proof value_of_join(@radix, digits[end - widest.width..end], done)
    proof power_of_sum(@radix, widest.width, digits.size - end)
    end -= widest.width
  }

  spec low = digits[end..]
  proof value_is_bounded(@radix, low)
  proof value_is_bounded(limb_values(), limbs[..limbs.size - 1])
  proof power_of_sum(@radix, end, digits.size - end)
  prove limbs_value(limbs) < @groups[end - 1].values
  prove limbs[limbs.size - 1] <= limbs_value(limbs)
  @groups[end - 1].write(limbs[limbs.size - 1], edit digits[..end])
  proof value_of_join(@radix, digits[..end], low)
}

// Returns false if the number is too large for the limbs.
fn Base.digits_to_limbs(self, digits: [Digit], edit limbs: [u64]) -> Bool {
  require limbs.size >= 1, digits.size >= 1

  claim if are_digits(@radix, digits) {
    if result {
      limbs_value(limbs) == value(@radix, digits)
    } else {
      value(@radix, digits) >= limb_values().power(limbs.size)
    }
  }

  widest = @groups[@groups.size - 1]
  var start = (digits.size - 1) % widest.width + 1
  limbs.fill(0)
  limbs[limbs.size - 1] = @groups[start - 1].read(digits[..start])
  proof leading_zeros_are_ignored(limb_values(), limbs, limbs.size - 1)
  while start < digits.size {
    decreases digits.size - start
    invariant start <= digits.size, (digits.size - start) % widest.width == 0
    invariant if are_digits(@radix, digits) { limbs_value(limbs) == value(@radix, digits[..start]) }

    proof prefix_grows(@radix, digits, start, start + widest.width)
    next = widest.read(digits[start..start + widest.width])
    carry = multiply_add(edit limbs, widest.values, next)
    proof value_is_bounded(limb_values(), limbs)
    if carry != 0 { return false }
    start += widest.width
  }

  true
}

// The rest of this file is only for the claims.

pub spec fn Shape.bytes_value(self, bytes: [u8], block: Int) -> Int {
  value(256, block_of(bytes, @bytes, block))
}

pub spec fn Shape.has_room(self, radix: Int, bytes: [u8]) -> Bool {
  every block in 0..bytes.size / @bytes { @bytes_value(bytes, block) < radix.power(@digits) }
}

// A block's digits are in range, and stand for the same number as its bytes.
pub spec fn Shape.agrees(self, radix: Int, bytes: [u8], digits: [Digit], block: Int) -> Bool {
  row = block_of(digits, @digits, block)
  are_digits(radix, row) and value(radix, row) == @bytes_value(bytes, block)
}

// The first `count` blocks agree, and no bytes could agree with the next.
pub spec fn Shape.was_read(self, radix: Int, bytes: [u8], digits: [Digit], count: Int) -> Bool {
  (every block in 0..count { @agrees(radix, bytes, digits, block) })
    and (count == bytes.size / @bytes
      or value(radix, block_of(digits, @digits, count)) >= Int(256).power(@bytes))
}

pub spec fn block_of<T: Exact>(items: [T], size: Int, block: Int) -> [T] {
  start = block * size
  if 0 <= start <= start + size <= items.size { items[start..start + size] } else { [] }
}
