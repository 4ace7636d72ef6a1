// The digits that the format gives any bytes, as README.md describes it, and the laws that follow
// from that. This module is only for the claims.

import ./base { Shape, block_of }
import ./group { Digit }
import ./layout {
  Layout, inputs_between, packed_has_few_symbols, shared_width_has_room, widths_rise,
}
import ./numerals {
  are_digits, numeral, numeral_has_value, same_value_same_digits, value, value_is_big_endian,
  value_is_bounded, value_keeps_order,
}

// The digits of each whole block in turn, and then those of the ending.
pub spec fn input_digits(layout: Layout, bytes: [u8]) -> [Int] {
  decreases bytes.size

  claim are_digits(layout.radix, result), (result.size == 0) == (bytes.size == 0)

  if bytes.size == 0 { return [] }
  size = min(bytes.size, layout.block_bytes)
  block_digits(layout, bytes[..size]) + input_digits(layout, bytes[size..])
}

pub spec fn is_whole(layout: Layout, bytes: [u8]) -> Bool { bytes.size % layout.block_bytes == 0 }

// The digits of one whole block, or of an ending.
pub spec fn block_digits(layout: Layout, block: [u8]) -> [Int] {
  opaque

  require block.size <= layout.block_bytes

  claim result.size == layout.widths[block.size], are_digits(layout.radix, result)

  numeral(layout.radix, block_number(layout, block), layout.widths[block.size])
}

pub spec fn block_number(layout: Layout, block: [u8]) -> Int {
  opaque

  require block.size <= layout.block_bytes

  if layout.is_bit_packed { return value(256, block) * spare_values(layout, block.size) }
  marked_number(longest_like(layout, block.size), block)
}

// Lengths that share a width take consecutive ranges of its numbers, longest first.
pub spec fn marked_number(longest: Int, block: [u8]) -> Int {
  inputs_between(block.size, longest) + value(256, block)
}

// The longest length that has the same width as this one. `find_last` would be shorter, but a
// `proved require` reaches this, so it can't call an ordinary function (see `Layout`).
pub spec fn longest_like(layout: Layout, size: Int) -> Int {
  opaque

  decreases layout.block_bytes - size
  require 0 <= size <= layout.block_bytes

  claim size <= result <= layout.block_bytes, layout.widths[result] == layout.widths[size]
  claim every longer in result + 1..layout.widths.size {
    layout.widths[longer] != layout.widths[size]
  } by {
    widths_rise(layout.radix, result, result + 1)
    widths_rise(layout.radix, result + 1, longer)
  }

  if size == layout.block_bytes or layout.widths[size + 1] != layout.widths[size] { return size }
  longest_like(layout, size + 1)
}

// Multiplying by this puts a bit-packed ending's spare zero bits last.
pub spec fn spare_values(layout: Layout, size: Int) -> Int {
  opaque

  require 0 <= size <= layout.block_bytes

  Int(2).power(layout.radix.trailing_zeros() * layout.widths[size] - 8 * size)
}

pub spec fn is_ending(layout: Layout, bytes: [u8]) -> Bool { 1 <= bytes.size < layout.block_bytes }

// Whether some ending gives these digits.
pub spec fn spells_ending(layout: Layout, digits: [Int]) -> Bool {
  opaque

  any bytes: List<u8> {
    is_ending(layout, bytes) and block_digits(layout, bytes) == digits
  }
}

pub spec fn starts_with_block(layout: Layout, digits: [Int]) -> Bool {
  digits.size >= layout.block_symbols
    and value(layout.radix, digits[..layout.block_symbols]) < Int(256).power(layout.block_bytes)
}

// What follows the whole blocks that some digits start with.
pub spec fn leftover(layout: Layout, digits: [Int]) -> [Int] {
  decreases digits.size

  claim result.size <= digits.size, not starts_with_block(layout, result)

  if not starts_with_block(layout, digits) { return digits }
  leftover(layout, digits[layout.block_symbols..])
}

// The leftover digits have a whole block's width, and aren't an ending that's that wide.
pub spec fn is_impossible(layout: Layout, left: [Int]) -> Bool {
  left.size > layout.block_symbols
    or (left.size == layout.block_symbols and not spells_ending(layout, left))
}

// A block's number always fits in its width.
pub proof fn block_has_number(layout: Layout, block: [u8]) {
  require 1 <= block.size <= layout.block_bytes

  claim 0 <= block_number(layout, block) < layout.radix.power(layout.widths[block.size])
  claim value(layout.radix, block_digits(layout, block)) == block_number(layout, block)
  claim if block.size == layout.block_bytes { block_number(layout, block) == value(256, block) }

  value_is_bounded(256, block)
  if layout.is_bit_packed {
    spare_bits_fill_the_width(layout, block.size)
  } else {
    shared_width_has_room(layout.radix, block.size, longest_like(layout, block.size))
  }

  numeral_has_value(layout.radix, block_number(layout, block), layout.widths[block.size])
}

// A block's digits are the only ones of their width that have its number.
pub proof fn number_gives_digits(layout: Layout, block: [u8], digits: [Int]) {
  require 1 <= block.size <= layout.block_bytes, are_digits(layout.radix, digits)

  claim (block_digits(layout, block) == digits)
    == (digits.size == layout.widths[block.size]
      and value(layout.radix, digits) == block_number(layout, block))

  block_has_number(layout, block)
  if digits.size == layout.widths[block.size] {
    same_value_same_digits(layout.radix, block_digits(layout, block), digits)
  }
}

pub proof fn spare_bits_fill_the_width(layout: Layout, size: Int) {
  require layout.is_bit_packed, 1 <= size <= layout.block_bytes

  spec spare = spare_values(layout, size)
  spec width = layout.widths[size]

  claim spare >= 1, Int(256).power(size) * spare == layout.radix.power(width)
  claim width <= layout.block_symbols
  claim layout.radix.power(layout.block_symbols - width) * spare
    == Int(256).power(layout.block_bytes - size)

  bits = layout.radix.trailing_zeros()
  dropped = layout.block_symbols - width
  shift_is_power(bits)
  widths_rise(layout.radix, size, layout.block_bytes)
  shared_width_has_room(layout.radix, size, size)
  power_of_power(2, bits, width)
  power_of_power(2, 8, size)
  power_grows_with_exponent(2, bits * width, 8 * size)
  power_of_sum(2, 8 * size, bits * width - 8 * size)
  power_of_power(2, bits, dropped)
  power_of_power(2, 8, layout.block_bytes - size)
  power_of_sum(2, bits * dropped, bits * width - 8 * size)
}

// In a bit-packed layout, no two lengths share a width.
pub proof fn packed_widths_differ(layout: Layout, a: Int, b: Int) {
  require layout.is_bit_packed, 0 <= a <= layout.block_bytes, 0 <= b <= layout.block_bytes

  claim if layout.widths[a] == layout.widths[b] { a == b }

  spare_bits_fill_the_width(layout, layout.block_bytes)
  packed_has_few_symbols(layout.radix, layout.block_bytes)
  widths_rise(layout.radix, min(a, b), max(a, b))
}

// No two blocks or endings have the same digits.
pub proof fn blocks_differ(layout: Layout, a: [u8], b: [u8]) {
  require 1 <= a.size <= b.size <= layout.block_bytes
  require block_digits(layout, a) == block_digits(layout, b)

  claim a == b

  block_has_number(layout, a)
  block_has_number(layout, b)
  prove layout.widths[a.size] == layout.widths[b.size]
  if layout.is_bit_packed {
    packed_widths_differ(layout, a.size, b.size)
    spare_bits_fill_the_width(layout, a.size)
  } else {
    prove longest_like(layout, a.size) == longest_like(layout, b.size)
    value_is_bounded(256, a)
    value_is_bounded(256, b)
    ranges_are_apart(a.size, b.size, longest_like(layout, b.size))
  }

  prove a.size == b.size and value(256, a) == value(256, b)
  same_value_same_digits(256, a, b)
}

proof fn ranges_are_apart(shorter: Int, longer: Int, longest: Int) {
  require 0 <= shorter <= longer <= longest

  claim if shorter < longer {
    inputs_between(longer, longest) + Int(256).power(longer) <= inputs_between(shorter, longest)
  }

  if longer < longest { ranges_are_apart(shorter, longer, longest - 1) }
}

pub proof fn input_join(layout: Layout, a: [u8], b: [u8]) {
  decreases a.size
  require is_whole(layout, a)

  claim input_digits(layout, a + b) == input_digits(layout, a) + input_digits(layout, b)
  claim is_whole(layout, a + b) == is_whole(layout, b)

  size = layout.block_bytes
  if a.size > 0 { input_join(layout, a[size..], b) }
}

// What `Base` claims of each block makes its digits the format's.
pub proof fn agreeing_blocks(
  layout: Layout,
  shape: Shape,
  bytes: [u8],
  digits: [Digit],
  count: Int,
) {
  decreases count
  require shape.bytes == layout.block_bytes, shape.digits == layout.block_symbols
  require count >= 0, count * shape.bytes <= bytes.size, count * shape.digits <= digits.size
  require every block in 0..count { shape.agrees(layout.radix, bytes, digits, block) }

  claim input_digits(layout, bytes[..count * shape.bytes]) == digits[..count * shape.digits]

  if count > 0 {
    agreeing_blocks(layout, shape, bytes, digits, count - 1)
    before = bytes[..(count - 1) * shape.bytes]
    block = bytes[before.size..count * shape.bytes]
    row = digits[(count - 1) * shape.digits..count * shape.digits]
    prove shape.agrees(layout.radix, bytes, digits, count - 1)
    prove block_of(bytes, shape.bytes, count - 1) == block
      and block_of(digits, shape.digits, count - 1) == row
    block_has_number(layout, block)
    number_gives_digits(layout, block, row)
    input_join(layout, before, block)
  }
}

pub proof fn blocks_have_room(layout: Layout, shape: Shape, bytes: [u8]) {
  require shape.bytes == layout.block_bytes, shape.digits == layout.block_symbols

  claim every block in 0..bytes.size / shape.bytes {
    shape.bytes_value(bytes, block) < layout.radix.power(shape.digits)
  } by {
    block_has_number(layout, block_of(bytes, shape.bytes, block))
  }
}

pub proof fn blocks_are_not_left(layout: Layout, bytes: [u8], later: [Int]) {
  decreases bytes.size
  require is_whole(layout, bytes)

  claim leftover(layout, input_digits(layout, bytes) + later) == leftover(layout, later)

  size = layout.block_bytes
  if bytes.size > 0 {
    block_has_number(layout, bytes[..size])
    value_is_bounded(256, bytes[..size])
    blocks_are_not_left(layout, bytes[size..], later)
  }
}

pub proof fn leftover_join(layout: Layout, a: [Int], b: [Int]) {
  decreases a.size

  claim leftover(layout, a + b) == leftover(layout, leftover(layout, a) + b)

  width = layout.block_symbols
  if starts_with_block(layout, a) { leftover_join(layout, a[width..], b) }
}

// More digits either add to what's left over, or complete a block that uses all of it up.
pub proof fn leftover_grows_or_goes(layout: Layout, left: [Int], more: [Int]) {
  require not starts_with_block(layout, left)

  claim leftover(layout, left + more) == left + more
    or (left.size < layout.block_symbols and leftover(layout, left + more).size < more.size)
}

// What `Base` claims of reading blocks leaves just the leftover digits.
pub proof fn blocks_were_read(
  layout: Layout,
  shape: Shape,
  bytes: [u8],
  digits: [Digit],
  count: Int,
) {
  spec room = digits.size / shape.digits

  require shape.bytes == layout.block_bytes, shape.digits == layout.block_symbols
  require 0 <= count <= room, bytes.size == room * shape.bytes
  require shape.was_read(layout.radix, bytes, digits[..room * shape.digits], count)

  spec blocks = bytes[..count * shape.bytes]
  spec left = digits[count * shape.digits..]

  claim is_whole(layout, blocks), digits == input_digits(layout, blocks) + left
  claim leftover(layout, digits) == left

  agreeing_blocks(layout, shape, bytes, digits[..room * shape.digits], count)
  blocks_are_not_left(layout, blocks, left)
  prove bytes.size / shape.bytes == room
}

// No two inputs have the same digits.
pub proof fn inputs_differ(layout: Layout, a: [u8], b: [u8]) {
  decreases a.size
  require input_digits(layout, a) == input_digits(layout, b)

  claim a == b

  size = layout.block_bytes
  width = layout.block_symbols
  if a.size > 0 {
    first_block_is_seen(layout, a)
    first_block_is_seen(layout, b)
    if a.size >= size {
      blocks_differ(layout, a[..size], b[..size])
      inputs_differ(layout, a[size..], b[size..])
    } else if a.size <= b.size {
      blocks_differ(layout, a, b)
    } else {
      blocks_differ(layout, b, a)
    }
  }
}

// An ending is never mistaken for a whole block, even if it's as wide as one.
proof fn first_block_is_seen(layout: Layout, bytes: [u8]) {
  require bytes.size >= 1

  spec digits = input_digits(layout, bytes)
  spec size = layout.block_bytes
  spec width = layout.block_symbols

  claim starts_with_block(layout, digits) == (bytes.size >= size)
  claim if bytes.size >= size {
    digits[..width] == block_digits(layout, bytes[..size])
      and digits[width..] == input_digits(layout, bytes[size..])
  } else {
    digits == block_digits(layout, bytes) and digits.size <= width
  }

  if bytes.size >= size {
    block_has_number(layout, bytes[..size])
  } else {
    widths_rise(layout.radix, bytes.size, size)
    if digits.size == width {
      if layout.is_bit_packed { packed_widths_differ(layout, bytes.size, size) }
      block_has_number(layout, bytes)
      value_is_bounded(256, bytes)
    }
  }
}

// After an input's whole blocks, there's nothing or an ending.
pub proof fn ending_is_left(layout: Layout, bytes: [u8]) {
  decreases bytes.size

  spec left = leftover(layout, input_digits(layout, bytes))

  claim left.size == 0 or (spells_ending(layout, left) and left.size <= layout.block_symbols)

  if bytes.size > 0 {
    first_block_is_seen(layout, bytes)
    if bytes.size >= layout.block_bytes { ending_is_left(layout, bytes[layout.block_bytes..]) }
  }
}

pub proof fn input_has_width(layout: Layout, bytes: [u8]) {
  decreases bytes.size

  claim input_digits(layout, bytes).size == layout.text_width(bytes.size)

  size = layout.block_bytes
  if bytes.size >= size { input_has_width(layout, bytes[size..]) }
}

pub proof fn digits_keep_order(layout: Layout, a: [u8], b: [u8]) {
  decreases a.size
  require a.size == b.size, a.less(b)

  claim input_digits(layout, a) < input_digits(layout, b)

  size = min(a.size, layout.block_bytes)
  if a[..size] == b[..size] {
    less_past(a, b, size)
    digits_keep_order(layout, a[size..], b[size..])
  } else {
    less_before(a, b, size)
    block_keeps_order(layout, a[..size], b[..size])
  }
}

proof fn block_keeps_order(layout: Layout, a: [u8], b: [u8]) {
  require 1 <= a.size <= layout.block_bytes, a.size == b.size, a.less(b)

  claim block_digits(layout, a) < block_digits(layout, b)

  // Bytes sort as their numbers do, and so do digits.
  big_endian_order(a, b)
  value_is_big_endian(a)
  value_is_big_endian(b)
  prove block_number(layout, a) < block_number(layout, b)
  block_has_number(layout, a)
  block_has_number(layout, b)
  value_keeps_order(layout.radix, block_digits(layout, a), block_digits(layout, b))
}
