// Laws about whole blocks that take more than one call. They make the calls that a codec makes.

import ./base { Base, Shape }
import ./group { Digit }
import ./layout { Layout, every_input_has_room }
import ./numerals {
  are_digits, same_value_same_digits, value, value_is_big_endian, value_is_bounded,
  value_keeps_order,
}

// A block's bytes come back exactly.
pub fn block_comes_back(layout: Layout, bytes: [u8]) -> Bool {
  require bytes.size == layout.block_bytes

  claim result

  back = read_block(layout, write_block(layout, bytes)) else return false
  proof same_value_same_digits(256, back, bytes)
  back == bytes
}

// A block is accepted only if some bytes give exactly its digits.
pub fn accepted_block_is_real(layout: Layout, digits: [Digit]) -> Bool {
  require digits.size == layout.block_symbols, digits.all(digit => digit < layout.radix)

  claim result

  bytes = read_block(layout, digits) else return true
  again = write_block(layout, bytes)
  proof same_value_same_digits(layout.radix, again, digits)
  again == digits
}

// Two blocks' digits sort as their bytes do.
pub fn blocks_keep_order(layout: Layout, a: [u8], b: [u8]) -> Bool {
  require a.size == layout.block_bytes, b.size == layout.block_bytes

  claim result

  a_digits = write_block(layout, a)
  b_digits = write_block(layout, b)

  // Both the bytes and the digits sort as their numbers do, and the numbers are the same.
  proof big_endian_order(a, b)
  proof value_is_big_endian(a)
  proof value_is_big_endian(b)
  proof value_keeps_order(layout.radix, a_digits, b_digits)
  (a_digits < b_digits) == (a < b)
}

fn write_block(layout: Layout, bytes: [u8]) -> List<Digit> {
  require bytes.size == layout.block_bytes

  claim result.size == layout.block_symbols, are_digits(layout.radix, result)
  claim value(layout.radix, result) == value(256, bytes)

  var digits = List.filled(layout.block_symbols, Digit(0))
  shape = Shape { bytes: bytes.size, digits: digits.size }
  proof every_input_has_room(layout.radix, bytes.size)
  proof value_is_bounded(256, bytes)
  prove bytes.size / shape.bytes == 1 and shape.bytes_value(bytes, 0) == value(256, bytes)
  Base(layout.radix).to_digits(shape, bytes, edit digits)
  digits
}

fn read_block(layout: Layout, digits: [Digit]) -> List<u8>? {
  require digits.size == layout.block_symbols

  claim if result is some(bytes) { bytes.size == layout.block_bytes }
  claim if are_digits(layout.radix, digits) {
    if result is some(bytes) {
      value(256, bytes) == value(layout.radix, digits)
    } else {
      value(layout.radix, digits) >= Int(256).power(layout.block_bytes)
    }
  }

  var bytes = List.filled(layout.block_bytes, u8(0))
  shape = Shape { bytes: bytes.size, digits: digits.size }
  count = Base(layout.radix).to_bytes(shape, digits, edit bytes)
  prove if are_digits(layout.radix, digits) and count == 1 {
    shape.agrees(layout.radix, bytes, digits, 0)
  }

  if count == 1 { bytes } else { none }
}
