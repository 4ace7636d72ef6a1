// Writes and reads the short ending that's left when the input isn't a whole number of blocks.
//
// An ending's width usually gives its length. Above 256 symbols, up to three lengths can share a
// width, and they take consecutive ranges of its numbers, longest first. Written in bytes, such a
// number is a 1 for each byte that the ending is short of the longest, then a 0, then the ending.
//
// A bit-packed layout follows RFC 4648 instead, so that base 32 and 64 give the familiar text: the
// ending is filled out with zeros to a whole block, and only the symbols that it needs are kept.

part endings_lemmas

import ./base { Base, Shape }
import ./format {
  block_digits, block_has_number, block_number, is_ending, longest_like, marked_number,
  number_gives_digits, packed_widths_differ, spare_bits_fill_the_width, spells_ending,
}
import ./group { Digit }
import ./layout { Layout }
import ./numerals { are_digits, same_value_same_digits, value, value_is_bounded, value_of_first }

pub fn write(layout: Layout, base: Base, ending: [u8]) -> List<Digit> {
  require 1 <= ending.size < layout.block_bytes
  proved require base.radix == layout.radix

  claim result == block_digits(layout, ending)

  width = layout.widths[ending.size]
  proof block_has_number(layout, ending)
  if layout.is_bit_packed {
    var block = copy ending
    block.grow_to(layout.block_bytes, 0)
    proof block_has_number(layout, block)
    var digits = digits_of(base, block, layout.block_symbols)
    proof packed_digits_are_cut(layout, ending, block, digits)
    digits.truncate(width)
    return digits
  }

  longest = layout.longest_in(width) else never
  var marked = List.filled(longest - ending.size, u8(1))
  marked.push(0)
  marked.extend(ending)
  proof mark_gives_range(marked, longest - ending.size)
  digits = digits_of(base, marked, width)
  proof number_gives_digits(layout, ending, digits)
  digits
}

// Returns none unless `write` gives exactly these digits for some ending.
pub fn read(layout: Layout, base: Base, digits: [Digit]) -> List<u8>? {
  require digits.size >= 1
  proved require base.radix == layout.radix

  claim if result is some(ending) {
    ending.size < layout.block_bytes and layout.widths[ending.size] == digits.size
  }

  claim if are_digits(layout.radix, digits) {
    if result is some(ending) {
      is_ending(layout, ending) and block_digits(layout, ending) == digits
    } else {
      not spells_ending(layout, digits)
    }
  }

  longest = try layout.longest_in(digits.size)
  ending = try if layout.is_bit_packed {
    read_packed(layout, base, digits, longest)
  } else {
    read_marked(layout, base, digits, longest)
  }

  is_possible = ending.size < layout.block_bytes and layout.widths[ending.size] == digits.size
  if is_possible { ending } else { none }
}

fn read_packed(layout: Layout, base: Base, digits: [Digit], size: Size) -> List<u8>? {
  proved require base.radix == layout.radix, layout.is_bit_packed
  proved require 1 <= size <= layout.block_bytes, layout.widths[size] == digits.size

  claim if are_digits(layout.radix, digits) { is_source(layout, digits, result) }

  var block = copy digits
  proof spare_bits_fill_the_width(layout, size)
  block.grow_to(layout.block_symbols, 0)
  decoded = bytes_of(base, block, layout.block_bytes)
  proof if are_digits(layout.radix, digits) {
    packed_block_is_read(layout, digits, size, block, decoded)
  }

  bytes = try decoded
  if bytes[size..].all(byte => byte == 0) { copy bytes[..size] } else { none }
}

fn read_marked(layout: Layout, base: Base, digits: [Digit], longest: Size) -> List<u8>? {
  proved require base.radix == layout.radix, not layout.is_bit_packed
  proved require 1 <= longest <= layout.block_bytes, layout.widths[longest] == digits.size
  proved require not layout.widths[longest + 1..].has(digits.size)

  claim if are_digits(layout.radix, digits) { is_source(layout, digits, result) }

  decoded = bytes_of(base, digits, longest + 1)
  proof if are_digits(layout.radix, digits) {
    marked_block_is_read(layout, digits, longest, decoded)
  }

  marked = try decoded
  mark_end = try marked.find_where(byte => byte != 1)
  if marked[mark_end] == 0 { copy marked[mark_end + 1..] } else { none }
}

fn digits_of(base: Base, bytes: [u8], width: Size) -> List<Digit> {
  proved require bytes.size >= 1, width >= 1, value(256, bytes) < base.radix.power(width)

  claim result.size == width, are_digits(base.radix, result)
  claim value(base.radix, result) == value(256, bytes)

  var digits = List.filled(width, Digit(0))
  shape = Shape { bytes: bytes.size, digits: width }
  base.to_digits(shape, bytes, edit digits)
  digits
}

fn bytes_of(base: Base, digits: [Digit], size: Size) -> List<u8>? {
  proved require digits.size >= 1, size >= 1

  claim if result is some(bytes) { bytes.size == size }
  claim if are_digits(base.radix, digits) { holds_number(result, size, value(base.radix, digits)) }

  var bytes = List.filled(size, u8(0))
  shape = Shape { bytes: size, digits: digits.size }
  fits = base.to_bytes(shape, digits, edit bytes) == 1
  prove if are_digits(base.radix, digits) and fits { shape.agrees(base.radix, bytes, digits, 0) }
  if fits { bytes } else { none }
}
