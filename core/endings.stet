// Writes and reads the short ending that's left when the input isn't a whole number of blocks.
//
// An ending's width usually gives its length. Above 256 symbols, up to three lengths can share a
// width, and they take consecutive ranges of its numbers, longest first. Written in bytes, such a
// number is a 1 for each byte that the ending is short of the longest, then a 0, then the ending.
//
// A bit-packed layout follows RFC 4648 instead, so that base 32 and 64 give the familiar text: the
// ending is filled out with zeros to a whole block, and only the symbols that it needs are kept.

import ./base { Base, Shape }
import ./group { Digit }
import ./layout { Layout, widths_rise }

pub fn write(layout: Layout, base: Base, ending: [u8]) -> List<Digit> {
  require 1 <= ending.size < layout.block_bytes()

  claim result.size == layout.widths[ending.size]

  width = layout.widths[ending.size]
  if layout.is_bit_packed() {
    var block = copy ending
    block.grow_to(layout.block_bytes(), 0)
    var digits = digits_of(base, block, layout.block_symbols())
    proof widths_rise(layout.radix, ending.size, layout.block_bytes())
    digits.truncate(width)
    return digits
  }

  longest = layout.longest_in(width) else panic("an ending's own length has its width")
  var marked = List.filled(longest - ending.size, u8(1))
  marked.push(0)
  marked.extend(ending)
  digits_of(base, marked, width)
}

// Returns none unless `write` gives exactly these digits for some ending.
pub fn read(layout: Layout, base: Base, digits: [Digit]) -> List<u8>? {
  require digits.size >= 1

  claim if result is some(ending) {
    ending.size < layout.block_bytes() and layout.widths[ending.size] == digits.size
  }

  longest = try layout.longest_in(digits.size)
  ending = try if layout.is_bit_packed() {
    read_packed(layout, base, digits, longest)
  } else {
    read_marked(base, digits, longest)
  }

  is_possible = ending.size < layout.block_bytes() and layout.widths[ending.size] == digits.size
  if is_possible { ending } else { none }
}

fn read_packed(layout: Layout, base: Base, digits: [Digit], size: Size) -> List<u8>? {
  var block = copy digits
  block.grow_to(layout.block_symbols(), 0)
  bytes = try bytes_of(base, block, layout.block_bytes())
  if bytes[size..].all(byte => byte == 0) { copy bytes[..size] } else { none }
}

fn read_marked(base: Base, digits: [Digit], longest: Size) -> List<u8>? {
  marked = try bytes_of(base, digits, longest + 1)
  mark_end = try marked.find_where(byte => byte != 1)
  if marked[mark_end] == 0 { copy marked[mark_end + 1..] } else { none }
}

fn digits_of(base: Base, bytes: [u8], width: Size) -> List<Digit> {
  var digits = List.filled(width, Digit(0))
  base.to_digits(Shape { bytes: bytes.size, digits: width }, bytes, edit digits)
  digits
}

fn bytes_of(base: Base, digits: [Digit], size: Size) -> List<u8>? {
  var bytes = List.filled(size, u8(0))
  fits = base.to_bytes(Shape { bytes: size, digits: digits.size }, digits, edit bytes) == 1
  if fits { bytes } else { none }
}
