part of endings

// The bytes stand for the number, or are none because no bytes of that size could.
spec fn holds_number(bytes: List<u8>?, size: Int, number: Int) -> Bool {
  if bytes is some(held) {
    held.size == size and value(256, held) == number
  } else {
    number >= Int(256).power(size)
  }
}

// If any ending gives the digits, it was found. What was found gives them, if it has their width.
spec fn is_source(layout: Layout, digits: [Int], found: List<u8>?) -> Bool {
  (every ending: List<u8> {
    if is_ending(layout, ending) and block_digits(layout, ending) == digits { found == ending }
  })
    and if found is some(ending)
        and is_ending(layout, ending)
        and layout.widths[ending.size] == digits.size {
          block_digits(layout, ending) == digits
        }
}

spec fn is_padded(short: [Int], long: [Int]) -> Bool {
  short.size <= long.size
    and long[..short.size] == short
    and every i in short.size..long.size { long[i] == 0 }
}

proof fn padding_multiplies(radix: Int, short: [Int], long: [Int]) {
  require is_padded(short, long)

  claim value(radix, long) == value(radix, short) * radix.power(long.size - short.size)

  if long.size > short.size { padding_multiplies(radix, short, long[..long.size - 1]) }
}

proof fn mark_gives_range(marked: [u8], mark_end: Int) {
  require 0 <= mark_end < marked.size,
    marked[mark_end] == 0,
    every i in 0..mark_end { marked[i] == 1 }

  claim value(256, marked) == marked_number(marked.size - 1, marked[mark_end + 1..])

  value_of_first(256, marked)
  if mark_end > 0 { mark_gives_range(marked[1..], mark_end - 1) }
}

// Filled out with zeros, a bit-packed ending and its digits are a whole block and its digits.
proof fn padded_numbers_agree(
  layout: Layout,
  ending: [u8],
  block: [u8],
  digits: [Int],
  row: [Int],
) {
  require layout.is_bit_packed, ending.size >= 1, are_digits(layout.radix, digits)
  require is_padded(ending, block), block.size == layout.block_bytes
  require is_padded(digits, row), row.size == layout.block_symbols
  require digits.size == layout.widths[ending.size]

  claim (block_digits(layout, ending) == digits) == (value(layout.radix, row) == value(256, block))

  padding_multiplies(256, ending, block)
  spare_bits_fill_the_width(layout, ending.size)
  number_gives_digits(layout, ending, digits)
  scale = layout.radix.power(row.size - digits.size)
  prove value(256, block) == block_number(layout, ending) * scale
}

proof fn packed_digits_are_cut(layout: Layout, ending: [u8], block: [u8], row: [Int]) {
  require layout.is_bit_packed, ending.size >= 1
  require is_padded(ending, block), block.size == layout.block_bytes
  require row.size == layout.block_symbols, are_digits(layout.radix, row)
  require value(layout.radix, row) == value(256, block)

  claim layout.widths[ending.size] <= row.size
  claim row[..layout.widths[ending.size]] == block_digits(layout, ending)

  spare_bits_fill_the_width(layout, ending.size)
  digits = block_digits(layout, ending)
  padded = digits + repeated_byte(0, row.size - digits.size)
  padded_numbers_agree(layout, ending, block, digits, padded)
  same_value_same_digits(layout.radix, padded, row)
}

proof fn packed_block_is_read(
  layout: Layout,
  digits: [Int],
  size: Int,
  row: [Int],
  decoded: List<u8>?,
) {
  require layout.is_bit_packed, 1 <= size <= layout.block_bytes
  require digits.size == layout.widths[size], are_digits(layout.radix, digits)
  require is_padded(digits, row), row.size == layout.block_symbols
  require holds_number(decoded, layout.block_bytes, value(layout.radix, row))

  claim if decoded is some(block) and is_padded(block[..size], block) {
    block_digits(layout, block[..size]) == digits
  } by {
    if decoded is some(block) {
      padded_numbers_agree(layout, block[..size], block, digits, row)
    }
  }

  claim every ending: List<u8> {
    if is_ending(layout, ending) and block_digits(layout, ending) == digits {
      ending.size == size and decoded is some(block) and is_padded(ending, block)
    }
  } by {
    packed_widths_differ(layout, ending.size, size)
    padded = ending + repeated_byte(0, layout.block_bytes - size)
    padded_numbers_agree(layout, ending, padded, digits, row)
    value_is_bounded(256, padded)
    if decoded is some(block) { same_value_same_digits(256, block, padded) }
  }
}

proof fn marked_block_is_read(layout: Layout, digits: [Int], longest: Int, decoded: List<u8>?) {
  require not layout.is_bit_packed, 1 <= longest <= layout.block_bytes
  require digits.size == layout.widths[longest], are_digits(layout.radix, digits)
  require every longer in longest + 1..layout.widths.size { layout.widths[longer] != digits.size }
  require holds_number(decoded, longest + 1, value(layout.radix, digits))

  claim if decoded is some(marked)
      and marked.find_where(byte => byte != 1) is some(mark_end)
      and marked[mark_end] == 0
      and mark_end < longest
      and layout.widths[longest - mark_end] == digits.size {
    block_digits(layout, marked[mark_end + 1..]) == digits
  } by {
    if decoded is some(marked) and marked.find_where(byte => byte != 1) is some(mark_end) {
      mark_gives_range(marked, mark_end)
      number_gives_digits(layout, marked[mark_end + 1..], digits)
    }
  }

  claim every ending: List<u8> {
    if is_ending(layout, ending) and block_digits(layout, ending) == digits {
      ending.size <= longest
        and decoded is some(marked)
        and marked.find_where(byte => byte != 1) == longest - ending.size
        and marked[longest - ending.size] == 0
        and marked[longest - ending.size + 1..] == ending
    }
  } by {
    expected = repeated_byte(1, longest - ending.size) + [0] + ending
    mark_gives_range(expected, longest - ending.size)
    value_is_bounded(256, expected)
    if decoded is some(marked) { same_value_same_digits(256, marked, expected) }
  }
}
