part of anybase

// The number of line breaks before these symbols, on a line that already has `column`.
spec fn Codec.breaks_in(self, symbols: Int, column: Int) -> Int {
  if @lines is some(lines) and symbols > 0 { (column + symbols - 1) / lines.width } else { 0 }
}

spec fn Codec.line_break(self) -> [u8] {
  if @lines is some(lines) { lines.separator.bytes } else { [] }
}

proof fn first_symbol_is_counted(codec: Codec, symbols: Int, column: Int) {
  require symbols >= 1, column >= 0, if codec.lines is some(lines) { column <= lines.width }

  spec later = codec.breaks_in(symbols - 1, codec.next_column(column))

  claim if codec.lines is some(lines) and column == lines.width {
    codec.breaks_in(symbols, column) == later + 1
  } else {
    codec.breaks_in(symbols, column) == later
  }
}

proof fn lines_have_size(codec: Codec, digits: [Int], column: Int, least: Int, most: Int) {
  decreases digits.size
  require are_digits(codec.layout.radix, digits), codec.alphabet.has_sizes(least, most)
  require column >= 0, if codec.lines is some(lines) { column <= lines.width }

  spec in_breaks = codec.breaks_in(digits.size, column) * codec.line_break().size

  claim digits.size * least <= codec.laid_out(digits, column).size - in_breaks <= digits.size * most

  if digits.size > 0 {
    lines_have_size(codec, digits[1..], codec.next_column(column), least, most)
    first_symbol_is_counted(codec, digits.size, column)
  }
}

proof fn lines_have_length(codec: Codec, digits: [Int], column: Int) {
  decreases digits.size
  require are_digits(codec.layout.radix, digits)
  require column >= 0, if codec.lines is some(lines) { column <= lines.width }

  claim codec.laid_out(digits, column).char_count()
    == digits.size + codec.breaks_in(digits.size, column) * codec.line_break().char_count()

  if digits.size > 0 {
    lines_have_length(codec, digits[1..], codec.next_column(column))
    first_symbol_is_counted(codec, digits.size, column)
    utf8_one(Int(codec.alphabet.symbols[digits[0]]))
  }
}
