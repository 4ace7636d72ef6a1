part of anybase

spec fn Codec.column_after(self, symbols: Int, column: Int) -> Int {
  decreases symbols

  if symbols <= 0 { column } else { @column_after(symbols - 1, @next_column(column)) }
}

// These whole blocks were written as this text, which went from one column to the other.
spec fn Codec.wrote(self, bytes: [u8], from: Int, text: [u8], to: Int) -> Bool {
  digits = input_digits(@layout.value, bytes)
  is_whole(@layout.value, bytes)
    and text == @laid_out(digits, from)
    and to == @column_after(digits.size, from)
}

spec fn Codec.remainder_after(self, remainder: Int, bytes: [u8]) -> Int {
  @check.remainder_after(remainder, input_digits(@layout.value, bytes))
}

proof fn lines_join(codec: Codec, a: [Int], b: [Int], column: Int) {
  decreases a.size

  spec middle = codec.column_after(a.size, column)

  claim codec.laid_out(a + b, column) == codec.laid_out(a, column) + codec.laid_out(b, middle)
  claim codec.column_after(a.size + b.size, column) == codec.column_after(b.size, middle)

  if a.size > 0 { lines_join(codec, a[1..], b, codec.next_column(column)) }
}

proof fn one_line(codec: Codec, digits: [Int], column: Int) {
  decreases digits.size
  require if codec.lines is some(lines) { column + digits.size <= lines.width }

  claim codec.laid_out(digits, column) == codec.alphabet.spelled(digits)
  claim codec.column_after(digits.size, column)
    == if codec.lines is none { column } else { column + digits.size }

  if digits.size > 0 { one_line(codec, digits[1..], codec.next_column(column)) }
}

// After whole blocks, the text goes on as that of a new input would from the same column.
proof fn text_goes_on(codec: Codec, bytes: [u8], from: Int, text: [u8], to: Int, later: [u8]) {
  require codec.wrote(bytes, from, text, to)

  spec layout = codec.layout.value
  spec rest = codec.laid_out(input_digits(layout, later), to)

  claim codec.laid_out(input_digits(layout, bytes + later), from) == text + rest
  claim if is_whole(layout, later) {
    codec.wrote(
      bytes + later,
      from,
      text + rest,
      codec.column_after(input_digits(layout, later).size, to),
    )
  }

  input_join(layout, bytes, later)
  lines_join(codec, input_digits(layout, bytes), input_digits(layout, later), from)
}

// After whole blocks, the check needs only their remainder.
proof fn check_goes_on(codec: Codec, remainder: Int, bytes: [u8], later: [u8]) {
  require remainder >= 0, is_whole(codec.layout.value, bytes)

  spec layout = codec.layout.value
  spec next = codec.remainder_after(remainder, bytes)

  claim codec.remainder_after(remainder, bytes + later) == codec.remainder_after(next, later)
  claim codec.checked_digits(remainder, bytes + later)
    == input_digits(layout, bytes) + codec.checked_digits(next, later)

  input_join(layout, bytes, later)
  remainders_join(
    codec.check.value,
    remainder,
    input_digits(layout, bytes),
    input_digits(layout, later),
  )
}

proof fn lines_are_read(codec: Codec, digits: [Int], column: Int) {
  decreases digits.size
  require are_digits(codec.layout.radix, digits)

  spec text = codec.laid_out(digits, column)

  claim codec.alphabet.is_readable(text), codec.alphabet.digits_in(text) == digits

  if digits.size > 0 {
    alphabet = codec.alphabet.value
    symbol = alphabet.symbol_for(digits[0])
    rest = codec.laid_out(digits[1..], codec.next_column(column))
    lines_are_read(codec, digits[1..], codec.next_column(column))
    symbol_is_read(alphabet, digits[0])
    readable_join(alphabet, symbol, rest)
    digits_join(alphabet, symbol, rest, 0)
    digits_join(alphabet, codec.break_at(column), symbol + rest, 0)
  }
}
