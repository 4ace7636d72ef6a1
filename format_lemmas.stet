part of anybase

proof fn lines_are_read(codec: Codec, digits: [Int], column: Int) {
  decreases digits.size
  require are_digits(codec.layout.radix, digits)

  spec text = codec.laid_out(digits, column)

  claim codec.alphabet.is_readable(text), codec.alphabet.digits_in(text) == digits

  if digits.size > 0 {
    alphabet = codec.alphabet.value
    symbol = alphabet.symbol_for(digits[0])
    rest = codec.laid_out(digits[1..], codec.next_column(column))
    lines_are_read(codec, digits[1..], codec.next_column(column))
    symbol_is_read(alphabet, digits[0])
    readable_join(alphabet, symbol, rest)
    digits_join(alphabet, symbol, rest, 0)
    readable_join(alphabet, codec.break_at(column), symbol + rest)
    digits_join(alphabet, codec.break_at(column), symbol + rest, 0)
    prove text == codec.break_at(column) + (symbol + rest)
  }
}

// A text that reads as some bytes has no error.
proof fn real_text_is_accepted(codec: Codec, text: [u8], bytes: [u8]) {
  require codec.reads_as(text, bytes)

  claim codec.error_in(text) is none

  ending_is_left(codec.layout.value, bytes)
  prove text[..text.size] == text
  prove codec.advanced(Progress {}, text).pending
    == leftover(codec.layout.value, input_digits(codec.layout.value, bytes))
}
