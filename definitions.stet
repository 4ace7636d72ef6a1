// What the claims on `Codec`, `Encoder` and `Decoder` mean. None of this is compiled.

part of anybase

// The text for an input: the symbols for its digits, in lines.
pub spec fn Codec.text_for(self, bytes: [u8]) -> [u8] {
  @laid_out(input_digits(@layout.value, bytes), 0)
}

// All that an encoder has yet to return, if `later` is the rest of its input.
pub spec fn Encoder.text_after(self, later: [u8]) -> [u8] {
  @codec.laid_out(input_digits(@codec.layout.value, @pending + later), @column)
}

// The text for some digits, on a line that already has `column` symbols.
internal spec fn Codec.laid_out(self, digits: [Int], column: Int) -> [u8] {
  decreases digits.size

  if digits.size == 0 { return [] }
  @break_at(column) + @alphabet.symbol_for(digits[0]) + @laid_out(digits[1..], @next_column(column))
}

internal spec fn Codec.break_at(self, column: Int) -> [u8] {
  if @lines is some(lines) and column >= lines.width { lines.separator.bytes } else { [] }
}

internal spec fn Codec.next_column(self, column: Int) -> Int {
  lines = @lines else return column
  if column >= lines.width { 1 } else { column + 1 }
}
