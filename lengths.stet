part of anybase

// A predicted length doesn't fit in an Int, which takes a huge input and a long line break.
pub data TooLong {}

TooLong is Shown {
  fn text(self) -> Text { "the text would be too long to count" }
}

// The number of symbols that an input of this many bytes becomes, with its check. Line breaks
// aren't counted.
pub fn Codec.symbol_count(self, bytes: Size) -> Int {
  claim result == @layout.text_width(bytes) + @check_symbols()
  claim every input: List<u8> {
    if input.size == bytes { result == @alphabet.digits_in(@text_for(input)).size }
  } by {
    input_has_width(@layout.value, input)
    lines_are_read(self, @digits_for(input), 0)
  }

  @layout.symbols_for(bytes) + @check_symbols()
}

// The number of characters in the text for an input of this many bytes, with its line breaks.
pub fn Codec.encoded_length(self, bytes: Size) -> Int fails TooLong {
  claim every input: List<u8> {
    if input.size == bytes {
      if succeeds {
        result == @text_for(input).char_count()
      } else {
        @text_for(input).char_count() > Int.max_value()
      }
    }
  } by {
    input_has_width(@layout.value, input)
    lines_have_length(self, @digits_for(input), 0)
  }

  @measure(bytes, 1, @lines?.separator.char_count() else 0)
}

// The most bytes of UTF-8 in the text for an input of this many bytes, with its line breaks. It's
// exact if every symbol has the same size, as in an ASCII alphabet.
pub fn Codec.max_encoded_size(self, bytes: Size) -> Int fails TooLong {
  spec widest = @alphabet.widest_symbol()

  claim every input: List<u8> {
    if succeeds and input.size == bytes { @text_for(input).size <= result }
  } by {
    input_has_width(@layout.value, input)
    lines_have_size(self, @digits_for(input), 0, 1, widest)
  }

  claim every input: List<u8> {
    if @alphabet.has_sizes(widest, widest) and input.size == bytes {
      if succeeds {
        result == @text_for(input).size
      } else {
        @text_for(input).size > Int.max_value()
      }
    }
  }

  @measure(bytes, @alphabet.widest_symbol(), @lines?.separator.size else 0)
}

// The most bytes that this many symbols decode to, or none if no text has that many. The check is
// counted, and separators aren't. It's exact for up to 256 symbols, and above that at most 2 too
// large.
pub fn Codec.max_decoded_size(self, symbols: Size) -> Int? {
  claim if result is some(most) {
    most >= 0 and @layout.text_width(most) + @check_symbols() == symbols
  }

  claim every bytes: List<u8> {
    if @digits_for(bytes).size == symbols {
      result is some(most)
        and bytes.size <= most
        and (@alphabet.symbols.size > 256 or bytes.size == most)
    }
  } by {
    input_has_width(@layout.value, bytes)
  }

  @layout.most_bytes_for(try Size.of(symbols - @check_symbols()))
}

fn Codec.measure(self, bytes: Size, per_symbol: Size, per_break: Size) -> Int fails TooLong {
  spec count = @layout.text_width(bytes) + @check_symbols()
  spec total = count * per_symbol + @breaks_in(count, 0) * per_break

  claim if succeeds { result == total } else { total > Int.max_value() }

  symbols = @symbol_count(bytes)
  breaks = if @lines is some(lines) and symbols > 0 { (symbols - 1) / lines.width } else { 0 }
  Int.of(i128(symbols) * per_symbol + i128(breaks) * per_break) else fail TooLong {}
}
