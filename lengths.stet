part of anybase

// A predicted length doesn't fit in an Int, which takes a huge input and a long line break.
pub data TooLong {}

TooLong is Shown {
  fn text(self) -> Text { "the text would be too long to count" }
}

// The number of symbols that an input of this many bytes becomes. Line breaks aren't counted.
pub fn Codec.symbol_count(self, bytes: Size) -> Int { @layout.symbols_for(bytes) }

// The number of characters in the text for an input of this many bytes, with its line breaks.
pub fn Codec.encoded_length(self, bytes: Size) -> Int fails TooLong {
  @measure(bytes, 1, @lines?.separator.char_count() else 0)
}

// The most bytes of UTF-8 in the text for an input of this many bytes, with its line breaks. It's
// exact if every symbol has the same size, as in an ASCII alphabet.
pub fn Codec.max_encoded_size(self, bytes: Size) -> Int fails TooLong {
  @measure(bytes, @alphabet.widest_symbol(), @lines?.separator.size else 0)
}

// The most bytes that this many symbols decode to, or none if no text has that many. Separators
// aren't counted. It's exact for up to 256 symbols, and above that at most 2 too large.
pub fn Codec.max_decoded_size(self, symbols: Size) -> Int? { @layout.most_bytes_for(symbols) }

fn Codec.measure(self, bytes: Size, per_symbol: Size, per_break: Size) -> Int fails TooLong {
  symbols = @symbol_count(bytes)
  breaks = if @lines is some(lines) and symbols > 0 { (symbols - 1) / lines.width } else { 0 }
  Int.of(i128(symbols) * per_symbol + i128(breaks) * per_break) else fail TooLong {}
}
