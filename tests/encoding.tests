import anybase { Codec, Options }
import codec
import ./helpers { encode_chunks, message_for }
import ./model { Model }
import ./samples { Count, Limit }

test "decimal digits, worked by hand" {
  digits = Codec(samples.decimal, Options { max_block_bytes: 2 })
  expect (digits.block_bytes(), digits.block_symbols()) == (2, 5)
  expect digits.encode([]) == ""
  expect digits.encode([0]) == "000"
  expect digits.encode([0, 0]) == "00000"
  expect digits.encode([255, 255, 0, 1, 7]) == "6553500001007"
}

test "the examples of RFC 4648 and Z85" {
  expected = ["", "MY", "MZXQ", "MZXW6", "MZXW6YQ", "MZXW6YTB", "MZXW6YTBOI"]
  for size, text in expected {
    expect Codec(samples.base32).encode("foobar"[..size]) == text
  }

  expect Codec(samples.z85).encode([0x86, 0x4f, 0xd2, 0x6f, 0xb5, 0x59, 0xf7, 0x5b]) == "HelloWorld"
}

test "base 16 and base 64 are the standard library's, without padding" (bytes: List<u8>) {
  expect Codec(samples.hex).encode(bytes) == codec.hex(bytes)
  expect Codec(samples.base64).encode(bytes) == codec.base64(bytes).trim_end_chars("=")
}

test "an alphabet that can't work is refused" {
  expect Codec("") fails :too_few_symbols
  expect Codec("é") fails :too_few_symbols
  expect Codec("abcb") fails :repeated_symbol('b')
}

test "a refused alphabet has a message that says why" {
  expect message_for("a") == "an alphabet needs at least two symbols"
  expect message_for("abcb") == "the alphabet has 'b' (U+0062) more than once"
  expect message_for("ab ", Options { ignored: " " })
    == "U+0020 can't be both a symbol and a separator"
}

test "each code point of an emoji is a symbol" {
  emoji = Codec("\u{2764}\u{fe0f}\u{1f44d}")  // a red heart, and a thumbs-up
  expect emoji.symbols().char_count() == 3
  expect (emoji.block_bytes(), emoji.block_symbols()) == (8, 41)
}

test "a stream can be dropped without `finish`, and loses its ending" {
  digits = Codec(samples.decimal)
  var encoder = digits.encoder(), decoder = digits.decoder()
  expect digits.decode(encoder.push("hello, world")) == "hello, ".bytes
  expect decoder.push(digits.encode("hello, world")) == "hello, ".bytes
}

test "any stream matches the model" (count: Count, limit: Limit, bytes: List<u8>, cuts: List<u8>) {
  symbols = samples.symbols(count)
  text = encode_chunks(Codec(symbols, Options { max_block_bytes: limit }), samples.cut(bytes, cuts))
  expect text == Model(symbols, limit).encode(bytes)
}

test "every length matches the model in a large alphabet" {
  symbols = samples.symbols(each(257, 2048, 0x1_0000, 0x1_0100, 70_000))
  large = Codec(symbols, Options { max_block_bytes: 16 })
  model = Model(symbols, 16)
  for size in 0..35 {
    for bytes in [List.filled(size, u8(0)), List.filled(size, u8(255)), samples.noise(size)] {
      expect large.encode(bytes) == model.encode(bytes)
    }
  }
}

test "an input of several pieces matches the model" {
  bytes = samples.noise(10_000)
  expect Codec(samples.decimal).encode(bytes) == Model(samples.decimal, 8).encode(bytes)
}
