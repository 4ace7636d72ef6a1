import anybase { Codec, Options, TooLong }
import ./samples { Count, Limit }

test "lengths, worked by hand" {
  codec = Codec(samples.base64, Options { line_width: 76, line_break: "\r\n" })
  expect [0, 1, 2, 3, 4].map(bytes => codec.symbol_count(bytes)) == [0, 2, 3, 4, 6]
  expect [0, 57, 58].map(bytes => codec.encoded_length(bytes)) == [0, 76, 80]
  expect [0, 1, 2, 3, 4, 5].map(symbols => codec.max_decoded_size(symbols))
    == [0, none, 1, 2, 3, none]
}

test "the predictions match any real text" (
  count: Count,
  limit: Limit,
  width: Limit?,
  bytes: List<u8>,
) {
  codec = Codec(samples.symbols(count), Options {
    max_block_bytes: limit,
    line_width: width,
    line_break: "—\n",
  })

  text = codec.encode(bytes)
  symbols = text.replace("—\n", "").char_count()
  expect codec.symbol_count(bytes.size) == symbols
  expect codec.encoded_length(bytes.size) == text.char_count()
  expect codec.max_encoded_size(bytes.size) >= text.size
  if count <= 95 { expect codec.max_encoded_size(bytes.size) == text.size }
  if count <= 256 { expect codec.max_decoded_size(symbols) == bytes.size }
}

test "the widest symbols reach the most bytes of UTF-8" {
  codec = Codec("a😀")
  expect codec.max_encoded_size(3) == codec.encode([255, 255, 255]).size
}

test "the widest symbol counts wherever it is in the alphabet" {
  codec = Codec(each("😀a", "€a", "éa", "😀é€a", "a😀é€", "aé😀€", "aé€😀"))
  sizes = List.filled_by(256, byte => codec.encode([u8(byte)]).size)
  expect sizes.max() == codec.max_encoded_size(1)
}

test "in a large alphabet, the decoded size is at most two too large" {
  codec =
    Codec(samples.symbols(each(257, 2048, 0x1_0000, 140_000)), Options { max_block_bytes: 40 })
  for size in 0..90 {
    most = try codec.max_decoded_size(codec.encode(samples.noise(size)).char_count())
    expect size <= most <= size + 2
  }
}

test "the largest sizes are counted or refused, and never wrap" {
  largest = 1 << 56
  expect Codec("🌑🌕").max_encoded_size(largest) == 1 << 61
  expect Codec("01").max_decoded_size(largest) == 1 << 53
  spaced = Codec("01", Options { line_width: 1, line_break: " ".repeat(16) })
  expect spaced.encoded_length(largest) fails TooLong {}
  expect "{TooLong {}}" == "the text would be too long to count"
}
