// The bytes at the edges of UTF-8's ranges.
const edges: [u8] = [
  0x7f, 0x80, 0x8f, 0x90, 0x9f, 0xa0, 0xbf, 0xc1, 0xc2, 0xdf, 0xe0, 0xe1, 0xed, 0xf0, 0xf1, 0xf4,
  0xf5,
]

test "a piece is cut where the standard library would cut it" {
  for a in edges {
    for b in edges {
      for c in edges {
        for size in 0..=3 {
          text = [a, b, c].first_items(size)
          expect next_piece(text) == text.trim_partial_char()
        }
      }
    }
  }
}

test "an error is located at the end of the longest stream" {
  var decoder = Decoder { reader: Reader { codec: Codec("01"), offset: Int.max_value() - 3 } }
  expect decoder.push("01x") fails DecodeError {
    offset: Int.max_value() - 1,
    problem: :unknown_symbol('x'),
  }
}

test "a stream that's too long for its offsets is refused, and doesn't panic" {
  var decoder = Decoder { reader: Reader { codec: Codec("01"), offset: Int.max_value() - 3 } }
  expect decoder.push("010") == []
  error = DecodeError { offset: Int.max_value(), problem: :too_long }
  expect decoder.push("1") fails error
  expect decoder.push("") fails error
  expect decoder.finish() fails error
  expect "{error}" == "the text is longer than 9223372036854775807 bytes"
}

test "a line can be wider than any list" {
  codec = Codec("01", Options { line_width: Int.max_value() })
  var encoder = Encoder { codec, column: Int.max_value() - 3 }
  expect encoder.push([15]) == "000\n01111"
}
