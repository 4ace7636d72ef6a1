import anybase { Codec, DecodeError, Options }
import ./helpers { encode_chunks, expect_bytes, expect_error }
import ./model { Model }
import ./samples { Count, Width, hex }

test "breaks go between lines, and not after the last" {
  codec = Codec(hex, Options { line_width: 4 })
  expect codec.encode([]) == ""
  expect codec.encode([1, 2]) == "0102"
  expect codec.encode([1, 2, 3, 4, 5]) == "0102\n0304\n05"
}

test "a break can be any text, and can fall inside a block or an ending" {
  codec = Codec(samples.decimal, Options { max_block_bytes: 2, line_width: 3, line_break: " · " })
  expect codec.encode([255, 255, 7]) == "655 · 350 · 07"
  expect codec.decode("655 · 350 · 07") == [255, 255, 7]
}

test "an empty break adds nothing to the text, and makes nothing a separator" {
  codec = Codec(hex, Options { line_width: 3, line_break: "" })
  expect codec.encode([1, 2, 3, 4]) == "01020304"
  expect codec.encoded_length(4) == 8
  expect_error(codec, "01\n", :unknown_symbol('\n'), 2)
}

test "a separator doesn't end a text, so two texts in a row can decode as one" {
  codec = Codec(samples.base64, Options { ignored: "\n" })
  expect codec.encode("a") == "YQ"
  expect_bytes(codec, "YQ\nYQ", [0x61, 0x06, 0x10])
}

test "separators are skipped wherever they are" {
  codec = Codec(hex, Options { line_width: 4, line_break: "\r\n", ignored: "- " })
  expect codec.decode("\n0-1 0\r203\r\n") == [1, 2, 3]
  expect codec.decode(" - ") == []
}

test "nothing is skipped unless it's asked for" {
  expect Codec(hex).decode("01\n") fails DecodeError { offset: 2, problem: :unknown_symbol('\n') }
}

test "a separator can't be a symbol" {
  expect Codec("ab-", Options { ignored: " -" }) fails :separator_is_symbol('-')
  expect Codec("ab\n", Options { line_width: 9 }) fails :separator_is_symbol('\n')
  expect Codec("ab\n").encode([2]) == "aaaaa\n"
}

test "an offset counts separators, and points at a block's first symbol" {
  codec = Codec(samples.decimal, Options { max_block_bytes: 2, ignored: "-—" })
  gap = "—".repeat(each(0, 1, 3000))
  error = DecodeError { offset: 6 + gap.size, problem: :impossible_block }
  expect codec.decode("00000-{gap}9-9{gap}999-{gap}") fails error
  expect codec.decode("-0{gap}0{gap}") fails DecodeError { offset: 1, problem: :impossible_length }
}

test "any stream has the model's symbols in full lines" (
  count: Count,
  width: Width,
  bytes: List<u8>,
  cuts: List<u8>,
) {
  symbols = samples.symbols(count)
  codec = Codec(symbols, Options { line_width: width, line_break: "\r\n" })
  text = encode_chunks(codec, samples.cut(bytes, cuts))
  expect text == Model(symbols, 8).encode_in_lines(bytes, width, "\r\n")
  expect codec.decode(text) == bytes
}
