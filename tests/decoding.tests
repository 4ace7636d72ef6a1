import anybase { Codec, DecodeError, Options }
import ./helpers { decode_by_byte, decode_chunks }
import ./model { Model }
import ./samples { Count, Limit }

fn pairs_of_bytes() -> Codec { Codec(samples.decimal, Options { max_block_bytes: 2 }) }

test "any bytes come back from any stream" (
  count: Count,
  limit: Limit,
  bytes: List<u8>,
  cuts: List<u8>,
) {
  codec = Codec(samples.symbols(count), Options { max_block_bytes: limit })
  expect decode_chunks(codec, samples.cut(codec.encode(bytes), cuts)) == :bytes(bytes)
}

test "every length comes back, leading zeros included" {
  symbols = samples.symbols(each(2, 10, 40, 64, 255, 256, 257, 2048, 0x1_0000, 0x1_0100))
  codec = Codec(symbols, Options { max_block_bytes: each(2, 16) })
  for size in 0..35 {
    for bytes in [
      List.filled(size, u8(0)),
      List.filled(size, u8(1)),
      List.filled(size, u8(255)),
      samples.noise(size),
    ] {
      expect codec.decode(codec.encode(bytes)) == bytes
    }
  }
}

test "a long text comes back, though its pieces end inside characters" {
  codec = Codec(each("0123456789", "aé€😀z"))
  bytes = samples.noise(10_000)
  expect codec.decode(codec.encode(bytes)) == bytes
}

test "each problem is located" {
  codec = pairs_of_bytes()
  expect codec.decode("65535255") == [255, 255, 255]
  expect codec.decode("0000065536") fails DecodeError { offset: 5, problem: :impossible_block }
  expect codec.decode("00000256") fails DecodeError { offset: 5, problem: :impossible_block }
  expect codec.decode("000000000") fails DecodeError { offset: 5, problem: :impossible_length }
  expect codec.decode("0000001é") fails DecodeError { offset: 7, problem: :unknown_symbol('é') }
  expect codec.decode(['0', 0xff, '0']) fails DecodeError { offset: 1, problem: :not_utf8 }
  expect codec.decode(['0', 0xe2, 0x82]) fails DecodeError { offset: 1, problem: :not_utf8 }
}

test "the first of two problems is reported" {
  expect pairs_of_bytes().decode("99999x") fails DecodeError {
    offset: 0,
    problem: :impossible_block,
  }
}

test "a bad block is located across the edge of a piece" {
  offset = each(4090, 4095, 4100, 8190)
  text = "0".repeat(offset) + "99999" + "0".repeat(5000)
  expect pairs_of_bytes().decode(text) fails DecodeError { offset, problem: :impossible_block }
}

test "an ending that's as wide as a block can only come last" {
  codec = Codec(samples.symbols(0x1_0100), Options { max_block_bytes: 2 })
  block = codec.encode([1, 2])
  ending = codec.encode([3])
  expect codec.decode(block + ending) == [1, 2, 3]
  expect codec.decode(block + ending + block) fails DecodeError {
    offset: block.size,
    problem: :impossible_block,
  }
}

test "a decoder that has failed stays failed" {
  var decoder = pairs_of_bytes().decoder()
  expect decoder.push("00x") fails DecodeError { offset: 2, .. }
  expect decoder.push("000") fails DecodeError { offset: 2, .. }
  expect decoder.finish() fails DecodeError { offset: 2, .. }
}

test "a bad block, a bad length and bad UTF-8 each have a message that says where" {
  expect decoding_message("0000065536") == "no input gives the block at byte 5"
  expect decoding_message("000000000") == "the last block, at byte 5, has an impossible length"
  expect decoding_message([0x30, 0xff]) == "the text isn't UTF-8 at byte 1"
}

fn decoding_message(text: [u8]) -> Text {
  _ = pairs_of_bytes().decode(text) catch error { return "{error}" }
  "accepted"
}

test "an error's message shows a character that can't be seen" {
  error = DecodeError { offset: 3, problem: :unknown_symbol('\t') }
  expect "{error}" == "U+0009 at byte 3 isn't in the alphabet"
}

// Mostly symbols of 1 to 4 bytes, with some strangers and some broken UTF-8.
const fragments: List<List<u8>> = [
  copy "a".bytes,
  copy "é".bytes,
  copy "€".bytes,
  copy "😀".bytes,
  copy "z".bytes,
  copy "?".bytes,
  copy "ß".bytes,
  [0xe2],
  [0xf0, 0x9f],
  [0x80],
  [0xff],
]

test "damaged text is refused or is an encoding, however it's cut" (
  limit: Limit,
  picks: List<u8>,
  cuts: List<u8>,
) {
  codec = Codec("aé€😀z", Options { max_block_bytes: limit })
  text = picks.flat_map(pick => fragments[if pick < 244 { pick % 5 } else { pick % 11 }])
  outcome = decode_chunks(codec, [text])
  expect outcome == Model("aé€😀z", limit).decode(text, "")
  expect decode_chunks(codec, samples.cut(text, cuts)) == outcome
  expect decode_by_byte(codec, text) == outcome
  if outcome is :bytes(bytes) { expect codec.encode(bytes).bytes == text }
}

test "of all short texts, exactly the encodings are accepted" {
  codec = Codec("abc", Options { max_block_bytes: each(1, 2) })
  for width in 0..=7 {
    var accepted = 0
    for number in 0..Int(3).pow(width) {
      text = List.filled_by(width, i => 'a' + u8(number / Int(3).pow(i) % 3))
      bytes = codec.decode(text) catch _ { continue }
      expect codec.encode(bytes).bytes == text
      accepted += 1
    }

    expect accepted == match width {
      0 => 1
      6 => 256
      else => 0
    }
  }
}
