import anybase { Codec, Options }
import tasks
import ./model { Model }
import ./samples

test "an alphabet of every character works, with three lengths sharing a width" {
  set_time_limit(120s)
  symbols =
    samples.symbols(0x11_0000 - 0x800 - 33) + Text.from_chars(List.filled_by(33, i => Char(u8(i))))
  codec = Codec(symbols)
  model = Model(symbols, 8)
  expect model.widths == [0, 1, 1, 2, 2, 2]
  for size in 0..=11 {
    for bytes in [List.filled(size, u8(0)), List.filled(size, u8(1)), List.filled(size, u8(255))] {
      text = codec.encode(bytes)
      expect text == model.encode(bytes)
      expect codec.decode(text) == bytes
    }
  }
}

test "a block can be wider than a piece" {
  codec = Codec(samples.decimal, Options { max_block_bytes: 10_000 })
  expect codec.block_symbols() > 4096
  bytes = samples.noise(codec.block_bytes() + 100)
  expect codec.decode(codec.encode(bytes)) == bytes
}

test "base 16 is made at once, however high the limit" {
  codec = Codec(samples.hex, Options { max_block_bytes: 1 << 20 })
  expect codec.encode([1, 255]) == "01ff"
}

type AnyLimit = Int where it >= 1

test "any alphabet that can waste nothing gets the model's block at once" (limit: AnyLimit) {
  for bits in 1..=8 {
    symbols = samples.symbols(1 << bits)
    for max_block_bytes in [limit, Int.max_value()] {
      codec = Codec(symbols, Options { max_block_bytes })
      expect codec.block_bytes() == Model(symbols, min(max_block_bytes, 16)).block
    }
  }
}

// This relies on the limit on a test's steps, so it mustn't call `set_time_limit`.
test "separators after an ending that's as wide as a block are passed over quickly" {
  codec = Codec(samples.symbols(5000), Options { max_block_bytes: 1000, ignored: " " })
  bytes = samples.noise(codec.block_bytes() - 1)
  expect codec.symbol_count(bytes.size) == codec.block_symbols()

  var decoder = codec.decoder()
  expect decoder.push(codec.encode(bytes)) == []
  for _ in 0..200_000 { expect decoder.push(" ") == [] }
  expect decoder.finish() == bytes
}

test "streams that share a codec don't disturb each other" {
  codec = Codec(samples.decimal, Options { line_width: 9 })
  inputs = List.filled_by(4, i => samples.noise(50 + i, u64(i)))
  texts = tasks.map(inputs, bytes => {
    var encoder = codec.encoder(), text = ""
    for chunk in bytes.chunks(3) {
      text.add(encoder.push(chunk))
      _ = tasks.sleep(1ms)
    }

    text + encoder.finish()
  })

  expect texts == inputs.map(bytes => codec.encode(bytes))
}
