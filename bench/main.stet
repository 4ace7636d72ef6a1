// Times a stream in each direction, and short inputs one at a time. Rates are of the raw bytes.

import anybase { Codec, Options }
import random

const chunk_size = 65_536
const stream_size = 64 * 1024 * 1024
const key_count = 500_000

fn symbols_from(first: u32, count: Size) -> Text {
  Text.from_chars(List.filled_by(count, i => Char.of(first + u32(i)) else panic("not a character")))
}

fn rate(start: MonotonicTime) -> Text {
  "{(F64(stream_size) / 1e6 / (Clock.monotonic() - start).float_seconds()).to_fixed(0)} MB/s".pad_start(
    10
  )
}

fn time(name: Str, codec: Codec, bytes: [u8]) {
  var start = Clock.monotonic(), encoder = codec.encoder(), text_size = 0
  for chunk in bytes.chunks(chunk_size) { text_size += encoder.push(chunk).size }
  text_size += encoder.finish().size
  encoding = rate(start)

  text = codec.encode(bytes)
  start = Clock.monotonic()
  var decoder = codec.decoder(), size = 0
  for chunk in text.bytes.chunks(chunk_size) { size += decoder.push(chunk).size }
  size += decoder.finish().size
  decoding = rate(start)
  if text_size != text.size or size != bytes.size { panic("{name} lost some of its input") }

  start = Clock.monotonic()
  for key in bytes[..16 * key_count].chunks(16) {
    if codec.decode(codec.encode(key)) != key { panic("{name} changed a key") }
  }

  nanoseconds = (Clock.monotonic() - start).micros() * 1000 / key_count
  block = "{codec.block_bytes()} in {codec.block_symbols()}"
  Console.print(
    "{name.pad_end(20)}{block.pad_end(10)}{encoding}{decoding}{"{nanoseconds} ns".pad_start(12)}"
  )
}

fn main() {
  var rng = random.new(1)
  bytes = List.filled_by(stream_size, _ => u8(rng.below(256)))
  Console.print("alphabet            block         encode    decode 16 B, both")
  for count in [10, 16, 40, 58, 64, 85] {
    time("{count} ASCII", Codec(symbols_from('!', count)), bytes)
  }

  time("64 ASCII, in lines", Codec(symbols_from('!', 64), Options { line_width: 76 }), bytes)
  time("62 ASCII", Codec(symbols_from('!', 62), Options { max_block_bytes: 32 }), bytes)
  time("2048 CJK", Codec(symbols_from(0x4e00, 2048)), bytes)
  for count in [10, 64] {
    time(
      "{count} ASCII, checked",
      Codec(symbols_from('!', count), Options { check_symbols: 4 }),
      bytes,
    )
  }
}
