// Alphabets and inputs that the other tests share.

import anybase { Codec }
import random
import ./model { Outcome }

pub const decimal = "0123456789"
pub const crockford = "0123456789ABCDEFGHJKMNPQRSTVWXYZ"
pub const base32 = "ABCDEFGHIJKLMNOPQRSTUVWXYZ234567"
pub const base64 = "ABCDEFGHIJKLMNOPQRSTUVWXYZabcdefghijklmnopqrstuvwxyz0123456789+/"

pub const z85 =
  `0123456789abcdefghijklmnopqrstuvwxyzABCDEFGHIJKLMNOPQRSTUVWXYZ.-:+=^!/*?&<>()[]{}@%$#`

// A sorted alphabet, which has no spaces and is ASCII up to 94 symbols.
pub fn symbols(count: Size) -> Text { Text.from_chars(List.filled_by(count, i => symbol(i))) }

pub fn symbol(position: Size) -> Char {
  code = u32('!') + u32(position)
  Char.of(if code < 0xd800 { code } else { code + 0x800 }) else panic("too many")
}

pub fn ideographs(count: Size) -> Text {
  Text.from_chars(List.filled_by(count, i => Char.of(u32(0x4e00 + i)) else panic("too many")))
}

pub fn noise(size: Size, seed: u64 = 1) -> List<u8> {
  var rng = random.new(seed)
  List.filled_by(size, _ => u8(rng.below(256)))
}

// Cuts the input into chunks of the given sizes, and one more for whatever is left.
pub fn cut(input: [u8], sizes: [u8]) -> List<List<u8>> {
  var chunks = List<List<u8>>(), at = 0
  for size in sizes {
    chunk = input[at..].first_items(size % 16)
    chunks.push(copy chunk)
    at += chunk.size
  }

  chunks.push(copy input[at..])
  chunks
}

pub fn decode_chunks(codec: Codec, chunks: [List<u8>]) -> Outcome {
  {
    var decoder = codec.decoder(), bytes = List<u8>()
    for chunk in chunks { bytes.append(decoder.push(chunk)) }
    Outcome.bytes(bytes + decoder.finish())
  } catch error {
    :error(error)
  }
}
