// Alphabets and inputs that the other tests share.

import random

pub const decimal = "0123456789"
pub const base32 = "ABCDEFGHIJKLMNOPQRSTUVWXYZ234567"
pub const base64 = "ABCDEFGHIJKLMNOPQRSTUVWXYZabcdefghijklmnopqrstuvwxyz0123456789+/"

pub const z85 =
  `0123456789abcdefghijklmnopqrstuvwxyzABCDEFGHIJKLMNOPQRSTUVWXYZ.-:+=^!/*?&<>()[]{}@%$#`

// A sorted alphabet, which has no spaces and is ASCII up to 94 symbols.
pub fn symbols(count: Size) -> Text {
  var text = ""
  for i in 0..count {
    code = u32('!') + u32(i)
    text.push_char(Char.of(if code < 0xd800 { code } else { code + 0x800 }) else panic("too many"))
  }

  text
}

pub fn noise(size: Size, seed: u64 = 1) -> List<u8> {
  var rng = random.new(seed)
  List.filled_by(size, _ => u8(rng.below(256)))
}

// Cuts the input into chunks of the given sizes, and one more for whatever is left.
pub fn cut(input: [u8], sizes: [u8]) -> List<List<u8>> {
  var chunks = List<List<u8>>(), at = 0
  for size in sizes {
    chunk = input[at..].first_items(size % 16)
    chunks.push(copy chunk)
    at += chunk.size
  }

  chunks.push(copy input[at..])
  chunks
}
