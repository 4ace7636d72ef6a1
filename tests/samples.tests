// Alphabets and inputs that the other tests share.

import random

// What generated tests draw: the size of an alphabet, a block limit and a line width.
pub type Count = Int where 2 <= it <= 300
pub type Limit = Int where 1 <= it <= 20
pub type Width = Int where 1 <= it <= 12

pub const decimal = "0123456789"
pub const hex = "0123456789abcdef"
pub const capital_hex = "0123456789ABCDEF"
pub const crockford = "0123456789ABCDEFGHJKMNPQRSTVWXYZ"
pub const base32 = "ABCDEFGHIJKLMNOPQRSTUVWXYZ234567"
pub const base64 = "ABCDEFGHIJKLMNOPQRSTUVWXYZabcdefghijklmnopqrstuvwxyz0123456789+/"

pub const z85 =
  `0123456789abcdefghijklmnopqrstuvwxyzABCDEFGHIJKLMNOPQRSTUVWXYZ.-:+=^!/*?&<>()[]{}@%$#`

// A sorted alphabet, which has no spaces and is ASCII up to 94 symbols.
pub fn symbols(count: Size) -> Text { Text.from_chars(List.filled_by(count, i => symbol(i))) }

pub fn symbol(position: Size) -> Char {
  code = u32('!') + u32(position)
  Char.of(if code < 0xd800 { code } else { code + 0x800 }) else panic("too many")
}

pub fn ideographs(count: Size) -> Text {
  Text.from_chars(List.filled_by(count, i => Char.of(u32(0x4e00 + i)) else panic("too many")))
}

pub fn noise(size: Size, seed: u64 = 1) -> List<u8> {
  var rng = random.new(seed)
  List.filled_by(size, _ => u8(rng.below(256)))
}

// Cuts the input into chunks of the given sizes, and one more for whatever is left.
pub fn cut(input: [u8], sizes: [u8]) -> List<List<u8>> {
  var chunks = List<List<u8>>(), at = 0
  for size in sizes {
    chunk = input[at..].first_items(size % 16)
    chunks.push(copy chunk)
    at += chunk.size
  }

  chunks.push(copy input[at..])
  chunks
}
