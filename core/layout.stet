// Works out how many symbols each number of bytes needs, and which block size wastes the least.

import big { Nat }

// The number of symbols in an alphabet. Unicode has fewer characters than the upper bound.
pub type Radix = Int where 2 <= it <= 0x11_0000

pub type BlockLimit = Int where it >= 1

// `widths[n]` is the number of symbols for n bytes. The last entry is for a whole block, and the
// others are for the short endings.
pub type Layout { pub readonly radix: Radix, pub readonly widths: List<Size> }
  where widths.size >= 2

pub fn Layout.new(radix: Radix, max_block_bytes: BlockLimit) -> Layout {
  var widths = narrowest_widths(radix, max_block_bytes)
  widths.truncate(least_wasteful(widths) + 1)
  Layout { radix, widths }
}

pub fn Layout.block_bytes(self) -> Size { @widths.size - 1 }

pub fn Layout.block_symbols(self) -> Size { @widths[@widths.size - 1] }

// Gives each number of bytes in turn the narrowest width that has room for all of its values,
// beside those of the shorter inputs that already have that width. Two lengths can only share a
// width if there are more than 256 symbols.
fn narrowest_widths(radix: Radix, max_bytes: BlockLimit) -> List<Size> {
  base = Nat.from_u64(u64(radix))
  var widths: List<Size> = [0], width: Size = 0
  var values = Nat.from_u64(1), texts = Nat.from_u64(1), used = Nat.from_u64(1)
  for _ in 0..max_bytes {
    values = values.shl(8)
    used = used.add(values)
    while used.compare(texts) > 0 {
      width += 1
      texts = texts.mul(base)
      used = values
    }

    widths.push(width)
  }

  widths
}

// Returns the number of bytes that takes the fewest symbols per byte. A tie goes to the smaller.
fn least_wasteful(widths: [Size]) -> Size {
  require widths.size >= 2

  var best: Size = 1
  for bytes in 2..widths.size {
    if i128(widths[bytes]) * best < i128(widths[best]) * bytes { best = bytes }
  }

  best
}
