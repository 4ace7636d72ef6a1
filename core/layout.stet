// Works out how many symbols each number of bytes needs, and which block size wastes the least.

part limit
part widths
part layout_lemmas

import big { Nat }

// The number of symbols in an alphabet. Unicode has fewer characters than the upper bound.
pub type Radix = Int where 2 <= it <= 0x11_0000

type BlockLimit = Int where it >= 1

pub type Layout {
  pub readonly radix: Radix,

  // `widths[n]` is the number of symbols for n bytes. The last entry is for a whole block, and the
  // others are for the short endings.
  pub readonly widths: List<Size>,

  // The rest follow from those. They're fields so that a `proved require` can name them. If one
  // reaches an ordinary function, an importer with `must not panic` can't rely on it.
  pub readonly block_bytes: Size,
  pub readonly block_symbols: Size,

  // Whether a block's symbols hold exactly its bits, as in base 16, 32 and 64.
  pub readonly is_bit_packed: Bool,
} where block_bytes >= 1, widths.size == block_bytes + 1, block_symbols == widths[block_bytes]
  claim @is_bit_packed
    == (@radix.is_power_of_two() and @radix.trailing_zeros() * @block_symbols == 8 * @block_bytes)
  claim every bytes in 0..@widths.size { @widths[bytes] == width_for(@radix, bytes) }
  claim every bytes in 1..@widths.size {
    bytes <= 3 * @widths[bytes] and @widths[bytes] <= 8 * bytes
  }

pub fn Layout.new(radix: Radix, max_block_bytes: Int) -> Layout
    fails LimitTooSmall | LimitTooLarge {
  claim succeeds == is_allowed_limit(radix, max_block_bytes)
  claim (fails LimitTooSmall) == (max_block_bytes < 1)
  claim if fails LimitTooSmall(error) { error.limit == max_block_bytes and error.least == 1 }
  claim if fails LimitTooLarge(error) {
    error.limit == max_block_bytes and error.largest == largest_limit
  }

  claim if succeeds {
    result.radix == radix and result.block_bytes <= max_block_bytes
  }

  // No size within the limit takes fewer symbols per byte, and each smaller size takes more.
  claim if succeeds {
    every bytes in 1..=max_block_bytes {
      result.block_symbols * bytes <= width_for(radix, bytes) * result.block_bytes
    }
  }

  claim if succeeds {
    every bytes in 1..result.block_bytes {
      result.block_symbols * bytes < width_for(radix, bytes) * result.block_bytes
    }
  }

  refuse_bad_limit(radix, max_block_bytes)
  var widths = narrowest_widths(radix, max_block_bytes)
  block_bytes = least_wasteful(widths)
  block_symbols = widths[block_bytes]
  prove every bytes in widths.size..=max_block_bytes {
    block_symbols * bytes <= width_for(radix, bytes) * block_bytes
  } by {
    no_size_does_better(radix, block_bytes, widths.size - 1, bytes)
  }

  widths.truncate(block_bytes + 1)
  prove every bytes in 1..widths.size {
    bytes <= 3 * widths[bytes] and widths[bytes] <= 8 * bytes
  } by {
    width_is_bounded(radix, bytes)
  }

  is_bit_packed =
    radix.is_power_of_two() and radix.trailing_zeros() * block_symbols == 8 * block_bytes
  Layout { radix, widths, block_bytes, block_symbols, is_bit_packed }
}

// Returns the most bytes that are written in exactly this many symbols, within one block.
pub fn Layout.longest_in(self, symbols: Size) -> Size? {
  claim (result is none) == not @widths.has(symbols)
  claim if result is some(bytes) { bytes < @widths.size and @widths[bytes] == symbols }
  claim if result is some(bytes) { not @widths[bytes + 1..].has(symbols) }

  @widths.find_last(symbols)
}

// Returns the number of symbols for an input of this size.
pub fn Layout.symbols_for(self, bytes: Size) -> Int {
  claim result == @text_width(bytes)

  bytes / @block_bytes * @block_symbols + @widths[bytes % @block_bytes]
}

// Returns the size of the longest input that has this many symbols, or none if no input does.
pub fn Layout.most_bytes_for(self, symbols: Size) -> Int? {
  claim if result is some(most) { most >= 0 and @text_width(most) == symbols }

  // A buffer of this size is never too small, and with up to 256 symbols it's exactly filled.
  claim every bytes: Size {
    if @text_width(bytes) == symbols {
      result is some(most) and bytes <= most and (@radix > 256 or bytes == most)
    }
  } by {
    size_follows_from_width(self, bytes)
  }

  symbols / @block_symbols * @block_bytes + try @longest_in(symbols % @block_symbols)
}

// Gives each number of bytes in turn the narrowest width that has room for all of its values,
// beside those of the shorter inputs that already have that width. Two lengths can only share a
// width if there are more than 256 symbols. It stops early at a size that no other could beat.
fn narrowest_widths(radix: Radix, max_bytes: BlockLimit) -> List<Size> {
  require max_bytes <= largest_limit or can_waste_nothing(radix)

  claim 2 <= result.size <= max_bytes + 1
  claim result.size == max_bytes + 1 or wastes_nothing(radix, result.size - 1)
  claim every bytes in 0..result.size { result[bytes] == width_for(radix, bytes) }

  // Each size takes longer to try than the one before, so trying many more would look like a hang.
  claim result.size - 1 <= 10_000

  proof if can_waste_nothing(radix) { eight_symbols_waste_nothing(radix, radix.trailing_zeros()) }
  base = Nat.from_u64(u64(radix))
  var widths: List<Size> = [0], width: Size = 0
  var values = Nat.from_u64(1), texts = Nat.from_u64(1), used = Nat.from_u64(1)
  for shorter in 0..max_bytes {
    invariant widths.size == shorter + 1, width == width_for(radix, shorter)
    invariant values.value() == Int(256).power(shorter), texts.value() == radix.power(width)
    invariant used.value() == texts_used(radix, shorter)
    invariant if can_waste_nothing(radix) { shorter < radix.trailing_zeros() }

    values = values.shl(8)
    used = used.add(values)
    prove values.value() == Int(256).power(shorter + 1)

    // Even in binary, a byte takes no more than 8 symbols.
    proof width_is_bounded(radix, shorter + 1)
    while width < 8 * (shorter + 1) and used.compare(texts) > 0 {
      decreases 8 * (shorter + 1) - width
      invariant texts.value() == radix.power(width), width >= width_for(radix, shorter)
      invariant if width == width_for(radix, shorter) {
        used.value() == texts_used(radix, shorter) + values.value()
      } else {
        used.value() == values.value()
          and not shares_width(radix, shorter + 1)
          and width <= width_for(radix, shorter + 1)
      }

      width += 1
      texts = texts.mul(base)
      used = values
    }

    proof fewest_digits(radix, values.value(), width)
    widths.push(width)
    if values.compare(texts) == 0 { break }
  }

  widths
}

// Returns the number of bytes that takes the fewest symbols per byte. A tie goes to the smaller.
fn least_wasteful(widths: [Size]) -> Size {
  require widths.size >= 2

  claim 1 <= result < widths.size
  claim every bytes in 1..widths.size { widths[result] * bytes <= widths[bytes] * result }
  claim every bytes in 1..result { widths[result] * bytes < widths[bytes] * result }

  var best: Size = 1
  for bytes in 2..widths.size {
    if i128(widths[bytes]) * best < i128(widths[best]) * bytes { best = bytes }
  }

  best
}
