// Works out how many symbols each number of bytes needs, and which block size wastes the least.

import big { Nat }

// The number of symbols in an alphabet. Unicode has fewer characters than the upper bound.
pub type Radix = Int where 2 <= it <= 0x11_0000

type BlockLimit = Int where it >= 1

// The time to try every size up to a limit grows with its square.
const largest_limit = 10_000

// The limit on a block's size leaves no room for a byte. Both numbers are in bytes.
pub data LimitTooSmall { limit: Int, least: Int }

LimitTooSmall is Shown {
  fn text(self) -> Text {
    "a block limit of {@limit} bytes is too small: the least is {@least}"
  }
}

// The limit on a block's size is more than this alphabet allows. Both numbers are in bytes.
pub data LimitTooLarge { limit: Int, largest: Int }

LimitTooLarge is Shown {
  fn text(self) -> Text {
    "a block limit of {@limit} bytes is too large: this alphabet allows at most {@largest}"
  }
}

pub type Layout {
  pub readonly radix: Radix,

  // `widths[n]` is the number of symbols for n bytes. The last entry is for a whole block, and the
  // others are for the short endings.
  pub readonly widths: List<Size>,

  // The rest follow from those. They're fields so that a `proved require` can name them. If one
  // reaches an ordinary function, an importer with `must not panic` can't rely on it.
  pub readonly block_bytes: Size,
  pub readonly block_symbols: Size,

  // Whether a block's symbols hold exactly its bits, as in base 16, 32 and 64.
  pub readonly is_bit_packed: Bool,
} where block_bytes >= 1, widths.size == block_bytes + 1, block_symbols == widths[block_bytes]
  claim @is_bit_packed
    == (@radix.is_power_of_two() and @radix.trailing_zeros() * @block_symbols == 8 * @block_bytes)
  claim every bytes in 0..@widths.size { @widths[bytes] == width_for(@radix, bytes) }
  claim every bytes in 1..@widths.size {
    bytes <= 3 * @widths[bytes] and @widths[bytes] <= 8 * bytes
  }

pub fn Layout.new(radix: Radix, max_block_bytes: Int) -> Layout
    fails LimitTooSmall | LimitTooLarge {
  claim succeeds == is_allowed_limit(radix, max_block_bytes)
  claim (fails LimitTooSmall) == (max_block_bytes < 1)
  claim if fails LimitTooSmall(error) { error.limit == max_block_bytes and error.least == 1 }
  claim if fails LimitTooLarge(error) {
    error.limit == max_block_bytes and error.largest == largest_limit
  }

  claim if succeeds {
    result.radix == radix and result.block_bytes <= max_block_bytes
  }

  // No size within the limit takes fewer symbols per byte, and each smaller size takes more.
  claim if succeeds {
    every bytes in 1..=max_block_bytes {
      result.block_symbols * bytes <= width_for(radix, bytes) * result.block_bytes
    }
  }

  claim if succeeds {
    every bytes in 1..result.block_bytes {
      result.block_symbols * bytes < width_for(radix, bytes) * result.block_bytes
    }
  }

  if max_block_bytes < 1 { fail LimitTooSmall { limit: max_block_bytes, least: 1 } }
  if max_block_bytes > largest_limit and not can_waste_nothing(radix) {
    fail LimitTooLarge { limit: max_block_bytes, largest: largest_limit }
  }

  var widths = narrowest_widths(radix, max_block_bytes)
  block_bytes = least_wasteful(widths)
  block_symbols = widths[block_bytes]
  prove every bytes in widths.size..=max_block_bytes {
    block_symbols * bytes <= width_for(radix, bytes) * block_bytes
  } by {
    no_size_does_better(radix, block_bytes, widths.size - 1, bytes)
  }

  widths.truncate(block_bytes + 1)
  prove every bytes in 1..widths.size {
    bytes <= 3 * widths[bytes] and widths[bytes] <= 8 * bytes
  } by {
    width_is_bounded(radix, bytes)
  }

  is_bit_packed =
    radix.is_power_of_two() and radix.trailing_zeros() * block_symbols == 8 * block_bytes
  Layout { radix, widths, block_bytes, block_symbols, is_bit_packed }
}

// Returns the most bytes that are written in exactly this many symbols, within one block.
pub fn Layout.longest_in(self, symbols: Size) -> Size? {
  claim (result is none) == not @widths.has(symbols)
  claim if result is some(bytes) { bytes < @widths.size and @widths[bytes] == symbols }
  claim if result is some(bytes) { not @widths[bytes + 1..].has(symbols) }

  @widths.find_last(symbols)
}

// Returns the number of symbols for an input of this size.
pub fn Layout.symbols_for(self, bytes: Size) -> Int {
  claim result == @text_width(bytes)

  bytes / @block_bytes * @block_symbols + @widths[bytes % @block_bytes]
}

// Returns the size of the longest input that has this many symbols, or none if no input does.
pub fn Layout.most_bytes_for(self, symbols: Size) -> Int? {
  claim if result is some(most) { most >= 0 and @text_width(most) == symbols }

  // A buffer of this size is never too small, and with up to 256 symbols it's exactly filled.
  claim every bytes: Size {
    if @text_width(bytes) == symbols {
      result is some(most) and bytes <= most and (@radix > 256 or bytes == most)
    }
  } by {
    size_follows_from_width(self, bytes)
  }

  symbols / @block_symbols * @block_bytes + try @longest_in(symbols % @block_symbols)
}

// Whether some small block's symbols hold exactly its bits, so that the search stops there.
fn can_waste_nothing(radix: Radix) -> Bool { radix <= 256 and radix.is_power_of_two() }

// Gives each number of bytes in turn the narrowest width that has room for all of its values,
// beside those of the shorter inputs that already have that width. Two lengths can only share a
// width if there are more than 256 symbols. It stops early at a size that no other could beat.
fn narrowest_widths(radix: Radix, max_bytes: BlockLimit) -> List<Size> {
  require max_bytes <= largest_limit or can_waste_nothing(radix)

  claim 2 <= result.size <= max_bytes + 1
  claim result.size == max_bytes + 1 or wastes_nothing(radix, result.size - 1)
  claim every bytes in 0..result.size { result[bytes] == width_for(radix, bytes) }

  // Each size takes longer to try than the one before, so trying many more would look like a hang.
  claim result.size - 1 <= 10_000

  proof if can_waste_nothing(radix) { eight_symbols_waste_nothing(radix, radix.trailing_zeros()) }
  base = Nat.from_u64(u64(radix))
  var widths: List<Size> = [0], width: Size = 0
  var values = Nat.from_u64(1), texts = Nat.from_u64(1), used = Nat.from_u64(1)
  for shorter in 0..max_bytes {
    invariant widths.size == shorter + 1, width == width_for(radix, shorter)
    invariant values.value() == Int(256).power(shorter), texts.value() == radix.power(width)
    invariant used.value() == texts_used(radix, shorter)
    invariant if can_waste_nothing(radix) { shorter < radix.trailing_zeros() }

    values = values.shl(8)
    used = used.add(values)
    prove values.value() == Int(256).power(shorter + 1)

    // Even in binary, a byte takes no more than 8 symbols.
    proof width_is_bounded(radix, shorter + 1)
    while width < 8 * (shorter + 1) and used.compare(texts) > 0 {
      decreases 8 * (shorter + 1) - width
      invariant texts.value() == radix.power(width), width >= width_for(radix, shorter)
      invariant if width == width_for(radix, shorter) {
        used.value() == texts_used(radix, shorter) + values.value()
      } else {
        used.value() == values.value()
          and not shares_width(radix, shorter + 1)
          and width <= width_for(radix, shorter + 1)
      }

      width += 1
      texts = texts.mul(base)
      used = values
    }

    proof fewest_digits(radix, values.value(), width)
    widths.push(width)
    if values.compare(texts) == 0 { break }
  }

  widths
}

// Returns the number of bytes that takes the fewest symbols per byte. A tie goes to the smaller.
fn least_wasteful(widths: [Size]) -> Size {
  require widths.size >= 2

  claim 1 <= result < widths.size
  claim every bytes in 1..widths.size { widths[result] * bytes <= widths[bytes] * result }
  claim every bytes in 1..result { widths[result] * bytes < widths[bytes] * result }

  var best: Size = 1
  for bytes in 2..widths.size {
    if i128(widths[bytes]) * best < i128(widths[best]) * bytes { best = bytes }
  }

  best
}

// The rest of this file defines the allowed limits and the format's widths, for the claims.

pub spec fn is_allowed_limit(symbols: Int, limit: Int) -> Bool {
  limit >= 1 and (limit <= 10_000 or symbols is 2 | 4 | 8 | 16 | 32 | 64 | 128 | 256)
}

// The number of symbols in an input's whole blocks and its ending.
pub spec fn Layout.text_width(self, bytes: Int) -> Int {
  bytes / @block_bytes * @block_symbols + width_for(@radix, bytes % @block_bytes)
}

// Inputs of one length share the width of those that are a byte shorter if there's room. Otherwise
// they take the next width that holds them.
pub spec fn width_for(radix: Radix, bytes: Int) -> Int { allotment(radix, bytes).0 }

// How many texts of that width are taken, by this length and by the shorter ones that share it.
pub spec fn texts_used(radix: Radix, bytes: Int) -> Int { allotment(radix, bytes).1 }

// Every text of this length's width stands for an input of this length.
spec fn wastes_nothing(radix: Radix, bytes: Int) -> Bool {
  radix.power(width_for(radix, bytes)) == Int(256).power(bytes)
}

spec fn shares_width(radix: Radix, bytes: Int) -> Bool {
  texts_used(radix, bytes - 1) + Int(256).power(bytes) <= radix.power(width_for(radix, bytes - 1))
}

spec fn allotment(radix: Radix, bytes: Int) -> (Int, Int) {
  claim result.0 >= 0, result.1 >= 1

  if bytes <= 0 { return (0, 1) }
  (width, used) = allotment(radix, bytes - 1)
  values = Int(256).power(bytes)
  if used + values <= radix.power(width) { return (width, used + values) }
  (max(width + 1, digits_for(radix, values)), values)
}

// The fewest digits that can tell `count` things apart.
spec fn digits_for(radix: Radix, count: Int) -> Int {
  claim result >= 0, radix.power(result) >= count
  claim result == 0 or radix.power(result - 1) < count

  if count <= 1 { return 0 }
  fewer = digits_for(radix, count - 1)
  if radix.power(fewer) >= count { fewer } else { fewer + 1 }
}

// Whatever the definition says, no two inputs are ever forced to share a text.
pub proof fn every_input_has_room(radix: Radix, bytes: Int) {
  require bytes >= 0

  claim Int(256).power(bytes) <= texts_used(radix, bytes) <= radix.power(width_for(radix, bytes))

  fewest_digits(radix, Int(256).power(bytes), width_for(radix, bytes))
}

// With up to 256 symbols, marking the endings is free: one symbol fewer couldn't hold the bytes.
pub proof fn no_symbol_is_spare(radix: Radix, bytes: Int) {
  require radix <= 256, bytes >= 1

  claim radix.power(width_for(radix, bytes) - 1) < Int(256).power(bytes)

  if bytes > 1 { no_symbol_is_spare(radix, bytes - 1) }
}

// Eight symbols of this many bits each hold exactly this many bytes.
proof fn eight_symbols_waste_nothing(radix: Radix, bits: Int) {
  require 1 <= bits <= 8, radix == 1 << bits

  claim wastes_nothing(radix, bits)

  power_of_power(2, bits, 8)
  power_of_power(2, 8, bits)
  every_input_has_room(radix, bits)
  no_symbol_is_spare(radix, bits)
  power_grows_with_exponent(radix, 8, width_for(radix, bits) - 1)
  prove width_for(radix, bits) == 8  // Fewer symbols have no room, and more would leave one spare.
}

// A size that's as good as one that wastes nothing is as good as any other.
proof fn no_size_does_better(radix: Radix, best: Int, exact: Int, other: Int) {
  require best >= 1, exact >= 1, other >= 1, wastes_nothing(radix, exact)
  require width_for(radix, best) * exact <= width_for(radix, exact) * best

  claim width_for(radix, best) * other <= width_for(radix, other) * best

  // Compare the two on an input that's a whole number of blocks of each size.
  exact_width = width_for(radix, exact)
  other_width = width_for(radix, other)
  every_input_has_room(radix, other)
  power_grows_with_base(Int(256).power(other), radix.power(other_width), exact)
  power_of_power(256, other, exact)
  power_of_power(256, exact, other)
  power_of_power(radix, other_width, exact)
  power_of_power(radix, exact_width, other)
  power_grows_with_exponent(radix, other_width * exact, exact_width * other)
  prove exact_width * other <= other_width * exact  // So the exact size takes no more symbols.
}

pub proof fn widths_rise(radix: Radix, shorter: Int, longer: Int) {
  require 0 <= shorter <= longer

  claim width_for(radix, shorter) <= width_for(radix, longer)
  claim if shorter < longer and (radix <= 256 or shorter == 0) {
    width_for(radix, shorter) < width_for(radix, longer)
  }

  if shorter < longer {
    widths_rise(radix, shorter, longer - 1)
    if longer > 1 and radix <= 256 { no_symbol_is_spare(radix, longer - 1) }
  }
}

// A symbol holds at least one bit, and less than three bytes.
proof fn width_is_bounded(radix: Radix, bytes: Int) {
  require bytes >= 0

  spec width = width_for(radix, bytes)

  claim bytes <= 3 * width, width <= 8 * bytes

  // The width has room for the bytes, and three bytes have room for any symbol.
  every_input_has_room(radix, bytes)
  power_grows_with_base(radix, 1 << 24, width)
  power_of_power(256, 3, width)

  // Eight symbols have room for any byte.
  if bytes > 0 { width_is_bounded(radix, bytes - 1) }
  power_of_power(2, 8, bytes)
  power_grows_with_base(2, radix, 8 * bytes)
  fewest_digits(radix, Int(256).power(bytes), 8 * bytes)
}

// The number of inputs that are longer than `shorter` bytes, and no longer than `longest`.
pub spec fn inputs_between(shorter: Int, longest: Int) -> Int {
  decreases longest - shorter

  claim result >= 0

  if longest <= shorter {
    0
  } else {
    Int(256).power(longest) + inputs_between(shorter, longest - 1)
  }
}

pub proof fn shared_width_has_room(radix: Radix, shortest: Int, longest: Int) {
  require 1 <= shortest <= longest, width_for(radix, shortest) == width_for(radix, longest)

  claim Int(256).power(shortest) + inputs_between(shortest, longest) <= texts_used(radix, longest)
  claim texts_used(radix, longest) <= radix.power(width_for(radix, longest))

  every_input_has_room(radix, longest)
  if shortest < longest {
    widths_rise(radix, shortest, longest - 1)
    shared_width_has_room(radix, shortest, longest - 1)
  }
}

// Above 256 symbols, a width that a length fills exactly would also be that of the length before.
pub proof fn packed_has_few_symbols(radix: Radix, bytes: Int) {
  require bytes >= 1, radix.power(width_for(radix, bytes)) == Int(256).power(bytes)

  claim radix <= 256

  every_input_has_room(radix, bytes - 1)
  power_grows_with_exponent(radix, width_for(radix, bytes - 1), width_for(radix, bytes))
}

// An ending that's as wide as a block counts as one more block.
proof fn size_follows_from_width(layout: Layout, bytes: Size) {
  spec blocks = bytes / layout.block_bytes
  spec ending = bytes % layout.block_bytes
  spec width = layout.widths[ending]
  spec symbols = layout.text_width(bytes)

  claim if width < layout.block_symbols {
    symbols / layout.block_symbols == blocks and symbols % layout.block_symbols == width
  } else {
    layout.radix > 256
      and symbols / layout.block_symbols == blocks + 1
      and symbols % layout.block_symbols == 0
  }

  claim layout.widths.has(symbols % layout.block_symbols)
  claim every other in ending + 1..layout.widths.size {
    layout.radix > 256 or layout.widths[other] > width
  } by {
    widths_rise(layout.radix, ending, other)
  }

  widths_rise(layout.radix, ending, layout.block_bytes)
}

proof fn fewest_digits(radix: Radix, count: Int, width: Int) {
  require width >= 0

  claim (radix.power(width) >= count) == (width >= digits_for(radix, count))
}
