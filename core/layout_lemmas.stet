part of layout

// Every text of this length's width stands for an input of this length.
spec fn wastes_nothing(radix: Radix, bytes: Int) -> Bool {
  radix.power(width_for(radix, bytes)) == Int(256).power(bytes)
}

spec fn shares_width(radix: Radix, bytes: Int) -> Bool {
  texts_used(radix, bytes - 1) + Int(256).power(bytes) <= radix.power(width_for(radix, bytes - 1))
}

// Whatever the definition says, no two inputs are ever forced to share a text.
pub proof fn every_input_has_room(radix: Radix, bytes: Int) {
  require bytes >= 0

  claim Int(256).power(bytes) <= texts_used(radix, bytes) <= radix.power(width_for(radix, bytes))

  fewest_digits(radix, Int(256).power(bytes), width_for(radix, bytes))
}

// With up to 256 symbols, marking the endings is free: one symbol fewer couldn't hold the bytes.
pub proof fn no_symbol_is_spare(radix: Radix, bytes: Int) {
  require radix <= 256, bytes >= 1

  claim radix.power(width_for(radix, bytes) - 1) < Int(256).power(bytes)

  if bytes > 1 { no_symbol_is_spare(radix, bytes - 1) }
}

// Eight symbols of this many bits each hold exactly this many bytes.
proof fn eight_symbols_waste_nothing(radix: Radix, bits: Int) {
  require 1 <= bits <= 8, radix == 1 << bits

  claim wastes_nothing(radix, bits)

  power_of_power(2, bits, 8)
  power_of_power(2, 8, bits)
  every_input_has_room(radix, bits)
  no_symbol_is_spare(radix, bits)
  power_grows_with_exponent(radix, 8, width_for(radix, bits) - 1)
  prove width_for(radix, bits) == 8  // Fewer symbols have no room, and more would leave one spare.
}

// A size that's as good as one that wastes nothing is as good as any other.
proof fn no_size_does_better(radix: Radix, best: Int, exact: Int, other: Int) {
  require best >= 1, exact >= 1, other >= 1, wastes_nothing(radix, exact)
  require width_for(radix, best) * exact <= width_for(radix, exact) * best

  claim width_for(radix, best) * other <= width_for(radix, other) * best

  // Compare the two on an input that's a whole number of blocks of each size.
  exact_width = width_for(radix, exact)
  other_width = width_for(radix, other)
  every_input_has_room(radix, other)
  power_grows_with_base(Int(256).power(other), radix.power(other_width), exact)
  power_of_power(256, other, exact)
  power_of_power(256, exact, other)
  power_of_power(radix, other_width, exact)
  power_of_power(radix, exact_width, other)
  power_grows_with_exponent(radix, other_width * exact, exact_width * other)
  prove exact_width * other <= other_width * exact  // So the exact size takes no more symbols.
}

pub proof fn widths_rise(radix: Radix, shorter: Int, longer: Int) {
  require 0 <= shorter <= longer

  claim width_for(radix, shorter) <= width_for(radix, longer)
  claim if shorter < longer and (radix <= 256 or shorter == 0) {
    width_for(radix, shorter) < width_for(radix, longer)
  }

  if shorter < longer {
    widths_rise(radix, shorter, longer - 1)
    if longer > 1 and radix <= 256 { no_symbol_is_spare(radix, longer - 1) }
  }
}

// A symbol holds at least one bit, and less than three bytes.
proof fn width_is_bounded(radix: Radix, bytes: Int) {
  require bytes >= 0

  spec width = width_for(radix, bytes)

  claim bytes <= 3 * width, width <= 8 * bytes

  // The width has room for the bytes, and three bytes have room for any symbol.
  every_input_has_room(radix, bytes)
  power_grows_with_base(radix, 1 << 24, width)
  power_of_power(256, 3, width)

  // Eight symbols have room for any byte.
  if bytes > 0 { width_is_bounded(radix, bytes - 1) }
  power_of_power(2, 8, bytes)
  power_grows_with_base(2, radix, 8 * bytes)
  fewest_digits(radix, Int(256).power(bytes), 8 * bytes)
}

pub proof fn shared_width_has_room(radix: Radix, shortest: Int, longest: Int) {
  require 1 <= shortest <= longest, width_for(radix, shortest) == width_for(radix, longest)

  claim Int(256).power(shortest) + inputs_between(shortest, longest) <= texts_used(radix, longest)
  claim texts_used(radix, longest) <= radix.power(width_for(radix, longest))

  every_input_has_room(radix, longest)
  if shortest < longest {
    widths_rise(radix, shortest, longest - 1)
    shared_width_has_room(radix, shortest, longest - 1)
  }
}

// Above 256 symbols, a width that a length fills exactly would also be that of the length before.
pub proof fn packed_has_few_symbols(radix: Radix, bytes: Int) {
  require bytes >= 1, radix.power(width_for(radix, bytes)) == Int(256).power(bytes)

  claim radix <= 256

  every_input_has_room(radix, bytes - 1)
  power_grows_with_exponent(radix, width_for(radix, bytes - 1), width_for(radix, bytes))
}

// An ending that's as wide as a block counts as one more block.
proof fn size_follows_from_width(layout: Layout, bytes: Size) {
  spec blocks = bytes / layout.block_bytes
  spec ending = bytes % layout.block_bytes
  spec width = layout.widths[ending]
  spec symbols = layout.text_width(bytes)

  claim if width < layout.block_symbols {
    symbols / layout.block_symbols == blocks and symbols % layout.block_symbols == width
  } else {
    layout.radix > 256
      and symbols / layout.block_symbols == blocks + 1
      and symbols % layout.block_symbols == 0
  }

  claim layout.widths.has(symbols % layout.block_symbols)
  claim every other in ending + 1..layout.widths.size {
    layout.radix > 256 or layout.widths[other] > width
  } by {
    widths_rise(layout.radix, ending, other)
  }

  widths_rise(layout.radix, ending, layout.block_bytes)
}

proof fn fewest_digits(radix: Radix, count: Int, width: Int) {
  require width >= 0

  claim (radix.power(width) >= count) == (width >= digits_needed(radix, count))
}
