// # Bytes in any alphabet
// A binary-to-text codec for an alphabet of your choice.

pub module

// Text is often untrusted, so every index and sum has to be proved safe.
must not panic

part encoder
part decoder
part lengths
part definitions
part encoder_lemmas
part decoder_lemmas
part lengths_lemmas

import ./core/alphabet {
  Alphabet, digits_are_symbols, digits_join, is_usable, readable_join, readable_prefix,
  retyped_is_read_alike, retyped_starts_alike, separators_are_skipped, symbol_is_read,
  symbols_keep_order, usable_in_any_order,
}
import ./core/base { Base, Shape }
import ./core/check {
  Check, Remainder, check_is_the_smallest, is_slip, slip_is_seen, first_remainder, holding_joins,
  is_allowed_check, is_largest_check, remainders_join,
}
import ./core/endings
import ./core/format {
  agreeing_blocks, blocks_have_room, blocks_were_read, digits_keep_order, ending_is_left,
  input_digits, input_has_width, input_join, inputs_differ, is_impossible, is_whole, leftover,
  leftover_grows_or_goes, leftover_join, spells_ending, starts_with_block,
}
import ./core/group { Digit }
import ./core/layout { Layout, is_allowed_limit, width_for }
import ./core/numerals { are_digits }
import ./core/offsets { Offsets, Scanned }

pub type AlphabetError = alphabet.AlphabetError
pub type LimitTooSmall = layout.LimitTooSmall
pub type LimitTooLarge = layout.LimitTooLarge
pub type CheckOutOfRange = check.CheckOutOfRange

// The width of a line leaves no room for a symbol. Both numbers are in symbols.
pub data WidthTooSmall { width: Int, least: Int }

WidthTooSmall is Shown {
  fn text(self) -> Text {
    "a line width of {@width} symbols is too small: the least is {@least}"
  }
}

// No option needs this, since `Codec.new` tests its own numbers. It's for a caller that would
// rather refuse one below 1 as it reads it, as the demo does on its command line.
pub type Positive = Int where it >= 1

// Any number can be given here. `Codec.new` fails if one isn't allowed.
pub data Options {
  // The most bytes in a block, which is at least 1. A larger limit may save symbols, but the time
  // to make the codec, and to convert one block, grows with its square. So one above 10,000 is
  // refused, except with 2, 4, 8 … or 256 symbols, where it costs no time.
  max_block_bytes: Int = 8,

  // Puts the symbols in order of their codes, so that inputs of equal length sort like their texts.
  sortable: Bool = false,

  // The number of symbols on each line, which is at least 1, or none for one unbroken line.
  line_width: Int? = none,

  // What goes between lines. If there's a `line_width`, decoding skips these characters anywhere.
  line_break: Text = "\n",

  // Other characters that decoding skips.
  ignored: Text = "",

  // The number of symbols that end the text and let decoding refuse a mistyped one, or none for no
  // check. With r symbols in the alphabet, it has to be at least 2, and r to its power at most
  // 2^48.
  check_symbols: Int? = none,

  // Makes decoding take a symbol from A to Z or a to z in either case. The other form of such a
  // symbol then can't be a symbol or a separator. Encoding is the same either way.
  ignore_case: Bool = false,
}

// A codec never changes, and is cheap to copy.
pub type Codec {
  // proved.stet reads the internal fields. Callers can't.
  internal readonly alphabet: Frozen<Alphabet>,
  internal readonly layout: Frozen<Layout>,
  base: Frozen<Base>,
  lines: Frozen<Lines>?,
  internal readonly check: Frozen<Check>,
}
  claim @layout.radix == @alphabet.symbols.size, @base.radix == @layout.radix
  claim @check.radix == @layout.radix
  claim if @lines is some(lines) { @alphabet.is_skipped(lines.separator) }

data Lines { width: Positive, separator: Text }

fn Lines.new(width: Int, separator: Str) -> Lines fails WidthTooSmall {
  if width < 1 { fail WidthTooSmall { width, least: 1 } }
  Lines { width, separator }
}

// Each character of `symbols` is one symbol, and the first stands for zero.
pub fn Codec.new(symbols: Str, options: Options = Options {}) -> Codec
    fails AlphabetError | LimitTooSmall | LimitTooLarge | CheckOutOfRange | WidthTooSmall {
  spec given = symbols.char_list()
  spec skipped = options.separators().char_list()
  spec has_alphabet = is_usable(given, skipped, options.ignore_case)
  spec has_blocks = has_alphabet and is_allowed_limit(given.size, options.max_block_bytes)
  spec has_check = has_blocks and is_allowed_check(given.size, options.check_symbols)
  spec is_too_narrow = options.line_width is some(width) and width < 1

  claim terminates
  claim succeeds == (has_check and not is_too_narrow)

  // Wrong symbols or separators are reported first, and then the limit, the check and the width.
  claim (fails AlphabetError) == not has_alphabet
  claim (fails LimitTooSmall) == (has_alphabet and options.max_block_bytes < 1)
  claim (fails CheckOutOfRange) == (has_blocks and not has_check)
  claim (fails WidthTooSmall) == (has_check and is_too_narrow)

  // Each error has the number that was given, and what's allowed.
  claim if fails LimitTooSmall(error) {
    error.limit == options.max_block_bytes and error.least == 1
  }

  claim if fails LimitTooLarge(error) {
    error.limit == options.max_block_bytes and error.largest == 10_000
  }

  claim if fails CheckOutOfRange(error) {
    error.symbols == options.check_symbols and is_largest_check(given.size, error.largest)
  }

  claim if fails WidthTooSmall(error) { error.width == options.line_width and error.least == 1 }

  claim if succeeds { result.check_symbols() == (options.check_symbols else 0) }

  claim if succeeds {
    result.alphabet.symbols == (if options.sortable { given.sorted() } else { given })
      and result.alphabet.separators == skipped
      and result.alphabet.ignores_case == options.ignore_case
      and (not options.sortable or result.keeps_order())
  }

  claim if succeeds {
    if result.lines is some(lines) {
      options.line_width == lines.width and lines.separator == options.line_break
    } else {
      options.line_width is none
    }
  }

  // The block is within the limit, and no other size within it takes fewer symbols per byte.
  claim if succeeds {
    result.block_bytes() <= options.max_block_bytes and every bytes in 1..=options.max_block_bytes {
      result.block_symbols() * bytes <= width_for(result.layout.radix, bytes) * result.block_bytes()
    }
  }

  separators = options.separators()
  var chars = symbols.char_list()
  if options.sortable { chars.sort() }
  proof usable_in_any_order(chars, given, skipped, options.ignore_case)

  // If several things are wrong, the first of these four steps to fail gives the error.
  chosen = Alphabet(chars, separators.char_list(), options.ignore_case)
  block_layout = Layout(chosen.radix(), options.max_block_bytes)
  text_check = Check(chosen.radix(), options.check_symbols)
  lines = options.line_width.map(width => Frozen.of(Lines(width, options.line_break)))

  proof if options.line_width is not none { separators_are_skipped(chosen, options.line_break) }
  Codec {
    layout: Frozen.of(block_layout),
    base: Frozen.of(Base(chosen.radix())),
    check: Frozen.of(text_check),
    lines,
    alphabet: Frozen.of(chosen),
  }
}

fn Options.separators(self) -> Text {
  if @line_width is none { @ignored } else { @ignored + @line_break }
}

// The symbols, starting with the one that stands for zero.
pub fn Codec.symbols(self) -> Text { Text.from_chars(@alphabet.symbols) }

// Whether inputs of equal length sort like their texts, compared by bytes or by character codes.
pub fn Codec.keeps_order(self) -> Bool {
  claim result == @alphabet.is_ascending()

  @alphabet.symbols.is_sorted()
}

// The number of bytes in a whole block.
pub fn Codec.block_bytes(self) -> Size { @layout.block_bytes }

// The number of symbols that a whole block becomes.
pub fn Codec.block_symbols(self) -> Size { @layout.block_symbols }

// The number of check symbols that end each text, which is 0 if there's no check.
pub fn Codec.check_symbols(self) -> Size { @check.width }

fn Codec.shape(self) -> Shape { Shape { bytes: @block_bytes(), digits: @block_symbols() } }

// Long input is handled in pieces of about this many bytes, so that their digits stay in the cache.
const piece_size = 4096
