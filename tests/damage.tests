// Compares the package with the model on generated alphabets, options, inputs and damage.

import anybase { Codec, Options }
import random { Rng }
import ./helpers { decode_by_byte, decode_chunks, encode_chunks }
import ./model { Model, Outcome, other_form }
import ./samples

// Characters that no generated alphabet has.
const ignored = " \u{10fff0}"
const line_break = "\r\n\u{10fff1}"
const strangers = "\t\u{0}\u{10ffff}"

// Cut off, stray, overlong, a surrogate, and too high.
const broken: List<List<u8>> = [
  [0xc3],
  [0xe2, 0x82],
  [0xf0, 0x9f, 0x98],
  [0x80],
  [0xff],
  [0xc0, 0xb0],
  [0xe0, 0x80],
  [0xed, 0xa0, 0x80],
  [0xf4, 0x90, 0x80, 0x80],
]

data Setup { codec: Codec, model: Model, line_width: Int?, separators: Text }

// The alphabet is shuffled. It starts in ASCII, or just before its characters get wider.
fn Setup.new(count: Size, limit: Size, has_check: Bool, edit rng: Rng) -> Setup {
  // The model is slow to find a large prime, so a check has at most 2^32 values.
  longest_check = max(2, 32 / count.bit_width())
  check_symbols: Int? = if has_check { 2 + rng.below(longest_check - 1) } else { none }
  skipped = pick([0, 0, 90, 2010, 63_450], edit rng)
  var symbols = List.filled_by(count, i => samples.symbol(skipped + i))
  rng.shuffle(edit symbols)
  Setup.of(symbols, limit, edit rng, check_symbols)
}

fn Setup.of(
  symbols: [Char],
  limit: Size,
  edit rng: Rng,
  check_symbols: Int?,
  ignore_case: Bool = false,
) -> Setup {
  line_width: Int? = if rng.below(2) == 0 { none } else { 1 + rng.below(12) }
  options = Options {
    max_block_bytes: limit,
    line_width,
    line_break,
    ignored: pick(["", ignored], edit rng),
    check_symbols,
    ignore_case,
  }

  Setup {
    codec: Codec(Text.from_chars(symbols), options),
    model: Model(Text.from_chars(symbols), limit, check_symbols else 0, ignore_case),
    line_width,
    separators: options.ignored + if line_width is none { "" } else { line_break },
  }
}

fn pick<T: Copy>(choices: [T], edit rng: Rng) -> T { choices[rng.below(choices.size)] }

// Zeros, ones and 255s are at the edges of the endings' ranges.
fn input(size: Size, edit rng: Rng) -> List<u8> {
  if rng.below(2) == 0 { return List.filled_by(size, _ => u8(rng.below(256))) }
  List.filled_by(size, _ => pick([u8(0), 1, 255], edit rng))
}

fn cut(text: [u8], edit rng: Rng) -> List<List<u8>> {
  samples.cut(text, List.filled_by(rng.below(20), _ => u8(rng.below(256))))
}

fn Setup.symbol(self, edit rng: Rng) -> Char {
  symbols = @model.symbols
  symbols[pick([0, 1, symbols.size - 1, rng.below(symbols.size)], edit rng)]
}

fn Setup.damaged(self, text: Str, edit rng: Rng) -> List<u8> {
  var parts = text.char_list().map(char => "{char}".into_bytes())
  for _ in 0..1 + rng.below(3) {
    at = rng.below(parts.size + 1)
    symbol = "{@symbol(edit rng)}".into_bytes()
    match rng.below(8) {
      0 => parts.truncate(at)
      1 => if at < parts.size { _ = parts.remove(at) }
      2 | 3 => if at < parts.size { parts[at] = symbol }
      4 => parts.insert(at, symbol)
      5 => parts.insert(at, "{pick((ignored + line_break).char_list(), edit rng)}".into_bytes())
      6 => parts.insert(at, "{pick(strangers.char_list(), edit rng)}".into_bytes())
      else => parts.insert(at, pick(broken, edit rng))
    }
  }

  parts.flat_map(part => part)
}

// Compares the codec with the model on one input, and then on a damaged copy of its text, whose
// outcome it returns.
fn Setup.compare(self, size: Size, edit rng: Rng) -> Outcome {
  bytes = input(size, edit rng)
  text = encode_chunks(@codec, cut(bytes, edit rng))
  expect text == @model.encode_in_lines(bytes, @line_width, line_break)
  expect @codec.encoded_length(size) == text.char_count()
  expect @codec.max_encoded_size(size) >= text.size
  expect decode_chunks(@codec, cut(text, edit rng)) == :bytes(bytes)

  // Doubling the text puts blocks after its ending.
  damaged = @damaged(if rng.below(8) == 0 { text + text } else { text }, edit rng)
  outcome = @model.decode(damaged, @separators)
  expect decode_chunks(@codec, [damaged]) == outcome
  expect decode_chunks(@codec, cut(damaged, edit rng)) == outcome
  expect decode_by_byte(@codec, damaged) == outcome
  if @model.ignore_case {
    expect decode_chunks(@codec, cut(@retyped(text, edit rng), edit rng)) == :bytes(bytes)
    retyped = @retyped(damaged, edit rng)
    expect @model.decode(retyped, @separators) == outcome
    expect decode_chunks(@codec, [retyped]) == outcome
    expect decode_chunks(@codec, cut(retyped, edit rng)) == outcome
  }

  outcome
}

// Puts about half of the symbols that are letters in their other case.
fn Setup.retyped(self, text: [u8], edit rng: Rng) -> List<u8> {
  var typed = copy text
  for edit byte in typed {
    other = other_form(Char(byte)) else continue
    if @model.digits.has(Char(byte)) and rng.below(2) == 0 { byte = u8(Int(other)) }
  }

  typed
}

fn Setup.compare_short_inputs(self, count: Size, edit rng: Rng) -> List<Outcome> {
  List.filled_by(count, _ => @compare(rng.below(3 * @codec.block_bytes() + 2), edit rng))
}

// These go further than the other tests' `Count` and `Limit`.
type WideCount = Int where 2 <= it <= 5000
type WideLimit = Int where 1 <= it <= 24

test "any text and its damage match the model" (count: WideCount, limit: WideLimit, seed: u64) {
  for has_check in [false, true] {
    var rng = random.new(seed)
    _ = Setup(count, limit, has_check, edit rng).compare_short_inputs(5, edit rng)
  }
}

test "damage matches the model in bit-packed alphabets and their neighbors" (
  limit: WideLimit,
  seed: u64,
) {
  var rng = random.new(seed)
  count = max(2, (2 << rng.below(12)) + pick([0, 0, 0, -1, 1], edit rng))
  _ = Setup(count, limit, has_check: false, edit rng).compare_short_inputs(5, edit rng)
}

test "damage matches the model where a check may be longer than a block" (
  limit: WideLimit,
  seed: u64,
) {
  var rng = random.new(seed)
  count = pick([2, 3, 10, 16, 64, 256, 257], edit rng)
  _ = Setup(count, limit, has_check: true, edit rng).compare_short_inputs(5, edit rng)
}

test "damage matches the model in alphabets so large that lengths share a width" {
  set_time_limit(120s)
  has_check = each(false, true)
  count = if has_check {
    each(4096, 0x1_0100)
  } else {
    each(0xffff, 0x1_0000, 0x1_00ff, 0x1_0100, 300_000)
  }

  var rng = random.new(u64(count))
  _ = Setup(count, each(2, 9), has_check, edit rng).compare_short_inputs(200, edit rng)
}

test "damage matches the model in texts of several pieces" {
  set_time_limit(120s)
  has_check = each(false, true)
  count = each(10, 64, 2048)
  var rng = random.new(u64(count))
  for _ in 0..4 {
    _ = Setup(count, 8, has_check, edit rng).compare(4000, edit rng)
  }
}

test "the damage leads to every problem, and without a check sometimes to other bytes" {
  has_check = each(false, true)
  var rng = random.new(1)
  outcomes = Setup(each(10, 64), 8, has_check, edit rng).compare_short_inputs(200, edit rng)
  problems = outcomes.filter_map(outcome => if outcome is :error(e) { e.problem } else { none })
  expect problems.has(:not_utf8) and problems.any(problem => problem is :unknown_symbol(_))
  expect problems.has(:impossible_block) and problems.has(:impossible_length)
  expect problems.has(:wrong_check) == has_check
  expect has_check or problems.size < outcomes.size
}

// The alphabet has some of the letters, each in either form, among characters that have no other.
fn Setup.ignoring_case(limit: Size, edit rng: Rng) -> Setup {
  var symbols = pick(["", "0123456789@[`\{", "019éÉß\u{17f}\u{212a}"], edit rng).char_list()
  for capital in samples.base32[..26].chars {
    symbols.push(pick([capital, capital.lower_ascii()], edit rng))
  }

  rng.shuffle(edit symbols)
  symbols.truncate(pick([16, 32, 2 + rng.below(symbols.size - 1)], edit rng))
  check_symbols: Int? = if rng.below(2) == 0 { none } else { 2 + rng.below(3) }
  Setup.of(symbols, limit, edit rng, check_symbols, ignore_case: true)
}

test "with case ignored, any text and its damage match the model" (limit: WideLimit, seed: u64) {
  var rng = random.new(seed)
  _ = Setup.ignoring_case(limit, edit rng).compare_short_inputs(5, edit rng)
}

test "with case ignored, damage matches the model in texts of several pieces" {
  set_time_limit(120s)
  var rng = random.new(1)
  for _ in 0..6 { _ = Setup.ignoring_case(8, edit rng).compare(4000, edit rng) }
}

test "with case ignored, every character up to U+017F is read as the model reads it" (seed: u64) {
  var rng = random.new(seed)
  setup = Setup.ignoring_case(1, edit rng)
  rest = Text.from_chars(setup.codec.encode([0]).char_list()[1..])
  for code in 0..0x180 {
    text = "{Char.of(u32(code)) else panic("it's a character")}{rest}".into_bytes()
    expect decode_chunks(setup.codec, [text]) == setup.model.decode(text, setup.separators)
  }
}
