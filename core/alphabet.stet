// Turns digits into symbols, and symbols into digits.

part alphabet_lemmas

import ./group { Digit }
import ./layout { Radix }
import ./numerals { are_digits }

pub type AlphabetError =
  | too_few_symbols
  | repeated_symbol(Char)
  | separator_is_symbol(Char)
  | symbol_in_both_cases(Char)     // Case is to be ignored, but it tells two symbols apart.
  | separator_is_other_case(Char)  // Case is to be ignored, but it tells this from a symbol.

AlphabetError is Shown {
  fn text(self) -> Text {
    match self {
      :too_few_symbols => "an alphabet needs at least two symbols"
      :repeated_symbol(symbol) => "the alphabet has {describe(symbol)} more than once"
      :separator_is_symbol(char) => "{describe(char)} can't be both a symbol and a separator"
      :symbol_in_both_cases(symbol) =>
        "case can't be ignored: the alphabet has {describe(symbol)} in both cases"
      :separator_is_other_case(char) =>
        "case can't be ignored: the separator {describe(char)} is a symbol in its other case"
    }
  }
}

// Names a character in a message. Its code is there since it may be invisible or look like another.
pub fn describe(char: Char) -> Text {
  code = "U+{Int(char).hex(4).upper_ascii()}"
  if char.is_unsafe_to_print() or char.is_space() { code } else { "'{char}' ({code})" }
}

// What a character means to a decoder: its digit, or one of two values above every digit.
type Meaning = u32

const separator: Meaning = 1 << 30
const unknown: Meaning = 1 << 31

// A symbol's position is its digit.
pub type Alphabet {
  pub readonly symbols: List<Char>,
  pub readonly separators: ProofOnly<List<Char>>,
  pub readonly ignores_case: ProofOnly<Bool>,
  meanings: Map<Char, Meaning>,

  // These repeat the ASCII part of `symbols` and `meanings`, for speed.
  ascii_symbols: [Ascii; 128]?,  // none unless all of them are ASCII
  byte_meanings: [Meaning; 256],
} where 2 <= symbols.size <= 0x11_0000
  claim is_usable(@symbols, @separators, @ignores_case)
  claim are_meanings(@symbols, @separators, @ignores_case, @meanings, @byte_meanings)
  claim if @ascii_symbols is some(ascii) { is_ascii_copy(@symbols, ascii) }

pub fn Alphabet.new(take symbols: List<Char>, separators: [Char], ignore_case: Bool) -> Alphabet
    fails AlphabetError {
  claim succeeds == is_usable(symbols, separators, ignore_case)
  claim if succeeds {
    result.symbols == symbols
      and result.separators == separators
      and result.ignores_case == ignore_case
  }

  claim never panics

  if symbols.size < 2 { fail :too_few_symbols }
  var meanings = Map<Char, Meaning>()
  for digit, symbol in symbols {
    invariant are_distinct(symbols[..digit]), meanings.size == digit
    invariant every i in 0..digit { meanings.get(symbols[i]) == i }
    invariant every char: Char { meanings.has(char) == symbols[..digit].has(char) }

    proof few_are_distinct(symbols[..digit], 0x11_0000)
    if meanings.has(symbol) { fail :repeated_symbol(symbol) }
    meanings[symbol] = Digit(digit)
  }

  proof few_are_distinct(symbols, 0x11_0000)
  for done, char in separators {
    invariant every i in 0..done { not symbols.has(separators[i]) }
    invariant every i in 0..symbols.size { meanings.get(symbols[i]) == i }
    invariant every other: Char {
      symbols.has(other)
        or meanings.get(other) == if separators[..done].has(other) { some(separator) } else { none }
    }

    if meanings.get_or_insert(char, separator) != separator { fail :separator_is_symbol(char) }
  }

  if ignore_case { add_other_cases(symbols, edit meanings) }
  prove every char: Char {
    (meanings.get(char) else unknown) == meaning_of(symbols, separators, ignore_case, Int(char))
  }

  Alphabet {
    ascii_symbols: as_ascii(symbols),
    byte_meanings: by_byte(meanings),
    symbols,
    separators: proof_only(separators),
    ignores_case: proof_only(ignore_case),
    meanings,
  }
}

// Gives each letter's other form the same digit. If that form already means something, a text
// could be read in two ways, and some bytes wouldn't come back.
fn add_other_cases(symbols: [Char], edit meanings: Map<Char, Meaning>) fails AlphabetError {
  proved require symbols.size <= 0x11_0000,
    every i in 0..symbols.size { meanings.get(symbols[i]) == i }

  spec given = old meanings

  claim succeeds == every symbol in symbols {
    other_case(symbol) == symbol or not given.has(other_case(symbol))
  }

  claim if succeeds {
    every char: Char {
      meanings.get(char)
        == given.get(if symbols.has(other_case(char)) { other_case(char) } else { char })
    }
  }

  for digit, symbol in symbols {
    invariant every done in symbols[..digit] {
      other_case(done) == done or not given.has(other_case(done))
    }

    invariant every char: Char {
      meanings.get(char)
        == given.get(if symbols[..digit].has(other_case(char)) { other_case(char) } else { char })
    }

    other = other_case(symbol)
    if other == symbol { continue }
    if meanings.get(other) == separator { fail :separator_is_other_case(other) }
    if meanings.has(other) { fail :symbol_in_both_cases(symbol) }
    meanings[other] = Digit(digit)
  }
}

// Only A to Z and a to z have another form. Any other character is returned as it is.
fn other_case(char: Char) -> Char {
  claim Int(result) == other_code(Int(char))

  if char is 'a'..='z' { char.upper_ascii() } else { char.lower_ascii() }
}

fn by_byte(meanings: Map<Char, Meaning>) -> [Meaning; 256] {
  claim every byte: u8 {
    result[byte] == if byte < 128 { meanings.get(Char(byte)) else unknown } else { unknown }
  }

  var byte_meanings = [unknown; 256]
  for char, meaning in meanings {
    invariant every byte: u8 {
      byte_meanings[byte]
        == if byte < 128 and not _rest.has(Char(byte)) {
          meanings.get(Char(byte)) else unknown
        } else {
          unknown
        }
    }

    if Int(char) < 128 { byte_meanings[Int(char)] = meaning }
  }

  byte_meanings
}

fn as_ascii(symbols: [Char]) -> [Ascii; 128]? {
  proved require are_distinct(symbols)

  claim if result is some(ascii) { is_ascii_copy(symbols, ascii) }
  claim never panics

  var ascii = [Ascii(0); 128]
  for digit, symbol in symbols {
    byte = try Ascii.of(Int(symbol))
    proof few_are_distinct(symbols[..digit + 1], 128)
    ascii[digit] = byte
  }

  ascii
}

pub fn Alphabet.radix(self) -> Radix { @symbols.size }

// The most bytes of UTF-8 that one symbol takes.
pub fn Alphabet.widest_symbol(self) -> Size {
  claim result <= 4, @has_sizes(1, result)
  claim any symbol in @symbols { utf8_of(Int(symbol)).size == result }

  (@symbols.max() else never).utf8_size()
}

pub fn Alphabet.spell(self, digits: [Digit], edit text: Text) {
  proved require are_digits(@symbols.size, digits)

  claim text == old text + @spelled(digits)

  ascii = @ascii_symbols else {
    for digit in digits { text.push_char(@symbols[digit]) }

    return
  }

  var spelled = [Ascii(0); 256], rest = digits
  while not rest.is_empty() {
    decreases rest.size
    invariant text + @spelled(rest) == old text + @spelled(digits)

    run = rest.first_items(spelled.size)
    edit part = spelled[..run.size]
    for i, digit in run { part[i] = ascii[digit] }

    proof ascii_is_spelled(self, run, part.as_str())
    text.add(part.as_str())
    rest = rest[run.size..]
  }
}

// Appends the digit of each symbol in the text, up to the first thing that's neither a symbol nor a
// separator. Returns the number of bytes before that.
pub fn Alphabet.scan(self, text: [u8], edit digits: List<Digit>) -> Size {
  claim result <= text.size
  claim result == @readable_size(text), digits == old digits + @digits_in(text[..result])
  claim never panics
  claim terminates

  var at: Size = 0, count = digits.size
  digits.grow_by(text.size, 0)
  while at < text.size {
    decreases text.size - at
    invariant at <= text.size, 0 <= count <= digits.size - text.size + at
    invariant @is_readable(text[..at]), digits[..count] == old digits + @digits_in(text[..at])

    if text[at] < 128 {
      run = @scan_ascii_symbols(text[at..], edit digits[count..])
      proof ascii_run_is_read(self, text[at..at + run], digits[count..count + run])
      proof prefix_is_extended(self, text, at, at + run)
      at += run
      count += run
    }

    prove @is_readable(text[..at]), digits[..count] == old digits + @digits_in(text[..at])
    proof readable_join(self, text[..at], text[at..])
    (char, size) = text.decode_char(at) else break
    meaning = @meaning(char)
    prove meaning == @first_meaning(text[at..])
    if meaning == unknown { break }
    proof one_char_is_read(self, text[at..], size)
    proof prefix_is_extended(self, text, at, at + size)
    digits[count] = meaning
    count += Int(meaning != separator)
    at += size
  }

  digits.truncate(count)
  at
}

// Reads the ASCII symbols at the start of the text, 8 at a time, and returns how many there are.
// It may overwrite the digits after those.
inline fn Alphabet.scan_ascii_symbols(self, text: [u8], edit digits: [Digit]) -> Size {
  require digits.size >= text.size

  claim result <= text.size
  claim every i in 0..result {
    digits[i] == @byte_meanings[text[i]] and digits[i] < separator
  }

  var at: Size = 0
  while at + 8 <= text.size {
    var combined: Meaning = 0
    for i in 0..8 {
      invariant every k in at..at + i {
        digits[k] == @byte_meanings[text[k]] and digits[k] <= combined
      }

      meaning = @byte_meanings[text[at + i]]
      digits[at + i] = meaning
      combined |= meaning
    }

    if combined >= separator { break }
    at += 8
  }

  while at < text.size and @byte_meanings[text[at]] < separator {
    digits[at] = @byte_meanings[text[at]]
    at += 1
  }

  at
}

fn Alphabet.meaning(self, char: Char) -> Meaning {
  claim result == meaning_of(@symbols, @separators, @ignores_case, Int(char))

  if Int(char) < 128 { @byte_meanings[Int(char)] } else { @meanings.get(char) else unknown }
}

// Goes back `count` symbols from `end`, and returns where that symbol begins, or none if there
// aren't that many.
pub fn Alphabet.find_symbol_before(self, text: [u8], end: Size, count: Size) -> Size? {
  require end <= text.size, count >= 1

  spec places = @places_in(text, 0)
  spec from_last = @places_in(text[end..], end).size + count

  claim (result is none) == (places.size < from_last)
  claim if result is some(at) {
    at < end
      and at == places[places.size - from_last]
      and @places_in(text[at..], at).size == from_last
  }

  var left = count
  for at in reverse 0..end {
    invariant left >= 1, left == from_last - @places_in(text[at..], at).size

    proof places_of_suffix(self, text, 0, at)
    if @has_symbol_at(text, at) {
      left -= 1
      if left == 0 { return at }
    }
  }

  none
}

inline fn Alphabet.has_symbol_at(self, text: [u8], at: Size) -> Bool {
  require at < text.size

  claim result == (@first_meaning(text[at..]) < separator)

  text.decode_char(at) is some((char, _)) and @meaning(char) < separator
}

// The rest of this file is only for the claims.

pub spec fn is_usable(symbols: [Char], separators: [Char], ignore_case: Bool) -> Bool {
  symbols.size >= 2
    and are_distinct(symbols)
    and (every char in separators { not symbols.has(char) })
    and (not ignore_case
      or (lacks_other_cases(symbols, symbols) and lacks_other_cases(separators, symbols)))
}

// None of the characters is the other form of a symbol.
spec fn lacks_other_cases(chars: [Char], symbols: [Char]) -> Bool {
  every char in chars {
    every symbol in symbols { char == symbol or Int(char) != other_code(Int(symbol)) }
  }
}

// The code of a letter's other form, or else the same code.
pub spec fn other_code(code: Int) -> Int {
  if 'A' <= code <= 'Z' { code + 32 } else if 'a' <= code <= 'z' { code - 32 } else { code }
}

spec fn are_distinct(symbols: [Char]) -> Bool {
  every j in 0..symbols.size {
    every i in 0..j { symbols[i] != symbols[j] }
  }
}

spec fn meaning_of(symbols: [Char], separators: [Char], ignore_case: Bool, code: Int) -> Int {
  opaque

  claim 0 <= result < symbols.size or result == separator or result == unknown

  if symbols.find_where(symbol => Int(symbol) == code) is some(digit) { return digit }
  if separators.any(char => Int(char) == code) { return separator }
  if not ignore_case { return unknown }
  symbols.find_where(symbol => Int(symbol) == other_code(code)) else unknown
}

spec fn are_meanings(
  symbols: [Char],
  separators: [Char],
  ignore_case: Bool,
  meanings: Map<Char, Meaning>,
  byte_meanings: [Meaning; 256],
) -> Bool {
  opaque

  (every char: Char {
    (meanings.get(char) else unknown) == meaning_of(symbols, separators, ignore_case, Int(char))
  })
    and every byte: u8 {
      byte_meanings[byte]
        == if byte < 128 { meaning_of(symbols, separators, ignore_case, byte) } else { unknown }
    }
}

spec fn is_ascii_copy(symbols: [Char], ascii: [Ascii; 128]) -> Bool {
  symbols.size <= 128 and every digit, symbol in symbols { Int(ascii[digit]) == Int(symbol) }
}

// The UTF-8 of a digit's symbol.
pub spec fn Alphabet.symbol_for(self, digit: Int) -> [u8] {
  if 0 <= digit < @symbols.size { utf8_of(Int(@symbols[digit])) } else { [] }
}

pub spec fn Alphabet.spelled(self, digits: [Int]) -> [u8] {
  digits.flat_map(digit => @symbol_for(digit))
}

// What the text's first character means. It's unknown if there's none, or if it isn't UTF-8.
pub spec fn Alphabet.first_meaning(self, text: [u8]) -> Int {
  if text.size == 0 or not utf8_whole(text, 0) { return unknown }
  meaning_of(@symbols, @separators, @ignores_case, utf8_point(text, 0))
}

// The number of bytes before the first thing that's neither a symbol nor a separator.
pub spec fn Alphabet.readable_size(self, text: [u8]) -> Int {
  decreases text.size

  claim 0 <= result <= text.size

  if @first_meaning(text) == unknown { return 0 }
  utf8_width(text[0]) + @readable_size(text[utf8_width(text[0])..])
}

pub spec fn Alphabet.is_readable(self, text: [u8]) -> Bool { @readable_size(text) == text.size }

pub spec fn Alphabet.is_ascending(self) -> Bool {
  every high in 0..@symbols.size {
    every low in 0..high { Int(@symbols[low]) < Int(@symbols[high]) }
  }
}

// Each symbol takes between these numbers of bytes.
pub spec fn Alphabet.has_sizes(self, least: Int, most: Int) -> Bool {
  every symbol in @symbols { least <= utf8_of(Int(symbol)).size <= most }
}

pub spec fn Alphabet.is_separator(self, code: Int) -> Bool {
  @separators.any(char => Int(char) == code)
}

// A code that's the same for both forms of a letter if case is ignored, and otherwise is unchanged.
pub spec fn Alphabet.folded(self, code: Int) -> Int {
  if @ignores_case { min(code, other_code(code)) } else { code }
}

// The texts are the same, except that some symbols may be in the other case in either of them.
pub spec fn Alphabet.is_retyped(self, a: [u8], b: [u8]) -> Bool {
  a.size == b.size and every i in 0..a.size {
    a[i] == b[i]
      or (b[i] == other_code(a[i])
        and @symbols.any(symbol => Int(symbol) == a[i] or Int(symbol) == b[i]))
  }
}

// Decoding passes over all of this text.
pub spec fn Alphabet.is_skipped(self, text: [u8]) -> Bool {
  @is_readable(text) and @digits_in(text).size == 0
}

// The digit of each symbol in the text.
pub spec fn Alphabet.digits_in(self, text: [u8]) -> [Int] {
  claim result.size <= text.size, are_digits(@symbols.size, result)

  if text.size == 0 { return [] }
  meaning = @first_meaning(text)
  if meaning < separator { [meaning] + @digits_in(text[1..]) } else { @digits_in(text[1..]) }
}

// Where each of those symbols begins, if the text begins at `offset`.
pub spec fn Alphabet.places_in(self, text: [u8], offset: Int) -> [Int] {
  decreases text.size

  claim result.size == @digits_in(text).size

  if text.size == 0 { return [] }
  later = @places_in(text[1..], offset + 1)
  if @first_meaning(text) < separator { [offset] + later } else { later }
}
