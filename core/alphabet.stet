// Turns digits into symbols, and symbols into digits.

import ./group { Digit }
import ./layout { Radix }

pub type AlphabetError = too_few_symbols | repeated_symbol(Char) | separator_is_symbol(Char)

AlphabetError is Shown {
  fn text(self) -> Text {
    match self {
      :too_few_symbols => "an alphabet needs at least two symbols"
      :repeated_symbol(symbol) => "the alphabet has {describe(symbol)} more than once"
      :separator_is_symbol(char) => "{describe(char)} can't be both a symbol and a separator"
    }
  }
}

// Names a character in a message. Its code is there since it may be invisible or look like another.
pub fn describe(char: Char) -> Text {
  code = "U+{Int(char).hex(4).upper_ascii()}"
  if char.is_unsafe_to_print() or char.is_space() { code } else { "'{char}' ({code})" }
}

// What a character means to a decoder: its digit, or one of two values above every digit.
type Meaning = u32

const separator: Meaning = 1 << 30
const unknown: Meaning = 1 << 31

// A symbol's position is its digit.
pub type Alphabet {
  pub readonly symbols: List<Char>,
  meanings: Map<Char, Meaning>,

  // These repeat the ASCII part of the two above, for speed.
  ascii_symbols: [Ascii; 128]?,  // none unless all of them are ASCII
  byte_meanings: [Meaning; 256],
} where symbols.size >= 2

pub fn Alphabet.new(take symbols: List<Char>, separators: [Char]) -> Alphabet fails AlphabetError {
  if symbols.size < 2 { fail :too_few_symbols }
  var meanings = Map<Char, Meaning>()
  for digit, symbol in symbols {
    if meanings.has(symbol) { fail :repeated_symbol(symbol) }
    meanings[symbol] = Digit(digit)
  }

  for char in separators {
    if meanings.get_or_insert(char, separator) != separator { fail :separator_is_symbol(char) }
  }

  var byte_meanings = [unknown; 256]
  for char, meaning in meanings {
    if Int(char) < 128 { byte_meanings[Int(char)] = meaning }
  }

  Alphabet { ascii_symbols: as_ascii(symbols), symbols, meanings, byte_meanings }
}

fn as_ascii(symbols: [Char]) -> [Ascii; 128]? {
  var ascii = [Ascii(0); 128]
  for digit, symbol in symbols {
    byte = try Ascii.of(Int(symbol))
    ascii[digit] = byte
  }

  ascii
}

pub fn Alphabet.radix(self) -> Radix { @symbols.size }

// The most bytes of UTF-8 that one symbol takes.
pub fn Alphabet.widest_symbol(self) -> Size {
  (@symbols.max() else panic("an alphabet has symbols")).utf8_size()
}

pub fn Alphabet.spell(self, digits: [Digit], edit text: Text) {
  ascii = @ascii_symbols else {
    for digit in digits { text.push_char(@symbols[digit]) }
    return
  }

  var spelled = [Ascii(0); 256]
  for run in digits.chunks(spelled.size) {
    edit part = spelled[..run.size]
    for i, digit in run { part[i] = ascii[digit] }
    text.add(part.as_str())
  }
}

// Appends the digit of each symbol in the text, up to the first thing that's neither a symbol nor a
// separator. Returns the number of bytes before that.
pub fn Alphabet.scan(self, text: [u8], edit digits: List<Digit>) -> Size {
  claim result <= text.size

  var at: Size = 0, count = digits.size
  digits.grow_by(text.size, 0)
  while at < text.size {
    decreases text.size - at

    if text[at] < 128 {
      run = @scan_ascii_symbols(text[at..], edit digits[count..])
      at += run
      count += run
    }

    (char, size) = text.decode_char(at) else break
    meaning = @meaning(char)
    if meaning == unknown { break }
    digits[count] = meaning
    count += Int(meaning != separator)
    at += size
  }

  digits.truncate(count)
  at
}

// Reads the ASCII symbols at the start of the text, 8 at a time, and returns how many there are.
// It may overwrite the digits after those.
inline fn Alphabet.scan_ascii_symbols(self, text: [u8], edit digits: [Digit]) -> Size {
  require digits.size >= text.size

  claim result <= text.size

  var at: Size = 0
  while at + 8 <= text.size {
    var combined: Meaning = 0
    for i in 0..8 {
      meaning = @byte_meanings[text[at + i]]
      digits[at + i] = meaning
      combined |= meaning
    }

    if combined >= separator { break }
    at += 8
  }

  while at < text.size and @byte_meanings[text[at]] < separator {
    digits[at] = @byte_meanings[text[at]]
    at += 1
  }

  at
}

fn Alphabet.meaning(self, char: Char) -> Meaning {
  if Int(char) < 128 { @byte_meanings[Int(char)] } else { @meanings.get(char) else unknown }
}

// Returns where the last `count` symbols of the text begin, or none if it doesn't have that many.
pub fn Alphabet.find_last_symbols(self, text: [u8], count: Size) -> Size? {
  require count >= 1

  var left = count
  for at in reverse 0..text.size {
    if text.decode_char(at) is some((char, _)) and @meaning(char) < separator {
      left -= 1
      if left == 0 { return at }
    }
  }

  none
}
