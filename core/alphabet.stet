// Turns digits into symbols, and symbols into digits.

import ./base { Digit }
import ./layout { Radix }

pub type AlphabetError = too_few_symbols | repeated_symbol(Char) | separator_is_symbol(Char)

AlphabetError is Shown {
  fn text(self) -> Text {
    match self {
      :too_few_symbols => "an alphabet needs at least two symbols"
      :repeated_symbol(symbol) => "the alphabet has {describe(symbol)} more than once"
      :separator_is_symbol(char) => "{describe(char)} can't be both a symbol and a separator"
    }
  }
}

// Names a character in a message. Its code is there since it may be invisible or look like another.
pub fn describe(char: Char) -> Text {
  code = "U+{Int(char).hex(4).upper_ascii()}"
  if char.is_unsafe_to_print() or char.is_space() { code } else { "'{char}' ({code})" }
}

// A symbol's position is its digit.
pub type Alphabet {
  pub readonly symbols: List<Char>,
  digits: Map<Char, Digit>,
  separators: Set<Char>,
} where symbols.size >= 2

pub fn Alphabet.new(take symbols: List<Char>, separators: [Char]) -> Alphabet fails AlphabetError {
  if symbols.size < 2 { fail :too_few_symbols }
  var digits = Map<Char, Digit>()
  for digit, symbol in symbols {
    if digits.has(symbol) { fail :repeated_symbol(symbol) }
    digits[symbol] = Digit(digit)
  }

  if separators.first_where(char => digits.has(char)) is some(char) {
    fail :separator_is_symbol(char)
  }

  Alphabet { symbols, digits, separators: Set.of(separators) }
}

pub fn Alphabet.radix(self) -> Radix { @symbols.size }

// The most bytes of UTF-8 that one symbol takes.
pub fn Alphabet.widest_symbol(self) -> Size {
  (@symbols.max() else panic("an alphabet has symbols")).utf8_size()
}

pub fn Alphabet.spell(self, digits: [Digit], edit text: Text) {
  for digit in digits { text.push_char(@symbols[digit]) }
}

// Appends the digit of each symbol in the text, up to the first thing that's neither a symbol nor a
// separator. Returns the number of bytes before that.
pub fn Alphabet.scan(self, text: [u8], edit digits: List<Digit>) -> Size {
  claim result <= text.size

  var at: Size = 0
  while text.decode_char(at) is some((char, size)) {
    decreases text.size - at

    if @digits.get(char) is some(digit) {
      digits.push(digit)
    } else if not @separators.has(char) {
      break
    }

    at += size
  }

  at
}

// Returns where the last `count` symbols of the text begin, or none if it doesn't have that many.
pub fn Alphabet.find_last_symbols(self, text: [u8], count: Size) -> Size? {
  require count >= 1

  var left = count
  for at in reverse 0..text.size {
    if text.decode_char(at) is some((char, _)) and @digits.has(char) {
      left -= 1
      if left == 0 { return at }
    }
  }

  none
}
