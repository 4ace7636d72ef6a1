// Turns digits into symbols.

import ./base { Digit }
import ./layout { Radix }

pub type AlphabetError = too_few_symbols | repeated_symbol(Char)

AlphabetError is Shown {
  fn text(self) -> Text {
    match self {
      :too_few_symbols => "an alphabet needs at least two symbols"
      :repeated_symbol(symbol) => "the alphabet has {describe(symbol)} more than once"
    }
  }
}

// Names a character in a message. Its code is there since it may be invisible or look like another.
pub fn describe(char: Char) -> Text {
  code = "U+{Int(char).hex(4).upper_ascii()}"
  if char.is_unsafe_to_print() or char.is_space() { code } else { "'{char}' ({code})" }
}

// A symbol's position is its digit.
pub type Alphabet { pub readonly symbols: List<Char> } where symbols.size >= 2

pub fn Alphabet.new(take symbols: List<Char>) -> Alphabet fails AlphabetError {
  if symbols.size < 2 { fail :too_few_symbols }
  var seen = Set<Char>()
  for symbol in symbols {
    if seen.has(symbol) { fail :repeated_symbol(symbol) }
    seen.add(symbol)
  }

  Alphabet { symbols }
}

pub fn Alphabet.radix(self) -> Radix { @symbols.size }

pub fn Alphabet.spell(self, digits: [Digit], edit text: Text) {
  for digit in digits { text.push_char(@symbols[digit]) }
}
