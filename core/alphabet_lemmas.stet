part of alphabet

proof fn few_are_distinct(symbols: [Char], codes: Int) {
  require codes >= 0, are_distinct(symbols), every symbol in symbols { Int(symbol) < codes }

  claim symbols.size <= codes

  pigeonhole_in_range(symbols, symbol => Int(symbol), 0, codes)
}

pub proof fn usable_in_any_order(a: [Char], b: [Char], separators: [Char], ignore_case: Bool) {
  require is_permutation(a, b)

  claim is_usable(a, separators, ignore_case) == is_usable(b, separators, ignore_case)
}

proof fn ascii_is_spelled(alphabet: Alphabet, digits: [Int], text: [u8]) {
  require text.size == digits.size, are_digits(alphabet.symbols.size, digits)
  require every i in 0..text.size {
    text[i] < 128 and text[i] == Int(alphabet.symbols[digits[i]])
  }

  claim alphabet.spelled(digits) == text

  if digits.size > 0 {
    ascii_is_spelled(alphabet, digits[..digits.size - 1], text[..text.size - 1])
  }
}

// No character of the text could be completed by what follows it.
pub spec fn is_uncut(text: [u8]) -> Bool {
  every i in 0..text.size { text[i] < 192 or i + utf8_width(text[i]) <= text.size }
}

proof fn readable_is_uncut(alphabet: Alphabet, text: [u8]) {
  decreases text.size
  require alphabet.is_readable(text)

  claim is_uncut(text)

  if text.size > 0 { readable_is_uncut(alphabet, text[utf8_width(text[0])..]) }
}

proof fn uncut_join(alphabet: Alphabet, a: [u8], b: [u8], offset: Int) {
  decreases a.size
  require is_uncut(a)

  claim alphabet.digits_in(a + b) == alphabet.digits_in(a) + alphabet.digits_in(b)
  claim alphabet.places_in(a + b, offset)
    == alphabet.places_in(a, offset) + alphabet.places_in(b, offset + a.size)

  if a.size > 0 {
    prove alphabet.first_meaning(a + b) == alphabet.first_meaning(a)
    uncut_join(alphabet, a[1..], b, offset + 1)
  }
}

pub proof fn readable_join(alphabet: Alphabet, a: [u8], b: [u8]) {
  decreases a.size
  require alphabet.is_readable(a)

  claim alphabet.readable_size(a + b) == a.size + alphabet.readable_size(b)

  if a.size > 0 { readable_join(alphabet, a[utf8_width(a[0])..], b) }
}

pub proof fn readable_prefix(alphabet: Alphabet, text: [u8]) {
  decreases text.size

  spec size = alphabet.readable_size(text)

  claim alphabet.is_readable(text[..size]), alphabet.readable_size(text[size..]) == 0

  if size > 0 {
    width = utf8_width(text[0])
    readable_prefix(alphabet, text[width..])
  }
}

pub proof fn digits_join(alphabet: Alphabet, a: [u8], b: [u8], offset: Int) {
  require alphabet.is_readable(a)

  claim alphabet.digits_in(a + b) == alphabet.digits_in(a) + alphabet.digits_in(b)
  claim alphabet.places_in(a + b, offset)
    == alphabet.places_in(a, offset) + alphabet.places_in(b, offset + a.size)

  readable_is_uncut(alphabet, a)
  uncut_join(alphabet, a, b, offset)
}

proof fn prefix_is_extended(alphabet: Alphabet, text: [u8], short: Int, long: Int) {
  require 0 <= short <= long <= text.size
  require alphabet.is_readable(text[..short]), alphabet.is_readable(text[short..long])

  claim alphabet.is_readable(text[..long])
  claim alphabet.digits_in(text[..long])
    == alphabet.digits_in(text[..short]) + alphabet.digits_in(text[short..long])

  readable_join(alphabet, text[..short], text[short..long])
  digits_join(alphabet, text[..short], text[short..long], 0)
}

proof fn ascii_run_is_read(alphabet: Alphabet, text: [u8], digits: [Int]) {
  require digits.size == text.size
  require every i in 0..text.size {
    digits[i] == alphabet.byte_meanings[text[i]] and digits[i] < separator
  }

  claim alphabet.is_readable(text), alphabet.digits_in(text) == digits

  if text.size > 0 { ascii_run_is_read(alphabet, text[1..], digits[1..]) }
}

proof fn one_char_is_read(alphabet: Alphabet, text: [u8], size: Int) {
  spec meaning = alphabet.first_meaning(text)

  require meaning != unknown, size == utf8_width(text[0])

  claim size <= text.size, alphabet.is_readable(text[..size])
  claim alphabet.digits_in(text[..size]) == if meaning == separator { [] } else { [meaning] }

  continuations_are_skipped(alphabet, text[..size][1..])
}

proof fn continuations_are_skipped(alphabet: Alphabet, text: [u8]) {
  require every byte in text { 128 <= byte < 192 }

  claim alphabet.digits_in(text).size == 0

  if text.size > 0 { continuations_are_skipped(alphabet, text[1..]) }
}

proof fn places_of_suffix(alphabet: Alphabet, text: [u8], offset: Int, at: Int) {
  require 0 <= at <= text.size

  spec all = alphabet.places_in(text, offset)
  spec last = alphabet.places_in(text[at..], offset + at)

  claim last.size <= all.size, all[all.size - last.size..] == last

  if at > 0 { places_of_suffix(alphabet, text[1..], offset + 1, at - 1) }
}

pub proof fn places_shift(alphabet: Alphabet, text: [u8], from: Int, to: Int) {
  decreases text.size

  claim every i, place in alphabet.places_in(text, from) {
    alphabet.places_in(text, to)[i] == place - from + to
  }

  if text.size > 0 { places_shift(alphabet, text[1..], from + 1, to + 1) }
}

pub proof fn symbol_is_read(alphabet: Alphabet, digit: Int) {
  require 0 <= digit < alphabet.symbols.size

  spec text = alphabet.symbol_for(digit)

  claim alphabet.is_readable(text), alphabet.digits_in(text) == [digit]
}

pub proof fn separators_are_skipped(alphabet: Alphabet, text: [u8]) {
  decreases text.size
  require is_utf8(text), every code in utf8_chars(text) { alphabet.is_separator(code) }

  claim alphabet.is_skipped(text)

  if text.size > 0 {
    width = utf8_width(text[0])
    separators_are_skipped(alphabet, text[width..])
  }
}

// Apart from its separators and any case that's ignored, a readable text is the symbols of its
// digits.
pub proof fn digits_are_symbols(alphabet: Alphabet, text: [u8]) {
  decreases text.size
  require alphabet.is_readable(text)

  claim is_utf8(text)
  claim utf8_chars(text)
      .filter(code => not alphabet.is_separator(code))
      .map(code => alphabet.folded(code))
    == alphabet.digits_in(text).map(digit => alphabet.code_for(digit))

  if text.size > 0 {
    width = utf8_width(text[0])
    code = utf8_point(text, 0)
    meaning = alphabet.first_meaning(text)
    digits_are_symbols(alphabet, text[width..])
    one_char_is_read(alphabet, text, width)
    digits_join(alphabet, text[..width], text[width..], 0)
    utf8_join(text[..width], text[width..])
    prove alphabet.is_separator(code) == (meaning == separator)
    prove meaning == separator or alphabet.code_for(meaning) == alphabet.folded(code)
  }
}

pub spec fn Alphabet.code_for(self, digit: Int) -> Int {
  if 0 <= digit < @symbols.size { @folded(Int(@symbols[digit])) } else { 0 }
}

// A symbol's other form has its digit and its size, and isn't part of any longer character.
pub proof fn retyped_is_read_alike(alphabet: Alphabet, a: [u8], b: [u8], offset: Int) {
  decreases a.size
  require alphabet.ignores_case, alphabet.is_retyped(a, b)

  claim alphabet.readable_size(a) == alphabet.readable_size(b)
  claim alphabet.digits_in(a) == alphabet.digits_in(b)
  claim alphabet.places_in(a, offset) == alphabet.places_in(b, offset)

  if a.size > 0 {
    retyped_starts_alike(alphabet, a, b)
    retyped_is_read_alike(alphabet, a[1..], b[1..], offset + 1)
    if alphabet.first_meaning(a) != unknown {
      width = utf8_width(a[0])
      retyped_is_read_alike(alphabet, a[width..], b[width..], offset)
    }
  }
}

pub proof fn retyped_starts_alike(alphabet: Alphabet, a: [u8], b: [u8]) {
  require alphabet.ignores_case, alphabet.is_retyped(a, b), a.size > 0

  claim alphabet.first_meaning(a) == alphabet.first_meaning(b)
  claim utf8_whole(a, 0) == utf8_whole(b, 0), utf8_width(a[0]) == utf8_width(b[0])
  claim if alphabet.readable_size(a) == 0 and utf8_whole(a, 0) {
    utf8_point(a, 0) == utf8_point(b, 0)
  }
}

// UTF-8 sorts as its codes do, whatever comes after the characters.
pub proof fn symbols_keep_order(alphabet: Alphabet, low: Int, high: Int, a: [u8], b: [u8]) {
  require alphabet.is_ascending(), 0 <= low < high < alphabet.symbols.size

  claim (alphabet.symbol_for(low) + a).less(alphabet.symbol_for(high) + b)
}
