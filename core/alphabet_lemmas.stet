part of alphabet

proof fn few_are_distinct(symbols: [Char], codes: Int) {
  require codes >= 0, are_distinct(symbols), every symbol in symbols { Int(symbol) < codes }

  claim symbols.size <= codes

  pigeonhole_in_range(symbols, symbol => Int(symbol), 0, codes)
}

pub proof fn spelled_join(alphabet: Alphabet, a: [Int], b: [Int]) {
  claim alphabet.spelled(a + b) == alphabet.spelled(a) + alphabet.spelled(b)
}

proof fn ascii_is_spelled(alphabet: Alphabet, digits: [Int], text: [u8]) {
  require text.size == digits.size, are_digits(alphabet.symbols.size, digits)
  require every i in 0..text.size {
    text[i] < 128 and text[i] == Int(alphabet.symbols[digits[i]])
  }

  claim alphabet.spelled(digits) == text

  if digits.size > 0 {
    ascii_is_spelled(alphabet, digits[..digits.size - 1], text[..text.size - 1])
  }
}
