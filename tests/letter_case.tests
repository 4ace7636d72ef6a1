import anybase { AlphabetError, Codec, Options }
import ./helpers { expect_bytes, expect_error }
import ./samples { capital_hex }

fn any_case(symbols: Str, options: Options = Options {}) -> Codec {
  Codec(symbols, Options { ..options, ignore_case: true })
}

test "capital symbols are read in either case, but only if that's asked for" {
  expect any_case(capital_hex).encode("hello") == "68656C6C6F"
  expect_bytes(any_case(capital_hex), each("68656C6C6F", "68656c6c6f", "68656c6C6f"), "hello")
  expect_error(Codec(capital_hex), "68656c6c6f", :unknown_symbol('c'), 5)
}

test "small symbols are read in either case" {
  codec = any_case(samples.hex)
  expect codec.encode("hello") == "68656c6c6f"
  expect_bytes(codec, "68656C6C6F", "hello")
}

test "case is ignored in a check, and a slip is still refused" {
  codec = any_case(samples.crockford, Options { check_symbols: 3, line_width: 4, line_break: "-" })
  expect codec.encode([0, 0, 1, 2, 3]) == "0000-20G3-6R2"
  expect_bytes(codec, "0000-20g3-6r2", [0, 0, 1, 2, 3])
  expect_error(codec, "0002-00g3-6r2", :wrong_check, 10)
  expect_error(codec, "0000-2og3-6r2", :unknown_symbol('o'), 6)
}

test "an ending is judged the same in the other case" {
  codec = any_case(samples.base32)
  expect_bytes(codec, "mzxw6ytboi", "foobar")
  expect_error(codec, "mz", :impossible_block, 0)
  expect_error(codec, "mzx", :impossible_length, 0)
}

test "only the letters A to Z and a to z have another case" {
  expect_error(any_case(samples.base32), "\u{212a}y", :unknown_symbol('\u{212a}'), 0)

  codec = any_case("0123456789ABCDEÉ")
  expect codec.encode([175]) == "AÉ"
  expect_bytes(codec, "aÉ", [175])
  expect_error(codec, "aé", :unknown_symbol('é'), 1)
}

test "the characters on either side of the letters have none" {
  (symbols, typed) = each(("@[", '`'), ("@[", '{'), ("`\{", '@'), ("`\{", '['))
  expect_error(any_case(symbols), "{typed}", :unknown_symbol(typed), 0)
}

test "a separator is skipped only as it was given" {
  codec = any_case(capital_hex, Options { ignored: "h" })
  expect_bytes(codec, "6fh", [111])
  expect_error(codec, "6FH", :unknown_symbol('H'), 2)
  expect_bytes(any_case(capital_hex, Options { ignored: "hH" }), "6fhH", [111])
}

test "an alphabet may mix cases, and is written and sorted as it was given" {
  options = Options { sortable: each(false, true), line_width: 5, check_symbols: 2 }
  plain = Codec("aZ9é_B", options)
  codec = any_case("aZ9é_B", options)
  bytes = samples.noise(40)
  text = plain.encode(bytes)
  expect codec.encode(bytes) == text
  expect (codec.symbols(), codec.keeps_order()) == (plain.symbols(), plain.keeps_order())
  expect codec.encoded_length(40) == plain.encoded_length(40)
  expect codec.max_encoded_size(40) == plain.max_encoded_size(40)
  expect_bytes(codec, each(text, text.lower_ascii(), text.upper_ascii()), bytes)
}

test "case is ignored in a sorted, checked text whose break is several characters" {
  codec =
    any_case("zéB7", Options { sortable: true, check_symbols: 2, line_width: 3, line_break: " · " })
  expect codec.symbols() == "7Bzé"
  expect codec.encode("Hi") == "B7z · 7Bz · zBz · B"
  expect (codec.symbol_count(2), codec.encoded_length(2), codec.max_encoded_size(2)) == (10, 19, 32)
  expect_bytes(codec, "b7Z · 7bZ · ZbZ · b", "Hi")
}

test "case can't be ignored if it tells two symbols apart" {
  expect any_case(samples.base64) fails :symbol_in_both_cases('A')
  expect any_case("0z1Z") fails :symbol_in_both_cases('z')
  expect any_case("éÉk\u{212a}").symbols() == "éÉk\u{212a}"
  expect "{AlphabetError.symbol_in_both_cases('A')}"
    == "case can't be ignored: the alphabet has 'A' (U+0041) in both cases"
}

test "case can't be ignored if it tells a separator from a symbol" {
  expect any_case(capital_hex, Options { ignored: " f" }) fails :separator_is_other_case('f')
  expect any_case("0x", Options { line_width: 4, line_break: "X" }) fails :separator_is_other_case(
    'X'
  )
  expect "{AlphabetError.separator_is_other_case('f')}"
    == "case can't be ignored: the separator 'f' (U+0066) is a symbol in its other case"

  // Without lines, a break isn't a separator.
  expect_bytes(any_case(capital_hex, Options { line_break: "f" }), "6f", [111])
  expect_bytes(Codec(capital_hex, Options { ignored: "f" }), "6fF", [111])
}
