// Which error making a codec gives when several things are wrong. The symbols and separators are
// judged first, and then the limit, the check and the width.

import anybase { CheckOutOfRange, Codec, LimitTooLarge, LimitTooSmall, Options, WidthTooSmall }
import ./samples { decimal }

// Each number is tried both right and wrong, in every combination.
fn any_numbers() -> Options {
  Options {
    max_block_bytes: each(8, 0, 10_001, Int.max_value()),
    check_symbols: any_check(),
    line_width: any_width(),
  }
}

fn any_check() -> Int? { each(none, 2, 0, 1, 15) }

fn any_width() -> Int? { each(none, 4, 0) }

test "wrong symbols or separators are reported before any number" {
  options = any_numbers()
  expect Codec("0", options) fails :too_few_symbols
  expect Codec("001", options) fails :repeated_symbol('0')
  expect Codec("01-", Options { ..options, ignored: "-" }) fails :separator_is_symbol('-')
  expect Codec(decimal, Options { ..options, ignored: "9" }) fails :separator_is_symbol('9')
}

test "a clash of cases is reported after the alphabet's other errors, and before any number" {
  options = Options { ..any_numbers(), ignore_case: true }
  expect Codec("aAbb", options) fails :repeated_symbol('b')
  expect Codec("aAb", Options { ..options, ignored: "b" }) fails :separator_is_symbol('b')
  expect Codec("aAb", options) fails :symbol_in_both_cases('a')
  expect Codec("abc", Options { ..options, ignored: "B" }) fails :separator_is_other_case('B')
}

test "a wrong limit is reported before the check or the width" {
  symbols = each(decimal, "abc")
  options = Options {
    check_symbols: any_check(),
    line_width: any_width(),
    ignore_case: each(false, true),
  }

  too_small = Options { ..options, max_block_bytes: 0 }
  too_large = Options { ..options, max_block_bytes: 10_001 }
  expect Codec(symbols, too_small) fails LimitTooSmall { limit: 0, least: 1 }
  expect Codec(symbols, too_large) fails LimitTooLarge { limit: 10_001, largest: 10_000 }
}

test "a wrong check is reported before the width" {
  symbols = each(0, 1, 15)
  options = Options { check_symbols: symbols, line_width: any_width() }
  expect Codec(decimal, options) fails CheckOutOfRange { symbols, largest: 14 }
}

test "a wrong width is reported if nothing else is wrong" {
  options = Options { check_symbols: each(none, 2), line_width: 0 }
  expect Codec(decimal, options) fails WidthTooSmall { width: 0, least: 1 }
}

test "even a refused width makes the line break a separator" {
  options = Options { line_width: each(0, -1), line_break: "7" }
  expect Codec(decimal, options) fails :separator_is_symbol('7')
}
