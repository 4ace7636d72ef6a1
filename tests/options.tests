// The numbers in `Options`, as a caller gives them who reads them from outside and doesn't test
// them.

import anybase { CheckOutOfRange, Codec, LimitTooLarge, LimitTooSmall, Options, WidthTooSmall }
import ./helpers { message_for }
import ./samples { decimal, hex }

fn numbers(max_block_bytes: Int, check_symbols: Int, line_width: Int) -> Options {
  Options { max_block_bytes, check_symbols, line_width }
}

test "a check below 1 is refused as a check of 1 is" {
  symbols = each(1, 0, -1, Int.min_value())
  options = Options { check_symbols: symbols }
  expect Codec(decimal, options) fails CheckOutOfRange { symbols, largest: 14 }
}

test "a block limit below 1 is refused, with a message that says why" {
  limit = each(0, -1, Int.min_value())
  expect message_for(each(decimal, hex), Options { max_block_bytes: limit })
    == "a block limit of {limit} bytes is too small: the least is 1"
}

test "a line width below 1 is refused, with a message that says why" {
  width = each(0, -1, Int.min_value())
  expect message_for(hex, Options { line_width: width })
    == "a line width of {width} symbols is too small: the least is 1"
}

test "the least of each number is accepted" {
  expect Codec(decimal, Options { check_symbols: 2 }).encode("hello") == "044837820324780"
  expect Codec(decimal, Options { max_block_bytes: 1 }).encode("hello") == "104101108108111"
  expect Codec(hex, Options { line_width: 1, line_break: "-" }).encode([0, 255]) == "0-0-f-f"
}

test "the symbols are judged first, and then the limit, the check and the width" {
  expect Codec("001", numbers(0, 0, 0)) fails :repeated_symbol('0')
  expect Codec(decimal, numbers(0, 0, 0)) fails LimitTooSmall { limit: 0, least: 1 }
  expect Codec(decimal, numbers(10_001, 0, 0)) fails LimitTooLarge { limit: 10_001, .. }
  expect Codec(decimal, numbers(8, 0, 0)) fails CheckOutOfRange { symbols: 0, largest: 14 }
  expect Codec(decimal, numbers(8, 2, 0)) fails WidthTooSmall { width: 0, least: 1 }
}

test "even a refused width makes the line break a separator" {
  width = each(0, -1)
  options = Options { line_width: width, line_break: "7" }
  expect Codec(decimal, options) fails :separator_is_symbol('7')
}
