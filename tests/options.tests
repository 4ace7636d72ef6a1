// The numbers in `Options`, as a caller gives them who reads them from outside and doesn't test
// them.

import anybase { CheckOutOfRange, Codec, Options }
import ./helpers { message_for }
import ./samples { decimal, hex }

test "a check below 1 is refused as a check of 1 is" {
  symbols = each(1, 0, -1, Int.min_value())
  options = Options { check_symbols: symbols }
  expect Codec(decimal, options) fails CheckOutOfRange { symbols, largest: 14 }
}

test "a block limit below 1 is refused, with a message that says why" {
  limit = each(0, -1, Int.min_value())
  expect message_for(each(decimal, hex), Options { max_block_bytes: limit })
    == "a block limit of {limit} bytes is too small: the least is 1"
}

test "a line width below 1 is refused, with a message that says why" {
  width = each(0, -1, Int.min_value())
  expect message_for(hex, Options { line_width: width })
    == "a line width of {width} symbols is too small: the least is 1"
}

test "the least of each number is accepted" {
  expect Codec(decimal, Options { check_symbols: 2 }).encode("hello") == "044837820324780"
  expect Codec(decimal, Options { max_block_bytes: 1 }).encode("hello") == "104101108108111"
  expect Codec(hex, Options { line_width: 1, line_break: "-" }).encode([0, 255]) == "0-0-f-f"
}
