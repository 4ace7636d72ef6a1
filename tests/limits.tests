import anybase { Codec, Options }
import ./samples

test "a huge limit is refused, with a message that says why" {
  limit = each(10_001, 1_000_000, Int.max_value())
  message = Codec(samples.decimal, Options { max_block_bytes: limit }).symbols() catch error {
    "{error}"
  }

  expect message.contains("{limit} bytes") and message.contains("at most 10000")
}
