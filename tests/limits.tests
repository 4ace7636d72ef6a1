import anybase { Codec, Options, Positive }
import ./samples

test "a huge limit is refused, with a message that says why" {
  limit = each(10_001, 1_000_000, Int.max_value())
  message = Codec(samples.decimal, Options { max_block_bytes: limit }).symbols() catch error {
    "{error}"
  }

  expect message.contains("{limit} bytes") and message.contains("at most 10000")
}

type HugeLimit = Int where it > 10_000

test "a huge limit is accepted just where it costs no time" (limit: HugeLimit) {
  free = [2, 4, 8, 16, 32, 64, 128, 256]
  for count in List.filled_by(299, i => i + 2) + [512, 1024, 4096] {
    expect is_accepted(samples.symbols(count), limit) == free.has(count)
  }
}

fn is_accepted(symbols: Str, limit: Positive) -> Bool {
  _ = Codec(symbols, Options { max_block_bytes: limit }) catch _ { return false }
  true
}
