import anybase { Codec, LimitTooLarge, Options }
import ./helpers { message_for }
import ./samples { ideographs }

test "the largest limit gets the best block within it" {
  codec = Codec(samples.decimal, Options { max_block_bytes: 10_000 })
  expect (codec.block_bytes(), codec.block_symbols()) == (9830, 23_673)
  expect codec.encode("hello") == "0448378203247"
}

test "a huge limit is refused, with a message that says why" {
  limit = each(10_001, 1_000_000, Int.max_value())
  message = message_for(samples.decimal, Options { max_block_bytes: limit })
  expect message.contains("{limit} bytes") and message.contains("at most 10000")
}

test "base 16 accepts the largest Int as its limit" {
  codec = Codec(samples.hex, Options { max_block_bytes: Int.max_value() })
  expect (codec.block_bytes(), codec.block_symbols()) == (1, 2)
  expect codec.encode("hello") == "68656c6c6f"
}

test "256 symbols accept a huge limit, and 512 don't" {
  options = Options { max_block_bytes: 10_001 }
  codec = Codec(ideographs(256), options)
  expect (codec.block_bytes(), codec.block_symbols()) == (1, 1)
  expect Codec(ideographs(512), options) fails LimitTooLarge { limit: 10_001, largest: 10_000 }
}

type HugeLimit = Int where it > 10_000

test "a huge limit is accepted just where it costs no time" (limit: HugeLimit) {
  free = [2, 4, 8, 16, 32, 64, 128, 256]
  for count in List.filled_by(299, i => i + 2) + [512, 1024, 4096] {
    expect is_accepted(samples.symbols(count), limit) == free.has(count)
  }
}

fn is_accepted(symbols: Str, limit: Int) -> Bool {
  _ = Codec(symbols, Options { max_block_bytes: limit }) catch LimitTooLarge(_) { return false }
  true
}
