import anybase { Codec, Options }
import ./samples { Count, Limit }

test "the symbols are sorted only when that's asked for" {
  given = Codec("bAa9")
  expect given.symbols() == "bAa9" and not given.keeps_order()
  expect given.encode([0]) > given.encode([1])

  sorted = Codec("bAa9", Options { sortable: true })
  expect sorted.symbols() == "9Aab" and sorted.keeps_order()
  expect Codec(samples.decimal).keeps_order()
}

test "keeps_order is true of just the alphabets that do keep it" {
  for symbols in ["abc", "acb", "bac", "bca", "cab", "cba", "abdc", "aé😀€", "aé€😀"] {
    codec = Codec(symbols)
    texts = List.filled_by(256, byte => codec.encode([u8(byte)]))
    expect codec.keeps_order() == texts.is_sorted()
    expect codec.keeps_order() == (symbols == "abc" or symbols == "aé€😀")
  }
}

test "one pair out of order is noticed anywhere in an alphabet" {
  sorted = samples.symbols(100).char_list()
  for at in 1..sorted.size {
    var swapped = copy sorted
    swapped.swap(at - 1, at)
    expect not Codec(Text.from_chars(swapped)).keeps_order()
  }
}

test "counting up in bytes counts up in text" {
  symbols = each(samples.base64, samples.z85, "😀z€é\u{ffff}", samples.symbols(0x1_0100))
  codec = Codec(symbols, Options { sortable: true, max_block_bytes: each(2, 8) })
  for size in [1, 2, 3, 8] {
    count = if size == 1 { 256 } else { 300 }
    texts = List.filled_by(count, n => codec.encode(u64(n).be_bytes().last_items(size)))
    for n in 1..count { expect texts[n - 1] < texts[n] }
  }
}

test "inputs of different lengths may not keep their order" {
  codec = Codec(samples.decimal, Options { sortable: true })
  expect codec.encode([0, 255]) == "00255"
  expect codec.encode([1]) == "001"
}

test "inputs of equal length keep their order" (
  count: Count,
  limit: Limit,
  common: List<u8>,
  rest: List<(u8, u8)>,
) {
  backwards = Text.from_chars(samples.symbols(count).char_list().reversed())
  codec = Codec(backwards, Options { sortable: true, max_block_bytes: limit, line_width: 7 })
  a = common + rest.map(pair => pair.0)
  b = common + rest.map(pair => pair.1)
  expect (codec.encode(a) < codec.encode(b)) == (a < b)
}
