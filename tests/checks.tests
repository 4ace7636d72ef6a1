import anybase { CheckOutOfRange, Codec, DecodeError, Options }
import ./helpers { decode_chunks, encode_chunks, expect_error, expect_round_trip, message_for }
import ./model { Model, Outcome }
import ./samples { Count, Width }

fn checked(symbols: Str, check_symbols: Int) -> Codec { Codec(symbols, Options { check_symbols }) }

fn decimal() -> Codec { checked(samples.decimal, 2) }

fn dashed() -> Codec {
  Codec(samples.crockford, Options { check_symbols: 3, line_width: 4, line_break: "-" })
}

test "a codec says how many check symbols it has" {
  expect Codec(samples.decimal).check_symbols() == 0
  expect decimal().check_symbols() == 2
}

test "decimal codes end with their check, even for an empty input" {
  expect_round_trip(decimal(), "hello", "044837820324780")
  expect_round_trip(decimal(), [], "96")
  expect_round_trip(decimal(), [0], "00009")
  expect_round_trip(decimal(), [0, 0], "0000023")
  expect_round_trip(decimal(), [3], "00300")
}

test "a wrong digit, a swap and a larger check with the same remainder are refused" {
  expect_error(decimal(), "044839820324780", :wrong_check, 13)
  expect_error(decimal(), "044873820324780", :wrong_check, 13)
  expect_error(decimal(), "00397", :wrong_check, 3)
}

test "a wrong check's message says that the mistake may be anywhere" {
  error = DecodeError { offset: 13, problem: :wrong_check }
  expect "{error}" == "the check at byte 13 doesn't match: the mistake may be anywhere in the text"
}

test "a text that's too short for its check or its ending has an impossible length" {
  expect_error(decimal(), each("", "7", "04483782032478"), :impossible_length, 0)
  expect_error(dashed(), "--6R-", :impossible_length, 0)
}

test "a bad block comes before a bad character only if a check could lie between them" {
  nines = "9".repeat(17)
  expect_error(decimal(), nines + "0x", :unknown_symbol('x'), 18)
  expect_error(decimal(), nines + "00x", :impossible_block, 0)
}

test "the check is judged last" {
  expect_error(decimal(), "x", :unknown_symbol('x'), 0)
  expect_error(decimal(), "00397x", :unknown_symbol('x'), 5)
  expect_error(decimal(), "25600", :impossible_block, 0)
  expect decimal().decode(['7', 0xe2]) fails DecodeError { offset: 1, problem: :not_utf8 }
}

test "a decoder gives a block as soon as a check's worth of symbols have followed it" {
  codec = checked(samples.decimal, each(2, 5))
  input = samples.noise(22)
  var decoder = codec.decoder(), bytes = List<u8>()
  for at, byte in codec.encode(input).bytes {
    bytes.append(decoder.push([byte]))
    expect bytes == input[..max(at + 1 - codec.check_symbols(), 0) / 17 * 7]
  }

  expect bytes + decoder.finish() == input
}

test "offsets count the separators among the held symbols, across pieces" {
  codec = Codec(samples.decimal, Options { check_symbols: 2, ignored: "—" })
  gap = "—".repeat(each(1, 3000))
  expect_error(codec, "003{gap}9{gap}7{gap}", :wrong_check, 3 + gap.size)
  expect_error(codec, "{gap}2{gap}5{gap}6{gap}0{gap}0", :impossible_block, gap.size)
}

fn expect_however_cut(codec: Codec, text: [u8], outcome: Outcome) {
  for second in 0..=text.size {
    for first in 0..=second {
      chunks = [copy text[..first], copy text[first..second], copy text[second..]]
      expect decode_chunks(codec, chunks) == outcome
    }
  }
}

test "a check that's longer than a block is read and located alike in any three chunks" {
  codec = Codec("aé€😀z", Options { max_block_bytes: 1, check_symbols: 6, ignored: "—" })
  expect codec.block_symbols() == 4
  expect codec.encode([1, 255]) == "aaaé€aéa😀aa€😀é"
  expect_however_cut(codec, "aaa—é€aéa😀—aa€😀é", :bytes([1, 255]))

  bad_block = DecodeError { offset: 8, problem: :impossible_block }
  expect_however_cut(codec, "aaa—ézaéa😀—aa€😀é", :error(bad_block))

  bad_check = DecodeError { offset: 15, problem: :wrong_check }
  expect_however_cut(codec, "aaa—é€aéa😀—aa€😀a", :error(bad_check))
}

test "predictions count the check" {
  codec = decimal()
  expect (codec.symbol_count(5), codec.encoded_length(5), codec.max_encoded_size(5)) == (15, 15, 15)
  expect [15, 2, 0, 1, 13].map(symbols => codec.max_decoded_size(symbols))
    == [5, 0, none, none, none]
}

test "check symbols fill lines like any others" {
  expect_round_trip(dashed(), [0, 0, 1, 2, 3], "0000-20G3-6R2")
  expect (dashed().symbol_count(5), dashed().encoded_length(5)) == (11, 13)
  expect dashed().decode("000020G36-R2--") == [0, 0, 1, 2, 3]
  expect_error(dashed(), "0002-00G3-6R2", :wrong_check, 10)
}

test "a check can follow an ending that's as wide as a block" {
  codec = checked(samples.ideographs(4096), 2)
  expect codec.symbol_count(6) == codec.block_symbols() + 2
  expect_round_trip(codec, "hello!", "\u{4f00}\u{5486}\u{536c}\u{54c6}\u{5d21}\u{4ed5}\u{54c4}")
  expect_error(codec, "\u{4f00}\u{5486}\u{536c}\u{54c6}\u{5d21}\u{4ed5}\u{54c5}", :wrong_check, 15)
}

test "the largest checks and the smallest" {
  expect_round_trip(checked(samples.decimal, 14), "hello", "044837820324717893788512252")
  expect_round_trip(checked(samples.hex, 12), "hello", "68656c6c6facf0a0030232")
  expect_round_trip(checked("01", 2), "A", "0100000110")
}

test "a check that's too short or too long is refused" {
  symbols = each(1, 15, Int.max_value())
  expect checked(samples.decimal, symbols) fails CheckOutOfRange { symbols, largest: 14 }
}

test "a refused check has a message that says why" {
  expect message_for(samples.decimal, Options { check_symbols: 15 })
    == "the number of check symbols can't be 15: this alphabet allows from 2 to 14"
}

// Every slip of a code, which is each other symbol in each place, and each swap that changes it.
fn slips(code: [Char], symbols: [Char]) -> List<Text> {
  var texts = List<Text>()
  for at in 0..code.size {
    var typed = copy code
    for symbol in symbols {
      typed[at] = symbol
      if typed != code { texts.push(Text.from_chars(typed)) }
    }

    typed = copy code
    if at > 0 { typed.swap(at - 1, at) }
    if typed != code { texts.push(Text.from_chars(typed)) }
  }

  texts
}

test "every wrong symbol and every swap is refused" {
  symbols = samples.symbols(each(2, 3, 4, 10, 16, 33))
  codec = checked(symbols, each(2, 3))
  for size in [0, 1, 2, 7, 16] {
    for bytes in [List.filled(size, u8(0)), samples.noise(size)] {
      for typed in slips(codec.encode(bytes).char_list(), symbols.char_list()) {
        expect codec.decode(typed) fails DecodeError { .. }
      }
    }
  }
}

type CheckSize = Int where 2 <= it <= 4

test "any stream has the model's check, and the predicted length" (
  count: Count,
  check_symbols: CheckSize,
  width: Width,
  bytes: List<u8>,
  cuts: List<u8>,
) {
  symbols = samples.symbols(count)
  codec = Codec(symbols, Options { check_symbols, line_width: width })
  model = Model(symbols, 8, check_symbols)
  text = encode_chunks(codec, samples.cut(bytes, cuts))
  expect text == model.encode_in_lines(bytes, width, "\n")

  symbol_count = model.encode(bytes).char_count()
  expect codec.symbol_count(bytes.size) == symbol_count
  expect codec.encoded_length(bytes.size) == text.char_count()
  expect codec.max_encoded_size(bytes.size) >= text.size
  if count <= 256 { expect codec.max_decoded_size(symbol_count) == bytes.size }
}

test "inputs of equal length keep their order with a check" (count: Count, pairs: List<(u8, u8)>) {
  codec = checked(samples.symbols(count), 2)
  a = pairs.map(pair => pair.0)
  b = pairs.map(pair => pair.1)
  expect (codec.encode(a) < codec.encode(b)) == (a < b)
}

test "two lines of 50 in hex can be swapped without a check of 2 noticing" {
  codec = Codec(samples.hex, Options { check_symbols: 2, line_width: 50 })
  alice = "Pay Alice 100 dollars.".pad_end(25)
  bob = "Pay Bob 999 dollars.".pad_end(25)
  lines = codec.encode(alice + bob).lines().map(line => "{line}")
  expect lines.map(line => line.size) == [50, 50, 2] and lines[2] == "28"
  expect codec.decode("{lines[1]}\n{lines[0]}\n28") == (bob + alice).bytes
}

type Bits = Int where 1 <= it <= 4

// In these alphabets every block is possible, so only the check could refuse a swap.
test "a swap of symbols d apart passes just when r^d leaves 1" (bits: Bits, seed: u64) {
  radix = 1 << bits
  symbols = samples.symbols(radix)
  codec = checked(symbols, 2)
  prime = Model(symbols, 8, 2).prime
  code = codec.encode(samples.noise(60, seed)).char_list()
  var remainder = 1
  for distance in 1..120 {
    remainder = remainder * radix % prime
    var typed = copy code
    typed.swap(0, distance)
    passes = decode_chunks(codec, [copy Text.from_chars(typed).bytes]) is :bytes(_)
    expect passes == (remainder == 1 or typed == code)
  }
}
