// The format, written slowly from README.md and NOTES.md. It calls none of the package's code.

import anybase { DecodeError, Problem }
import big { Nat }

pub data Model {
  symbols: List<Char>,
  digits: Map<Char, Int>,
  widths: List<Int>,
  block: Int,
  check: Int,
  prime: Int,
  ignore_case: Bool,
}

pub type Outcome = bytes(List<u8>) | error(DecodeError)

fn power(base: Int, exponent: Int) -> Nat { Nat.from_u64(u64(base)).pow(exponent) }

// The number of inputs with any of these lengths.
fn inputs(from: Int, to: Int) -> Nat {
  var total = Nat.zero()
  for length in from..=to { total = total.add(power(256, length)) }
  total
}

pub fn Model.new(symbols: Str, limit: Int, check: Int = 0, ignore_case: Bool = false) -> Model {
  radix = symbols.char_count()
  var widths: List<Int> = [0]
  for length in 1..=limit {
    var width = widths[length - 1]
    while inputs(widths.find(width) else length, length).compare(power(radix, width)) > 0 {
      width += 1
    }

    widths.push(width)
  }

  lengths = List.filled_by(limit, i => i + 1)
  block = lengths.first_where(a => lengths.all(b => widths[a] * b <= widths[b] * a))
    else panic("some length is the best")

  var digits = Map<Char, Int>()
  for digit, symbol in symbols.char_list() { digits[symbol] = digit }
  var prime = radix.pow(check) - 1
  while check > 0 and not is_prime(prime) { prime -= 1 }
  Model {
    symbols: symbols.char_list(),
    digits,
    widths: copy widths[..block + 1],
    block,
    check,
    prime,
    ignore_case,
  }
}

fn is_prime(number: Int) -> Bool {
  for factor in 2..=number.isqrt() {
    if number % factor == 0 { return false }
  }

  true
}

pub fn Model.encode(self, bytes: [u8]) -> Text {
  var text = ""
  for block in bytes.chunks(@block) { text.add(@spell(@number(block), @widths[block.size])) }
  text + @check_for(text)
}

pub fn Model.encode_in_lines(self, bytes: [u8], width: Int?, line_break: Str) -> Text {
  text = @encode(bytes)
  lines = text.char_list().chunks(width else return text)
  lines.map(line => Text.from_chars(line)).join(line_break)
}

// The check is what has to be added to a check of zeros, to reach the next remainder of 2.
fn Model.check_for(self, text: Str) -> Text {
  if @check == 0 { return "" }
  digits = text.char_list().map(char => @digits.get(char) else panic("it's a symbol"))
  number = @value([1] + digits + List.filled(@check, 0))
  division = number.div_rem(power(@prime, 1)) else panic("the prime isn't 0")
  remainder = Int(division.remainder.to_u64() else panic("it's below the prime"))
  @spell(power(if remainder <= 2 { 2 - remainder } else { @prime + 2 - remainder }, 1), @check)
}

fn Model.value(self, digits: [Int]) -> Nat {
  var number = Nat.zero()
  for digit in digits {
    number = number.mul(power(@symbols.size, 1)).add(power(digit, 1))
  }

  number
}

// Reads a character at a time, and stops as soon as it can see a problem. A symbol joins a block
// only when a check's worth of others have followed it.
pub fn Model.decode(self, text: [u8], separators: Str) -> Outcome {
  var bytes = List<u8>(), block = List<Int>(), block_at = 0, at = 0
  var seen = List<Char>(), offsets = List<Int>()
  while at < text.size {
    (char, size) = text.decode_char(at) else return refusal(at, :not_utf8)
    if not separators.char_list().has(char) {
      seen.push(@symbol_typed_as(char) else return refusal(at, :unknown_symbol(char)))
      offsets.push(at)
    }

    if not separators.char_list().has(char) and seen.size > @check {
      next = seen.size - 1 - @check

      // A full width that's still here is an ending, and nothing may follow one.
      if block.size == @widths[@block] { return refusal(block_at, :impossible_block) }
      if block.is_empty() { block_at = offsets[next] }
      block.push(@digits.get(seen[next]) else panic("it's a symbol"))
      if block.size == @widths[@block] {
        source = @source_of(block) else return refusal(block_at, :impossible_block)
        if source.size == @block {
          bytes.extend(source)
          block.clear()
        }
      }
    }

    at += size
  }

  if seen.size < @check { return refusal(0, :impossible_length) }
  if not block.is_empty() {
    if not @widths.has(block.size) { return refusal(block_at, :impossible_length) }
    bytes.append(@source_of(block) else return refusal(block_at, :impossible_block))
  }

  check_at = seen.size - @check
  if Text.from_chars(seen[check_at..]) != @check_for(Text.from_chars(seen[..check_at])) {
    return refusal(offsets[check_at], :wrong_check)
  }

  :bytes(bytes)
}

const capitals = "ABCDEFGHIJKLMNOPQRSTUVWXYZ"
const smalls = "abcdefghijklmnopqrstuvwxyz"

// The other form of a letter that has one.
pub fn other_form(char: Char) -> Char? {
  (smalls + capitals).char_list()[try (capitals + smalls).char_list().find(char)]
}

fn Model.symbol_typed_as(self, char: Char) -> Char? {
  if @digits.has(char) { return char }
  other = try other_form(char)
  if @ignore_case and @digits.has(other) { other } else { none }
}

fn refusal(offset: Int, problem: Problem) -> Outcome { :error(DecodeError { offset, problem }) }

// The block or the ending that's written as these digits. It makes a guess for each length, and
// writes that to see whether it's right.
fn Model.source_of(self, digits: [Int]) -> List<u8>? {
  number = @value(digits)
  for length in 1..=@block {
    if @widths[length] != digits.size { continue }
    value = number.checked_sub(@range_start(length)) else continue
    guess = value.shr(@spare_bits(length)).padded_bytes(length) else continue
    if @number(guess) == number { return guess }
  }

  none
}

fn Model.number(self, block: [u8]) -> Nat {
  Nat.from_bytes(block).shl(@spare_bits(block.size)).add(@range_start(block.size))
}

fn Model.spare_bits(self, length: Int) -> Int {
  if power(@symbols.size, @widths[@block]) != power(256, @block) { return 0 }
  @widths[length] * (@symbols.size.bit_width() - 1) - 8 * length
}

fn Model.range_start(self, length: Int) -> Nat {
  inputs(length + 1, @widths.find_last(@widths[length]) else panic("it has this width"))
}

fn Model.spell(self, number: Nat, width: Int) -> Text {
  var chars = List<Char>(), left = number
  for _ in 0..width {
    division = left.div_rem(Nat.from_u64(u64(@symbols.size))) else panic("the radix isn't 0")
    chars.push(@symbols[Int(division.remainder.to_u64() else panic("it's below the radix"))])
    left = division.quotient
  }

  Text.from_chars(chars.reversed())
}
