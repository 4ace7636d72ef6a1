// The format, written slowly from README.md's words. It calls none of the package's code.

import big { Nat }

pub data Model { symbols: List<Char>, widths: List<Int>, block: Int }

fn power(base: Int, exponent: Int) -> Nat { Nat.from_u64(u64(base)).pow(exponent) }

// The number of inputs with any of these lengths.
fn inputs(from: Int, to: Int) -> Nat {
  var total = Nat.zero()
  for length in from..=to { total = total.add(power(256, length)) }
  total
}

pub fn Model.new(symbols: Str, limit: Int) -> Model {
  radix = symbols.char_count()
  var widths: List<Int> = [0]
  for length in 1..=limit {
    var width = widths[length - 1]
    while inputs(widths.find(width) else length, length).compare(power(radix, width)) > 0 {
      width += 1
    }

    widths.push(width)
  }

  lengths = List.filled_by(limit, i => i + 1)
  block = lengths.first_where(a => lengths.all(b => widths[a] * b <= widths[b] * a))
    else panic("some length is the best")

  Model { symbols: symbols.char_list(), widths: copy widths[..block + 1], block }
}

pub fn Model.encode(self, bytes: [u8]) -> Text {
  var text = ""
  for block in bytes.chunks(@block) { text.add(@spell(@number(block), @widths[block.size])) }
  text
}

fn Model.number(self, block: [u8]) -> Nat {
  width = @widths[block.size]
  value = Nat.from_bytes(block)
  if power(@symbols.size, @widths[@block]) == power(256, @block) {
    return value.shl(width * (@symbols.size.bit_width() - 1) - 8 * block.size)
  }

  value.add(inputs(block.size + 1, @widths.find_last(width) else panic("it has this width")))
}

fn Model.spell(self, number: Nat, width: Int) -> Text {
  var chars = List<Char>(), left = number
  for _ in 0..width {
    division = left.div_rem(Nat.from_u64(u64(@symbols.size))) else panic("the radix isn't 0")
    chars.push(@symbols[Int(division.remainder.to_u64() else panic("it's below the radix"))])
    left = division.quotient
  }

  Text.from_chars(chars.reversed())
}
