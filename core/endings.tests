import ./layout { Radix }

test "an ending is its number, in as few digits as hold it" {
  layout = Layout(10, 8)
  expect write(layout, Base(10), [0]) == [0, 0, 0]
  expect write(layout, Base(10), [1, 0]) == [0, 0, 2, 5, 6]
  expect read(layout, Base(10), [2, 5, 5]) == [255]
  expect read(layout, Base(10), [2, 5, 6]) is none
  expect read(layout, Base(10), [0, 0, 0, 0]) is none
}

test "a bit-packed ending has its spare bits last, and they must be zero" {
  layout = Layout(64, 8)
  expect write(layout, Base(64), [0xff]) == [63, 48]
  expect read(layout, Base(64), [63, 48]) == [0xff]
  expect read(layout, Base(64), [63, 49]) is none
  expect read(layout, Base(64), [0]) is none
}

test "lengths that share a width take consecutive ranges, longest first" {
  layout = Layout(0x11_0000, 8)
  base = Base(0x11_0000)
  expect read(layout, base, [0xffff]) == [0xff, 0xff]
  expect read(layout, base, [0x1_0000]) == [0]
  expect read(layout, base, [0x1_00ff]) == [0xff]
  expect read(layout, base, [0x1_0100]) is none
}

test "exactly the texts that can be written are read" {
  for (radix, limit) in [(3, 8), (8, 8), (10, 8), (64, 2), (64, 3), (85, 4), (300, 40), (4096, 8)] {
    layout = Layout(radix, limit)
    base = Base(radix)
    for width in 1..=layout.block_symbols {
      if radix.pow(width) > 10_000 { break }
      var accepted = 0
      for number in 0..radix.pow(width) {
        digits = List.filled_by(width, i => Digit(number / radix.pow(width - 1 - i) % radix))
        ending = read(layout, base, digits) else continue
        expect write(layout, base, ending) == digits
        accepted += 1
      }

      is_one_byte = layout.block_bytes > 1 and width == layout.widths[1]
      expect accepted == if is_one_byte { 256 } else { 0 }
    }
  }
}

test "reading undoes writing" (radix: Radix, bytes: List<u8>) {
  layout = Layout(radix, 24)
  for size in 1..min(layout.block_bytes, bytes.size + 1) {
    expect read(layout, Base(radix), write(layout, Base(radix), bytes[..size])) == bytes[..size]
  }
}
