// Defines how many symbols the format gives each number of bytes. The claims rest on these
// definitions, so compare them with README.md. None of this is compiled.

part of layout

// Inputs of one length share the width of those that are a byte shorter if there's room. Otherwise
// they take the next width that holds them.
pub spec fn width_for(radix: Radix, bytes: Int) -> Int { allotment(radix, bytes).0 }

// How many texts of that width are taken, by this length and by the shorter ones that share it.
pub spec fn texts_used(radix: Radix, bytes: Int) -> Int { allotment(radix, bytes).1 }

spec fn allotment(radix: Radix, bytes: Int) -> (Int, Int) {
  claim result.0 >= 0, result.1 >= 1

  if bytes <= 0 { return (0, 1) }
  (width, used) = allotment(radix, bytes - 1)
  values = Int(256).power(bytes)
  if used + values <= radix.power(width) { return (width, used + values) }
  (max(width + 1, digits_needed(radix, values)), values)
}

// The fewest digits that can tell `count` things apart.
spec fn digits_needed(radix: Radix, count: Int) -> Int {
  claim result >= 0, radix.power(result) >= count
  claim result == 0 or radix.power(result - 1) < count

  if count <= 1 { return 0 }
  fewer = digits_needed(radix, count - 1)
  if radix.power(fewer) >= count { fewer } else { fewer + 1 }
}

// The number of inputs that are longer than `shorter` bytes, and no longer than `longest`.
pub spec fn inputs_between(shorter: Int, longest: Int) -> Int {
  decreases longest - shorter

  claim result >= 0

  if longest <= shorter {
    0
  } else {
    Int(256).power(longest) + inputs_between(shorter, longest - 1)
  }
}

// The number of symbols in an input's whole blocks and its ending.
pub spec fn Layout.text_width(self, bytes: Int) -> Int {
  bytes / @block_bytes * @block_symbols + width_for(@radix, bytes % @block_bytes)
}
