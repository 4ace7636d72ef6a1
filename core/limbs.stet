// Numbers that are held in limbs of 64 bits, with the most significant first.

import ./numerals { value, value_of_first }

pub spec fn limb_values() -> Int { 1 << 64 }

pub spec fn limbs_value(limbs: [u64]) -> Int { value(limb_values(), limbs) }

// Divides the limbs in place, and returns the remainder.
pub inline fn divide(edit limbs: [u64], by: u64) -> u64 {
  require by >= 1

  claim result < by, limbs_value(limbs) * by + result == limbs_value(old limbs)

  var remainder: u64 = 0
  for i in 0..limbs.size {
    invariant limbs_value(limbs[..i]) * by + remainder == limbs_value((old limbs)[..i])

    (limbs[i], remainder) = remainder.div_wide(limbs[i], by)
  }

  remainder
}

// Multiplies the limbs in place and adds a number. Returns what's carried out of the first limb.
pub inline fn multiply_add(edit limbs: [u64], by: u64, add: u64) -> u64 {
  claim result * limb_values().power(limbs.size) + limbs_value(limbs)
    == limbs_value(old limbs) * by + add

  var carry = add
  for i in reverse 0..limbs.size {
    invariant carry * limb_values().power(limbs.size - i) + limbs_value(limbs[i..])
      == limbs_value((old limbs)[i..]) * by + add

    proof value_of_first(limb_values(), (old limbs)[i..])
    spec done = limbs[i + 1..]
    (carry, limbs[i]) = wide_multiply_add(limbs[i], by, carry)
    prove limbs[i..][1..] == done
  }

  carry
}

// Returns the high and low halves of a * b + c.
inline fn wide_multiply_add(a: u64, b: u64, c: u64) -> (u64, u64) {
  claim result.0 * (1 << 64) + result.1 == a * b + c

  low = (a *% b) +% c
  (a.mul_high(b) + u64(low < c), low)
}

// The first limb takes the 1 to 8 bytes that are left over when the others have 8 each.
pub fn load_limbs(bytes: [u8], edit limbs: [u64]) {
  require limbs.size >= 1, limbs.size == bytes.size.ceil_div(8)

  claim limbs_value(limbs) == value(256, bytes)

  head = bytes.size - 8 * (limbs.size - 1)
  limbs[0] = load_word(bytes, head)
  for i in 1..limbs.size {
    invariant limbs_value(limbs[..i]) == value(256, bytes[..head + 8 * (i - 1)])

    at = head + 8 * (i - 1)
    limbs[i] = bytes.load_be64(at)
  }
}

// Returns false if the number is too large for the bytes.
pub fn store_limbs(limbs: [u64], edit bytes: [u8]) -> Bool {
  require limbs.size >= 1, limbs.size == bytes.size.ceil_div(8)

  claim result == (limbs_value(limbs) < Int(256).power(bytes.size))
  claim if result { value(256, bytes) == limbs_value(limbs) }

  head = bytes.size - 8 * (limbs.size - 1)
  proof first_limb_decides(limbs, head)
  if not store_word(limbs[0], edit bytes, head) { return false }
  for i in 1..limbs.size {
    invariant limbs_value(limbs[..i]) == value(256, bytes[..head + 8 * (i - 1)])

    at = head + 8 * (i - 1)
    bytes.store_be64(at, limbs[i])
    proof word_is_appended(bytes, at)
  }

  true
}

type WordSize = Int where 1 <= it <= 8

// Returns the number in the first `size` bytes.
pub inline fn load_word(bytes: [u8], size: WordSize) -> u64 {
  require size <= bytes.size

  claim result == value(256, bytes[..size])

  if bytes.size >= 8 { return bytes.load_be64(0) >> (64 - 8 * size) }
  var word: u64 = 0
  for i in 0..size { word = word * 256 + bytes[i] }

  word
}

// Puts a number in the first `size` bytes, or returns false if it's too large for them. It may
// overwrite the bytes after those.
pub inline fn store_word(word: u64, edit bytes: [u8], size: WordSize) -> Bool {
  require size <= bytes.size

  claim result == (word < Int(256).power(size))
  claim if result { value(256, bytes[..size]) == word } by { unfold value 9 }

  spare_bits = 64 - 8 * size
  if word > (u64.max_value() >> spare_bits) { return false }
  if bytes.size >= 8 {
    bytes.store_be64(0, word <<% spare_bits)
  } else {
    bytes[..size].copy_from(word.be_bytes()[8 - size..])
  }

  true
}

proof fn word_is_appended(bytes: [u8], at: Int) {
  require 0 <= at <= bytes.size - 8

  claim value(256, bytes[..at + 8]) == value(256, bytes[..at]) * (1 << 64) + bytes.load_be64(at)
}

proof fn first_limb_decides(limbs: [u64], head: WordSize) {
  require limbs.size >= 1

  claim (limbs[0] < Int(256).power(head))
    == (limbs_value(limbs) < Int(256).power(head + 8 * (limbs.size - 1)))

  if limbs.size > 1 { first_limb_decides(limbs[..limbs.size - 1], head) }
}
