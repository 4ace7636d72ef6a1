// Keeps track of where a decoder's unconverted digits began in its text, so that an error can point
// at one.

import ./alphabet { Alphabet, places_shift }

// An error points at the first pending digit or the first held one. Any held digit may become
// either, so each has its offset. The other pending digits have none, since a list of them all
// would slow down short texts, small chunks and large blocks.
pub type Offsets { pub readonly first_pending: Int, pub readonly held: List<Int> }

pub fn Offsets.new() -> Offsets { Offsets { first_pending: 0, held: [] } }

// Some text that has just been scanned, where it begins, and how many digits it gave.
pub data Scanned { text: [u8], offset: Int, digits: Size }

// Moves on past the scanned text, which has left this many digits pending and this many held.
pub inline fn Offsets.advance(
  edit self,
  alphabet: Alphabet,
  scanned: Scanned,
  pending: Size,
  held: Size,
) {
  spec known = old @held + scanned.places(alphabet)

  proved require scanned.is_from(alphabet), @held.size <= held <= known.size

  claim @held == known[known.size - held..]
  claim @first_pending
    == if 1 <= pending <= known.size - held {
      known[known.size - held - pending]
    } else {
      old @first_pending
    }

  // This has to come first, since it may need the offset of a digit that's no longer held.
  if pending > 0 { @first_pending = @find(alphabet, scanned, pending + held) }
  if held > 0 { @hold_last(alphabet, scanned, held) }
}

// Returns the offset of the digit that's `count` from the end of the scanned text. It's in that
// text, or was held before it, or else was already the first pending digit.
inline fn Offsets.find(self, alphabet: Alphabet, scanned: Scanned, count: Int) -> Int {
  spec known = @held + scanned.places(alphabet)

  proved require scanned.is_from(alphabet), count >= 1

  claim result == if count <= known.size { known[known.size - count] } else { @first_pending }

  earlier = count - scanned.digits
  if earlier > 0 { return @held.get(@held.size - earlier) else @first_pending }
  proof places_shift(alphabet, scanned.text, 0, scanned.offset)
  scanned.offset + (alphabet.find_symbol_before(scanned.text, scanned.text.size, count) else never)
}

// Keeps the offsets of the last `count` digits, up to the end of the scanned text.
fn Offsets.hold_last(edit self, alphabet: Alphabet, scanned: Scanned, count: Size) {
  spec places = scanned.places(alphabet)
  spec known = old @held + places

  proved require scanned.is_from(alphabet), count <= known.size

  claim @held == known[known.size - count..]

  earlier = @held.size
  var at = scanned.text.size
  proof places_shift(alphabet, scanned.text, 0, scanned.offset)
  for found in 0..min(scanned.digits, count) {
    invariant 0 <= at <= scanned.text.size, alphabet.places_in(scanned.text[at..], at).size == found
    invariant @held == old @held + places[places.size - found..]

    at = alphabet.find_symbol_before(scanned.text, at, 1) else never
    @held.insert(earlier, scanned.offset + at)
  }

  @held.remove_range(0, @held.size - count)
}

// The rest of this file is only for the claims.

spec fn Scanned.places(self, alphabet: Alphabet) -> [Int] { alphabet.places_in(@text, @offset) }

// The digits were counted in this alphabet, and each one's offset fits in an Int.
spec fn Scanned.is_from(self, alphabet: Alphabet) -> Bool {
  @digits == @places(alphabet).size and @offset + @text.size < 1 << 63
}
