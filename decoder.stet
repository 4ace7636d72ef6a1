part of anybase

// The first thing that's wrong with a text. `offset` counts bytes from the start of the whole text,
// however it was cut into chunks, and is where the bad character, block or check begins.
pub data DecodeError { offset: Int, problem: Problem }

pub type Problem =
  | unknown_symbol(Char)
  | not_utf8
  | impossible_block   // No bytes give this block's symbols.
  | impossible_length  // No ending has this many symbols, so some may have been lost or added.
  | too_long           // A stream has more bytes than an offset can count.
  | wrong_check        // The check doesn't match, so any of the symbols may be wrong.

DecodeError is Shown {
  fn text(self) -> Text {
    match @problem {
      :unknown_symbol(char) => "{alphabet.describe(char)} at byte {@offset} isn't in the alphabet"
      :not_utf8 => "the text isn't UTF-8 at byte {@offset}"
      :impossible_block => "no input gives the block at byte {@offset}"
      :impossible_length => "the last block, at byte {@offset}, has an impossible length"
      :too_long => "the text is longer than {@offset} bytes"
      :wrong_check =>
        "the check at byte {@offset} doesn't match: the mistake may be anywhere in the text"
    }
  }
}

// Decodes a whole text, which may be a Text or its UTF-8.
pub fn Codec.decode(self, text: [u8]) -> List<u8> fails DecodeError {
  claim never panics
  claim terminates
  claim if succeeds { @reads_as(text, result) and @error_in(text) is none }
  claim if fails error { @error_in(text) == error.refusal() }
  claim every input: List<u8> {
    if @reads_as(text, input) { succeeds and result == input }
  } by {
    real_text_is_accepted(self, text, input)
    if succeeds { same_digits_same_input(self, result, input) }
  }

  var decoder = @decoder()
  var bytes = decoder.push(text)
  ending = decoder.finish()
  proof input_join(@layout.value, bytes, ending)
  if not ending.is_empty() { bytes.append(ending) }
  proof accepted_text_has_check(self, text, bytes)
  bytes
}

// Decodes a stream. The bytes from each `push` and from `finish` join up to what `decode` gives.
// Once a call has failed, every later one fails in the same way.
pub unique type Decoder { reader: Reader, error: DecodeError? = none }
  claim if @error is none { @reader.is_waiting() }

// A decoder's place in its text. It's of no more use after an error. It's apart from `Decoder`,
// whose claim doesn't hold while a piece is being read.
type Reader {
  codec: Codec,
  offset: Int = 0,              // of the first byte that hasn't been scanned
  partial_char: List<u8> = [],  // the start of a character that the last chunk cut off
  pending: List<Digit> = [],    // scanned, but not yet converted

  // The last digits so far may be the check, so they become pending only when others follow them.
  held: List<Digit> = [],
  remainder: Remainder = first_remainder,  // of all the digits before the held ones
  offsets: Offsets = Offsets(),            // of the pending and held digits
}
  claim are_digits(@codec.layout.radix, @pending), are_digits(@codec.layout.radix, @held)

pub fn Codec.decoder(self) -> Decoder {
  claim result.pushed_size() == 0
  claim every text: List<u8> {
    result.error_after(text) == @error_in(text)
      and result.digits_after(text) == @alphabet.digits_in(text)
  }

  Decoder { reader: Reader { codec: self } }
}

// Returns the bytes of each block that this chunk completes. It may end inside a character. With a
// check, a block waits until that many more symbols have followed it, and its bytes can't be
// trusted until `finish` has succeeded.
pub fn Decoder.push(edit self, chunk: [u8]) -> List<u8> fails DecodeError {
  spec layout = (old @reader).codec.layout.value
  spec size = (old self).pushed_size() + chunk.size

  claim never panics
  claim terminates
  claim if size <= Int.max_value() {
    every later: List<u8> { @error_after(later) == (old self).error_after(chunk + later) }
  }

  claim if succeeds { @pushed_size() == size and size <= Int.max_value() }
  claim if old @error is some(error) { fails error }
  claim if fails error {
    @error == error and every later: List<u8> { @error_after(later) == error.refusal() }
  }

  claim if succeeds {
    is_whole(layout, result) and every later: List<u8> {
      (old self).digits_after(chunk + later) == input_digits(layout, result) + @digits_after(later)
    }
  }

  if @error is some(error) { fail error }
  (if @reader.offset > Int.max_value() - @reader.partial_char.size - chunk.size {
    fail DecodeError { offset: Int.max_value(), problem: :too_long }
  } else if @reader.partial_char.is_empty() {
    @reader.read(chunk)
  } else {
    @reader.read(concat([@reader.partial_char, chunk]))
  }) catch error {
    @error = error
    fail error
  }
}

// Returns the bytes of the short ending, if there is one. The text isn't known to be valid until
// this has succeeded.
pub fn Decoder.finish(take self) -> List<u8> fails DecodeError {
  claim never panics
  claim terminates
  claim if fails error { @error_after([]) == error.refusal() }
  claim if succeeds {
    @error_after([]) is none and @reader.codec.is_checked(@digits_after([]), result)
  }

  if @error is some(error) { fail error }
  @reader.finish()
}

fn Reader.finish(self) -> List<u8> fails DecodeError {
  proved require @is_waiting()

  claim if fails error {
    @codec.first_error(@progress(), @partial_char) == error.refusal()
  }

  claim if succeeds {
    @codec.first_error(@progress(), @partial_char) is none
      and @partial_char.is_empty()
      and @held.size == @codec.check.width
      and @pending == input_digits(@codec.layout.value, result)
  }

  prove @codec.advanced(@progress(), @partial_char[..0]) == @progress()
  if not @partial_char.is_empty() { fail DecodeError { offset: @offset, problem: :not_utf8 } }
  if @held.size < @codec.check_symbols() {
    fail DecodeError { offset: 0, problem: :impossible_length }
  }

  ending = @read_ending()
  if not @held.is_empty() and @held != @codec.check.digits(@remainder) {
    fail DecodeError { offset: @offsets.held[0], problem: :wrong_check }
  }

  ending
}

fn Reader.read_ending(self) -> List<u8> fails DecodeError {
  claim if fails error { @codec.ending_error(@progress()) == error.refusal() }
  claim if succeeds {
    @codec.ending_error(@progress()) is none
      and @pending == input_digits(@codec.layout.value, result)
  }

  if @pending.is_empty() { return [] }
  if @codec.layout.longest_in(@pending.size) is none {
    fail DecodeError { offset: @offsets.first_pending, problem: :impossible_length }
  }

  @ending() else fail DecodeError { offset: @offsets.first_pending, problem: :impossible_block }
}

fn Reader.read(edit self, text: [u8]) -> List<u8> fails DecodeError {
  proved require @is_waiting(), @can_count(text.size)

  spec codec = old @codec
  spec start = (old self).progress()

  claim if fails error {
    every later: List<u8> { codec.first_error(start, text + later) == error.refusal() }
  }

  claim if succeeds { @offset + @partial_char.size == start.offset + text.size }
  claim if succeeds {
    @is_waiting() and is_whole(codec.layout.value, result) and every later: List<u8> {
      codec.first_error(start, text + later)
          == codec.first_error(@progress(), @partial_char + later)
        and start.pending + start.held + codec.alphabet.digits_in(text + later)
          == input_digits(codec.layout.value, result)
            + @pending
            + @held
            + codec.alphabet.digits_in(@partial_char + later)
    }
  }

  var bytes = List<u8>(), rest = text
  loop {
    decreases rest.size
    invariant @offset + rest.size == start.offset + text.size
    invariant @is_settled(), is_whole(codec.layout.value, bytes)  // No block is left waiting.
    invariant every later: List<u8> {
      codec.first_error(start, text + later) == codec.first_error(@progress(), rest + later)
    }

    // Each digit has been converted, is pending or held, or is still to be read.
    invariant every later: List<u8> {
      start.pending + start.held + codec.alphabet.digits_in(text + later)
        == input_digits(codec.layout.value, bytes)
          + @pending
          + @held
          + codec.alphabet.digits_in(rest + later)
    }

    piece = next_piece(rest)
    if piece.is_empty() { break }
    proof piece_comes_first(codec, @progress(), rest, piece)
    @read_piece(piece, edit bytes)
    rest = rest[piece.size..]
  }

  @partial_char.clear()
  if not rest.is_empty() { @partial_char.extend(rest) }
  bytes
}

// Returns the start of the text, without cutting a character in two. `trim_partial_char` does the
// same, but its claims say too little for the proofs to pass in a program that imports this
// package.
fn next_piece(text: [u8]) -> [u8] {
  claim result.size <= text.size, result == text[..result.size]
  claim every later: List<u8> { is_cut_cleanly(result, text[result.size..] + later) }
  claim if result.is_empty() { is_partial_char(text) }

  piece = text.first_items(piece_size)
  for size in 1..=min(3, piece.size) {
    if could_be_completed(piece[piece.size - size..]) { return piece[..piece.size - size] }
  }

  piece
}

// Whether more bytes could make these one character. If any can, the lowest or the highest do.
fn could_be_completed(start: [u8]) -> Bool {
  require 1 <= start.size <= 3

  claim if result { not utf8_whole(start, 0) and start[0] >= 0xc0 }
  claim every later: List<u8> {
    result or utf8_whole(start + later, 0) == utf8_whole(start, 0)
  }

  start[0] >= 0xc0 and [u8(0x80), 0xbf].any(filler => {
    var bytes = [filler; 4]
    bytes[..start.size].copy_from(start)
    bytes.decode_char(0) is some((_, size)) and size > start.size
  })
}

// The blocks before a bad character are checked first, so that the earliest error is reported.
// This and what it calls of `Offsets` are inlined since short texts would pay for the calls.
inline fn Reader.read_piece(edit self, piece: [u8], edit bytes: List<u8>) fails DecodeError {
  proved require is_whole(@codec.layout.value, bytes), @can_count(piece.size), @is_settled()

  spec codec = old @codec
  spec readable = codec.alphabet.readable_size(piece)
  spec stop = codec.advanced((old self).progress(), piece[..readable])

  claim if fails error {
    codec.visible_error(stop, piece[readable..]) == error.refusal()
  }

  claim if succeeds {
    readable == piece.size
      and @progress() == stop
      and @is_settled()
      and is_whole(codec.layout.value, bytes)
      and input_digits(codec.layout.value, bytes) + @pending + @held
        == input_digits(codec.layout.value, old bytes)
          + old @pending
          + old @held
          + codec.alphabet.digits_in(piece)
  }

  // Converting a large block is slow, so separators alone mustn't set it off.
  claim if codec.alphabet.digits_in(piece[..readable]).size == 0 { Base.to_bytes never called }

  waiting = @unconverted()
  size = @scan(piece)
  scanned = Scanned { text: piece[..size], offset: @offset, digits: @unconverted() - waiting }
  if scanned.digits > 0 {
    @convert_blocks(edit bytes)
    prove @pending == stop.pending
    @offsets.advance(@codec.alphabet.value, scanned, @pending.size, @held.size)
    @refuse_impossible_block()
  }

  @offset += size
  if size < piece.size { fail bad_character(piece[size..], @offset) }
}

fn Reader.unconverted(self) -> Int { @pending.size + @held.size }

// The error for a text that starts with neither a symbol nor a separator.
fn bad_character(text: [u8], offset: Int) -> DecodeError {
  claim result.offset == offset, result.problem == problem_with(text)

  (char, _) = text.decode_char(0) else return DecodeError { offset, problem: :not_utf8 }
  DecodeError { offset, problem: :unknown_symbol(char) }
}

// Makes the piece's digits pending, apart from those that may be the check. Returns the number of
// bytes before the first bad character.
fn Reader.scan(edit self, piece: [u8]) -> Size {
  proved require @held.size <= @codec.check.width

  spec codec = old @codec
  spec digits = old @held + codec.alphabet.digits_in(piece[..codec.alphabet.readable_size(piece)])

  claim result == codec.alphabet.readable_size(piece), result <= piece.size
  claim @pending == old @pending + codec.check.before_last(digits),
    @held == codec.check.last_of(digits)
  claim @remainder == codec.check.remainder_after(old @remainder, codec.check.before_last(digits))

  if @codec.check_symbols() == 0 { return @codec.alphabet.scan(piece, edit @pending) }
  scanned = @codec.alphabet.scan(piece, edit @held)
  released = @held[..max(@held.size - @codec.check_symbols(), 0)]
  @remainder = @codec.check.add(@codec.base.value, @remainder, released)
  @pending.extend(released)
  @held.remove_range(0, released.size)
  scanned
}

// Converts the pending digits, up to the first block that's incomplete or whose number is too
// large.
fn Reader.convert_blocks(edit self, edit bytes: List<u8>) {
  proved require is_whole(@codec.layout.value, bytes)

  spec layout = (old @codec).layout.value

  claim @pending == leftover(layout, old @pending), is_whole(layout, bytes)
  claim input_digits(layout, bytes) + @pending == input_digits(layout, old bytes) + old @pending

  shape = @codec.shape()
  count = @pending.size / shape.digits
  start = bytes.size
  bytes.grow_by(count * shape.bytes, 0)
  converted = @codec.base.to_bytes(shape, @pending[..count * shape.digits], edit bytes[start..])
  proof blocks_were_read(layout, shape, bytes[start..], @pending, converted)
  spec blocks = bytes[start..][..converted * shape.bytes]
  bytes.truncate(start + converted * shape.bytes)
  proof input_join(layout, old bytes, blocks)
  @pending.remove_range(0, converted * shape.digits)
}

// Above 256 symbols an ending can be as wide as a block, so a block that didn't convert may still
// be valid, as long as no symbol follows it.
fn Reader.refuse_impossible_block(self) fails DecodeError {
  claim fails == is_impossible(@codec.layout.value, @pending)
  claim if fails error {
    error.offset == @offsets.first_pending and error.problem == :impossible_block
  }

  width = @codec.block_symbols()
  if @pending.size > width or (@pending.size == width and @ending() is none) {
    fail DecodeError { offset: @offsets.first_pending, problem: :impossible_block }
  }
}

fn Reader.ending(self) -> List<u8>? {
  proved require @pending.size >= 1

  claim (result is not none) == spells_ending(@codec.layout.value, @pending)
  claim if result is some(bytes) { input_digits(@codec.layout.value, bytes) == @pending }

  endings.read(@codec.layout.value, @codec.base.value, @pending)
}
