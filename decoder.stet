part of anybase

// The first thing that's wrong with a text. `offset` counts bytes from the start of the whole text,
// however it was cut into chunks, and is where the bad character or the bad block begins.
pub data DecodeError { offset: Int, problem: Problem }

pub type Problem =
  | unknown_symbol(Char)
  | not_utf8
  | impossible_block   // No bytes give this block's symbols.
  | impossible_length  // No ending has this many symbols, so some may have been lost or added.

DecodeError is Shown {
  fn text(self) -> Text {
    match @problem {
      :unknown_symbol(char) => "{alphabet.describe(char)} at byte {@offset} isn't in the alphabet"
      :not_utf8 => "the text isn't UTF-8 at byte {@offset}"
      :impossible_block => "no input gives the block at byte {@offset}"
      :impossible_length => "the last block, at byte {@offset}, has an impossible length"
    }
  }
}

// Decodes a whole text, which may be a Text or its UTF-8.
pub fn Codec.decode(self, text: [u8]) -> List<u8> fails DecodeError {
  var decoder = @decoder()
  var bytes = decoder.push(text)
  bytes.append(decoder.finish())
  bytes
}

// Decodes a stream. The bytes from each `push` and from `finish` join up to what `decode` gives.
// Once a call has failed, every later one fails in the same way.
pub unique type Decoder {
  codec: Codec,
  offset: Int = 0,              // of the first byte that hasn't been scanned
  partial_char: List<u8> = [],  // the start of a character that the last chunk cut off
  pending: List<Digit> = [],    // scanned, but not yet converted
  pending_offset: Int = 0,      // of the first pending digit's symbol
  error: DecodeError? = none,
}

pub fn Codec.decoder(self) -> Decoder { Decoder { codec: self } }

// Returns the bytes of each block that this chunk completes. It may end inside a character.
pub fn Decoder.push(edit self, chunk: [u8]) -> List<u8> fails DecodeError {
  if @error is some(error) { fail error }
  (if @partial_char.is_empty() {
    @read(chunk)
  } else {
    @read(concat([@partial_char, chunk]))
  }) catch error {
    @error = error
    fail error
  }
}

// Returns the bytes of the short ending, if there is one. The text isn't known to be valid until
// this has succeeded.
pub fn Decoder.finish(take self) -> List<u8> fails DecodeError {
  if @error is some(error) { fail error }
  if not @partial_char.is_empty() { fail DecodeError { offset: @offset, problem: :not_utf8 } }
  if @pending.is_empty() { return [] }
  if @codec.layout.longest_in(@pending.size) is none {
    fail DecodeError { offset: @pending_offset, problem: :impossible_length }
  }

  @ending() else fail DecodeError { offset: @pending_offset, problem: :impossible_block }
}

fn Decoder.read(edit self, text: [u8]) -> List<u8> fails DecodeError {
  var bytes = List<u8>(), rest = text
  loop {
    decreases rest.size

    piece = rest.first_items(piece_size).trim_partial_char()
    if piece.is_empty() { break }
    @read_piece(piece, edit bytes)
    rest = rest[piece.size..]
  }

  @partial_char = copy rest
  bytes
}

// The blocks before a bad character are checked first, so that the earliest error is reported.
fn Decoder.read_piece(edit self, piece: [u8], edit bytes: List<u8>) fails DecodeError {
  scanned = @codec.alphabet.scan(piece, edit @pending)
  @convert_blocks(edit bytes)
  if not @pending.is_empty()
      and @codec.alphabet.find_last_symbols(piece[..scanned], @pending.size) is some(at) {
    @pending_offset = @offset + at
  }

  if @has_impossible_block() {
    fail DecodeError { offset: @pending_offset, problem: :impossible_block }
  }

  @offset += scanned
  if scanned < piece.size {
    (char, _) = piece.decode_char(scanned)
      else fail DecodeError { offset: @offset, problem: :not_utf8 }
    fail DecodeError { offset: @offset, problem: :unknown_symbol(char) }
  }
}

// Converts the pending digits, up to the first block that's incomplete or whose number is too
// large.
fn Decoder.convert_blocks(edit self, edit bytes: List<u8>) {
  shape = @codec.shape()
  count = @pending.size / shape.digits
  start = bytes.size
  bytes.grow_by(count * shape.bytes, 0)
  converted = @codec.base.to_bytes(shape, @pending[..count * shape.digits], edit bytes[start..])
  bytes.truncate(start + converted * shape.bytes)
  @pending.remove_range(0, converted * shape.digits)
}

// Above 256 symbols an ending can be as wide as a block, so a block that didn't convert may still
// be valid, as long as no symbol follows it.
fn Decoder.has_impossible_block(self) -> Bool {
  width = @codec.block_symbols()
  @pending.size > width or (@pending.size == width and @ending() is none)
}

fn Decoder.ending(self) -> List<u8>? {
  endings.read(@codec.layout.value, @codec.base.value, @pending)
}
