part of anybase

// Encodes all of the input at once.
pub fn Codec.encode(self, bytes: [u8]) -> Text {
  var encoder = @encoder()
  text = encoder.push(bytes)
  text + encoder.finish()
}

// Encodes a stream. The texts from each `push` and from `finish` join up to what `encode` gives.
pub unique type Encoder {
  codec: Codec,
  pending: List<u8> = [],    // less than a block
  digits: List<Digit> = [],  // scratch space
  column: Size = 0,          // symbols on the current line
}

pub fn Codec.encoder(self) -> Encoder { Encoder { codec: self } }

// Returns the text for each block that this chunk completes.
pub fn Encoder.push(edit self, chunk: [u8]) -> Text {
  block_bytes = @codec.block_bytes()
  var text = "", rest = chunk
  if not @pending.is_empty() {
    filling = chunk.first_items(block_bytes - @pending.size)
    @pending.extend(filling)
    if @pending.size < block_bytes { return text }
    @write_blocks(replace(edit @pending, []), edit text)
    rest = chunk[filling.size..]
  }

  whole = rest.size - rest.size % block_bytes
  for piece in rest[..whole].chunks(piece_size.round_up(block_bytes)) {
    @write_blocks(piece, edit text)
  }

  @pending.extend(rest[whole..])
  text
}

// Returns the text for the short ending, if there is one. Without it, the last bytes are lost.
pub fn Encoder.finish(take self) -> Text {
  var text = ""
  if not @pending.is_empty() {
    @digits = endings.write(@codec.layout.value, @codec.base.value, @pending)
    @write_digits(edit text)
  }

  text
}

fn Encoder.write_blocks(edit self, bytes: [u8], edit text: Text) {
  shape = @codec.shape()
  count = bytes.size / shape.bytes * shape.digits
  @digits.grow_to(count, 0)
  @digits.truncate(count)
  @codec.base.to_digits(shape, bytes, edit @digits)
  @write_digits(edit text)
}

// A break is written only when a symbol follows it, so the text never ends with one.
fn Encoder.write_digits(edit self, edit text: Text) {
  lines = @codec.lines else return @codec.alphabet.spell(@digits, edit text)
  var rest = @digits[..]
  while not rest.is_empty() {
    decreases rest.size

    if @column >= lines.width {
      text.add(lines.separator)
      @column = 0
    }

    line = rest.first_items(lines.width - @column)
    @codec.alphabet.spell(line, edit text)
    @column += line.size
    rest = rest[line.size..]
  }
}
