part of anybase

// Encodes all of the input at once.
pub fn Codec.encode(self, bytes: [u8]) -> Text {
  claim never panics
  claim terminates
  claim result == @text_for(bytes)
  claim @reads_as(result, bytes) by { lines_are_read(self, @digits_for(bytes), 0) }

  var encoder = @encoder()
  var text = encoder.push(bytes)
  encoder.write_rest(edit text)
  text
}

// Encodes a stream. The texts from each `push` and from `finish` join up to what `encode` gives.
pub unique type Encoder {
  codec: Codec,
  pending: List<u8> = [],                  // less than a block
  digits: List<Digit> = [],                // scratch space
  column: Int = 0,                         // symbols on the current line
  remainder: Remainder = first_remainder,  // of the digits that have been written
}
  claim @pending.size < @codec.block_bytes(), @column >= 0

pub fn Codec.encoder(self) -> Encoder {
  claim every input: List<u8> { result.text_after(input) == @text_for(input) }

  Encoder { codec: self }
}

// Returns the text for each block that this chunk completes.
pub fn Encoder.push(edit self, chunk: [u8]) -> Text {
  claim never panics
  claim terminates
  claim every later: List<u8> {
    (old self).text_after(chunk + later) == result + @text_after(later)
  }

  block_bytes = @codec.block_bytes()
  var text = "", rest = chunk
  spec var written: [u8] = []
  if not @pending.is_empty() {
    filling = chunk.first_items(block_bytes - @pending.size)
    @pending.extend(filling)
    if @pending.size < block_bytes { return text }
    spec written = @pending
    @write_blocks(replace(edit @pending, []), edit text)
    rest = chunk[filling.size..]
  }

  var blocks = rest[..rest.size - rest.size % block_bytes]
  ending = rest[blocks.size..]
  while not blocks.is_empty() {
    decreases blocks.size
    invariant @pending.is_empty(), is_whole(@codec.layout.value, blocks)
    invariant written + blocks + ending == old @pending + chunk

    // The text so far is that of the blocks so far.
    invariant @codec.wrote(written, old @column, text, @column)
    invariant @remainder == @codec.remainder_after(old @remainder, written)

    piece = blocks.first_items(piece_size.round_up(block_bytes))
    proof text_goes_on(@codec, written, old @column, text, @column, piece)
    proof check_goes_on(@codec, old @remainder, written, piece)
    @write_blocks(piece, edit text)
    spec written += piece
    blocks = blocks[piece.size..]
  }

  @pending.extend(ending)
  prove every later: List<u8> {
    (old self).text_after(chunk + later) == text + @text_after(later)
  } by {
    check_goes_on(@codec, old @remainder, written, @pending + later)
    lines_join(
      @codec,
      input_digits(@codec.layout.value, written),
      @codec.checked_digits(@remainder, @pending + later),
      old @column,
    )
  }

  text
}

// Returns the text for any short ending and any check. Without it, the last bytes are lost.
pub fn Encoder.finish(take self) -> Text {
  claim never panics
  claim terminates
  claim result == (old self).text_after([])

  var text = ""
  @write_rest(edit text)
  text
}

// This adds to a text, so that `encode` needn't allocate a second one.
fn Encoder.write_rest(edit self, edit text: Text) {
  claim text == old text + (old self).text_after([])

  spec digits = input_digits(@codec.layout.value, @pending)
  proof lines_join(
    @codec,
    digits,
    @codec.check.expected_digits(@codec.check.remainder_after(@remainder, digits)),
    @column,
  )
  if not @pending.is_empty() {
    @digits = endings.write(@codec.layout.value, @codec.base.value, @pending)
    @write_digits(edit text)
  }

  if @codec.check_symbols() > 0 {
    @digits = @codec.check.digits(@remainder)
    @write_digits(edit text)
  }
}

fn Encoder.write_blocks(edit self, bytes: [u8], edit text: Text) {
  proved require is_whole(@codec.layout.value, bytes)

  spec digits = input_digits((old @codec).layout.value, bytes)

  claim text == old text + @codec.laid_out(digits, old @column)
  claim @column == @codec.column_after(digits.size, old @column)
  claim @remainder == @codec.check.remainder_after(old @remainder, digits)

  shape = @codec.shape()
  count = bytes.size / shape.bytes * shape.digits
  @digits.grow_to(count, 0)
  @digits.truncate(count)

  // A block's width was chosen to hold any of its numbers.
  proof blocks_have_room(@codec.layout.value, shape, bytes)
  @codec.base.to_digits(shape, bytes, edit @digits)
  proof agreeing_blocks(@codec.layout.value, shape, bytes, @digits, bytes.size / shape.bytes)
  @write_digits(edit text)
}

// A break is written only when a symbol follows it, so the text never ends with one.
fn Encoder.write_digits(edit self, edit text: Text) {
  proved require are_digits(@codec.layout.radix, @digits)

  claim text == old text + @codec.laid_out(@digits, old @column)
  claim @column == @codec.column_after(@digits.size, old @column)
  claim @remainder == @codec.check.remainder_after(old @remainder, @digits)

  @remainder = @codec.check.add(@codec.base.value, @remainder, @digits)
  proof if @codec.lines is none { one_line(@codec, @digits, @column) }
  lines = @codec.lines else return @codec.alphabet.spell(@digits, edit text)
  var rest = @digits[..]
  while not rest.is_empty() {
    decreases rest.size
    invariant text + @codec.laid_out(rest, @column)
      == old text + @codec.laid_out(@digits, old @column)
    invariant @codec.column_after(rest.size, @column)
      == @codec.column_after(@digits.size, old @column)

    if @column >= lines.width {
      text.add(lines.separator)
      @column = 0
    }

    prove text + @codec.laid_out(rest, @column) == old text + @codec.laid_out(@digits, old @column)
    line = rest.first_items(lines.width - @column)
    proof one_line(@codec, line, @column)
    proof lines_join(@codec, line, rest[line.size..], @column)
    @codec.alphabet.spell(line, edit text)
    @column += line.size
    rest = rest[line.size..]
  }
}
