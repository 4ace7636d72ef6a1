// What the claims on `Codec`, `Encoder` and `Decoder` mean. None of this is compiled.

part of anybase

// The text for an input: the symbols for its digits, in lines.
pub spec fn Codec.text_for(self, bytes: [u8]) -> [u8] { @laid_out(@digits_for(bytes), 0) }

// The digits for an input: those of its blocks and its ending, and then those of any check.
pub spec fn Codec.digits_for(self, bytes: [u8]) -> [Int] { @checked_digits(first_remainder, bytes) }

// The text has nothing but symbols and separators, and its symbols are those for this input.
pub spec fn Codec.reads_as(self, text: [u8], bytes: [u8]) -> Bool {
  @alphabet.is_readable(text) and @alphabet.digits_in(text) == @digits_for(bytes)
}

// The codes of the characters that decoding doesn't skip. If it ignores case, a to z count as A to
// Z.
pub spec fn Codec.without_separators(self, text: [u8]) -> [Int] {
  utf8_chars(text)
    .filter(code => not @alphabet.is_separator(code))
    .map(code => @alphabet.folded(code))
}

// The codec ignores case, and the texts differ only in the case of some symbols.
pub spec fn Codec.differ_in_case(self, a: [u8], b: [u8]) -> Bool {
  @alphabet.ignores_case and @alphabet.is_retyped(a, b)
}

// What's first wrong with a text, or none if nothing is.
pub spec fn Codec.error_in(self, text: [u8]) -> Refusal? { @first_error(Progress {}, text) }

// A DecodeError, with no limit on its offset.
pub spec data Refusal { offset: Int, problem: Problem }

pub spec fn DecodeError.refusal(self) -> Refusal { Refusal { offset: @offset, problem: @problem } }

// All that an encoder has yet to return, if `later` is the rest of its input.
pub spec fn Encoder.text_after(self, later: [u8]) -> [u8] {
  @codec.laid_out(@codec.checked_digits(@remainder, @pending + later), @column)
}

// The number of bytes that a decoder has been given, if it hasn't failed.
pub spec fn Decoder.pushed_size(self) -> Int { @reader.offset + @reader.partial_char.size }

// What's first wrong with a decoder's text, if `later` is the rest of it.
pub spec fn Decoder.error_after(self, later: [u8]) -> Refusal? {
  if @error is some(error) { return error.refusal() }
  @reader.codec.first_error(@reader.progress(), @reader.partial_char + later)
}

// The digits of all that a decoder has yet to return, and of any check, if `later` is the rest of
// its text.
pub spec fn Decoder.digits_after(self, later: [u8]) -> [Int] {
  @reader.pending + @reader.held + @reader.codec.alphabet.digits_in(@reader.partial_char + later)
}

// The digits for the rest of an input and then any check, if those so far left this remainder.
internal spec fn Codec.checked_digits(self, remainder: Int, bytes: [u8]) -> [Int] {
  claim are_digits(@layout.radix, result)

  @check.appended_to(remainder, input_digits(@layout.value, bytes))
}

// These are the digits of the bytes, and then as many more as the check has.
pub spec fn Codec.is_checked(self, digits: [Int], bytes: [u8]) -> Bool {
  digits.size >= @check.width and @check.before_last(digits) == input_digits(@layout.value, bytes)
}

// The text for some digits, on a line that already has `column` symbols.
internal spec fn Codec.laid_out(self, digits: [Int], column: Int) -> [u8] {
  decreases digits.size

  if digits.size == 0 { return [] }
  @break_at(column) + @alphabet.symbol_for(digits[0]) + @laid_out(digits[1..], @next_column(column))
}

internal spec fn Codec.break_at(self, column: Int) -> [u8] {
  if @lines is some(lines) and column >= lines.width { lines.separator.bytes } else { [] }
}

internal spec fn Codec.next_column(self, column: Int) -> Int {
  lines = @lines else return column
  if column >= lines.width { 1 } else { column + 1 }
}

// How far a text has been read, and the digits that follow its whole blocks so far. The last ones
// are held apart, since they may be the check, and the remainder is of all those before them.
internal spec data Progress {
  offset: Int = 0,
  pending: List<Int> = [],
  pending_offset: Int = 0,
  held: List<Int> = [],
  held_offsets: List<Int> = [],
  remainder: Int = first_remainder,
}

// The first error in the text that follows `start`.
internal spec fn Codec.first_error(self, start: Progress, text: [u8]) -> Refusal? {
  opaque

  claim if result is none { @alphabet.is_readable(text) }

  size = @alphabet.readable_size(text)
  stop = @advanced(start, text[..size])
  @visible_error(stop, text[size..]) else @final_error(stop)
}

// The progress after some symbols and separators.
internal spec fn Codec.advanced(self, start: Progress, text: [u8]) -> Progress {
  opaque

  claim result.offset == start.offset + text.size,
    not starts_with_block(@layout.value, result.pending)
  claim if result.pending.size == 0 { result.pending_offset == 0 }

  digits = start.held + @alphabet.digits_in(text)
  offsets = start.held_offsets + @alphabet.places_in(text, start.offset)
  pending = leftover(@layout.value, start.pending + @check.before_last(digits))
  places = @check.before_last(offsets)
  pending_offset = if pending.size == 0 {
    0
  } else if pending.size <= places.size {
    places[places.size - pending.size]
  } else {
    start.pending_offset
  }

  Progress {
    offset: start.offset + text.size,
    pending,
    pending_offset,
    held: @check.last_of(digits),
    held_offsets: @check.last_of(offsets),
    remainder: @check.remainder_after(start.remainder, @check.before_last(digits)),
  }
}

// An error that doesn't depend on where the text ends. A bad block comes before a bad character.
internal spec fn Codec.visible_error(self, stop: Progress, unreadable: [u8]) -> Refusal? {
  if is_impossible(@layout.value, stop.pending) {
    return Refusal { offset: stop.pending_offset, problem: :impossible_block }
  }

  if unreadable.size == 0 { return none }
  Refusal { offset: stop.offset, problem: problem_with(unreadable) }
}

internal spec fn problem_with(unreadable: [u8]) -> Problem {
  if unreadable.size == 0 or not utf8_whole(unreadable, 0) { return :not_utf8 }
  :unknown_symbol(Char.of(u32(utf8_point(unreadable, 0))) else never)
}

// An error that's seen only when the text has ended. The check is judged last.
internal spec fn Codec.final_error(self, stop: Progress) -> Refusal? {
  if stop.held.size < @check.width { return Refusal { offset: 0, problem: :impossible_length } }
  if @ending_error(stop) is some(refusal) { return refusal }
  if stop.held == @check.expected_digits(stop.remainder) { return none }
  Refusal { offset: stop.held_offsets.first() else 0, problem: :wrong_check }
}

internal spec fn Codec.ending_error(self, stop: Progress) -> Refusal? {
  if stop.pending.size == 0 or spells_ending(@layout.value, stop.pending) { return none }
  has_width = @layout.widths.has(stop.pending.size)
  Refusal {
    offset: stop.pending_offset,
    problem: if has_width { :impossible_block } else { :impossible_length },
  }
}
