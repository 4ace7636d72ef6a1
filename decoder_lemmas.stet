part of anybase

spec fn Reader.progress(self) -> Progress {
  Progress {
    offset: @offset,
    pending: @pending,
    pending_offset: if @pending.is_empty() { 0 } else { @offsets.first_pending },
    held: @held,
    held_offsets: @offsets.held,
    remainder: @remainder,
  }
}

// The pending digits can be neither converted nor refused until more is known.
spec fn Reader.has_no_block(self) -> Bool {
  not starts_with_block(@codec.layout.value, @pending)
    and not is_impossible(@codec.layout.value, @pending)
}

// Each held digit has its offset, and no more are held than the check has.
spec fn Codec.can_reach(self, progress: Progress) -> Bool {
  progress.held.size == progress.held_offsets.size
    and progress.held.size <= @check.width
    and are_digits(@layout.radix, progress.held)
    and progress.remainder >= 0
}

// What holds between one piece and the next.
spec fn Reader.is_settled(self) -> Bool { @has_no_block() and @codec.can_reach(@progress()) }

// What holds between one chunk and the next.
spec fn Reader.is_waiting(self) -> Bool { @is_settled() and is_partial_char(@partial_char) }

// `Int.max_value()` is an ordinary function, which a `proved require` can't reach (see `Layout`).
spec fn Reader.can_count(self, size: Int) -> Bool { @offset + size < 1 << 63 }

spec fn is_partial_char(text: [u8]) -> Bool {
  text.size == 0 or (text.size <= 3 and not utf8_whole(text, 0))
}

// The decoder has returned `bytes` for the part of `text` that comes before `rest`.
internal spec fn Decoder.has_given(
  self,
  codec: Codec,
  text: [u8],
  bytes: [u8],
  rest: [u8],
) -> Bool {
  identical(@reader.codec, codec)
    and is_whole(codec.layout.value, bytes)
    and codec.alphabet.digits_in(text)
      == input_digits(codec.layout.value, bytes) + @digits_after(rest)
}

proof fn progress_join(codec: Codec, start: Progress, a: [u8], b: [u8]) {
  require codec.can_reach(start), codec.alphabet.is_readable(a)

  claim codec.can_reach(codec.advanced(start, a))
  claim codec.advanced(start, a + b) == codec.advanced(codec.advanced(start, a), b)

  check = codec.check.value
  digits = start.held + codec.alphabet.digits_in(a)
  offsets = start.held_offsets + codec.alphabet.places_in(a, start.offset)
  first = check.before_last(digits)
  more = check.before_last(check.last_of(digits) + codec.alphabet.digits_in(b))
  digits_join(codec.alphabet.value, a, b, start.offset)
  holding_joins(check, digits, codec.alphabet.digits_in(b))
  holding_joins(check, offsets, codec.alphabet.places_in(b, start.offset + a.size))
  leftover_join(codec.layout.value, start.pending + first, more)
  remainders_join(check, start.remainder, first, more)
}

// The error in a text is the one in whatever follows a readable piece of it.
proof fn error_is_later(codec: Codec, start: Progress, piece: [u8], later: [u8]) {
  require codec.can_reach(start), codec.alphabet.is_readable(piece)

  claim codec.can_reach(codec.advanced(start, piece))
  claim codec.first_error(start, piece + later)
    == codec.first_error(codec.advanced(start, piece), later)

  size = codec.alphabet.readable_size(later)
  readable_join(codec.alphabet.value, piece, later)
  progress_join(codec, start, piece, later[..size])
}

// What follows the piece doesn't complete any of its characters.
spec fn is_cut_cleanly(piece: [u8], later: [u8]) -> Bool {
  every i in 0..piece.size { utf8_whole(piece + later, i) == utf8_whole(piece, i) }
}

// An error that can be seen in a piece is the first error, whatever follows.
proof fn error_is_final(codec: Codec, start: Progress, piece: [u8], later: [u8]) {
  spec size = codec.alphabet.readable_size(piece)
  spec seen = codec.visible_error(codec.advanced(start, piece[..size]), piece[size..])

  require codec.can_reach(start), is_cut_cleanly(piece, later), seen is not none

  claim codec.first_error(start, piece + later) == seen

  alphabet = codec.alphabet.value
  stop = codec.advanced(start, piece[..size])
  unread = piece[size..] + later
  readable_prefix(alphabet, piece)
  error_is_later(codec, start, piece[..size], unread)
  if is_impossible(codec.layout.value, stop.pending) {
    good = unread[..alphabet.readable_size(unread)]
    leftover_grows_or_goes(
      codec.layout.value,
      stop.pending,
      codec.check.before_last(stop.held + alphabet.digits_in(good)),
    )
    prove codec.first_error(stop, unread) == seen
  } else {
    prove utf8_whole(unread, 0) == utf8_whole(piece[size..], 0)
    prove alphabet.readable_size(unread) == 0
    prove problem_with(unread) == problem_with(piece[size..])
  }
}

// What a text's first piece says about the whole text, however that goes on.
proof fn piece_comes_first(codec: Codec, start: Progress, text: [u8], piece: [u8]) {
  require codec.can_reach(start), piece.size <= text.size, piece == text[..piece.size]
  require every later: List<u8> { is_cut_cleanly(piece, text[piece.size..] + later) }

  spec rest = text[piece.size..]
  spec size = codec.alphabet.readable_size(piece)
  spec stop = codec.advanced(start, piece[..size])
  spec seen = codec.visible_error(stop, piece[size..])

  claim every later: List<u8> {
    if seen is not none { codec.first_error(start, text + later) == seen }
  } by {
    error_is_final(codec, start, piece, rest + later)
  }

  claim every later: List<u8> {
    if size == piece.size {
      codec.first_error(start, text + later) == codec.first_error(stop, rest + later)
        and codec.alphabet.digits_in(text + later)
          == codec.alphabet.digits_in(piece) + codec.alphabet.digits_in(rest + later)
    }
  } by {
    error_is_later(codec, start, piece, rest + later)
    digits_join(codec.alphabet.value, piece, rest + later, 0)
  }
}

// A text that reads as some bytes has no error.
proof fn real_text_is_accepted(codec: Codec, text: [u8], bytes: [u8]) {
  require codec.reads_as(text, bytes)

  claim codec.error_in(text) is none

  ending_is_left(codec.layout.value, bytes)
}

// If a text has no error, what follows its blocks and its ending is their check.
internal proof fn accepted_text_has_check(codec: Codec, text: [u8], bytes: [u8]) {
  spec digits = codec.alphabet.digits_in(text)

  require codec.error_in(text) is none
  require codec.is_checked(digits, bytes)

  claim codec.reads_as(text, bytes)

  stop = codec.advanced(Progress {}, text)
  prove text[..codec.alphabet.readable_size(text)] == text
  prove stop.held == codec.check.expected_digits(stop.remainder)
}

proof fn same_digits_same_input(codec: Codec, a: [u8], b: [u8]) {
  require codec.digits_for(a) == codec.digits_for(b)

  claim a == b

  inputs_differ(codec.layout.value, a, b)
}
