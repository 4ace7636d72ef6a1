// The package's promises that take more than one call, proved of the calls that a user makes. This
// file has no "pub module" line, so users can't import it.

part proved_lemmas

import ./anybase { Codec, DecodeError, Progress, accepted_text_has_check }
import ./core/alphabet {
  Alphabet, digits_are_symbols, readable_prefix, retyped_is_read_alike, retyped_starts_alike,
  symbols_keep_order,
}
import ./core/check { check_is_the_smallest, is_slip, slip_is_seen }
import ./core/format { digits_keep_order, input_digits, input_has_width, input_join }
import ./core/numerals { are_digits }

// All bytes come back exactly, in any alphabet and with any options.
pub fn bytes_come_back(codec: Codec, bytes: [u8]) -> Bool {
  claim succeeds and result

  codec.decode(codec.encode(bytes)) == bytes
}

// A text is accepted only if it's what `encode` gives, apart from its separators and any case
// that's ignored.
pub fn accepted_text_is_real(codec: Codec, text: [u8]) -> ProofOnly<Bool> {
  claim result

  bytes = codec.decode(text) catch _ { return proof_only(true) }
  again = codec.encode(bytes)
  proof same_input_same_symbols(codec, text, again, bytes)
  proof_only(is_utf8(text) and codec.without_separators(text) == codec.without_separators(again))
}

// With a check, a text is refused if one symbol was replaced by another, or two different
// neighbouring symbols were swapped, whatever separators it has.
pub fn slip_is_refused(codec: Codec, bytes: [u8], typed: [u8], at: Size) -> ProofOnly<Bool> {
  require codec.check_symbols() > 0

  claim result

  text = codec.encode(bytes)
  other = codec.decode(typed) catch _ { return proof_only(true) }
  proof slip_is_not_real(codec, text, bytes, typed, other, at)
  proof_only(not is_slip(codec.without_separators(text), codec.without_separators(typed), at))
}

// If case is ignored, symbols in their other case give the same bytes, or the same error.
pub fn case_is_ignored(codec: Codec, text: [u8], typed: [u8]) -> Bool {
  claim if codec.differ_in_case(text, typed) { succeeds and result }

  proof if codec.differ_in_case(text, typed) { case_changes_nothing(codec, text, typed) }
  bytes = codec.decode(text) catch error {
    _ = codec.decode(typed) catch typed_error { return typed_error == error }
    return false
  }

  codec.decode(typed) == bytes
}

// With a sorted alphabet, inputs of equal length sort like their texts.
pub fn texts_keep_order(codec: Codec, a: [u8], b: [u8]) -> Bool {
  require codec.keeps_order(), a.size == b.size

  claim result

  proof order_is_kept(codec, a, b)
  (codec.encode(a) < codec.encode(b)) == (a < b)
}

// However the input is cut into chunks, an encoder gives the text that `encode` does.
pub fn chunks_encode_alike(codec: Codec, bytes: [u8], sizes: [Size]) -> Bool {
  claim result

  var encoder = codec.encoder(), text = "", rest = bytes
  for size in sizes {
    invariant text + encoder.text_after(rest) == codec.text_for(bytes)

    chunk = rest.first_items(size)
    text.add(encoder.push(chunk))
    rest = rest[chunk.size..]
  }

  // The sizes may not have used up the input.
  if not rest.is_empty() { return true }
  text + encoder.finish() == codec.encode(bytes)
}

// However the text is cut into chunks, a decoder gives the bytes or the error that `decode` does.
pub fn chunks_decode_alike(codec: Codec, text: [u8], sizes: [Size]) -> Bool {
  claim succeeds and result

  streamed = decode_in_chunks(codec, text, sizes) catch error {
    _ = codec.decode(text) catch whole_error { return whole_error == error }
    return false
  }

  streamed is none or streamed == codec.decode(text)
}

// Returns none if the sizes don't use up the text.
fn decode_in_chunks(codec: Codec, text: [u8], sizes: [Size]) -> List<u8>? fails DecodeError {
  claim if succeeds and result is some(bytes) { codec.reads_as(text, bytes) }
  claim if fails error { codec.error_in(text) == error.refusal() }

  var decoder = codec.decoder(), bytes = List<u8>(), rest = text
  for size in sizes {
    invariant decoder.error_after(rest) == codec.error_in(text)
    invariant decoder.has_given(codec, text, bytes, rest)
    invariant decoder.pushed_size() + rest.size == text.size

    chunk = rest.first_items(size)
    prove rest == chunk + rest[chunk.size..]
    blocks = decoder.push(chunk)
    proof input_join(codec.layout.value, bytes, blocks)
    bytes.append(blocks)
    rest = rest[chunk.size..]
  }

  if not rest.is_empty() { return none }
  ending = decoder.finish()
  proof input_join(codec.layout.value, bytes, ending)
  proof accepted_text_has_check(codec, text, bytes + ending)
  bytes + ending
}
