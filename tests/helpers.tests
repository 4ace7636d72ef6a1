// Ways to call a codec, and to say what it should answer, that the other tests share.

import anybase { Codec, DecodeError, Options, Problem }
import ./model { Outcome }

pub fn encode_chunks(codec: Codec, chunks: [List<u8>]) -> Text {
  var encoder = codec.encoder(), text = ""
  for chunk in chunks { text.add(encoder.push(chunk)) }
  text + encoder.finish()
}

pub fn decode_chunks(codec: Codec, chunks: [List<u8>]) -> Outcome {
  {
    var decoder = codec.decoder(), bytes = List<u8>()
    for chunk in chunks { bytes.append(decoder.push(chunk)) }
    Outcome.bytes(bytes + decoder.finish())
  } catch error {
    :error(error)
  }
}

pub fn decode_by_byte(codec: Codec, text: [u8]) -> Outcome {
  decode_chunks(codec, text.map(byte => [byte]))
}

// The text decodes to these bytes, both at once and a byte at a time.
pub fn expect_bytes(codec: Codec, text: Str, bytes: [u8]) {
  expect codec.decode(text) == bytes
  expect decode_by_byte(codec, text) == :bytes(bytes)
}

// The bytes encode as this text, and come back from it.
pub fn expect_round_trip(codec: Codec, bytes: [u8], text: Str) {
  expect codec.encode(bytes) == text
  expect_bytes(codec, text, bytes)
}

// The text is refused with this error, both at once and a byte at a time.
pub fn expect_error(codec: Codec, text: Str, problem: Problem, offset: Int) {
  error = DecodeError { offset, problem }
  expect codec.decode(text) fails error
  expect decode_by_byte(codec, text) == :error(error)
}

// The message of the error that making this codec gives.
pub fn message_for(symbols: Str, options: Options = Options {}) -> Text {
  _ = Codec(symbols, options) catch error { return "{error}" }
  "accepted"
}
