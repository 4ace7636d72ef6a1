// A caller that makes every public call, on any arguments, and has to prove that none can panic. So
// the package can't ask anything of its callers that they have no way to meet.

must not panic

import anybase { Codec, Options }

// Every option comes from a plain value that nothing has tested, as it may from a program's
// settings.
fn options_from(
  max_block_bytes: Int,
  sortable: Bool,
  line_width: Int?,
  line_break: Str,
  ignored: Str,
  check_symbols: Int?,
  ignore_case: Bool,
) -> Options {
  Options { max_block_bytes, sortable, line_width, line_break, ignored, check_symbols, ignore_case }
}

fn facts(codec: Codec, size: Size) -> Text {
  block = "{codec.block_bytes()} in {codec.block_symbols()} and {codec.check_symbols()}"
  counts = "{codec.symbol_count(size)} {codec.max_decoded_size(size) else 0}"
  lengths = "{codec.encoded_length(size)} {codec.max_encoded_size(size)}"
  "{codec.symbols()} {codec.keeps_order()} {block} {counts} {lengths}"
}

fn encode_stream(codec: Codec, chunks: [List<u8>]) -> Text {
  var encoder = codec.encoder(), text = ""
  for chunk in chunks { text.add(encoder.push(chunk)) }
  text + encoder.finish()
}

fn decode_stream(codec: Codec, chunks: [List<u8>]) -> List<u8> {
  var decoder = codec.decoder(), bytes = List<u8>()
  for chunk in chunks { bytes.append(decoder.push(chunk)) }
  bytes + decoder.finish()
}

fn report(symbols: Str, options: Options, input: [u8], chunks: [List<u8>]) -> Text {
  {
    codec = Codec(symbols, options)
    encoded = "{codec.encode(input)} {encode_stream(codec, chunks)}"
    decoded = (codec.decode(input) + decode_stream(codec, chunks)).utf8_lossy()
    "{facts(codec, input.size)} {encoded} {decoded}"
  } catch error {
    "{error}"
  }
}

fn main() {
  options = options_from(8, false, none, "\n", "", none, false)
  Console.print(report("0123456789", options, "104", [['1'], ['0', '5']]))
}
