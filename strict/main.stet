// A caller that makes every public call, on any arguments, and has to prove that none can panic. So
// the package can't ask anything of its callers that they have no way to meet.

must not panic

import anybase { Codec, Options }

fn facts(codec: Codec, size: Size) -> Text {
  block = "{codec.block_bytes()} in {codec.block_symbols()} and {codec.check_symbols()}"
  counts = "{codec.symbol_count(size)} {codec.max_decoded_size(size) else 0}"
  lengths = "{codec.encoded_length(size)} {codec.max_encoded_size(size)}"
  "{codec.symbols()} {codec.keeps_order()} {block} {counts} {lengths}"
}

fn encode_stream(codec: Codec, chunks: [List<u8>]) -> Text {
  var encoder = codec.encoder(), text = ""
  for chunk in chunks { text.add(encoder.push(chunk)) }
  text + encoder.finish()
}

fn decode_stream(codec: Codec, chunks: [List<u8>]) -> List<u8> {
  var decoder = codec.decoder(), bytes = List<u8>()
  for chunk in chunks { bytes.append(decoder.push(chunk)) }
  bytes + decoder.finish()
}

fn report(symbols: Str, options: Options, input: [u8], chunks: [List<u8>]) -> Text {
  {
    codec = Codec(symbols, options)
    encoded = "{codec.encode(input)} {encode_stream(codec, chunks)}"
    decoded = (codec.decode(input) + decode_stream(codec, chunks)).utf8_lossy()
    "{facts(codec, input.size)} {encoded} {decoded}"
  } catch error {
    "{error}"
  }
}

fn main() {
  Console.print(report("0123456789", Options {}, "104", [['1'], ['0', '5']]))
}
