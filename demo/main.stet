// A command that uses the package. It encodes or decodes standard input as a stream.

import anybase { Codec, Options, Positive }
import cli
import io

// Nothing more is read or written once a write has failed.
claim before io.read_stdin_chunk() { io.write_stdout never failed }
claim before io.write_stdout(_) { io.write_stdout never failed }

// Other ways to print don't say that they failed. Only the help may use one.
claim never uses Stdout except [io.write_stdout, cli.read, cli.report]

// Turns bytes into text in any alphabet, and back.
data Arguments {
  decode: Bool,         // turn text back into bytes
  block: Positive = 8,  // the most bytes in a block
  wrap: Positive?,      // symbols on each line
  check: Positive?,     // check symbols at the end of the text
  sortable: Bool,       // make the text sort like the bytes
  ignore_case: Bool,    // decode A to Z and a to z in either case
  symbols: Text,        // the alphabet
}

Arguments is cli.Cli { decode as "-d --decode", symbols as "SYMBOLS" }

fn encode(codec: Codec) {
  var encoder = codec.encoder()
  while io.read_stdin_chunk() is some(chunk) { Stdout.write(encoder.push(chunk)) }
  Console.print(encoder.finish())
}

fn decode(codec: Codec) {
  var decoder = codec.decoder()
  while io.read_stdin_chunk() is some(chunk) { Stdout.write(decoder.push(chunk)) }
  Stdout.write(decoder.finish())
}

fn main() -> u8 {
  claim if succeeds and result == 0 { io.write_stdout never failed }

  arguments = cli.read<Arguments>("demo") catch e { return cli.report(e) }
  options = Options {
    max_block_bytes: arguments.block,
    line_width: arguments.wrap,
    sortable: arguments.sortable,
    check_symbols: arguments.check,
    ignore_case: arguments.ignore_case,
    ignored: "\r\n",
  }

  codec = Codec(arguments.symbols, options)
  if arguments.decode { decode(codec) } else { encode(codec) }
  0
}
