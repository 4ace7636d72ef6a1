// A command that uses the package. It encodes or decodes standard input as a stream.

import anybase { Codec, Options, Positive }
import cli
import io
import system

// Nothing more is read or written once a write has failed.
claim before io.read_stdin_chunk() { io.write_stdout never failed }
claim before io.write_stdout(_) { io.write_stdout never failed }
claim never uses Stdin except [io.read_stdin_chunk]

// Other ways to print don't say that they failed. Only the help may use one.
claim never uses Stdout except [io.write_stdout, cli.read, cli.report]

// What a shell reports for any command whose reader has gone away.
const closed_pipe_code = 141

// Turns bytes into text in any alphabet, and back.
data Arguments {
  decode: Bool,         // turn text back into bytes
  block: Positive = 8,  // the most bytes in a block
  wrap: Positive?,      // symbols on each line
  check: Positive?,     // check symbols at the end of the text
  sortable: Bool,       // make the text sort like the bytes
  ignore_case: Bool,    // decode A to Z and a to z in either case
  symbols: Text,        // the alphabet
}

Arguments is cli.Cli { decode as "-d --decode", symbols as "SYMBOLS" }

data WriteFailed { cause: io.Error }

fn write(bytes: [u8]) {
  io.write_stdout(bytes) catch cause { fail WriteFailed { cause } }
}

fn encode(codec: Codec) {
  var encoder = codec.encoder()
  while io.read_stdin_chunk() is some(chunk) { write(encoder.push(chunk)) }
  write(encoder.finish() + "\n")
}

fn decode(codec: Codec) {
  var decoder = codec.decoder()
  while io.read_stdin_chunk() is some(chunk) { write(decoder.push(chunk)) }
  write(decoder.finish())
}

fn main() -> u8 {
  claim if succeeds and result == 0 { io.write_stdout never failed }

  arguments = cli.read<Arguments>("demo") catch e { return cli.report(e) }
  options = Options {
    max_block_bytes: arguments.block,
    line_width: arguments.wrap,
    sortable: arguments.sortable,
    check_symbols: arguments.check,
    ignore_case: arguments.ignore_case,
    ignored: "\r\n",
  }

  // An argument comes with some of its bytes escaped, so its text isn't always what was typed.
  symbols = system.raw_name_bytes(arguments.symbols).into_text()
    else return io.report(1, "error: the alphabet isn't UTF-8")
  codec = Codec(symbols, options)
  {
    if arguments.decode { decode(codec) } else { encode(codec) }
  } catch WriteFailed { cause } {
    if cause.reason is :closed { return closed_pipe_code }
    return io.report(1, "error: couldn't write {cause}")
  }

  0
}
