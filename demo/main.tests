import shlex
import system
import server/scenarios { CommandResult, run_command }

// A program's arguments come with their stray bytes escaped as characters near U+10FE00, so those
// have a case of their own.
type Piece = char(Char) | near_escapes(u8) | byte(u8)

fn Piece.bytes(self) -> List<u8> {
  match self {
    :char(char) => copy "{char}".bytes
    :near_escapes(low) => copy "{Char.of(0x10_fe00 + u32(low)) else panic("it's in range")}".bytes
    :byte(byte) => [byte]
  }
}

fn run(options: Str, alphabet: [u8], input: [u8]) -> CommandResult {
  run_command("{options} -- {shlex.join([system.decode_file_name(alphabet)])}", input)
}

fn expect_as_given(alphabet: [u8], input: Str) {
  encoded = run("", alphabet, input)
  symbols = alphabet.utf8() else {
    expect encoded == CommandResult { exit_code: 1, stderr: "error: the alphabet isn't UTF-8\n" }
    return
  }

  codec = Codec(symbols, Options { ignored: "\r\n" }) catch _ {
    expect encoded.exit_code == 1 and encoded.stdout == ""
    return
  }

  expect encoded == CommandResult { stdout: codec.encode(input) + "\n" }
  expect run("--decode", alphabet, encoded.stdout) == CommandResult { stdout: input }
}

type Pieces = List<Piece> where it.size <= 5

test "the alphabet is just the bytes that were given, or it's refused" (pieces: Pieces, input: Text)
    with scenarios {
  // No argument can hold a zero byte.
  alphabet = pieces.flat_map(piece => piece.bytes()).filter(byte => byte != 0)
  scenarios.run(main, autostart: false, () => expect_as_given(alphabet, input))
}
