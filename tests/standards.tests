// The block limits at which a standard's alphabet gives that standard's text, and those at which it
// doesn't.

import anybase { Codec, DecodeError, Options }
import ./samples { base32, base64, capital_hex, z85 }

fn limited(symbols: Str, max_block_bytes: Int) -> Codec {
  Codec(symbols, Options { max_block_bytes })
}

test "Z85's example is read with a limit from 4 to 136, and not with 3 or 137" {
  expect limited(z85, each(4, 136)).decode("HelloWorld")
    == [0x86, 0x4f, 0xd2, 0x6f, 0xb5, 0x59, 0xf7, 0x5b]
  expect limited(z85, 137).decode("HelloWorld") == [0x8a, 0xc1, 0x4e, 0x2d, 0x8a, 0x50, 0xf8, 0xc6]
  expect limited(z85, 3).decode("HelloWorld") fails DecodeError {
    offset: 0,
    problem: :impossible_block,
  }
}

test "RFC 4648's examples need a limit of 5 in base 32, and of 3 in base 64" {
  expect limited(base32, 5).encode("foobar") == "MZXW6YTBOI"
  expect limited(base32, 4).encode("foobar") == "GM33PGEYLS"
  expect limited(base64, 3).encode("foobar") == "Zm9vYmFy"
  expect limited(base64, 2).encode("foobar") == "GZvG9iGFy"
}

test "base 45's alphabet doesn't give RFC 9285, in which \"BB8\" is \"AB\"" {
  base45 = limited("0123456789ABCDEFGHIJKLMNOPQRSTUVWXYZ $%*+-./:", each(2, 8))
  expect base45.decode("BB8") == [0x58, 0xfa]
  expect base45.encode("AB") == "8BB"
}

// RFC 4648 without padding: a symbol for each few bits, with zero bits to fill the last.
fn rfc_4648(symbols: Str, bytes: [u8]) -> Text {
  width = symbols.size.trailing_zeros()
  bits = bytes.map(byte => Int(byte).to_radix(2, 8)).join("")
  Text.from_chars(bits.bytes.chunks(width).map(chunk => {
    digit = chunk.utf8_lossy().pad_end(width, '0').parse_digits(2) else panic("they're bits")
    Char(symbols[Int(digit)])
  }))
}

// Z85: five symbols for each four bytes, with the highest digit first.
fn plain_z85(bytes: [u8]) -> Text {
  var text = ""
  for word in bytes.chunks(4) {
    number = Int(word.be32(0) else panic("Z85 has only whole blocks"))
    for place in reverse 0..5 { text.push_char(Char(z85[number / Int(85).pow(place) % 85])) }
  }

  text
}

test "each standard holds at just the limits that README.md gives" {
  bytes = samples.noise(44)
  for limit in List.filled_by(200, i => i + 1) + [10_000] {
    expect (limited(z85, limit).encode(bytes) == plain_z85(bytes)) == (4 <= limit <= 136)
  }

  for (symbols, least) in [(capital_hex, 1), (base32, 5), (base64, 3)] {
    for limit in List.filled_by(20, i => i + 1) + [10_000, Int.max_value()] {
      is_standard = limited(symbols, limit).encode(bytes) == rfc_4648(symbols, bytes)
      expect is_standard == (limit >= least)
    }
  }
}
