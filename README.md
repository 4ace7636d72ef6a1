# anybase

A Stet package that turns bytes into text in any alphabet, and back. Give it your symbols, and it works out the block size that wastes the least and how to mark a short ending. It needs no padding symbol, and every byte comes back, including leading zeros.

Add it to your program with `stet add PATH/TO/anybase you/anybase`.

```stet
import you/anybase { Codec, Options }

fn main() {
  digits = Codec("0123456789")  // 7 bytes in every 17 digits
  text = digits.encode("hello")
  Console.print(text)                              // 0448378203247
  Console.print(digits.decode(text).utf8_lossy())  // hello

  code = Codec("0123456789ABCDEFGHJKMNPQRSTVWXYZ", Options { line_width: 4, line_break: "-" })
  Console.print(code.encode([0, 0, 1, 2, 3]))  // 0000-20G3
  Console.print("{code.encoded_length(5)}")    // 9

  _ = code.decode("0000-2OG3") catch error {
    Console.print("{error}")  // 'O' (U+004F) at byte 6 isn't in the alphabet
  }
}
```

| Option | Default | What it does |
|-|-|-|
| `max_block_bytes` | 8 | The limit on a block's size. A larger one may save symbols. |
| `sortable` | false | Sorts the symbols, so that inputs of equal length sort like their texts. |
| `line_width` | none | The number of symbols on each line. |
| `line_break` | `"\n"` | What goes between lines. If there's a `line_width`, decoding skips its characters. |
| `ignored` | `""` | Other characters that decoding skips. |

Decode with the same symbols, `max_block_bytes` and `sortable` that you encoded with. There's no checksum, so a text that's damaged or cut short may still be the encoding of some other bytes.

| Call | What it does |
|-|-|
| `encode(bytes)`, `decode(text)` | Convert everything at once. A `DecodeError` has the `problem` and its `offset` in bytes. |
| `encoder()`, `decoder()` | Start a stream. `push` each chunk, cut anywhere, and then call `finish`. Each call returns the next output. |
| `block_bytes()`, `block_symbols()`, `symbols()`, `keeps_order()` | Say what was chosen. |
| `symbol_count(bytes)`, `encoded_length(bytes)`, `max_encoded_size(bytes)` | Predict a text's symbols, its characters with line breaks, and its bytes of UTF-8. |
| `max_decoded_size(symbols)` | Predicts the decoded size, or says that no text has that many symbols. |

demo/main.stet is a command that streams standard input:

    stet build demo/main.stet -o tmp/demo
    printf hello | tmp/demo 0123456789 | tmp/demo --decode 0123456789

## The format
- **Widths.** Each length, from 1 byte up, gets the fewest symbols that have room for all its values beside those of any shorter lengths of that width, and never fewer than the length before. Lengths share a width only above 256 symbols.
- **Blocks.** The block is the length within the limit that takes the fewest symbols per byte. Its bytes are read as a big-endian number, and written at its width, with the first symbol as zero.
- **Endings.** Whatever is left over is written in the same way, at its own width. Lengths that share a width take consecutive ranges of its numbers, longest first.
- **Base 32, base 64 and the like.** If a block's symbols hold exactly its bits, an ending has its spare zero bits last. So RFC 4648's alphabets give its text without the `=`. Z85's alphabet gives Z85 for whole blocks. Bitcoin's base 58 has no blocks, and is a different format.

## Speed
In bench/main.stet, on one core of a Xeon, ASCII alphabets encode at 250 to 600 MB/s and decode at 450 to 900 MB/s. Others decode at about 150 MB/s. A stream's memory doesn't grow with its length. Making a codec takes time that grows with the square of the limit: 20 ms at 10,000 bytes, and 2.5 s at 100,000. So don't take the limit from untrusted input.

## What's proved
These hold for every size of alphabet and every limit, in calls that return. It isn't proved that no call panics.
- No block size within the limit takes fewer symbols per byte than the chosen one, and every width has room for its inputs. With up to 256 symbols, no width could be a symbol narrower.
- A whole block's bytes come back exactly from its digits, which are its symbols' positions in the alphabet.
- A whole block of digits is accepted only if some bytes give exactly those digits.
- Two whole blocks' digits sort as their bytes do.
- `max_decoded_size` is never less than a size that `symbol_count` gives that count for. With up to 256 symbols, it's that size.

## What's only tested
Short endings, turning digits into symbols and back, line breaks, separators, streaming, the places of errors, and that the predicted lengths are those of real texts. So the round trip, the refusals and the order of a *complete text* are only tested.

The tests compare the package with a slow model of the format, on generated alphabets, limits, inputs and chunks. They also try every short text in a small alphabet, damaged text, and an alphabet of every Unicode character. test/demo.sh streams 20 MB through the demo, and compares it with the system's `base64` and `base32`.
