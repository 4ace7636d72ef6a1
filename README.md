# anybase

anybase is a Stet package that turns bytes into text in any alphabet, and back. It's for channels that allow only digits, or a few dozen safe characters, or symbols of your own. You give it the symbols, and it works out the block size that wastes the least. It needs no padding symbol, and every byte comes back, including leading zeros.

## Encoding and decoding
Add the package to your program with `stet add PATH/TO/anybase you/anybase`. That proves on your machine that it can't panic, which takes about a minute the first time.

```stet
import you/anybase { Codec, Options }

fn main() {
  digits = Codec("0123456789")
  text = digits.encode("hello")
  Console.print(text)
  Console.print(digits.decode(text).utf8_lossy())

  // This code is written in groups of four, and ends with three check symbols.
  options = Options { line_width: 4, line_break: "-", check_symbols: 3 }
  code = Codec("0123456789ABCDEFGHJKMNPQRSTVWXYZ", options)
  Console.print(code.encode([0, 0, 1, 2, 3]))
  _ = code.decode("0002-00G3-6R2") catch error { Console.print("{error}") }

  // A stream takes its input in chunks, which can be cut anywhere.
  var encoder = digits.encoder()
  Console.print(encoder.push("hel") + encoder.push("lo") + encoder.finish())
}
```

That program prints this:

```text
0448378203247
hello
0000-20G3-6R2
the check at byte 10 doesn't match: the mistake may be anywhere in the text
0448378203247
```

`decoder()` starts a stream in the other direction. A text that's refused gives a `DecodeError`, which has the `problem` and its `offset` in bytes.

A codec can tell you what it chose, through `block_bytes()`, `block_symbols()`, `check_symbols()`, `symbols()` and `keeps_order()`. Given an input's size, `symbol_count`, `encoded_length` and `max_encoded_size` predict the text's symbols, its characters with line breaks, and its bytes of UTF-8. Given a number of symbols, `max_decoded_size` predicts the decoded size, or says that no text has that many. All four count the check.

### Options
| Option | Default | What it does |
|-|-|-|
| `max_block_bytes` | 8 | It limits a block's size, in bytes. A larger limit may save symbols. |
| `sortable` | false | It sorts the symbols, so that inputs of equal length sort like their texts. |
| `line_width` | none | It's the number of symbols on each line. |
| `line_break` | `"\n"` | It goes between lines. If there's a `line_width`, decoding skips its characters wherever they are. |
| `ignored` | `""` | Decoding skips these characters too. All skipped characters are called separators. |
| `check_symbols` | none | This many check symbols end the text, so that a mistyped one is refused. |
| `ignore_case` | false | Decoding takes A to Z in either case. Encoding and the predictions don't change. |

You can give any Int as a number, and 0 never stands for none or for the default. `Codec(…)` fails with the first of these errors that applies:
1. `AlphabetError` means that there are fewer than two symbols, or that one is repeated or is a separator. With `ignore_case`, a symbol's other form can't be a symbol or a separator either. Even a refused `line_width` makes the line break a separator.
2. `LimitTooSmall` means that the limit is below 1, and `LimitTooLarge` that it's above 10,000. There's no upper bound with 2, 4, 8, 16, 32, 64, 128 or 256 symbols.
3. `CheckOutOfRange` means that k is below 2 or r^k is above 2^48, where the alphabet has r symbols and the check has k. So decimal digits allow 2 to 14.
4. `WidthTooSmall` means that the line width is below 1.

An error about a number has the one that you gave, and the least or the largest that's allowed.

### The demo
demo/main.stet is a command that streams standard input, and `--help` lists its options.

    stet build demo/main.stet -o tmp/demo
    printf hello | tmp/demo 0123456789 | tmp/demo --decode 0123456789

It takes the alphabet exactly as given, and refuses one that isn't UTF-8. Put `--` before one that begins with a dash. If a write fails, it says why and exits at once with 1. If its reader closes the pipe, it exits quietly with 141.

## Warnings
- **Decode with the options that you encoded with.** With other symbols, or another `max_block_bytes`, `sortable` or `check_symbols`, a text may decode to other bytes. Even a check doesn't notice the wrong limit.
- **Without a check, damage may go unnoticed.** A text that's damaged or cut short may still be the encoding of some other bytes.
- **A check doesn't catch everything.** It promises only to refuse one wrong symbol, or one swap of neighbours. A symbol that's lost, added or mistyped as a separator may pass. Random damage passes about once in p times, where p is the largest prime below r^k. That's 97 for two decimal digits.
- **Some damage passes a check every time.** For one, swapping two symbols or two full lines that start d symbols apart doesn't change the check, if r^d leaves 1 when divided by p. In hex with 2 check symbols, d can be any multiple of 25. So with lines of 50, a line that says "Pay Alice 100 dollars." can trade places with one that says "Pay Bob 999 dollars.", with no error.
- **A check is no defence against forgery.** Anyone can work out the check for any text.
- **A decoder's bytes can't be trusted until `finish` succeeds.** It gives a block's bytes as soon as k more symbols have followed it, and only `finish` judges the ending and the check.
- **Without `finish`, the ending and any check are lost.** You may drop a stream, as when a read fails, so nothing tells you if you forget the call. In decimal digits, "hello, world" would come back as "hello, ".
- **A text doesn't mark its own end.** So two in a row can decode as one. In base 64, "a" is "YQ", but if newlines are ignored, two lines of "YQ" decode to the bytes 61 06 10 and not to "aa".
- **Keys of mixed lengths may sort wrongly,** even with `sortable`. In decimal digits, [0, 255] is "00255" and [1] is "001", so the texts sort the other way from the bytes.
- **Order holds only where texts are compared by bytes or code points.** A locale may put "0a" before "0Z". UTF-16, which JavaScript sorts by, puts "😀" (U+1F600) before "Ａ" (U+FF21).
- **A large limit slows streams.** Encoding 10 MB in decimal digits took 0.04 s at the default, 0.5 s at 1,000 and 7 s at 10,000, which saved 0.8% of the symbols.
- **`ignore_case` covers only symbols from A to Z and a to z.** "é" doesn't stand for "É", and the Kelvin sign doesn't stand for "K". Nor does it cover separators, so to skip both "h" and "H", give both.
- **A symbol is one Unicode code point.** So "❤️👍" is an alphabet of three: U+2764, the invisible U+FE0F and U+1F44D. A channel that strips the invisible one damages the text.
- **The predictions take a `Size`.** An Int that's negative or above 2^56 panics in your own code, so test a count that comes from outside first, as `Size.of(n)` does.

## The format
- **Widths.** Each length, from 1 byte up, gets the fewest symbols that have room for all its values beside those of any shorter lengths of that width, and never fewer than the length before. Lengths share a width only above 256 symbols.
- **Blocks.** The block is the length within the limit that takes the fewest symbols per byte. Its bytes are read as a big-endian number, and written at its width, with the first symbol as zero.
- **Endings.** Whatever is left over is written in the same way, at its own width. Lengths that share a width take consecutive ranges of its numbers, longest first.
- **Base 32, base 64 and the like.** If a block's symbols hold exactly its bits, an ending has its spare zero bits last.
- **Checks.** The k check symbols come once, after all the others, even for an empty input, and fill lines like any others. Let p be the largest prime below r^k. Read all of the text's symbols, check included, as one number in base r, with an extra digit 1 in front. The check is the smallest k-digit value, leading zeros included, that makes this number leave a remainder of 2 when divided by p. A larger value with the same remainder is refused, so a verifier also has to see that the check is below p.

For example, with decimal digits and k = 2, p is 97. "hello" is 0448378203247 without a check. 1044837820324700 leaves 19 when divided by 97, and adding 80 makes that 2, so the text is 044837820324780.

## Standards
A standard's alphabet gives that standard's text only at these limits, which all include the default. That's with no check, and with the symbols in the standard's order, which `sortable` may change.

| Alphabet | `max_block_bytes` | The text |
|-|-|-|
| RFC 4648's base 16 | any | The standard's |
| RFC 4648's base 32 | 5 or more | The standard's, without the `=` |
| RFC 4648's base 64 | 3 or more | The standard's, without the `=` |
| Z85 | 4 to 136 | The standard's, if the input is a multiple of 4 bytes |

Any other limit gives a different format, and may read the standard's text as other bytes with no error. With a limit of 137, Z85's "HelloWorld" decodes to the wrong bytes, and with a limit of 4, base 32 writes "foobar" as "GM33PGEYLS" and not "MZXW6YTBOI".

Base 45 and base 58 are different formats at every limit. RFC 9285's base 45 puts a block's lowest digit first, so its "BB8", which means "AB", decodes here to the bytes 58 fa. Bitcoin's base 58 has no blocks.

## Speed
In bench/main.stet, on one core of a Xeon, ASCII alphabets encode at 250 to 600 MB/s and decode at 450 to 900 MB/s, or at 200 to 350 MB/s each way with a check. Other alphabets decode at about 150 MB/s. A stream's memory doesn't grow with its length. When you make a codec, the largest limit adds up to 60 ms, and the longest check up to 80 ms.

## What's proved
These are proved of the package's public calls, for every alphabet and all options. The laws that take several calls are in proved.stet. The terms that the claims use are in definitions.stet, and in core/'s widths.stet, format.stet, alphabet.stet, check.stet and limit.stet.
- **All bytes come back.** `decode` gives exactly what `encode` was given, whatever separators lie between its symbols.
- **The text is the format's.** `encode` gives the symbols and the check that the format calls for, with a break between full lines, and nothing else.
- **Only real encodings are accepted.** Apart from its separators and any case that's ignored, an accepted text is what `encode` gives for the bytes that come back.
- **A slip is refused.** With a check, `decode` fails if one symbol of an encoding was replaced by another, or two different neighbours were swapped.
- **Case doesn't matter with `ignore_case`.** Texts that differ only in the case of symbols from A to Z give the same bytes or the same error. So a change of case alone isn't a slip.
- **The error is the first one.** `decode` reports the first bad block or character. If there's neither, it reports a bad length or ending, and only then a wrong check, at the check's first symbol. The last k symbols read never count as part of a block. A decoder that has failed gives the same error on every later call.
- **Order is kept.** If the symbols are in ascending order, inputs of equal length sort like their texts' bytes. `keeps_order()` says whether they are, and `sortable` puts them so.
- **Chunks don't matter.** However a stream is cut, it gives the text, the bytes or the error that one call would.
- **The block wastes the least.** No size within the limit takes fewer symbols per byte in this format, and the search tries at most 10,000 sizes. With up to 256 symbols, no block or ending could be a symbol shorter. With more, making room for the endings can cost a symbol, so 4,096 symbols never get 3 bytes in 2.
- **Lengths are right.** `symbol_count` and `encoded_length` are those of the real text. The text never exceeds `max_encoded_size`, and reaches it if all symbols have the same size. The decoded bytes never exceed `max_decoded_size`, and reach it with up to 256 symbols.
- **A codec is refused just when the list of errors above says so,** with the first type of error that applies, and the numbers that it should have.
- **No call panics,** and nor does building `Options`. Making a codec, encoding and decoding always end. So a program with `must not panic` can make any of these calls.
- **The demo stops after a failed write.** It neither reads nor writes its data again, and doesn't exit with 0.

The proofs assume that the same codec encodes and decodes, that the claims of Stet's standard library and of `big` are true, and that memory doesn't run out. They don't limit time or memory. What they say of a stream's error holds for its first 2^63 - 1 bytes.

## What's only tested
- Only tests show that the claims' definitions say what this page does. The claims also share one line with the code, which says what characters the options make separators.
- Above 256 symbols, `max_decoded_size` is at most 2 too large. If the symbols differ in size, `max_encoded_size` counts each as the widest and no more, and doesn't fail for ordinary sizes.
- Making or refusing a codec is quick, whatever the limit or the check.
- The standards hold at the limits above, and not at others.
- A swap of symbols or lines that are d apart passes a check where r^d leaves 1. How often random damage passes is neither proved nor tested.
- A decoder gives each block as soon as k more symbols have followed it.
- `ignore_case` changes no text and no prediction.
- The cases of `AlphabetError`, the error for a stream that's too long, `symbols()`, the errors' messages and the rest of the demo are all only tested.

The tests in tests/ compare the package with a slow model, on generated alphabets, options, chunks and damage. The scripts in test/ run the example on this page, and stream 20 MB through the demo, which they compare with the system's `base64` and `base32`. slow/importer.sh, which you run by hand, checks that the proofs also pass in a program that imports the package.
