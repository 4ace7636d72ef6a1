# anybase

A Stet package that turns bytes into text in any alphabet, and back. Give it your symbols, and it works out the block size that wastes the least and how to mark a short ending. It needs no padding symbol, and every byte comes back, including leading zeros.

Add it to your program with `stet add PATH/TO/anybase you/anybase`. That proves on your machine that it can't panic, which takes about a minute the first time.

```stet
import you/anybase { Codec, Options }

fn main() {
  digits = Codec("0123456789")  // 7 bytes in every 17 digits
  text = digits.encode("hello")
  Console.print(text)                              // 0448378203247
  Console.print(digits.decode(text).utf8_lossy())  // hello

  code = Codec("0123456789ABCDEFGHJKMNPQRSTVWXYZ", Options { line_width: 4, line_break: "-" })
  Console.print(code.encode([0, 0, 1, 2, 3]))  // 0000-20G3
  Console.print("{code.encoded_length(5)}")    // 9

  _ = code.decode("0000-2OG3") catch error {
    Console.print("{error}")  // 'O' (U+004F) at byte 6 isn't in the alphabet
  }

  checked = Codec("0123456789", Options { check_symbols: 2 })
  Console.print(checked.encode("hello"))  // 044837820324780

  _ = checked.decode("044839820324780") catch error {
    // the check at byte 13 doesn't match: the mistake may be anywhere in the text
    Console.print("{error}")
  }

  hex = Codec("0123456789ABCDEF", Options { ignore_case: true })
  Console.print(hex.encode("hello"))                    // 68656C6C6F
  Console.print(hex.decode("68656c6C6f").utf8_lossy())  // hello
}
```

| Option | Default | What it does |
|-|-|-|
| `max_block_bytes` | 8 | The limit on a block's size, in bytes. A larger one may save symbols. It's at least 1, and for most alphabets at most 10,000. |
| `sortable` | false | Sorts the symbols, so that inputs of equal length sort like their texts. |
| `line_width` | none | The number of symbols on each line, which is at least 1. |
| `line_break` | `"\n"` | What goes between lines. If there's a `line_width`, decoding skips its characters. |
| `ignored` | `""` | Other characters that decoding skips. |
| `check_symbols` | none | The number of check symbols that end the text, so that a wrong symbol or a swap of neighbours is always refused. |
| `ignore_case` | false | Decoding takes a symbol from A to Z or a to z in either case. Encoding still writes the symbols as you gave them. |

You can give any Int as the limit, the width or the number of check symbols, without testing it first. 0 never stands for none or for the default. `Codec(…)` fails with the first of these errors that applies:

| Error | When | What it has |
|-|-|-|
| `AlphabetError` | The symbols or the separators are wrong. Any `line_width`, even a refused one, makes the line break a separator. | A case that says what's wrong |
| `LimitTooSmall` | The limit is below 1. | Your `limit`, and the `least` allowed |
| `LimitTooLarge` | The limit is above 10,000, unless there are 2, 4, 8, 16, 32, 64, 128 or 256 symbols. It's never lowered for you. | Your `limit`, and the `largest` allowed |
| `CheckOutOfRange` | With r symbols in the alphabet and k in the check, k is below 2 or r^k is above 2^48. So decimal digits allow 2 to 14. | Your k as `symbols`, and the `largest` allowed |
| `WidthTooSmall` | The line width is below 1. | Your `width`, and the `least` allowed |

With `ignore_case`, a symbol's other form can't have a meaning of its own. An alphabet with both forms of a letter, such as base 64's, fails with the `AlphabetError` `symbol_in_both_cases`. A separator that's the other form of a symbol, such as "f" with capital hex, fails with `separator_is_other_case`.

Decode with the same symbols, `max_block_bytes`, `sortable` and `check_symbols` that you encoded with. Without a check, a text that's damaged or cut short may still be the encoding of some other bytes.

| Call | What it does |
|-|-|
| `encode(bytes)`, `decode(text)` | Convert everything at once. A `DecodeError` has the `problem` and its `offset` in bytes. |
| `encoder()`, `decoder()` | Start a stream. `push` each chunk, cut anywhere, and then call `finish`. Each call returns the next output. |
| `block_bytes()`, `block_symbols()`, `check_symbols()`, `symbols()`, `keeps_order()` | Say what was chosen. |
| `symbol_count(bytes)`, `encoded_length(bytes)`, `max_encoded_size(bytes)` | Predict a text's symbols, its characters with line breaks, and its bytes of UTF-8. Each counts the check. |
| `max_decoded_size(symbols)` | Predicts the decoded size, or says that no text has that many symbols, check included. |

Take care with these:
- **Keys of mixed lengths may sort wrongly.** Order is promised only for inputs of equal length, even with `sortable`. In decimal digits, [0, 255] is "00255" and [1] is "001", so the texts sort the other way from the bytes.
- **A check doesn't catch everything.** It promises only to refuse one wrong symbol, or one swap of neighbours. Random damage passes about once in p times. p is the largest prime below r^k, which is 97 for two decimal digits.
- **Some damage passes a check every time.** For one, swapping two symbols or two full lines that start d symbols apart doesn't change the check, if r^d leaves 1 when divided by p. In hex with 2 check symbols, p is 251, and d can be 25, 50 or any other multiple of 25. So with lines of 50, encode "Pay Alice 100 dollars." and "Pay Bob 999 dollars.", each padded with spaces to 25 bytes so that it fills a line. If the two lines are swapped, the text decodes to Bob's record and then Alice's with no error, and it would whatever they held.
- **A check is no defence against forgery.** Anyone can work out the check for any text.
- **A decoder's bytes can't be trusted until it has finished.** It gives a block's bytes as soon as k more symbols have followed it, and only `finish` judges the check. A `wrong_check` is at the offset of the first check symbol, but the mistake may be anywhere.
- **Without `finish`, the ending and any check are lost.** You may drop a stream, as when a read or a write fails, so nothing tells you if you forget the call. In decimal digits, "hello, world" would come back as "hello, ". And a decoder's text isn't known to be valid until `finish` succeeds.
- **`ignore_case` covers only the letters A to Z and a to z.** "é" doesn't stand for "É", and the Kelvin sign doesn't stand for "K". Nor does it cover separators, so to skip both "h" and "H", give both.
- **A symbol is one Unicode code point.** Some emoji, such as "❤️", count as several symbols, some of them invisible. So "❤️👍" is an alphabet of three: U+2764, U+FE0F and U+1F44D. A channel that strips the invisible one damages the text.

demo/main.stet is a command that streams standard input:

    stet build demo/main.stet -o tmp/demo
    printf hello | tmp/demo 0123456789 | tmp/demo --decode 0123456789
    printf hello | tmp/demo --check 2 0123456789
    printf 68656c6c6f | tmp/demo --decode --ignore-case 0123456789ABCDEF

It takes the alphabet exactly as given, and refuses one that isn't UTF-8. Put `--` before one that begins with a dash. If a write fails, it stops at once, says why on standard error and exits with 1. If its reader closes the pipe, it exits quietly with 141.

## The format
- **Widths.** Each length, from 1 byte up, gets the fewest symbols that have room for all its values beside those of any shorter lengths of that width, and never fewer than the length before. Lengths share a width only above 256 symbols.
- **Blocks.** The block is the length within the limit that takes the fewest symbols per byte. Its bytes are read as a big-endian number, and written at its width, with the first symbol as zero.
- **Endings.** Whatever is left over is written in the same way, at its own width. Lengths that share a width take consecutive ranges of its numbers, longest first.
- **Base 32, base 64 and the like.** If a block's symbols hold exactly its bits, an ending has its spare zero bits last.
- **Checks.** The k check symbols come once, after all the others, even for an empty input, and fill lines like any others. Let p be the largest prime below r^k. Read all of the text's symbols, check included, as one number in base r, with an extra digit 1 in front. The check is the smallest k-digit value, leading zeros included, that makes this number leave a remainder of 2 when divided by p. A larger value with the same remainder is refused, so a verifier also has to see that the check is below p.

For example, with decimal digits and k = 2, p is 97. "hello" is 0448378203247 without a check. 1044837820324700 leaves 19 when divided by 97, and adding 80 makes that 2, so the text is 044837820324780.

## Standards
A standard's alphabet gives that standard's text only at these limits, which all include the default. That's with no check, and with the symbols in the standard's order, which `sortable` may change.

| Alphabet | `max_block_bytes` | The text |
|-|-|-|
| RFC 4648's base 16 | any | The standard's |
| RFC 4648's base 32 | 5 or more | The standard's, without the `=` |
| RFC 4648's base 64 | 3 or more | The standard's, without the `=` |
| Z85 | 4 to 136 | The standard's, if the input is a multiple of 4 bytes |

Any other limit gives a different format, and may read the standard's text as other bytes with no error. With a limit of 137, Z85's "HelloWorld" decodes to the wrong bytes, and with a limit of 4, base 32 writes "foobar" as "GM33PGEYLS" and not "MZXW6YTBOI".

Base 45 and base 58 are different formats at every limit. RFC 9285's base 45 puts a block's lowest digit first, so its "BB8", which means "AB", decodes here to the bytes 58 fa. Bitcoin's base 58 has no blocks.

## Speed
In bench/main.stet, on one core of a Xeon, ASCII alphabets encode at 250 to 600 MB/s and decode at 450 to 900 MB/s. Others decode at about 150 MB/s. With a check, ASCII alphabets run at 200 to 350 MB/s each way. Ignoring case doesn't slow decoding. A stream's memory doesn't grow with its length. Making a codec takes time that grows with the square of the limit, which adds 20 to 60 ms at the cap of 10,000 bytes. With 2, 4, 8 … or 256 symbols, a block of at most 7 bytes wastes nothing, and a higher limit costs no time. Finding a check's prime takes microseconds for a short check, about 20 ms for the longest, and 80 ms in the worst alphabet.

## What's proved
These are proved of the package's public calls, for every alphabet and all options. The laws that take several calls are in proved.stet, and the terms that the claims use are in definitions.stet, core/alphabet.stet, core/format.stet and core/check.stet.
- **All bytes come back.** `decode` gives exactly what `encode` was given, whatever its length, and whatever separators lie between its symbols.
- **The text is the format's.** `encode` gives the symbols that the format calls for, with a break between full lines, and nothing else. Any check is the smallest that leaves a remainder of 2, and p is the largest prime below r^k.
- **A slip is refused.** With a check, `decode` fails if one symbol of an encoding was replaced by another, or two different neighbours were swapped, whatever separators lie between them. With `ignore_case`, a letter's two forms count as one symbol. A symbol that's lost, added or mistyped as a separator isn't covered, and may pass.
- **Only real encodings are accepted.** `decode` accepts a text only if, apart from its separators, it's what `encode` gives for the bytes that come back. With `ignore_case` it may also differ in the case of A to Z, and in nothing else.
- **Case doesn't matter.** With `ignore_case`, two texts that differ only in the case of symbols from A to Z give the same bytes, or the same problem at the same offset.
- **The error is the first one.** `decode` gives the problem and offset of the first bad block or character. If there's neither, it reports a bad length or ending, and only then a wrong check. The last k symbols read never count as part of a block. A decoder that has failed stays failed.
- **Order is kept.** If `keeps_order()`, inputs of equal length sort like their texts' bytes. `keeps_order()` is true just when the symbols are in ascending order, as `sortable` puts them.
- **Chunks don't matter.** However a stream is cut, it gives the text, the bytes or the error that one call would.
- **The block wastes the least.** No size within the limit takes fewer symbols per byte in this format. With up to 256 symbols, no block or ending could be a symbol shorter. With more, making room for the endings can cost a symbol, so 4,096 symbols never get 3 bytes in 2.
- **Lengths are right.** `symbol_count` and `encoded_length` are those of the real text. The text never exceeds `max_encoded_size`, and reaches it if all symbols have the same size. The decoded bytes never exceed `max_decoded_size`, and reach it with up to 256 symbols.
- **A codec is accepted just when it passes these four tests.** Otherwise you get the error of the first that it fails.
  1. `AlphabetError`: there are at least two symbols, none twice, and none that's a separator. With `ignore_case`, no symbol's other form is a symbol or a separator.
  2. `LimitTooSmall` or `LimitTooLarge`: the limit is at least 1. It's also at most 10,000, unless there are 2, 4, 8 … or 256 symbols. The error gives your limit and the bound that it broke.
  3. `CheckOutOfRange`: any check has k of at least 2, and r^k of at most 2^48. The error gives your k and the largest allowed.
  4. `WidthTooSmall`: any line width is at least 1. The error gives your width and that bound.
- **The search for a block is bounded.** Whatever the limit, it tries at most 10,000 sizes.
- **No call panics,** and making a codec, encoding and decoding always end, whatever the text. Nor can building `Options` panic, whatever numbers you give. So a program with `must not panic` can make any of these calls.

Of the demo, it's proved that after a failed write it neither reads its input nor writes its output again, and doesn't exit with 0.

The proofs stop here:
- The four predictions take a `Size`, as a list's size is. Passing one an Int that's negative or above 2^56 panics in your own code, so test a count that comes from outside first, as `Size.of(n)` does.
- They assume that the same codec encodes and decodes. With another `max_block_bytes`, a text may decode to other bytes and still pass its check.
- They assume the claims of Stet's standard library and of `big`, and that memory doesn't run out. They limit how many block sizes are tried, but not time or memory.
- What they say of a stream's error holds for its first 2^63 - 1 bytes, which is as far as an offset can count. `Decoder.push` refuses any more.

## What's only tested
- That the definitions say what this page does. The claims also share one line with the code: which characters the options make separators.
- That `max_decoded_size` is at most 2 too large above 256 symbols. If the symbols differ in size, that `max_encoded_size` counts each as the widest and no more, and doesn't fail for ordinary sizes.
- That making a codec at the cap or with the longest check, or refusing a limit or a check that's too large, is quick.
- That a swap of symbols or lines that are d apart passes a check where r^d leaves 1. That random damage passes about once in p times is neither proved nor tested.
- That the standards hold at the limits above, and not at others.
- That a decoder gives each block as soon as k more symbols have followed it.
- That a codec with `ignore_case` gives the same texts and predictions as one without. Each is proved to follow the format, but no claim compares the two.
- Which `AlphabetError` is given, the error for a stream that's too long, `symbols()`, the errors' messages, and the rest of the demo.

The tests compare the package with a slow model that encodes and decodes, on generated alphabets of up to 5,000 symbols and a few of up to 300,000, with generated limits, checks, separators, mixes of case, chunks and damage. Each error's problem and offset has to be the model's. They also try every short text in a small alphabet, every slip of some short codes, and an alphabet of every Unicode character. test/demo.sh streams 20 MB through the demo, and compares it with the system's `base64` and `base32`. test/demo_output.sh gives it a full disk and a closed pipe, and demo/main.tests compares it with the package on generated alphabets, UTF-8 or not. slow/importer.sh, which you run by hand, checks that the proofs also pass in a program that imports the package, and releases strict/main.stet as one.
