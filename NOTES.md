# Notes

## Open questions about the spec
None.

## Rules that must always hold
1. I get back exactly the bytes that I put in, leading zeros included.
2. No block size within my limit would spend fewer symbols on each byte than the chosen one.
3. Text that no input could produce is refused, and I'm told where it goes wrong.
4. With a sorted alphabet, inputs of equal length keep their order.
5. How I cut a stream into chunks changes neither the result nor, if it's invalid, the error.
6. A predicted length is the real one, and a predicted maximum is never exceeded.
7. The text holds nothing but my symbols and my line breaks.
8. No text, however it's damaged, makes decoding panic or run forever.
9. Whatever block limit, line width or number of check symbols I give, making a codec promptly gives me either a codec or an error that says why.
10. With a check, a text is refused if one symbol was replaced by another, or two different neighbouring symbols were swapped. That holds in every alphabet, at any length, and anywhere in the text, the check included.
11. With `ignore_case`, a symbol typed in its other case gives the same bytes, or the same problem at the same offset, as the symbol itself.
12. The demo's text holds nothing but the symbols that I gave it, and line breaks.

Rules 1 to 9 and 11 hold with a check and without one. With `ignore_case`, a letter's two forms are one symbol in rules 3 and 10.

## Other rules
- The limit on a block's size is in bytes, and not in symbols.
- A limit above 10,000 bytes is refused, and never lowered, unless there are 2, 4, 8, 16, 32, 64, 128 or 256 symbols. If the symbols or the separators are wrong too, that error is given instead.
- Every size from 1 byte up to the limit is allowed as a block. Above 256 symbols, a block leaves room to mark endings, even where that costs a symbol.
- When two block sizes waste the same, the smaller is chosen.
- Order is promised only for inputs of equal length.
- A symbol is one Unicode code point, even where several are shown as one character. Accents are never folded.
- `ignore_case` is off by default. It pairs A to Z with a to z, and no other letters. It covers symbols alone, so a separator is skipped only as it was given, and an unknown letter is named as it was typed.
- `ignore_case` changes no encoded text, block size, order or predicted length.
- With `ignore_case`, a codec is refused if a symbol's other form is a symbol or a separator too. Any other error in the symbols or the separators is given instead.
- A stream may be dropped without `finish`, so that a caller whose read or write fails can simply give up. Its ending is then lost, and its check is neither written nor judged.
- Of several problems in a text, the first that can be seen while reading from the start is reported. A bad character inside a block is reported in place of that block.
- With k check symbols, the last k symbols read so far never count as part of a block. So a bad block is reported ahead of a later bad character only if at least k symbols lie between them.
- The check is judged last, so a bad character, block or ending is reported in its place. A wrong check is at the offset of its first symbol.
- A text with fewer symbols than its check and no bad character has an impossible length at offset 0, even if it's empty or begins with separators.
- With r symbols, a check has at least 2 symbols, and r^k is at most 2^48. Any other k is refused. An error in the symbols, the separators or the block limit is given instead.
- A line break goes only between lines, so the text never ends with one. Decoding doesn't check where the breaks fall.
- A `push` that fails returns none of that chunk's bytes, and the decoder then fails in the same way on every later call.
- A chunk that would take a stream past 2^63 - 1 bytes isn't read, and fails as `too_long`.
- A predicted length that doesn't fit in an Int fails with `TooLong`.
- The demo ends its text with a newline, and skips CR and LF when it decodes, so it refuses an alphabet that has either.
- The demo refuses a `--block`, `--wrap` or `--check` below 1 as a wrong command line, with exit code 2, before it looks at the alphabet.
