# Notes

## Open questions about the spec
- **Should text sort like the bytes when the inputs differ in length?** The spec's first line could be read that way, but its promise names only inputs of equal length, and that's all the package promises. Ordering every length would cost extra symbols in most alphabets.
- **Which block sizes are "allowed"?** Taken to be every size from 1 byte up to the limit, each written in enough symbols that its short endings can still be told apart, with no symbol from outside the alphabet. This only costs anything above 256 symbols: with 65,536 symbols, 2 bytes in 1 symbol would use up every text, and leave none for an odd byte at the end.
- **Is the limit in bytes or in symbols?** Taken to be bytes.

## Rules that must always hold
1. I get back exactly the bytes that I put in, leading zeros included.
2. No block size within my limit would spend fewer symbols on each byte than the chosen one.
3. Text that no input could produce is refused, and I'm told where it goes wrong.
4. With a sorted alphabet, inputs of equal length keep their order.
5. How I cut a stream into chunks changes neither the result nor, if it's invalid, the error.
6. A predicted length is the real one, and a predicted maximum is never exceeded.
7. The text holds nothing but my symbols and my line breaks.
8. No text, however it's damaged, makes decoding panic or run forever.

## Other rules
- When two block sizes waste the same, the smaller is chosen.
- A symbol is one Unicode character, compared by its code. Case and accents are never folded.
- Of several problems in a text, the first that can be seen while reading from the start is reported. A bad character inside a block is reported in place of that block.
- A line break goes only between lines, so the text never ends with one. Decoding doesn't check where the breaks fall.
- A `push` that fails returns none of that chunk's bytes, and the decoder then fails in the same way on every later call.
- A chunk that would take a stream past 2^63 - 1 bytes isn't read, and fails as `too_long`.
- A predicted length that doesn't fit in an Int fails with `TooLong`.
