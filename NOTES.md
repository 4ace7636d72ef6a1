# Notes

## Open questions about the spec
- **Should text sort like the bytes when the inputs differ in length?** The spec's first line could be read that way, but its promise names only inputs of equal length, and that's all the package promises. So with `sortable` decimal digits, [0, 255] is "00255" and sorts after [1], which is "001". That would misplace keys of mixed lengths in an index. Ordering every length would cost extra symbols in most alphabets.
- **Which block sizes are "allowed"?** Taken to be every size from 1 byte up to the limit, each written in enough symbols that its short endings can still be told apart, with no symbol from outside the alphabet. This only costs anything above 256 symbols: with 65,536 symbols, 2 bytes in 1 symbol would use up every text, and leave none for an odd byte at the end. But it also rules out blocks that other formats have. At the default limit, 4,096 symbols get 7 bytes in 5 and not 3 in 2, and 1,024 get 6 in 5 and not 5 in 4, which is 7% and 4% more text. At a limit of 3 or 5 respectively, they get only 1 byte per symbol. An ending that's marked by an extra symbol could avoid that, but would change those alphabets' texts.
- **Is the limit in bytes or in symbols?** Taken to be bytes.
- **Should it be an error to drop a stream without `finish`?** It's allowed, so that a caller can give up part of the way through. But one who forgets `finish` silently loses the ending: in decimal digits, "hello, world" comes back as "hello, ". With `must finish` that wouldn't compile, and every failing path would need a call that abandons the stream.
- **Can a symbol be several characters?** Taken to be one. So "❤️👍" is three symbols, one of them an invisible variation selector that a channel may strip. Such an alphabet could be refused, or its symbols given as a list of texts.

## Rules that must always hold
1. I get back exactly the bytes that I put in, leading zeros included.
2. No block size within my limit would spend fewer symbols on each byte than the chosen one.
3. Text that no input could produce is refused, and I'm told where it goes wrong.
4. With a sorted alphabet, inputs of equal length keep their order.
5. How I cut a stream into chunks changes neither the result nor, if it's invalid, the error.
6. A predicted length is the real one, and a predicted maximum is never exceeded.
7. The text holds nothing but my symbols and my line breaks.
8. No text, however it's damaged, makes decoding panic or run forever.
9. Whatever limit I give, making a codec promptly gives me either a codec or an error that says why.

## Other rules
- A limit above 10,000 bytes is refused, and never lowered, unless there are 2, 4, 8, 16, 32, 64, 128 or 256 symbols. If the symbols or the separators are wrong too, that error is given instead.
- When two block sizes waste the same, the smaller is chosen.
- A symbol is one Unicode character, compared by its code. Case and accents are never folded.
- Of several problems in a text, the first that can be seen while reading from the start is reported. A bad character inside a block is reported in place of that block.
- A line break goes only between lines, so the text never ends with one. Decoding doesn't check where the breaks fall.
- A `push` that fails returns none of that chunk's bytes, and the decoder then fails in the same way on every later call.
- A chunk that would take a stream past 2^63 - 1 bytes isn't read, and fails as `too_long`.
- A predicted length that doesn't fit in an Int fails with `TooLong`.
