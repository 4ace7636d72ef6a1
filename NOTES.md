# Notes

## Open questions about the spec
None.

## Rules that must always hold
These hold with any options. With `ignore_case`, a letter's two forms are one symbol in rules 3 and 9.

1. I get back exactly the bytes that I put in, leading zeros included.
2. No block size within my limit would spend fewer symbols on each byte than the chosen one.
3. Text that no input could produce is refused, and I'm told where it goes wrong.
4. With a sorted alphabet, inputs of equal length keep their order.
5. How I cut a stream into chunks changes neither the result nor, if it's invalid, the error.
6. A predicted length is the real one, and a predicted maximum is never exceeded.
7. The text holds nothing but the symbols and the line breaks that I gave, whether it comes from the package or the demo.
8. Nothing that I give causes a panic or a hang. Whatever the numbers in my options, I promptly get a codec or an error that says why, and however a text is damaged, decoding ends.
9. With a check, a text is refused if one symbol was replaced by another, or two different neighbouring symbols were swapped. That holds in every alphabet, at any length, and anywhere in the text, the check included.
10. With `ignore_case`, a symbol typed in its other case gives the same bytes, or the same problem at the same offset, as the symbol itself.

## Other rules
- When two block sizes waste the same, the smaller is chosen.
- With `ignore_case`, a clash of cases is reported only if nothing else is wrong with the symbols or the separators.
- Accents are never folded, and an unknown letter is named as it was typed.
- A bad block is reported ahead of a bad character only if the whole block and then a check's worth of symbols come before that character.
- A text with fewer symbols than its check and no bad character has an impossible length at offset 0, even if it's empty or begins with separators.
- A `push` that fails returns none of that chunk's bytes.
- A chunk that would take a stream past 2^63 - 1 bytes isn't read, and fails as `too_long`.
- A predicted length that doesn't fit in an Int fails with `TooLong`.
- The demo ends its text with a newline, and skips CR and LF when it decodes, so it refuses an alphabet that has either.
- The demo refuses a `--block`, `--wrap` or `--check` below 1 as a wrong command line, with exit code 2, before it looks at the alphabet.
